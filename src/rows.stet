// Reads the rows of PAIRS, whether they give colors or places, and says what's wrong with them.
import csv

pub type Problem =
  | bad_csv(csv.ParseError)
  | missing_column(Text)
  | unknown_column(Text)
  | bad_cell(line: Size, column: Text, expected: Text)
  | runaway_name(line: Size)
  | no_pairs
  | too_many_pairs

pub fn Problem.message(self) -> Text {
  match self {
    :bad_csv(error) => "{error}"
    :missing_column(column) => "the header has no column {column}"
    :unknown_column(column) => "the header has an unknown column, \"{column}\""
    :bad_cell(line, column, expected) => "line {line}: {column} must be {expected}"
    :runaway_name(line) => "line {line}: the name runs on through other rows, so check its quotes"
    :no_pairs => "there are no pairs"
    :too_many_pairs => "there are more than {max_pairs.with_commas()} pairs"
  }
}

// A fit's memory can grow with the square of this.
const max_pairs = 20_000

// Checks the header, and returns the pairs that `read_row` finds in each row. If there are too
// many, the other rows are still checked, but aren't kept, since each may be a whole chart.
pub fn read<T: Owned>(
  text: Str,
  required: [Text],
  known: [Text],
  read_row: fn(csv.Reader, csv.Separator) -> List<T> fails Problem,
) -> List<T> {
  claim if succeeds { result.size <= max_pairs }

  var found = List<T>()
  {
    separator = csv.guess_separator(text)
    var reader = csv.named_reader(text, separator)
    reader.rename_columns(name => name.trim().lower_ascii())
    check_header(reader.names, required, known)
    while reader.next() {
      more = read_row(reader, separator)
      if found.size <= max_pairs { found.append(more) }
    }
  } catch csv.ParseError(error) {
    fail Problem.bad_csv(error)
  }

  if found.size > max_pairs { fail Problem.too_many_pairs }
  found
}

// An unknown column is refused, since a misspelled "skin" would turn off the check on skin.
fn check_header(names: [Text], required: [Text], known: [Text]) {
  for column in required {
    if not names.has(column) { fail Problem.missing_column(column) }
  }

  for name in names {
    if not known.has(name) { fail Problem.unknown_column(name) }
  }
}

pub fn read_name(reader: csv.Reader, column: Str, separator: csv.Separator) -> Str {
  name = reader.get(column) else return ""
  if is_runaway(name, separator, reader.names.size) { fail Problem.runaway_name(reader.line) }
  name.trim()
}

// A stray quote in each of two names makes one cell of all that's between them, which then has a
// line break and at least a row's worth of separators.
pub fn is_runaway(name: Str, separator: csv.Separator, column_count: Size) -> Bool {
  name.has('\n') and name.bytes.count(byte => byte == separator) >= column_count - 1
}

pub fn read_mark(reader: csv.Reader, column: Str) -> Bool {
  cell = reader.get(column) else return false
  mark_of(cell) else fail Problem.bad_cell(reader.line, column, "yes, no or empty")
}

pub fn mark_of(cell: Str) -> Bool? {
  match cell.trim().lower_ascii() {
    "yes" | "y" | "x" | "true" | "1" => true
    "no" | "n" | "" | "false" | "0" => false
    else => none
  }
}

// The photographer's paired samples, and the CSV file that holds them.
import csv
import ./color { Color, FullScale }

// Red, green and blue as the file has them. A Color has too few levels to tell 16-bit values apart.
pub type Values = [u16; 3]

// One patch of the scene, as the camera to correct saw it and as the reference camera saw it.
pub data Pair {
  from: Color,
  to: Color,
  is_skin: Bool = false,
  is_important: Bool = false,
  name: Text = "",
  line: Size = 0,
  from_as_given: Values = [0; 3],
  to_as_given: Values = [0; 3],
}

// How many ordinary pairs this one counts as.
pub fn Pair.weight(self) -> Int {
  (if @is_skin { 4 } else { 1 }) * (if @is_important { 4 } else { 1 })
}

pub fn Pair.fits_in_8_bits(self) -> Bool {
  @from_as_given.all(value => value <= 255) and @to_as_given.all(value => value <= 255)
}

// The cameras differ, and yet every value would fit in 8 bits.
pub spec fn differ_in_8_bits(samples: [Pair]) -> Bool {
  (any pair in samples { pair.from != pair.to }) and every pair in samples {
    every channel in 0..3 {
      pair.from_as_given[channel] <= 255 and pair.to_as_given[channel] <= 255
    }
  }
}

pub type Problem =
  | bad_csv(csv.ParseError)
  | missing_column(Text)
  | unknown_column(Text)
  | bad_value(line: Size, column: Text, full_scale: FullScale)
  | bad_cell(line: Size, column: Text, expected: Text)
  | runaway_name(line: Size)
  | no_pairs
  | too_many_pairs

pub fn Problem.message(self) -> Text {
  match self {
    :bad_csv(error) => "{error}"
    :missing_column(column) => "the header has no column {column}"
    :unknown_column(column) => "the header has an unknown column, \"{column}\""
    :bad_value(line, column, full_scale) =>
      "line {line}: {column} must be a whole number from 0 to {full_scale}"
    :bad_cell(line, column, expected) => "line {line}: {column} must be {expected}"
    :runaway_name(line) => "line {line}: the name runs on through other rows, so check its quotes"
    :no_pairs => "there are no pairs"
    :too_many_pairs => "there are more than {max_pairs.with_commas()} pairs"
  }
}

const required_columns: List<Text> = ["from_r", "from_g", "from_b", "to_r", "to_g", "to_b"]
const optional_columns: List<Text> = ["name", "skin", "important"]

pub fn parse(text: Str, full_scale: FullScale) -> List<Pair> {
  pairs = read_rows(text, required_columns, optional_columns, (reader, separator) => {
    from = read_values(reader, required_columns[..3], full_scale)
    to = read_values(reader, required_columns[3..], full_scale)
    [
      Pair {
        from: color_of(from, full_scale),
        to: color_of(to, full_scale),
        is_skin: read_mark(reader, "skin"),
        is_important: read_mark(reader, "important"),
        name: read_name(reader, "name", separator),
        line: reader.line,
        from_as_given: from,
        to_as_given: to,
      },
    ]
  })

  if pairs.is_empty() { fail Problem.no_pairs }
  pairs
}

// A fit's memory can grow with the square of this.
const max_pairs = 20_000

// Checks the header, and returns the pairs that `read` finds in each row. If there are too many,
// the other rows are still checked, but aren't kept, since each may be a whole chart.
pub fn read_rows<T: Owned>(
  text: Str,
  required: [Text],
  optional: [Text],
  read: fn(csv.Reader, csv.Separator) -> List<T> fails Problem,
) -> List<T> {
  claim if succeeds { result.size <= max_pairs }

  var found = List<T>()
  {
    separator = csv.guess_separator(text)
    var reader = csv.named_reader(text, separator)
    reader.rename_columns(name => name.trim().lower_ascii())
    check_header(reader.names, required, optional)
    while reader.next() {
      more = read(reader, separator)
      if found.size <= max_pairs { found.append(more) }
    }
  } catch csv.ParseError(error) {
    fail Problem.bad_csv(error)
  }

  if found.size > max_pairs { fail Problem.too_many_pairs }
  found
}

// An unknown column is refused, since a misspelled "skin" would turn off the check on skin.
fn check_header(names: [Text], required: [Text], optional: [Text]) {
  for column in required {
    if not names.has(column) { fail Problem.missing_column(column) }
  }

  for name in names {
    if not required.has(name) and not optional.has(name) { fail Problem.unknown_column(name) }
  }
}

pub fn color_of(values: Values, full_scale: FullScale) -> Color {
  [
    color.level_of(values[0], full_scale),
    color.level_of(values[1], full_scale),
    color.level_of(values[2], full_scale),
  ]
}

fn read_values(reader: csv.Reader, columns: [Text], full_scale: FullScale) -> Values {
  [
    read_value(reader, columns[0], full_scale),
    read_value(reader, columns[1], full_scale),
    read_value(reader, columns[2], full_scale),
  ]
}

fn read_value(reader: csv.Reader, column: Str, full_scale: FullScale) -> u16 {
  cell = reader.get(column) else panic("the header was checked")
  if cell.trim().to_int() is some(value) and 0 <= value <= full_scale { return u16(value) }
  fail Problem.bad_value(reader.line, column, full_scale)
}

pub fn read_name(reader: csv.Reader, column: Str, separator: csv.Separator) -> Str {
  name = reader.get(column) else return ""
  if is_runaway(name, separator, reader.names.size) { fail Problem.runaway_name(reader.line) }
  name.trim()
}

// A stray quote in each of two names makes one cell of all that's between them, which then has a
// line break and at least a row's worth of separators.
fn is_runaway(name: Str, separator: csv.Separator, column_count: Size) -> Bool {
  name.has('\n') and name.bytes.count(byte => byte == separator) >= column_count - 1
}

pub fn read_mark(reader: csv.Reader, column: Str) -> Bool {
  cell = reader.get(column) else return false
  mark_of(cell) else fail Problem.bad_cell(reader.line, column, "yes, no or empty")
}

pub fn mark_of(cell: Str) -> Bool? {
  match cell.trim().lower_ascii() {
    "yes" | "y" | "x" | "true" | "1" => true
    "no" | "n" | "" | "false" | "0" => false
    else => none
  }
}

// Returns a file that `parse` reads as the same colors and marks, in the same order.
pub fn csv_text(samples: [Pair]) -> Text {
  columns: List<Text> = [
    "name", "from_r", "from_g", "from_b", "to_r", "to_g", "to_b", "skin", "important",
  ]
  var writer = csv.Writer.for_programs(',', line_ending: :lf)
  writer.write_row(columns)
  for pair in samples {
    // A name that's full of commas was harmless in a file with another separator.
    is_unreadable = is_runaway(pair.name, ',', columns.size)
    writer.write_cell(if is_unreadable { pair.name.replace("\n", " ") } else { pair.name })
    for value in pair.from_as_given { writer.write_cell("{value}") }
    for value in pair.to_as_given { writer.write_cell("{value}") }
    for mark in [pair.is_skin, pair.is_important] {
      writer.write_cell(if mark { "yes" } else { "" })
    }

    writer.end_row()
  }

  writer.take_text()
}

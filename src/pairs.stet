// The photographer's paired samples, and the CSV file that holds them.
import csv
import ./color { Color, FullScale, Values }
import ./rows { Problem }

// One patch of the scene, as the camera to correct saw it and as the reference camera saw it. The
// values are kept as they were typed or measured, and the colors are worked out from them.
pub data Pair {
  from_values: Values,
  to_values: Values,
  full_scale: FullScale,
  is_skin: Bool = false,
  is_important: Bool = false,
  name: Text = "",
  line: Size = 0,
} where color.are_in_range(from_values, full_scale) and color.are_in_range(to_values, full_scale)

pub fn Pair.from(self) -> Color { color.of_values(@from_values, @full_scale) }
pub fn Pair.to(self) -> Color { color.of_values(@to_values, @full_scale) }

// How many ordinary pairs this one counts as.
pub fn Pair.weight(self) -> Int {
  (if @is_skin { 4 } else { 1 }) * (if @is_important { 4 } else { 1 })
}

// The values were read as deeper than 8 bits, and none of them is.
pub fn Pair.is_shallow(self) -> Bool {
  @full_scale > 255
    and color.are_in_range(@from_values, 255)
    and color.are_in_range(@to_values, 255)
}

// The values were read as deeper than 8 bits.
pub spec fn are_read_deep(samples: [Pair]) -> Bool {
  every pair in samples { pair.full_scale > 255 }
}

// The cameras differ, and yet every value would fit in 8 bits.
pub spec fn differ_in_8_bits(samples: [Pair]) -> Bool {
  (any pair in samples { pair.from() != pair.to() }) and every pair in samples {
    every channel in 0..3 {
      pair.from_values[channel] <= 255 and pair.to_values[channel] <= 255
    }
  }
}

const from_columns: List<Text> = ["from_r", "from_g", "from_b"]
const to_columns: List<Text> = ["to_r", "to_g", "to_b"]
const required_columns = from_columns + to_columns

// In the order in which they're written.
const columns = ["name"] + required_columns + ["skin", "important"]

pub fn parse(text: Str, full_scale: FullScale) -> List<Pair> {
  claim if succeeds {
    every pair in result { pair.full_scale == full_scale }
  }

  pairs = rows.read(text, required_columns, columns, (reader, separator) => [
    Pair {
      from_values: read_values(reader, from_columns, full_scale),
      to_values: read_values(reader, to_columns, full_scale),
      full_scale,
      is_skin: rows.read_mark(reader, "skin"),
      is_important: rows.read_mark(reader, "important"),
      name: rows.read_name(reader, "name", separator),
      line: reader.line,
    },
  ])

  if pairs.is_empty() { fail Problem.no_pairs }
  pairs
}

fn read_values(reader: csv.Reader, names: [Text], full_scale: FullScale) -> Values {
  [
    read_value(reader, names[0], full_scale),
    read_value(reader, names[1], full_scale),
    read_value(reader, names[2], full_scale),
  ]
}

fn read_value(reader: csv.Reader, column: Str, full_scale: FullScale) -> u16 {
  cell = reader.get(column) else panic("the header was checked")
  if cell.trim().to_int() is some(value) and 0 <= value <= full_scale { return u16(value) }
  fail Problem.bad_cell(reader.line, column, "a whole number from 0 to {full_scale}")
}

// Returns a file that `parse` reads as the same colors and marks, in the same order.
pub fn csv_text(samples: [Pair]) -> Text {
  var writer = csv.Writer.for_programs(',', line_ending: :lf)
  writer.write_row(columns)
  for pair in samples {
    // A name that's full of commas was harmless in a file with another separator.
    is_unreadable = rows.is_runaway(pair.name, ',', columns.size)
    writer.write_cell(if is_unreadable { pair.name.replace("\n", " ") } else { pair.name })
    for value in pair.from_values { writer.write_cell("{value}") }
    for value in pair.to_values { writer.write_cell("{value}") }
    for mark in [pair.is_skin, pair.is_important] {
      writer.write_cell(if mark { "yes" } else { "" })
    }

    writer.end_row()
  }

  writer.take_text()
}

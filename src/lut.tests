import random

fn random_table(seed: Int) -> Table {
  var rng = random.new(seed)
  Table.of(List.filled_by(node_count, _ => [
    Level(rng.below(white + 1)),
    Level(rng.below(white + 1)),
    Level(rng.below(white + 1)),
  ]))
}

// Starts at the cell's darkest corner, and adds the change along each edge of the path.
fn plain_look_up(entries: [Color], input: Color, channel: Int) -> F64 {
  places = input.map(level => F64(level) / 65_280.0 * 32.0)
  var corner = places.map(place => min(place.floor().to_int_clamped(), 31))
  offsets = [0, 1, 2].map(axis => (axis, places[axis] - F64(corner[axis])))
  var here = F64(entries[corner[0] + 33 * corner[1] + 1089 * corner[2]][channel])
  var total = here
  for (axis, offset) in offsets.sorted_by(item => -item.1) {
    corner[axis] += 1
    next = F64(entries[corner[0] + 33 * corner[1] + 1089 * corner[2]][channel])
    total += offset * (next - here)
    here = next
  }

  total
}

test "a lookup is the plain interpolation, rounded" (seed: Int, inputs: List<Color>) {
  lookup = random_table(seed)
  for input in inputs {
    for channel, level in lookup.look_up(input) {
      expect (F64(level) - plain_look_up(lookup.entries, input, channel)).abs() < 0.500001
    }
  }
}

test "a node's own color finds its entry" {
  lookup = random_table(1)
  for node in 0..node_count {
    expect lookup.look_up(node_color(node)) == lookup.entries[node]
  }
}

test "the identity table changes no color" (inputs: List<Color>) {
  identity = Table.identity()
  for input in inputs { expect identity.look_up(input) == input }
}

test "the identity's file has the grid's exact fractions, with red changing fastest" {
  text = Table.identity().cube_text()
  lines = text.lines()
  expect lines.size == 2 + 33 * 33 * 33
  expect lines[1] == "LUT_3D_SIZE 33"
  expect lines[3] == "0.031250 0.000000 0.000000"
  for at, line in lines[2..] {
    expected = [at % 33, at / 33 % 33, at / 1089].map(step => F64(step) / 32.0)
    expect line.words().filter_map(word => word.to_float()) == expected
  }
}

test "any table's file reads back as its entries, in their order" {
  lookup = random_table(2)
  text = lookup.cube_text()
  written = text.lines()[2..].map(line => line.words().filter_map(word => word.to_float()))
  expect written.map(row => row.map(value => (value * 65_280.0).round()))
    == lookup.entries.map(entry => entry.map(level => F64(level)))
}

test "every level is written as a fraction from 0 to 1 that reads back" {
  for level in 0..=white {
    written = fraction(millionths_of(Level(level))).to_float() else panic("it's a number")
    expect 0.0 <= written <= 1.0 and (written * 65_280.0).round() == F64(level)
  }
}

// The grays at which a ramp is tried, which include every node and many points in each cell.
fn gray_ramp() -> List<Color> { List.filled_by(32 * 17 + 1, step => [Level(step * 120); 3]) }

// Blends all eight corners of a gray's cell, as some editors do. The result isn't divided down.
fn trilinear(entries: [List<Int>], gray: Int, channel: Int) -> Int {
  cell = min(gray / 2040, 31)
  weights = [2040 - (gray - cell * 2040), gray - cell * 2040]
  var total = 0
  for corner in 0..8 {
    (red, green, blue) = (corner % 2, corner / 2 % 2, corner / 4)
    entry = entries[cell + red + 33 * (cell + green) + 1089 * (cell + blue)]
    total += weights[red] * weights[green] * weights[blue] * entry[channel]
  }

  total
}

test "no channel of a gray ramp falls, by either interpolation, whatever was fitted" (seed: Int) {
  lookup = random_table(seed)
  levels = lookup.entries.map(entry => entry.map(level => Int(level)))
  for channel in 0..3 {
    expect gray_ramp().map(gray => lookup.look_up(gray)[channel]).is_sorted()
    expect gray_ramp().map(gray => trilinear(levels, gray[0], channel)).is_sorted()
  }
}

test "a table whose grays already rise is kept as it is" {
  warmer = Table.identity().entries.map(entry => color.shifted(entry, [0.1, 0.0, -0.1]))
  expect Table.of(warmer).entries == warmer
  expect Table.of(Table.identity().entries).entries == Table.identity().entries
}

test "a dip in the grays is mended without a crease, and strong colors are left alone" {
  // Colors of middle brightness are darkened by two cells.
  dipped = List.filled_by(node_count, node => {
    input = node_color(node)
    is_middle = 47 <= input.sum(level => Int(level)) / spacing <= 49
    color.shifted(input, [if is_middle { -0.0625 } else { 0.0 }; 3])
  })

  mended = Table.of(dipped).entries
  gray = 16 * gray_stride
  tinted = gray + red_stride - blue_stride
  expect mended[gray][1] - dipped[gray][1] == 1020
  expect 700 < mended[tinted][1] - dipped[tinted][1] < 1020
  orange = gray + 8 * red_stride - 8 * blue_stride
  expect mended[orange] == dipped[orange]
}

// Returns the file's numbers, in millionths.
fn written_entries(lookup: Table) -> List<List<Int>> {
  text = lookup.cube_text()
  text.lines()[2..].map(line => line.words().filter_map(word => word.replace(".", "").to_int()))
}

test "a level stretch of gray stays level in the file" {
  // Every gray comes out as 107.5 of 255, so the least dip shows as a whole 8-bit step.
  lookup = Table.of(List.filled_by(node_count, node => {
    [red, green, blue] = node_color(node)
    [Level(27_520 + 100 * (Int(red) + green - 2 * Int(blue)) / spacing); 3]
  }))

  written = written_entries(lookup)
  for gray in gray_ramp() {
    expect trilinear(written, gray[0], 0) == written[0][0] * 2040 * 2040 * 2040
  }
}

test "no channel of a gray ramp falls in the file either, whatever was fitted" (seed: Int) {
  written = written_entries(random_table(seed))
  for channel in 0..3 {
    // A tetrahedral lookup of a gray only blends gray nodes.
    expect List.filled_by(side, step => written[step * gray_stride][channel]).is_sorted()
    expect gray_ramp().map(gray => trilinear(written, gray[0], channel)).is_sorted()
  }
}

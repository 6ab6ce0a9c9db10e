import random

fn random_table(seed: Int) -> Table {
  var rng = random.new(seed)
  Table.of(List.filled_by(node_count, _ => [
    Level(rng.below(white + 1)),
    Level(rng.below(white + 1)),
    Level(rng.below(white + 1)),
  ]))
}

// Starts at the cell's darkest corner, and adds the change along each edge of the path.
fn plain_look_up(entries: [Color], input: Color, channel: Int) -> F64 {
  places = input.map(level => F64(level) / 65_280.0 * 32.0)
  var corner = places.map(place => min(place.floor().to_int_clamped(), 31))
  offsets = [0, 1, 2].map(axis => (axis, places[axis] - F64(corner[axis])))
  var here = F64(entries[corner[0] + 33 * corner[1] + 1089 * corner[2]][channel])
  var total = here
  for (axis, offset) in offsets.sorted_by(item => -item.1) {
    corner[axis] += 1
    next = F64(entries[corner[0] + 33 * corner[1] + 1089 * corner[2]][channel])
    total += offset * (next - here)
    here = next
  }

  total
}

test "a lookup is the plain interpolation, rounded" (seed: Int, inputs: List<Color>) {
  lookup = random_table(seed)
  for input in inputs {
    for channel, level in lookup.look_up(input) {
      expect (F64(level) - plain_look_up(lookup.entries, input, channel)).abs() < 0.500001
    }
  }
}

test "a node's own color finds its entry" {
  lookup = random_table(1)
  for node in 0..node_count {
    expect lookup.look_up(node_color(node)) == lookup.entries[node]
  }
}

test "the identity table changes no color" (inputs: List<Color>) {
  identity = Table.identity()
  for input in inputs { expect identity.look_up(input) == input }
}

test "the identity's file has the grid's exact fractions, with red changing fastest" {
  text = Table.identity().cube_text()
  lines = text.lines()
  expect lines.size == 2 + 33 * 33 * 33
  expect lines[1] == "LUT_3D_SIZE 33"
  expect lines[3] == "0.031250 0.000000 0.000000"
  for at, line in lines[2..] {
    expected = [at % 33, at / 33 % 33, at / 1089].map(step => F64(step) / 32.0)
    expect line.words().filter_map(word => word.to_float()) == expected
  }
}

test "every level is written as a fraction from 0 to 1 that reads back" {
  for level in 0..=white {
    written = fraction(Level(level)).to_float() else panic("it's a number")
    expect 0.0 <= written <= 1.0 and (written * 65_280.0).round() == F64(level)
  }
}

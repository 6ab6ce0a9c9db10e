// The 3D lookup table: a corrected color for each node of a grid over the color cube.
part gray, trilinear, pixels, pixel_proofs

import ./color { Color, Level, white }

pub const cells = 32  // along each edge of the cube
pub const side = cells + 1
pub const node_count = side * side * side
pub const spacing = white / cells

// Nodes are in a .cube file's order, in which red changes fastest.
const red_stride = 1
const green_stride = side
const blue_stride = side * side
const gray_stride = red_stride + green_stride + blue_stride

pub type Node = Int where 0 <= it < node_count

pub type Table { pub readonly entries: List<Color> } where entries.size == node_count
  claim every cell in 0..cells {
    every channel in 0..3 { cell_rises(@entries, cell, channel) }
  }

// The table holds the grid's own colors.
pub spec fn is_identity(lookup: Table) -> Bool {
  every node, entry in lookup.entries {
    entry[0] == node % 33 * 2040
      and entry[1] == node / 33 % 33 * 2040
      and entry[2] == node / 1089 * 2040
  }
}

// Returns the color that a node stands for.
pub fn node_color(node: Node) -> Color {
  [
    Level(node % side * spacing),
    Level(node / green_stride % side * spacing),
    Level(node / blue_stride * spacing),
  ]
}

pub fn Table.identity() -> Table {
  claim is_identity(result)

  Table { entries: List.filled_by(node_count, node => node_color(node)) }
}

// Makes a table from fitted entries, which are mended where their gray ramp would get darker.
pub fn Table.of(take entries: List<Color>) -> Table {
  require entries.size == node_count

  ease_gray_ramp(edit entries)
  force_gray_to_rise(edit entries)
  Table { entries }
}

// Corrects a color by tetrahedral interpolation.
pub inline fn Table.look_up(self, input: Color) -> Color {
  claim never panics

  (nodes, weights) = path_to(input)
  path = [@entries[nodes[0]], @entries[nodes[1]], @entries[nodes[2]], @entries[nodes[3]]]
  [blend(path, weights, 0), blend(path, weights, 1), blend(path, weights, 2)]
}

// Returns the four nodes that a color blends, and their weights. They're on a path from the darkest
// corner of the color's cell to the brightest, which follows the largest offset first.
inline fn path_to(input: Color) -> ([Int; 4], [Int; 4]) {
  (red_cell, red) = cell_and_offset(input[0])
  (green_cell, green) = cell_and_offset(input[1])
  (blue_cell, blue) = cell_and_offset(input[2])
  largest = max(red, max(green, blue))
  smallest = min(red, min(green, blue))
  middle = red + green + blue - largest - smallest
  first_step = if red == largest {
    red_stride
  } else if green == largest {
    green_stride
  } else {
    blue_stride
  }

  last_step = if blue == smallest {
    blue_stride
  } else if green == smallest {
    green_stride
  } else {
    red_stride
  }

  darkest = red_cell * red_stride + green_cell * green_stride + blue_cell * blue_stride
  brightest = darkest + gray_stride
  (
    [darkest, darkest + first_step, brightest - last_step, brightest],
    [spacing - largest, largest - middle, middle - smallest, smallest],
  )
}

// Returns the nodes whose fitted entries decide what `Table.of` makes of these colors. Those are
// the ones that they blend, and the ones that the mend of the gray ramp reads.
pub fn nodes_that_affect(colors: [Color]) -> List<Node> {
  var is_needed = List.filled(node_count, false)
  for input in colors {
    for node in path_to(input).0 { is_needed[node] = true }
  }

  for cell in 0..cells {
    (dark, light) = (cell * gray_stride, (cell + 1) * gray_stride)
    for stride in [0, red_stride, green_stride, blue_stride] {
      is_needed[dark + stride] = true
      is_needed[light - stride] = true
    }
  }

  var nodes = List<Node>()
  for node in 0..node_count {
    if is_needed[node] { nodes.push(node) }
  }

  nodes
}

inline fn blend(path: [Color; 4], weights: [Int; 4], channel: Int) -> Level {
  proved require weights[0] >= 0, weights[1] >= 0, weights[2] >= 0, weights[3] >= 0
  proved require weights[0] + weights[1] + weights[2] + weights[3] == spacing, 0 <= channel < 3

  claim never panics

  sum = weights[0] * path[0][channel]
    + weights[1] * path[1][channel]
    + weights[2] * path[2][channel]
    + weights[3] * path[3][channel]
  prove every k in 0..4 { 0 <= weights[k] * path[k][channel] <= weights[k] * white }
  Level((sum + spacing / 2) / spacing)
}

pub proof fn identity_changes_nothing(lookup: Table, input: Color) {
  require is_identity(lookup)

  claim lookup.look_up(input) == input

  (red, _) = cell_and_offset(input[0])
  (green, _) = cell_and_offset(input[1])
  (blue, _) = cell_and_offset(input[2])
  identity_entry(lookup, red, green, blue)
  identity_entry(lookup, red + 1, green, blue)
  identity_entry(lookup, red, green + 1, blue)
  identity_entry(lookup, red + 1, green + 1, blue)
  identity_entry(lookup, red, green, blue + 1)
  identity_entry(lookup, red + 1, green, blue + 1)
  identity_entry(lookup, red, green + 1, blue + 1)
  identity_entry(lookup, red + 1, green + 1, blue + 1)
  prove lookup.look_up(input)[0] == input[0]
  prove lookup.look_up(input)[1] == input[1]  // The channels are proved one at a time.
  prove lookup.look_up(input)[2] == input[2]
}

proof fn identity_entry(lookup: Table, red: Int, green: Int, blue: Int) {
  require is_identity(lookup), 0 <= red < side, 0 <= green < side, 0 <= blue < side

  entry = lookup.entries[red * red_stride + green * green_stride + blue * blue_stride]
  claim entry[0] == red * spacing and entry[1] == green * spacing and entry[2] == blue * spacing
}

// White belongs to the last cell, at its far end.
inline fn cell_and_offset(level: Level) -> (Int, Int) {
  cell = min(Int(level) / spacing, cells - 1)
  (cell, Int(level) - cell * spacing)
}

// Six decimal places tell every level apart, and are exact for a node.
const million = 1_000_000
type Millionths = i32 where 0 <= it <= million

inline fn millionths_of(level: Level) -> Millionths {
  Millionths((Int(level) * million + white / 2) / white)
}

// Returns the table as a .cube file.
pub fn Table.cube_text(self) -> Text {
  var written: List<[Millionths; 3]> = @entries.map(([red, green, blue]) => [
    millionths_of(red),
    millionths_of(green),
    millionths_of(blue),
  ])
  keep_rounded_gray_rising(edit written)

  var text = copy "TITLE \"Two camera color match\"\nLUT_3D_SIZE {side}\n".bytes
  text.reserve_exact(node_count * 3 * (fraction_size + 1))
  for entry in written {
    for channel, millionths in entry {
      text.extend(fraction(millionths))
      text.push(if channel < 2 { ' ' } else { '\n' })
    }
  }

  text.into_text() else panic("it's all ASCII")
}

const fraction_size = 8

inline fn fraction(millionths: Millionths) -> [u8; fraction_size] {
  (high, low) = (three_digits[millionths / 1000 % 1000], three_digits[millionths % 1000])
  ['0' + u8(millionths / million), '.', high[0], high[1], high[2], low[0], low[1], low[2]]
}

const three_digits: List<[u8; 3]> =
  List.filled_by(1000, n => ['0' + u8(n / 100), '0' + u8(n / 10 % 10), '0' + u8(n % 10)])

// Keeps a table's gray ramp from getting darker as it goes up. No channel may fall, so the ramp
// can't reverse under any measure of brightness.
part of lut

// How many cells away from gray a mend fades out.
const fade_cells = 8

// Tetrahedral interpolation of a gray only uses the two gray corners of its cell. Trilinear
// interpolation gives a cubic Bezier curve, whose inner control points are the means of the three
// corners next to each gray one. So both rise if those four points are in order.
spec fn cell_rises(entries: [Color], cell: Int, channel: Int) -> Bool {
  dark = cell * gray_stride
  light = dark + gray_stride
  near_dark = entries[dark + red_stride][channel]
    + entries[dark + green_stride][channel]
    + entries[dark + blue_stride][channel]
  near_light = entries[light - red_stride][channel]
    + entries[light - green_stride][channel]
    + entries[light - blue_stride][channel]
  3 * entries[dark][channel] <= near_dark <= near_light <= 3 * entries[light][channel]
}

pub proof fn gray_never_darkens(lookup: Table, darker: Level, lighter: Level, channel: Int) {
  require darker <= lighter, 0 <= channel < 3

  claim lookup.look_up([darker; 3])[channel] <= lookup.look_up([lighter; 3])[channel]

  (low_cell, low_offset) = cell_and_offset(darker)
  (high_cell, high_offset) = cell_and_offset(lighter)
  gray_is_blended(lookup, darker, channel)
  gray_is_blended(lookup, lighter, channel)  // So each gray is a mix of its cell's two ends.
  grays_rise(lookup, low_cell, low_cell + 1, channel)
  low_start = gray_entry(lookup, low_cell, channel)
  low_end = gray_entry(lookup, low_cell + 1, channel)
  if low_cell == high_cell {
    mix_rises(low_start, low_end, low_offset, high_offset)
  } else {
    // The darker gray is at most its cell's end, and the lighter is at least its cell's start.
    mix_rises(low_start, low_end, low_offset, spacing)
    grays_rise(lookup, low_cell + 1, high_cell, channel)
    mix_rises(
      gray_entry(lookup, high_cell, channel),
      gray_entry(lookup, high_cell + 1, channel),
      0,
      high_offset,
    )
  }
}

spec fn gray_entry(lookup: Table, step: Int, channel: Int) -> Int {
  lookup.entries[step * gray_stride][channel]
}

spec fn mix(start: Int, end: Int, offset: Int) -> Int {
  ((spacing - offset) * start + offset * end + spacing / 2) / spacing
}

proof fn mix_rises(start: Int, end: Int, near: Int, far: Int) {
  require 0 <= start <= end, 0 <= near <= far <= spacing

  claim start <= mix(start, end, near) <= mix(start, end, far) <= end
}

proof fn gray_is_blended(lookup: Table, gray: Level, channel: Int) {
  require 0 <= channel < 3

  cell = min(gray / spacing, cells - 1)
  offset = gray - cell * spacing
  claim lookup.look_up([gray; 3])[channel]
    == mix(gray_entry(lookup, cell, channel), gray_entry(lookup, cell + 1, channel), offset)
}

proof fn grays_rise(lookup: Table, low: Int, high: Int, channel: Int) {
  require 0 <= low <= high <= cells, 0 <= channel < 3

  claim gray_entry(lookup, low, channel) <= gray_entry(lookup, high, channel)

  if low < high { grays_rise(lookup, low, high - 1, channel) }
}

// Levels out each dip in the ramp, and moves nearby colors with it, so that there's no crease
// between gray and a faint tint.
fn ease_gray_ramp(edit entries: [Color]) {
  require entries.size == node_count

  shifts = leveling_shifts(entries)
  if shifts.all(shift => shift == [0.0; 3]) { return }
  for node, edit entry in entries {
    steps = [node % side, node / green_stride % side, node / blue_stride]
    tint = max(steps[0], max(steps[1], steps[2])) - min(steps[0], min(steps[1], steps[2]))
    if tint >= fade_cells { continue }
    share = (1.0 - (F64(tint) / F64(fade_cells)).powi(2)).powi(2)

    // The node's brightness is a whole number of thirds of the way from one gray to the next.
    thirds = steps.sum()
    var shift = [0.0; 3]
    for channel in 0..3 {
      for third in 0..3 {
        shift[channel] += share * shifts[(thirds + third) / 3][channel] / 3.0
      }
    }

    entry = color.shifted(entry, shift)
  }
}

// Returns, as fractions of white, what moves each gray to halfway between the highest value up to
// it and the lowest from it on. That's the rising ramp whose largest change is smallest.
fn leveling_shifts(entries: [Color]) -> [[F64; 3]; side] {
  var shifts = [[0.0; 3]; side]
  for channel in 0..3 {
    ramp = List.filled_by(side, step => Int(entries[step * gray_stride][channel]))
    for step, level in ramp {
      highest = ramp[..step + 1].max() else panic("it includes this step")
      lowest = ramp[step..].min() else panic("it includes this step")
      shifts[step][channel] = F64((highest + lowest) / 2 - level) / F64(white)
    }
  }

  shifts
}

fn force_gray_to_rise(edit entries: [Color]) {
  require entries.size == node_count

  claim every cell in 0..cells {
    every channel in 0..3 { cell_rises(entries, cell, channel) }
  }

  for cell in 0..cells {
    for channel in 0..3 {
      force_cell_to_rise(edit entries, cell * gray_stride, channel)
    }
  }
}

fn force_cell_to_rise(edit entries: [Color], dark: Node, channel: Int) {
  light = dark + gray_stride
  entries[light][channel] = max(entries[light][channel], entries[dark][channel])
  lowest = 3 * Int(entries[dark][channel])
  highest = 3 * Int(entries[light][channel])
  [near_dark, near_light] = inner_corners(dark)
  middle = clamp_sum(edit entries, near_dark, channel, lowest, highest)
  _ = clamp_sum(edit entries, near_light, channel, middle, highest)
}

// Returns the three corners next to a cell's dark gray, and the three next to its light one.
fn inner_corners(dark: Int) -> [[Int; 3]; 2] {
  light = dark + gray_stride
  [
    [dark + red_stride, dark + green_stride, dark + blue_stride],
    [light - red_stride, light - green_stride, light - blue_stride],
  ]
}

// Brings the sum of three nodes' channel into a range, and returns it.
fn clamp_sum(edit entries: [Color], nodes: [Int; 3], channel: Int, low: Int, high: Int) -> Int {
  first = Int(entries[nodes[0]][channel])
  second = Int(entries[nodes[1]][channel])
  third = Int(entries[nodes[2]][channel])
  sum = (first + second + third).clamp(low, high)
  moved = with_sum([first, second, third], sum, white)
  entries[nodes[0]][channel] = Level(moved[0])
  entries[nodes[1]][channel] = Level(moved[1])
  entries[nodes[2]][channel] = Level(moved[2])
  sum
}

// The values share the change evenly, which keeps their tints, as far as 0 and `top` allow.
fn with_sum(values: [Int; 3], sum: Int, top: Int) -> [Int; 3] {
  [first, second, third] = values
  new_first =
    (first + (sum - first - second - third) / 3).clamp(max(sum - 2 * top, 0), min(sum, top))
  rest = sum - new_first
  new_second = (second + (rest - second - third) / 2).clamp(max(rest - top, 0), min(rest, top))
  [new_first, new_second, rest - new_second]
}

// Rounding a table's entries keeps its grays in order, but not the sums of the corners between
// them. So where the ramp is level, this moves those corners by a millionth or so.
fn keep_rounded_gray_rising(edit entries: [[Millionths; 3]]) {
  require entries.size == node_count

  for cell in 0..cells {
    dark = cell * gray_stride
    for channel in 0..3 {
      var sum = 3 * Int(entries[dark][channel])
      for nodes in inner_corners(dark) {
        var values = [0; 3]
        for k, node in nodes { values[k] = entries[node][channel] }
        sum = values.sum().clamp(sum, 3 * entries[dark + gray_stride][channel])
        for k, value in with_sum(values, sum, million) {
          entries[nodes[k]][channel] = Millionths(value)
        }
      }
    }
  }
}

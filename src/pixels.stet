// Corrects pixels with vectors, to exactly the 8-bit values that `Table.look_up` rounds to.
//
// A lookup blends the four nodes of a path through its cell, which are the ends of the path's first
// and last edges. So the table is laid out by edges, and a pixel takes two loads and two products.
part of lut

// Pixels are corrected this many at a time.
pub const batch_size = 1024
pub type Batch = [Level; 3 * batch_size]

// An edge has the red at its two ends, then the green, then the blue, and two numbers of padding.
const edge_size = 8

// Levels are stored less this, since the instruction that multiplies pairs takes signed numbers.
const bias = 32_768

// Every node has three edges, which lead toward more red, more green and more blue.
pub type Edges { levels: List<i16> } where levels.size == 3 * node_count * edge_size

pub fn Table.edges(self) -> Edges {
  var levels = List.filled(3 * node_count * edge_size, i16(0))
  for node, start in @entries {
    for axis, stride in [red_stride, green_stride, blue_stride] {
      end = @entries.get(node + stride) else continue  // No path leaves the cube.
      edit edge = levels.chunk(3 * node + axis, edge_size)
      for channel in 0..3 {
        edge[2 * channel] = i16(Int(start[channel]) - bias)
        edge[2 * channel + 1] = i16(Int(end[channel]) - bias)
      }
    }
  }

  Edges { levels }
}

type EdgeStart = i32 where 0 <= it <= (3 * node_count - 1) * edge_size
type Weight = i16 where 0 <= it <= spacing

// Where each pixel of a batch finds its two edges, and the weights of each edge's two ends.
pub type Paths {
  first_edges: [EdgeStart; batch_size] = [0; batch_size],
  last_edges: [EdgeStart; batch_size] = [0; batch_size],
  first_weights: [Weight; 2 * batch_size] = [0; 2 * batch_size],
  last_weights: [Weight; 2 * batch_size] = [0; 2 * batch_size],
}

pub fn Paths.new() -> Paths { Paths {} }

// `paths` is scratch space.
pub fn Edges.correct(self, input: Batch, edit paths: Paths, edit output: [u8]) {
  require output.size == 3 * batch_size

  find_paths(input, edit paths)
  blend_paths(self, paths, edit output)
}

// An edge's number is too large for 16 bits. So it's worked out in two parts: the plane of blue
// where its cell begins, and its number from there.
type Plane = i16 where 0 <= it < cells
type EdgeFromPlane = i16 where 0 <= it < 6 * blue_stride

// This is `path_to`, for 32 pixels at once.
simd fn find_paths(input: Batch, edit paths: Paths) {
  for group in 0..batch_size / 32 {
    var rows: [[Level; 32]; 3] = [[0; 32]; 3]
    for row in 0..3 {
      for k in 0..32 { rows[row][k] = input[96 * group + 32 * row + k] }
    }

    (reds, greens, blues) = (channel_of(rows, 0), channel_of(rows, 1), channel_of(rows, 2))
    var weights: [[Weight; 32]; 4] = [[0; 32]; 4], planes: [Plane; 32] = [0; 32]
    var firsts: [EdgeFromPlane; 32] = [0; 32], lasts: [EdgeFromPlane; 32] = [0; 32]
    for k in 0..32 {
      (red_cell, red) = narrow_cell_and_offset(reds[k])
      (green_cell, green) = narrow_cell_and_offset(greens[k])
      (blue_cell, blue) = narrow_cell_and_offset(blues[k])
      largest = max(max(red, green), blue)
      smallest = min(min(red, green), blue)
      middle = max(min(red, green), min(max(red, green), blue))
      weights[0][k] = spacing - largest
      weights[1][k] = largest - middle
      weights[2][k] = middle - smallest
      weights[3][k] = smallest

      darkest = 3 * red_stride * red_cell + 3 * green_stride * green_cell
      first: i16 = if red == largest { 0 } else if green == largest { 1 } else { 2 }
      last: i16 = if blue == smallest {
        3 * (red_stride + green_stride) + 2
      } else if green == smallest {
        3 * (red_stride + blue_stride) + 1
      } else {
        3 * (green_stride + blue_stride)
      }

      planes[k] = blue_cell
      firsts[k] = darkest + first
      lasts[k] = darkest + last
    }

    for half in 0..2 {
      start = 32 * group + 16 * half
      for k in 0..32 {
        paths.first_weights[2 * start + k] = weights[k % 2][lane_of(16 * half + k / 2)]
      }

      for k in 0..32 {
        paths.last_weights[2 * start + k] = weights[2 + k % 2][lane_of(16 * half + k / 2)]
      }

      first_edges = edge_starts(firsts, planes, half)
      last_edges = edge_starts(lasts, planes, half)
      for k in 0..16 { paths.first_edges[start + k] = first_edges[k] }
      for k in 0..16 { paths.last_edges[start + k] = last_edges[k] }
    }
  }
}

inline fn narrow_cell_and_offset(level: Level) -> (Plane, Weight) {
  cell = min(level / spacing, cells - 1)
  (Plane(cell), Weight(level - cell * spacing))
}

// The instructions that pair up two rows' numbers work within each 16 bytes. So a row's pixels are
// kept in the order that those bring out as the first 16, and the last 16.
inline fn lane_of(pixel: Int) -> Int { pixel % 16 / 4 * 8 + pixel / 16 * 4 + pixel % 4 }
inline fn pixel_in(lane: Int) -> Int { lane / 4 % 2 * 16 + lane / 8 * 4 + lane % 4 }

// Returns one channel of 32 pixels. No two of its levels are in the same lane of the three rows.
inline fn channel_of(rows: [[Level; 32]; 3], channel: Int) -> [Level; 32] {
  require 0 <= channel < 3

  var mixed: [Level; 32] = [0; 32], levels: [Level; 32] = [0; 32]
  for k in 0..32 {
    mixed[k] = if k % 3 == channel {
      rows[0][k]
    } else if (32 + k) % 3 == channel {
      rows[1][k]
    } else {
      rows[2][k]
    }
  }

  for k in 0..32 { levels[k] = mixed[(3 * pixel_in(k) + channel) % 32] }
  levels
}

inline fn edge_starts(
  edges: [EdgeFromPlane; 32],
  planes: [Plane; 32],
  half: Int,
) -> [EdgeStart; 16] {
  require 0 <= half < 2

  var starts: [EdgeStart; 16] = [0; 16]
  for k in 0..16 {
    lane = lane_of(16 * half + k)
    starts[k] = i32(edges[lane]) * edge_size + i32(planes[lane]) * (3 * blue_stride * edge_size)
  }

  starts
}

// A lookup rounds its sum to a level, and that's rounded to 8 bits. Adding this and dividing by
// `spacing * 256`, which is 2,048 × 255, does both, and takes the bias back out.
const rounding = spacing / 2 + 128 * spacing + bias * spacing

// A vector is narrowed by instructions that clamp, and that take turns between two rows in each 16
// bytes. The clamps here only ask for those, and never change a value.
simd fn blend_paths(edges: Edges, paths: Paths, edit output: [u8]) {
  require output.size == 3 * batch_size

  for group in 0..batch_size / 16 {
    var sums = [[i32(0); 16]; 4]
    for quarter in 0..4 {
      at = 16 * group + 4 * quarter
      first = weigh(edges, paths.first_edges, paths.first_weights, at)
      last = weigh(edges, paths.last_edges, paths.last_weights, at)
      for k in 0..16 { sums[quarter][k] = (rounding + first[k] + last[k]) >> 11 }
    }

    var halves = [[i16(0); 32]; 2]
    for half in 0..2 {
      var narrow = [u16(0); 32]
      for k in 0..32 {
        narrow[k] = u16(sums[2 * half + k / 4 % 2][k / 8 * 4 + k % 4].clamp(0, 65_535))
      }

      for k in 0..32 { halves[half][k] = i16(narrow[k] / 255) }
    }

    var bytes = [u8(0); 64]
    for k in 0..64 {
      bytes[k] = u8(halves[k / 8 % 2][k / 16 * 8 + k % 8].clamp(0, 255))
    }

    // This puts the pixels back in order, and drops each one's fourth lane.
    for k in 0..48 {
      output[48 * group + k] = bytes[k / 3 % 4 * 16 + k / 12 * 4 + k % 3]
    }
  }
}

type Share = i32 where -2 * bias * spacing <= it <= 2 * bias * spacing

// Returns, for each of four pixels from `at` on, an edge's share of its red, green and blue.
inline fn weigh(
  edges: Edges,
  starts: [EdgeStart; batch_size],
  weights: [Weight; 2 * batch_size],
  at: Size,
) -> [Share; 16] {
  require at + 4 <= batch_size

  var ends = [i16(0); 32], spread: [Weight; 32] = [0; 32], shares: [Share; 16] = [0; 16]
  for pixel in 0..4 {
    start = Int(starts[at + pixel])
    for k in 0..edge_size { ends[edge_size * pixel + k] = edges.levels[start + k] }
  }

  for k in 0..32 { spread[k] = weights[2 * at + k / edge_size * 2 + k % 2] }
  for k in 0..16 {
    shares[k] =
      i32(ends[2 * k]) * i32(spread[2 * k]) + i32(ends[2 * k + 1]) * i32(spread[2 * k + 1])
  }

  shares
}

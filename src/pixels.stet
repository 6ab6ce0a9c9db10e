// Corrects pixels with vectors, to exactly the 8-bit values that `Table.look_up` rounds to.
//
// A lookup blends the four nodes of a path through its cell, which are the ends of the path's first
// and last edges. So the table is laid out by edges, and a pixel takes two loads and two products.
part of lut

// Pixels are corrected this many at a time.
pub const batch_size = 1024
pub type Batch = [Level; 3 * batch_size]

// An edge has the red at its two ends, then the green, then the blue, and two numbers of padding.
const edge_size = 8

// Levels are stored less this, since the instruction that multiplies pairs takes signed numbers.
const bias = 32_768

// Every node has three edges, which lead toward more red, more green and more blue.
pub type Edges { levels: List<i16>, pub readonly table: ProofOnly<Table> }
  where levels.size == 3 * node_count * edge_size
  claim every edge in 0..3 * node_count { holds_edge(@levels, @table.entries, edge) }

pub fn Table.edges(self) -> Edges {
  claim result.table == self

  var levels = List.filled(3 * node_count * edge_size, i16(0))
  for node, start in @entries {
    for axis, stride in [red_stride, green_stride, blue_stride] {
      invariant every edge in 0..3 * node + axis { holds_edge(levels, @entries, edge) }

      end = @entries.get(node + stride) else continue  // No path leaves the cube.
      edit edge = levels.chunk(3 * node + axis, edge_size)
      for channel in 0..3 {
        edge[2 * channel] = i16(Int(start[channel]) - bias)
        edge[2 * channel + 1] = i16(Int(end[channel]) - bias)
      }
    }
  }

  Edges { levels, table: proof_only(self) }
}

type EdgeStart = i32 where 0 <= it <= (3 * node_count - 1) * edge_size
type Weight = i16 where 0 <= it <= spacing

// Where each pixel of a batch finds its two edges, and the weights of each edge's two ends.
pub type Paths {
  first_edges: [EdgeStart; batch_size] = [0; batch_size],
  last_edges: [EdgeStart; batch_size] = [0; batch_size],
  first_weights: [Weight; 2 * batch_size] = [0; 2 * batch_size],
  last_weights: [Weight; 2 * batch_size] = [0; 2 * batch_size],
}

pub fn Paths.new() -> Paths { Paths {} }

// `paths` is scratch space.
pub fn Edges.correct(self, input: Batch, edit paths: Paths, edit output: [u8]) {
  require output.size == 3 * batch_size

  claim every at in 0..3 * batch_size {
    output[at] == previewed(@table, color_at(input, at / 3), at % 3)
  }

  find_paths(input, edit paths)
  blend_paths(self, paths, edit output)
  prove every at in 0..3 * batch_size {
    output[at] == previewed(@table, color_at(input, at / 3), at % 3)
  } by {
    blend_is_lookup(self, paths, at / 3, color_at(input, at / 3), at % 3)
  }
}

// An edge's number is too large for 16 bits. So it's worked out in two parts: the plane of blue
// where its cell begins, and its number from there.
type Plane = i16 where 0 <= it < cells
type EdgeFromPlane = i16 where 0 <= it < 6 * blue_stride

// This is `path_to`, for 32 pixels at once.
simd fn find_paths(input: Batch, edit paths: Paths) {
  claim every pixel in 0..batch_size { has_path(paths, pixel, color_at(input, pixel)) }

  for chunk in 0..batch_size / 32 {
    lanes = lanes_of(input, chunk)
    for half in 0..2 {
      invariant every pixel in 0..32 * chunk + 16 * half {
        has_path(paths, pixel, color_at(input, pixel))
      }

      store_paths(lanes, half, 32 * chunk + 16 * half, edit paths)
    }
  }
}

// The paths of 32 pixels, with each pixel in its own lane.
type Lanes {
  weights: [[Weight; 32]; 4],
  planes: [Plane; 32],
  firsts: [EdgeFromPlane; 32],
  lasts: [EdgeFromPlane; 32],
}

inline fn lanes_of(input: Batch, chunk: Size) -> Lanes {
  require chunk < batch_size / 32

  claim every lane in 0..32 {
    lane_has_path(result, lane, color_at(input, 32 * chunk + pixel_in(lane)))
  }

  var rows: [[Level; 32]; 3] = [[0; 32]; 3]
  for row in 0..3 {
    for k in 0..32 { rows[row][k] = input[96 * chunk + 32 * row + k] }
  }

  prove every at in 0..96 { rows[at / 32][at % 32] == input[96 * chunk + at] }
  paths_to(channel_of(rows, 0), channel_of(rows, 1), channel_of(rows, 2))
}

inline fn paths_to(reds: [Level; 32], greens: [Level; 32], blues: [Level; 32]) -> Lanes {
  claim every lane in 0..32 {
    lane_has_path(result, lane, [reds[lane], greens[lane], blues[lane]])
  }

  var lanes = Lanes { weights: [[0; 32]; 4], planes: [0; 32], firsts: [0; 32], lasts: [0; 32] }
  for k in 0..32 {
    invariant every lane in 0..k {
      lane_has_path(lanes, lane, [reds[lane], greens[lane], blues[lane]])
    }

    (red_cell, red) = narrow_cell_and_offset(reds[k])
    (green_cell, green) = narrow_cell_and_offset(greens[k])
    (blue_cell, blue) = narrow_cell_and_offset(blues[k])
    largest = max(max(red, green), blue)
    smallest = min(min(red, green), blue)
    middle = max(min(red, green), min(max(red, green), blue))
    lanes.weights[0][k] = spacing - largest
    lanes.weights[1][k] = largest - middle
    lanes.weights[2][k] = middle - smallest
    lanes.weights[3][k] = smallest

    darkest = 3 * red_stride * red_cell + 3 * green_stride * green_cell
    first: i16 = if red == largest { 0 } else if green == largest { 1 } else { 2 }
    last: i16 = if blue == smallest {
      3 * (red_stride + green_stride) + 2
    } else if green == smallest {
      3 * (red_stride + blue_stride) + 1
    } else {
      3 * (green_stride + blue_stride)
    }

    lanes.planes[k] = blue_cell
    lanes.firsts[k] = darkest + first
    lanes.lasts[k] = darkest + last
  }

  lanes
}

// Stores the first 16 pixels' paths or the last 16, from `start` on.
inline fn store_paths(lanes: Lanes, half: Int, start: Size, edit paths: Paths) {
  require 0 <= half < 2, start + 16 <= batch_size

  claim every pixel in 0..start { stored_path(paths, pixel) == stored_path(old paths, pixel) }
  claim every pixel in start..start + 16 {
    stored_path(paths, pixel) == lane_path(lanes, lane_of(16 * half + pixel - start))
  }

  for k in 0..32 {
    paths.first_weights[2 * start + k] = lanes.weights[k % 2][lane_of(16 * half + k / 2)]
  }

  for k in 0..32 {
    paths.last_weights[2 * start + k] = lanes.weights[2 + k % 2][lane_of(16 * half + k / 2)]
  }

  first_edges = edge_starts(lanes.firsts, lanes.planes, half)
  last_edges = edge_starts(lanes.lasts, lanes.planes, half)
  for k in 0..16 { paths.first_edges[start + k] = first_edges[k] }
  for k in 0..16 { paths.last_edges[start + k] = last_edges[k] }
}

inline fn narrow_cell_and_offset(level: Level) -> (Plane, Weight) {
  cell = min(level / spacing, cells - 1)
  (Plane(cell), Weight(level - cell * spacing))
}

// The instructions that pair up two rows' numbers work within each 16 bytes. So a row's pixels are
// kept in the order that those bring out as the first 16, and the last 16.
inline fn lane_of(pixel: Int) -> Int { pixel % 16 / 4 * 8 + pixel / 16 * 4 + pixel % 4 }
inline fn pixel_in(lane: Int) -> Int { lane / 4 % 2 * 16 + lane / 8 * 4 + lane % 4 }

// Returns one channel of 32 pixels. No two of its levels are in the same lane of the three rows.
inline fn channel_of(rows: [[Level; 32]; 3], channel: Int) -> [Level; 32] {
  require 0 <= channel < 3

  claim every lane in 0..32 {
    at = 3 * pixel_in(lane) + channel
    result[lane] == rows[at / 32][at % 32]
  }

  var mixed: [Level; 32] = [0; 32], levels: [Level; 32] = [0; 32]
  for k in 0..32 {
    mixed[k] = if k % 3 == channel {
      rows[0][k]
    } else if (32 + k) % 3 == channel {
      rows[1][k]
    } else {
      rows[2][k]
    }
  }

  for k in 0..32 { levels[k] = mixed[(3 * pixel_in(k) + channel) % 32] }
  levels
}

inline fn edge_starts(
  edges: [EdgeFromPlane; 32],
  planes: [Plane; 32],
  half: Int,
) -> [EdgeStart; 16] {
  require 0 <= half < 2

  claim every k in 0..16 {
    lane = lane_of(16 * half + k)
    result[k] == edge_size * (edges[lane] + 3 * blue_stride * planes[lane])
  }

  var starts: [EdgeStart; 16] = [0; 16]
  for k in 0..16 {
    lane = lane_of(16 * half + k)
    starts[k] = i32(edges[lane]) * edge_size + i32(planes[lane]) * (3 * blue_stride * edge_size)
  }

  starts
}

// A lookup rounds its sum to a level, and that's rounded to 8 bits. Adding this and dividing by
// `spacing * 256`, which is 2,048 × 255, does both, and takes the bias back out.
const rounding = spacing / 2 + 128 * spacing + bias * spacing

simd fn blend_paths(edges: Edges, paths: Paths, edit output: [u8]) {
  require output.size == 3 * batch_size

  claim every at in 0..3 * batch_size { output[at] == blended(edges, paths, at / 3, at % 3) }

  for chunk in 0..batch_size / 16 {
    invariant every at in 0..48 * chunk { output[at] == blended(edges, paths, at / 3, at % 3) }

    bytes = to_bytes(sums_of(edges, paths, chunk))

    // This puts the pixels back in order, and drops each one's fourth lane.
    for k in 0..48 {
      output[48 * chunk + k] = bytes[k / 3 % 4 * 16 + k / 12 * 4 + k % 3]
      prove output[48 * chunk + k] == blended(edges, paths, 16 * chunk + k / 3, k % 3)
    }
  }
}

// Returns four lanes for each of 16 pixels, with 255 times as many steps as a byte has.
inline fn sums_of(edges: Edges, paths: Paths, chunk: Size) -> [[i32; 16]; 4] {
  require chunk < batch_size / 16

  claim every row in 0..4 {
    every k in 0..16 {
      result[row][k] == blend_sum(edges, paths, 16 * chunk + 4 * row + k / 4, k % 4)
    }
  }

  var sums = [[i32(0); 16]; 4]
  for quarter in 0..4 {
    at = 16 * chunk + 4 * quarter
    first = weigh(edges, paths.first_edges, paths.first_weights, at)
    last = weigh(edges, paths.last_edges, paths.last_weights, at)
    for k in 0..16 { sums[quarter][k] = (rounding + first[k] + last[k]) >> 11 }
  }

  sums
}

// A vector is narrowed by instructions that clamp, and that take turns between two rows in each 16
// bytes. The clamps here only ask for those, and never change a value.
inline fn to_bytes(sums: [[i32; 16]; 4]) -> [u8; 64] {
  claim every k in 0..64 { result[k] == byte_of(sums[k / 4 % 4][k / 16 * 4 + k % 4]) }

  var halves = [[i16(0); 32]; 2]
  for half in 0..2 {
    var narrow = [u16(0); 32]
    for k in 0..32 {
      narrow[k] = u16(sums[2 * half + k / 4 % 2][k / 8 * 4 + k % 4].clamp(0, 65_535))
    }

    for k in 0..32 { halves[half][k] = i16(narrow[k] / 255) }
  }

  var bytes = [u8(0); 64]
  for k in 0..64 {
    bytes[k] = u8(halves[k / 8 % 2][k / 16 * 8 + k % 8].clamp(0, 255))
  }

  bytes
}

type Share = i32 where -2 * bias * spacing <= it <= 2 * bias * spacing

// Returns, for each of four pixels from `at` on, an edge's share of its red, green and blue.
inline fn weigh(
  edges: Edges,
  starts: [EdgeStart; batch_size],
  weights: [Weight; 2 * batch_size],
  at: Size,
) -> [Share; 16] {
  require at + 4 <= batch_size

  claim every k in 0..16 {
    pixel = at + k / 4
    result[k] == share(edges, starts[pixel], weights[2 * pixel], weights[2 * pixel + 1], k % 4)
  }

  var ends = [i16(0); 32], spread: [Weight; 32] = [0; 32], shares: [Share; 16] = [0; 16]
  for pixel in 0..4 {
    start = Int(starts[at + pixel])
    for k in 0..edge_size { ends[edge_size * pixel + k] = edges.levels[start + k] }
  }

  for k in 0..32 { spread[k] = weights[2 * at + k / edge_size * 2 + k % 2] }
  for k in 0..16 {
    shares[k] =
      i32(ends[2 * k]) * i32(spread[2 * k]) + i32(ends[2 * k + 1]) * i32(spread[2 * k + 1])
  }

  shares
}

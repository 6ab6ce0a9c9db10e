// Corrects pixels with vectors, to exactly the 8-bit values that `Table.look_up` rounds to.
//
// A lookup blends the four nodes of a path through its cell, which are the ends of the path's first
// and last edges. So the table is laid out by edges, and a pixel takes two loads and two products.
part of lut

// Pixels are corrected this many at a time.
pub const batch_size = 256
pub type Batch = [Level; 3 * batch_size]

// An edge has the red at its two ends, then the green, then the blue, and two numbers of padding.
const edge_size = 8
const edge_count = 3 * node_count
type EdgeStart = u32 where it <= (edge_count - 1) * edge_size

// Levels are stored less this, since the instruction that multiplies pairs takes signed numbers.
const bias = 32_768

// A lookup rounds its sum to a level, and that's rounded to 8 bits. Adding this and dividing by
// `spacing * 256`, which is 2,048 × 255, does both, and takes the bias back out.
const rounding = spacing / 2 + 128 * spacing + bias * spacing

// Every node has three edges, which lead toward more red, more green and more blue.
pub type Edges { levels: List<i16> } where levels.size == edge_count * edge_size

pub fn Table.edges(self) -> Edges {
  var levels = List.filled(edge_count * edge_size, i16(0))
  for node, start in @entries {
    for axis, stride in [red_stride, green_stride, blue_stride] {
      end = @entries.get(node + stride) else continue  // No path leaves the cube.
      edit edge = levels.chunk(3 * node + axis, edge_size)
      for channel in 0..3 {
        edge[2 * channel] = i16(Int(start[channel]) - bias)
        edge[2 * channel + 1] = i16(Int(end[channel]) - bias)
      }
    }
  }

  Edges { levels }
}

// Where each pixel of a batch finds its two edges, and the weights of each edge's two ends.
pub type Paths {
  first_edges: [EdgeStart; batch_size] = [0; batch_size],
  last_edges: [EdgeStart; batch_size] = [0; batch_size],
  first_weights: [i16; 2 * batch_size] = [0; 2 * batch_size],
  last_weights: [i16; 2 * batch_size] = [0; 2 * batch_size],
}

pub fn Paths.new() -> Paths { Paths {} }

// `paths` is scratch space.
pub fn Edges.correct(self, input: Batch, edit paths: Paths, edit output: [u8]) {
  require output.size == 3 * batch_size

  find_paths(input, edit paths)
  blend_paths(self, paths, edit output)
}

// This is the first half of `look_up`, for 32 pixels at once.
simd fn find_paths(input: Batch, edit paths: Paths) {
  for group in 0..batch_size / 32 {
    start = 32 * group
    var reds = [u16(0); 32], greens = [u16(0); 32], blues = [u16(0); 32]
    for k in 0..32 {
      reds[k] = input[3 * (start + k)]
      greens[k] = input[3 * (start + k) + 1]
      blues[k] = input[3 * (start + k) + 2]
    }

    for k in 0..32 {
      red_cell = min(reds[k] / spacing, cells - 1)
      green_cell = min(greens[k] / spacing, cells - 1)
      blue_cell = min(blues[k] / spacing, cells - 1)
      red = reds[k] - red_cell * spacing
      green = greens[k] - green_cell * spacing
      blue = blues[k] - blue_cell * spacing
      largest = max(red, max(green, blue))
      smallest = min(red, min(green, blue))
      middle = max(min(red, green), min(max(red, green), blue))
      first_axis: u16 = if red == largest { 0 } else if green == largest { 1 } else { 2 }
      last_axis: u16 = if blue == smallest { 2 } else if green == smallest { 1 } else { 0 }
      to_last_edge: u16 = if blue == smallest {
        red_stride + green_stride
      } else if green == smallest {
        red_stride + blue_stride
      } else {
        green_stride + blue_stride
      }

      darkest = red_cell * red_stride + green_cell * green_stride + blue_cell * blue_stride
      at = start + k
      paths.first_edges[at] = (3 * u32(darkest) + first_axis) * edge_size
      paths.last_edges[at] = (3 * u32(darkest + to_last_edge) + last_axis) * edge_size
      paths.first_weights[2 * at] = i16(spacing - largest)
      paths.first_weights[2 * at + 1] = i16(largest - middle)
      paths.last_weights[2 * at] = i16(middle - smallest)
      paths.last_weights[2 * at + 1] = i16(smallest)
    }
  }
}

// A pixel's weights add up to `spacing`, so no sum here can wrap, and each result fits its type.
simd fn blend_paths(edges: Edges, paths: Paths, edit output: [u8]) {
  require output.size == 3 * batch_size

  for group in 0..batch_size / 16 {
    var halves = [[u16(0); 32]; 2]
    for half in 0..2 {
      var scaled = [u32(0); 32]
      for quarter in 0..2 {
        at = 16 * group + 8 * half + 4 * quarter
        first = weigh(edges, paths.first_edges, paths.first_weights, at)
        last = weigh(edges, paths.last_edges, paths.last_weights, at)
        for k in 0..16 {
          scaled[16 * quarter + k] = u32.wrap(first[k] +% last[k] +% rounding) / 2048
        }
      }

      for k in 0..32 { halves[half][k] = u16.wrap(scaled[k]) }
      for k in 0..32 { halves[half][k] /= 255 }
    }

    // Each pixel has four lanes, and the last is dropped.
    var bytes = [u8(0); 64]
    for k in 0..32 { bytes[k] = u8.wrap(halves[0][k]) }
    for k in 0..32 { bytes[32 + k] = u8.wrap(halves[1][k]) }
    for k in 0..48 { output[48 * group + k] = bytes[k / 3 * 4 + k % 3] }
  }
}

// Returns, for each of four pixels from `at` on, an edge's share of its red, green and blue.
inline fn weigh(
  edges: Edges,
  starts: [EdgeStart; batch_size],
  weights: [i16; 2 * batch_size],
  at: Size,
) -> [i32; 16] {
  require at + 4 <= batch_size

  var ends = [i16(0); 32], shares = [i16(0); 32], sums = [i32(0); 16]
  for pixel in 0..4 {
    start = Int(starts[at + pixel])
    for k in 0..edge_size { ends[edge_size * pixel + k] = edges.levels[start + k] }
  }

  for k in 0..32 { shares[k] = weights[2 * at + k / edge_size * 2 + k % 2] }
  for k in 0..16 {
    sums[k] = i32(ends[2 * k]) * i32(shares[2 * k]) +% i32(ends[2 * k + 1]) * i32(shares[2 * k + 1])
  }

  sums
}

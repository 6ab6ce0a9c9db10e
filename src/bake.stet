// Evaluates a warp across the color cube.
//
// Along any line the warp is a sum of fractions whose poles are a cube's edge or more away. So the
// polynomial through its values at Chebyshev's points gains a factor of 4.2 with each point, and
// with 24 it's about as exact as rounding allows. In all, that's under two fifths as many as nodes.
part of warp

const knots_per_side = 24

const knots =
  List.filled_by(knots_per_side, at => -0.5 * (pi * (F64(at) + 0.5) / F64(knots_per_side)).cos())

// For each node along an edge of the table, the share of each knot's value.
const knot_shares =
  List.filled_by(lut.side, node => lagrange_shares(F64(node) / F64(lut.cells) - 0.5))

fn lagrange_shares(position: F64) -> [F64; knots_per_side] {
  var shares = [1.0; knots_per_side]
  for at, knot in knots {
    for other in knots {
      if other != knot { shares[at] *= (position - other) / (knot - other) }
    }
  }

  shares
}

pub fn Warp.bake(self) -> Table {
  shifts = @node_shifts()
  Table.of(List.filled_by(lut.node_count, node => shifted(lut.node_color(node), shifts[node])))
}

fn Warp.node_shifts(self) -> List<Row> {
  at_knots = @shifts(List.filled_by(knots_per_side * knots_per_side * knots_per_side, at => [
    knots[at % knots_per_side],
    knots[at / knots_per_side % knots_per_side],
    knots[at / knots_per_side / knots_per_side],
  ]))
  along_red = knots_to_nodes(at_knots, 1)
  along_green = knots_to_nodes(along_red, lut.side)
  knots_to_nodes(along_green, lut.side * lut.side)
}

// Interpolates along the axis whose neighbors are `stride` apart.
fn knots_to_nodes(values: [Row], stride: Size) -> List<Row> {
  var nodes = List.filled(values.size / knots_per_side * lut.side, [0.0; 4])
  nodes.parallel_chunks(stride, (start, edit run) => {
    (line, node) = (start / stride / lut.side, start / stride % lut.side)
    interpolate(values.chunk(line, knots_per_side * stride), knot_shares[node], edit run)
  })

  nodes
}

simd fn interpolate(values: [Row], shares: [F64; knots_per_side], edit run: [Row]) {
  require values.size == knots_per_side * run.size

  for at in 0..run.size {
    var sum = [0.0; 4]
    for knot, share in shares {
      value = values[knot * run.size + at]
      for k in 0..4 { sum[k] = value[k].mul_add(share, sum[k]) }
    }

    run[at] = sum
  }
}

// The smooth correction: a sum of one radial basis function for each pair.
//
// It fits how far each color moves, and not where it ends up. So pairs that agree give exactly no
// movement, and more smoothing leads toward leaving colors alone.
part bake, draft, landmarks, refine

import math { pi }
import parallel
import ./cholesky { Column, Row, Strip, Tile, lanes }
import ./color { Color }
import ./lut { Table }
import ./pairs { Pair }

// The distance at which a pair's local influence has halved. The cube's edge is 1.
const reach = 1.0

// How much more freely the fit uses an offset and a 3 by 3 matrix than it uses local bends.
const affine_freedom = 4.0

// How far the warp may miss an ordinary pair in order to stay smooth. The lower limit keeps the
// system positive definite in spite of rounding, even if many pairs have the same color.
pub type Smoothing = F64 where 1e-7 <= it <= 1e3

type Point = [F64; 3]

// Eight points, with a vector for each axis.
type Points = [Column; 3]

// One pair's local influence. Its divisor at a point is `level + slope · point + |point|²`.
type Bend { slope: Point, level: F64, pull: Row }

// Division is slow, so this many bends share one.
const bends_per_division = 4

pub type Warp {
  bends: List<[Bend; bends_per_division]>,

  // The affine influences of all the pairs, added up: a row for each axis, and then the offset.
  affine: [Row; 4],
}

// `pulls` has each center's coefficient for red, green and blue.
fn Warp.of(centers: [Point], pulls: [Row]) -> Warp {
  require centers.size == pulls.size

  idle = Bend { slope: [0.0; 3], level: 1.0, pull: [0.0; 4] }
  var bends = List.filled(centers.size.ceil_div(bends_per_division), [idle; bends_per_division])
  var affine = [[0.0; 4]; 4]
  for at, center in centers {
    [red, green, blue] = center
    edit bend = bends[at / bends_per_division][at % bends_per_division]
    bend.slope = [-2.0 * red, -2.0 * green, -2.0 * blue]
    bend.level = reach * reach + red * red + green * green + blue * blue
    for k in 0..4 { bend.pull[k] = reach * reach * pulls[at][k] }
    for row, factor in [red, green, blue, 1.0] {
      for k in 0..4 { affine[row][k] += affine_freedom * factor * pulls[at][k] }
    }
  }

  Warp { bends, affine }
}

// Solves (K + smoothing / weight) pulls = movements, where K has the influence between every two
// pairs.
pub fn fit(samples: [Pair], smoothing: Smoothing) -> Warp {
  centers = samples.map(pair => point_of(pair.from()))
  slack = samples.map(pair => smoothing / F64(pair.weight()))
  strips =
    parallel.filled_by(samples.size.ceil_div(lanes), at => system_strip(centers, slack, at * lanes))

  var pulls = samples.map(pair => movement(pair))
  pulls.grow_to(strips.size * lanes, [0.0; 4])
  cholesky.solve(strips, edit pulls)
  Warp.of(centers, pulls[..samples.size])
}

pub fn Warp.apply(self, colors: [Color]) -> List<Color> {
  var corrected = copy colors
  corrected.parallel_chunks(points_per_task, (_, edit chunk) => {
    for at, shift in @shifts(chunk.map(input => point_of(input))) {
      chunk[at] = shifted(chunk[at], shift)
    }
  })

  corrected
}

const points_per_task = 128

// Two vectors of points share the loads of each bend.
const points_at_once = 16
type Wide = [F64; points_at_once]

fn Warp.shifts(self, points: [Point]) -> List<Row> {
  var rows = List.filled(points.size, [0.0; 4])
  rows.parallel_chunks(points_per_task, (first, edit chunk) => {
    for start in 0..chunk.size by points_at_once {
      count = min(points_at_once, chunk.size - start)
      var axes = [[0.0; points_at_once]; 3]
      for k in 0..count {
        for axis in 0..3 { axes[axis][k] = points[first + start + k][axis] }
      }

      [red, green, blue] = @shifts_at(axes)
      for k in 0..count { chunk[start + k] = [red[k], green[k], blue[k], 0.0] }
    }
  })

  rows
}

// Returns a table that corrects these colors as the baked one would, and is no use for others.
pub fn Warp.bake_for(self, colors: [Color]) -> Table {
  nodes = lut.nodes_that_affect(colors)
  var entries = copy Table.identity().entries
  for at, fitted in @apply(nodes.map(node => entries[node])) { entries[nodes[at]] = fitted }
  Table.of(entries)
}

fn shifted(input: Color, shift: Row) -> Color {
  color.shifted(input, [shift[0], shift[1], shift[2]])
}

fn point_of(input: Color) -> Point {
  [red, green, blue] = color.position(input)
  [red - 0.5, green - 0.5, blue - 0.5]
}

fn movement(pair: Pair) -> Row {
  from = color.position(pair.from())
  to = color.position(pair.to())
  [to[0] - from[0], to[1] - from[1], to[2] - from[2], 0.0]
}

// Lanes past the last point hold zeros.
fn points_of(points: [Point]) -> Points {
  require points.size <= lanes

  var axes = [[0.0; lanes]; 3]
  for k, point in points {
    for axis in 0..3 { axes[axis][k] = point[axis] }
  }

  axes
}

// A Cauchy kernel plus an affine one. It's positive definite, takes one division, and never fades
// to nothing, so every pair has a say in every color.
inline fn influence(points: Points, center: Point) -> Column {
  var values = [0.0; lanes]
  for k in 0..lanes {
    (red, green, blue) = (points[0][k], points[1][k], points[2][k])
    (red_gap, green_gap, blue_gap) = (red - center[0], green - center[1], blue - center[2])
    spread = red_gap.mul_add(
      red_gap,
      green_gap.mul_add(green_gap, blue_gap.mul_add(blue_gap, reach * reach)),
    )
    affine = red.mul_add(center[0], green.mul_add(center[1], blue.mul_add(center[2], 1.0)))
    values[k] = affine.mul_add(affine_freedom, reach * reach / spread)
  }

  values
}

// Builds the eight rows of the system from `start` on. Rows past the last pair are the identity's.
simd fn system_strip(centers: [Point], slack: [F64], start: Size) -> Strip {
  require start < centers.size, slack.size == centers.size

  end = min(start + lanes, centers.size)
  points = points_of(centers[start..end])
  var strip = List.filled(start + lanes, [0.0; lanes])
  for at in 0..end {
    values = influence(points, centers[at])
    for k in 0..lanes {
      strip[at][k] = if k < end - start { values[k] } else { 0.0 }
    }
  }

  for at in start..strip.size {
    strip[at][at - start] += if at < end { slack[at] } else { 1.0 }
  }

  strip
}

// Adds up every pair's `influence` times its pull.
simd fn Warp.shifts_at(self, points: [Wide; 3]) -> [Wide; 3] {
  [reds, greens, blues] = points
  var squares = [0.0; points_at_once], sums = [[0.0; points_at_once]; 3]
  for k in 0..points_at_once {
    squares[k] = reds[k] * reds[k] + greens[k] * greens[k] + blues[k] * blues[k]
  }

  for bends in @bends {
    var divisors = [[0.0; points_at_once]; bends_per_division]
    for at in 0..bends_per_division {
      [red, green, blue] = bends[at].slope
      level = bends[at].level
      for k in 0..points_at_once {
        divisors[at][k] =
          reds[k].mul_add(red, greens[k].mul_add(green, blues[k].mul_add(blue, squares[k] + level)))
      }
    }

    values = reciprocals(divisors)
    for at in 0..bends_per_division {
      for channel in 0..3 {
        pull = bends[at].pull[channel]
        for k in 0..points_at_once {
          sums[channel][k] = values[at][k].mul_add(pull, sums[channel][k])
        }
      }
    }
  }

  var shifts = [[0.0; points_at_once]; 3]
  for channel in 0..3 {
    for k in 0..points_at_once {
      shifts[channel][k] = sums[channel][k]
        + @affine[3][channel]
        + reds[k] * @affine[0][channel]
        + greens[k] * @affine[1][channel]
        + blues[k] * @affine[2][channel]
    }
  }

  shifts
}

// Divides once, by the product of all four, and multiplies the other three back in.
inline fn reciprocals(divisors: [Wide; 4]) -> [Wide; 4] {
  var values = [[0.0; points_at_once]; 4]
  for k in 0..points_at_once {
    (first_two, last_two) = (divisors[0][k] * divisors[1][k], divisors[2][k] * divisors[3][k])
    over_all = 1.0 / (first_two * last_two)
    (over_first_two, over_last_two) = (over_all * last_two, over_all * first_two)
    values[0][k] = over_first_two * divisors[1][k]
    values[1][k] = over_first_two * divisors[0][k]
    values[2][k] = over_last_two * divisors[3][k]
    values[3][k] = over_last_two * divisors[2][k]
  }

  values
}

// The smooth correction: a sum of one radial basis function for each pair.
//
// It fits how far each color moves, and not where it ends up. So pairs that agree give exactly no
// movement, and more smoothing leads toward leaving colors alone.
import parallel
import ./cholesky { Column, Row, Strip, lanes }
import ./color { Color }
import ./lut { Table }
import ./pairs { Pair }

// The distance at which a pair's local influence has halved. The cube's edge is 1.
const reach = 1.0

// How much more freely the fit uses an offset and a 3 by 3 matrix than it uses local bends.
const affine_freedom = 4.0

// How far the warp may miss an ordinary pair in order to stay smooth. The lower limit keeps the
// system positive definite in spite of rounding, even if many pairs have the same color.
pub type Smoothing = F64 where 1e-7 <= it <= 1e3

type Point = [F64; 3]

// Eight points, with a vector for each axis.
type Points = [Column; 3]

pub type Warp {
  centers: List<Point>,
  pulls: List<Row>,  // Each center's coefficient for red, green and blue.
} where centers.size == pulls.size

// Solves (K + smoothing / weight) pulls = movements, where K has the influence between every two
// pairs.
pub fn fit(samples: [Pair], smoothing: Smoothing) -> Warp {
  centers = samples.map(pair => point_of(pair.from))
  slack = samples.map(pair => smoothing / F64(pair.weight()))
  strips =
    parallel.filled_by(samples.size.ceil_div(lanes), at => system_strip(centers, slack, at * lanes))

  var pulls = samples.map(pair => movement(pair))
  pulls.grow_to(strips.size * lanes, [0.0; 4])
  cholesky.solve(strips, edit pulls)
  pulls.truncate(samples.size)
  Warp { centers, pulls }
}

pub fn Warp.apply(self, colors: [Color]) -> List<Color> {
  var corrected = copy colors
  corrected.parallel_chunks(32 * lanes, (_, edit chunk) => {
    for start in 0..chunk.size by lanes {
      edit batch = chunk[start..min(start + lanes, chunk.size)]
      shifts = shifts_at(points_of(batch.map(input => point_of(input))), @centers, @pulls)
      for k, edit input in batch {
        input = color.shifted(input, [shifts[0][k], shifts[1][k], shifts[2][k]])
      }
    }
  })

  corrected
}

// Evaluates the warp across the color cube.
pub fn Warp.bake(self) -> Table { Table.of(@apply(Table.identity().entries)) }

fn point_of(input: Color) -> Point {
  [red, green, blue] = color.position(input)
  [red - 0.5, green - 0.5, blue - 0.5]
}

fn movement(pair: Pair) -> Row {
  from = color.position(pair.from)
  to = color.position(pair.to)
  [to[0] - from[0], to[1] - from[1], to[2] - from[2], 0.0]
}

// Lanes past the last point hold zeros.
fn points_of(points: [Point]) -> Points {
  require points.size <= lanes

  var axes = [[0.0; lanes]; 3]
  for k, point in points {
    for axis in 0..3 { axes[axis][k] = point[axis] }
  }

  axes
}

// A Cauchy kernel plus an affine one. It's positive definite, takes one division, and never fades
// to nothing, so every pair has a say in every color.
inline fn influence(points: Points, center: Point) -> Column {
  var values = [0.0; lanes]
  for k in 0..lanes {
    (red, green, blue) = (points[0][k], points[1][k], points[2][k])
    (red_gap, green_gap, blue_gap) = (red - center[0], green - center[1], blue - center[2])
    spread = red_gap.mul_add(
      red_gap,
      green_gap.mul_add(green_gap, blue_gap.mul_add(blue_gap, reach * reach)),
    )
    affine = red.mul_add(center[0], green.mul_add(center[1], blue.mul_add(center[2], 1.0)))
    values[k] = affine.mul_add(affine_freedom, reach * reach / spread)
  }

  values
}

// Builds the eight rows of the system from `start` on. Rows past the last pair are the identity's.
simd fn system_strip(centers: [Point], slack: [F64], start: Size) -> Strip {
  require start < centers.size, slack.size == centers.size

  end = min(start + lanes, centers.size)
  points = points_of(centers[start..end])
  var strip = List.filled(start + lanes, [0.0; lanes])
  for at in 0..end {
    values = influence(points, centers[at])
    for k in 0..lanes {
      strip[at][k] = if k < end - start { values[k] } else { 0.0 }
    }
  }

  for at in start..strip.size {
    strip[at][at - start] += if at < end { slack[at] } else { 1.0 }
  }

  strip
}

simd fn shifts_at(points: Points, centers: [Point], pulls: [Row]) -> [Column; 3] {
  require centers.size == pulls.size

  var shifts = [[0.0; lanes]; 3]
  for at, center in centers {
    values = influence(points, center)
    for channel in 0..3 {
      pull = pulls[at][channel]
      for k in 0..lanes {
        shifts[channel][k] = values[k].mul_add(pull, shifts[channel][k])
      }
    }
  }

  shifts
}

// Solves a dense symmetric positive definite system, with vectors and on all cores.
//
// The lower triangle is kept as strips of eight rows. A strip lists its columns up to the end of
// its diagonal tile, so that each column is one vector and every inner loop reads memory in order.

pub const lanes = 8

pub type Column = [F64; lanes]
pub type Strip = List<Column>
pub type Tile = [Column; lanes]

// One row of four right-hand sides, or of their solutions.
pub type Row = [F64; 4]

// How many finished strips are applied to a later one while that one is in the cache.
const strips_per_block = 8

// Replaces `rows` with the solutions. Strip `s` has `(s + 1) * lanes` columns, and the matrix has
// to be positive definite.
pub fn solve(take strips: List<Strip>, edit rows: [Row]) {
  require rows.size == strips.size * lanes

  factor(edit strips)
  substitute(strips, edit rows)
}

// Like `solve`, for a matrix that `factor` has been called on.
pub fn substitute(strips: [Strip], edit rows: [Row]) {
  require rows.size == strips.size * lanes

  for strip in strips { substitute_forward(strip, edit rows[..strip.size]) }
  for strip in reverse strips { substitute_back(strip, edit rows[..strip.size]) }
}

// Replaces the matrix with L, where L times its transpose is the matrix.
pub fn factor(edit strips: [Strip]) {
  for start in 0..strips.size by strips_per_block {
    end = min(start + strips_per_block, strips.size)
    for at in start..end {
      eliminate_all(strips[start..at], edit strips[at..][0])
      factor_diagonal(edit strips[at])
    }

    eliminate_below(strips[start..end], edit strips[end..])
  }
}

fn eliminate_below(finished: [Strip], edit below: [Strip]) {
  below.parallel_each((_, edit strip) => eliminate_all(finished, edit strip))
}

fn eliminate_all(finished: [Strip], edit strip: [Column]) {
  for pivot in finished { eliminate(pivot, edit strip[..pivot.size]) }
}

// Finishes the last tile of `strip`, which lies under the diagonal tile of `pivot`.
simd fn eliminate(pivot: [Column], edit strip: [Column]) {
  require strip.size == pivot.size, pivot.size >= lanes

  start = pivot.size - lanes
  var tile = remainder(strip, pivot)
  for column in 0..lanes {
    factors = pivot[start + column]
    scale = 1.0 / factors[column]
    for k in 0..lanes { tile[column][k] *= scale }
    strip[start + column] = tile[column]
    for later in column + 1..lanes {
      for k in 0..lanes { tile[later][k] -= tile[column][k] * factors[later] }
    }
  }
}

// Finishes a strip's diagonal tile, and clears what's above the diagonal.
simd fn factor_diagonal(edit strip: [Column]) {
  require strip.size >= lanes

  start = strip.size - lanes
  var tile = remainder(strip, strip)
  for column in 0..lanes {
    if not (tile[column][column] > 0.0) { panic("the matrix isn't positive definite") }
    root = tile[column][column].sqrt()
    var factors = tile[column]
    for k in 0..lanes {
      factors[k] = if k < column { 0.0 } else { factors[k] / root }
    }

    strip[start + column] = factors
    for later in column + 1..lanes {
      for k in 0..lanes { tile[later][k] -= factors[k] * factors[later] }
    }
  }
}

// Returns the last tile of `strip`, less the product of the two strips' earlier columns.
inline fn remainder(strip: [Column], pivot: [Column]) -> Tile {
  require strip.size == pivot.size, pivot.size >= lanes

  start = pivot.size - lanes
  var tile = product(strip[..start], pivot[..start])
  for column in 0..lanes {
    for k in 0..lanes { tile[column][k] = strip[start + column][k] - tile[column][k] }
  }

  tile
}

// Adds the last strip of a matrix times that matrix's transpose to `sums`.
pub simd fn add_products(matrix: [Strip], edit sums: [Column]) {
  require matrix.size > 0, sums.size == matrix.size * lanes
  require every strip in matrix { strip.size == matrix[0].size }

  for at, other in matrix {
    tile = product(matrix[matrix.size - 1], other)
    for column in 0..lanes {
      for k in 0..lanes { sums[at * lanes + column][k] += tile[column][k] }
    }
  }
}

type HalfTile = [Column; 4]

// Returns one strip times the other's transpose. Most of the time goes here.
inline fn product(left: [Column], right: [Column]) -> Tile {
  require left.size == right.size

  claim same as whole_product

  if has_avx512() { return whole_product(left, right) }

  // Only half of a tile fits in AVX2's registers.
  var first = [[0.0; lanes]; 4], second = [[0.0; lanes]; 4]
  for at in 0..left.size {
    invariant identical(first, whole_product.after(at).first)

    first = accumulate(first, left[at], right[at], 0)
  }

  for at in 0..left.size {
    invariant identical(second, whole_product.after(at).second)

    second = accumulate(second, left[at], right[at], 4)
  }

  joined(first, second)
}

inline fn whole_product(left: [Column], right: [Column]) -> Tile {
  require left.size == right.size

  var first = [[0.0; lanes]; 4], second = [[0.0; lanes]; 4]
  for at in 0..left.size {
    first = accumulate(first, left[at], right[at], 0)
    second = accumulate(second, left[at], right[at], 4)
  }

  joined(first, second)
}

// Adds the values times each of the four scales from `start` on.
inline fn accumulate(take sums: HalfTile, values: Column, scales: Column, start: Size) -> HalfTile {
  require start <= 4

  for column in 0..4 {
    scale = scales[start + column]
    for k in 0..lanes { sums[column][k] = values[k].mul_add(scale, sums[column][k]) }
  }

  sums
}

inline fn joined(first: HalfTile, second: HalfTile) -> Tile {
  [first[0], first[1], first[2], first[3], second[0], second[1], second[2], second[3]]
}

// Solves the strip's own rows of L y = b, given the earlier ones.
simd fn substitute_forward(strip: [Column], edit rows: [Row]) {
  require rows.size == strip.size, strip.size >= lanes

  start = strip.size - lanes
  var sums = [[0.0; 4]; lanes]
  for at in 0..start {
    known = rows[at]
    for row in 0..lanes {
      for k in 0..4 {
        sums[row][k] = known[k].mul_add(strip[at][row], sums[row][k])
      }
    }
  }

  for row in 0..lanes {
    at = start + row
    for k in 0..4 { rows[at][k] = (rows[at][k] - sums[row][k]) / strip[at][row] }
    for later in row + 1..lanes {
      for k in 0..4 { sums[later][k] += rows[at][k] * strip[at][later] }
    }
  }
}

// Solves the strip's own rows of the transposed system, and takes them out of the earlier rows.
simd fn substitute_back(strip: [Column], edit rows: [Row]) {
  require rows.size == strip.size, strip.size >= lanes

  start = strip.size - lanes
  var solved = [[0.0; 4]; lanes]
  for row in reverse 0..lanes {
    at = start + row
    for later in row + 1..lanes {
      for k in 0..4 { rows[at][k] -= solved[later][k] * strip[at][later] }
    }

    for k in 0..4 { solved[row][k] = rows[at][k] / strip[at][row] }
    rows[at] = solved[row]
  }

  for at in 0..start {
    var rest = rows[at]
    for row in 0..lanes {
      for k in 0..4 { rest[k] -= solved[row][k] * strip[at][row] }
    }

    rows[at] = rest
  }
}

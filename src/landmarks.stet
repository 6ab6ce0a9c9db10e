// A few hundred landmarks, whose influences can stand in for that of any point in the cube.
//
// The kernel is so smooth that the influence between two points is very nearly the dot product of
// their *features*. A point's features are its influences on the landmarks, made independent by
// the Cholesky factor of the landmarks' own system. Each one is smaller than those before it, so a
// rougher answer can stop early.
//
// The kernel is also the same in a mirror. So landmarks come in *sets* of eight mirror images, one
// in each lane, and sums that are even or odd along each axis split their system into eight
// separate ones.
part of warp

// Each is a node of a grid over one eighth of the cube, and was the worst explained by those before
// it. A test checks that.
const landmark_nodes: [Int; _] = [
  511, 155, 471, 506, 191, 457, 143, 185, 356, 295, 316, 137, 361, 268, 124, 103, 487, 508, 460,
  482, 383, 76, 97, 335, 237, 477, 281, 63, 492, 504, 377, 157, 57, 454, 107, 15, 330, 9, 366, 488,
  381, 45, 175, 502, 408, 341, 189, 232, 320, 371, 311, 503, 28, 198, 455, 279, 242, 312, 351, 194,
  324, 318, 82, 451, 86, 61, 112, 411, 466, 291, 498, 47, 431, 88, 6, 314, 443, 263, 50, 510, 222,
  472, 437, 319, 187, 3, 421, 427,
]

const grid_side = 8
const set_count = landmark_nodes.size

// The grid is finer toward the cube's faces.
fn grid_point(node: Int) -> Point {
  along = [node % grid_side, node / grid_side % grid_side, node / grid_side / grid_side]
  var point = [0.0; 3]
  for axis, step in along {
    point[axis] = 0.5 * (pi * (F64(step) + 0.5) / 2.0 / F64(grid_side)).cos()
  }

  point
}

fn mirror_images(point: Point) -> List<Point> {
  List.filled_by(lanes, k => [
    if k & 1 == 0 { point[0] } else { -point[0] },
    if k & 2 == 0 { point[1] } else { -point[1] },
    if k & 4 == 0 { point[2] } else { -point[2] },
  ])
}

const landmarks = landmark_nodes.flat_map(node => mirror_images(grid_point(node)))
const landmark_sets = landmarks.chunks(lanes).map(images => points_of(images))

// Turns a value for each mirror image into one for each symmetry, or the other way. This is the
// Walsh-Hadamard transform, over 8.
inline fn by_symmetry(values: Column) -> Column {
  var sums = butterfly(butterfly(butterfly(values, 1), 2), 4)
  for k in 0..lanes { sums[k] *= 0.125 }
  sums
}

inline fn butterfly(values: Column, bit: Int) -> Column {
  var sums = [0.0; lanes]
  for k in 0..lanes {
    sums[k] = values[k].mul_add(if k & bit == 0 { 1.0 } else { -1.0 }, values[k ^ bit])
  }

  sums
}

// The rows of the landmarks' Cholesky factor, with a lane for each symmetry. A row ends with the
// reciprocal of its diagonal.
const landmark_factor = factor_landmarks()

fn factor_landmarks() -> List<List<Column>> {
  var rows = List<List<Column>>()
  for set in 0..set_count {
    var row = List<Column>()
    for other in 0..=set {
      var rest = by_symmetry(influence(landmark_sets[other], landmarks[set * lanes]))
      others = if other < set { rows[other] } else { copy row }
      for k in 0..lanes {
        for at in 0..other { rest[k] -= row[at][k] * others[at][k] }
        rest[k] = if other < set { rest[k] * others[other][k] } else { 1.0 / rest[k].sqrt() }
      }

      row.push(rest)
    }

    rows.push(row)
  }

  rows
}

// Each of the tiles has one set's influences on eight things, and gets their features instead.
simd fn to_features(edit tiles: [Tile]) {
  require tiles.size <= set_count

  for set in 0..tiles.size {
    factors = landmark_factor[set][..set + 1]
    var tile = [[0.0; lanes]; lanes]
    for thing in 0..lanes { tile[thing] = by_symmetry(tiles[set][thing]) }
    for earlier in 0..set {
      factor = factors[earlier]
      for thing in 0..lanes {
        for k in 0..lanes {
          tile[thing][k] = (-factor[k]).mul_add(tiles[earlier][thing][k], tile[thing][k])
        }
      }
    }

    for thing in 0..lanes {
      for k in 0..lanes { tiles[set][thing][k] = tile[thing][k] * factors[set][k] }
    }
  }
}

// Returns a strip for each set of landmarks, with a column for each point. That has the
// point's features times its scale.
simd fn feature_strips(points: [Point], scales: [F64]) -> List<Strip> {
  require points.size == scales.size

  var strips = List.filled_by(set_count, _ => List.filled(points.size, [0.0; lanes]))
  var tiles = List.filled(set_count, [[0.0; lanes]; lanes])
  for start in 0..points.size by lanes {
    count = min(lanes, points.size - start)
    for set, images in landmark_sets {
      for thing in 0..count { tiles[set][thing] = influence(images, points[start + thing]) }
    }

    to_features(edit tiles)
    for set, edit strip in strips {
      for thing in 0..count {
        for k in 0..lanes {
          strip[start + thing][k] = tiles[set][thing][k] * scales[start + thing]
        }
      }
    }
  }

  strips
}

// Returns the sum of the centers' first features, each times its pull, as a row for each feature.
fn feature_sums(centers: [Point], pulls: [Row], sets: Size) -> List<Row> {
  require sets <= set_count

  shifts = Warp.of(centers, pulls).shifts(landmarks[..sets * lanes])
  var tiles = List.filled(sets, [[0.0; lanes]; lanes])
  for at, shift in shifts {
    for channel in 0..3 { tiles[at / lanes][channel][at % lanes] = shift[channel] }
  }

  to_features(edit tiles)
  List.filled_by(shifts.size, at => row_at(tiles[at / lanes], at % lanes))
}

// Returns the warp whose shift at a point is the sum of its first features times these amounts.
simd fn Warp.of_features(amounts: [Row]) -> Warp {
  require amounts.size % lanes == 0, amounts.size <= landmarks.size

  var sets = List.filled(amounts.size / lanes, [[0.0; lanes]; 3])
  for at, amount in amounts {
    for channel in 0..3 { sets[at / lanes][channel][at % lanes] = amount[channel] }
  }

  for set in reverse 0..sets.size {
    factors = landmark_factor[set][..set + 1]
    for channel in 0..3 {
      var solved = copy sets[set][channel]
      for k in 0..lanes { solved[k] *= factors[set][k] }
      for earlier in 0..set {
        for k in 0..lanes { sets[earlier][channel][k] -= factors[earlier][k] * solved[k] }
      }

      sets[set][channel] = by_symmetry(solved)
    }
  }

  pulls = List.filled_by(amounts.size, at => row_at(sets[at / lanes], at % lanes))
  Warp.of(landmarks[..pulls.size], pulls)
}

fn row_at(channels: [Column], lane: Int) -> Row {
  [channels[0][lane], channels[1][lane], channels[2][lane], 0.0]
}

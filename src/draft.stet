// Drafts of a fit, whose cost hardly grows with the number of pairs.
//
// A draft is the fit with every influence taken from the landmarks' features. Its system has a row
// for each feature and not each pair, and the same sums serve every smoothing.
part of warp

// What a draft needs to know of a group of pairs. Each sum counts a pair by its weight.
pub type Digest {
  products: List<Strip>,  // of every two features, as a lower triangle
  movements: List<Row>,   // of each feature and the pair's movement

  // After each set of features, how much of the pairs' influence on themselves is still left out.
  unexplained: List<F64>,
}

// The features of this many pairs fit in a core's cache.
const pairs_per_pass = 128

pub fn Digest.of(samples: [Pair]) -> Digest {
  centers = samples.map(pair => point_of(pair.from))
  weights = samples.map(pair => F64(pair.weight()))
  var products = List.filled_by(set_count, set => List.filled((set + 1) * lanes, [0.0; lanes]))
  for start in 0..samples.size by pairs_per_pass {
    end = min(start + pairs_per_pass, samples.size)
    features = feature_strips(centers[start..end], weights[start..end].map(weight => weight.sqrt()))
    products.parallel_each(
      (set, edit strip) => cholesky.add_products(features[..set + 1], edit strip)
    )
  }

  var left = 0.0
  for at, center in centers {
    left += weights[at] * influence(points_of([center]), center)[0]
  }

  unexplained = products.map(strip => {
    for k, column in strip.last_items(lanes) { left -= column[k] }
    max(left, 0.0)
  })

  pulls = List.filled_by(samples.size, at => scaled(movement(samples[at]), weights[at]))
  Digest { products, movements: feature_sums(centers, pulls, set_count), unexplained }
}

fn scaled(row: Row, scale: F64) -> Row { [row[0] * scale, row[1] * scale, row[2] * scale, 0.0] }

// `doubt` is the fraction by which the draft's held-out error may differ from the true fit's.
pub data Draft { warp: Warp, doubt: F64 }

// Drafts a fit to all of the digests' pairs, with no more doubt than `wanted` if it can.
pub fn draft(digests: [Frozen<Digest>], smoothing: Smoothing, wanted: F64) -> Draft {
  sets = sets_for(digests, smoothing, wanted)
  Draft {
    warp: solve_draft(factor_draft(digests, smoothing, sets), total_movements(digests, sets)),
    doubt: doubt(digests, smoothing, sets),
  }
}

fn sets_for(digests: [Frozen<Digest>], smoothing: Smoothing, wanted: F64) -> Size {
  var sets = 1
  while sets < set_count and doubt(digests, smoothing, sets) > wanted { sets += 1 }
  sets
}

// The influence that's left out, over the smoothing, bounds how many degrees of freedom a draft
// lacks. Each matters less when there are many others. That part is measured and not derived: on
// pairs all over the cube, in clusters, on planes and on lines, no draft was off by much more than
// half of this, and on a usual shoot most are off by a hundredth of it.
fn doubt(digests: [Frozen<Digest>], smoothing: Smoothing, sets: Size) -> F64 {
  unexplained = digests.map(digest => digest.unexplained[sets - 1]).sum()
  unexplained / smoothing * (-F64(sets) / 14.0).exp2()
}

fn total_movements(digests: [Frozen<Digest>], sets: Size) -> List<Row> {
  var total = List.filled(sets * lanes, [0.0; 4])
  for digest in digests {
    for at, edit row in total {
      for k in 0..4 { row[k] += digest.movements[at][k] }
    }
  }

  total
}

fn factor_draft(digests: [Frozen<Digest>], smoothing: Smoothing, sets: Size) -> List<Strip> {
  var strips = List.filled_by(sets, set => draft_strip(digests, set, smoothing))
  cholesky.factor(edit strips)
  strips
}

simd fn draft_strip(digests: [Frozen<Digest>], set: Size, smoothing: Smoothing) -> Strip {
  var strip = List.filled((set + 1) * lanes, [0.0; lanes])
  for digest in digests {
    products = digest.products[set][..strip.size]
    for at in 0..strip.size {
      for k in 0..lanes { strip[at][k] += products[at][k] }
    }
  }

  for k in 0..lanes { strip[set * lanes + k][k] += smoothing }
  strip
}

fn solve_draft(factored: [Strip], take sums: List<Row>) -> Warp {
  cholesky.substitute(factored, edit sums)
  Warp.of_features(sums)
}

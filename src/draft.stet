// Drafts of a fit, whose cost hardly grows with the number of pairs.
//
// A draft is the fit with every influence taken from the landmarks' features. Its system has a row
// for each feature and not each pair, and the same sums serve every smoothing.
part of warp

// What a draft needs to know of some pairs. Joined digests each keep their own sums, which are only
// ever added, so a digest has no trace of a fold that was left out.
pub type Digest { parts: List<Frozen<Sums>> } where parts.size > 0

// Each sum counts a pair by its weight.
type Sums {
  products: List<Strip>,  // of every two features, as a lower triangle
  movements: List<Row>,   // of each feature and the pair's movement

  // After each set of features, how much of the pairs' influence on themselves is still left out.
  unexplained: List<F64>,
}

// The features of this many pairs fit in a core's cache.
const pairs_per_pass = 128

pub fn Digest.of(samples: [Pair]) -> Digest {
  centers = samples.map(pair => point_of(pair.from()))
  weights = samples.map(pair => F64(pair.weight()))
  var products = List.filled_by(set_count, set => List.filled((set + 1) * lanes, [0.0; lanes]))
  for start in 0..samples.size by pairs_per_pass {
    end = min(start + pairs_per_pass, samples.size)
    features = feature_strips(centers[start..end], weights[start..end].map(weight => weight.sqrt()))
    products.parallel_each(
      (set, edit strip) => cholesky.add_products(features[..set + 1], edit strip)
    )
  }

  var left = 0.0
  for at, center in centers {
    left += weights[at] * influence(points_of([center]), center)[0]
  }

  unexplained = products.map(strip => {
    for k, column in strip.last_items(lanes) { left -= column[k] }
    max(left, 0.0)
  })

  pulls = List.filled_by(samples.size, at => scaled(movement(samples[at]), weights[at]))
  sums = Sums { products, movements: feature_sums(centers, pulls, set_count), unexplained }
  Digest { parts: [Frozen.of(sums)] }
}

// Returns none if there are no digests.
pub fn Digest.join(digests: [Digest]) -> Digest? {
  if digests.is_empty() { return none }
  Digest { parts: digests.flat_map(digest => copy digest.parts) }
}

simd fn add_rows<n>(edit rows: [[F64; n]], others: [[F64; n]]) {
  require rows.size == others.size

  for at in 0..rows.size {
    for k in 0..n { rows[at][k] += others[at][k] }
  }
}

fn scaled(row: Row, scale: F64) -> Row { [row[0] * scale, row[1] * scale, row[2] * scale, 0.0] }

// `doubt` is the fraction by which the draft's held-out error may differ from the true fit's.
pub data Draft { warp: Warp, doubt: F64 }

// Drafts a fit to the digest's pairs, with no more doubt than `wanted` if it can.
pub fn draft(digest: Digest, smoothing: Smoothing, wanted: F64) -> Draft {
  sets = sets_for(digest, smoothing, wanted)
  var amounts = List.filled(sets * lanes, [0.0; 4])
  for sums in digest.parts { add_rows(edit amounts, sums.movements[..sets * lanes]) }
  cholesky.substitute(factor_draft(digest, smoothing, sets), edit amounts)
  Draft { warp: Warp.of_features(amounts), doubt: doubt(digest, smoothing, sets) }
}

fn sets_for(digest: Digest, smoothing: Smoothing, wanted: F64) -> Size {
  var sets = 1
  while sets < set_count and doubt(digest, smoothing, sets) > wanted { sets += 1 }
  sets
}

// The influence that's left out, over the smoothing, bounds how many degrees of freedom a draft
// lacks. Each matters less when there are many others. That part is measured and not derived, by
// slow/drafts.stet. It's for pairs all over the cube, where most drafts are off by a hundredth of
// it. Bunched pairs need more, which `holdout.caution_for` adds.
fn doubt(digest: Digest, smoothing: Smoothing, sets: Size) -> F64 {
  var unexplained = 0.0
  for sums in digest.parts { unexplained += sums.unexplained[sets - 1] }
  unexplained / smoothing * (-F64(sets) / 14.0).exp2()
}

fn factor_draft(digest: Digest, smoothing: Smoothing, sets: Size) -> List<Strip> {
  var strips = List.filled_by(sets, set => {
    var strip = copy digest.parts[0].products[set]
    for sums in digest.parts[1..] { add_rows(edit strip, sums.products[set]) }
    for k in 0..lanes { strip[set * lanes + k][k] += smoothing }
    strip
  })

  cholesky.factor(edit strips)
  strips
}

// Solves the system of all the pairs without factoring it, by iterative refinement.
//
// Each round works out what the pulls so far miss by, from the true influence between every two
// pairs. A draft of those misses then mends the pulls. So drafts only affect how soon it's done.
part of warp

// With this doubt, each round gains about four digits.
const refining_doubt = 0.0001

// How far a solution may miss its equations, as a fraction of white, besides rounding. A level is
// 1.5e-5, so either seldom changes a result, but a table has far more chances for that.
pub table Precision | miss: F64 {
  for_scores        | 1e-10
  for_table         | 1e-12
}

// Returns the warp that `fit` would. The digest is of these pairs.
pub fn fit_with(
  samples: [Pair],
  smoothing: Smoothing,
  digest: Digest,
  precision: Precision,
) -> Warp {
  // A few pairs are quicker to solve than their draft is.
  if samples.size <= lanes * sets_for(digest, smoothing, refining_doubt) {
    return fit(samples, smoothing)
  }

  refine(samples, smoothing, digest, precision) else fit(samples, smoothing)
}

// Returns none if the misses stop shrinking too soon.
fn refine(samples: [Pair], smoothing: Smoothing, digest: Digest, precision: Precision) -> Warp? {
  sets = sets_for(digest, smoothing, refining_doubt)
  factored = factor_draft(digest, smoothing, sets)
  centers = samples.map(pair => point_of(pair.from()))
  weights = samples.map(pair => F64(pair.weight()))
  movements = samples.map(pair => movement(pair))
  var pulls = List.filled(samples.size, [0.0; 4]), misses = copy movements
  var last_worst = F64.infinity()
  loop {
    // In any fit, a pair's pull is what's left of its movement, over its slack.
    for at, rest in left_by_draft(copy misses, centers, weights, smoothing, factored) {
      for k in 0..3 { pulls[at][k] += rest[k] * weights[at] / smoothing }
    }

    fitted = Warp.of(centers, pulls)
    var worst = 0.0
    for at, shift in fitted.shifts(centers) {
      for k in 0..3 {
        misses[at][k] = movements[at][k] - shift[k] - pulls[at][k] * smoothing / weights[at]
        worst = max(worst, misses[at][k].abs())
      }
    }

    // Thousands of copies of one color all round the same way, so their misses stall sooner.
    has_stalled = not (worst < last_worst * 0.8)
    rounding = rounding_error(pulls) * if has_stalled { 100.0 } else { 1.0 }
    if worst <= precision.miss + rounding { return fitted }
    if has_stalled { return none }
    last_worst = worst
  }
}

// Drafts a fit to the movements, and returns what's left of them.
//
// The draft's rounding ends up in what's left, and the caller divides that by the smoothing. If
// that's small, the rounds would stop gaining, so two more passes each fit the last one's rounding.
fn left_by_draft(
  take movements: List<Row>,
  centers: [Point],
  weights: [F64],
  smoothing: Smoothing,
  factored: [Strip],
) -> List<Row> {
  var amounts = List.filled(factored.size * lanes, [0.0; 4])
  for _ in 0..if smoothing <= 0.01 { 3 } else { 1 } {
    weighted = List.filled_by(centers.size, at => scaled(movements[at], weights[at]))
    var more = feature_sums(centers, weighted, factored.size)
    add_scaled(edit more, amounts, -smoothing)
    cholesky.substitute(factored, edit more)
    add_scaled(edit amounts, more, 1.0)
    add_scaled(edit movements, Warp.of_features(more).shifts(centers), -1.0)
  }

  movements
}

fn add_scaled(edit rows: [Row], others: [Row], scale: F64) {
  for at, edit row in rows {
    for k in 0..3 { row[k] += scale * others[at][k] }
  }
}

// About how much rounding adds to a sum of influences times these pulls, however they were found.
fn rounding_error(pulls: [Row]) -> F64 {
  var total = 0.0
  for pull in pulls {
    total += max(pull[0].abs(), max(pull[1].abs(), pull[2].abs()))
  }

  16.0 * F64.epsilon() * total
}

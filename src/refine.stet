// Solves the system of all the pairs without factoring it, by iterative refinement.
//
// Each round works out what the pulls so far miss by, from the true influence between every two
// pairs. A draft of those misses then mends the pulls. So drafts only affect how soon it's done.
part of warp

// With this doubt, each round gains about four digits.
const refining_doubt = 0.0001

// How far a solution may miss its equations, as a fraction of white, besides rounding. A level is
// 1.5e-5, so either seldom changes a result, but a table has far more chances for that.
pub table Precision | miss: F64 {
  for_scores        | 1e-10
  for_table         | 1e-12
}

// Returns the warp that `fit` would. The digest is of these pairs.
pub fn fit_with(
  samples: [Pair],
  smoothing: Smoothing,
  digest: Digest,
  precision: Precision,
) -> Warp {
  // A few pairs are quicker to solve than their draft is.
  if samples.size <= lanes * sets_for(digest, smoothing, refining_doubt) {
    return fit(samples, smoothing)
  }

  refine(samples, smoothing, digest, precision) else fit(samples, smoothing)
}

// Returns none if the misses stop shrinking too soon.
fn refine(samples: [Pair], smoothing: Smoothing, digest: Digest, precision: Precision) -> Warp? {
  sets = sets_for(digest, smoothing, refining_doubt)
  factored = factor_draft(digest, smoothing, sets)
  centers = samples.map(pair => point_of(pair.from))
  weights = samples.map(pair => F64(pair.weight()))
  movements = samples.map(pair => movement(pair))
  var pulls = List.filled(samples.size, [0.0; 4]), misses = copy movements
  var last_worst = F64.infinity()
  loop {
    // In any fit, a pair's pull is what's left of its movement, over its slack.
    weighted = List.filled_by(samples.size, at => scaled(misses[at], weights[at]))
    drafted = solve_draft(factored, feature_sums(centers, weighted, sets)).shifts(centers)
    for at, edit pull in pulls {
      for k in 0..3 {
        pull[k] += (misses[at][k] - drafted[at][k]) * weights[at] / smoothing
      }
    }

    fitted = Warp.of(centers, pulls)
    var worst = 0.0
    for at, shift in fitted.shifts(centers) {
      for k in 0..3 {
        misses[at][k] = movements[at][k] - shift[k] - pulls[at][k] * smoothing / weights[at]
        worst = max(worst, misses[at][k].abs())
      }
    }

    if worst <= precision.miss + rounding_error(pulls) { return fitted }
    if not (worst < last_worst * 0.8) { return none }
    last_worst = worst
  }
}

// About how much rounding adds to a sum of influences times these pulls, however they were found.
fn rounding_error(pulls: [Row]) -> F64 {
  var total = 0.0
  for pull in pulls {
    total += max(pull[0].abs(), max(pull[1].abs(), pull[2].abs()))
  }

  16.0 * F64.epsilon() * total
}

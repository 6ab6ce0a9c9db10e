// Rules out the smoothings that clearly lose, by drafts whose errors are known to within a margin.
part of holdout

// A draft costs more the less doubt it has, so the first ones are rough.
pub const first_doubt = 0.025
pub const least_doubt = 0.00002
const redraft_rounds = 2

// The true fits' held-out error is within `margin` of their drafts'.
pub data Estimate { smoothing: Smoothing, error: F64, margin: F64 }

// What widens the margins of a shoot's drafts.
pub type Allowance { caution: F64, rounding: F64 }

pub fn Allowance.of(samples: [Pair]) -> Allowance {
  Allowance { caution: caution_for(samples), rounding: rounding_allowance(samples) }
}

fn Folds.shortlist(self) -> List<Smoothing> {
  allowance = Allowance.of(@samples)
  var left = contenders(@estimate(candidates.map(smoothing => (smoothing, first_doubt)), allowance))
  for _ in 0..redraft_rounds {
    if left.size == 1 { break }
    for closer in @estimate(closer_drafts(left), allowance) {
      for edit earlier in left {
        if earlier.smoothing == closer.smoothing { earlier = closer }
      }
    }

    left = contenders(left)
  }

  left.map(found => found.smoothing)
}

// Drops each candidate that another surely beats.
fn contenders(estimates: [Estimate]) -> List<Estimate> {
  estimates.filter(found => {
    not estimates.any(other => other.error + other.margin < found.error - found.margin)
  })
}

// Returns the candidates whose margins are too wide to tell them from the leader, each with a doubt
// that would. The leader takes a fifth of its lead, and each of the others most of its own lag.
fn closer_drafts(estimates: [Estimate]) -> List<(Smoothing, F64)> {
  require estimates.size >= 2

  errors = estimates.map(found => found.error).sorted_by(error => error)
  estimates.filter_map(found => {
    wanted = if found.error == errors[0] {
      0.2 * (errors[1] - errors[0])
    } else {
      0.7 * (found.error - errors[0])
    }

    if found.margin <= wanted { return none }
    (found.smoothing, max(wanted / max(found.error, 1.0), least_doubt))
  })
}

// Drafts each smoothing with the doubt that's beside it.
pub fn Folds.estimate(self, wanted: [(Smoothing, F64)], allowance: Allowance) -> List<Estimate> {
  drafted = each_fold(@folds.size, wanted, (number, (smoothing, doubt)) => {
    found = draft(without(@folds, number), smoothing, doubt / allowance.caution)
    (F64(@folds[number].error(found.warp)), found.doubt * allowance.caution)
  })

  List.filled_by(wanted.size, at => Estimate {
    smoothing: wanted[at].0,
    error: drafted[at].map(((error, _)) => error).sum(),
    margin: drafted[at].map(((error, doubt)) => error * doubt).sum() + allowance.rounding,
  })
}

// Returns what a draft's doubt is multiplied by. Where pairs bunch along a line, as those of a
// dress or a face do, each feature that's left out matters more, and drafts have been off by one
// and a half times their doubt. That hasn't been seen where pairs fill at least half the cube.
fn caution_for(samples: [Pair]) -> F64 {
  var blocks = [0; 64]  // The cube is cut in four along each edge.
  for pair in samples {
    [red, green, blue] = pair.from()
    blocks[red / 16_384 + green / 16_384 * 4 + blue / 16_384 * 16] += pair.weight()
  }

  fair_share = blocks.sum() / blocks.size
  filled = blocks.count(weight => 4 * weight > fair_share)
  if 2 * filled >= blocks.size { 1.0 } else { 3.0 }
}

// However close a draft is, a probe may round to the next level, which moves its error by a
// thousandth or two. Different colors do so independently, and this is several standard deviations.
fn rounding_allowance(samples: [Pair]) -> F64 {
  var weights = Map<Color, Int>(), squares = 0.0
  for pair in samples { weights.get_or_insert(pair.from(), 0) += pair.weight() }
  for _, weight in weights { squares += F64(weight).powi(2) }
  10.0 * squares.sqrt()
}

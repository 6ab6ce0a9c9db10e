// Cross-validation: each pair is held out once, and predicted by a fit to the other folds.
import parallel
import ./color { Color, Level, white }
import ./pairs { Pair }
import ./warp { Digests, Precision, Smoothing, Warp }

const max_folds = 5

// Smoothest first, so that a tie goes to the smoother fit.
const candidates: List<Smoothing> = [
  100.0, 10.0, 3.0, 1.0, 0.3, 0.1, 0.03, 0.01, 3e-3, 1e-3, 3e-4, 1e-4, 1e-5,
]

// Smoothing is scored a short way off each held-out pair, in four directions. Samples of a dress or
// a face differ in tint mostly by noise, so the fit that's best at the pairs themselves is one that
// flattens every tint, which would drain the color from the rest of the photograph.
const probe_distance = 6 * 256
const probe_directions: List<[Int; 3]> = [[1, 1, 1], [1, -1, -1], [-1, 1, -1], [-1, -1, 1]]

type Fold = Int where 0 <= it < max_folds

// Deals the pairs into folds, skin first and in order of brightness, so that every fit sees a fair
// share of each. Pairs with the same source color stay together, or one would give the other away.
fn deal(samples: [Pair]) -> List<Fold> {
  in_order = samples.sorted_by(pair => (not pair.is_skin, brightness_key(pair.from)))
  var folds = Map<Color, Fold>()
  for pair in in_order {
    if not folds.has(pair.from) { folds.put(pair.from, folds.size % max_folds) }
  }

  samples.map(pair => folds.get(pair.from) else panic("every color was dealt"))
}

// Breaks ties too, so that the folds don't depend on the order of the file's rows.
fn brightness_key(source: Color) -> (Int, Int, Int) {
  (source.sum(level => Int(level)), Int(source[0]), Int(source[1]))
}

// With fewer pairs than this, the true fits are as quick as their drafts.
const min_pairs_to_draft = 450

// The pairs, dealt into folds. None of the folds is empty.
pub type Folds {
  samples: [Pair],
  held_out: List<HeldOut>,
  digests: Digests?,  // This is none if the pairs are few.
  rounding: F64,
}

type HeldOut { positions: List<Int>, probes: Probes }
type Probes { from: List<Color> = [], to: List<Color> = [], weights: List<Int> = [] }

pub fn Folds.new(samples: [Pair], min_to_draft: Size = min_pairs_to_draft) -> Folds {
  var members = List.filled(max_folds, List<Int>())
  for at, fold in deal(samples) { members[fold].push(at) }
  members.retain(positions => not positions.is_empty())
  digests = if samples.size >= min_to_draft {
    some(Digests.of(members.map(positions => positions.map(at => samples[at]))))
  } else {
    none
  }

  held_out = members.map(positions => HeldOut { positions, probes: probes_of(samples, positions) })
  Folds { samples, held_out, digests, rounding: rounding_allowance(samples) }
}

fn probes_of(samples: [Pair], positions: [Int]) -> Probes {
  var probes = Probes {}
  for at in positions {
    for direction in probe_directions {
      (from, to) = nudged(samples[at], direction)
      probes.from.push(from)
      probes.to.push(to)
      probes.weights.push(samples[at].weight())
    }
  }

  probes
}

// Moves both of a pair's colors by the same amount, as far as both can go.
fn nudged(pair: Pair, direction: [Int; 3]) -> (Color, Color) {
  var moved = (pair.from, pair.to)
  for channel in 0..3 {
    (from, to) = (Int(pair.from[channel]), Int(pair.to[channel]))
    step = (direction[channel] * probe_distance).clamp(-min(from, to), white - max(from, to))
    moved.0[channel] = Level(from + step)
    moved.1[channel] = Level(to + step)
  }

  moved
}

// A draft costs more the less doubt it has, so the first ones are rough.
const first_doubt = 0.025
const least_doubt = 0.00002
const redraft_rounds = 2

// Returns the smoothing whose held-out predictions have the least weighted error. Drafts rule out
// the candidates that clearly lose, and true fits decide among any that are too close to call.
pub fn Folds.best_smoothing(self) -> Smoothing {
  left = if @digests is some(digests) { @shortlist(digests) } else { copy candidates }
  if left.size == 1 { return left[0] }
  errors = @each_fold(left, (fold, smoothing) => @error(fold, @fit_without(fold, smoothing)))
  left[errors.find_min_by(by_fold => by_fold.sum()) else panic("there are candidates")]
}

// The true fits' held-out error is within `margin` of their drafts'.
data Estimate { smoothing: Smoothing, error: F64, margin: F64 }

fn Folds.shortlist(self, digests: Digests) -> List<Smoothing> {
  var left = contenders(@estimate(digests, candidates.map(smoothing => (smoothing, first_doubt))))
  for _ in 0..redraft_rounds {
    if left.size == 1 { break }
    for closer in @estimate(digests, closer_drafts(left)) {
      for edit earlier in left {
        if earlier.smoothing == closer.smoothing { earlier = closer }
      }
    }

    left = contenders(left)
  }

  left.map(found => found.smoothing)
}

// Drops each candidate that another surely beats.
fn contenders(estimates: [Estimate]) -> List<Estimate> {
  estimates.filter(found => {
    not estimates.any(other => other.error + other.margin < found.error - found.margin)
  })
}

// Returns the candidates whose margins are too wide to tell them from the leader, each with a doubt
// that would. The leader takes a fifth of its lead, and each of the others most of its own lag.
fn closer_drafts(estimates: [Estimate]) -> List<(Smoothing, F64)> {
  require estimates.size >= 2

  errors = estimates.map(found => found.error).sorted_by(error => error)
  estimates.filter_map(found => {
    wanted = if found.error == errors[0] {
      0.2 * (errors[1] - errors[0])
    } else {
      0.7 * (found.error - errors[0])
    }

    if found.margin <= wanted { return none }
    (found.smoothing, max(wanted / max(found.error, 1.0), least_doubt))
  })
}

// Drafts each smoothing with the doubt that's beside it.
fn Folds.estimate(self, digests: Digests, wanted: [(Smoothing, F64)]) -> List<Estimate> {
  drafted = @each_fold(wanted, (fold, (smoothing, doubt)) => {
    draft = warp.draft(digests.without[fold], smoothing, doubt)
    (F64(@error(fold, draft.warp)), draft.doubt)
  })

  List.filled_by(wanted.size, at => Estimate {
    smoothing: wanted[at].0,
    error: drafted[at].map(((error, _)) => error).sum(),
    margin: drafted[at].map(((error, doubt)) => error * doubt).sum() + @rounding,
  })
}

// However close a draft is, a probe may round to the next level, which moves its error by a
// thousandth or two. Different colors do so independently, and this is several standard deviations.
fn rounding_allowance(samples: [Pair]) -> F64 {
  var weights = Map<Color, Int>(), squares = 0.0
  for pair in samples { weights.get_or_insert(pair.from, 0) += pair.weight() }
  for _, weight in weights { squares += F64(weight).powi(2) }
  10.0 * squares.sqrt()
}

// Returns each item's result for each fold. Less smoothing takes longer, so the last goes first.
fn Folds.each_fold<T: Any, R: Copy + Owned>(
  self,
  items: [T],
  judge: pure fn(Int, T) -> R,
) -> List<List<R>> {
  count = @held_out.size
  last = items.size - 1
  results =
    parallel.filled_by(items.size * count, job => judge(job % count, items[last - job / count]))
  List.filled_by(items.size, at => copy results.chunk(last - at, count))
}

// This skips the tables, which would cost more than the fits and hardly change the ranking.
fn Folds.error(self, fold: Int, fitted: Warp) -> Int {
  probes = @held_out[fold].probes
  var total = 0
  for k, miss in color.differences(fitted.apply(probes.from), probes.to) {
    total += probes.weights[k] * miss
  }

  total
}

// Returns each pair's source color as it's corrected by a finished table that was made without it.
pub fn Folds.table_predictions(self, smoothing: Smoothing) -> List<Color> {
  outputs = parallel.filled_by(@held_out.size, fold => {
    inputs = @held_out[fold].positions.map(at => @samples[at].from)
    @fit_without(fold, smoothing).look_up_baked(inputs)
  })

  var predictions: List<Color> = List.filled(@samples.size, [0; 3])
  for fold, held_out in @held_out {
    for k, at in held_out.positions { predictions[at] = outputs[fold][k] }
  }

  predictions
}

pub fn Folds.fit_all(self, smoothing: Smoothing, precision: Precision) -> Warp {
  digests = @digests else return warp.fit(@samples, smoothing)
  warp.fit_with(@samples, smoothing, digests.all, precision)
}

fn Folds.fit_without(self, fold: Int, smoothing: Smoothing) -> Warp {
  var is_held_out = List.filled(@samples.size, false), training = List<Pair>()
  for at in @held_out[fold].positions { is_held_out[at] = true }
  for at, pair in @samples {
    if not is_held_out[at] { training.push(pair) }
  }

  digests = @digests else return warp.fit(training, smoothing)
  warp.fit_with(training, smoothing, digests.without[fold], :for_scores)
}

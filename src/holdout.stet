// Cross-validation: each pair is held out once, and predicted by a fit to the other folds.
part blind

import parallel
import ./color { Color, Level, white }
import ./groups
import ./lut { Table }
import ./pairs { Pair }
import ./warp { Digest, Draft, Precision, Smoothing, Warp }

const max_folds = 5

// Smoothest first, so that a tie goes to the smoother fit.
pub const candidates: List<Smoothing> = [
  100.0, 10.0, 3.0, 1.0, 0.3, 0.1, 0.03, 0.01, 3e-3, 1e-3, 3e-4, 1e-4, 1e-5,
]

// Smoothing is scored a short way off each held-out pair, in four directions. Samples of a dress or
// a face differ in tint mostly by noise, so the fit that's best at the pairs themselves is one that
// flattens every tint, which would drain the color from the rest of the photograph.
const probe_distance = 6 * 256
const probe_directions: List<[Int; 3]> = [[1, 1, 1], [1, -1, -1], [-1, 1, -1], [-1, -1, 1]]

type FoldNumber = Int where 0 <= it < max_folds

// Deals the groups into folds. A group stays together, or one pair would give the others away.
fn deal(samples: [Pair]) -> List<FoldNumber> {
  claim result.size == samples.size
  claim if groups.of_pairs(samples) returns grouped {
    every at, group in grouped {
      every other, same in grouped {
        if same == group { result[other] == result[at] }
      }
    }
  }

  groups.of_pairs(samples).map(group => group % max_folds)
}

// With fewer pairs than this, the true fits are as quick as their drafts.
pub const min_pairs_to_draft = 450

// The pairs, dealt into folds. None of the folds is empty.
pub type Folds {
  samples: [Pair],
  dealt: List<FoldNumber>,  // Each pair's fold.
  folds: List<Frozen<Fold>>,
  is_drafted: Bool,
  rounding: F64,
  caution: F64,
}

// All of this is made from the fold's own pairs. It has no digest if the shoot is small.
type Fold { pairs: List<Pair>, probes: Probes, digest: Digest? }
type Probes { from: List<Color> = [], to: List<Color> = [], weights: List<Int> = [] }

pub fn Folds.new(samples: [Pair], min_to_draft: Size = min_pairs_to_draft) -> Folds {
  dealt = deal(samples)
  is_drafted = samples.size >= min_to_draft
  folds = parallel.filled_by(
    (dealt.max() else -1) + 1,
    number => Frozen.of(Fold.of(pairs_in(number, samples, dealt), is_drafted)),
  )
  Folds {
    samples,
    dealt,
    folds,
    is_drafted,
    rounding: rounding_allowance(samples),
    caution: caution_for(samples),
  }
}

fn pairs_in(number: Int, samples: [Pair], dealt: [FoldNumber]) -> List<Pair> {
  require dealt.size == samples.size

  claim result == members_of(number, samples, dealt)

  var members = List<Pair>()
  for at, pair in samples {
    if dealt[at] == number { members.push(pair) }
  }

  members
}

fn Fold.of(take pairs: List<Pair>, is_drafted: Bool) -> Fold {
  digest = if is_drafted { some(Digest.of(pairs)) } else { none }
  Fold { probes: probes_of(pairs), digest, pairs }
}

fn probes_of(samples: [Pair]) -> Probes {
  var probes = Probes {}
  for pair in samples {
    for direction in probe_directions {
      (from, to) = nudged(pair, direction)
      probes.from.push(from)
      probes.to.push(to)
      probes.weights.push(pair.weight())
    }
  }

  probes
}

// Moves both of a pair's colors by the same amount, as far as both can go.
fn nudged(pair: Pair, direction: [Int; 3]) -> (Color, Color) {
  var moved = (pair.from(), pair.to())
  for channel in 0..3 {
    (from, to) = (Int(moved.0[channel]), Int(moved.1[channel]))
    step = (direction[channel] * probe_distance).clamp(-min(from, to), white - max(from, to))
    moved.0[channel] = Level(from + step)
    moved.1[channel] = Level(to + step)
  }

  moved
}

// A draft costs more the less doubt it has, so the first ones are rough.
pub const first_doubt = 0.025
pub const least_doubt = 0.00002
const redraft_rounds = 2

// Returns the smoothing whose held-out predictions have the least weighted error. Drafts rule out
// the candidates that clearly lose, and true fits decide among any that are too close to call.
pub fn Folds.best_smoothing(self) -> Smoothing {
  left = if @is_drafted { @shortlist() } else { copy candidates }
  if left.size == 1 { return left[0] }
  left[@true_errors(left).find_min_by(error => error) else panic("there are candidates")]
}

// Returns each smoothing's weighted error on the held-out pairs.
pub fn Folds.true_errors(self, smoothings: [Smoothing]) -> List<Int> {
  errors = each_fold(@folds.size, smoothings, (number, smoothing) => {
    @folds[number].error(fit(without(@folds, number), smoothing))
  })

  errors.map(by_fold => by_fold.sum())
}

// The true fits' held-out error is within `margin` of their drafts'.
pub data Estimate { smoothing: Smoothing, error: F64, margin: F64 }

fn Folds.shortlist(self) -> List<Smoothing> {
  var left = contenders(@estimate(candidates.map(smoothing => (smoothing, first_doubt))))
  for _ in 0..redraft_rounds {
    if left.size == 1 { break }
    for closer in @estimate(closer_drafts(left)) {
      for edit earlier in left {
        if earlier.smoothing == closer.smoothing { earlier = closer }
      }
    }

    left = contenders(left)
  }

  left.map(found => found.smoothing)
}

// Drops each candidate that another surely beats.
fn contenders(estimates: [Estimate]) -> List<Estimate> {
  estimates.filter(found => {
    not estimates.any(other => other.error + other.margin < found.error - found.margin)
  })
}

// Returns the candidates whose margins are too wide to tell them from the leader, each with a doubt
// that would. The leader takes a fifth of its lead, and each of the others most of its own lag.
fn closer_drafts(estimates: [Estimate]) -> List<(Smoothing, F64)> {
  require estimates.size >= 2

  errors = estimates.map(found => found.error).sorted_by(error => error)
  estimates.filter_map(found => {
    wanted = if found.error == errors[0] {
      0.2 * (errors[1] - errors[0])
    } else {
      0.7 * (found.error - errors[0])
    }

    if found.margin <= wanted { return none }
    (found.smoothing, max(wanted / max(found.error, 1.0), least_doubt))
  })
}

// Drafts each smoothing with the doubt that's beside it.
pub fn Folds.estimate(self, wanted: [(Smoothing, F64)]) -> List<Estimate> {
  drafted = each_fold(@folds.size, wanted, (number, (smoothing, doubt)) => {
    found = draft(without(@folds, number), smoothing, doubt / @caution)
    (F64(@folds[number].error(found.warp)), found.doubt * @caution)
  })

  List.filled_by(wanted.size, at => Estimate {
    smoothing: wanted[at].0,
    error: drafted[at].map(((error, _)) => error).sum(),
    margin: drafted[at].map(((error, doubt)) => error * doubt).sum() + @rounding,
  })
}

// Returns what a draft's doubt is multiplied by. Where pairs bunch along a line, as those of a
// dress or a face do, each feature that's left out matters more, and drafts have been off by one
// and a half times their doubt. That hasn't been seen where pairs fill at least half the cube.
fn caution_for(samples: [Pair]) -> F64 {
  var blocks = [0; 64]  // The cube is cut in four along each edge.
  for pair in samples {
    [red, green, blue] = pair.from()
    blocks[red / 16_384 + green / 16_384 * 4 + blue / 16_384 * 16] += pair.weight()
  }

  fair_share = blocks.sum() / blocks.size
  filled = blocks.count(weight => 4 * weight > fair_share)
  if 2 * filled >= blocks.size { 1.0 } else { 3.0 }
}

// However close a draft is, a probe may round to the next level, which moves its error by a
// thousandth or two. Different colors do so independently, and this is several standard deviations.
fn rounding_allowance(samples: [Pair]) -> F64 {
  var weights = Map<Color, Int>(), squares = 0.0
  for pair in samples { weights.get_or_insert(pair.from(), 0) += pair.weight() }
  for _, weight in weights { squares += F64(weight).powi(2) }
  10.0 * squares.sqrt()
}

// Returns each item's result for each fold. Less smoothing takes longer, so the last goes first.
fn each_fold<T: Any, R: Copy + Owned>(
  count: Size,
  items: [T],
  score: pure fn(Int, T) -> R,
) -> List<List<R>> {
  last = items.size - 1
  results =
    parallel.filled_by(items.size * count, job => score(job % count, items[last - job / count]))
  List.filled_by(items.size, at => copy results.chunk(last - at, count))
}

// This skips the tables, which would cost more than the fits and hardly change the ranking.
fn Fold.error(self, fitted: Warp) -> Int {
  var total = 0
  for k, miss in color.differences(fitted.apply(@probes.from), @probes.to) {
    total += @probes.weights[k] * miss
  }

  total
}

// Returns each pair's source color as it's corrected by a finished table that was made without it.
pub fn Folds.table_predictions(self) -> List<Color> {
  tables = parallel.filled_by(@folds.size, number => {
    table_for(@folds[number].pairs.map(pair => pair.from()), without(@folds, number))
  })

  @look_up_in(tables)
}

// Like `table_predictions`, but every fold's table has this smoothing.
pub fn Folds.predictions_with(self, smoothing: Smoothing) -> List<Color> {
  tables = parallel.filled_by(@folds.size, number => {
    fit(without(@folds, number), smoothing).bake_for(@folds[number].pairs.map(pair => pair.from()))
  })

  @look_up_in(tables)
}

// Looks up each pair's source color in its own fold's table.
fn Folds.look_up_in(self, tables: [Table]) -> List<Color> {
  List.filled_by(@samples.size, at => tables[@dealt[at]].look_up(@samples[at].from()))
}

// This chooses its own smoothing, since the held-out pairs had a say in `best_smoothing`.
fn table_for(colors: [Color], training: [Frozen<Fold>]) -> Table {
  fit(training, quick_smoothing(training)).bake_for(colors)
}

// These are enough to find a smoothing that's about as good as the best.
const enough_to_score = 60  // held-out pairs
const quick_doubt = 0.25

// Chooses a smoothing for a fraction of what `best_smoothing` costs. It holds out only as many of
// the folds as it needs, and takes rough drafts at their word.
fn quick_smoothing(folds: [Frozen<Fold>]) -> Smoothing {
  var count = 0, scored = 0
  while count < folds.size and scored < enough_to_score {
    scored += folds[count].pairs.size
    count += 1
  }

  errors = each_fold(count, candidates, (number, smoothing) => {
    folds[number].error(draft(without(folds, number), smoothing, quick_doubt).warp)
  })

  candidates[errors.find_min_by(by_fold => by_fold.sum()) else panic("there are candidates")]
}

pub fn Folds.whole_table(self, smoothing: Smoothing) -> Table {
  @fit_all(smoothing, :for_table).bake()
}

pub fn Folds.fit_all(self, smoothing: Smoothing, precision: Precision) -> Warp {
  digest = digest_of(@folds) else return warp.fit(@samples, smoothing)
  warp.fit_with(@samples, smoothing, digest, precision)
}

fn without(folds: [Frozen<Fold>], number: Int) -> List<Frozen<Fold>> {
  folds[..number] + folds[number + 1..]
}

fn fit(folds: [Frozen<Fold>], smoothing: Smoothing) -> Warp {
  training = folds.flat_map(fold => copy fold.pairs)
  digest = digest_of(folds) else return warp.fit(training, smoothing)
  warp.fit_with(training, smoothing, digest, :for_scores)
}

// Without a digest, this is the true fit.
fn draft(folds: [Frozen<Fold>], smoothing: Smoothing, doubt: F64) -> Draft {
  digest = digest_of(folds) else return Draft { warp: fit(folds, smoothing), doubt: 0.0 }
  warp.draft(digest, smoothing, doubt)
}

fn digest_of(folds: [Frozen<Fold>]) -> Digest? {
  Digest.join(folds.filter_map(fold => fold.digest))
}

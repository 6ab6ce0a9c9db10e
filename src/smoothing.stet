// Chooses the smoothing whose fits best predict the held-out pairs.
part of holdout

// Smoothest first, so that a tie goes to the smoother fit.
pub const candidates: List<Smoothing> = [
  100.0, 10.0, 3.0, 1.0, 0.3, 0.1, 0.03, 0.01, 3e-3, 1e-3, 3e-4, 1e-4, 1e-5,
]

// Returns the smoothing whose held-out predictions have the least weighted error. Drafts rule out
// the candidates that clearly lose, and true fits decide among any that are too close to call.
pub fn Folds.best_smoothing(self) -> Smoothing {
  left = if @is_drafted { @shortlist() } else { copy candidates }
  if left.size == 1 { return left[0] }
  left[@true_errors(left).find_min_by(error => error) else panic("there are candidates")]
}

// Returns each smoothing's weighted error on the held-out pairs.
pub fn Folds.true_errors(self, smoothings: [Smoothing]) -> List<Int> {
  errors = each_fold(@folds.size, smoothings, (number, smoothing) => {
    @folds[number].error(fit(without(@folds, number), smoothing))
  })

  errors.map(by_fold => by_fold.sum())
}

// These are enough to find a smoothing that's about as good as the best.
const enough_to_score = 60  // held-out pairs
const quick_doubt = 0.25

// Chooses a smoothing for a fraction of what `best_smoothing` costs. It holds out only as many of
// the folds as it needs, and takes rough drafts at their word.
fn quick_smoothing(folds: [Frozen<Fold>]) -> Smoothing {
  var count = 0, scored = 0
  while count < folds.size and scored < enough_to_score {
    scored += folds[count].pairs.size
    count += 1
  }

  errors = each_fold(count, candidates, (number, smoothing) => {
    folds[number].error(draft(without(folds, number), smoothing, quick_doubt).warp)
  })

  candidates[errors.find_min_by(by_fold => by_fold.sum()) else panic("there are candidates")]
}

// Returns each item's result for each fold. Less smoothing takes longer, so the last goes first.
fn each_fold<T: Any, R: Copy + Owned>(
  count: Size,
  items: [T],
  score: pure fn(Int, T) -> R,
) -> List<List<R>> {
  last = items.size - 1
  results =
    parallel.filled_by(items.size * count, job => score(job % count, items[last - job / count]))
  List.filled_by(items.size, at => copy results.chunk(last - at, count))
}

// Smoothing is scored a short way off each held-out pair, in four directions. Samples of a dress or
// a face differ in tint mostly by noise, so the fit that's best at the pairs themselves is one that
// flattens every tint, which would drain the color from the rest of the photograph.
const probe_distance = 6 * 256
const probe_directions: List<[Int; 3]> = [[1, 1, 1], [1, -1, -1], [-1, 1, -1], [-1, -1, 1]]

type Probes { from: List<Color> = [], to: List<Color> = [], weights: List<Int> = [] }

fn probes_of(samples: [Pair]) -> Probes {
  var probes = Probes {}
  for pair in samples {
    for direction in probe_directions {
      (from, to) = nudged(pair, direction)
      probes.from.push(from)
      probes.to.push(to)
      probes.weights.push(pair.weight())
    }
  }

  probes
}

// Moves both of a pair's colors by the same amount, as far as both can go.
fn nudged(pair: Pair, direction: [Int; 3]) -> (Color, Color) {
  var moved = (pair.from(), pair.to())
  for channel in 0..3 {
    (from, to) = (Int(moved.0[channel]), Int(moved.1[channel]))
    step = (direction[channel] * probe_distance).clamp(-min(from, to), white - max(from, to))
    moved.0[channel] = Level(from + step)
    moved.1[channel] = Level(to + step)
  }

  moved
}

// This skips the tables, which would cost more than the fits and hardly change the ranking.
fn Fold.error(self, fitted: Warp) -> Int {
  var total = 0
  for k, miss in color.differences(fitted.apply(@probes.from), @probes.to) {
    total += @probes.weights[k] * miss
  }

  total
}

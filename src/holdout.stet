// Cross-validation: each pair is held out once, and predicted by a fit to the other folds.
import ./color { Color, Level, white }
import ./pairs { Pair }
import ./warp { Smoothing, Warp }

const max_folds = 5

// Smoothest first, so that a tie goes to the smoother fit.
const candidates: List<Smoothing> = [
  100.0, 10.0, 3.0, 1.0, 0.3, 0.1, 0.03, 0.01, 3e-3, 1e-3, 3e-4, 1e-4, 1e-5,
]

// Smoothing is scored a short way off each held-out pair, in four directions. Samples of a dress or
// a face differ in tint mostly by noise, so the fit that's best at the pairs themselves is one that
// flattens every tint, which would drain the color from the rest of the photograph.
const probe_distance = 6 * 256
const probe_directions: List<[Int; 3]> = [[1, 1, 1], [1, -1, -1], [-1, 1, -1], [-1, -1, 1]]

type Fold = Int where 0 <= it < max_folds

// Deals the pairs into folds, skin first and in order of brightness, so that every fit sees a fair
// share of each. Pairs with the same source color stay together, or one would give the other away.
fn deal(samples: [Pair]) -> List<Fold> {
  in_order = samples.sorted_by(pair => (not pair.is_skin, brightness_key(pair.from)))
  var folds = Map<Color, Fold>()
  for pair in in_order {
    if not folds.has(pair.from) { folds.put(pair.from, folds.size % max_folds) }
  }

  samples.map(pair => folds.get(pair.from) else panic("every color was dealt"))
}

// Breaks ties too, so that the folds don't depend on the order of the file's rows.
fn brightness_key(source: Color) -> (Int, Int, Int) {
  (source.sum(level => Int(level)), Int(source[0]), Int(source[1]))
}

// Returns the smoothing whose held-out predictions have the least weighted error.
pub fn best_smoothing(samples: [Pair]) -> Smoothing {
  errors = candidates.map(smoothing => held_out_error(samples, smoothing))
  candidates[errors.find_min_by(error => error) else panic("there are candidates")]
}

// This skips the tables, which would cost more than the fits and hardly change the ranking.
fn held_out_error(samples: [Pair], smoothing: Smoothing) -> Int {
  var total = 0
  each_fold(samples, smoothing, (fitted, held_out) => {
    probes =
      held_out.flat_map(at => probe_directions.map(direction => nudged(samples[at], direction)))
    outputs = fitted.apply(probes.map(probe => probe.from))
    for k, miss in color.differences(outputs, probes.map(probe => probe.to)) {
      total += probes[k].weight() * miss
    }
  })

  total
}

// Moves both of a pair's colors by the same amount, as far as both can go.
fn nudged(pair: Pair, direction: [Int; 3]) -> Pair {
  var moved = copy pair
  for channel in 0..3 {
    (from, to) = (Int(pair.from[channel]), Int(pair.to[channel]))
    step = (direction[channel] * probe_distance).clamp(-min(from, to), white - max(from, to))
    moved.from[channel] = Level(from + step)
    moved.to[channel] = Level(to + step)
  }

  moved
}

// Returns each pair's source color as it's corrected by a finished table that was made without it.
pub fn table_predictions(samples: [Pair], smoothing: Smoothing) -> List<Color> {
  var predictions: List<Color> = List.filled(samples.size, [0; 3])
  each_fold(samples, smoothing, (fitted, held_out) => {
    for k, output in fitted.look_up_baked(held_out.map(at => samples[at].from)) {
      predictions[held_out[k]] = output
    }
  })

  predictions
}

// Calls `judge` with the positions of each fold's pairs, and a fit to all the other pairs.
fn each_fold(samples: [Pair], smoothing: Smoothing, judge: fn(Warp, [Int])) {
  folds = deal(samples)
  for fold in 0..max_folds {
    var held_out = List<Int>(), training = List<Pair>()
    for at, pair in samples {
      if folds[at] == fold { held_out.push(at) } else { training.push(pair) }
    }

    if not held_out.is_empty() { judge(warp.fit(training, smoothing), held_out) }
  }
}

// Cross-validation: each pair is held out once, and predicted by a fit to the other folds.
import ./color { Color }
import ./pairs { Pair }
import ./warp { Smoothing, Warp }

const max_folds = 5

// Smoothest first, so that a tie goes to the smoother fit.
const candidates: List<Smoothing> = [
  10.0, 1.0, 0.3, 0.1, 0.03, 0.01, 3e-3, 1e-3, 3e-4, 1e-4, 3e-5, 1e-5, 1e-6,
]

type Fold = Int where 0 <= it < max_folds

// Deals the pairs into folds, skin first and in order of brightness, so that every fit sees a fair
// share of each. Pairs with the same source color stay together, or one would give the other away.
fn deal(samples: [Pair]) -> List<Fold> {
  in_order = samples.sorted_by(pair => (not pair.is_skin, brightness_key(pair.from)))
  var folds = Map<Color, Fold>()
  for pair in in_order {
    if not folds.has(pair.from) { folds.put(pair.from, folds.size % max_folds) }
  }

  samples.map(pair => folds.get(pair.from) else panic("every color was dealt"))
}

// Breaks ties too, so that the folds don't depend on the order of the file's rows.
fn brightness_key(source: Color) -> (Int, Int, Int) {
  (source.sum(level => Int(level)), Int(source[0]), Int(source[1]))
}

// Returns the smoothing whose held-out predictions have the least weighted error.
pub fn best_smoothing(samples: [Pair]) -> Smoothing {
  errors = candidates.map(smoothing => held_out_error(samples, smoothing))
  candidates[errors.find_min_by(error => error) else panic("there are candidates")]
}

// This skips the tables, which would cost more than the fits and hardly change the ranking.
fn held_out_error(samples: [Pair], smoothing: Smoothing) -> Int {
  predictions = predict(samples, smoothing, (fitted, inputs) => fitted.apply(inputs))
  var total = 0
  for at, pair in samples {
    total += pair.weight() * color.difference(predictions[at], pair.to)
  }

  total
}

// Returns each pair's source color as it's corrected by a finished table that was made without it.
pub fn table_predictions(samples: [Pair], smoothing: Smoothing) -> List<Color> {
  predict(samples, smoothing, (fitted, inputs) => {
    lookup = fitted.bake()
    inputs.map(input => lookup.look_up(input))
  })
}

fn predict(
  samples: [Pair],
  smoothing: Smoothing,
  correct: fn(Warp, [Color]) -> List<Color>,
) -> List<Color> {
  folds = deal(samples)
  var predictions: List<Color> = List.filled(samples.size, [0; 3])
  for fold in 0..max_folds {
    var held_out = List<Int>(), training = List<Pair>()
    for at, pair in samples {
      if folds[at] == fold { held_out.push(at) } else { training.push(pair) }
    }

    if held_out.is_empty() { continue }
    outputs = correct(warp.fit(training, smoothing), held_out.map(at => samples[at].from))
    for k, at in held_out { predictions[at] = outputs[k] }
  }

  predictions
}

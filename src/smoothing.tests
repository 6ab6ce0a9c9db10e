import random
import /test/cameras { pair_of }

fn best_smoothing(samples: [Pair]) -> Smoothing { Folds(samples).best_smoothing() }

fn true_error(samples: [Pair], smoothing: Smoothing) -> Int {
  var rng = random.new(9)
  inputs = List.filled_by(300, _ => cameras.any_color(edit rng))
  var total = 0
  for at, output in warp.fit(samples, smoothing).apply(inputs) {
    total += color.difference(output, cameras.reference(inputs[at]))
  }

  total
}

test "noisier samples get more smoothing" {
  clean = best_smoothing(cameras.shoot(100, 0.0))
  noisy = best_smoothing(cameras.shoot(100, 2.0))
  very_noisy = best_smoothing(cameras.shoot(100, 12.0))
  expect clean < noisy < very_noisy
}

test "the chosen smoothing is closer to the truth than either extreme" {
  samples = cameras.shoot(100, 2.0)
  chosen = true_error(samples, best_smoothing(samples))
  expect chosen * 2 < true_error(samples, 1e-6) and chosen < true_error(samples, 10.0)

  apart = far_apart(samples)
  expect true_error(apart, best_smoothing(apart)) * 3 < true_error(apart, 10.0) * 2
}

test "noisy samples of only a dress and a suit don't drain the other colors" {
  var rng = random.new(each(1, 2, 3))
  samples = List.filled_by(100, _ => {
    gray = color.shifted([0; 3], [rng.float(); 3])
    pair_of(
      cameras.with_noise(gray, 1.0, edit rng),
      cameras.with_noise(cameras.reference(gray), 1.0, edit rng),
    )
  })

  // With no pairs, the fit leaves every color alone.
  expect true_error(samples, best_smoothing(samples)) < true_error([], 1.0)
}

test "the smoothing is the plain version's, with drafts or without" {
  set_time_limit(120s)
  at = each(0..cameras.Spread.all.size)
  relation = cameras.Relation.all[at % cameras.Relation.all.size]
  samples = cameras.odd_shoot(30, cameras.Spread.all[at], relation, at)
  expected = plain_smoothing(plain_folds(samples))
  expect expected == Folds(samples, min_to_draft: 0).best_smoothing()
  expect expected == best_smoothing(samples)
}

test "a tie goes to the smoothest fit" {
  set_time_limit(120s)
  agreeing = cameras.shoot(10, 0.0).map(pair => Pair { ..pair, to_values: pair.from_values })
  expect Folds(agreeing, each(0, min_pairs_to_draft)).best_smoothing() == 100.0
}

test "a quick choice of smoothing is nearly as close to the truth as the best" {
  set_time_limit(120s)
  samples = cameras.shoot(150, each(0.5, 4.0))
  quick = quick_smoothing(Folds(samples, each(0, min_pairs_to_draft)).folds)
  expect true_error(samples, quick) * 4 < true_error(samples, best_smoothing(samples)) * 5
}

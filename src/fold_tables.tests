import /test/cameras

test "a pair's prediction doesn't depend on its own answer, or on a copy's" {
  var samples = cameras.shoot(12, 1.0)
  at = each(0, 5, 11)
  min_to_draft = each(0, min_pairs_to_draft)
  samples.push(Pair { ..samples[at], is_skin: not samples[at].is_skin })
  honest = Folds(samples, min_to_draft).table_predictions()

  samples[at].to_values = [0; 3]
  samples[12].to_values = [0; 3]
  misled = Folds(samples, min_to_draft).table_predictions()
  expect misled[at] == honest[at] and misled[12] == honest[12]
  expect misled != honest
}

test "no answer in a group has a say in any of its predictions" (steps: Wander, seed: Int) {
  set_time_limit(120s)
  var samples = reread(cameras.shoot(4, 1.0, seed), steps, seed)
  honest = Folds(samples)
  (predicted, as_smoothed) = (honest.table_predictions(), honest.predictions_with(0.01))

  groups = plain_groups(samples)
  members = List.filled_by(samples.size, at => at).filter(at => groups[at] == groups[0])
  for at in members { samples[at].to_values = [0; 3] }
  misled = Folds(samples)
  (predicted_again, smoothed_again) = (misled.table_predictions(), misled.predictions_with(0.01))
  for at in members {
    expect predicted_again[at] == predicted[at] and smoothed_again[at] == as_smoothed[at]
  }
}

test "in a shoot that's large enough to draft, no fit sees the pair that it predicts" {
  set_time_limit(120s)
  var samples = cameras.shoot(min_pairs_to_draft, 1.0)
  honest = Folds(samples).table_predictions()
  samples[7].to_values = [0; 3]
  misled = Folds(samples).table_predictions()
  expect misled[7] == honest[7] and misled != honest
}

test "a prediction comes from the whole table that the other folds would have made" {
  samples = cameras.shoot(15, 1.0)
  folds = plain_folds(samples)
  tables = List.filled_by(max_folds, number => {
    others = plain_without(folds, number)
    warp.fit(others.join([]), plain_smoothing(others)).bake()
  })

  predictions = Folds(samples).table_predictions()
  for at, number in deal(samples) {
    expect predictions[at] == tables[number].look_up(samples[at].from())
  }
}

test "with a given smoothing, a prediction comes from the other folds' whole table" {
  samples = cameras.shoot(15, 1.0)
  smoothing = each(Smoothing(10.0), 0.001)
  folds = plain_folds(samples)
  tables = List.filled_by(
    max_folds,
    number => warp.fit(plain_without(folds, number).join([]), smoothing).bake(),
  )

  predictions = Folds(samples).predictions_with(smoothing)
  for at, number in deal(samples) {
    expect predictions[at] == tables[number].look_up(samples[at].from())
  }
}

import random
import /test/cameras { Drawn, pair_of }

fn best_smoothing(samples: [Pair]) -> Smoothing { Folds(samples).best_smoothing() }

// Leaves out each pair that's close to an earlier one, so that every pair is a group by itself.
fn far_apart(samples: [Pair]) -> List<Pair> {
  var kept = List<Pair>()
  for pair in samples {
    if not kept.any(other => is_within_ten(other.from(), pair.from())) { kept.push(pair) }
  }

  kept
}

fn is_within_ten(a: Color, b: Color) -> Bool {
  [0, 1, 2].all(channel => (Int(a[channel]) - b[channel]).abs() <= 10 * 256)
}

test "skin is spread evenly over the folds, and so is the rest" {
  apart = far_apart(cameras.shoot(100, 0.0))
  samples = apart.filter(pair => pair.is_skin)[..10] + apart.filter(pair => not pair.is_skin)[..30]
  folds = deal(samples)
  for fold in 0..5 {
    members = List.filled_by(40, at => at).filter(at => folds[at] == fold)
    expect members.size == 8 and members.count(at => samples[at].is_skin) == 2
  }
}

test "the folds don't depend on the order of the rows" (drawn: List<Drawn>) {
  samples = cameras.pairs_of(drawn)
  expect deal(samples.reversed()) == deal(samples).reversed()
}

test "a pair's prediction doesn't depend on its own answer, or on a copy's" {
  var samples = cameras.shoot(12, 1.0)
  at = each(0, 5, 11)
  min_to_draft = each(0, min_pairs_to_draft)
  samples.push(Pair { ..samples[at], is_skin: not samples[at].is_skin })
  honest = Folds(samples, min_to_draft).table_predictions()

  samples[at].to_values = [0; 3]
  samples[12].to_values = [0; 3]
  misled = Folds(samples, min_to_draft).table_predictions()
  expect misled[at] == honest[at] and misled[12] == honest[12]
  expect misled != honest
}

// Reads each pair's thing again and again, with source colors that wander by up to `steps`.
fn reread(things: [Pair], steps: Int, seed: Int) -> List<Pair> {
  var rng = random.new(seed)
  things.flat_map(thing => List.filled_by(1 + rng.below(4), _ => {
    var shift = [0.0; 3]
    for edit value in shift { value = F64(rng.below(steps + 1)) / 255.0 }
    pair_of(color.shifted(thing.from(), shift), thing.to(), rng.below(4) == 0, thing.is_important)
  }))
}

// The plain version of the rule. Returns each pair's group, numbered in the order that they began.
fn plain_groups(samples: [Pair]) -> List<Int> {
  in_order = samples.sorted_by(pair => {
    [red, green, blue] = pair.from()
    (not pair.is_skin, Int(red) + green + blue, Int(red), Int(green))
  })

  var firsts = List<Color>(), groups = Map<Color, Int>()
  for pair in in_order {
    joined = firsts.find_where(first => is_within_ten(first, pair.from()))
    groups.put(pair.from(), joined else firsts.size)
    if joined is none { firsts.push(pair.from()) }
  }

  samples.map(pair => groups.get(pair.from()) else panic("every color has a group"))
}

type Wander = Int where 0 <= it <= 25

test "groups are dealt whole, in the order in which they began" (
  spread: cameras.Spread,
  steps: Wander,
  seed: Int,
) {
  samples = reread(cameras.odd_shoot(40, spread, :exact, seed), steps, seed)
  expect deal(samples) == plain_groups(samples).map(group => group % 5)
}

test "no answer in a group has a say in any of its predictions" (steps: Wander, seed: Int) {
  set_time_limit(120s)
  var samples = reread(cameras.shoot(4, 1.0, seed), steps, seed)
  honest = Folds(samples)
  (predicted, as_smoothed) = (honest.table_predictions(), honest.predictions_with(0.01))

  groups = plain_groups(samples)
  members = List.filled_by(samples.size, at => at).filter(at => groups[at] == groups[0])
  for at in members { samples[at].to_values = [0; 3] }
  misled = Folds(samples)
  (predicted_again, smoothed_again) = (misled.table_predictions(), misled.predictions_with(0.01))
  for at in members {
    expect predicted_again[at] == predicted[at] and smoothed_again[at] == as_smoothed[at]
  }
}

test "noisier samples get more smoothing" {
  clean = best_smoothing(cameras.shoot(100, 0.0))
  noisy = best_smoothing(cameras.shoot(100, 2.0))
  very_noisy = best_smoothing(cameras.shoot(100, 12.0))
  expect clean < noisy < very_noisy
}

fn true_error(samples: [Pair], smoothing: Smoothing) -> Int {
  var rng = random.new(9)
  inputs = List.filled_by(300, _ => cameras.any_color(edit rng))
  var total = 0
  for at, output in warp.fit(samples, smoothing).apply(inputs) {
    total += color.difference(output, cameras.reference(inputs[at]))
  }

  total
}

test "the chosen smoothing is closer to the truth than either extreme" {
  samples = cameras.shoot(100, 2.0)
  chosen = true_error(samples, best_smoothing(samples))
  expect chosen * 2 < true_error(samples, 1e-6) and chosen < true_error(samples, 10.0)

  apart = far_apart(samples)
  expect true_error(apart, best_smoothing(apart)) * 3 < true_error(apart, 10.0) * 2
}

test "noisy samples of only a dress and a suit don't drain the other colors" {
  var rng = random.new(each(1, 2, 3))
  samples = List.filled_by(100, _ => {
    gray = color.shifted([0; 3], [rng.float(); 3])
    pair_of(
      cameras.with_noise(gray, 1.0, edit rng),
      cameras.with_noise(cameras.reference(gray), 1.0, edit rng),
    )
  })

  // With no pairs, the fit leaves every color alone.
  expect true_error(samples, best_smoothing(samples)) < true_error([], 1.0)
}

// The plain version, which solves the whole system for every fold.
fn plain_error(folds: [List<Pair>], smoothing: Smoothing) -> Int {
  var total = 0
  for number, held_out in folds {
    fitted = warp.fit(plain_without(folds, number).join([]), smoothing)
    for pair in held_out {
      probes = probe_directions.map(direction => nudged(pair, direction))
      for k, output in fitted.apply(probes.map(probe => probe.0)) {
        total += pair.weight() * color.difference(output, probes[k].1)
      }
    }
  }

  total
}

fn plain_folds(samples: [Pair]) -> List<List<Pair>> {
  var folds = List.filled(max_folds, List<Pair>())
  for at, number in deal(samples) { folds[number].push(samples[at]) }
  folds
}

fn plain_without(folds: [List<Pair>], number: Int) -> List<List<Pair>> {
  var others = copy folds
  _ = others.remove(number)
  others
}

fn plain_smoothing(folds: [List<Pair>]) -> Smoothing {
  candidates.min_by(smoothing => plain_error(folds, smoothing)) else panic("there are candidates")
}

test "a prediction comes from the whole table that the other folds would have made" {
  samples = cameras.shoot(15, 1.0)
  folds = plain_folds(samples)
  tables = List.filled_by(max_folds, number => {
    others = plain_without(folds, number)
    warp.fit(others.join([]), plain_smoothing(others)).bake()
  })

  predictions = Folds(samples).table_predictions()
  for at, number in deal(samples) {
    expect predictions[at] == tables[number].look_up(samples[at].from())
  }
}

test "with a given smoothing, a prediction comes from the other folds' whole table" {
  samples = cameras.shoot(15, 1.0)
  smoothing = each(Smoothing(10.0), 0.001)
  folds = plain_folds(samples)
  tables = List.filled_by(
    max_folds,
    number => warp.fit(plain_without(folds, number).join([]), smoothing).bake(),
  )

  predictions = Folds(samples).predictions_with(smoothing)
  for at, number in deal(samples) {
    expect predictions[at] == tables[number].look_up(samples[at].from())
  }
}

type Candidate = Int where 0 <= it < 13
type DoubtChoice = Int where 0 <= it < 3

test "drafts bound the true error" (
  spread: cameras.Spread,
  relation: cameras.Relation,
  candidate: Candidate,
  choice: DoubtChoice,
  seed: Int,
) {
  set_time_limit(120s)
  samples = cameras.odd_shoot(60, spread, relation, seed)
  folds = Folds(samples, min_to_draft: 0)
  smoothing = candidates[candidate]
  found = folds.estimate([(smoothing, [first_doubt, 0.001, least_doubt][choice])])[0]
  expect (F64(plain_error(plain_folds(samples), smoothing)) - found.error).abs() <= found.margin
}

test "the smoothing is the plain version's, with drafts or without" {
  set_time_limit(120s)
  at = each(0..cameras.Spread.all.size)
  relation = cameras.Relation.all[at % cameras.Relation.all.size]
  samples = cameras.odd_shoot(30, cameras.Spread.all[at], relation, at)
  expected = plain_smoothing(plain_folds(samples))
  expect expected == Folds(samples, min_to_draft: 0).best_smoothing()
  expect expected == best_smoothing(samples)
}

test "on an ordinary shoot, drafts alone decide, unless two smoothings nearly tie" {
  set_time_limit(120s)
  (seed, left) = each((2, 1), (1, 2))  // The second shoot's best two are 0.14% apart.
  folds = Folds(cameras.shoot(min_pairs_to_draft, 1.0, seed))
  expect folds.is_drafted and folds.shortlist().size == left
}

test "a tie goes to the smoothest fit" {
  set_time_limit(120s)
  agreeing = cameras.shoot(10, 0.0).map(pair => Pair { ..pair, to_values: pair.from_values })
  expect Folds(agreeing, each(0, min_pairs_to_draft)).best_smoothing() == 100.0
}

test "refined fits predict what direct ones do" {
  set_time_limit(120s)
  samples = cameras.shoot(min_pairs_to_draft, 1.0)
  training = without(Folds(samples).folds, each(0..max_folds))
  inputs = samples.map(pair => pair.from())
  expect fit(training, 10.0).apply(inputs)
    == warp.fit(training.flat_map(fold => copy fold.pairs), 10.0).apply(inputs)
}

test "in a shoot that's large enough to draft, no fit sees the pair that it predicts" {
  set_time_limit(120s)
  var samples = cameras.shoot(min_pairs_to_draft, 1.0)
  honest = Folds(samples).table_predictions()
  samples[7].to_values = [0; 3]
  misled = Folds(samples).table_predictions()
  expect misled[7] == honest[7] and misled != honest
}

test "a quick choice of smoothing is nearly as close to the truth as the best" {
  set_time_limit(120s)
  samples = cameras.shoot(150, each(0.5, 4.0))
  quick = quick_smoothing(Folds(samples, each(0, min_pairs_to_draft)).folds)
  expect true_error(samples, quick) * 4 < true_error(samples, best_smoothing(samples)) * 5
}

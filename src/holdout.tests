import random
import /test/cameras { Drawn, pair_of }

// Leaves out each pair that's close to an earlier one, so that every pair is a group by itself.
fn far_apart(samples: [Pair]) -> List<Pair> {
  var kept = List<Pair>()
  for pair in samples {
    if not kept.any(other => is_within_ten(other.from(), pair.from())) { kept.push(pair) }
  }

  kept
}

fn is_within_ten(a: Color, b: Color) -> Bool {
  [0, 1, 2].all(channel => (Int(a[channel]) - b[channel]).abs() <= 10 * 256)
}

test "skin is spread evenly over the folds, and so is the rest" {
  apart = far_apart(cameras.shoot(100, 0.0))
  samples = apart.filter(pair => pair.is_skin)[..10] + apart.filter(pair => not pair.is_skin)[..30]
  folds = deal(samples)
  for fold in 0..5 {
    members = List.filled_by(40, at => at).filter(at => folds[at] == fold)
    expect members.size == 8 and members.count(at => samples[at].is_skin) == 2
  }
}

test "the folds don't depend on the order of the rows" (drawn: List<Drawn>) {
  samples = cameras.pairs_of(drawn)
  expect deal(samples.reversed()) == deal(samples).reversed()
}

// Reads each pair's thing again and again, with source colors that wander by up to `steps`.
fn reread(things: [Pair], steps: Int, seed: Int) -> List<Pair> {
  var rng = random.new(seed)
  things.flat_map(thing => List.filled_by(1 + rng.below(4), _ => {
    var shift = [0.0; 3]
    for edit value in shift { value = F64(rng.below(steps + 1)) / 255.0 }
    pair_of(color.shifted(thing.from(), shift), thing.to(), rng.below(4) == 0, thing.is_important)
  }))
}

// The plain version of the rule. Returns each pair's group, numbered in the order that they began.
fn plain_groups(samples: [Pair]) -> List<Int> {
  in_order = samples.sorted_by(pair => {
    [red, green, blue] = pair.from()
    (not pair.is_skin, Int(red) + green + blue, Int(red), Int(green))
  })

  var firsts = List<Color>(), groups = Map<Color, Int>()
  for pair in in_order {
    joined = firsts.find_where(first => is_within_ten(first, pair.from()))
    groups.put(pair.from(), joined else firsts.size)
    if joined is none { firsts.push(pair.from()) }
  }

  samples.map(pair => groups.get(pair.from()) else panic("every color has a group"))
}

type Wander = Int where 0 <= it <= 25

test "groups are dealt whole, in the order in which they began" (
  spread: cameras.Spread,
  steps: Wander,
  seed: Int,
) {
  samples = reread(cameras.odd_shoot(40, spread, :exact, seed), steps, seed)
  expect deal(samples) == plain_groups(samples).map(group => group % 5)
}

// The plain version, which solves the whole system for every fold.
fn plain_error(folds: [List<Pair>], smoothing: Smoothing) -> Int {
  var total = 0
  for number, held_out in folds {
    fitted = warp.fit(plain_without(folds, number).join([]), smoothing)
    for pair in held_out {
      probes = probe_directions.map(direction => nudged(pair, direction))
      for k, output in fitted.apply(probes.map(probe => probe.0)) {
        total += pair.weight() * color.difference(output, probes[k].1)
      }
    }
  }

  total
}

fn plain_folds(samples: [Pair]) -> List<List<Pair>> {
  var folds = List.filled(max_folds, List<Pair>())
  for at, number in deal(samples) { folds[number].push(samples[at]) }
  folds
}

fn plain_without(folds: [List<Pair>], number: Int) -> List<List<Pair>> {
  var others = copy folds
  _ = others.remove(number)
  others
}

fn plain_smoothing(folds: [List<Pair>]) -> Smoothing {
  candidates.min_by(smoothing => plain_error(folds, smoothing)) else panic("there are candidates")
}

test "refined fits predict what direct ones do" {
  set_time_limit(120s)
  samples = cameras.shoot(min_pairs_to_draft, 1.0)
  training = without(Folds(samples).folds, each(0..max_folds))
  inputs = samples.map(pair => pair.from())
  expect fit(training, 10.0).apply(inputs)
    == warp.fit(training.flat_map(fold => copy fold.pairs), 10.0).apply(inputs)
}

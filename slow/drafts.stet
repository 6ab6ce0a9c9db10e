// drafts [ROUNDS MAX_PAIRS]
//
// Checks drafts against direct fits, on shoots that are large enough for a real run to draft. Each
// round has a shoot of every shape. test/drafts.sh runs one round. After a change to drafts,
// build this with `stet build`, and run it with `25 800` and `3 3000`, for three minutes each.
import random
import /src/color { Color, Values }
import /src/holdout { Allowance, Folds, candidates, first_doubt, least_doubt, min_pairs_to_draft }
import /src/pairs { Pair }
import /test/cameras { Relation, Spread }

type Flaw = flawless | eight_bits | spoiled | all_heavy

fn with_flaw(pair: Pair, flaw: Flaw, edit rng: random.Rng) -> Pair {
  match flaw {
    :flawless => pair
    :eight_bits => Pair {
      ..pair,
      from_values: to_eight_bits(pair.from()),
      to_values: to_eight_bits(pair.to()),
      full_scale: 255,
    }
    :spoiled => if rng.below(50) == 0 {
      cameras.with_answer(pair, cameras.any_color(edit rng))
    } else {
      pair
    }
    :all_heavy => Pair { ..pair, is_skin: true, is_important: true }
  }
}

fn to_eight_bits(input: Color) -> Values {
  values = input.map(level => u16(color.value_of(level, 255)))
  [values[0], values[1], values[2]]
}

// Returns the largest share of its margin that any draft is off by, and whether the choice is
// right.
fn compare(samples: [Pair]) -> (F64, Bool) {
  errors = Folds(samples, min_to_draft: samples.size + 1).true_errors(candidates)
  best = errors.find_min_by(error => error) else panic("there are candidates")
  drafted = Folds(samples)
  allowance = Allowance.of(samples)
  var worst = 0.0
  for doubt in [first_doubt, 0.001, least_doubt] {
    for at, found in drafted.estimate(candidates.map(smoothing => (smoothing, doubt)), allowance) {
      worst = max(worst, (F64(errors[at]) - found.error).abs() / found.margin)
    }
  }

  (worst, drafted.best_smoothing() == candidates[best])
}

data Shoot { count: Size, spread: Spread, relation: Relation, flaw: Flaw, seed: Int }

// Drafts of these were outside their margins, before bunched pairs got wider ones.
const hard_shoots: List<Shoot> = [
  Shoot { count: 545, spread: :grays, relation: :tinted, flaw: :all_heavy, seed: 809 },
  Shoot { count: 547, spread: :faces, relation: :wavy, flaw: :all_heavy, seed: 820 },
]

fn drawn_shoots(rounds: Int, max_pairs: Int) -> List<Shoot> {
  var shoots = List<Shoot>()
  for _ in 0..rounds {
    for spread in Spread.all {
      for relation in Relation.all {
        seed = shoots.size + 1
        var rng = random.new(seed)
        count = min_pairs_to_draft + rng.below(max_pairs - min_pairs_to_draft + 1)
        shoots.push(Shoot {
          count,
          spread,
          relation,
          flaw: Flaw.all[rng.below(Flaw.all.size)],
          seed,
        })
      }
    }
  }

  shoots
}

fn Shoot.samples(self) -> List<Pair> {
  var rng = random.new(-@seed)
  cameras.odd_shoot(@count, @spread, @relation, @seed).map(pair => with_flaw(pair, @flaw, edit rng))
}

fn main() -> u8 {
  numbers = Env.args().filter_map(arg => arg.to_int())
  shoots = hard_shoots + drawn_shoots(numbers.get(0) else 1, numbers.get(1) else 600)
  var failures = 0, largest = 0.0
  for shoot in shoots {
    (share, is_right) = compare(shoot.samples())
    largest = max(largest, share)
    if share <= 1.0 and is_right { continue }
    failures += 1
    Console.print("{shoot}: off by {share.to_fixed(2)} of a margin, right choice: {is_right}")
  }

  Console.print("{failures} of {shoots.size} shoots failed.")
  Console.print("The worst draft used {largest.to_fixed(2)} of its margin.")
  if failures == 0 { 0 } else { 1 }
}

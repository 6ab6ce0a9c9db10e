// Proves that no answer in a held-out pair's group has a say in its prediction.
part of holdout

// The two shoots are the same, but for the answers in the group of the pair that's `held` out.
pub spec fn differ_only_in_answers(samples: [Pair], changed: [Pair], held: Size) -> Bool {
  grouped = groups.of_pairs(samples)
  held < samples.size and changed.size == samples.size and every at, pair in samples {
    if grouped[at] == grouped[held] {
      without_answer(changed[at]) == without_answer(pair)
    } else {
      changed[at] == pair
    }
  }
}

spec fn without_answer(pair: Pair) -> Pair { Pair { ..pair, to_values: [0; 3] } }

pub proof fn prediction_is_blind(samples: [Pair], changed: [Pair], at: Size) {
  require differ_only_in_answers(samples, changed, at)

  claim if Folds(samples) returns first
      and Folds(changed) returns second
      and first.table_predictions() returns honest
      and second.table_predictions() returns misled {
    honest[at] == misled[at]
  }

  // Both shoots have the same source colors and marks, so they're dealt alike.
  prove every other, pair in samples { changed[other].from() == pair.from() }
  prove groups.subjects_of(samples) == groups.subjects_of(changed)

  if Folds(samples) returns first and Folds(changed) returns second {
    dealt = first.dealt
    prove second.dealt == dealt
    own = dealt[at]
    prove every number in 0..max_folds {
      if number != own {
        members_of(number, samples, dealt) == members_of(number, changed, dealt)
      }
    } by {
      if number != own { same_members(number, samples, changed, dealt) }
    }

    same_sources(own, samples, changed, dealt)
    prove first.folds.size == second.folds.size
    prove every number in 0..first.folds.size {
      if number != own { identical(first.folds[number], second.folds[number]) }
    }

    // So the pair's table is made from the same folds, and is asked about the same colors.
    prove identical(without(first.folds, own), without(second.folds, own))
    prove first.folds[own].pairs.map(pair => pair.from())
      == second.folds[own].pairs.map(pair => pair.from())
    prove first.samples[at].from() == second.samples[at].from()
  }
}

spec fn members_of(number: Int, samples: [Pair], dealt: [FoldNumber]) -> [Pair] {
  last = samples.last() else return []
  earlier = members_of(number, samples[..samples.size - 1], dealt)
  if dealt.get(samples.size - 1) == number { earlier + [last] } else { earlier }
}

proof fn same_members(number: Int, samples: [Pair], changed: [Pair], dealt: [FoldNumber]) {
  require changed.size == samples.size <= dealt.size
  require every at, pair in samples {
    if dealt[at] == number { changed[at] == pair }
  }

  claim members_of(number, samples, dealt) == members_of(number, changed, dealt)
}

proof fn same_sources(number: Int, samples: [Pair], changed: [Pair], dealt: [FoldNumber]) {
  require changed.size == samples.size <= dealt.size
  require every at, pair in samples { changed[at].from() == pair.from() }

  claim members_of(number, samples, dealt).map(pair => pair.from())
    == members_of(number, changed, dealt).map(pair => pair.from())
}

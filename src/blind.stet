// Proves that no answer in a held-out pair's group has a say in its prediction.
part of holdout

// The two shoots are the same, but for the answers in the group of the pair that's `held` out.
pub spec fn differ_only_in_answers(samples: [Pair], changed: [Pair], held: Size) -> Bool {
  numbers = groups_of(samples)
  held < samples.size and changed.size == samples.size and every at, pair in samples {
    if numbers[at] == numbers[held] {
      without_answer(changed[at]) == without_answer(pair)
    } else {
      changed[at] == pair
    }
  }
}

spec fn without_answer(pair: Pair) -> Pair { Pair { ..pair, to_values: [0; 3] } }

pub proof fn prediction_is_blind(samples: [Pair], changed: [Pair], at: Size) {
  require differ_only_in_answers(samples, changed, at)

  claim if Folds(samples) returns first
      and Folds(changed) returns second
      and first.table_predictions() returns honest
      and second.table_predictions() returns misled {
    honest[at] == misled[at]
  }

  prove cards_of(samples) == cards_of(changed)  // So both shoots are dealt alike.

  if Folds(samples) returns first and Folds(changed) returns second {
    places = first.places
    own = places[at]
    prove every place in 0..max_folds {
      if place != own {
        members_of(place, samples, places) == members_of(place, changed, places)
      }
    } by {
      if place != own { same_members(place, samples, changed, places) }
    }

    same_sources(own, samples, changed, places)
    prove first.folds.size == second.folds.size
    prove every place in 0..first.folds.size {
      if place != own { identical(first.folds[place], second.folds[place]) }
    }

    // So the pair's table is made from the same folds, and is asked about the same colors.
    prove identical(without(first.folds, own), without(second.folds, own))
    prove first.folds[own].pairs.map(pair => pair.from())
      == second.folds[own].pairs.map(pair => pair.from())
  }
}

spec fn members_of(place: Int, samples: [Pair], places: [Place]) -> [Pair] {
  last = samples.last() else return []
  earlier = members_of(place, samples[..samples.size - 1], places)
  if places.get(samples.size - 1) == place { earlier + [last] } else { earlier }
}

proof fn same_members(place: Int, samples: [Pair], changed: [Pair], places: [Place]) {
  require changed.size == samples.size <= places.size
  require every at, pair in samples {
    if places[at] == place { changed[at] == pair }
  }

  claim members_of(place, samples, places) == members_of(place, changed, places)
}

proof fn same_sources(place: Int, samples: [Pair], changed: [Pair], places: [Place]) {
  require changed.size == samples.size <= places.size
  require every at, pair in samples { changed[at].from() == pair.from() }

  claim members_of(place, samples, places).map(pair => pair.from())
    == members_of(place, changed, places).map(pair => pair.from())
}

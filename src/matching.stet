// Makes a table from the pairs, and decides whether it may be used.
import ./color { Color }
import ./groups
import ./holdout { Folds }
import ./lut { Table }
import ./pairs { Pair }
import ./warp { Smoothing }

// A pair, and what a table made of its source color.
pub data Trial { pair: Pair, corrected: Color }

pub fn Trial.error_before(self) -> color.Difference { color.difference(@pair.from(), @pair.to()) }
pub fn Trial.error_after(self) -> color.Difference { color.difference(@corrected, @pair.to()) }

// Why a correction is rejected.
pub type Fault =
  | worsens_held_out_skin
  | worsens_fitted_skin
  | smoothing_worsens_skin
  | worsens_whole
  | far_off

// The last is for a table that passes by itself, and fails once the dropped suspects are counted.
pub type Verdict = accepted(Table) | rejected(Fault) | rejected_with_suspects(Fault)

pub data Outcome {
  smoothing: Smoothing?,  // This is none if the cameras already agree.
  held_out: List<Trial>,
  verdict: Verdict,
}

// Why some pairs can't be matched at all.
pub type Problem =
  | wrong_depth     // The values were read as deeper than 8 bits, and none of them is.
  | too_few_colors  // There's only one group, so holding it out would leave nothing to fit.

spec fn skin_error_before(trials: [Trial]) -> Int {
  trials.sum(trial => if trial.pair.is_skin {
    color.difference(trial.pair.from(), trial.pair.to())
  } else {
    0
  })
}

spec fn skin_error_after(trials: [Trial]) -> Int {
  trials.sum(trial => if trial.pair.is_skin {
    color.difference(trial.corrected, trial.pair.to())
  } else {
    0
  })
}

pub spec fn raises_skin_error(trials: [Trial]) -> Bool {
  skin_error_after(trials) > skin_error_before(trials)
}

spec fn total_error_before(trials: [Trial]) -> Int {
  trials.sum(trial => color.difference(trial.pair.from(), trial.pair.to()))
}

spec fn total_error_after(trials: [Trial]) -> Int {
  trials.sum(trial => color.difference(trial.corrected, trial.pair.to()))
}

// The mean color difference of all the trials rises by more than 1 delta E.
pub spec fn raises_mean_error(trials: [Trial]) -> Bool {
  total_error_after(trials) - total_error_before(trials) > 1000 * trials.size
}

// Once they're corrected, the trials' mean color difference is above 15 delta E.
pub spec fn is_far_off(trials: [Trial]) -> Bool { total_error_after(trials) > 15_000 * trials.size }

// The table leaves the skin samples further from their answers, in all, than they began.
pub spec fn hurts_skin(lookup: Table, samples: [Pair]) -> Bool {
  samples.sum(pair => if pair.is_skin {
    color.difference(lookup.look_up(pair.from()), pair.to())
  } else {
    0
  }) > samples.sum(pair => if pair.is_skin { color.difference(pair.from(), pair.to()) } else { 0 })
}

// The verdict that a table is due. `held_out` has the pairs as their folds' tables correct them,
// and `as_smoothed` the same when every fold uses this table's smoothing.
spec fn due_verdict(
  lookup: Table,
  samples: [Pair],
  held_out: [Trial],
  as_smoothed: [Trial],
) -> Verdict {
  if raises_skin_error(held_out) {
    :rejected(:worsens_held_out_skin)
  } else if hurts_skin(lookup, samples) {
    :rejected(:worsens_fitted_skin)
  } else if raises_skin_error(as_smoothed) {
    :rejected(:smoothing_worsens_skin)
  } else if raises_mean_error(held_out) {
    :rejected(:worsens_whole)
  } else if is_far_off(held_out) {
    :rejected(:far_off)
  } else {
    :accepted(lookup)
  }
}

pub fn match_cameras(samples: [Pair]) -> Outcome {
  spec all_agree = every pair in samples { pair.from() == pair.to() }
  spec is_too_shallow = pairs.are_read_deep(samples) and pairs.differ_in_8_bits(samples)
  claim (fails Problem.wrong_depth) == is_too_shallow
  claim fails
    == (is_too_shallow
      or (not all_agree and every group in groups.of_pairs(samples) { group == 0 }))

  // So colors that are all close to each other are too few, and two that are over twenty steps
  // apart are enough.
  claim if not all_agree and every pair in samples {
    every other in samples { groups.are_close(pair.from(), other.from()) }
  } {
    fails
  }

  claim if fails Problem.too_few_colors {
    every pair in samples {
      every other in samples { groups.are_within(20, pair.from(), other.from()) }
    }
  }

  claim if succeeds { (result.smoothing is none) == all_agree }

  // If the pairs all agree, the identity is accepted, and it makes nothing worse.
  claim if all_agree {
    succeeds
      and result.verdict is :accepted(lookup)
      and lut.is_identity(lookup)
      and not hurts_skin(lookup, samples)
      and not raises_skin_error(result.held_out)
      and not raises_mean_error(result.held_out)
  }

  // No pair is left out of the check on skin.
  claim if succeeds {
    result.held_out.size == samples.size
      and every at, trial in result.held_out { trial.pair == samples[at] }
  }

  // Each pair is judged by its own fold's table.
  claim if succeeds and not all_agree {
    if Folds(samples) returns folds and folds.table_predictions() returns predictions {
      every at, trial in result.held_out { trial.corrected == predictions[at] }
    }
  }

  // The table of all the pairs gets the verdict that it's due.
  claim if succeeds and result.smoothing is some(smoothing) {
    folds = Folds(samples)
    as_smoothed = trials_of(samples, folds.predictions_with(smoothing))
    result.verdict
      == due_verdict(folds.whole_table(smoothing), samples, result.held_out, as_smoothed)
  }

  if samples.all(pair => pair.from() == pair.to()) {
    held_out = samples.map(pair => Trial { pair, corrected: pair.from() })
    identity = Table.identity()
    prove every pair in samples { identity.look_up(pair.from()) == pair.from() } by {
      lut.identity_changes_nothing(identity, pair.from())
    }

    return Outcome { smoothing: none, held_out, verdict: :accepted(identity) }
  }

  if samples.all(pair => pair.is_shallow()) { fail Problem.wrong_depth }
  if groups.of_pairs(samples).all(group => group == 0) { fail Problem.too_few_colors }
  folds = Folds(samples)
  smoothing = folds.best_smoothing()
  held_out = trials_of(samples, folds.table_predictions())
  prove held_out.map(trial => trial.pair) == samples
  as_smoothed = trials_of(samples, folds.predictions_with(smoothing))
  verdict = judge(held_out, as_smoothed, folds.whole_table(smoothing))
  Outcome { smoothing, held_out, verdict }
}

fn trials_of(samples: [Pair], predictions: [Color]) -> List<Trial> {
  List.filled_by(samples.size, at => Trial { pair: samples[at], corrected: predictions[at] })
}

// What a pair is judged by doesn't depend on its own answer, or on any other in its group.
// Where every pair agrees there's no fit, and no smoothing.
pub proof fn own_answer_has_no_say(samples: [Pair], changed: [Pair], at: Size) {
  require holdout.differ_only_in_answers(samples, changed, at)

  claim if match_cameras(samples) returns honest and match_cameras(changed) returns misled {
    if honest.smoothing is not none and misled.smoothing is not none {
      honest.held_out[at].corrected == misled.held_out[at].corrected
    }
  }

  holdout.prediction_is_blind(samples, changed, at)
}

// Makes the checks, in the order that decides which fault is reported. Each list of held-out pairs
// has to pass by itself, and an empty list passes every check.
fn first_fault(held_out: [[Trial]], fitted: [Trial] = [], as_smoothed: [Trial] = []) -> Fault? {
  if held_out.any(trials => worsens_skin(trials)) { return :worsens_held_out_skin }
  if worsens_skin(fitted) { return :worsens_fitted_skin }
  if worsens_skin(as_smoothed) { return :smoothing_worsens_skin }
  if held_out.any(trials => worsens_whole(trials)) { return :worsens_whole }
  if held_out.any(trials => leaves_far_off(trials)) { return :far_off }
  none
}

// The held-out pairs were corrected by their folds' tables. The one that's written is fitted to
// every pair, so it's tried on the skin too. It also has its own smoothing, with which the pairs in
// `as_smoothed` were held out again.
fn judge(held_out: [Trial], as_smoothed: [Trial], take lookup: Table) -> Verdict {
  claim result == due_verdict(old lookup, held_out.map(trial => trial.pair), held_out, as_smoothed)

  found = first_fault([held_out], retried(held_out, lookup), as_smoothed)
  if found is some(fault) { :rejected(fault) } else { :accepted(lookup) }
}

// Adds the dropped pairs, as the table corrects them. It wasn't fitted to them, but may have been
// to others of their groups. So they aren't truly held out, and are only ever used to reject it.
pub spec fn with_dropped(held_out: [Trial], dropped: [Trial], lookup: Table) -> [Trial] {
  held_out
    + dropped.map(trial => Trial { pair: trial.pair, corrected: lookup.look_up(trial.pair.from()) })
}

// Judges `refit`, which was made without the pairs that were dropped after the first match. Its own
// checks can't be the last word. They leave out the pairs that it's likeliest to hurt, and every
// answer had a say in which those were. So the first match's held-out pairs have to pass too.
pub fn judge_refit(refit: Outcome, first_held_out: [Trial], dropped: [Trial]) -> Verdict {
  claim result
    == if refit.verdict is :accepted(lookup) and refit.smoothing is not none {
      counted = with_dropped(refit.held_out, dropped, lookup)
      if raises_skin_error(first_held_out) or raises_skin_error(counted) {
        :rejected_with_suspects(:worsens_held_out_skin)
      } else if raises_mean_error(first_held_out) or raises_mean_error(counted) {
        :rejected_with_suspects(:worsens_whole)
      } else if is_far_off(first_held_out) or is_far_off(counted) {
        :rejected_with_suspects(:far_off)
      } else {
        refit.verdict
      }
    } else {
      refit.verdict
    }

  :accepted(lookup) = refit.verdict else return refit.verdict
  if refit.smoothing is none { return refit.verdict }  // The identity worsens nothing.
  counted = refit.held_out + retried(dropped, lookup)
  found = first_fault([first_held_out, counted])
  if found is some(fault) { :rejected_with_suspects(fault) } else { refit.verdict }
}

// Returns the same pairs, as this table corrects them.
fn retried(trials: [Trial], lookup: Table) -> List<Trial> {
  trials.map(trial => Trial { ..trial, corrected: lookup.look_up(trial.pair.from()) })
}

fn worsens_skin(trials: [Trial]) -> Bool {
  claim result == raises_skin_error(trials)

  var before = 0, after = 0
  for at, trial in trials {
    invariant before == skin_error_before(trials[..at]) and after == skin_error_after(trials[..at])

    if trial.pair.is_skin {
      before += trial.error_before()
      after += trial.error_after()
    }
  }

  after > before
}

// Small clean shoots show this much of a rise in the mean by chance.
const chance_rise: color.Difference = 1000

fn worsens_whole(trials: [Trial]) -> Bool {
  claim result == raises_mean_error(trials)

  rise = trials.sum(trial => trial.error_after()) - trials.sum(trial => trial.error_before())
  rise > chance_rise * trials.size
}

const max_mean_error: color.Difference = 15_000

fn leaves_far_off(trials: [Trial]) -> Bool {
  claim result == is_far_off(trials)

  trials.sum(trial => trial.error_after()) > max_mean_error * trials.size
}

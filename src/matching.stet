// Makes a table from the pairs, and decides whether it may be used.
import ./color { Color, FullScale }
import ./groups
import ./holdout { Folds }
import ./lut { Table }
import ./pairs { Pair }
import ./warp { Smoothing }

// A pair, and what a table made of its source color.
pub data Trial { pair: Pair, corrected: Color }

pub fn Trial.error_before(self) -> color.Difference { color.difference(@pair.from, @pair.to) }
pub fn Trial.error_after(self) -> color.Difference { color.difference(@corrected, @pair.to) }

pub type Verdict =
  | accepted(Table)
  | worsens_held_out_skin
  | worsens_fitted_skin
  | smoothing_worsens_skin
  | worsens_whole
  | far_off
  | worsens_skin_with_suspects
  | worsens_whole_with_suspects
  | far_off_with_suspects

pub data Outcome {
  smoothing: Smoothing?,  // This is none if the cameras already agree.
  held_out: List<Trial>,
  verdict: Verdict,
}

// With only one group of source colors, holding it out would leave nothing to fit.
pub data TooFewColors {}

// The values were read as deeper than 8 bits, and none of them is.
pub data WrongDepth {}

spec fn skin_error_before(trials: [Trial]) -> Int {
  trials.sum(trial => if trial.pair.is_skin {
    color.difference(trial.pair.from, trial.pair.to)
  } else {
    0
  })
}

spec fn skin_error_after(trials: [Trial]) -> Int {
  trials.sum(trial => if trial.pair.is_skin {
    color.difference(trial.corrected, trial.pair.to)
  } else {
    0
  })
}

pub spec fn raises_skin_error(trials: [Trial]) -> Bool {
  skin_error_after(trials) > skin_error_before(trials)
}

spec fn total_error_before(trials: [Trial]) -> Int {
  trials.sum(trial => color.difference(trial.pair.from, trial.pair.to))
}

spec fn total_error_after(trials: [Trial]) -> Int {
  trials.sum(trial => color.difference(trial.corrected, trial.pair.to))
}

// The mean color difference of all the trials rises by more than 1 delta E.
pub spec fn raises_mean_error(trials: [Trial]) -> Bool {
  total_error_after(trials) - total_error_before(trials) > 1000 * trials.size
}

// Once they're corrected, the trials' mean color difference is above 15 delta E.
pub spec fn is_far_off(trials: [Trial]) -> Bool { total_error_after(trials) > 15_000 * trials.size }

// The table leaves the skin samples further from their answers, in all, than they began.
pub spec fn hurts_skin(lookup: Table, samples: [Pair]) -> Bool {
  samples.sum(pair => if pair.is_skin {
    color.difference(lookup.look_up(pair.from), pair.to)
  } else {
    0
  }) > samples.sum(pair => if pair.is_skin { color.difference(pair.from, pair.to) } else { 0 })
}

pub fn match_cameras(samples: [Pair], full_scale: FullScale) -> Outcome {
  spec all_agree = every pair in samples { pair.from == pair.to }
  spec is_too_shallow = full_scale > 255 and pairs.differ_in_8_bits(samples)
  claim (fails WrongDepth {}) == is_too_shallow
  claim fails
    == (is_too_shallow
      or (not all_agree and every group in holdout.groups_of(samples) { group == 0 }))

  // So colors that are all close to each other are too few, and two that are over twenty steps
  // apart are enough.
  claim if not all_agree and every pair in samples {
    every other in samples { groups.are_close(pair.from, other.from) }
  } {
    fails
  }

  claim if fails TooFewColors {} {
    every pair in samples {
      every other in samples { groups.are_within(20, pair.from, other.from) }
    }
  }

  claim if succeeds { (result.smoothing is none) == all_agree }
  claim if all_agree {
    succeeds and result.verdict is :accepted(lookup) and lut.is_identity(lookup)
  }

  // No pair is left out of the check on skin.
  claim if succeeds {
    result.held_out.size == samples.size
      and every at, trial in result.held_out { trial.pair == samples[at] }
  }

  claim if succeeds {
    (result.verdict is :worsens_held_out_skin) == raises_skin_error(result.held_out)
  }

  // Each pair is judged by its own fold's table.
  claim if succeeds and not all_agree {
    if Folds(samples) returns folds and folds.table_predictions() returns predictions {
      every at, trial in result.held_out { trial.corrected == predictions[at] }
    }
  }

  // A correction that passes that check is rejected if it hurts the skin that it was fitted to, if
  // its smoothing hurts held-out skin, or if it worsens the held-out pairs as a whole or leaves
  // them far off. Otherwise it's accepted.
  claim if succeeds
      and result.smoothing is some(smoothing)
      and not raises_skin_error(result.held_out) {
    if Folds(samples) returns folds
        and folds.whole_table(smoothing) returns fitted
        and folds.predictions_with(smoothing) returns predictions {
      result.verdict
        == if hurts_skin(fitted, samples) {
          :worsens_fitted_skin
        } else if raises_skin_error(trials_of(samples, predictions)) {
          :smoothing_worsens_skin
        } else if raises_mean_error(result.held_out) {
          :worsens_whole
        } else if is_far_off(result.held_out) {
          :far_off
        } else {
          :accepted(fitted)
        }
    }
  }

  // However it was made, a table that's accepted doesn't hurt the skin samples.
  claim if succeeds and result.verdict is :accepted(lookup) { not hurts_skin(lookup, samples) }

  // Nor does its smoothing hurt them when they're held out.
  claim if succeeds and result.verdict is :accepted(_) and result.smoothing is some(smoothing) {
    if Folds(samples) returns folds and folds.predictions_with(smoothing) returns predictions {
      not raises_skin_error(trials_of(samples, predictions))
    }
  }

  // Nor does it leave the held-out pairs as a whole worse by more than 1 delta E.
  claim if succeeds and result.verdict is :accepted(_) { not raises_mean_error(result.held_out) }

  // Nor does a table that's fitted leave them far off.
  claim if succeeds and result.verdict is :accepted(_) and not all_agree {
    not is_far_off(result.held_out)
  }

  if samples.all(pair => pair.from == pair.to) {
    held_out = samples.map(pair => Trial { pair, corrected: pair.from })
    identity = Table.identity()
    prove every pair in samples { identity.look_up(pair.from) == pair.from } by {
      lut.identity_changes_nothing(identity, pair.from)
    }

    return Outcome { smoothing: none, held_out, verdict: :accepted(identity) }
  }

  if full_scale > 255 and samples.all(pair => pair.fits_in_8_bits()) { fail WrongDepth {} }
  if holdout.groups_of(samples).all(group => group == 0) { fail TooFewColors {} }
  folds = Folds(samples)
  smoothing = folds.best_smoothing()
  held_out = trials_of(samples, folds.table_predictions())
  prove held_out.map(trial => trial.pair) == samples
  as_smoothed = trials_of(samples, folds.predictions_with(smoothing))
  verdict = judge(held_out, as_smoothed, folds.whole_table(smoothing))
  Outcome { smoothing, held_out, verdict }
}

fn trials_of(samples: [Pair], predictions: [Color]) -> List<Trial> {
  List.filled_by(samples.size, at => Trial { pair: samples[at], corrected: predictions[at] })
}

// What a pair is judged by doesn't depend on its own answer, or on any other in its group.
// Where every pair agrees there's no fit, and no smoothing.
pub proof fn own_answer_has_no_say(
  samples: [Pair],
  changed: [Pair],
  at: Size,
  full_scale: FullScale,
) {
  require holdout.differ_only_in_answers(samples, changed, at)

  claim if match_cameras(samples, full_scale) returns honest
      and match_cameras(changed, full_scale) returns misled {
    if honest.smoothing is not none and misled.smoothing is not none {
      honest.held_out[at].corrected == misled.held_out[at].corrected
    }
  }

  holdout.prediction_is_blind(samples, changed, at)
}

// The held-out pairs were corrected by their folds' tables. The one that's written is fitted to
// every pair, so it's tried on the skin too. It also has its own smoothing, with which the pairs in
// `as_smoothed` were held out again.
fn judge(held_out: [Trial], as_smoothed: [Trial], take lookup: Table) -> Verdict {
  claim result
    == if raises_skin_error(held_out) {
      :worsens_held_out_skin
    } else if hurts_skin(old lookup, held_out.map(trial => trial.pair)) {
      :worsens_fitted_skin
    } else if raises_skin_error(as_smoothed) {
      :smoothing_worsens_skin
    } else if raises_mean_error(held_out) {
      :worsens_whole
    } else if is_far_off(held_out) {
      :far_off
    } else {
      :accepted(old lookup)
    }

  if worsens_skin(held_out) { return :worsens_held_out_skin }
  if worsens_skin(retried(held_out, lookup)) { return :worsens_fitted_skin }
  if worsens_skin(as_smoothed) { return :smoothing_worsens_skin }
  if worsens_whole(held_out) { return :worsens_whole }
  if leaves_far_off(held_out) { return :far_off }
  :accepted(lookup)
}

// The table never saw the pairs that were dropped, so they're held out too.
pub spec fn with_dropped(held_out: [Trial], dropped: [Trial], lookup: Table) -> [Trial] {
  held_out
    + dropped.map(trial => Trial { pair: trial.pair, corrected: lookup.look_up(trial.pair.from) })
}

// Judges `refit`, which was made without the pairs that were dropped after the first match. Its own
// checks can't be the last word. They leave out the pairs that it's likeliest to hurt, and every
// answer had a say in which those were. So the first match's held-out pairs have to pass too.
pub fn judge_refit(refit: Outcome, first_held_out: [Trial], dropped: [Trial]) -> Verdict {
  claim result
    == if refit.verdict is :accepted(lookup) and refit.smoothing is not none {
      held_out = with_dropped(refit.held_out, dropped, lookup)
      if raises_skin_error(first_held_out) or raises_skin_error(held_out) {
        :worsens_skin_with_suspects
      } else if raises_mean_error(first_held_out) or raises_mean_error(held_out) {
        :worsens_whole_with_suspects
      } else if is_far_off(first_held_out) or is_far_off(held_out) {
        :far_off_with_suspects
      } else {
        refit.verdict
      }
    } else {
      refit.verdict
    }

  :accepted(lookup) = refit.verdict else return refit.verdict
  if refit.smoothing is none { return refit.verdict }  // The identity worsens nothing.
  held_out = refit.held_out + retried(dropped, lookup)
  if worsens_skin(first_held_out) or worsens_skin(held_out) { return :worsens_skin_with_suspects }
  if worsens_whole(first_held_out) or worsens_whole(held_out) {
    return :worsens_whole_with_suspects
  }

  if leaves_far_off(first_held_out) or leaves_far_off(held_out) { return :far_off_with_suspects }
  refit.verdict
}

// Returns the same pairs, as this table corrects them.
fn retried(trials: [Trial], lookup: Table) -> List<Trial> {
  trials.map(trial => Trial { ..trial, corrected: lookup.look_up(trial.pair.from) })
}

fn worsens_skin(trials: [Trial]) -> Bool {
  claim result == raises_skin_error(trials)

  var before = 0, after = 0
  for at, trial in trials {
    invariant before == skin_error_before(trials[..at]) and after == skin_error_after(trials[..at])

    if trial.pair.is_skin {
      before += trial.error_before()
      after += trial.error_after()
    }
  }

  after > before
}

// Small clean shoots show this much of a rise in the mean by chance.
const chance_rise: color.Difference = 1000

fn worsens_whole(trials: [Trial]) -> Bool {
  claim result == raises_mean_error(trials)

  rise = trials.sum(trial => trial.error_after()) - trials.sum(trial => trial.error_before())
  rise > chance_rise * trials.size
}

const max_mean_error: color.Difference = 15_000

fn leaves_far_off(trials: [Trial]) -> Bool {
  claim result == is_far_off(trials)

  trials.sum(trial => trial.error_after()) > max_mean_error * trials.size
}

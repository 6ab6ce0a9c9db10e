// Makes a table from the pairs, and decides whether it may be used.
import ./color { Color }
import ./holdout
import ./lut { Table }
import ./pairs { Pair }
import ./warp { Smoothing }

// A pair, and what a table made of its source color.
pub data Trial { pair: Pair, corrected: Color }

pub fn Trial.error_before(self) -> color.Difference { color.difference(@pair.from, @pair.to) }
pub fn Trial.error_after(self) -> color.Difference { color.difference(@corrected, @pair.to) }

pub type Verdict = accepted(Table) | worsens_held_out_skin | worsens_fitted_skin

pub data Outcome {
  smoothing: Smoothing?,  // This is none if the cameras already agree.
  held_out: List<Trial>,
  verdict: Verdict,
}

// With only one source color, holding it out would leave nothing to fit.
pub data TooFewColors {}

spec fn skin_error_before(trials: [Trial]) -> Int {
  trials.sum(trial => if trial.pair.is_skin {
    color.difference(trial.pair.from, trial.pair.to)
  } else {
    0
  })
}

spec fn skin_error_after(trials: [Trial]) -> Int {
  trials.sum(trial => if trial.pair.is_skin {
    color.difference(trial.corrected, trial.pair.to)
  } else {
    0
  })
}

pub fn match_cameras(samples: [Pair]) -> Outcome {
  claim if every pair in samples { pair.from == pair.to } {
    succeeds and result.verdict is :accepted(lookup) and lut.is_identity(lookup)
  }

  // No pair is left out of the check on skin.
  claim if succeeds {
    result.held_out.size == samples.size
      and every at, trial in result.held_out { trial.pair == samples[at] }
  }

  claim if succeeds {
    (result.verdict is :worsens_held_out_skin)
      == (skin_error_after(result.held_out) > skin_error_before(result.held_out))
  }

  // Each pair is judged by its own fold's table.
  claim if succeeds and result.smoothing is not none {
    if holdout.Folds(samples) returns folds and folds.table_predictions() returns predictions {
      every at, trial in result.held_out { trial.corrected == predictions[at] }
    }
  }

  if samples.all(pair => pair.from == pair.to) {
    held_out = samples.map(pair => Trial { pair, corrected: pair.from })
    return Outcome { smoothing: none, held_out, verdict: :accepted(Table.identity()) }
  }

  if samples.all(pair => pair.from == samples[0].from) { fail TooFewColors {} }
  folds = holdout.Folds(samples)
  smoothing = folds.best_smoothing()
  predictions = folds.table_predictions()
  held_out =
    List.filled_by(samples.size, at => Trial { pair: samples[at], corrected: predictions[at] })
  verdict = judge(held_out, folds.fit_all(smoothing, :for_table).bake())
  Outcome { smoothing, held_out, verdict }
}

// What a pair is judged by doesn't depend on its own answer, or on that of a pair with the same
// source color. Where every pair agrees there's no fit, and no smoothing.
pub proof fn own_answer_has_no_say(samples: [Pair], changed: [Pair], at: Size) {
  require at < samples.size, holdout.differ_only_in_answers(samples, changed, samples[at].from)

  claim if match_cameras(samples) returns honest and match_cameras(changed) returns misled {
    if honest.smoothing is not none and misled.smoothing is not none {
      honest.held_out[at].corrected == misled.held_out[at].corrected
    }
  }

  holdout.prediction_is_blind(samples, changed, at)
}

// The held-out pairs were corrected by their folds' tables. The one that's written is fitted to
// every pair, so it's tried on the skin too.
fn judge(held_out: [Trial], take lookup: Table) -> Verdict {
  if worsens_skin(held_out) { return :worsens_held_out_skin }
  fitted = held_out.map(trial => Trial { ..trial, corrected: lookup.look_up(trial.pair.from) })
  if worsens_skin(fitted) { return :worsens_fitted_skin }
  :accepted(lookup)
}

fn worsens_skin(trials: [Trial]) -> Bool {
  claim result == (skin_error_after(trials) > skin_error_before(trials))

  skin = trials.filter(trial => trial.pair.is_skin)
  skin.sum(trial => trial.error_after()) > skin.sum(trial => trial.error_before())
}

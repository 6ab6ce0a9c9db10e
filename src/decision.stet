// Decides which table a run may write: that of all the pairs, or of those that aren't suspects.
import ./lut
import ./matching { Outcome, Trial, Verdict }
import ./pairs { Pair }
import ./suspects

pub type Decision {
  pub readonly outcome: Outcome,        // The match of all the pairs.
  pub readonly refit: Outcome? = none,  // The match of the rest, if any pairs were dropped.
  pub readonly verdict: Verdict,
  found: List<Trial>? = none,  // The suspects, if they've been looked for.
}
  claim if @found is some(doubted) { doubted == suspects.find(@outcome) }

pub fn decide(samples: [Pair], drops_suspects: Bool) -> Decision {
  // The summary and the suspects are always those of all the pairs.
  claim if succeeds {
    matching.match_cameras(samples) returns first and identical(result.outcome, first)
  }

  // Without the option, or without suspects, so is the verdict.
  claim if matching.match_cameras(samples) returns first
      and (not drops_suspects or suspects.find(first).is_empty()) {
    succeeds and result.refit is none and result.verdict == first.verdict
  }

  // Otherwise the rest are matched, once.
  claim if drops_suspects
      and matching.match_cameras(samples) returns first
      and suspects.find(first) returns doubted
      and not doubted.is_empty() {
    if matching.match_cameras(suspects.drop(samples, doubted)) returns refit {
      succeeds
        and identical(result.refit, some(refit))
        and result.verdict == matching.judge_refit(refit, first.held_out, doubted)
    } else {
      fails
    }
  }

  // So a table is always the one that the rest would get by themselves.
  claim if drops_suspects and succeeds and result.verdict is :accepted(_) {
    doubted = suspects.find(result.outcome)
    if doubted.is_empty() {
      result.verdict == matching.match_cameras(samples).verdict
    } else {
      result.verdict == matching.match_cameras(suspects.drop(samples, doubted)).verdict
    }
  }

  // Whatever is dropped, a table that changes anything never comes with a summary in which the
  // held-out skin gets worse, or the pairs as a whole do by more than 1 delta E.
  claim if succeeds and result.verdict is :accepted(lookup) and not lut.is_identity(lookup) {
    not matching.raises_skin_error(result.outcome.held_out)
      and not matching.raises_mean_error(result.outcome.held_out)
  }

  // Nor are its held-out pairs still off by more than 15 on average, in either match.
  claim if succeeds and result.verdict is :accepted(lookup) and not lut.is_identity(lookup) {
    not matching.is_far_off(result.outcome.held_out)
      and not (result.refit is some(refit) and matching.is_far_off(refit.held_out))
  }

  // No verdict is given on 8-bit values that were read as deeper, before or after dropping any.
  claim if succeeds and pairs.are_read_deep(samples) {
    not pairs.differ_in_8_bits(samples)
      and (result.refit is none
        or not pairs.differ_in_8_bits(suspects.drop(samples, result.suspects())))
  }

  outcome = matching.match_cameras(samples)
  if not drops_suspects { return Decision { verdict: outcome.verdict, outcome } }
  found = suspects.find(outcome)
  if found.is_empty() { return Decision { verdict: outcome.verdict, outcome, found } }

  rest = suspects.drop(samples, found)
  prove if pairs.are_read_deep(samples) { pairs.are_read_deep(rest) }
  refit = matching.match_cameras(rest)
  Decision { verdict: matching.judge_refit(refit, outcome.held_out, found), outcome, refit, found }
}

// A run that doesn't drop them finds them only now, while its previews are being written.
pub fn Decision.suspects(self) -> List<Trial> {
  claim result == suspects.find(@outcome)

  @found else suspects.find(@outcome)
}

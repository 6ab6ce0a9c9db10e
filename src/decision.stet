// Decides which table a run may write: that of all the pairs, or of those that aren't suspects.
import ./matching { Outcome, Trial, Verdict }
import ./pairs { Pair }
import ./suspects

pub type Decision {
  pub readonly outcome: Outcome,        // The match of all the pairs.
  pub readonly refit: Outcome? = none,  // The match of the rest, if any pairs were dropped.
  pub readonly verdict: Verdict,
  found: List<Trial>? = none,  // The suspects, if they've been looked for.
}

pub fn decide(samples: [Pair], drops_suspects: Bool) -> Decision {
  outcome = matching.match_cameras(samples)
  if not drops_suspects { return Decision { verdict: outcome.verdict, outcome } }
  found = suspects.find(outcome)
  if found.is_empty() { return Decision { verdict: outcome.verdict, outcome, found } }

  refit = matching.match_cameras(suspects.drop(samples, found))
  Decision { verdict: matching.judge_refit(refit, outcome.held_out, found), outcome, refit, found }
}

// A run that doesn't drop them finds them only now, while its previews are being written.
pub fn Decision.suspects(self) -> List<Trial> { @found else suspects.find(@outcome) }

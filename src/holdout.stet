// Cross-validation: each pair is held out once, and predicted by a fit to the other folds.
//
// This file deals the pairs into folds, and fits some of those. Its parts use that to choose a
// smoothing and to make the tables.
part blind, fold_tables, shortlist, smoothing

import parallel
import ./color { Color, Level, white }
import ./groups
import ./lut { Table }
import ./pairs { Pair }
import ./warp { Digest, Draft, Precision, Smoothing, Warp }

const max_folds = 5

type FoldNumber = Int where 0 <= it < max_folds

// Deals the groups into folds. A group stays together, or one pair would give the others away.
fn deal(samples: [Pair]) -> List<FoldNumber> {
  claim result.size == samples.size
  claim if groups.of_pairs(samples) returns grouped {
    every at, group in grouped {
      every other, same in grouped {
        if same == group { result[other] == result[at] }
      }
    }
  }

  groups.of_pairs(samples).map(group => group % max_folds)
}

// With fewer pairs than this, the true fits are as quick as their drafts.
pub const min_pairs_to_draft = 450

// The pairs, dealt into folds. None of the folds is empty.
pub type Folds {
  samples: [Pair],
  dealt: List<FoldNumber>,  // Each pair's fold.
  folds: List<Frozen<Fold>>,
  is_drafted: Bool,
}

// All of this is made from the fold's own pairs. It has no digest if the shoot is small.
type Fold { pairs: List<Pair>, probes: Probes, digest: Digest? }

pub fn Folds.new(samples: [Pair], min_to_draft: Size = min_pairs_to_draft) -> Folds {
  dealt = deal(samples)
  is_drafted = samples.size >= min_to_draft
  folds = parallel.filled_by(
    (dealt.max() else -1) + 1,
    number => Frozen.of(Fold.of(pairs_in(number, samples, dealt), is_drafted)),
  )
  Folds { samples, dealt, folds, is_drafted }
}

fn pairs_in(number: Int, samples: [Pair], dealt: [FoldNumber]) -> List<Pair> {
  require dealt.size == samples.size

  claim result == members_of(number, samples, dealt)

  var members = List<Pair>()
  for at, pair in samples {
    if dealt[at] == number { members.push(pair) }
  }

  members
}

fn Fold.of(take pairs: List<Pair>, is_drafted: Bool) -> Fold {
  digest = if is_drafted { some(Digest.of(pairs)) } else { none }
  Fold { probes: probes_of(pairs), digest, pairs }
}

pub fn Folds.fit_all(self, smoothing: Smoothing, precision: Precision) -> Warp {
  digest = digest_of(@folds) else return warp.fit(@samples, smoothing)
  warp.fit_with(@samples, smoothing, digest, precision)
}

fn without(folds: [Frozen<Fold>], number: Int) -> List<Frozen<Fold>> {
  folds[..number] + folds[number + 1..]
}

fn fit(folds: [Frozen<Fold>], smoothing: Smoothing) -> Warp {
  training = folds.flat_map(fold => copy fold.pairs)
  digest = digest_of(folds) else return warp.fit(training, smoothing)
  warp.fit_with(training, smoothing, digest, :for_scores)
}

// Without a digest, this is the true fit.
fn draft(folds: [Frozen<Fold>], smoothing: Smoothing, doubt: F64) -> Draft {
  digest = digest_of(folds) else return Draft { warp: fit(folds, smoothing), doubt: 0.0 }
  warp.draft(digest, smoothing, doubt)
}

fn digest_of(folds: [Frozen<Fold>]) -> Digest? {
  Digest.join(folds.filter_map(fold => fold.digest))
}

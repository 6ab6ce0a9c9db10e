// Finds the pairs that the others disagree with, such as swapped rows, typos and glare.
import csv
import ./color { Difference }
import ./holdout
import ./matching { Outcome, Trial }
import ./pairs { Pair }
import ./report

// A suspect's miss is both plain to see and far above the usual one.
const visible_miss = 3000
const times_the_median = 4

// Returns the suspects, worst first, each with the color that the trusted pairs predict for it.
pub fn find(outcome: Outcome) -> List<Trial> {
  limit = miss_limit(outcome.held_out.map(trial => trial.error_after()))
  var trusted = List<Pair>(), doubted = List<Pair>()
  for trial in outcome.held_out {
    if trial.error_after() > limit { doubted.push(trial.pair) } else { trusted.push(trial.pair) }
  }

  if doubted.is_empty() { return [] }

  // A bad pair also spoils the predictions of its good neighbors. A fit without either clears them.
  // It needs its own smoothing, since bad pairs push that up.
  folds = holdout.Folds(trusted)
  expected =
    folds.fit_all(folds.best_smoothing(), :for_scores).apply(doubted.map(pair => pair.from()))
  List
    .filled_by(doubted.size, at => Trial { pair: doubted[at], corrected: expected[at] })
    .filter(trial => trial.error_after() > limit)
    .sorted_by(trial => -trial.error_after())
}

// Returns the other pairs, in order. A line won't do to tell them apart, since a chart's patches
// share one.
pub fn drop(samples: [Pair], suspects: [Trial]) -> List<Pair> {
  claim result == samples.filter(pair => not suspects.any(suspect => suspect.pair == pair))

  dropped = Set.of(suspects.map(suspect => suspect.pair))
  samples.filter(pair => not dropped.has(pair))
}

fn miss_limit(misses: [Difference]) -> Int {
  require misses.size > 0

  max(visible_miss, times_the_median * misses.sorted()[misses.size / 2])
}

// Colors are written at the depth of the photographer's own file.
pub fn csv_text(suspects: [Trial]) -> Text {
  var writer = csv.Writer.for_people(',', line_ending: :lf)
  writer.write_row([
    "line", "name", "delta_e", "to_r", "to_g", "to_b", "expected_r", "expected_g", "expected_b",
  ])
  for suspect in suspects {
    writer.write_cell("{suspect.pair.line}")
    writer.write_cell(suspect.pair.name)
    writer.write_cell(report.delta_e(suspect.error_after()))
    for value in suspect.pair.to_values { writer.write_cell("{value}") }
    for level in suspect.corrected {
      writer.write_cell("{color.value_of(level, suspect.pair.full_scale)}")
    }

    writer.end_row()
  }

  writer.take_text()
}

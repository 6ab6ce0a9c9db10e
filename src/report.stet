// What the photographer is told about a match.
import printf
import ./matching { Fault, Outcome, Trial }
import ./survey { LeftOut }

pub fn left_out_line(pair: LeftOut) -> Text {
  line = "Left out line {pair.line} \"{pair.name}\": {pair.flaw.name} in {pair.photo}."
  printf.replace_control_chars(line) + "\n"
}

pub fn refusal(problem: matching.Problem, bits: Int) -> Text {
  match problem {
    :wrong_depth => "--bits is {bits}, but the pairs to fit have no value above 255"
    :too_few_colors => "the pairs need two different colors, so that one can be held out: some "
      + "source color must be more than ten 8-bit steps from the darkest (of skin, if any is marked)"
  }
}

// `outcome` is the match of all the pairs, and `refit` that of the rest, if any were dropped.
pub fn summary(
  outcome: Outcome,
  refit: read Outcome?,
  suspect_count: Size,
  suspects_name: Str,
  old_preview_count: Size,
) -> Text {
  claim result.ends_with(old_previews_line(old_preview_count))

  var text = figures(outcome)
  text.add(suspects_line(suspect_count, suspects_name))
  if refit is some(rest) {
    text.add("Fitted again without suspects: {first_line(rest)}")
  }

  text.add(old_previews_line(old_preview_count))
  text
}

fn figures(outcome: Outcome) -> Text {
  skin = outcome.held_out.filter(trial => trial.pair.is_skin)
  var text = first_line(outcome)
  if outcome.smoothing is none { return text }

  text.add("Mean color difference (delta E) of held-out pairs, before and after:\n")
  text.add(error_line("all ", outcome.held_out))
  if skin.is_empty() {
    text.add("Warning: no pair is marked as skin, so skin tones weren't checked.\n")
  } else {
    text.add(error_line("skin", skin))
  }

  text
}

fn first_line(outcome: Outcome) -> Text {
  skin_count = outcome.held_out.count(trial => trial.pair.is_skin)
  counts = "{outcome.held_out.size.with_noun("pair", "pairs")}, {skin_count} of skin."
  smoothing = outcome.smoothing else return "{counts} The cameras already agree.\n"
  "{counts} Smoothing {smoothing.without_exponent()}.\n"
}

fn error_line(label: Str, trials: [Trial]) -> Text {
  require trials.size > 0

  before = delta_e(trials.sum(trial => trial.error_before()) / trials.size)
  after = delta_e(trials.sum(trial => trial.error_after()) / trials.size)
  "  {label} {before.pad_start(6)} -> {after}\n"
}

pub fn delta_e(thousandths: Int) -> Text { (F64(thousandths) / 1000.0).to_fixed(2) }

fn suspects_line(count: Size, file_name: Str) -> Text {
  if count == 0 { return "No suspect pairs.\n" }
  "{count.with_noun("suspect pair", "suspect pairs")}: see {file_name}.\n"
}

pub fn old_previews_line(count: Size) -> Text {
  if count == 0 { return "" }
  verb = if count == 1 { "wasn't" } else { "weren't" }
  "Warning: {count.with_noun("preview")} in the folder {verb} made by this run.\n"
}

pub fn rejection(fault: Fault, when: Str = "") -> Text {
  advice = if fault is :far_off {
    ". Check that the pairs, and any chart's corners, match up"
  } else {
    ""
  }

  "rejected: {describe(fault)}{when}, so no table was written{advice}"
}

pub fn rejection_with_suspects(fault: Fault) -> Text {
  rejection(fault, " when the suspects are counted")
}

table describe(fault: Fault) -> Str {
  :worsens_held_out_skin  => "the correction worsens the held-out skin samples"
  :worsens_fitted_skin    => "the correction worsens the skin samples that it was fitted to"
  :smoothing_worsens_skin => "the correction worsens the held-out skin samples at the chosen smoothing"
  :worsens_whole          => "the correction worsens the held-out samples as a whole"
  :far_off                => "the held-out samples are still far off"
}

// What the photographer is told about a match.
import printf
import ./matching { Fault, Outcome, Trial }
import ./survey { LeftOut }

pub fn left_out_line(pair: LeftOut) -> Text {
  line = "Left out line {pair.line} \"{pair.name}\": {pair.flaw.name} in {pair.photo}."
  printf.replace_control_chars(line) + "\n"
}

pub fn summary(outcome: Outcome) -> Text {
  skin = outcome.held_out.filter(trial => trial.pair.is_skin)
  var text = first_line(outcome)
  if outcome.smoothing is none { return text }

  text.add("Mean color difference (delta E) of held-out pairs, before and after:\n")
  text.add(error_line("all ", outcome.held_out))
  if skin.is_empty() {
    text.add("Warning: no pair is marked as skin, so skin tones weren't checked.\n")
  } else {
    text.add(error_line("skin", skin))
  }

  text
}

fn first_line(outcome: Outcome) -> Text {
  skin_count = outcome.held_out.count(trial => trial.pair.is_skin)
  counts = "{outcome.held_out.size.with_noun("pair", "pairs")}, {skin_count} of skin."
  smoothing = outcome.smoothing else return "{counts} The cameras already agree.\n"
  "{counts} Smoothing {smoothing.without_exponent()}.\n"
}

fn error_line(label: Str, trials: [Trial]) -> Text {
  require trials.size > 0

  before = delta_e(trials.sum(trial => trial.error_before()) / trials.size)
  after = delta_e(trials.sum(trial => trial.error_after()) / trials.size)
  "  {label} {before.pad_start(6)} -> {after}\n"
}

pub fn delta_e(thousandths: Int) -> Text { (F64(thousandths) / 1000.0).to_fixed(2) }

pub fn suspects_line(count: Size, file_name: Str) -> Text {
  if count == 0 { return "No suspect pairs.\n" }
  "{count.with_noun("suspect pair", "suspect pairs")}: see {file_name}.\n"
}

pub fn refit_line(refit: Outcome) -> Text { "Fitted again without suspects: {first_line(refit)}" }

pub fn old_previews_line(count: Size) -> Text {
  if count == 0 { return "" }
  verb = if count == 1 { "wasn't" } else { "weren't" }
  "Warning: {count.with_noun("preview")} in the folder {verb} made by this run.\n"
}

pub fn rejection(fault: Fault, when: Str = "") -> Text {
  advice = if fault is :far_off {
    ". Check that the pairs, and any chart's corners, match up"
  } else {
    ""
  }

  "rejected: {describe(fault)}{when}, so no table was written{advice}"
}

pub fn rejection_with_suspects(fault: Fault) -> Text {
  rejection(fault, " when the suspects are counted")
}

table describe(fault: Fault) -> Str {
  :worsens_held_out_skin  => "the correction worsens the held-out skin samples"
  :worsens_fitted_skin    => "the correction worsens the skin samples that it was fitted to"
  :smoothing_worsens_skin => "the correction worsens the held-out skin samples at the chosen smoothing"
  :worsens_whole          => "the correction worsens the held-out samples as a whole"
  :far_off                => "the held-out samples are still far off"
}

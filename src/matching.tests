import random
import /test/cameras { Drawn, pair_of, rgb }

// A gray patch that was 10 steps too bright, and is now off by `miss`.
fn trial(miss: u8, is_skin: Bool, is_important: Bool = false) -> Trial {
  Trial {
    pair: pair_of(rgb(110, 110, 110), rgb(100, 100, 100), is_skin, is_important),
    corrected: rgb(100 + miss, 100 + miss, 100 + miss),
  }
}

test "skin is judged overall, a tie isn't worse, and other pairs can't make up for it" {
  expect worsens_skin([trial(11, true)])
  expect not worsens_skin([trial(10, true)])
  expect not worsens_skin([trial(15, true), trial(0, true)])
  expect worsens_skin([trial(25, true), trial(0, true, is_important: true)])
  expect worsens_skin([trial(11, true), trial(0, false), trial(0, false)])
  expect not worsens_skin([trial(90, false)])
}

test "a finished table that hurts skin is refused, even if its folds' tables helped" {
  brighter = Table.of(Table.identity().entries.map(entry => color.shifted(entry, [0.1; 3])))
  expect judge([trial(0, true)], [trial(0, true)], brighter) is :rejected(:worsens_fitted_skin)
}

// A pair that agreed on black, and is now this color.
fn spoiled_black(corrected: Color) -> Trial { Trial { pair: pair_of([0; 3], [0; 3]), corrected } }

test "a mean rise of exactly 1 is allowed, and the least bit more isn't" {
  var trials = List.filled(100, spoiled_black([0; 3]))
  trials[0] = spoiled_black(rgb(255, 255, 255))
  expect trials[0].error_after() == 100_000
  expect not worsens_whole(trials)

  trials[1] = spoiled_black([1; 3])
  expect trials[1].error_after() == 1
  expect worsens_whole(trials)
}

test "every pair counts once in the whole, whatever its marks" {
  expect worsens_whole([trial(25, false), trial(5, true, is_important: true)])
  expect not worsens_whole([trial(20, true, is_important: true), trial(0, false)])
}

test "each check on skin comes before the one on the whole" {
  brighter = Table.of(Table.identity().entries.map(entry => color.shifted(entry, [0.1; 3])))
  wrecked = [trial(0, true), trial(90, false)]
  expect judge(wrecked, wrecked, brighter) is :rejected(:worsens_fitted_skin)
  expect judge(wrecked, [trial(11, true)], Table.identity()) is :rejected(:smoothing_worsens_skin)
  expect judge(wrecked, wrecked, Table.identity()) is :rejected(:worsens_whole)
}

test "a mean of exactly 15 is allowed, and the least bit more isn't" {
  var trials =
    List.filled(3, spoiled_black(rgb(255, 255, 255))) + List.filled(17, spoiled_black([0; 3]))
  expect not leaves_far_off(trials)

  trials[19] = spoiled_black([1; 3])
  expect leaves_far_off(trials)
}

// White that should be black, and is now this gray.
fn dimmed_white(gray: u8) -> Trial {
  Trial { pair: pair_of(rgb(255, 255, 255), [0; 3]), corrected: rgb(gray, gray, gray) }
}

test "pairs that improve may still be far off, which is the last check" {
  expect judge([dimmed_white(30)], [], Table.identity()) is :accepted(_)
  expect judge([dimmed_white(60)], [], Table.identity()) is :rejected(:far_off)
  expect judge([trial(90, false)], [], Table.identity()) is :rejected(:worsens_whole)
}

// Its table adds 25 steps to every channel.
fn brightening(take held_out: List<Trial>) -> Outcome {
  brighter = Table.of(Table.identity().entries.map(entry => color.shifted(entry, [0.1; 3])))
  Outcome { smoothing: 1.0, held_out, verdict: :accepted(brighter) }
}

test "a refit is rejected if the first match worsened the held-out pairs, skin first" {
  refit = brightening([trial(0, true)])
  expect judge_refit(refit, [trial(10, true)], []) == refit.verdict
  expect judge_refit(refit, [trial(11, true)], [])
    is :rejected_with_suspects(:worsens_held_out_skin)
  expect judge_refit(refit, [trial(90, false)], []) is :rejected_with_suspects(:worsens_whole)
  expect judge_refit(refit, [trial(90, true)], [])
    is :rejected_with_suspects(:worsens_held_out_skin)
}

test "a dropped pair is tried by the refit's own table, and the rest can make up for it" {
  helped = trial(0, true)
  few = brightening([helped])
  expect judge_refit(few, [helped], [helped]) is :rejected_with_suspects(:worsens_held_out_skin)
  expect judge_refit(few, [helped], [trial(0, false)]) is :rejected_with_suspects(:worsens_whole)
  expect judge_refit(brightening(List.filled(3, helped)), [helped], [helped]) is :accepted(_)
}

test "a refit is far off if either match is, with the suspects counted, unless the mean rises" {
  (near, far) = (dimmed_white(0), dimmed_white(60))
  expect judge_refit(brightening([near]), [far], []) is :rejected_with_suspects(:far_off)
  expect judge_refit(brightening([near]), [near], [near]) is :rejected_with_suspects(:far_off)
  expect judge_refit(brightening(List.filled(6, near)), [near], [near]) is :accepted(_)
  expect judge_refit(brightening([]), [far], [trial(0, false)])
    is :rejected_with_suspects(:worsens_whole)
}

test "a refit's own rejection stands, and so does the identity" {
  wrecked = [trial(90, true)]
  rejected = Outcome { ..brightening([]), verdict: :rejected(:worsens_whole) }
  expect judge_refit(rejected, wrecked, wrecked) is :rejected(:worsens_whole)
  agreeing = match_cameras([pair_of([0; 3], [0; 3])])
  expect judge_refit(agreeing, wrecked, wrecked) == :accepted(Table.identity())
}

test "an ordinary shoot is accepted, and its skin gets much closer" {
  outcome = match_cameras(cameras.shoot(40, 0.5))
  :accepted(lookup) = outcome.verdict else panic("it was rejected")
  var rng = random.new(5)
  for _ in 0..50 {
    face = cameras.skin_color(edit rng)
    wanted = cameras.reference(face)
    expect color.difference(lookup.look_up(face), wanted) * 3 < color.difference(face, wanted)
  }
}

test "a correction that helps the rest at the cost of skin is rejected" {
  samples = cameras.shoot(40, 0.0)
    .map(pair => if pair.is_skin { Pair { ..pair, to_values: pair.from_values } } else { pair })
  expect match_cameras(samples).verdict is :rejected(:worsens_held_out_skin)
}

test "pairs that agree give the identity, however few they are" (
  first: Drawn,
  others: List<Drawn>,
) {
  samples =
    cameras.pairs_of([first] + others).map(pair => Pair { ..pair, to_values: pair.from_values })
  expect match_cameras(samples).verdict == :accepted(Table.identity())
}

test "one source color isn't enough, and two are" {
  dress = pair_of(rgb(240, 240, 240), rgb(244, 240, 232))
  suit = pair_of(rgb(30, 30, 30), rgb(34, 30, 22))
  expect match_cameras([dress, dress]) fails :too_few_colors
  expect match_cameras([dress, suit]).verdict is :accepted(_)
}

test "any pairs give a verdict, and an accepted table's grays rise" (drawn: List<Drawn>) {
  samples = cameras.pairs_of(drawn.first_items(10))
  outcome = match_cameras(samples) catch _ {
    expect groups.of_pairs(samples).all(group => group == 0)
    return
  }

  if outcome.verdict is :accepted(lookup) {
    ramp = List.filled_by(256, step => lookup.look_up(rgb(u8(step), u8(step), u8(step))))
    for channel in 0..3 { expect ramp.map(gray => gray[channel]).is_sorted() }
  }
}

test "a pair's own answer has no say in its prediction, even through the smoothing" {
  var samples = cameras.shoot(12, 0.5)
  at = each(0, 5, 11)
  samples.push(Pair { ..samples[at], is_skin: not samples[at].is_skin })
  honest = match_cameras(samples)

  samples[at].to_values = [0; 3]
  samples[12].to_values = [0; 3]
  misled = match_cameras(samples)
  expect misled.smoothing != honest.smoothing
  for held in [at, 12] {
    expect misled.held_out[held].corrected == honest.held_out[held].corrected
  }
}

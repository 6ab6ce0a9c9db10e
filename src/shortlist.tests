import /test/cameras

type Candidate = Int where 0 <= it < 13
type DoubtChoice = Int where 0 <= it < 3

test "drafts bound the true error" (
  spread: cameras.Spread,
  relation: cameras.Relation,
  candidate: Candidate,
  choice: DoubtChoice,
  seed: Int,
) {
  set_time_limit(120s)
  samples = cameras.odd_shoot(60, spread, relation, seed)
  folds = Folds(samples, min_to_draft: 0)
  smoothing = candidates[candidate]
  found = folds.estimate(
    [(smoothing, [first_doubt, 0.001, least_doubt][choice])],
    Allowance.of(samples),
  )[0]
  expect (F64(plain_error(plain_folds(samples), smoothing)) - found.error).abs() <= found.margin
}

test "on an ordinary shoot, drafts alone decide, unless two smoothings nearly tie" {
  set_time_limit(120s)
  (seed, left) = each((2, 1), (1, 2))  // The second shoot's best two are 0.14% apart.
  folds = Folds(cameras.shoot(min_pairs_to_draft, 1.0, seed))
  expect folds.is_drafted and folds.shortlist().size == left
}

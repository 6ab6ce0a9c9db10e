import /test/cameras { pair_of, rgb, with_answer }

fn suspect_lines(samples: [Pair]) -> List<Int> {
  find(matching.match_cameras(samples)).map(suspect => Int(suspect.pair.line))
}

test "a clean shoot has no suspects" {
  expect suspect_lines(cameras.shoot(60, 1.0, seed: each(1, 2))) == []
}

test "swapped rows and a typo are listed, worst first" {
  var samples = cameras.shoot(60, 1.0)
  (samples[9].to_values, samples[10].to_values) = (samples[10].to_values, samples[9].to_values)
  samples[20] = with_answer(samples[20], color.shifted(samples[20].to(), [0.0, 0.15, 0.0]))
  suspects = find(matching.match_cameras(samples))
  expect suspects.map(suspect => Int(suspect.pair.line)).sorted() == [11, 12, 22]
  expect suspects.map(suspect => -suspect.error_after()).is_sorted()
}

test "a good pair isn't blamed for a bad neighbor" {
  var samples = cameras.shoot(40, 0.5)
  (bad, good) = (rgb(10, 240, 240), rgb(21, 238, 236))  // They're just too far apart to be a group.
  samples.push(pair_of(bad, rgb(150, 200, 200), line: 100))
  samples.push(pair_of(good, cameras.reference(good), line: 101))
  outcome = matching.match_cameras(samples)
  expect outcome.held_out[41].error_after()
    > miss_limit(outcome.held_out.map(trial => trial.error_after()))
  expect find(outcome).map(suspect => Int(suspect.pair.line)) == [100]
}

test "only a suspect is dropped, though others share its line, name or source color" {
  var samples = cameras.shoot(40, 0.5).map(pair => Pair { ..pair, line: 2, name: "card" })
  clean = copy samples
  samples.insert(7, with_answer(samples[21], color.shifted(samples[21].to(), [0.2; 3])))
  expect drop(samples, find(matching.match_cameras(samples))) == clean
  expect drop(samples, []) == samples
}

test "the limit is four times the median, and at least 3" {
  expect miss_limit([0, 0, 90_000]) == 3000
  expect miss_limit([90_000, 10, 1000]) == 4000
}

test "the list is at the input's depth, and a name can't run as a formula" {
  pair = Pair {
    from_values: [0; 3],
    to_values: [1023; 3],
    full_scale: 1023,
    name: "=veil",
    line: 7,
  }

  expect csv.rows(csv_text([Trial { pair, corrected: [0; 3] }]), ',')[1]
    == ["7", "'=veil", "100.00", "1023", "1023", "1023", "0", "0", "0"]
}

test "every value of every depth is listed as it was given, in each channel" {
  set_time_limit(120s)
  full_scale = color.FullScale((1 << each(8..=16)) - 1)
  given = List.filled_by(full_scale + 1, value => {
    "{value},{full_scale - value},{(value + 100) % (full_scale + 1)}"
  })

  for shoot in given.chunks(20_000) {
    file = "to_r,to_g,to_b,from_r,from_g,from_b\n" + shoot.map(cells => "{cells},1,2,3\n").join("")
    trials = pairs.parse(file, full_scale).map(pair => Trial { pair, corrected: pair.from() })
    rows = csv.rows(csv_text(trials), ',')[1..]
    expect rows.size == shoot.size
    for at, row in rows { expect row[3..6].join(",") == shoot[at] }
  }
}

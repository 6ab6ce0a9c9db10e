fn middle_of(values: [Int], maximum: FullScale = 255) -> Middle {
  var tally = Tally(maximum)
  for value in values { tally.add(value) }
  tally.middle()
}

test "a quarter, rounded down, is dropped from each end" {
  expect middle_of([7]) == Middle { lowest: 7, highest: 7, count: 1, total: 7 }
  expect middle_of([255, 9, 0, 3, 5, 3, 3, 200, 8])
    == Middle { lowest: 3, highest: 9, count: 5, total: 28 }
}

test "counting keeps the values that sorting does" (first: u16, rest: List<u16>) {
  maximum = each(1, 5, 255, 65_535)
  values = ([first] + rest).map(value => Int(value) % (maximum + 1))
  kept = values.sorted()[values.size / 4..values.size - values.size / 4]
  expect middle_of(values, maximum)
    == Middle { lowest: kept[0], highest: kept[kept.size - 1], count: kept.size, total: kept.sum() }
}

test "a mean is rounded once, after it's scaled, and halves go up" {
  expect middle_of([63], 126).scaled_mean(126, 255) == 128
  expect middle_of([0, 1]).scaled_mean(255, 255) == 1
  expect middle_of([0, 0, 1]).scaled_mean(255, 255) == 0
  expect middle_of([0, 0, 1]).scaled_mean(255, 65_535) == 86
}

test "the mean of a vast patch doesn't overflow" {
  count = 1 << 50
  middle = Middle { lowest: 65_534, highest: 65_534, count, total: i128(count) * 65_534 }
  expect middle.scaled_mean(65_535, 65_535) == 65_534
}

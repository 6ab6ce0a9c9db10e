fn points_of(places: [(Pixels, Pixels)]) -> List<Point> { places.map(((x, y)) => Point { x, y }) }

test "a chart has from 2 to 26 columns and rows" {
  expect parse("6x4") == Chart { columns: 6, rows: 4 }
  expect parse("2X26") == Chart { columns: 2, rows: 26 }
  expect parse(each("1x4", "6x1", "27x4", "6x27", "6", "6x", "x4", "6x4x2", "6 4", "-6x4")) is none
}

test "rows are lettered, and columns are numbered" {
  expect Chart { columns: 3, rows: 2 }.labels() == ["A1", "A2", "A3", "B1", "B2", "B3"]
  expect Chart { columns: 26, rows: 26 }.labels().last() == "Z26"
}

test "a half rounds up, whichever way up the chart is" {
  chart = Chart { columns: 3, rows: 2 }
  upright = points_of([(0, 1), (3, 1), (5, 0), (2, 5), (5, 5), (7, 4)])
  expect chart.centers(points_of([(0, 1), (5, 0), (7, 4), (2, 5)])) == upright
  expect chart.centers(points_of([(7, 4), (2, 5), (0, 1), (5, 0)])) == upright.reversed()
}

test "each center is the pixel nearest to where it lies" (chart: Chart, corners: [Point; 4]) {
  centers = chart.centers(corners)
  last_row = centers[centers.size - chart.columns..]
  expect [centers[0], centers[chart.columns - 1], last_row[chart.columns - 1], last_row[0]]
    == corners

  for at, center in centers {
    across = F64(at % chart.columns) / F64(chart.columns - 1)
    down = F64(at / chart.columns) / F64(chart.rows - 1)
    weights = [
      (1.0 - across) * (1.0 - down),
      across * (1.0 - down),
      across * down,
      (1.0 - across) * down,
    ]
    var x = 0.0, y = 0.0
    for k, corner in corners {
      x += weights[k] * F64(corner.x)
      y += weights[k] * F64(corner.y)
    }

    // Any place that isn't a half is at least 1/1,250 from one.
    expect F64(center.x) == (x + 0.5001).floor() and F64(center.y) == (y + 0.5001).floor()
  }
}

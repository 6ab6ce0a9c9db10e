import /test/cameras { pair_of, rgb }

fn pixel_at(chart: Picture, x: Int, y: Int) -> List<u8> {
  at = 3 * (y * chart.width + x)
  copy chart.bytes[at..at + 3]
}

test "a swatch shows the source, the correction and the reference, above the two ramps" {
  redder = Table.of(Table.identity().entries.map(entry => color.shifted(entry, [0.2, 0.0, 0.0])))
  chart = draw([pair_of(rgb(10, 20, 30), rgb(70, 80, 90))], redder)
  expect (chart.width, chart.height) == (224, 272)
  expect [0, 16, 80, 207].map(x => pixel_at(chart, x, 16))
    == [[48, 48, 48], [10, 20, 30], [61, 20, 30], [70, 80, 90]]
  expect pixel_at(chart, 16, 160) == [0, 0, 0] and pixel_at(chart, 16, 208) == [51, 0, 0]
  expect pixel_at(chart, 207, 255) == [255, 255, 255]
}

test "every pair has a swatch, however many there are" {
  count = each(2, 4, 5, 9000)
  chart = draw(List.filled(count, pair_of(rgb(9, 0, 0), rgb(0, 0, 7))), Table.identity())
  var corners = 0
  for at in 3 * chart.width..chart.bytes.size by 3 {
    is_top_left =
      chart.bytes[at - 3] == background and chart.bytes[at - 3 * chart.width] == background
    if is_top_left and chart.bytes[at] == 9 { corners += 1 }
  }

  expect corners == count
}

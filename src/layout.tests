// The names a and ./a are one file.
fn two_photos() -> Map<Text, File> {
  header = photo.parse_header("P6 12 10 255\n")
  Map.of_pairs([
    ("a", File { identity: (1, 1), header }),
    ("./a", File { identity: (1, 1), header }),
    ("b", File { identity: (1, 2), header }),
  ])
}

fn refusal(rows: [Text]) -> Text? {
  text = "name,from_photo,from_at,to_photo,to_at,size,chart\n" + rows.join("\n")
  (listed, files) = (places.parse(text), two_photos())
  check(listed, files) catch problem { return problem.message() }
  none
}

test "a patch has to be wholly inside each photo" {
  expect refusal(["veil,a,1 1,b,10 8,3,"]) is none
  expect refusal(["veil,a,0 1,b,10 8,3,"])
    == "line 2: the patch of \"veil\" isn't wholly inside a, which is 12 by 10 pixels"
  expect refusal(["veil,a,1 1,b,1 1,3,", "card,a,4 4 8 4 8 8 4 8,b,4 4 8 4 8 9 4 8,3,2x2"])
    == "line 3: the patch of \"card B2\" isn't wholly inside b, which is 12 by 10 pixels"
}

test "two pairs may touch, and not share a corner" {
  expect refusal(["veil,a,1 1,b,1 1,3,", "lace,a,4 1,b,3 4,3,"]) is none
  expect refusal(["veil,a,1 1,b,1 1,3,", "lace,b,3 3,a,8 8,3,"])
    == "line 3: \"lace\" shares pixels with an earlier pair, \"veil\" (row 2)"
}

test "a chart's patches are different pairs, and a pair's own two aren't" {
  expect refusal(["card,a,1 1 3 1 3 5 1 5,b,1 1 5 1 5 5 1 5,3,2x2"])
    == "line 2: \"card A2\" shares pixels with an earlier pair, \"card A1\" (row 2)"
  expect refusal(["veil,a,1 1,./a,1 1,3,"]) is none
}

table Name | text: Str | file: Int {
  first    | "a"       | 1
  alias    | "./a"     | 1
  second   | "b"       | 2
}

type Near = Int where 1 <= it <= 8
data Spot { name: Name, x: Near, y: Near }

// The plain version marks each pair's pixels, and looks for one that's marked already.
test "the first pair to reuse a pixel is the one that's refused" (spots: List<([Spot; 2], Bool)>) {
  var rows = List<Text>(), used = Set<(Int, Int, Int)>(), first_reuse: Int? = none
  for at, (ends, is_wide) in spots {
    radius = if is_wide { 1 } else { 0 }
    cells = ends.map(spot => "{spot.name.text},{spot.x} {spot.y}")
    rows.push(",{cells.join(",")},{2 * radius + 1},")

    var pixels = Set<(Int, Int, Int)>()
    for spot in ends {
      for x in spot.x - radius..=spot.x + radius {
        for y in spot.y - radius..=spot.y + radius { pixels.add((spot.name.file, x, y)) }
      }
    }

    if first_reuse is none and used.has_any(pixels) { first_reuse = at + 2 }
    used.add_all(pixels)
  }

  expect refusal(rows).map(message => copy message.cut(':').0)
    == first_reuse.map(line => "line {line}")
}

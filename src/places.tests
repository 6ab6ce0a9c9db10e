const header = "from_photo,from_at,to_photo,to_at"

fn refusal(text: Str) -> Text {
  _ = parse(text) catch problem { return problem.message() }
  "accepted"
}

fn patch_in(photo: Str, x: Pixels, y: Pixels, radius: Pixels) -> Patch {
  Patch { photo, square: Square { x, y, radius } }
}

test "a spot has a center in each photo, and one size" {
  text = "name,{header},size,skin,important\n\ncheek,a1.ppm,2210 1480,b1.ppm,1975 1302,31,yes,yes\n"
  expect parse(text) == [
    Place {
      from: patch_in("a1.ppm", 2210, 1480, 15),
      to: patch_in("b1.ppm", 1975, 1302, 15),
      is_skin: true,
      is_important: true,
      name: "cheek",
      line: 3,
    },
  ]
}

test "a patch's side is 11 unless it's given, in a spreadsheet's export too" {
  text = each(
    "{header}\na b.ppm,5 6,c.ppm,7 8\n",
    "\u{feff}Size;To_At; From_Photo;from_at;to_photo\r\n ;7  8; a b.ppm ; 5 6 ;c.ppm\r\n",
  )

  expect parse(text)
    == [Place { from: patch_in("a b.ppm", 5, 6, 5), to: patch_in("c.ppm", 7, 8, 5), line: 2 }]
}

test "a center has to be two whole numbers that a photo could hold" {
  cell =
    each("", "5", "5 5 5", "5 5 x", "5 x", "5 -1", "5 1.5", "5 2147483648", "5 {"9".repeat(30)}")
  expect refusal("{header}\na,5 5,b,5 5\na,5 5,b,{cell}\n")
    == "line 3: to_at must be 2 whole numbers, for 1 center (x y) in the photo"
}

test "a size has to be odd" {
  cell = each("0", "10", "-3", "3.0", "3 3", "big", "9223372036854775807")
  expect refusal("{header},size\na,5 5,b,5 5,{cell}\n")
    == "line 2: size must be an odd number of pixels that fits in the photos"
}

test "other mistakes in the places say what's wrong" {
  expect refusal("from_r,from_g,from_b,to_r,to_g,to_b\n") == "the header has no column from_photo"
  expect refusal("{header},skn\n") == "the header has an unknown column, \"skn\""
  expect refusal("{header}\na,5 5,{each(" ", "b\u{0}")},5 5\n")
    == "line 2: to_photo must be a file's name"
  expect refusal("{header},skin\na,5 5,b,5 5,A1\n") == "line 2: skin must be yes, no or empty"
  expect refusal("{header}\na,5 5,b\n").contains("line 2")
}

test "two stray quotes don't turn the rows between them into a name, or a photo's" {
  text = each(
    "name,{header}\n\"veil,a,5 5,b,5 5\nsash 2\",a,25 5,b,25 5\n",
    "{header}\n\"a,5 5,b,5 5\na\",25 5,b,25 5\n",
  )

  expect refusal(text) == "line 2: the name runs on through other rows, so check its quotes"
}

const chart_header = "name,{header},size,chart,skin,important"

fn with_chart(name: Str, grid: Str, skin: Str, important: Str = "") -> Text {
  "{chart_header}\n{name},a,1 1 7 1 7 4 1 4,b,9 8 3 8 3 2 9 2,3,{grid},{skin},{important}\n"
}

test "a chart's pairs come row by row, and all have its line" {
  places = parse(with_chart("card", "3x2", "A1 b3", "A2"))
  expect places.map(place => place.name)
    == ["card A1", "card A2", "card A3", "card B1", "card B2", "card B3"]
  expect places.map(place => place.is_skin) == [true, false, false, false, false, true]
  expect places[1] == Place {
    from: patch_in("a", 4, 1, 1),
    to: patch_in("b", 6, 8, 1),
    is_important: true,
    name: "card A2",
    line: 2,
  }

  expect parse(with_chart(" ", "3x2", ""))[3].name == "B1"
}

test "a chart's mark is for every patch, though X1 is a patch" {
  (cell, count) = each(("yes", 52), ("X", 52), ("1", 52), ("no", 0), ("", 0), ("X1", 1))
  expect parse(with_chart("", "2x26", cell)).count(place => place.is_skin) == count
}

test "a listed patch has to be in the chart" {
  word = each("C1", "A4", "A0", "A01", "A", "1A", "yes")
  expect refusal(with_chart("card", "3x2", "", "B3 {word}"))
    == "line 2: important must be a mark, or a list of patches from A1 to B3, and \"{word}\" isn't one"
}

test "a chart has four centers, and a spot has one" {
  expect refusal("{header},chart\na,1 1,b,1 1,2x2\n")
    == "line 2: from_at must be 8 whole numbers, for 4 centers (x y) in the photo"
  expect refusal(with_chart("card", "", "")).starts_with("line 2: from_at must be 2 whole numbers")
  expect refusal(with_chart("card", "27x2", "")).starts_with("line 2: chart must be")
}

test "each patch of a chart counts toward the limit, which is checked after the cells" {
  full = "{header},chart\n" + "a,1 1 7 1 7 4 1 4,b,1 1 7 1 7 4 1 4,25x25\n".repeat(32)
  spot = "a,5 5,b,5 5,\n"
  expect parse(full).size == 20_000
  expect parse(full + spot) fails :too_many_pairs
  expect refusal(full + spot.repeat(3) + "a,5,b,5 5,\n").starts_with("line 37: from_at")
}

test "a damaged file of places is read or refused, without a panic" (position: u8, new_byte: u8?) {
  var bytes = (with_chart("card", "3x2", "A1 B3") + "cheek,a,9 9,b,9 9,,,yes,\n").into_bytes()
  at = Int(position) % bytes.size
  if new_byte is some(byte) { bytes[at] = byte } else { bytes.truncate(at) }
  expect refusal(bytes.utf8_lossy()) != ""
}

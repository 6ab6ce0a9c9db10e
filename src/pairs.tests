const header = "from_r,from_g,from_b,to_r,to_g,to_b"

fn refusal(text: Str) -> Text {
  _ = parse(text, 255) catch problem { return problem.message() }
  "accepted"
}

test "columns are found by name, and each pair knows its line" {
  text = "important,to_r,to_g,to_b,name,from_r,from_g,from_b,skin\n"
    + "yes,4,5,6,dress,1,2,3,\n\n,0,0,255,\"cheek, left\",255,0,0,yes\n"
  read = parse(text, 255)
  expect read == [
    Pair {
      from_values: [1, 2, 3],
      to_values: [4, 5, 6],
      full_scale: 255,
      is_important: true,
      name: "dress",
      line: 2,
    },
    Pair {
      from_values: [255, 0, 0],
      to_values: [0, 0, 255],
      full_scale: 255,
      is_skin: true,
      name: "cheek, left",
      line: 4,
    },
  ]

  expect read.map(pair => pair.from()) == [[256, 512, 768], [65_280, 0, 0]]
  expect read.map(pair => pair.to()) == [[1024, 1280, 1536], [0, 0, 65_280]]
}

test "a spreadsheet's export is read" {
  text = "\u{feff}From_R; From_G;From_B;To_R;To_G;To_B;Skin\r\n0; 1023;0;0;0;0; TRUE\r\n"
  read = parse(text, 1023)
  expect read == [
    Pair { from_values: [0, 1023, 0], to_values: [0; 3], full_scale: 1023, is_skin: true, line: 2 },
  ]

  expect read[0].from() == [0, 65_280, 0] and read[0].to() == [0; 3]
}

test "skin and importance each count four times" {
  plain = Pair { from_values: [0; 3], to_values: [0; 3], full_scale: 255 }
  expect plain.weight() == 1
  expect Pair { ..plain, is_skin: true }.weight() == 4
  expect Pair { ..plain, is_important: true }.weight() == 4
  expect Pair { ..plain, is_skin: true, is_important: true }.weight() == 16
}

test "a value has to be a whole number in range" {
  cell = each("256", "-1", "1.5", "", "red", "99999999999999999999")
  expect refusal("{header}\n1,2,3,4,5,6\n1,2,3,4,{cell},6\n")
    == "line 3: to_g must be a whole number from 0 to 255"
}

test "other mistakes say what's wrong" {
  expect refusal("") == "the header has no column from_r"
  expect refusal("{header}\n") == "there are no pairs"
  expect refusal("{header},skn\n1,2,3,4,5,6,yes\n") == "the header has an unknown column, \"skn\""
  expect refusal("{header},skin\n1,2,3,4,5,6,maybe\n") == "line 2: skin must be yes, no or empty"
  expect parse("{header}\n1,2,3\n", 255) fails :bad_csv(_)
}

test "20,000 pairs are read, and one more is refused once every cell has been checked" {
  row = "1,2,3,4,5,6\n"
  full = "{header}\n" + row.repeat(20_000)
  expect parse(full, 255).size == 20_000
  expect parse(full + row, 255) fails :too_many_pairs
  expect refusal(full + row.repeat(3) + "1,2,3,4,5,x\n").starts_with("line 20005: to_b")
}

test "a damaged file is read or refused, without a panic" (position: u8, new_byte: u8?) {
  var bytes = copy "name,{header},skin\n\"a b\",1,2,3,4,5,255,yes\n".bytes
  at = Int(position) % bytes.size
  if new_byte is some(byte) { bytes[at] = byte } else { bytes.truncate(at) }
  expect refusal(bytes.utf8_lossy()) != ""
}

test "two stray quotes don't turn the rows between them into a name" {
  text = "name,{header},skin\n"
    + "dress,9,9,9,8,8,8,\n\"veil,7,7,7,6,6,6,\ncheek,5,4,3,6,4,2,yes\nsash 2\",1,1,1,2,2,2,\n"
  expect refusal(text) == "line 3: the name runs on through other rows, so check its quotes"
}

// A name that's typed by hand, and isn't escaped.
table Typed   | text: Str {
  plain       | "veil"
  quoted      | "\"cheek, left\""
  two_lines   | "\"cheek,\nleft\""
  opens_quote | "\"veil"
  ends_quote  | "sash 2\""
  ditto       | "\""
}

test "every row becomes a pair, or the file is refused" (names: List<Typed>, is_name_last: Bool) {
  separator = each(",", ";", "\t", "|")
  rows = [("name", header)] + names.map(name => (name.text, "1,2,3,4,5,6"))
  var text = ""
  for (name, values) in rows {
    cells = values.replace(",", separator)
    text.add(if is_name_last { "{cells}{separator}{name}\n" } else { "{name}{separator}{cells}\n" })
  }

  read = parse(text, 255) catch _ {
    expect names.is_empty() or names.any(name => name is :opens_quote | :ends_quote | :ditto)
    return
  }

  expect read.size == names.size
}

test "pairs are written as they'd be typed" {
  text = "name,{header},skin,important\n"
    + "+1 EV,1,2,3,4,5,65535,,yes\n\"cheek,\nleft\",65534,0,0,0,0,9,yes,\n,0,0,0,0,0,0,,\n"
  expect csv_text(parse(text, 65_535)) == text
}

// Parts of a name that could confuse a reader, or its guess of the separator.
table Piece  | text: Str {
  word       | "veil"
  quote      | "\""
  comma      | ","
  commas     | ",,,,,,,,"
  semicolons | ";;;;;;;;;;"
  tab        | "\t"
  bar        | "|"
  lf         | "\n"
  cr         | "\r"
  rows       | "a;b\n".repeat(30)
}

data Entry { name: List<Piece>, from: Values, to: Values, is_skin: Bool, is_important: Bool }

test "written pairs are read back, whatever their names" (first: Entry, rest: List<Entry>) {
  samples = ([first] + rest).map(entry => Pair {
    from_values: entry.from,
    to_values: entry.to,
    full_scale: 65_535,
    is_skin: entry.is_skin,
    is_important: entry.is_important,
    name: entry.name.map(piece => piece.text).join("").trim(),
  })

  read = parse(csv_text(samples), 65_535)
  expect read.size == samples.size
  for at, pair in samples {
    name = if pair.name.count(",") < 8 { pair.name } else { pair.name.replace("\n", " ") }
    expect read[at] == Pair { ..pair, name, line: read[at].line }
  }
}

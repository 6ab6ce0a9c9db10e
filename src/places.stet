// Where in the photos each pair is to be measured, and the CSV file that says so.
import csv
import ./chart { Chart, Point }
import ./patch { Pixels, Square }
import ./rows { Problem }

// The photo's name is as the photographer wrote it.
pub data Patch { photo: Text, square: Square }

// A pair that hasn't been measured yet.
pub data Place {
  from: Patch,
  to: Patch,
  is_skin: Bool = false,
  is_important: Bool = false,
  name: Text = "",
  line: Size = 0,
}

const required_columns: List<Text> = ["from_photo", "from_at", "to_photo", "to_at"]
const columns = required_columns + ["name", "size", "chart", "skin", "important"]
const default_size = 11

pub fn parse(text: Str) -> List<Place> {
  rows.read(text, required_columns, columns, (reader, separator) => {
    if read_chart(reader) is some(grid) {
      read_patches(reader, separator, grid)
    } else {
      [read_spot(reader, separator)]
    }
  })
}

pub fn photo_names(places: [Place]) -> Set<Text> {
  claim every place in places { result.has(place.from.photo) and result.has(place.to.photo) }

  var names = Set<Text>()
  for place in places {
    names.add(place.from.photo)
    names.add(place.to.photo)
  }

  names
}

fn read_spot(reader: csv.Reader, separator: csv.Separator) -> Place {
  radius = read_radius(reader)
  from = read_centers(reader, "from_at", 1)[0]
  to = read_centers(reader, "to_at", 1)[0]
  Place {
    from: patch_at(read_photo(reader, "from_photo", separator), from, radius),
    to: patch_at(read_photo(reader, "to_photo", separator), to, radius),
    is_skin: rows.read_mark(reader, "skin"),
    is_important: rows.read_mark(reader, "important"),
    name: rows.read_name(reader, "name", separator),
    line: reader.line,
  }
}

fn read_patches(reader: csv.Reader, separator: csv.Separator, grid: Chart) -> List<Place> {
  radius = read_radius(reader)
  from = grid.centers(read_centers(reader, "from_at", 4))
  to = grid.centers(read_centers(reader, "to_at", 4))
  from_photo = read_photo(reader, "from_photo", separator)
  to_photo = read_photo(reader, "to_photo", separator)
  labels = grid.labels()
  skin = read_marks(reader, "skin", labels)
  important = read_marks(reader, "important", labels)
  name = rows.read_name(reader, "name", separator)
  List.filled_by(labels.size, at => Place {
    from: patch_at(from_photo, from[at], radius),
    to: patch_at(to_photo, to[at], radius),
    is_skin: skin[at],
    is_important: important[at],
    name: if name.is_empty() { labels[at] } else { "{name} {labels[at]}" },
    line: reader.line,
  })
}

fn patch_at(photo: Str, center: Point, radius: Pixels) -> Patch {
  Patch { photo, square: Square { x: center.x, y: center.y, radius } }
}

// A column that's left out is read as empty.
fn read_cell(reader: csv.Reader, column: Str) -> Str { reader.get(column)?.trim() else "" }

fn read_photo(reader: csv.Reader, column: Str, separator: csv.Separator) -> Str {
  name = rows.read_name(reader, column, separator)
  if name.is_empty() or name.has(0) { fail Problem.bad_cell(reader.line, column, "a file's name") }
  name
}

fn pixels_of(word: Str) -> Pixels? { Pixels.of(try word.to_int()) }

fn read_radius(reader: csv.Reader) -> Pixels {
  cell = read_cell(reader, "size")
  if cell.is_empty() { return default_size / 2 }
  if pixels_of(cell) is some(size) and size % 2 == 1 { return size / 2 }
  fail Problem.bad_cell(reader.line, "size", "an odd number of pixels that fits in the photos")
}

fn read_centers(reader: csv.Reader, column: Str, count: Size) -> List<Point> {
  words = read_cell(reader, column).words().list()
  numbers = words.filter_map(word => pixels_of(word))
  if words.size != 2 * count or numbers.size != words.size {
    expected = "{2 * count} whole numbers, for {count.with_noun("center")} (x y) in the photo"
    fail Problem.bad_cell(reader.line, column, expected)
  }

  List.filled_by(count, at => Point { x: numbers[2 * at], y: numbers[2 * at + 1] })
}

fn read_chart(reader: csv.Reader) -> Chart? {
  cell = read_cell(reader, "chart")
  if cell.is_empty() { return none }
  expected = "empty, or columns and rows such as 6x4, each from 2 to 26"
  chart.parse(cell) else fail Problem.bad_cell(reader.line, "chart", expected)
}

// The cell is either a mark for every patch, or a list of the patches that are marked.
fn read_marks(reader: csv.Reader, column: Str, labels: [Text]) -> List<Bool> {
  cell = read_cell(reader, column)
  if rows.mark_of(cell) is some(mark) { return List.filled(labels.size, mark) }
  var marks = List.filled(labels.size, false)
  for word in cell.words() {
    at = labels.find(word.upper_ascii()) else {
      expected = "a mark, or a list of patches from A1 to {labels[labels.size - 1]}"
      fail Problem.bad_cell(reader.line, column, "{expected}, and \"{word}\" isn't one")
    }

    marks[at] = true
  }

  marks
}

// A color chart's grid of patches: what each is called, and where it is in a photo.
import ./patch { Pixels }

pub data Point { x: Pixels, y: Pixels }

type Count = Int where 2 <= it <= 26

pub data Chart { columns: Count, rows: Count }

// Reads "6x4" as six columns and four rows.
pub fn parse(text: Str) -> Chart? {
  lower = text.lower_ascii()
  (columns, some(rows)) = lower.cut('x') else return none
  Chart { columns: try count_of(columns), rows: try count_of(rows) }
}

fn count_of(digits: Str) -> Count? { Count.of(try digits.parse_digits(10)) }

// Returns the patches' labels, row by row: A1, A2 and so on.
pub fn Chart.labels(self) -> List<Text> {
  List.filled_by(@rows * @columns, at => "{Char(u8('A' + at / @columns))}{at % @columns + 1}")
}

// Returns the patches' centers, row by row. The corners are the centers of A1, the end of row A,
// the end of the last row, and its start.
pub fn Chart.centers(self, corners: [Point]) -> List<Point> {
  require corners.size == 4

  (xs, ys) = (corners.map(corner => corner.x), corners.map(corner => corner.y))
  List.filled_by(@rows * @columns, at => {
    (column, row) = (at % @columns, at / @columns)
    Point { x: @interpolate(xs, column, row), y: @interpolate(ys, column, row) }
  })
}

// This is bilinear, and exact until it's rounded, halves up.
fn Chart.interpolate(self, corners: [Pixels], column: Size, row: Size) -> Pixels {
  (across, down) = (@columns - 1, @rows - 1)
  first = corners[0] * (across - column) + corners[1] * column
  last = corners[3] * (across - column) + corners[2] * column
  Pixels((2 * (first * (down - row) + last * row) + across * down) / (2 * across * down))
}

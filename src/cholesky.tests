import random

// Returns a symmetric matrix whose diagonal is large enough to make it positive definite.
fn random_matrix(size: Size, edit rng: random.Rng) -> List<List<F64>> {
  var matrix = List.filled(size, List.filled(size, 0.0))
  for row in 0..size {
    matrix[row][row] = F64(size) + rng.float()
    for column in 0..row {
      matrix[row][column] = 2.0 * rng.float() - 1.0
      matrix[column][row] = matrix[row][column]
    }
  }

  matrix
}

fn strips_of(matrix: [List<F64>]) -> List<Strip> {
  List.filled_by(matrix.size / lanes, strip => List.filled_by((strip + 1) * lanes, at => {
    var column = [0.0; lanes]
    for k in 0..lanes { column[k] = matrix[strip * lanes + k][at] }
    column
  }))
}

test "solutions are recovered from their products, on each side of a block's end" (seed: Int) {
  size = lanes * each(0, 1, 2, 8, 9, 17)
  var rng = random.new(seed)
  matrix = random_matrix(size, edit rng)
  solutions: List<Row> = List.filled_by(size, _ => [rng.float(), -rng.float(), 1.0, 0.0])
  var rows = List.filled(size, [0.0; 4])
  for row in 0..size {
    for column in 0..size {
      for k in 0..4 { rows[row][k] += matrix[row][column] * solutions[column][k] }
    }
  }

  solve(strips_of(matrix), edit rows)
  for row in 0..size {
    for k in 0..3 { expect (rows[row][k] - solutions[row][k]).abs() < 1e-12 }
    expect rows[row][3] == 0.0
  }
}

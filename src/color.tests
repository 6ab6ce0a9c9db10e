test "an 8-bit value is a whole level, and comes back" (value: u8) {
  expect level_of(value, 255) == Int(value) * 256
  expect value_of(level_of(value, 255), 255) == value
}

test "black and white are exact at every depth" (full_scale: FullScale) {
  expect level_of(0, full_scale) == 0 and level_of(full_scale, full_scale) == white
  expect value_of(0, full_scale) == 0 and value_of(white, full_scale) == full_scale
}

test "a shift is rounded, and clipped at black and white" {
  expect shifted([100, 200, 300], [-1.0, 0.25, 7.0]) == [0, 16_520, white]
  expect shifted([100, 200, 300], [0.0, 0.6 / 65_280.0, -0.4 / 65_280.0]) == [100, 201, 300]
}

fn is_near(found: [F64; 3], expected: [F64; 3]) -> Bool {
  every axis in 0..3 { (found[axis] - expected[axis]).abs() < 0.01 }
}

test "CIELAB matches the published values" {
  expect is_near(lab([white, 0, 0]), [53.24, 80.09, 67.20])
  expect is_near(lab([0, white, 0]), [87.73, -86.18, 83.18])
  expect is_near(lab([0, 0, white]), [32.30, 79.19, -107.86])
  expect is_near(lab([128 * 256; 3]), [53.59, 0.0, 0.0])
  expect is_near(lab([10 * 256; 3]), [2.74, 0.0, 0.0])
  expect difference([0; 3], [white; 3]) == 100_000
  expect difference([0, white, 0], [0, 0, white]) / 100 == 2586
}

test "a difference is the same both ways, and zero from a color to itself" (a: Color, b: Color) {
  expect difference(a, b) == difference(b, a)
  expect difference(a, a) == 0
}

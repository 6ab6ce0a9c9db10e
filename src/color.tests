import random

test "an 8-bit value is a whole level, and comes back" (value: u8) {
  expect level_of(value, 255) == Int(value) * 256
  expect value_of(level_of(value, 255), 255) == value
}

test "black and white are exact at every depth" (full_scale: FullScale) {
  expect level_of(0, full_scale) == 0 and level_of(full_scale, full_scale) == white
  expect value_of(0, full_scale) == 0 and value_of(white, full_scale) == full_scale
}

test "a shift is rounded, and clipped at black and white" {
  expect shifted([100, 200, 300], [-1.0, 0.25, 7.0]) == [0, 16_520, white]
  expect shifted([100, 200, 300], [0.0, 0.6 / 65_280.0, -0.4 / 65_280.0]) == [100, 201, 300]
}

fn is_near(found: [F64; 3], expected: [F64; 3]) -> Bool {
  every axis in 0..3 { (found[axis] - expected[axis]).abs() < 0.01 }
}

test "CIELAB matches the published values" {
  expect is_near(lab([white, 0, 0]), [53.24, 80.09, 67.20])
  expect is_near(lab([0, white, 0]), [87.73, -86.18, 83.18])
  expect is_near(lab([0, 0, white]), [32.30, 79.19, -107.86])
  expect is_near(lab([128 * 256; 3]), [53.59, 0.0, 0.0])
  expect is_near(lab([10 * 256; 3]), [2.74, 0.0, 0.0])
  expect difference([0; 3], [white; 3]) == 100_000
  expect difference([0, white, 0], [0, 0, white]) / 100 == 2586
}

test "a difference is the same both ways, and zero from a color to itself" (a: Color, b: Color) {
  expect difference(a, b) == difference(b, a)
  expect difference(a, a) == 0
}

// The plain version, with no table and the library's cube root.
fn plain_lab(color: Color) -> [F64; 3] {
  [red, green, blue] = position(color).map(plain_light) else panic("there are three")
  x = plain_curve((0.4124564 * red + 0.3575761 * green + 0.1804375 * blue) / 0.95047)
  y = plain_curve(0.2126729 * red + 0.7151522 * green + 0.0721750 * blue)
  z = plain_curve((0.0193339 * red + 0.1191920 * green + 0.9503041 * blue) / 1.08883)
  [116.0 * y - 16.0, 500.0 * (x - y), 200.0 * (y - z)]
}

fn plain_light(encoded: F64) -> F64 {
  if encoded <= 0.04045 { encoded / 12.92 } else { ((encoded + 0.055) / 1.055).pow(2.4) }
}

fn plain_curve(ratio: F64) -> F64 {
  if ratio > 216.0 / 24_389.0 { ratio.cbrt() } else { (24_389.0 / 27.0 * ratio + 16.0) / 116.0 }
}

test "CIELAB matches the plain version, at every level" {
  var rng = random.new(1)
  for level in 0..=white {
    input: Color = [Level(rng.below(level + 1)), Level(level), Level(rng.below(white + 1))]
    (found, expected) = (lab(input), plain_lab(input))
    for axis in 0..3 { expect (found[axis] - expected[axis]).abs() < 1e-12 }
  }
}

test "vectors find the same differences" (pairs: List<(Color, Color)>) {
  expect differences(pairs.map(pair => pair.0), pairs.map(pair => pair.1))
    == pairs.map(pair => difference(pair.0, pair.1))
}

// Colors as whole numbers, and how different two of them look.

// White is 255 × 256, so that every 8-bit value and every point of the table's grid is a whole
// level.
pub const white = 65_280

pub type Level = u16 where it <= white

// Red, green and blue, gamma-encoded as in the photographs.
pub type Color = [Level; 3]

// The value that a file uses for white, such as 255.
pub type FullScale = Int where 1 <= it <= 65_535

// Red, green and blue as a file has them. A Color has too few levels to tell 16-bit values apart.
pub type Values = [u16; 3]

// A CIE 1976 color difference (delta E), in thousandths. About 2,300 is just noticeable.
pub type Difference = Int where 0 <= it <= 1_000_000

// Returns the nearest level to a file's value.
pub fn level_of(value: Int, full_scale: FullScale) -> Level {
  require 0 <= value <= full_scale

  Level((value * white + full_scale / 2) / full_scale)
}

pub fn are_in_range(values: Values, full_scale: FullScale) -> Bool {
  values[0] <= full_scale and values[1] <= full_scale and values[2] <= full_scale
}

pub fn of_values(values: Values, full_scale: FullScale) -> Color {
  require are_in_range(values, full_scale)

  [
    level_of(values[0], full_scale),
    level_of(values[1], full_scale),
    level_of(values[2], full_scale),
  ]
}

// Returns the nearest value that a file can hold.
pub fn value_of(level: Level, full_scale: FullScale) -> Int {
  (Int(level) * full_scale + white / 2) / white
}

// Returns where a color is in the cube from 0 to 1.
pub fn position(color: Color) -> [F64; 3] {
  [F64(color[0]) / F64(white), F64(color[1]) / F64(white), F64(color[2]) / F64(white)]
}

// Moves a color by fractions of white. What would leave the cube is clipped, as a camera clips it.
pub fn shifted(color: Color, shift: [F64; 3]) -> Color {
  [
    shifted_level(color[0], shift[0]),
    shifted_level(color[1], shift[1]),
    shifted_level(color[2], shift[2]),
  ]
}

fn shifted_level(level: Level, shift: F64) -> Level {
  require shift.is_finite()

  Level((F64(level) + shift * F64(white)).round().to_int_clamped(0, white))
}

// Reads both colors as sRGB.
pub fn difference(first: Color, second: Color) -> Difference {
  squared = squared_distance(lab(first), lab(second))
  (squared.sqrt() * 1000.0).round().to_int(0, 1_000_000) else panic("no two colors are 1,000 apart")
}

// Returns the `difference` of each two colors, with vectors.
pub simd fn differences(firsts: [Color], seconds: [Color]) -> List<Difference> {
  require firsts.size == seconds.size

  var found = List<Difference>()
  for start in 0..firsts.size by lanes {
    count = min(lanes, firsts.size - start)
    var lights = [[0.0; lanes]; 6], distances = [0.0; lanes]
    for k in 0..count {
      for channel in 0..3 {
        lights[channel][k] = linear_lights[firsts[start + k][channel]]
        lights[3 + channel][k] = linear_lights[seconds[start + k][channel]]
      }
    }

    for k in 0..lanes {
      first = lab_of_light(lights[0][k], lights[1][k], lights[2][k])
      second = lab_of_light(lights[3][k], lights[4][k], lights[5][k])
      distances[k] = (squared_distance(first, second).sqrt() * 1000.0).round()
    }

    for k in 0..count {
      found.push(distances[k].to_int(0, 1_000_000) else panic("no two colors are 1,000 apart"))
    }
  }

  found
}

const lanes = 8

inline fn squared_distance(first: [F64; 3], second: [F64; 3]) -> F64 {
  (lightness, a, b) = (first[0] - second[0], first[1] - second[1], first[2] - second[2])
  lightness * lightness + a * a + b * b
}

// Converts from sRGB to CIELAB, with a D65 white.
fn lab(color: Color) -> [F64; 3] {
  lab_of_light(linear_lights[color[0]], linear_lights[color[1]], linear_lights[color[2]])
}

inline fn lab_of_light(red: F64, green: F64, blue: F64) -> [F64; 3] {
  x = lab_curve((0.4124564 * red + 0.3575761 * green + 0.1804375 * blue) * (1.0 / 0.95047))
  y = lab_curve(0.2126729 * red + 0.7151522 * green + 0.0721750 * blue)
  z = lab_curve((0.0193339 * red + 0.1191920 * green + 0.9503041 * blue) * (1.0 / 1.08883))
  [116.0 * y - 16.0, 500.0 * (x - y), 200.0 * (y - z)]
}

const linear_lights = List.filled_by(white + 1, level => linear_light(F64(level) / F64(white)))

fn linear_light(encoded: F64) -> F64 {
  if encoded <= 0.04045 { encoded / 12.92 } else { ((encoded + 0.055) / 1.055).pow(2.4) }
}

inline fn lab_curve(ratio: F64) -> F64 {
  root = cube_root(ratio)
  if ratio > 216.0 / 24_389.0 { root } else { 24_389.0 / 27.0 / 116.0 * ratio + 16.0 / 116.0 }
}

// This has no branch or division, so that vectors can do it. A third of the exponent guesses the
// root's reciprocal to within 4%, and each of Newton's steps doubles the digits that are right.
inline fn cube_root(value: F64) -> F64 {
  third = value * (1.0 / 3.0)
  var inverse = F64(F32.from_bits(0x54a2_1d2a -% F32(value).bits() / 3))
  for _ in 0..4 {
    inverse *= (inverse * inverse).mul_add(-third * inverse, 4.0 / 3.0)
  }

  value * inverse * inverse
}

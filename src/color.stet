// Colors as whole numbers, and how different two of them look.

// White is 255 × 256, so that every 8-bit value and every point of the table's grid is a whole
// level.
pub const white = 65_280

pub type Level = u16 where it <= white

// Red, green and blue, gamma-encoded as in the photographs.
pub type Color = [Level; 3]

// The value that a file uses for white, such as 255.
pub type FullScale = Int where 1 <= it <= 65_535

// A CIE 1976 color difference (delta E), in thousandths. About 2,300 is just noticeable.
pub type Difference = Int where 0 <= it <= 1_000_000

// Returns the nearest level to a file's value.
pub fn level_of(value: Int, full_scale: FullScale) -> Level {
  require 0 <= value <= full_scale

  Level((value * white + full_scale / 2) / full_scale)
}

// Returns the nearest value that a file can hold.
pub fn value_of(level: Level, full_scale: FullScale) -> Int {
  (Int(level) * full_scale + white / 2) / white
}

// Returns where a color is in the cube from 0 to 1.
pub fn position(color: Color) -> [F64; 3] {
  [F64(color[0]) / F64(white), F64(color[1]) / F64(white), F64(color[2]) / F64(white)]
}

// Moves a color by fractions of white. What would leave the cube is clipped, as a camera clips it.
pub fn shifted(color: Color, shift: [F64; 3]) -> Color {
  [
    shifted_level(color[0], shift[0]),
    shifted_level(color[1], shift[1]),
    shifted_level(color[2], shift[2]),
  ]
}

fn shifted_level(level: Level, shift: F64) -> Level {
  require shift.is_finite()

  Level((F64(level) + shift * F64(white)).round().to_int_clamped(0, white))
}

// Reads both colors as sRGB.
pub fn difference(first: Color, second: Color) -> Difference {
  a = lab(first)
  b = lab(second)
  squared = (a[0] - b[0]).powi(2) + (a[1] - b[1]).powi(2) + (a[2] - b[2]).powi(2)
  (squared.sqrt() * 1000.0).round().to_int(0, 1_000_000) else panic("no two colors are 1,000 apart")
}

// Converts from sRGB to CIELAB, with a D65 white.
fn lab(color: Color) -> [F64; 3] {
  encoded = position(color)
  (red, green, blue) =
    (linear_light(encoded[0]), linear_light(encoded[1]), linear_light(encoded[2]))
  x = lab_curve((0.4124564 * red + 0.3575761 * green + 0.1804375 * blue) / 0.95047)
  y = lab_curve(0.2126729 * red + 0.7151522 * green + 0.0721750 * blue)
  z = lab_curve((0.0193339 * red + 0.1191920 * green + 0.9503041 * blue) / 1.08883)
  [116.0 * y - 16.0, 500.0 * (x - y), 200.0 * (y - z)]
}

fn linear_light(encoded: F64) -> F64 {
  if encoded <= 0.04045 { encoded / 12.92 } else { ((encoded + 0.055) / 1.055).pow(2.4) }
}

fn lab_curve(ratio: F64) -> F64 {
  if ratio > 216.0 / 24_389.0 { ratio.cbrt() } else { (24_389.0 / 27.0 * ratio + 16.0) / 116.0 }
}

// A chart of every pair, in the file's order, as three bars: the source color, the corrected one
// and the reference. The better the match, the harder it is to see where the last two meet. Below
// it is a gray ramp, before and after correction.
import ./color { Color, Level, white }
import ./lut { Table }
import ./pairs { Pair }
import ./png { Extent, Picture }

const background = 48
const preferred_width = 1200

pub fn draw(samples: [Pair], lookup: Table) -> Picture {
  require samples.size > 0

  // Sizes are in units. A swatch is 12 by 8, with a gap of 1 around it.
  columns = (samples.size - 1).isqrt() + 1
  rows = samples.size.ceil_div(columns)
  unit = (preferred_width / (13 * columns + 1)).clamp(1, 16)
  width = Extent((13 * columns + 1) * unit)
  ramp_top = (9 * rows + 1) * unit
  ramp_height = max(3 * unit, 24)
  height = Extent(ramp_top + 2 * ramp_height + unit)
  var chart = Picture { width, height, bytes: List.filled(3 * width * height, u8(background)) }

  for at, pair in samples {
    left = (13 * (at % columns) + 1) * unit
    top = (9 * (at / columns) + 1) * unit
    for bar, shade in [pair.from(), lookup.look_up(pair.from()), pair.to()] {
      fill(edit chart, left + 4 * bar * unit, top, 4 * unit, 8 * unit, shade)
    }
  }

  ramp_width = width - 2 * unit
  for x in 0..ramp_width {
    gray = [Level(x * white / (ramp_width - 1)); 3]
    fill(edit chart, unit + x, ramp_top, 1, ramp_height, gray)
    fill(edit chart, unit + x, ramp_top + ramp_height, 1, ramp_height, lookup.look_up(gray))
  }

  chart
}

fn fill(edit chart: Picture, left: Int, top: Int, width: Int, height: Int, shade: Color) {
  start = 3 * (top * chart.width + left)
  for channel, level in shade {
    value = u8(color.value_of(level, 255))
    for x in 0..width { chart.bytes[start + 3 * x + channel] = value }
  }

  for y in 1..height {
    chart.bytes.copy_items(start, start + 3 * y * chart.width, 3 * width)
  }
}

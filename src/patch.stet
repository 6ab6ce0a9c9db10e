// Measures the color of a square of a photo's pixels.
import ./color { FullScale, Values }
import ./photo { Header }
import ./tally { Tally }

// No photo is larger than this.
pub type Pixels = Int where 0 <= it < 1 << 31

// The pixels that are at most `radius` across and down from a center.
pub data Square { x: Pixels, y: Pixels, radius: Pixels }

pub fn Square.is_inside(self, header: Header) -> Bool {
  @radius <= @x < header.width - @radius and @radius <= @y < header.height - @radius
}

pub type Flaw = clipped | uneven
pub type Reading = good(Values) | bad(Flaw)

// `read` fills a buffer with the photo's bytes from an offset on. The color is scaled so that white
// is `full_scale`.
pub fn measure<E>(
  square: Square,
  header: Header,
  full_scale: FullScale,
  read: fn(Int, edit [u8]) fails E,
) -> Reading {
  require square.is_inside(header)

  // No row is asked for but the square's own, and no more of it than the square's columns.
  claim before photo.read_row(_, left, y, count, _) {
    left == square.x - square.radius
      and left + count - 1 == square.x + square.radius
      and square.y - square.radius <= y <= square.y + square.radius
  }

  maximum = header.full_scale
  var red = Tally(maximum), green = Tally(maximum), blue = Tally(maximum)
  (left, top, side) = (square.x - square.radius, square.y - square.radius, 2 * square.radius + 1)
  for y in top..top + side {
    row = photo.read_row(header, left, y, side, read)
    for x in 0..side {
      red.add(row[3 * x])
      green.add(row[3 * x + 1])
      blue.add(row[3 * x + 2])
    }
  }

  reading_of(red, green, blue, maximum, full_scale)
}

// The middle half of the values reaches an end of the photo's range, so the true color may lie
// beyond it.
spec fn reaches_an_end(values: [Int], maximum: Int) -> Bool {
  dropped = values.size / 4
  tally.has_rank(values, 0, dropped) or tally.has_rank(values, maximum, values.size - 1 - dropped)
}

fn reading_of(
  red: Tally,
  green: Tally,
  blue: Tally,
  maximum: FullScale,
  full_scale: FullScale,
) -> Reading {
  claim (result == :bad(:clipped))
    == (reaches_an_end(red.values, maximum)
      or reaches_an_end(green.values, maximum)
      or reaches_an_end(blue.values, maximum))

  channels = [red.middle(), green.middle(), blue.middle()]
  if channels.any(kept => kept.lowest == 0 or kept.highest == maximum) { return :bad(:clipped) }
  if channels.any(kept => 8 * (kept.highest - kept.lowest) > maximum) { return :bad(:uneven) }
  :good([
    channels[0].scaled_mean(maximum, full_scale),
    channels[1].scaled_mean(maximum, full_scale),
    channels[2].scaled_mean(maximum, full_scale),
  ])
}

// In no channel do specks pull a color outside the range of the other values.
pub proof fn specks_have_no_pull(
  channels: [Tally; 3],
  maximum: FullScale,
  full_scale: FullScale,
  channel: Size,
  low: Size,
  high: Size,
) {
  require channel < 3, channels.all(each => each.values.size > 0)
  require tally.has_few_specks(channels[channel].values, low, high)

  claim if reading_of(channels[0], channels[1], channels[2], maximum, full_scale) returns :good(
    found
  ) {
    tally.scaled(low, maximum, full_scale)
      <= found[channel]
      <= tally.scaled(high, maximum, full_scale)
  }

  tally.specks_have_no_pull(channels[channel], low, high, maximum, full_scale)
}

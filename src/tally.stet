// The values that one channel has in a patch, and the middle half of them.
//
// They're counted, and not listed and sorted, so that a patch of any size takes the same memory.
import ./color { FullScale }

pub type Tally { counts: List<Size> }

// Returns an empty tally for the values from 0 to `maximum`.
pub fn Tally.new(maximum: FullScale) -> Tally { Tally { counts: List.filled(maximum + 1, 0) } }

pub fn Tally.add(edit self, value: Int) { @counts[value] += 1 }

// The values that are kept, once the lowest and the highest quarter have been dropped.
pub data Middle { lowest: Int, highest: Int, count: Int, total: i128 }

pub fn Tally.middle(self) -> Middle {
  size = @counts.sum()

  // In sorted order, the values that are kept are those at `start..end`.
  (start, end) = (size / 4, size - size / 4)
  var middle = Middle { lowest: 0, highest: 0, count: end - start, total: 0 }, below = 0
  for value, count in @counts {
    if count == 0 { continue }
    kept = min(below + count, end) - max(below, start)
    if kept > 0 {
      if below <= start { middle.lowest = value }
      middle.highest = value
      middle.total += i128(kept) * value
    }

    below += count
  }

  middle
}

// Returns the exact mean, scaled from one maximum to another, and then rounded, halves up.
pub fn Middle.scaled_mean(self, from: FullScale, to: FullScale) -> u16 {
  divisor = i128(@count) * from
  u16((2 * @total * to + divisor) / (2 * divisor))
}

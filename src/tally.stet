// The values that one channel has in a patch, and the middle half of them.
//
// They're counted, and not listed and sorted, so that a patch of any size takes the same memory.
import ./color { FullScale }

pub type Tally {
  counts: List<Size>,
  size: Size = 0,
  pub readonly values: ProofOnly<List<Int>> = proof_only([]),
}
  claim @size == @values.size
  claim every value in @values { 0 <= value < @counts.size }
  claim every value, count in @counts { count == @values.count(other => other == value) }

// Returns an empty tally for the values from 0 to `maximum`.
pub fn Tally.new(maximum: FullScale) -> Tally {
  claim result.values == []

  Tally { counts: List.filled(maximum + 1, 0) }
}

pub fn Tally.add(edit self, value: Int) {
  claim @values == old @values + [value]

  @counts[value] += 1
  @size += 1
  @values = proof_only(@values + [value])
}

// The values that are kept, once the lowest and the highest quarter have been dropped.
pub data Middle { lowest: Int, highest: Int, count: Int, total: i128 }

spec fn count_below(values: [Int], bound: Int) -> Int { values.count(value => value < bound) }

// The value would be at this position if the values were sorted.
pub spec fn has_rank(values: [Int], value: Int, position: Int) -> Bool {
  count_below(values, value) <= position < count_below(values, value + 1)
}

proof fn count_below_next(values: [Int], bound: Int) {
  claim count_below(values, bound + 1)
    == count_below(values, bound) + values.count(value => value == bound)
}

pub fn Tally.middle(self) -> Middle {
  require @size > 0

  spec dropped = @values.size / 4
  claim result.count == @values.size - 2 * dropped
  claim has_rank(@values, result.lowest, dropped)
  claim has_rank(@values, result.highest, @values.size - 1 - dropped)
  claim result.lowest * result.count <= result.total <= result.highest * result.count

  // In sorted order, the values that are kept are those at `start..end`.
  (start, end) = (@size / 4, @size - @size / 4)
  var lowest = 0, total: i128 = 0, below = 0
  for value, count in @counts {
    invariant below == count_below(@values, value) and below < end
    invariant if below <= start {
      total == 0
    } else {
      has_rank(@values, lowest, start)
        and lowest < value
        and lowest * (below - start) <= total <= value * (below - start)
    }

    proof count_below_next(@values, value)
    if count == 0 { continue }
    if below <= start { lowest = value }
    kept = min(below + count, end) - max(below, start)
    if kept > 0 { total += i128(kept) * value }
    below += count
    if below >= end {
      return Middle { lowest, highest: value, count: end - start, total }
    }
  }

  panic("the counts add up to the size")
}

// Returns the exact mean, scaled from one maximum to another, and then rounded, halves up.
pub fn Middle.scaled_mean(self, from: FullScale, to: FullScale) -> u16 {
  require @count > 0, @total >= 0

  claim (2 * result - 1) * @count * from <= 2 * @total * to < (2 * result + 1) * @count * from

  divisor = i128(@count) * from
  u16((2 * @total * to + divisor) / (2 * divisor))
}

// A quarter of the values or fewer are outside `low..=high`.
pub spec fn has_few_specks(values: [Int], low: Int, high: Int) -> Bool {
  4 * values.count(value => value < low or value > high) <= values.size
}

// What a patch of this one value measures.
pub spec fn scaled(value: Int, from: FullScale, to: FullScale) -> Int {
  (2 * value * to + from) / (2 * from)
}

// Specks never pull the result outside the range of the other values.
pub proof fn specks_have_no_pull(
  tally: Tally,
  low: Size,
  high: Size,
  from: FullScale,
  to: FullScale,
) {
  require tally.values.size > 0, has_few_specks(tally.values, low, high)

  claim if tally.middle() returns middle and middle.scaled_mean(from, to) returns mean {
    scaled(low, from, to) <= mean <= scaled(high, from, to)
  }

  if tally.middle() returns middle and middle.scaled_mean(from, to) returns mean {
    specks_are_at_the_ends(tally.values, low, high, middle.lowest, middle.highest)

    // No speck is kept, so the mean is in range, and scaling and rounding keep it there.
    prove low <= middle.lowest and middle.highest <= high
    prove low * middle.count <= middle.total <= high * middle.count
    prove 2 * low * to * middle.count <= 2 * middle.total * to <= 2 * high * to * middle.count
    prove 2 * low * to < (2 * mean + 1) * from
    prove (2 * mean - 1) * from <= 2 * high * to
  }
}

proof fn specks_are_at_the_ends(values: [Int], low: Int, high: Int, lowest: Int, highest: Int) {
  spec specks = values.count(value => value < low or value > high)
  claim if lowest < low { count_below(values, lowest + 1) <= specks }
  claim if highest > high { values.size - count_below(values, highest) <= specks }
}

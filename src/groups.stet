// Gathers pairs whose source colors are close enough to be readings of one thing.
import ./color { Color, Level, white }
import ./pairs { Pair }

// The colors are at most this many 8-bit steps apart in every channel.
pub spec fn are_within(steps: Int, a: Color, b: Color) -> Bool {
  most = 256 * steps
  -most <= a[0] - b[0] <= most and -most <= a[1] - b[1] <= most and -most <= a[2] - b[2] <= most
}

pub spec fn are_close(a: Color, b: Color) -> Bool { are_within(10, a, b) }

// All that grouping knows of a pair, which leaves out its answer.
pub data Subject { from: Color, is_skin: Bool }

pub fn subjects_of(samples: [Pair]) -> List<Subject> {
  samples.map(pair => Subject { from: pair.from(), is_skin: pair.is_skin })
}

// Returns each pair's group. They're numbered skin first and in order of brightness, so that when
// they're dealt in turn, every fit sees a fair share of each.
pub fn of_pairs(samples: [Pair]) -> List<Size> { of_subjects(subjects_of(samples)) }

fn of_subjects(subjects: [Subject]) -> List<Size> {
  claim result.size == subjects.size
  claim every at, subject in subjects {
    every other, twin in subjects {
      if twin.from == subject.from { result[other] == result[at] }
    }
  }

  // No group is more than twenty steps across.
  claim every at, subject in subjects {
    every other, mate in subjects {
      if result[other] == result[at] { are_within(20, subject.from, mate.from) }
    }
  }

  // Colors that are all close to each other are one group.
  claim if every subject in subjects {
    every other in subjects { are_close(subject.from, other.from) }
  } {
    every group in result { group == 0 }
  }

  in_order = subjects.sorted_by(subject => (not subject.is_skin, brightness_key(subject.from)))
  found = Groups.of(in_order.map(subject => subject.from))

  // So a second group takes two colors that aren't close.
  prove if found.firsts.size > 1 { not are_close(found.firsts[0], found.firsts[1]) }
  subjects.map(subject => found.find(subject.from) else panic("every color has a group"))
}

// Breaks ties too, so that the groups don't depend on the order of the file's rows.
fn brightness_key(source: Color) -> (Int, Int, Int) {
  (source.sum(level => Int(level)), Int(source[0]), Int(source[1]))
}

const reach = 10 * 256

fn is_in_reach(a: Color, b: Color) -> Bool {
  claim result == are_close(a, b)

  gap(a[0], b[0]) <= reach and gap(a[1], b[1]) <= reach and gap(a[2], b[2]) <= reach
}

fn gap(a: Level, b: Level) -> Int { (Int(a) - b).abs() }

// The cube is cut into blocks whose colors are all in reach of each other, so at most one group
// begins in each. It has a border of empty ones, so that every color's block has 26 neighbors.
const side = white / reach + 3

fn block_of(source: Color) -> Size {
  [red, green, blue] = source
  Int(red) / reach + 1 + (Int(green) / reach + 1) * side + (Int(blue) / reach + 1) * side * side
}

// The steps from a block to itself and to each of its neighbors.
const nearby =
  List.filled_by(27, at => at % 3 - 1 + (at / 3 % 3 - 1) * side + (at / 9 - 1) * side * side)

proof fn close_is_nearby(a: Color, b: Color) {
  claim if are_close(a, b) { nearby.has(block_of(a) - block_of(b)) }
}

type Groups {
  firsts: List<Color>,  // Each group's first color, in the order in which they began.
  by_block: List<Size?>,
}
  claim every group, first in @firsts {
    every earlier in @firsts[..group] { not are_close(earlier, first) }
  }
  claim @by_block.size == side * side * side
  claim every group, first in @firsts { @by_block[block_of(first)] == group }
  claim every begun in @by_block {
    if begun is some(group) { group < @firsts.size }
  }

// Each color in turn begins a group, unless it's close to the first color of an earlier one.
fn Groups.of(colors: [Color]) -> Groups {
  claim every first in result.firsts { colors.has(first) }
  claim every source in colors {
    any first in result.firsts { are_close(first, source) }
  }

  var groups = Groups { firsts: [], by_block: List.filled(side * side * side, none) }
  for source in colors { groups.add(source) }
  groups
}

fn Groups.add(edit self, source: Color) {
  claim @firsts
    == if (old @firsts).any(first => are_close(first, source)) {
      old @firsts
    } else {
      old @firsts + [source]
    }

  if @find(source) is not none { return }
  @by_block[block_of(source)] = @firsts.size
  @firsts.push(source)
}

// Returns the earliest group whose first color is close to this one.
fn Groups.find(self, source: Color) -> Size? {
  claim if result is some(group) { group < @firsts.size and are_close(@firsts[group], source) }
  claim every first in @firsts[..result else @firsts.size] { not are_close(first, source) }

  home = block_of(source)
  var earliest = @firsts.size
  for at, step in nearby {
    invariant every first in @firsts[..earliest] {
      if are_close(first, source) {
        every done in nearby[..at] { block_of(first) != home + done }
      }
    }

    group = @by_block[home + step] else continue
    if group < earliest and is_in_reach(@firsts[group], source) { earliest = group }
  }

  prove every first in @firsts {
    if are_close(first, source) { nearby.has(block_of(first) - home) }
  } by {
    close_is_nearby(first, source)
  }

  if earliest < @firsts.size { earliest } else { none }
}

// Checks that the pairs' patches are inside their photos, and apart from each other.
import ./patch { Square }
import ./photo { Header }
import ./places { Patch, Place }

// What a photo's name leads to. A file has the same identity under any name.
pub data File { identity: (Int, Int), header: Header }

pub type Problem = outside(Place, photo: Text, Header) | overlap(earlier: Place, later: Place)

pub fn Problem.message(self) -> Text {
  match self {
    :outside(place, name, header) =>
      "line {place.line}: the patch of \"{place.name}\" isn't wholly inside {name}, which is "
        + "{header.width} by {header.height} pixels"
    :overlap(earlier, later) =>
      "line {later.line}: \"{later.name}\" shares pixels with an earlier pair, \"{earlier.name}\" "
        + "(row {earlier.line})"
  }
}

// `files` has every photo that's named.
pub fn check(pairs: [Place], files: Map<Text, File>) {
  for place in pairs {
    check_inside(place, place.from, files)
    check_inside(place, place.to, files)
  }

  if find_overlap(pairs, files) is some((earlier, later)) {
    fail Problem.overlap(pairs[earlier], pairs[later])
  }
}

fn file_of(patch: Patch, files: Map<Text, File>) -> File {
  files.get(patch.photo) else panic("every photo has been found")
}

fn check_inside(place: Place, patch: Patch, files: Map<Text, File>) {
  header = file_of(patch, files).header
  if not patch.square.is_inside(header) { fail Problem.outside(place, patch.photo, header) }
}

// A patch with its name looked up, since each is compared with every other.
data Footprint { identity: (Int, Int), square: Square }

fn footprint_of(patch: Patch, files: Map<Text, File>) -> Footprint {
  Footprint { identity: file_of(patch, files).identity, square: patch.square }
}

fn Footprint.overlaps(self, other: Footprint) -> Bool {
  reach = @square.radius + other.square.radius
  @identity == other.identity
    and (@square.x - other.square.x).abs() <= reach
    and (@square.y - other.square.y).abs() <= reach
}

// Returns the positions of two pairs that share a pixel, with the later one as early as it can be.
fn find_overlap(pairs: [Place], files: Map<Text, File>) -> (Size, Size)? {
  sources = pairs.map(place => footprint_of(place.from, files))
  references = pairs.map(place => footprint_of(place.to, files))
  for later in 0..pairs.size {
    (from, to) = (sources[later], references[later])
    for earlier in 0..later {
      if from.overlaps(sources[earlier])
          or from.overlaps(references[earlier])
          or to.overlaps(sources[earlier])
          or to.overlaps(references[earlier]) {
        return (earlier, later)
      }
    }
  }

  none
}

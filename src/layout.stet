// Checks that the pairs' patches are inside their photos, and apart from each other.
import ./patch { Square }
import ./photo { Header }
import ./places { Patch, Place }

// What a photo's name leads to. A file has the same identity under any name.
pub data File { identity: (Int, Int), header: Header }

pub type Problem = outside(Place, photo: Text, Header) | overlap(earlier: Place, later: Place)

pub fn Problem.message(self) -> Text {
  match self {
    :outside(place, name, header) =>
      "line {place.line}: the patch of \"{place.name}\" isn't wholly inside {name}, which is "
        + "{header.width} by {header.height} pixels"
    :overlap(earlier, later) =>
      "line {later.line}: \"{later.name}\" shares pixels with an earlier pair, \"{earlier.name}\" "
        + "(row {earlier.line})"
  }
}

spec fn is_in_photo(patch: Patch, files: Map<Text, File>) -> Bool {
  Square { x, y, radius } = patch.square
  files.get(patch.photo) is some(file)
    and 0 <= x - radius
    and x + radius < file.header.width
    and 0 <= y - radius
    and y + radius < file.header.height
}

// The two squares' columns meet, and so do their rows.
spec fn squares_meet(a: Square, b: Square) -> Bool {
  max(a.x - a.radius, b.x - b.radius) <= min(a.x + a.radius, b.x + b.radius)
    and max(a.y - a.radius, b.y - b.radius) <= min(a.y + a.radius, b.y + b.radius)
}

spec fn share_a_pixel(a: Patch, b: Patch, files: Map<Text, File>) -> Bool {
  files.get(a.photo)?.identity == files.get(b.photo)?.identity and squares_meet(a.square, b.square)
}

spec fn pairs_overlap(a: Place, b: Place, files: Map<Text, File>) -> Bool {
  share_a_pixel(a.from, b.from, files)
    or share_a_pixel(a.from, b.to, files)
    or share_a_pixel(a.to, b.from, files)
    or share_a_pixel(a.to, b.to, files)
}

// `files` has every photo that's named.
pub fn check(places: [Place], files: Map<Text, File>) {
  claim succeeds
    == (every place in places {
      is_in_photo(place.from, files) and is_in_photo(place.to, files)
    }
      and every later in 0..places.size {
        every earlier in 0..later { not pairs_overlap(places[earlier], places[later], files) }
      })

  claim if fails Problem.overlap(earlier, later) { pairs_overlap(earlier, later, files) }

  for place in places {
    check_inside(place, place.from, files)
    check_inside(place, place.to, files)
  }

  if find_overlap(places, files) is some((earlier, later)) {
    fail Problem.overlap(places[earlier], places[later])
  }
}

fn file_of(patch: Patch, files: Map<Text, File>) -> File {
  files.get(patch.photo) else panic("every photo has been found")
}

fn check_inside(place: Place, patch: Patch, files: Map<Text, File>) {
  header = file_of(patch, files).header
  if not patch.square.is_inside(header) { fail Problem.outside(place, patch.photo, header) }
}

// A patch with its name looked up, since each is compared with every other.
data Footprint { identity: (Int, Int), square: Square }

fn footprint_of(patch: Patch, files: Map<Text, File>) -> Footprint {
  Footprint { identity: file_of(patch, files).identity, square: patch.square }
}

fn Footprint.overlaps(self, other: Footprint) -> Bool {
  reach = @square.radius + other.square.radius
  @identity == other.identity
    and (@square.x - other.square.x).abs() <= reach
    and (@square.y - other.square.y).abs() <= reach
}

// Returns the positions of two pairs that share a pixel, with the later one as early as it can be.
fn find_overlap(places: [Place], files: Map<Text, File>) -> (Size, Size)? {
  claim if result is some((earlier, later)) {
    earlier < later < places.size and pairs_overlap(places[earlier], places[later], files)
  }

  claim every later in 0..(result?.1 else places.size) {
    every earlier in 0..later { not pairs_overlap(places[earlier], places[later], files) }
  }

  sources = places.map(place => footprint_of(place.from, files))
  references = places.map(place => footprint_of(place.to, files))
  for later in 0..places.size {
    (from, to) = (sources[later], references[later])
    for earlier in 0..later {
      if from.overlaps(sources[earlier])
          or from.overlaps(references[earlier])
          or to.overlaps(sources[earlier])
          or to.overlaps(references[earlier]) {
        return (earlier, later)
      }
    }
  }

  none
}

// Checks a photo's file, and reads it for a preview or a patch.
part of main

fn bad_photo(file: Input, problem: photo.Problem) -> Failure {
  :bad_input("{file.name}: {problem.message}")
}

// A photo that has been checked.
type Photo { file: Input, header: Header, source: Source }

// A pipe can only be read once, so its bytes are held. A large file is read again for its preview,
// and has to be as it was.
type Source = held(List<u8>) | on_disk(io.Stat)

fn Source.size(self) -> Int {
  match self {
    :held(bytes) => bytes.size
    :on_disk(stat) => stat.size
  }
}

// This much of a file is enough for any ordinary header.
const head_size = 4096

fn check_photo(file: Input) -> Photo {
  // A file that's been seen not to be a photo isn't read whole, since it could be any size.
  claim before io.read(_, _) { photo.parse_header never failed :not_ppm }

  {
    found = (find_on_disk(file) else hold(file)) catch io.Error(e) { fail unreadable(e) }
    with_reader(found, read => photo.check(found.header, found.source.size(), read))
    found
  } catch photo.Problem(problem) {
    fail bad_photo(file, problem)
  }
}

// Returns none unless it's a regular file that begins with a whole header, and goes on past its
// head. Fails if the head shows that it's no PPM.
fn find_on_disk(file: Input) -> Photo? {
  stat = try io.stat(file.path)
  if stat.kind is not :file or stat.size <= head_size { return none }
  head = try io.open(file.path).read_exact(0, head_size)
  header = photo.parse_header(head) catch :bad_header { return none }
  Photo { file, header, source: :on_disk(stat) }
}

fn hold(file: Input) -> Photo {
  bytes = io.read(file.path)
  Photo { file, header: photo.parse_header(bytes), source: :held(bytes) }
}

// Gives `use` a function that reads the photo's bytes from an offset on.
fn with_reader<T: Owned, E>(
  original: Photo,
  use: fn(fn(Int, edit [u8]) fails Failure) -> T fails E | Failure,
) -> T {
  match original.source {
    :held(bytes) => use((at, edit band) => band.copy_from(bytes[at..][..band.size]))
    :on_disk(stat) => {
      opened = io.open(original.file.path) catch e { fail unreadable(e) }
      changed = unreadable(opened.error(:changed))
      made = use((at, edit band) => {
        count = opened.read_at(at, edit band) catch e { fail unreadable(e) }
        if count < band.size { fail changed }
      })

      if (opened.stat() catch e { fail unreadable(e) }) != stat { fail changed }
      made
    }
  }
}

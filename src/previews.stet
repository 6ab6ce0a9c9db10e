// Checks the photos' files, and writes their previews.
part of main

fn bad_photo(file: Input, problem: photo.Problem) -> Failure {
  :bad_input("{file.name}: {problem.message}")
}

// A photo that has been checked.
type Photo { file: Input, header: Header, source: Source }

// A pipe can only be read once, so its bytes are held. A large file is read again for its preview,
// and has to be as it was.
type Source = held(List<u8>) | on_disk(io.Stat)

fn Source.size(self) -> Int {
  match self {
    :held(bytes) => bytes.size
    :on_disk(stat) => stat.size
  }
}

// This much of a file is enough for any ordinary header.
const head_size = 4096

fn check_photo(file: Input) -> Photo {
  // A file that's been seen not to be a photo isn't read whole, since it could be any size.
  claim before io.read(_, _) { photo.parse_header never failed :not_ppm }

  {
    found = (find_on_disk(file) else hold(file)) catch io.Error(e) { fail unreadable(e) }
    with_reader(found, read => photo.check(found.header, found.source.size(), read))
    found
  } catch photo.Problem(problem) {
    fail bad_photo(file, problem)
  }
}

// Returns none unless it's a regular file that begins with a whole header, and goes on past its
// head. Fails if the head shows that it's no PPM.
fn find_on_disk(file: Input) -> Photo? {
  stat = try io.stat(file.path)
  if stat.kind is not :file or stat.size <= head_size { return none }
  head = try io.open(file.path).read_exact(0, head_size)
  header = photo.parse_header(head) catch :bad_header { return none }
  Photo { file, header, source: :on_disk(stat) }
}

fn hold(file: Input) -> Photo {
  bytes = io.read(file.path)
  Photo { file, header: photo.parse_header(bytes), source: :held(bytes) }
}

// Gives `use` a function that reads the photo's bytes from an offset on.
fn with_reader<T: Owned, E>(
  original: Photo,
  use: fn(fn(Int, edit [u8]) fails Failure) -> T fails E | Failure,
) -> T {
  match original.source {
    :held(bytes) => use((at, edit band) => band.copy_from(bytes[at..][..band.size]))
    :on_disk(stat) => {
      opened = io.open(original.file.path) catch e { fail unreadable(e) }
      changed = unreadable(opened.error(:changed))
      made = use((at, edit band) => {
        count = opened.read_at(at, edit band) catch e { fail unreadable(e) }
        if count < band.size { fail changed }
      })

      if (opened.stat() catch e { fail unreadable(e) }) != stat { fail changed }
      made
    }
  }
}

fn count_old_previews(names: [Text], photo_count: Size) -> Size {
  claim result == names.count(name => is_numbered_past(name, photo_count))

  names.count(name => is_old_preview(name, photo_count))
}

// A spec's Int has no limit, and nor has the number in a name.
spec data Whole { value: Int }

spec fn is_numbered_past(name: [u8], count: Int) -> Bool {
  any number: Whole {
    number.value > count and name == "preview-".bytes + decimal(number.value) + ".png".bytes
  }
}

// Says whether the name is that of a preview which a run with this many photos doesn't replace.
fn is_old_preview(name: Str, photo_count: Size) -> Bool {
  require photo_count < Size.largest()

  claim result == is_numbered_past(name, photo_count)

  digits = name.strip_prefix("preview-")?.strip_suffix(".png") else return false

  // A number that's too large for a Size is still above the count.
  number = digits.parse_size_clamped() else return false
  if digits.starts_with("0") { return false }
  proof one_decimal(digits)
  prove name.bytes == "preview-".bytes + digits.bytes + ".png".bytes
  spec written = Whole { value: value_of_digits(digits, 10) }
  prove name.bytes == "preview-".bytes + decimal(written.value) + ".png".bytes
  number > photo_count
}

fn save_previews(out: Destination, photos: [Photo], lookup: Table) {
  if photos.is_empty() { return }
  edges = lookup.edges()

  // With more threads than cores, the system shares a few photos out evenly. Thread 0 is the
  // caller's, and is left for its other tasks.
  threads = min(photos.size, min(2 * cores.count(), cores.most_threads))
  cores.each(1 + threads, thread => {
    if thread == 0 { return }
    for index in thread - 1..photos.size by threads {
      save_preview(out, index, photos[index], edges)
    }
  })
}

fn save_preview(out: Destination, index: Size, original: Photo, edges: Edges) {
  claim never uses files except [
    files.read,
    io.Folder.open_to_edit,
    file_changes.with_uncommitted_file_in,
    file_changes.PendingFile.commit,
    Disk.write_at,
    Disk.sync_yielding,
  ]
  claim before file_changes.with_uncommitted_file_in(into, name, _, _) {
    name == preview_name(index) and io.Folder.open_to_edit(out.folder) returned into
  }

  claim before photo.correct(_, _, used, _) { used.table == edges.table }
  claim before file_changes.PendingFile.commit(_) {
    check_output(output: path_in(out.folder, preview_name(index))) returned _
  }

  save_while_syncing(io.Folder.open_to_edit(out.folder), preview_name(index), 8 << 20, write => {
    with_reader(
      original,
      read => photo.write_preview(original.header, edges, read, write),
    ) catch photo.Problem(problem) {
      fail bad_photo(original.file, problem)
    }

    // A preview takes a while, so this comes just before it takes its name.
    check_output(out.inputs, path_in(out.folder, preview_name(index)))
  })
}

// Saves a file as `io.save_with` does. The disk only starts on a file when it's synced, so a second
// task keeps syncing this one while it's being filled.
fn save_while_syncing(
  folder: io.Folder,
  name: Str,
  bytes_between_syncs: Size,
  fill: fn(fn([u8]) fails Failure) fails Failure,
) {
  options = file_changes.SaveOptions { mode: 0o666 }
  file_changes.with_uncommitted_file_in(folder, name, options, pending => {
    var size = 0, next_sync = bytes_between_syncs
    queue.Queue<Int>.new(1).with_handle(
      syncs => tasks.all(
        () => {
          fill(piece => {
            if Disk.write_at(pending.file, size, piece) is :failed(reason) {
              fail unwritable(folder.error(name, reason))
            }

            size += piece.size
            if size < next_sync { return }
            next_sync += bytes_between_syncs
            _ = queue.try_put(syncs, size)  // If it's full, the sync that's waiting will do.
            if tasks.sleep(0s) is not :woke { fail unwritable(folder.error(name, :canceled)) }
          })

          queue.close(syncs)
        },
        () => while queue.pop(syncs) is :ok(_) {
          match Disk.sync_yielding(pending.file, false) {
            :done => {}
            :failed(reason) => fail unwritable(folder.error(name, reason))
            else => fail unwritable(folder.error(name, :canceled))
          }
        },
      )
    )
    pending.commit()
  })
}

// Writes the photos' previews, and counts those that earlier runs left.
part of main

fn count_old_previews(names: [Text], photo_count: Size) -> Size {
  claim result == names.count(name => is_numbered_past(name, photo_count))

  names.count(name => is_old_preview(name, photo_count))
}

// A spec's Int has no limit, and nor has the number in a name.
spec data Whole { value: Int }

spec fn is_numbered_past(name: [u8], count: Int) -> Bool {
  any number: Whole {
    number.value > count and name == "preview-".bytes + decimal(number.value) + ".png".bytes
  }
}

// Says whether the name is that of a preview which a run with this many photos doesn't replace.
fn is_old_preview(name: Str, photo_count: Size) -> Bool {
  require photo_count < Size.largest()

  claim result == is_numbered_past(name, photo_count)

  digits = name.strip_prefix("preview-")?.strip_suffix(".png") else return false

  // A number that's too large for a Size is still above the count.
  number = digits.parse_size_clamped() else return false
  if digits.starts_with("0") { return false }
  proof one_decimal(digits)
  prove name.bytes == "preview-".bytes + digits.bytes + ".png".bytes
  spec written = Whole { value: value_of_digits(digits, 10) }
  prove name.bytes == "preview-".bytes + decimal(written.value) + ".png".bytes
  number > photo_count
}

fn save_previews(out: Destination, photos: [Photo], lookup: Table) {
  if photos.is_empty() { return }
  edges = lookup.edges()

  // With more threads than cores, the system shares a few photos out evenly. Thread 0 is the
  // caller's, and is left for its other tasks.
  threads = min(photos.size, min(2 * cores.count(), cores.most_threads))
  cores.each(1 + threads, thread => {
    if thread == 0 { return }
    for index in thread - 1..photos.size by threads {
      save_preview(out, index, photos[index], edges)
    }
  })
}

// This is a compromise. A preview of 24 megapixels gets eight syncs as it's written, which is too
// few for their own cost to matter, and leaves the disk little to do once it's whole.
const preview_sync_size = 8 << 20

fn save_preview(out: Destination, index: Size, original: Photo, edges: Edges) {
  claim never uses files except [
    files.read,
    io.Folder.open_to_edit,
    file_changes.with_uncommitted_file_in,
    file_changes.PendingFile.commit,
    Disk.write_at,
    Disk.sync_yielding,
  ]
  claim before file_changes.with_uncommitted_file_in(into, name, _, _) {
    name == preview_name(index) and io.Folder.open_to_edit(out.folder) returned into
  }

  claim before photo.correct(_, _, used, _) { used.table == edges.table }
  claim before file_changes.PendingFile.commit(_) {
    check_output(output: path_in(out.folder, preview_name(index))) returned _
  }

  folder = io.Folder.open_to_edit(out.folder)
  save_while_syncing(folder, preview_name(index), preview_sync_size, write => {
    with_reader(
      original,
      read => photo.write_preview(original.header, edges, read, write),
    ) catch photo.Problem(problem) {
      fail bad_photo(original.file, problem)
    }

    // A preview takes a while, so this comes just before it takes its name.
    check_output(out.inputs, path_in(out.folder, preview_name(index)))
  })
}

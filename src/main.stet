// colormatch PAIRS OUT
//
// This is the only module that uses files. It checks every input before it writes.
import cli
import cores
import file_changes
import io
import system
import ./color { FullScale }
import ./lut { Edges, Table }
import ./matching
import ./pairs { Pair }
import ./photo { Header }
import ./png
import ./report
import ./suspects
import ./swatches

// The table that's saved is one that the match accepted.
claim before save_table(_, lookup) {
  any matching.match_cameras(_) returned outcome { outcome.verdict == :accepted(lookup) }
}

type Bits = Int where 8 <= it <= 16

// Fits a color correction between two cameras, and writes it as a lookup table.
data Options {
  pairs: cli.File,  // a CSV file of from_r, from_g, from_b, to_r, to_g, to_b, name, skin, important
  out: cli.File,  // the folder to write to
  bits: Bits = 8,  // the depth of the values in PAIRS
  previews: List<cli.File>,  // a PPM photo from the camera to correct
}

Options is cli.Cli {
  pairs as "PAIRS", out as "OUT", previews as "--preview PHOTO"
}

const table_name = "match.cube"
const suspects_name = "suspects.csv"
const swatches_name = "swatches.png"

fn preview_name(index: Size) -> Text { "preview-{index + 1}.png" }

type Failure = rejected(Text) | bad_input(Text) | write_failed(Text)

fn unreadable(error: io.Error) -> Failure { :bad_input("{error}") }
fn unwritable(error: io.Error) -> Failure { :write_failed("{error}") }

fn bad_photo(file: cli.File, problem: photo.Problem) -> Failure {
  :bad_input("{file.text()}: {problem.message}")
}

fn read_pairs(file: cli.File, full_scale: FullScale) -> List<Pair> {
  text = io.read_text(file.path()) catch e { fail unreadable(e) }
  pairs.parse(text, full_scale) catch problem {
    fail Failure.bad_input("{file.text()}: {problem.message()}")
  }
}

// A photo that has been checked.
type Photo { file: cli.File, header: Header, source: Source }

// A pipe can only be read once, so its bytes are held. A large file is read again for its preview,
// and has to be as it was.
type Source = held(List<u8>) | on_disk(io.Stat)

fn Source.size(self) -> Int {
  match self {
    :held(bytes) => bytes.size
    :on_disk(stat) => stat.size
  }
}

// This much of a file is enough for any ordinary header.
const head_size = 4096

fn check_photo(file: cli.File) -> Photo {
  {
    found = (find_on_disk(file) else hold(file)) catch io.Error(e) { fail unreadable(e) }
    with_reader(found, read => photo.check(found.header, found.source.size(), read))
    found
  } catch photo.Problem(problem) {
    fail bad_photo(file, problem)
  }
}

// Returns none unless it's a regular file that begins with a whole header, and goes on past its
// head.
fn find_on_disk(file: cli.File) -> Photo? {
  stat = try io.stat(file.path())
  if stat.kind is not :file or stat.size <= head_size { return none }
  head = try io.open(file.path()).read_exact(0, head_size)
  header = photo.parse_header(head) catch photo.Problem(_) { return none }
  Photo { file, header, source: :on_disk(stat) }
}

fn hold(file: cli.File) -> Photo {
  bytes = io.read(file.path())
  Photo { file, header: photo.parse_header(bytes), source: :held(bytes) }
}

// Gives `use` a function that reads the photo's bytes from an offset on.
fn with_reader<E>(original: Photo, use: fn(fn(Int, edit [u8]) fails Failure) fails E | Failure) {
  match original.source {
    :held(bytes) => use((at, edit band) => band.copy_from(bytes[at..][..band.size]))
    :on_disk(stat) => {
      opened = io.open(original.file.path()) catch e { fail unreadable(e) }
      changed = unreadable(opened.error(:changed))
      use((at, edit band) => {
        count = opened.read_at(at, edit band) catch e { fail unreadable(e) }
        if count < band.size { fail changed }
      })

      if (opened.stat() catch e { fail unreadable(e) }) != stat { fail changed }
    }
  }
}

fn refuse_to_overwrite(input: cli.File, folder: Path, names: [Text]) {
  for name in names {
    is_same = io.is_same_file(input.path(), "{folder}/{name}") catch e { fail unwritable(e) }

    if is_same {
      fail Failure.bad_input("{input.text()} is an input, and would be overwritten")
    }
  }
}

fn save(folder: Path, name: Str, contents: [u8]) { io.save("{folder}/{name}", contents) }

fn save_previews(folder: Path, samples: [Pair], photos: [Photo], lookup: Table) {
  save(folder, swatches_name, png.encode(swatches.draw(samples, lookup)))
  if photos.is_empty() { return }
  edges = lookup.edges()

  // There are more threads than cores, since each spends part of its time waiting for the disk.
  threads = min(photos.size, min(2 * cores.count(), cores.most_threads))
  cores.each(
    threads,
    first => for index in first..photos.size by threads {
      save_preview("{folder}/{preview_name(index)}", photos[index], edges)
    },
  )
}

// The disk starts on a file only when it's synced, so that's done as the work goes on.
const bytes_between_syncs = 32 << 20

fn save_preview(path: Path, original: Photo, edges: Edges) {
  var next_sync = bytes_between_syncs
  file_changes.save_by_writer(path, out => {
    with_reader(original, read => photo.write_preview(original.header, edges, read, piece => {
      {
        out.add(piece)
        if out.position() >= next_sync {
          out.sync()
          next_sync += bytes_between_syncs
        }
      } catch e {
        fail unwritable(e)
      }
    }))
  }) catch photo.Problem(problem) {
    fail bad_photo(original.file, problem)
  }
}

fn save_table(folder: Path, lookup: Table) { save(folder, table_name, lookup.cube_text()) }

fn print(text: Str) {
  io.write_stdout(text) catch e { fail unwritable(e) }
}

fn run(options: Options) {
  folder = options.out.path()
  full_scale = FullScale((1 << options.bits) - 1)
  samples = read_pairs(options.pairs, full_scale)
  photos = options.previews.map(file => check_photo(file))
  var outputs: List<Text> = [table_name, suspects_name, swatches_name]
  for index in 0..photos.size { outputs.push(preview_name(index)) }
  refuse_to_overwrite(options.pairs, folder, outputs)
  for file in options.previews { refuse_to_overwrite(file, folder, outputs) }

  outcome = matching.match_cameras(samples) catch matching.TooFewColors {} {
    fail Failure.bad_input("the pairs need two different colors, so that one can be held out")
  }

  doubted = suspects.find(outcome)
  {
    // Runs take turns, so that the previews in a folder belong to its table.
    io.make_folders(folder)
    _lock = io.lock("{folder}/")

    // The list is written even for a rejected correction, since a bad pair is often the cause.
    save(folder, suspects_name, suspects.csv_text(doubted, full_scale))
    if outcome.verdict is :accepted(lookup) {
      save_previews(folder, samples, photos, lookup)
      save_table(folder, lookup)  // This is last, so that a run that fails keeps the old table.
    }
  } catch io.Error(e) {
    fail unwritable(e)
  }

  print(report.summary(outcome) + report.suspects_line(doubted.size, suspects_name))
  match outcome.verdict {
    :worsens_held_out_skin => fail Failure.rejected("the held-out skin samples")
    :worsens_fitted_skin => fail Failure.rejected("the skin samples that it was fitted to")
    :accepted(_) => {}
  }
}

// Prints the message on standard error, with any control characters escaped, and returns the code.
fn report_error(exit_code: u8, message: Str) -> u8 {
  io.report(exit_code, "colormatch: {system.unquoted_line(message)}")
}

fn main() -> u8 {
  options = cli.read<Options>("colormatch") catch e { return cli.report(e) }
  run(options) catch failure {
    return match failure {
      :rejected(samples) =>
        report_error(1, "rejected: the correction worsens {samples}, so no table was written")
      :bad_input(message) => report_error(2, message)
      :write_failed(message) => report_error(3, message)
    }
  }

  0
}

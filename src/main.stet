// colormatch PAIRS OUT
//
// This is the only module that uses files. It checks every input before it writes.
part previews

import cli
import cores
import file_changes
import io
import queue
import system { Disk }
import tasks
import ./color { FullScale }
import ./lut { Edges, Table }
import ./matching { Outcome }
import ./pairs { Pair }
import ./photo { Header }
import ./png
import ./report
import ./suspects
import ./swatches

// The table that's saved is one that the match accepted.
claim before save_table(_, lookup) {
  any matching.match_cameras(_) returned outcome { outcome.verdict == :accepted(lookup) }
}

type Bits = Int where 8 <= it <= 16

// Fits a color correction between two cameras, and writes it as a lookup table.
data Options {
  pairs: cli.File,  // a CSV file of from_r, from_g, from_b, to_r, to_g, to_b, name, skin, important
  out: cli.File,  // the folder to write to
  bits: Bits = 8,  // the depth of the values in PAIRS
  previews: List<cli.File>,  // a PPM photo from the camera to correct
}

Options is cli.Cli {
  pairs as "PAIRS", out as "OUT", previews as "--preview PHOTO"
}

const table_name = "match.cube"
const suspects_name = "suspects.csv"
const swatches_name = "swatches.png"

fn preview_name(index: Size) -> Text { "preview-{index + 1}.png" }

type Failure = rejected(Text) | bad_input(Text) | write_failed(Text)

fn unreadable(error: io.Error) -> Failure { :bad_input("{error}") }
fn unwritable(error: io.Error) -> Failure { :write_failed("{error}") }

fn read_pairs(file: cli.File, full_scale: FullScale) -> List<Pair> {
  text = io.read_text(file.path()) catch e { fail unreadable(e) }
  pairs.parse(text, full_scale) catch problem {
    fail Failure.bad_input("{file.text()}: {problem.message()}")
  }
}

fn refuse_to_overwrite(input: cli.File, folder: Path, names: [Text]) {
  for name in names {
    is_same = io.is_same_file(input.path(), "{folder}/{name}") catch e { fail unwritable(e) }

    if is_same {
      fail Failure.bad_input("{input.text()} is an input, and would be overwritten")
    }
  }
}

fn save(folder: Path, name: Str, contents: [u8]) { io.save("{folder}/{name}", contents) }

// Saves everything but the table, and returns the number of suspects. The previews spend much of
// their time waiting for the disk, so the suspects are found meanwhile.
fn save_reports(
  folder: Path,
  samples: [Pair],
  outcome: Outcome,
  photos: [Photo],
  full_scale: FullScale,
) -> Size {
  // The list is written even for a rejected correction, since a bad pair is often the cause.
  :accepted(lookup) = outcome.verdict else return save_suspects(folder, outcome, full_scale)
  (_, suspect_count) = tasks.all(
    () => save_previews(folder, photos, lookup),
    () => {
      _ = tasks.sleep(0s)  // This task starts first, so it lets the other start its threads.
      count = save_suspects(folder, outcome, full_scale)
      save(folder, swatches_name, png.encode(swatches.draw(samples, lookup)))
      count
    },
  )

  suspect_count
}

fn save_suspects(folder: Path, outcome: Outcome, full_scale: FullScale) -> Size {
  doubted = suspects.find(outcome)
  save(folder, suspects_name, suspects.csv_text(doubted, full_scale))
  doubted.size
}

fn save_table(folder: Path, lookup: Table) { save(folder, table_name, lookup.cube_text()) }

fn run(options: Options) {
  folder = options.out.path()
  full_scale = FullScale((1 << options.bits) - 1)
  samples = read_pairs(options.pairs, full_scale)
  photos = options.previews.map(file => check_photo(file))
  var outputs: List<Text> = [table_name, suspects_name, swatches_name]
  for index in 0..photos.size { outputs.push(preview_name(index)) }
  refuse_to_overwrite(options.pairs, folder, outputs)
  for file in options.previews { refuse_to_overwrite(file, folder, outputs) }

  outcome = matching.match_cameras(samples) catch matching.TooFewColors {} {
    fail Failure.bad_input("the pairs need two different colors, so that one can be held out")
  }

  {
    // Runs take turns, so that the previews in a folder belong to its table.
    io.make_folders(folder)
    _lock = io.lock("{folder}/")
    suspect_count = save_reports(folder, samples, outcome, photos, full_scale)
    io.write_stdout(report.summary(outcome) + report.suspects_line(suspect_count, suspects_name))

    // This is last, so that a run that fails keeps the old table.
    match outcome.verdict {
      :worsens_held_out_skin => fail Failure.rejected("the held-out skin samples")
      :worsens_fitted_skin => fail Failure.rejected("the skin samples that it was fitted to")
      :accepted(lookup) => save_table(folder, lookup)
    }
  } catch io.Error(e) {
    fail unwritable(e)
  }
}

// Prints the message on standard error, with any control characters escaped, and returns the code.
fn report_error(exit_code: u8, message: Str) -> u8 {
  io.report(exit_code, "colormatch: {system.unquoted_line(message)}")
}

fn main() -> u8 {
  options = cli.read<Options>("colormatch") catch e { return cli.report(e) }
  run(options) catch failure {
    return match failure {
      :rejected(samples) =>
        report_error(1, "rejected: the correction worsens {samples}, so no table was written")
      :bad_input(message) => report_error(2, message)
      :write_failed(message) => report_error(3, message)
    }
  }

  0
}

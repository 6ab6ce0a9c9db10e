// colormatch PAIRS OUT
//
// This is the only module that uses files. It checks every input before it writes.
part inputs, photo_files, previews, sampling, syncing

import cli
import cores
import file_changes
import io
import queue
import system { Disk }
import tasks
import ./color { FullScale }
import ./decision { Decision }
import ./layout
import ./lut { Edges, Table }
import ./matching { Verdict }
import ./pairs { Pair }
import ./patch { Reading, Square }
import ./photo { Header }
import ./places { Place, photo_names }
import ./png
import ./report
import ./rows
import ./survey { Survey }
import ./suspects
import ./swatches

// The table that's saved is one that was accepted.
claim before save_table(_, lookup) {
  any decision.decide(_, _) returned decided { decided.verdict == :accepted(lookup) }
}

// Files are only written in these ways, and only by `run`, whose claims cover them.
claim never uses files except [files.read, io.make_folders, io.lock, io.save, save_preview]
claim never uses io.save except [save]
claim never uses save except [save_measured, save_reports, save_table]
claim never uses save_preview except [save_reports]
claim never uses save_measured except [run]
claim never uses save_reports except [run]
claim never uses save_table except [run]

type Bits = Int where 8 <= it <= 16

// Fits a color correction between two cameras, and writes it as a lookup table.
data Options {
  pairs: cli.File,  // a CSV file of from_r, from_g, from_b, to_r, to_g, to_b, name, skin, important
  out: cli.File,  // the folder to write to
  bits: Bits = 8,  // the depth of the values in PAIRS, or of those that are measured
  sample: Bool,  // measure the pairs: PAIRS has from_photo, from_at, to_photo, to_at, size, chart
  drop_suspects: Bool,  // fit the table again, without the pairs in suspects.csv
  previews: List<cli.File>,  // a PPM photo from the camera to correct
}

Options is cli.Cli {
  pairs as "PAIRS", out as "OUT", previews as "--preview PHOTO"
}

const table_name = "match.cube"
const suspects_name = "suspects.csv"
const swatches_name = "swatches.png"
const measured_name = "measured.csv"

fn preview_name(index: Size) -> Text {
  claim result != table_name and result != measured_name

  "preview-{index + 1}.png"
}

fn path_in(folder: Path, name: Str) -> Path { "{folder}/{name}" }

type Failure = bad_input(Text) | write_failed(Text)

fn unreadable(error: io.Error) -> Failure { :bad_input("{error}") }
fn unwritable(error: io.Error) -> Failure { :write_failed("{error}") }
fn bad_pairs(file: cli.File, message: Str) -> Failure { :bad_input("{file.text()}: {message}") }

fn read_pairs(file: cli.File, full_scale: FullScale) -> List<Pair> {
  text = io.read_text(file.path()) catch e { fail unreadable(e) }
  pairs.parse(text, full_scale) catch problem { fail bad_pairs(file, problem.message()) }
}

// The folder to write to, and the files that mustn't be replaced there.
type Destination { folder: Path, inputs: Inputs }

fn save(out: Destination, name: Str, contents: [u8]) {
  // An earlier check won't do, since an input may have been moved here since.
  claim before io.save(path, _, _) { check_output(output: path) returned _ }

  output = path_in(out.folder, name)
  check_output(out.inputs, output)
  io.save(output, contents)
}

fn save_measured(out: Destination, samples: [Pair]) {
  claim before io.save(path, contents, _) {
    path == path_in(out.folder, measured_name) and contents == pairs.csv_text(samples).bytes
  }

  claim if succeeds { io.save returned _ }

  save(out, measured_name, pairs.csv_text(samples))
}

// Saves the reports on the match, and returns the number of suspects. The previews spend much of
// their time waiting for the disk, so the suspects are found meanwhile.
fn save_reports(out: Destination, samples: [Pair], decided: Decision, photos: [Photo]) -> Size {
  claim before save(_, name, _) { name != table_name }
  claim before io.save(path, _, _) {
    path == path_in(out.folder, suspects_name) or path == path_in(out.folder, swatches_name)
  }

  claim before save_preview(into, index, _, edges) {
    into.folder == out.folder and index < photos.size and decided.verdict == :accepted(edges.table)
  }

  claim before check_output(inputs, _) { inputs == out.inputs }

  // The list is written even for a rejected correction, since a bad pair is often the cause.
  :accepted(lookup) = decided.verdict else return save_suspects(out, decided)
  (_, suspect_count) = tasks.all(
    () => save_previews(out, photos, lookup),
    () => {
      _ = tasks.sleep(0s)  // This task starts first, so it lets the other start its threads.
      count = save_suspects(out, decided)
      save(out, swatches_name, png.encode(swatches.draw(samples, lookup)))
      count
    },
  )

  suspect_count
}

fn save_suspects(out: Destination, decided: Decision) -> Size {
  doubted = decided.suspects()
  save(out, suspects_name, suspects.csv_text(doubted))
  doubted.size
}

fn save_table(out: Destination, lookup: Table) {
  claim before io.save(path, contents, _) {
    path == path_in(out.folder, table_name) and contents == lookup.cube_text().bytes
  }

  claim if succeeds { io.save returned _ }
  claim if fails Failure(_) { io.save never called }

  save(out, table_name, lookup.cube_text())
}

fn run(options: Options) -> Verdict {
  // No input is overwritten.
  claim before io.save(path, _, _) {
    any Inputs.of(given, _) returned inputs { given == options and is_no_input(inputs, path) }
  }

  claim before save_preview(out, index, _, _) {
    any Inputs.of(given, _) returned inputs {
      given == options and is_no_input(inputs, path_in(out.folder, preview_name(index)))
    }
  }

  claim before check_output(inputs, _) { Inputs.of(options: options) returned inputs }

  claim before Inputs.of(_, places) {
    if options.sample { read_places(options.pairs) returned places } else { places.is_empty() }
  }

  // A preview is corrected by the table that was accepted.
  claim before save_preview(_, _, _, edges) {
    any decision.decide(_, _) returned decided { decided.verdict == :accepted(edges.table) }
  }

  // No table is saved until the summary has ended with any warning of the folder's old previews.
  claim before save_table(_, _) {
    any io.list_names(listed) returned names {
      listed == options.out.path() and any io.write_stdout(printed) returned _ {
        printed.ends_with(
          report.old_previews_line(count_old_previews(names, options.previews.size))
        )
      }
    }
  }

  // The verdict is on all the file's pairs, or with --sample, on all that weren't left out.
  claim before decision.decide(samples, _) {
    if options.sample {
      any measure_pairs(_) returned found { found.pairs == samples and samples.size > 0 }
    } else {
      read_pairs(options.pairs) returned samples
    }
  }

  // No verdict is given on 8-bit values that were read as deeper, before or after dropping any.
  claim if succeeds and options.bits > 8 {
    any decision.decide(samples, _) returned decided {
      not pairs.differ_in_8_bits(samples)
        and (decided.refit is none
          or not pairs.differ_in_8_bits(suspects.drop(samples, decided.suspects())))
    }
  }

  // Only a greater --bits can be taken for the wrong depth.
  claim before decision.decide(samples, _) {
    every pair in samples { (pair.full_scale > 255) == (options.bits > 8) }
  }

  // No more than 20,000 pairs are ever fitted, or have their photos looked for.
  claim before decision.decide(samples, _) { samples.size <= 20_000 }
  claim before Inputs.of(_, places) { places.size <= 20_000 }

  // Suspects are dropped just when that's asked for.
  claim before decision.decide(_, drops_suspects) { drops_suspects == options.drop_suspects }

  claim if succeeds {
    any decision.decide(_, _) returned decided { decided.verdict == result }
  }

  // With --sample, the pairs that were judged are saved, whatever the verdict. Otherwise none are.
  claim before save_measured(_, samples) { options.sample and decision.decide(samples) returned _ }

  claim before save(_, name, _) { options.sample or name != measured_name }
  claim if succeeds and options.sample { save_measured returned _ }

  // A run that's rejected or fails leaves the last table alone, unless the table's own save failed.
  claim if succeeds and result is :accepted(_) {
    save_table returned _
  } else {
    save_table never returned _
      and (save_table never called or save_table failed Failure(_) or fails :write_failed(_))
  }

  folder = options.out.path()
  full_scale = FullScale((1 << options.bits) - 1)
  places: List<Place> = if options.sample { read_places(options.pairs) } else { [] }
  inputs = Inputs.of(options, places)
  album = Album.check(options.pairs, inputs.sampled)
  Survey { pairs: samples, left_out } = if options.sample {
    measure_pairs(options.pairs, places, album, full_scale)
  } else {
    Survey { pairs: read_pairs(options.pairs, full_scale) }
  }

  photos = options.previews.map(file => album.find(Input.of(file)) else check_photo(Input.of(file)))
  check_outputs(inputs, folder, photos.size, options.sample)

  for pair in left_out {
    io.write_stdout(report.left_out_line(pair)) catch e { fail unwritable(e) }
  }

  if samples.is_empty() {
    fail bad_pairs(options.pairs, rows.Problem.no_pairs.message())
  }

  prove if options.bits > 8 { pairs.are_read_deep(samples) }
  decided = decision.decide(samples, options.drop_suspects) catch problem {
    fail Failure.bad_input(report.refusal(problem, options.bits))
  }

  {
    // Runs take turns, so that two of them don't mix their files.
    io.make_folders(folder)
    _lock = io.lock("{folder}/")
    out = Destination { folder, inputs }
    if options.sample { save_measured(out, samples) }
    suspect_count = save_reports(out, samples, decided, photos)
    old_count = if decided.verdict is :accepted(_) {
      count_old_previews(io.list_names(folder), photos.size)
    } else {
      0
    }

    io.write_stdout(
      report.summary(decided.outcome, decided.refit, suspect_count, suspects_name, old_count)
    )

    // This is last, so that a run that fails keeps the old table.
    if decided.verdict is :accepted(lookup) { save_table(out, lookup) }
  } catch io.Error(e) {
    fail unwritable(e)
  }

  decided.verdict
}

// Prints the message on standard error, with any control characters escaped, and returns the code.
fn report_error(exit_code: u8, message: Str) -> u8 {
  io.report(exit_code, "colormatch: {system.unquoted_line(message)}")
}

fn main() -> u8 {
  // Once the command line is understood, the exit code is 0 just when a table was written.
  claim if cli.read<Options> returned _ {
    run.calls.size == 1 and (result == 0) == (run returned :accepted(_))
  }

  options = cli.read<Options>("colormatch") catch e { return cli.report(e) }
  verdict = run(options) catch failure {
    return match failure {
      :bad_input(message) => report_error(2, message)
      :write_failed(message) => report_error(3, message)
    }
  }

  match verdict {
    :accepted(_) => 0
    :rejected(fault) => report_error(1, report.rejection(fault))
    :rejected_with_suspects(fault) => report_error(1, report.rejection_with_suspects(fault))
  }
}

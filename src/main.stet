// colormatch PAIRS OUT
//
// This is the only module that uses files. It checks every input before it writes. `run` lists the
// steps, which are mostly in its parts.
part inputs, photo_files, previews, sampling, saving, shoot, syncing

import cli
import cores
import file_changes
import io
import queue
import system { Disk }
import tasks
import ./color { FullScale }
import ./decision { Decision }
import ./layout
import ./lut { Edges, Table }
import ./matching { Verdict }
import ./pairs { Pair }
import ./patch { Reading, Square }
import ./photo { Header }
import ./places { Place, photo_names }
import ./png
import ./report
import ./rows
import ./survey { LeftOut, Survey }
import ./suspects
import ./swatches

// The table that's saved is one that was accepted.
claim before save_table(_, lookup) {
  any decision.decide(_, _) returned decided { decided.verdict == :accepted(lookup) }
}

// Each of these is only done by its own step of `run`, whose claims cover it.
claim never uses Inputs.of except [read_shoot]
claim never uses decision.decide except [judge_pairs]
claim never uses save_results except [run]

// Files are only written in these ways.
claim never uses files except [files.read, io.make_folders, io.lock, io.save, save_preview]
claim never uses io.save except [save]
claim never uses save except [save_measured, save_reports, save_table]
claim never uses save_preview except [save_reports]
claim never uses save_measured except [save_results]
claim never uses save_reports except [save_results]
claim never uses save_table except [save_results]

type Bits = Int where 8 <= it <= 16

// Fits a color correction between two cameras, and writes it as a lookup table.
data Options {
  pairs: cli.File,  // a CSV file of from_r, from_g, from_b, to_r, to_g, to_b, name, skin, important
  out: cli.File,  // the folder to write to
  bits: Bits = 8,  // the depth of the values in PAIRS, or of those that are measured
  sample: Bool,  // measure the pairs: PAIRS has from_photo, from_at, to_photo, to_at, size, chart
  drop_suspects: Bool,  // fit the table again, without the pairs in suspects.csv
  previews: List<cli.File>,  // a PPM photo from the camera to correct
}

Options is cli.Cli {
  pairs as "PAIRS", out as "OUT", previews as "--preview PHOTO"
}

fn Options.full_scale(self) -> FullScale { FullScale((1 << @bits) - 1) }

type Failure = bad_input(Text) | write_failed(Text)

fn unreadable(error: io.Error) -> Failure { :bad_input("{error}") }
fn unwritable(error: io.Error) -> Failure { :write_failed("{error}") }
fn bad_pairs(file: cli.File, message: Str) -> Failure { :bad_input("{file.text()}: {message}") }

// Each step has the claims on what it does with its arguments. Those here tie the steps together,
// or are about the run as a whole.
fn run(options: Options) -> Verdict {
  // The pairs that are judged are the shoot's. What's saved, in OUT, is that shoot and its
  // decision.
  claim before judge_pairs(given, samples) {
    given == options
      and any read_shoot(asked) returned shoot { asked == options and shoot.pairs == samples }
  }

  claim before save_results(out, shoot, decided) {
    out.folder == options.out.path()
      and read_shoot(options) returned shoot
      and judge_pairs(options, shoot.pairs) returned decided
  }

  claim if succeeds {
    any save_results(_, _, decided) returned _ { decided.verdict == result }
  }

  // No input is overwritten.
  claim before io.save(path, _, _) { spares_inputs(options, path) }
  claim before save_preview(out, index, _, _) {
    spares_inputs(options, path_in(out.folder, preview_name(index)))
  }

  claim before check_output(inputs, _) { Inputs.of(options: options) returned inputs }

  // A run that's rejected or fails leaves the last table alone, unless the table's own save failed.
  claim if succeeds and result is :accepted(_) {
    save_table returned _
  } else {
    save_table never returned _
      and (save_table never called or save_table failed Failure(_) or fails :write_failed(_))
  }

  shoot = read_shoot(options)
  out = Destination { folder: options.out.path(), inputs: shoot.inputs }
  check_outputs(out.inputs, out.folder, shoot.photos.size, shoot.is_measured)
  print_left_out(shoot.left_out)
  decided = judge_pairs(options, shoot.pairs)
  save_results(out, shoot, decided)
  decided.verdict
}

fn print_left_out(left_out: [LeftOut]) {
  for pair in left_out {
    io.write_stdout(report.left_out_line(pair)) catch e { fail unwritable(e) }
  }
}

fn judge_pairs(options: Options, samples: [Pair]) -> Decision {
  // The verdict is on all these pairs, and suspects are dropped just when that's asked for.
  claim before decision.decide(judged, drops_suspects) {
    judged == samples and judged.size > 0 and drops_suspects == options.drop_suspects
  }

  claim if succeeds { decision.decide returned result }

  // With --sample, every pair may have been left out.
  if samples.is_empty() {
    fail bad_pairs(options.pairs, rows.Problem.no_pairs.message())
  }

  decision.decide(samples, options.drop_suspects) catch problem {
    fail Failure.bad_input(report.refusal(problem, options.bits))
  }
}

// Prints the message on standard error, with any control characters escaped, and returns the code.
fn report_error(exit_code: u8, message: Str) -> u8 {
  io.report(exit_code, "colormatch: {system.unquoted_line(message)}")
}

fn main() -> u8 {
  // Once the command line is understood, the exit code is 0 just when a table was written.
  claim if cli.read<Options> returned _ {
    run.calls.size == 1 and (result == 0) == (run returned :accepted(_))
  }

  options = cli.read<Options>("colormatch") catch e { return cli.report(e) }
  verdict = run(options) catch failure {
    return match failure {
      :bad_input(message) => report_error(2, message)
      :write_failed(message) => report_error(3, message)
    }
  }

  match verdict {
    :accepted(_) => 0
    :rejected(fault) => report_error(1, report.rejection(fault))
    :rejected_with_suspects(fault) => report_error(1, report.rejection_with_suspects(fault))
  }
}

// The last step of a run, which writes its files and prints its summary.
part of main

const table_name = "match.cube"
const suspects_name = "suspects.csv"
const swatches_name = "swatches.png"
const measured_name = "measured.csv"

fn preview_name(index: Size) -> Text {
  claim result != table_name and result != measured_name

  "preview-{index + 1}.png"
}

fn path_in(folder: Path, name: Str) -> Path { "{folder}/{name}" }

// The folder to write to, and the files that mustn't be replaced there.
type Destination { folder: Path, inputs: read Inputs }

fn save_results(out: Destination, shoot: Shoot, decided: Decision) {
  // Measured pairs are saved, whatever the verdict. Otherwise nothing is saved under that name.
  claim before save_measured(into, samples) {
    shoot.is_measured and into.folder == out.folder and samples == shoot.pairs
  }

  claim before save(_, name, _) { shoot.is_measured or name != measured_name }
  claim if succeeds and shoot.is_measured { save_measured returned _ }

  // A preview is corrected by the table that was accepted.
  claim before save_preview(_, _, _, edges) { decided.verdict == :accepted(edges.table) }

  // No table is saved until the summary has ended with any warning of the folder's old previews.
  claim before save_table(_, _) {
    any io.list_names(listed) returned names {
      listed == out.folder and any io.write_stdout(printed) returned _ {
        printed.ends_with(report.old_previews_line(count_old_previews(names, shoot.photos.size)))
      }
    }
  }

  {
    // Runs take turns, so that two of them don't mix their files.
    io.make_folders(out.folder)
    _lock = io.lock("{out.folder}/")
    if shoot.is_measured { save_measured(out, shoot.pairs) }
    suspect_count = save_reports(out, shoot.pairs, decided, shoot.photos)
    old_count = if decided.verdict is :accepted(_) {
      count_old_previews(io.list_names(out.folder), shoot.photos.size)
    } else {
      0
    }

    io.write_stdout(
      report.summary(decided.outcome, decided.refit, suspect_count, suspects_name, old_count)
    )

    // This is last, so that a run that fails keeps the old table.
    if decided.verdict is :accepted(lookup) { save_table(out, lookup) }
  } catch io.Error(e) {
    fail unwritable(e)
  }
}

fn save(out: Destination, name: Str, contents: [u8]) {
  // An earlier check won't do, since an input may have been moved here since.
  claim before io.save(path, _, _) { check_output(output: path) returned _ }

  output = path_in(out.folder, name)
  check_output(out.inputs, output)
  io.save(output, contents)
}

fn save_measured(out: Destination, samples: [Pair]) {
  claim before io.save(path, contents, _) {
    path == path_in(out.folder, measured_name) and contents == pairs.csv_text(samples).bytes
  }

  claim if succeeds { io.save returned _ }

  save(out, measured_name, pairs.csv_text(samples))
}

// Saves the reports on the match, and returns the number of suspects. The previews spend much of
// their time waiting for the disk, so the suspects are found meanwhile.
fn save_reports(out: Destination, samples: [Pair], decided: Decision, photos: [Photo]) -> Size {
  claim before save(_, name, _) { name != table_name }
  claim before io.save(path, _, _) {
    path == path_in(out.folder, suspects_name) or path == path_in(out.folder, swatches_name)
  }

  claim before save_preview(into, index, _, edges) {
    into.folder == out.folder and index < photos.size and decided.verdict == :accepted(edges.table)
  }

  claim before check_output(inputs, _) { inputs == out.inputs }

  // The list is written even for a rejected correction, since a bad pair is often the cause.
  :accepted(lookup) = decided.verdict else return save_suspects(out, decided)
  (_, suspect_count) = tasks.all(
    () => save_previews(out, photos, lookup),
    () => {
      _ = tasks.sleep(0s)  // This task starts first, so it lets the other start its threads.
      count = save_suspects(out, decided)
      save(out, swatches_name, png.encode(swatches.draw(samples, lookup)))
      count
    },
  )

  suspect_count
}

fn save_suspects(out: Destination, decided: Decision) -> Size {
  doubted = decided.suspects()
  save(out, suspects_name, suspects.csv_text(doubted))
  doubted.size
}

fn save_table(out: Destination, lookup: Table) {
  claim before io.save(path, contents, _) {
    path == path_in(out.folder, table_name) and contents == lookup.cube_text().bytes
  }

  claim if succeeds { io.save returned _ }
  claim if fails Failure(_) { io.save never called }

  save(out, table_name, lookup.cube_text())
}

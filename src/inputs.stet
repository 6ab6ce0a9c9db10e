// Keeps a run from overwriting the files that it reads.
part of main

// A file that the run reads, and what it's called in a message.
type Input { path: Path, name: Text }

fn Input.of(file: cli.File) -> Input { Input { path: file.path(), name: file.text() } }

// A file's device and inode, which are the same whatever it's called.
type Identity = (Int, Int)

type Inputs {
  files: Map<Identity, Input>,
  sampled: Map<Text, Identity>,  // The file that each photo's name in PAIRS leads to.
}

fn identity_of(stat: io.Stat) -> Identity { (stat.device, stat.inode) }

fn Inputs.of(options: Options, places: [Place]) -> Inputs {
  claim if succeeds {
    is_listed(result.files, options.pairs.path())
      and every file in options.previews { is_listed(result.files, file.path()) }
  }

  claim if succeeds {
    every place in places {
      is_sampled(result.files, place.from.photo) and is_sampled(result.files, place.to.photo)
    }
  }

  var files = Map<Identity, Input>()
  files.put(identify(options.pairs.path()), Input.of(options.pairs))
  for file in options.previews { files.put(identify(file.path()), Input.of(file)) }

  var sampled = Map<Text, Identity>()
  names = photo_names(places).keys()
  for at, name in names {
    invariant every done in names[..at] { is_sampled(files, done) }

    input = sampled_photo(options.pairs, name)
    identity = identify(input.path)
    files.put(identity, input)
    sampled.put(name, identity)
  }

  Inputs { files, sampled }
}

fn identify(input: Path) -> Identity {
  found = io.stat(input) catch e { fail unreadable(e) }
  identity_of(found else fail unreadable(io.error(input, :missing)))
}

// The system has said which file the input is, and that file is listed.
spec fn is_listed(files: Map<Identity, Input>, input: Path) -> Bool {
  any io.stat(asked) returned some(stat) { asked == input and files.has((stat.device, stat.inode)) }
}

// The file that a name in PAIRS was taken for is listed.
spec fn is_sampled(files: Map<Identity, Input>, name: Str) -> Bool {
  any sampled_photo(_, written) returned input { written == name and is_listed(files, input.path) }
}

// The system has said that the path leads to none of the listed files.
spec fn is_no_input(inputs: Inputs, path: Path) -> Bool {
  any io.stat(asked) returned found {
    asked == path and not (found is some(stat) and inputs.files.has((stat.device, stat.inode)))
  }
}

// The same, of the files that were listed for these options.
spec fn spares_inputs(options: Options, path: Path) -> Bool {
  any Inputs.of(given, _) returned inputs { given == options and is_no_input(inputs, path) }
}

// Fails if any file that this run may write is one of its inputs.
fn check_outputs(inputs: Inputs, folder: Path, photo_count: Size, is_measured: Bool) {
  claim if succeeds {
    is_no_input(inputs, path_in(folder, table_name))
      and is_no_input(inputs, path_in(folder, suspects_name))
      and is_no_input(inputs, path_in(folder, swatches_name))
      and (not is_measured or is_no_input(inputs, path_in(folder, measured_name)))
      and every index in 0..photo_count {
        is_no_input(inputs, path_in(folder, preview_name(index)))
      }
  }

  check_output(inputs, path_in(folder, table_name))
  check_output(inputs, path_in(folder, suspects_name))
  check_output(inputs, path_in(folder, swatches_name))
  if is_measured { check_output(inputs, path_in(folder, measured_name)) }
  for index in 0..photo_count { check_output(inputs, path_in(folder, preview_name(index))) }
}

fn check_output(inputs: Inputs, output: Path) {
  claim if succeeds { is_no_input(inputs, output) }

  found = io.stat(output) catch e { fail unwritable(e) }
  if found is some(stat) and inputs.files.get(identity_of(stat)) is some(input) {
    fail Failure.bad_input("{input.name} is an input, and would be overwritten")
  }
}

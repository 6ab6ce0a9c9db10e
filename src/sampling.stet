// With --sample, finds the photos that PAIRS names, and measures the pairs in them.
part of main

fn measured_shoot(options: Options) -> Shoot {
  places = parse_file(options.pairs, text => places.parse(text))
  inputs = Inputs.of(options, places)
  album = Album.check(options.pairs, inputs.sampled)
  Survey { pairs: samples, left_out } =
    measure_pairs(options.pairs, places, album, options.full_scale())
  photos = options.previews.map(file => album.find(Input.of(file)) else check_photo(Input.of(file)))
  Shoot { inputs, pairs: samples, photos, is_measured: true, left_out }
}

// PAIRS is the photographer's own file, so it may name a photo anywhere, as --preview may.
fn sampled_photo(pairs_file: cli.File, name: Str) -> Input {
  folder = if name.starts_with("/") { "" } else { "{pairs_file.setting().parent_folder()}/" }
  Input { path: system.any_path(folder + system.decode_file_name(name)), name }
}

// The photos that PAIRS names.
type Album { identities: Map<Text, Identity>, photos: Map<Identity, Photo> }

// Each file is checked once, whatever names it has, since a pipe can't be read again.
fn Album.check(pairs_file: cli.File, identities: Map<Text, Identity>) -> Album {
  var photos = Map<Identity, Photo>()
  for name, identity in identities {
    if not photos.has(identity) {
      photos.put(identity, check_photo(sampled_photo(pairs_file, name)))
    }
  }

  Album { identities, photos }
}

fn Album.named(self, name: Str) -> read Photo {
  identity = @identities.get(name) else panic("every photo has been found")
  @photos.get(identity) else panic("every photo has been checked")
}

// A photo that's sampled and previewed too is also checked only once.
fn Album.find(self, file: Input) -> Photo? {
  if @photos.is_empty() { return none }
  Photo { ..try @photos.get(identify(file.path)), file }
}

fn measure_pairs(
  pairs_file: cli.File,
  places: [Place],
  album: Album,
  full_scale: FullScale,
) -> Survey {
  // Nothing is measured until all the places have been checked, and none of them is lost.
  claim before measure(_, _, _) { layout.check(places: places) returned _ }
  claim if succeeds { result.pairs.size + result.left_out.size == places.size }
  claim if succeeds {
    every pair in result.pairs { pair.full_scale == full_scale }
  }

  var files = Map<Text, layout.File>()
  for name, identity in album.identities {
    files.put(name, layout.File { identity, header: album.named(name).header })
  }

  layout.check(places, files) catch problem { fail bad_pairs(pairs_file, problem.message()) }

  var found = Survey {}
  for place in places {
    from = measure(place.from.square, album.named(place.from.photo), full_scale)
    to = measure(place.to.square, album.named(place.to.photo), full_scale)
    found.add(place, from, to, full_scale)
  }

  found
}

fn measure(square: Square, original: Photo, full_scale: FullScale) -> Reading {
  with_reader(
    original,
    read => patch.measure(square, original.header, full_scale, read),
  ) catch photo.Problem(problem) {
    fail bad_photo(original.file, problem)
  }
}

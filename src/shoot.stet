// The first step of a run, which reads and checks all that it's given.
part of main

type Shoot {
  inputs: Inputs,
  pairs: List<Pair>,
  photos: List<Photo>,  // Those to preview.
  is_measured: Bool = false,
  left_out: List<LeftOut> = [],
}

fn read_shoot(options: Options) -> Shoot {
  // The pairs are all those of the file, or with --sample, all that weren't left out.
  claim if succeeds and options.sample {
    any measure_pairs(_) returned found { found.pairs == result.pairs }
  }

  claim if succeeds and not options.sample { parse_file<Pair>(options.pairs) returned result.pairs }
  claim if succeeds {
    result.is_measured == options.sample
      and result.photos.size == options.previews.size
      and every pair in result.pairs { (pair.full_scale > 255) == (options.bits > 8) }
  }

  // The inputs include every photo that PAIRS names.
  claim before Inputs.of(_, places) {
    if options.sample {
      parse_file<Place>(options.pairs) returned places
    } else {
      places.is_empty()
    }
  }

  // No more than 20,000 pairs are ever fitted, or have their photos looked for.
  claim if succeeds { result.pairs.size <= 20_000 }
  claim before Inputs.of(_, places) { places.size <= 20_000 }

  if options.sample { measured_shoot(options) } else { typed_shoot(options) }
}

fn typed_shoot(options: Options) -> Shoot {
  inputs = Inputs.of(options, [])
  samples = parse_file(options.pairs, text => pairs.parse(text, options.full_scale()))
  photos = options.previews.map(file => check_photo(Input.of(file)))
  Shoot { inputs, pairs: samples, photos }
}

fn parse_file<T: Owned>(file: cli.File, parse: fn(Str) -> List<T> fails rows.Problem) -> List<T> {
  text = io.read_text(file.path()) catch e { fail unreadable(e) }
  parse(text) catch problem { fail bad_pairs(file, problem.message()) }
}

import random

data Picture { width: Size, maximum: FullScale, pixels: List<[Int; 3]> }

fn Picture.file(self) -> List<u8> {
  var file = copy "P6 {@width} {@pixels.size / @width} {@maximum}\n".bytes
  for pixel in @pixels {
    for value in pixel {
      if @maximum > 255 { file.put_be16(u16(value)) } else { file.push(u8(value)) }
    }
  }

  file
}

fn measure_file(file: [u8], square: Square, full_scale: FullScale) -> Reading {
  header = photo.parse_header(file)
  measure(square, header, full_scale, (at, edit row) => row.copy_from(file[at..][..row.size]))
}

// Measures nine pixels with these reds and blues, in a photo whose maximum is 120.
fn reading_with(reds: [Int; 9], blues: [Int; 9] = [30; 9]) -> Reading {
  pixels = List.filled_by(9, at => [reds[at], 60, blues[at]])
  picture = Picture { width: 3, maximum: 120, pixels }
  measure_file(picture.file(), Square { x: 1, y: 1, radius: 1 }, 120)
}

test "a patch is only clipped if a value that's kept is 0 or the maximum" {
  expect reading_with([120, 120, 119, 119, 119, 119, 119, 119, 119]) == :good([119, 60, 30])
  expect reading_with([120, 120, 120, 119, 119, 119, 119, 119, 119]) == :bad(:clipped)
  expect reading_with([0, 0, 1, 1, 1, 1, 1, 1, 1]) == :good([1, 60, 30])
  expect reading_with([0, 0, 0, 1, 1, 1, 1, 1, 1]) == :bad(:clipped)
}

test "a patch is uneven if its kept values span more than an eighth" {
  expect reading_with([0, 0, 50, 50, 50, 50, 65, 120, 120]) == :good([53, 60, 30])
  expect reading_with([0, 0, 50, 50, 50, 50, 66, 120, 120]) == :bad(:uneven)
}

test "a patch that's uneven in one channel and clipped in another is clipped" {
  expect reading_with([9, 9, 9, 9, 9, 90, 90, 90, 90], [each(0, 120); 9]) == :bad(:clipped)
}

test "a patch may touch each edge of its photo, and not cross it" {
  header = photo.parse_header("P6 6 5 255\n")
  (x, y) = (each(0..7), each(0..6))
  expect Square { x, y, radius: 1 }.is_inside(header) == (x is 1..=4 and y is 1..=3)
}

test "a value that has risen above the maximum since the check is refused" {
  expect measure_file(
    "P6 1 1 98\nabc",
    Square { x: 0, y: 0, radius: 0 },
    255,
  ) fails photo.Problem.too_bright
}

// A photo of noise, with a square in it that's nearly flat apart from its specks.
data Scene { picture: Picture, square: Square, clean: List<[Int; 3]>, all: List<[Int; 3]> }

fn scene_of(seed: Int, maximum: FullScale) -> Scene {
  var rng = random.new(seed)
  radius = rng.below(5)
  side = 2 * radius + 1
  (left, top) = (rng.below(3), rng.below(3))
  (width, height) = (left + side + rng.below(3), top + side + rng.below(3))
  var pixels = List.filled_by(width * height, _ => noise([0; 3], maximum, edit rng))

  spread = rng.below(maximum / 3 + 1)
  base = noise([0; 3], maximum - spread, edit rng)
  clean_count = side * side - rng.below(side * side / 4 + 1)
  clean = List.filled_by(clean_count, _ => noise(base, spread, edit rng))
  speck = [0; 3].map(_ => maximum * rng.below(2))
  var all = clean + List.filled(side * side - clean_count, [speck[0], speck[1], speck[2]])
  rng.shuffle(edit all)
  for at, pixel in all { pixels[(top + at / side) * width + left + at % side] = pixel }

  square = Square { x: left + radius, y: top + radius, radius }
  Scene { picture: Picture { width, maximum, pixels }, square, clean, all }
}

fn noise(base: [Int; 3], spread: Int, edit rng: random.Rng) -> [Int; 3] {
  var pixel = base
  for edit value in pixel { value += rng.below(spread + 1) }
  pixel
}

// The plain version, which sorts.
fn plain_reading(pixels: [[Int; 3]], maximum: Int, full_scale: Int) -> Reading {
  dropped = pixels.size / 4
  channels = List.filled_by(3, channel => {
    sorted = pixels.map(pixel => pixel[channel]).sorted()
    copy sorted[dropped..pixels.size - dropped]
  })

  if channels.any(kept => kept.has(0) or kept.has(maximum)) { return :bad(:clipped) }
  if channels.any(kept => F64(kept[kept.size - 1] - kept[0]) > F64(maximum) / 8.0) {
    return :bad(:uneven)
  }

  means = channels.map(kept => plain_scaled(kept.sum(), kept.size * maximum, full_scale))
  :good([means[0], means[1], means[2]])
}

fn plain_scaled(part: Int, whole: Int, full_scale: Int) -> u16 {
  u16((F64(part * full_scale) / F64(whole)).round().to_int(0, full_scale) else panic("too bright"))
}

test "a reading is what sorting the patch's own pixels gives" (seed: Int, any_scale: FullScale) {
  (maximum, full_scale) = (each(126, 255, 256, any_scale), each(255, 65_535))
  scene = scene_of(seed, maximum)
  expect measure_file(scene.picture.file(), scene.square, full_scale)
    == plain_reading(scene.all, maximum, full_scale)
}

test "specks on a quarter of a patch don't pull it outside the range of the rest" (seed: Int) {
  scene = scene_of(seed, 1023)
  :good(measured) = measure_file(scene.picture.file(), scene.square, 1023) else return
  for channel, value in measured {
    expect scene.clean.any(pixel => pixel[channel] <= value)
    expect scene.clean.any(pixel => pixel[channel] >= value)
  }
}

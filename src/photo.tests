import random
import ./lut { Table }
import ./png { Picture }

fn ppm(header: Str, raster: [u8]) -> List<u8> { concat([header, raster]) }

fn parse(file: [u8]) -> Header {
  header = parse_header(file)
  check(header, file.size, (at, edit band) => band.copy_from(file[at..][..band.size]))
  header
}

fn preview(file: [u8], lookup: Table) -> List<u8> {
  var output = List<u8>()
  write_preview(
    parse(file),
    lookup.edges(),
    (at, edit band) => band.copy_from(file[at..][..band.size]),
    piece => output.extend(piece),
  )
  output
}

test "the identity table gives back an 8-bit photo exactly" {
  raster = List.filled_by(3 * 200 * 100, at => u8(at * 7 % 256))
  expect preview(ppm("P6\n200 100\n255\n", raster), Table.identity())
    == png.encode(Picture { width: 200, height: 100, bytes: raster })
}

test "a 16-bit photo is corrected, and rounded to 8 bits" {
  redder = Table.of(Table.identity().entries.map(entry => color.shifted(entry, [0.2, 0.0, 0.0])))
  expect preview(ppm("P6 1 1 65535\n", [0x10, 0x10, 0x01, 0x90, 0xff, 0xff]), redder)
    == png.encode(Picture { width: 1, height: 1, bytes: [16 + 51, 2, 255] })
}

test "comments are skipped, and pixels may look like spaces" {
  file = ppm("P6\n# by hand\n1 # wide\n1\n255\n", "\n #")
  expect file[parse(file).size..] == "\n #".bytes
}

test "a comment may end with a carriage return" {
  file = ppm("P6\r# by hand\r1 1\r255\r", "abc")
  expect file[parse(file).size..] == "abc".bytes
}

// What the format allows between the parts of a header.
table Gap    | text: Str {
  space      | " "
  tab        | "\t"
  lf         | "\n"
  cr         | "\r"
  comment_lf | "# 7 8\n"
  comment_cr | "#9\r"
}

test "a header means the same however it's spaced" (
  gaps: [(Gap, List<Gap>); 3],
  width: Extent,
  height: Extent,
  full_scale: FullScale,
  raster: List<u8>,
) {
  var text = "P6"
  for at, number in [Int(width), height, full_scale] {
    for gap in [gaps[at].0] + gaps[at].1 { text.add(gap.text) }
    text.add_int(number)
  }

  text.add(each(" ", "\t", "\n", "\r"))
  expect parse_header(ppm(text, raster)) == Header { width, height, full_scale, size: text.size }
}

test "a bad photo is refused" {
  expect parse(ppm("P3 1 1 255\n", "0 0 0")) fails :not_ppm
  header =
    each("P6", "P6 0 1 255\n", "P6 1 1 65536\n", "P6 1 1 255x", "P6 1 99999999999999999999 9\n")
  expect parse(ppm(header, [1, 2, 3])) fails :bad_header
  expect parse(ppm("P6 1 1 255\n", [1, 2])) fails :wrong_size
  expect parse(ppm("P6 1 1 255\n", [1, 2, 3, 4])) fails :wrong_size
  expect parse(ppm("P6 2147483647 2147483647 65535\n", [])) fails :wrong_size
  expect parse(ppm("P6 1 1 100\n", [1, 101, 3])) fails :too_bright
}

test "a damaged photo is corrected or refused, without a panic" (position: u8, new_byte: u8?) {
  var file = ppm("P6 #c\n2 1 300\n", [0, 1, 0, 2, 1, 3, 0, 4, 0, 5, 1, 44])
  at = Int(position) % file.size
  if new_byte is some(byte) { file[at] = byte } else { file.truncate(at) }
  _ = parse(file) catch _ { return }
  expect preview(file, Table.identity()).size
    == png.encode(Picture { width: 2, height: 1, bytes: [0, 0, 0, 0, 0, 0] }).size
}

test "a value that's too bright is found in the last band" {
  var raster = List.filled(2 * 3 * 200 * 100, u8(1))
  expect parse(ppm("P6 200 100 257\n", raster)).full_scale == 257
  raster[raster.size - 1] = 2
  expect parse(ppm("P6 200 100 257\n", raster)) fails :too_bright
}

test "part of a header is never taken for the whole" {
  header = "P6 #c\n20 10 65535\n"
  expect parse_header(header.bytes[..each(2..header.size)]) fails :bad_header
}

// The plain version, which looks up one pixel at a time.
fn plain_correct(values: [Int], full_scale: FullScale, lookup: Table) -> List<u8> {
  var output = List<u8>()
  for pixel in values.chunks(3) {
    levels = pixel.map(value => color.level_of(value, full_scale))
    for level in lookup.look_up([levels[0], levels[1], levels[2]]) {
      output.push(u8(color.value_of(level, 255)))
    }
  }

  output
}

fn raster_of(values: [Int], full_scale: FullScale) -> List<u8> {
  var raster = List<u8>()
  for value in values {
    if full_scale > 255 { raster.put_be16(u16(value)) } else { raster.push(u8(value)) }
  }

  raster
}

// Half of the numbers are at an end of their range, which also makes many ties.
fn often_extreme(limit: Int, edit rng: random.Rng) -> Int {
  if rng.below(2) == 0 { limit * rng.below(2) } else { rng.below(limit + 1) }
}

test "vectors correct pixels exactly as a plain lookup does" (seed: Int, any_scale: FullScale) {
  var rng = random.new(seed)
  lookup = Table.of(List.filled_by(lut.node_count, _ => [
    Level(often_extreme(color.white, edit rng)),
    Level(often_extreme(color.white, edit rng)),
    Level(often_extreme(color.white, edit rng)),
  ]))
  edges = lookup.edges()
  for full_scale in [255, 65_535, any_scale] {
    for count in [1, batch_size, 4 * batch_size + rng.below(batch_size)] {
      values = List.filled_by(3 * count, _ => often_extreme(full_scale, edit rng))
      var output = List.filled(values.size, u8(0))
      correct(raster_of(values, full_scale), full_scale, edges, edit output)
      expect output == plain_correct(values, full_scale, lookup)
    }
  }
}

test "every value is read as its nearest level" {
  full_scale = each(1, 254, 255, 256, 4095, 65_534, 65_535)
  values = List.filled_by(full_scale + 1, value => value)
  var levels: List<Level> = List.filled(values.size, 0)
  read_levels(raster_of(values, full_scale), full_scale, edit levels)
  expect levels == values.map(value => color.level_of(value, full_scale))
}

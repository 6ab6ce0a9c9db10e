// Reads a photograph from a binary PPM file, to correct it for a preview or to measure a patch.
//
// Only a band of a photo is in memory at once. It comes from a function `read`, which fills a
// buffer with the file's bytes from an offset on.
part photo_proofs

import ./color { Color, FullScale, Level }
import ./lut { Batch, Edges, Paths, Table, batch_size, previewed }
import ./png { Extent }

pub type Header {
  pub readonly width: Extent,
  pub readonly height: Extent,
  pub readonly full_scale: FullScale,  // If this is over 255, each value is two bytes, big-endian.
  size: Size,
}

// A band stays in a core's cache while it's read, corrected and encoded.
const values_per_band = 3 * 16_384

pub table Problem | message: Str {
  not_ppm         | "it isn't a binary PPM (P6) picture"
  bad_header      | "its width, height or maximum value is missing or out of range"
  wrong_size      | "its size doesn't match its header"
  too_bright      | "it has a value above its header's maximum"
}

// `head` is the file, or its start. If it ends within the header, that's a `bad_header`.
pub fn parse_header(head: [u8]) -> Header {
  if not head.starts_with("P6") { fail Problem.not_ppm }
  var at = 2
  width = Extent.of(header_number(head, edit at)) else fail Problem.bad_header
  height = Extent.of(header_number(head, edit at)) else fail Problem.bad_header
  full_scale = FullScale.of(header_number(head, edit at)) else fail Problem.bad_header
  if at == head.size or not head[at].is_space() { fail Problem.bad_header }
  Header { width, height, full_scale, size: at + 1 }
}

const digits = ascii_set("0123456789")
const line_ends = ascii_set("\n\r")

// Skips spaces and comments, and reads the number after them.
fn header_number(file: [u8], edit at: Int) -> Int {
  while file.get(at) is some(byte) and (byte.is_space() or byte == '#') {
    at += if byte == '#' { file[at..].find_in(line_ends) else file.size - at } else { 1 }
  }

  start = at
  at = file.skip(start, digits)
  file[start..at].to_int() else fail Problem.bad_header
}

fn value_size(full_scale: FullScale) -> Int {
  if full_scale > 255 { 2 } else { 1 }
}

inline fn value_at(raster: [u8], index: Int, full_scale: FullScale) -> Int {
  if value_size(full_scale) == 1 { return raster[index] }
  Int(raster[2 * index]) * 256 + raster[2 * index + 1]
}

// Fails unless the rest of the file is the raster that the header describes.
pub fn check<E>(header: Header, file_size: Int, read: fn(Int, edit [u8]) fails E) {
  raster_size = file_size - header.size
  pixel_size = 3 * value_size(header.full_scale)
  if raster_size % pixel_size != 0 or raster_size / pixel_size != header.width * header.height {
    fail Problem.wrong_size
  }

  if can_be_too_bright(header.full_scale) {
    each_band(header, read, _ => {})
  }
}

// Passes the corrected photo to `write`, as a PNG file.
pub fn write_preview<E>(
  header: Header,
  edges: Edges,
  read: fn(Int, edit [u8]) fails E,
  write: fn([u8]) fails E,
) {
  claim before correct(_, _, used, _) { used.table == edges.table }

  var encoder = png.Encoder(header.width, header.height), pixels = List<u8>()
  each_band(header, read, band => {
    count = band.size / value_size(header.full_scale)
    pixels.grow_to(count, 0)
    correct(band, header.full_scale, edges, edit pixels[..count])
    encoder.add(pixels[..count], write)
  })
}

// Returns the values of `count` pixels in row `y`, from column `left` on.
pub fn read_row<E>(
  header: Header,
  left: Size,
  y: Size,
  count: Size,
  read: fn(Int, edit [u8]) fails E,
) -> List<u16> {
  require left + count <= header.width, y < header.height

  full_scale = header.full_scale
  pixel_size = 3 * value_size(full_scale)
  var raster = List.filled(count * pixel_size, u8(0))
  read(header.size + (y * header.width + left) * pixel_size, edit raster)
  values = List.filled_by(3 * count, at => u16(value_at(raster, at, full_scale)))

  // The file may have changed since it was checked.
  if values.any(value => value > full_scale) { fail Problem.too_bright }
  values
}

// Reads the raster in order, and fails at a band that has a value above the maximum.
fn each_band<E>(header: Header, read: fn(Int, edit [u8]) fails E, handle: fn([u8]) fails E) {
  full_scale = header.full_scale
  raster_size = 3 * header.width * header.height * value_size(full_scale)
  var buffer = List.filled(min(raster_size, values_per_band * value_size(full_scale)), u8(0))
  for start in 0..raster_size by buffer.size {
    edit band = buffer.first_items(raster_size - start)
    read(header.size + start, edit band)
    if can_be_too_bright(full_scale) and largest_value(band, full_scale) > full_scale {
      fail Problem.too_bright
    }

    handle(band)
  }
}

fn can_be_too_bright(full_scale: FullScale) -> Bool { full_scale != 255 and full_scale != 65_535 }

simd fn largest_value(raster: [u8], full_scale: FullScale) -> Int {
  var largest: u16 = 0
  for index in 0..raster.size / value_size(full_scale) {
    largest = max(largest, u16(value_at(raster, index, full_scale)))
  }

  largest
}

// Turns whole pixels of a raster into corrected 8-bit ones.
fn correct(raster: [u8], full_scale: FullScale, edges: Edges, edit output: [u8]) {
  require raster.size == output.size * value_size(full_scale), output.size % 3 == 0

  claim every at in 0..output.size {
    output[at] == plain_byte(raster, at, full_scale, edges.table)
  }

  size = value_size(full_scale)
  var levels: Batch = [0; 3 * batch_size], paths = Paths()
  for start in 0..output.size by levels.size {
    count = min(levels.size, output.size - start)
    read_levels(raster[size * start..][..size * count], full_scale, edit levels[..count])
    prove every at in 0..count { levels[at] == stored_level(raster, start + at, full_scale) }
    prove start % 3 == 0 and count % 3 == 0
    if count == levels.size {
      edges.correct(levels, edit paths, edit output[start..][..count])
    } else {
      var padded = [u8(0); 3 * batch_size]
      edges.correct(levels, edit paths, edit padded)
      output[start..].copy_from(padded[..count])
    }

    prove every at in start..start + count {
      output[at] == plain_byte(raster, at, full_scale, edges.table)
    } by {
      prove output[at]
        == previewed(edges.table, lut.color_at(levels, (at - start) / 3), (at - start) % 3)
      batch_has_pixel(raster, full_scale, levels[..count], start, at)
    }
  }
}

// Each is `color.level_of` a value, in a form that vectors can do.
simd fn read_levels(raster: [u8], full_scale: FullScale, edit levels: [Level]) {
  require raster.size == levels.size * value_size(full_scale)

  claim every at in 0..levels.size { levels[at] == stored_level(raster, at, full_scale) }

  if full_scale == 255 {
    for at in 0..levels.size { levels[at] = u16(raster[at]) * 256 }
  } else if full_scale == 65_535 {
    for at in 0..levels.size {
      value = raster.load_be16(2 * at)
      levels[at] = value - value.saturating_add(128) / 257
    }
  } else {
    for at in 0..levels.size {
      levels[at] = color.level_of(value_at(raster, at, full_scale), full_scale)
    }
  }
}

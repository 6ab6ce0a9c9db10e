// Reads a photograph from a binary PPM file, and corrects it for a preview.
import ./color { FullScale }
import ./lut { Table }
import ./png { Extent, Picture }

pub type Photo {
  width: Extent,
  height: Extent,
  full_scale: FullScale,
  raster: List<u8>,  // If full_scale is over 255, each value is two bytes, big-endian.
}

pub table Problem | message: Str {
  not_ppm         | "it isn't a binary PPM (P6) picture"
  bad_header      | "its width, height or maximum value is missing or out of range"
  wrong_size      | "its size doesn't match its header"
  too_bright      | "it has a value above its header's maximum"
}

pub fn parse(take file: List<u8>) -> Photo {
  if not file.starts_with("P6") { fail Problem.not_ppm }
  var at = 2
  width = Extent.of(header_number(file, edit at)) else fail Problem.bad_header
  height = Extent.of(header_number(file, edit at)) else fail Problem.bad_header
  full_scale = FullScale.of(header_number(file, edit at)) else fail Problem.bad_header
  if at == file.size or not file[at].is_space() { fail Problem.bad_header }
  file.remove_range(0, at + 1)

  pixel_size = 3 * value_size(full_scale)
  if file.size % pixel_size != 0 or file.size / pixel_size != width * height {
    fail Problem.wrong_size
  }

  if largest_value(file, full_scale) > full_scale { fail Problem.too_bright }
  Photo { width, height, full_scale, raster: file }
}

const digits = ascii_set("0123456789")

// Skips spaces and comments, and reads the number after them.
fn header_number(file: [u8], edit at: Int) -> Int {
  while file.get(at) is some(byte) and (byte.is_space() or byte == '#') {
    at += if byte == '#' { file[at..].find_or_end('\n') } else { 1 }
  }

  start = at
  at = file.skip(start, digits)
  file[start..at].to_int() else fail Problem.bad_header
}

fn value_size(full_scale: FullScale) -> Int {
  if full_scale > 255 { 2 } else { 1 }
}

inline fn value_at(raster: [u8], index: Int, full_scale: FullScale) -> Int {
  if value_size(full_scale) == 1 { return raster[index] }
  Int(raster[2 * index]) * 256 + raster[2 * index + 1]
}

fn largest_value(raster: [u8], full_scale: FullScale) -> Int {
  var largest = 0
  for index in 0..raster.size / value_size(full_scale) {
    largest = max(largest, value_at(raster, index, full_scale))
  }

  largest
}

pub fn Photo.corrected(self, lookup: Table) -> Picture {
  levels = List.filled_by(@full_scale + 1, value => color.level_of(value, @full_scale))
  var bytes = List.filled(3 * @width * @height, u8(0))
  bytes.parallel_chunks(3 * 16_384, (start, edit chunk) => {
    for at in 0..chunk.size by 3 {
      output = lookup.look_up([
        levels[value_at(@raster, start + at, @full_scale)],
        levels[value_at(@raster, start + at + 1, @full_scale)],
        levels[value_at(@raster, start + at + 2, @full_scale)],
      ])
      for channel in 0..3 {
        chunk[at + channel] = u8(color.value_of(output[channel], 255))
      }
    }
  })

  Picture { width: @width, height: @height, bytes }
}

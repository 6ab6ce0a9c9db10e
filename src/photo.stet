// Reads a photograph from a binary PPM file, and corrects it for a preview.
import ./color { FullScale, Level }
import ./lut { Batch, Edges, Paths, Table, batch_size }
import ./png { Extent, Picture }

pub type Photo {
  width: Extent,
  height: Extent,
  full_scale: FullScale,
  raster: List<u8>,  // If full_scale is over 255, each value is two bytes, big-endian.
}

pub table Problem | message: Str {
  not_ppm         | "it isn't a binary PPM (P6) picture"
  bad_header      | "its width, height or maximum value is missing or out of range"
  wrong_size      | "its size doesn't match its header"
  too_bright      | "it has a value above its header's maximum"
}

pub fn parse(take file: List<u8>) -> Photo {
  if not file.starts_with("P6") { fail Problem.not_ppm }
  var at = 2
  width = Extent.of(header_number(file, edit at)) else fail Problem.bad_header
  height = Extent.of(header_number(file, edit at)) else fail Problem.bad_header
  full_scale = FullScale.of(header_number(file, edit at)) else fail Problem.bad_header
  if at == file.size or not file[at].is_space() { fail Problem.bad_header }
  file.remove_range(0, at + 1)

  pixel_size = 3 * value_size(full_scale)
  if file.size % pixel_size != 0 or file.size / pixel_size != width * height {
    fail Problem.wrong_size
  }

  if largest_value(file, full_scale) > full_scale { fail Problem.too_bright }
  Photo { width, height, full_scale, raster: file }
}

const digits = ascii_set("0123456789")

// Skips spaces and comments, and reads the number after them.
fn header_number(file: [u8], edit at: Int) -> Int {
  while file.get(at) is some(byte) and (byte.is_space() or byte == '#') {
    at += if byte == '#' { file[at..].find_or_end('\n') } else { 1 }
  }

  start = at
  at = file.skip(start, digits)
  file[start..at].to_int() else fail Problem.bad_header
}

fn value_size(full_scale: FullScale) -> Int {
  if full_scale > 255 { 2 } else { 1 }
}

inline fn value_at(raster: [u8], index: Int, full_scale: FullScale) -> Int {
  if value_size(full_scale) == 1 { return raster[index] }
  Int(raster[2 * index]) * 256 + raster[2 * index + 1]
}

fn largest_value(raster: [u8], full_scale: FullScale) -> Int {
  var largest = 0
  for index in 0..raster.size / value_size(full_scale) {
    largest = max(largest, value_at(raster, index, full_scale))
  }

  largest
}

pub fn Photo.corrected(self, lookup: Table) -> Picture {
  edges = lookup.edges()
  var bytes = List.filled(3 * @width * @height, u8(0))
  size = value_size(@full_scale)
  bytes.parallel_chunks(3 * 65_536, (start, edit chunk) => {
    correct(@raster[size * start..][..size * chunk.size], @full_scale, edges, edit chunk)
  })

  Picture { width: @width, height: @height, bytes }
}

// Turns whole pixels of a raster into corrected 8-bit ones.
pub fn correct(raster: [u8], full_scale: FullScale, edges: Edges, edit output: [u8]) {
  require raster.size == output.size * value_size(full_scale), output.size % 3 == 0

  size = value_size(full_scale)
  var levels: Batch = [0; 3 * batch_size], paths = Paths()
  for start in 0..output.size by levels.size {
    count = min(levels.size, output.size - start)
    read_levels(raster[size * start..][..size * count], full_scale, edit levels[..count])
    if count == levels.size {
      edges.correct(levels, edit paths, edit output[start..][..count])
    } else {
      var padded = [u8(0); 3 * batch_size]
      edges.correct(levels, edit paths, edit padded)
      output[start..].copy_from(padded[..count])
    }
  }
}

// Each is `color.level_of` a value, in a form that vectors can do.
simd fn read_levels(raster: [u8], full_scale: FullScale, edit levels: [Level]) {
  require raster.size == levels.size * value_size(full_scale)

  if full_scale == 255 {
    for at in 0..levels.size { levels[at] = u16(raster[at]) * 256 }
  } else if full_scale == 65_535 {
    for at in 0..levels.size {
      value = raster.load_be16(2 * at)
      levels[at] = value - value.saturating_add(128) / 257
    }
  } else {
    for at in 0..levels.size {
      levels[at] = color.level_of(value_at(raster, at, full_scale), full_scale)
    }
  }
}

// Writes 8-bit RGB pictures as PNG files, without compression.
import crc

// PNG allows no more than this.
pub type Extent = Int where 1 <= it < 1 << 31

// Rows run from the top, with red, green and blue for each pixel.
pub data Picture { width: Extent, height: Extent, bytes: List<u8> }

const max_stored_block = 65_535

pub fn encode(picture: Picture) -> List<u8> {
  require picture.bytes.size / 3 == picture.width * picture.height

  var header = List<u8>()
  header.put_be32(u32(picture.width))
  header.put_be32(u32(picture.height))
  header.extend([8, 2, 0, 0, 0])  // 8 bits, RGB, and no interlacing

  var file: List<u8> = [0x89, 'P', 'N', 'G', '\r', '\n', 0x1a, '\n']
  add_chunk(edit file, "IHDR", header)
  add_zlib_chunks(edit file, scanlines(picture))
  add_chunk(edit file, "IEND", [])
  file
}

// Each row begins with a zero, which says that it isn't filtered.
fn scanlines(picture: Picture) -> List<u8> {
  var lines = List<u8>()
  lines.reserve(picture.bytes.size + picture.height)
  for row in picture.bytes.chunks(3 * picture.width) {
    lines.push(0)
    lines.extend(row)
  }

  lines
}

// A reader joins the IDAT chunks into one zlib stream, so each stored block can have its own.
fn add_zlib_chunks(edit file: List<u8>, contents: [u8]) {
  add_chunk(edit file, "IDAT", [0x78, 0x01])
  for start in 0..contents.size by max_stored_block {
    end = min(start + max_stored_block, contents.size)
    var block: List<u8> = [if end == contents.size { 1 } else { 0 }]
    block.put_le16(u16(end - start))
    block.put_le16(~u16(end - start))
    block.extend(contents[start..end])
    add_chunk(edit file, "IDAT", block)
  }

  add_chunk(edit file, "IDAT", adler32(contents).be_bytes())
}

fn add_chunk(edit file: List<u8>, kind: Str, contents: [u8]) {
  file.put_be32(u32(contents.size))
  file.extend(kind)
  file.extend(contents)
  file.put_be32(crc.crc32(crc.crc32(0, kind), contents))
}

fn adler32(contents: [u8]) -> u32 {
  var low = 1, high = 0
  for part in contents.chunks(1 << 16) {
    for byte in part {
      low += byte
      high += low
    }

    (low, high) = (low % 65_521, high % 65_521)
  }

  u32(high * 65_536 + low)
}

// Writes 8-bit RGB pictures as PNG files, without compression.
import crc

// PNG allows no more than this.
pub type Extent = Int where 1 <= it < 1 << 31

// Rows run from the top, with red, green and blue for each pixel.
pub data Picture { width: Extent, height: Extent, bytes: List<u8> }

const max_stored_block = 65_535
const block_header_size = 5

// A file is passed on in pieces of this size, since the system is quickest with aligned writes.
const write_size = 1 << 18

// Makes a file from a picture that comes a piece at a time.
//
// A reader joins the IDAT chunks into one zlib stream, so each stored block can have its own.
pub type Encoder {
  unwritten: List<u8>,
  row_size: Size,
  left_in_row: Size = 0,
  block_size: u16 = 0,
  left_in_block: Size = 0,
  after_block: Int,  // How many bytes of scanlines come after this block.
  adler: u32 = 1,
}

pub fn encode(picture: Picture) -> List<u8> {
  require picture.bytes.size / 3 == picture.width * picture.height

  var encoder = Encoder(picture.width, picture.height), file = List<u8>()
  encoder.add(picture.bytes, piece => file.extend(piece))
  file
}

pub fn Encoder.new(width: Extent, height: Extent) -> Encoder {
  var header = List<u8>()
  header.put_be32(u32(width))
  header.put_be32(u32(height))
  header.extend([8, 2, 0, 0, 0])  // 8 bits, RGB, and no interlacing

  var unwritten: List<u8> = [0x89, 'P', 'N', 'G', '\r', '\n', 0x1a, '\n']
  add_chunk(edit unwritten, "IHDR", header)
  add_chunk(edit unwritten, "IDAT", [0x78, 0x01])
  Encoder { unwritten, row_size: 3 * width, after_block: (1 + 3 * width) * height }
}

// Adds the picture's next bytes. After the last of them, `write` has been given the whole file.
pub fn Encoder.add<E>(edit self, bytes: [u8], write: fn([u8]) fails E) {
  var rest = bytes
  while not rest.is_empty() {
    if @left_in_block == 0 { @start_block() }
    if @left_in_row == 0 {
      @unwritten.push(0)  // Each row begins with a zero, which says that it isn't filtered.
      @left_in_block -= 1
      @left_in_row = @row_size
    }

    piece = rest.first_items(min(@left_in_row, @left_in_block))
    @unwritten.extend(piece)
    @left_in_row -= piece.size
    @left_in_block -= piece.size
    rest = rest[piece.size..]
    if @left_in_block == 0 { @end_block(write) }
  }
}

fn Encoder.start_block(edit self) {
  if @after_block == 0 { panic("there are more bytes than the picture has") }
  @block_size = u16(min(@after_block, max_stored_block))
  @after_block -= @block_size
  @left_in_block = @block_size
  @unwritten.put_be32(block_header_size + u32(@block_size))
  @unwritten.extend("IDAT")
  @unwritten.push(if @after_block == 0 { 1 } else { 0 })
  @unwritten.put_le16(@block_size)
  @unwritten.put_le16(~@block_size)
}

fn Encoder.end_block<E>(edit self, write: fn([u8]) fails E) {
  start = @unwritten.size - @block_size
  @adler = adler32(@adler, @unwritten[start..])
  chunk_crc = crc.crc32(0, @unwritten[start - block_header_size - "IDAT".size..])
  @unwritten.put_be32(chunk_crc)
  if @after_block == 0 {
    add_chunk(edit @unwritten, "IDAT", @adler.be_bytes())
    add_chunk(edit @unwritten, "IEND", [])
    write(@unwritten.take())
  } else if @unwritten.size >= write_size {
    write(@unwritten[..write_size])
    @unwritten.remove_range(0, write_size)
  }
}

fn add_chunk(edit file: List<u8>, kind: Str, contents: [u8]) {
  file.put_be32(u32(contents.size))
  file.extend(kind)
  file.extend(contents)
  file.put_be32(crc.crc32(crc.crc32(0, kind), contents))
}

const adler_modulus = 65_521

// Returns the checksum of the earlier bytes, whose own is `earlier`, followed by these.
//
// Its high half adds up the low half after every byte. So in a step of 64 bytes, it gains 64 times
// the earlier steps' total, and each byte times its distance from the step's end.
simd fn adler32(earlier: u32, bytes: [u8]) -> u32 {
  require bytes.size <= max_stored_block

  // A lane's sums stay under 1,020 × 1,024 × 1,024 / 2, so none of them wraps.
  steps = bytes.size / 64
  var totals = [i32(0); 16], carried = [i32(0); 16], weighted = [i32(0); 16]
  for step in 0..steps {
    var row = [u8(0); 64]
    for k in 0..64 { row[k] = bytes[64 * step + k] }
    for k in 0..16 {
      carried[k] = carried[k] +% totals[k]
      totals[k] = totals[k] +% dot_of_four(row, [1; 64], k)
      weighted[k] = weighted[k] +% dot_of_four(row, distances, k)
    }
  }

  var low = Int(earlier & 0xffff), high = Int(earlier >> 16)
  high += 64 * steps * low
  for k in 0..16 {
    low += totals[k]
    high += 64 * Int(carried[k]) + weighted[k]
  }

  for byte in bytes[64 * steps..] {
    low += byte
    high += low
  }

  u32(high % adler_modulus * 65_536 + low % adler_modulus)
}

const distances = distances_from_end()

fn distances_from_end() -> [i8; 64] {
  var row = [i8(0); 64]
  for k in 0..64 { row[k] = i8(64 - k) }
  row
}

inline fn dot_of_four(row: [u8; 64], weights: [i8; 64], lane: Int) -> i32 {
  require 0 <= lane < 16

  at = 4 * lane
  i32(row[at]) * i32(weights[at])
    + i32(row[at + 1]) * i32(weights[at + 1])
    + i32(row[at + 2]) * i32(weights[at + 2])
    + i32(row[at + 3]) * i32(weights[at + 3])
}

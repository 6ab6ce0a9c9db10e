import codec
import random

expect adler32(1, "Wikipedia") == 0x11e6_0398

// The expected bytes were made with Python's zlib and struct.
test "a small picture is written exactly" {
  file = encode(Picture { width: 1, height: 2, bytes: [255, 0, 0, 1, 2, 3] })
  expect codec.hex(file)
    == [
      "89504e470d0a1a0a",
      "0000000d494844520000000100000002080200000016e32170",
      "00000002494441547801ec1a7ed2",
      "0000000d49444154010800f7ff00ff0000000102031a796915",
      "0000000449444154070b01068bd9a42b",
      "0000000049454e44ae426082",
    ].join("")
}

// The plain version, which holds the whole picture.
fn plain_encode(picture: Picture) -> List<u8> {
  var header = List<u8>()
  header.put_be32(u32(picture.width))
  header.put_be32(u32(picture.height))
  header.extend([8, 2, 0, 0, 0])  // 8 bits, RGB, and no interlacing

  var file: List<u8> = [0x89, 'P', 'N', 'G', '\r', '\n', 0x1a, '\n']
  add_chunk(edit file, "IHDR", header)
  add_zlib_chunks(edit file, scanlines(picture))
  add_chunk(edit file, "IEND", [])
  file
}

// Each row begins with a zero, which says that it isn't filtered.
fn scanlines(picture: Picture) -> List<u8> {
  var lines = List<u8>()
  lines.reserve(picture.bytes.size + picture.height)
  for row in picture.bytes.chunks(3 * picture.width) {
    lines.push(0)
    lines.extend(row)
  }

  lines
}

// A reader joins the IDAT chunks into one zlib stream, so each stored block can have its own.
fn add_zlib_chunks(edit file: List<u8>, contents: [u8]) {
  add_chunk(edit file, "IDAT", [0x78, 0x01])
  for start in 0..contents.size by max_stored_block {
    end = min(start + max_stored_block, contents.size)
    var block: List<u8> = [if end == contents.size { 1 } else { 0 }]
    block.put_le16(u16(end - start))
    block.put_le16(~u16(end - start))
    block.extend(contents[start..end])
    add_chunk(edit file, "IDAT", block)
  }

  add_chunk(edit file, "IDAT", plain_adler32(contents).be_bytes())
}

fn plain_adler32(contents: [u8]) -> u32 {
  var low = 1, high = 0
  for part in contents.chunks(1 << 16) {
    for byte in part {
      low += byte
      high += low
    }

    (low, high) = (low % 65_521, high % 65_521)
  }

  u32(high * 65_536 + low)
}

test "a picture that comes in pieces makes the same file as the plain version" (seed: Int) {
  // Rows are short, fill a block exactly, end one just after their zero, or span blocks and writes.
  (width, height) = each((Extent(5), Extent(3)), (28, 771), (10_922, 3), (30_000, 3))
  var rng = random.new(seed)
  bytes = List.filled_by(3 * width * height, _ => u8(rng.below(256)))
  var encoder = Encoder(width, height), file = List<u8>(), rest = bytes[..]
  while not rest.is_empty() {
    piece = rest.first_items(rng.below(1 << rng.below(18)))
    encoder.add(piece, written => file.extend(written))
    rest = rest[piece.size..]
  }

  expect file == plain_encode(Picture { width, height, bytes })
}

test "the checksum's sums have room for a block of white" {
  white = List.filled(2 * max_stored_block, u8(255))
  first = adler32(1, white[..max_stored_block])
  expect adler32(first, white[max_stored_block..]) == plain_adler32(white)
}

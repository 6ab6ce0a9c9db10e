import codec

expect adler32("Wikipedia") == 0x11e6_0398

// The expected bytes were made with Python's zlib and struct.
test "a small picture is written exactly" {
  file = encode(Picture { width: 1, height: 2, bytes: [255, 0, 0, 1, 2, 3] })
  expect codec.hex(file)
    == [
      "89504e470d0a1a0a",
      "0000000d494844520000000100000002080200000016e32170",
      "00000002494441547801ec1a7ed2",
      "0000000d49444154010800f7ff00ff0000000102031a796915",
      "0000000449444154070b01068bd9a42b",
      "0000000049454e44ae426082",
    ].join("")
}

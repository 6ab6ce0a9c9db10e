// What a preview's pixels should be, and proofs that the table's rules carry over to them.
part of photo

spec fn stored_value(raster: [u8], at: Int, full_scale: FullScale) -> Int {
  if full_scale <= 255 { raster[at] } else { 256 * raster[2 * at] + raster[2 * at + 1] }
}

// The nearest level to a value. One that's above the maximum is refused before it gets this far.
spec fn stored_level(raster: [u8], at: Int, full_scale: FullScale) -> Level {
  value = min(stored_value(raster, at, full_scale), full_scale)
  Level((value * color.white + full_scale / 2) / full_scale)
}

spec fn stored_color(raster: [u8], pixel: Int, full_scale: FullScale) -> Color {
  [
    stored_level(raster, 3 * pixel, full_scale),
    stored_level(raster, 3 * pixel + 1, full_scale),
    stored_level(raster, 3 * pixel + 2, full_scale),
  ]
}

// One byte of the corrected raster, by a plain lookup.
spec fn plain_byte(raster: [u8], at: Int, full_scale: FullScale, lookup: Table) -> Int {
  previewed(lookup, stored_color(raster, at / 3, full_scale), at % 3)
}

proof fn batch_has_pixel(
  raster: [u8],
  full_scale: FullScale,
  levels: [Level],
  start: Size,
  at: Size,
) {
  require start % 3 == 0, levels.size % 3 == 0, start <= at < start + levels.size
  require (start + levels.size) * value_size(full_scale) <= raster.size
  require every k in 0..levels.size { levels[k] == stored_level(raster, start + k, full_scale) }

  claim lut.color_at(levels, (at - start) / 3) == stored_color(raster, at / 3, full_scale)
  claim (at - start) % 3 == at % 3
}

// The identity table gives back an 8-bit photo's pixels exactly.
pub proof fn identity_keeps_pixels(raster: [u8], lookup: Table, at: Size) {
  require lut.is_identity(lookup), raster.size % 3 == 0, at < raster.size

  claim plain_byte(raster, at, 255, lookup) == raster[at]

  lut.identity_changes_nothing(lookup, stored_color(raster, at / 3, 255))
}

spec fn is_gray(raster: [u8], pixel: Int, full_scale: FullScale) -> Bool {
  red = stored_value(raster, 3 * pixel, full_scale)
  stored_value(raster, 3 * pixel + 1, full_scale) == red
    and stored_value(raster, 3 * pixel + 2, full_scale) == red
}

// Of two gray pixels, the lighter one is no darker in any channel once they're corrected.
pub proof fn gray_pixels_keep_their_order(
  raster: [u8],
  full_scale: FullScale,
  lookup: Table,
  darker: Size,
  lighter: Size,
  channel: Int,
) {
  require 3 * max(darker, lighter) + 3 <= raster.size / value_size(full_scale), 0 <= channel < 3
  require is_gray(raster, darker, full_scale), is_gray(raster, lighter, full_scale)
  require stored_value(raster, 3 * darker, full_scale)
    <= stored_value(raster, 3 * lighter, full_scale)

  claim plain_byte(raster, 3 * darker + channel, full_scale, lookup)
    <= plain_byte(raster, 3 * lighter + channel, full_scale, lookup)

  (low, high) =
    (stored_level(raster, 3 * darker, full_scale), stored_level(raster, 3 * lighter, full_scale))
  prove stored_color(raster, darker, full_scale) == [low; 3]
  prove stored_color(raster, lighter, full_scale) == [high; 3]
  lut.gray_never_darkens(lookup, low, high, channel)
}

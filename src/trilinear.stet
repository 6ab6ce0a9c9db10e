// Proves that gray also rises under trilinear interpolation, which some editors use.
part of lut

// Blends all eight corners of a gray's cell. The result isn't divided down or rounded.
spec fn trilinear_gray(lookup: Table, gray: Level, channel: Int) -> Int {
  cell = min(gray / spacing, cells - 1)
  blend_corners(lookup, cell, gray - cell * spacing, channel)
}

spec fn blend_corners(lookup: Table, cell: Int, offset: Int, channel: Int) -> Int {
  (near, far) = (spacing - offset, offset)
  near * near * near * corner(lookup, cell, 0, 0, 0, channel)
    + far * near * near * corner(lookup, cell, 1, 0, 0, channel)
    + near * far * near * corner(lookup, cell, 0, 1, 0, channel)
    + near * near * far * corner(lookup, cell, 0, 0, 1, channel)
    + near * far * far * corner(lookup, cell, 0, 1, 1, channel)
    + far * near * far * corner(lookup, cell, 1, 0, 1, channel)
    + far * far * near * corner(lookup, cell, 1, 1, 0, channel)
    + far * far * far * corner(lookup, cell, 1, 1, 1, channel)
}

spec fn corner(lookup: Table, cell: Int, red: Int, green: Int, blue: Int, channel: Int) -> Int {
  lookup.entries[cell + red + 33 * (cell + green) + 1089 * (cell + blue)][channel]
}

pub proof fn trilinear_gray_never_darkens(
  lookup: Table,
  darker: Level,
  lighter: Level,
  channel: Int,
) {
  require darker <= lighter, 0 <= channel < 3
  decreases lighter

  claim trilinear_gray(lookup, darker, channel) <= trilinear_gray(lookup, lighter, channel)

  if darker < lighter {
    below = Level(lighter - 1)
    trilinear_gray_never_darkens(lookup, darker, below, channel)
    cell = below / spacing
    offset = below - cell * spacing
    step_rises(lookup, cell, offset, channel)
    if cell + 1 < cells { cells_meet(lookup, cell, channel) }
  }
}

proof fn cells_meet(lookup: Table, cell: Int, channel: Int) {
  require 0 <= cell < cells - 1, 0 <= channel < 3

  claim blend_corners(lookup, cell, spacing, channel) == blend_corners(lookup, cell + 1, 0, channel)
}

proof fn step_rises(lookup: Table, cell: Int, offset: Int, channel: Int) {
  require 0 <= cell < cells, 0 <= offset < spacing, 0 <= channel < 3

  claim blend_corners(lookup, cell, offset, channel)
    <= blend_corners(lookup, cell, offset + 1, channel)

  dark = corner(lookup, cell, 0, 0, 0, channel)
  near_dark = corner(lookup, cell, 1, 0, 0, channel)
    + corner(lookup, cell, 0, 1, 0, channel)
    + corner(lookup, cell, 0, 0, 1, channel)
  near_light = corner(lookup, cell, 0, 1, 1, channel)
    + corner(lookup, cell, 1, 0, 1, channel)
    + corner(lookup, cell, 1, 1, 0, channel)
  light = corner(lookup, cell, 1, 1, 1, channel)
  bezier_rises(dark, near_dark, near_light, light, offset)
}

// The two inner control points are given three times over.
spec fn bezier(first: Int, second: Int, third: Int, last: Int, offset: Int) -> Int {
  (near, far) = (spacing - offset, offset)
  near * near * near * first
    + near * near * far * second
    + near * far * far * third
    + far * far * far * last
}

proof fn bezier_rises(first: Int, second: Int, third: Int, last: Int, offset: Int) {
  require 3 * first <= second <= third <= 3 * last, 0 <= offset < spacing

  claim bezier(first, second, third, last, offset) <= bezier(first, second, third, last, offset + 1)

  // A step is made of the three gaps between the control points, each with a positive weight.
  (near, far) = (spacing - offset - 1, offset)
  early = 3 * near * near + 3 * near + 1
  middle = 6 * near * far + 3 * near + 3 * far + 1
  late = 3 * far * far + 3 * far + 1
  prove 3 * (
    bezier(first, second, third, last, offset + 1) - bezier(first, second, third, last, offset)
  ) == early * (second - 3 * first) + middle * (third - second) + late * (3 * last - third)
}

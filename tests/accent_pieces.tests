// Snapping never loses a piece of an accent, or makes twins lopsided.

import ./helpers/bitmap { expect_solid, expect_twins, inks, trimmed }
import ./helpers/builder { Component, Contour, Face, Glyph, box, font_of, oval, polygon }
import ./helpers/designs { bold_dots, bold_serif, bold_u, serif, serif_dots, serif_o }
import ./helpers/drawing { draw, render, tight }
import ./helpers/ranges { AccentSize, Nudge }
import ./helpers/shapes { Shape, Twins, Walls, ring, transposed }
import ./helpers/units { exact_pixels, to_units }

test "both dots of a bold ü show" {
  // Each has about 420 without snapping.
  dots = inks(draw(bold_serif, bold_u() + bold_dots(), 10 * 64).columns_within(1200, 2000))
  expect dots.size == 2 and dots.all(ink => ink >= 100)
}

test "a piece of an accent keeps its ink, wherever it is along its letter" {
  is_beside = each(false, true)

  // This is the percentage of a pixel that it keeps at worst. A pointed one keeps less, since its
  // tips can be squeezed.
  (shape, least_ink) = each(
    (Shape.square, 100),
    (Shape.dot, 66),
    (Shape.diamond, if is_beside { 33 } else { 50 }),
    (Shape.acute, 50),
    (Shape.wedge, 50),
  )

  face = Face { ..bold_serif, level_stem: if is_beside { 354 } else { 120 } }
  for left in 0..1200 by 10 {
    upright = bold_u() + shape.at(left, 2200, 290, 290)
    contours = if is_beside { upright.map(transposed) } else { upright }
    for size in 8 * 64..=16 * 64 by 64 {
      [plain_ink, ink] = [false, true].map(snap => {
        bitmap = draw(face, contours, size, snap)
        if not is_beside { return bitmap.columns_within(1700, 4000).sum() }
        bitmap.columns_within(-1000, 4000)[bitmap.index_at(1700)..].sum()
      }) else panic("two drawings")

      expect 100 * ink >= least_ink * min(plain_ink, 255)
    }
  }
}

// A stem with a serif at its top left.
data Leg { nudge: Nudge, width: Int where 120 <= it <= 360, serif_length: Int where 0 <= it <= 170 }

fn legs_of(legs: [Leg]) -> List<Contour> {
  var contours = List<Contour>()
  for i, leg in legs {
    left = 100 + 800 * i + leg.nudge
    contours.push(box(left, 0, left + leg.width, 1063))
    contours.push(box(left - leg.serif_length, 942, left + leg.width, 1063))
  }

  contours
}

test "a dot keeps half of its ink, over any stems" (
  legs: [Leg; 2],
  twins: Twins,
  size: AccentSize,
) {
  bottom = if twins.is_below { -1100 } else { 1800 }
  dot = oval(
    twins.left + twins.spread,
    bottom,
    twins.left + twins.spread + twins.width,
    bottom + twins.height,
  )
  [plain_ink, ink] = [false, true].map(snap => {
    draw(serif, legs_of(legs) + [dot], size, snap).columns_within(bottom - 400, bottom + 800).sum()
  }) else panic("two drawings")

  expect 2 * ink >= min(plain_ink, 255)
}

test "the dots of an ö are alike" {
  size = each(17, 19, 24, 36) * 64
  expect_twins(inks(draw(serif, serif_o() + serif_dots(), size).columns_within(1250, 2000)))
}

test "the dots of a bold ü are alike, and its stems are solid" {
  size = each(8..=96) * 64
  bitmap = draw(bold_serif, bold_u() + bold_dots(), size)
  expect_twins(inks(bitmap.columns_within(1200, 2000)))
  expect_solid(bitmap.row_at(532), 2, 354, size)
}

test "dots look the same as a glyph's own contours, or as a component" {
  (face, letter, dots) = each((serif, serif_o(), serif_dots()), (bold_serif, bold_u(), bold_dots()))
  size = each(10, 17, 19, 24, 36) * 64
  whole = Glyph { contours: letter, components: [Component { glyph: 1 }] }
  bytes = font_of([whole, Glyph { contours: dots }], face)
  expect render(bytes, 0, size) == draw(face, letter + dots, size)
}

// Parts two pieces at the lightest column between them.
fn expect_twins_across(line: [Int]) {
  columns = trimmed(line)
  parting = 1 + (columns[1..columns.size - 1].find_min_by(ink => ink) else panic("a gap"))
  (left, right) = (columns[..parting].sum(), columns[parting + 1..].sum())

  // Any ink in the column between them could be either's.
  expect 8 * (min(left, right) + columns[parting]) >= 7 * max(left, right)
}

test "twin pieces of an accent have nearly the same ink, over any stems" (
  legs: [Leg; 2],
  twins: Twins,
  size: AccentSize,
) {
  // They're at least two pixels apart, so that their ink can be told apart.
  pitch = twins.width + to_units(2, size) + twins.spread
  bottom = if twins.is_below { -1100 } else { 1800 }
  contours = legs_of(legs) + twins.at(bottom, pitch)
  columns = draw(serif, contours, size).columns_within(bottom - 400, bottom + 800)
  expect_twins_across(columns)
}

test "the strokes of a double acute are twins, though they overlap in their columns" {
  // Across any row, the two are equally wide in the design.
  strokes =
    [300, 640].map(x => polygon([(x, 1300), (x + 150, 1300), (x + 400, 1700), (x + 250, 1700)]))
  size = each(36..=60) * 64
  rows = draw(serif, serif_o() + strokes, size).rows()[1..size / 64 / 6].map(row => inks(row))
  expect_twins([rows.sum(pair => pair[0]), rows.sum(pair => pair[1])])
}

test "twin dots are alike even if one stands a little higher" {
  (rise, size) = (each(-60, -25, -3, 1, 10, 40, 90), each(8..=40) * 64)
  dots: List<Contour> = [oval(100, 1636, 334, 1870), oval(900, 1636 + rise, 1134, 1870 + rise)]
  expect_twins_across(draw(serif, serif_o() + dots, size).columns_within(1300, 2400))
}

// An accent of two rings, which may stand at different heights.
data TwinRings {
  is_round: Bool,
  width: Int where 150 <= it <= 500,
  height: Int where 150 <= it <= 500,
  wall: Int where 20 <= it <= 200,
  // How much higher the right one stands, as a percentage of its height.
  rise: Int where -90 <= it <= 90,
  left: Int where 0 <= it <= 600,
  lift: Nudge,
  is_below: Bool,
}

// Returns how thick the walls are, which leaves room for a hole.
fn TwinRings.thickness(self) -> Int { min(@wall, min(@width, @height) / 2 - 10) }

// Draws two rings with a squared o, and returns the ink in each.
fn TwinRings.inks(self, size: Int, is_tight: Bool = false) -> List<Int> {
  shape: Shape = if @is_round { :dot } else { :square }
  wall = @thickness()
  var contours: List<Contour> = [box(200, 0, 1084, 1063), box(900, 120, 384, 943)]
  (pitch, base) = (@width + to_units(5, size), @lift + if @is_below { -2200 } else { 2200 })
  for i in 0..2 {
    (left, bottom) = (@left + i * pitch, base + i * @rise * @height / 100)
    contours += ring(left, bottom, @width, @height, Walls.even(wall, wall), shape)
  }

  face = if is_tight { tight(serif, contours, size) } else { serif }
  bitmap = draw(face, contours, size)
  columns = bitmap.columns_within(base - 1000, base + 1600)
  parting = bitmap.index_at(@left + (@width + pitch) / 2)
  [columns[..parting].sum(), columns[parting..].sum()]
}

test "twin rings are alike, at any heights" (rings: TwinRings, size: AccentSize) {
  // Walls under half a pixel thick meet too few of the raster's lines, even without snapping.
  if rings.rise != 0 and exact_pixels(rings.thickness(), size) < 0.5 { return }

  expect_twins(rings.inks(size))
  expect_twins(rings.inks(size, is_tight: true))
}

test "twin rings that once came out lopsided are alike" {
  (is_round, width, height, wall, rise, left, lift, size) = each(
    (false, 266, 255, 79, 87, 0, 0, 1918),
    // Stretching these evenly would shut their holes.
    (true, 255, 181, 68, 87, 363, 0, 1088),
    // These have walls that are only a few slices thick.
    (false, 150, 150, 21, 58, 0, 267, 3170),
    // A sliver of these is stretched over a whole pixel.
    (true, 340, 284, 132, -10, 0, 0, 925),
    (true, 498, 210, 21, 10, 6, 0, 4981),
  )

  rings = TwinRings { is_round, width, height, wall, rise, left, lift, is_below: each(false, true) }
  expect_twins(rings.inks(size))
}

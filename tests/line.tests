// Snapping never takes a glyph out of its line. src/snapping.tests has generated glyphs too.

import /glyphs { LineMetrics, Metrics }
import ./helpers/bitmap { Bitmap, expect_solid, thicknesses }
import ./helpers/builder { Contour, Face, box, oval, polygon }
import ./helpers/designs { sans, serif, serif_e }
import ./helpers/drawing { draw, line_of, roomy, tight }
import ./helpers/ranges { Nudge }
import ./helpers/shapes { SolidShape, Twins }

fn capital_i() -> Contour { box(200, 0, 384, 1493) }

fn high_acute() -> Contour {
  polygon([(200, 1700), (350, 1700), (600, 1901), (400, 1901)])
}

fn capital_o() -> List<Contour> { [oval(100, -29, 1100, 1521), oval(916, 127, 284, 1365)] }

test "an Í that just reaches the ascent is left alone" {
  (size, ascent) = each((27 * 64, 26), (29 * 64, 27))
  bitmap = draw(sans, [capital_i(), high_acute()], size)
  expect line_of(sans, size).ascent == ascent and bitmap.metrics.top == ascent
  expect bitmap == draw(roomy(sans), [capital_i(), high_acute()], size)
}

test "an Í that sticks out without snapping is left alone" {
  face = each(Face { ..sans, ascent: 1800 }, Face { ..sans, ascent: 0, descent: 0 })
  bitmap = draw(face, [capital_i(), high_acute()], 28 * 64)
  expect line_of(face, 28 * 64).ascent == if face.ascent == 0 { 0 } else { 25 }
  expect draw(face, [capital_i(), high_acute()], 28 * 64, snap: false).metrics.top == 26
  expect bitmap.metrics.top == 27
  expect bitmap == draw(roomy(sans), [capital_i(), high_acute()], 28 * 64)
}

test "an O is kept out of the line gap, and is still a whole ring" {
  (face, size) = (Face { ..sans, ascent: 1521, line_gap: 400 }, 43 * 64)
  expect line_of(face, size) == LineMetrics { ascent: 32, descent: 11, height: 51 }
  expect draw(roomy(face), capital_o(), size).metrics.top == 33

  bitmap = draw(face, capital_o(), size)
  walls = thicknesses(bitmap.rows().map(row => row[12 - bitmap.metrics.left]))
  expect bitmap.metrics.top == 32 and bitmap.dark_pieces() == 1 and bitmap.lightest_enclosed() == 0
  expect walls == [3, 3]
}

// Checks that one band of ink has moved up by some rows, and that the others are just as they were.
fn Bitmap.expect_moved(self, before: Bitmap, band: Int, rows: Int) {
  expect Metrics { ..@metrics, top: 0, height: 0 }
    == Metrics { ..before.metrics, top: 0, height: 0 }
  expect @bands().size == before.bands().size
  for index, (bottom, top) in before.bands() {
    rise = if index == band { rows } else { 0 }
    expect @bands()[index] == (bottom + rise, top + rise)
    expect @between(bottom + rise, top + rise) == before.between(bottom, top)
  }
}

test "the acute of an Í moves down into its line" {
  (size, bottom, ascent, stem) = each((28 * 64, 23, 26, 21), (47 * 64, 39, 44, 35))
  bitmap = draw(sans, [capital_i(), high_acute()], size)
  expect line_of(sans, size).ascent == ascent and bitmap.metrics.top == ascent
  expect bitmap.bands() == [(0, stem), (bottom, ascent)]
  bitmap.expect_moved(draw(roomy(sans), [capital_i(), high_acute()], size), 1, -1)
}

test "an acute moves down, though its letter sticks out below" {
  face = Face { ..sans, descent: 200 }
  contours: List<Contour> = [box(200, -426, 384, 1493), high_acute()]
  bitmap = draw(face, contours, 28 * 64)
  expect line_of(face, 28 * 64).descent == 3
    and draw(face, contours, 28 * 64, snap: false).bottom() == -6
  expect bitmap.bands() == [(-6, 21), (23, 26)]
  bitmap.expect_moved(draw(roomy(face), contours, 28 * 64), 1, -1)
}

fn low_wedge() -> Contour { polygon([(300, -483), (420, -300), (180, -300)]) }

test "an accent under its letter moves up into its line" {
  bitmap = draw(sans, [capital_i(), low_wedge()], 38 * 64)
  expect line_of(sans, 38 * 64).descent == 9 and bitmap.bottom() == -9
  expect bitmap.bands() == [(-9, -5), (0, 28)]
  bitmap.expect_moved(draw(roomy(sans), [capital_i(), low_wedge()], 38 * 64), 0, 1)
}

test "an accent with room moves in by just the rows it needs, and nothing else changes" (
  twins: Twins,
  letter_shape: SolidShape,
  height: Nudge,
  first_size: Nudge,
) {
  // The letter's ends may be pointed, and off the guides.
  letter = letter_shape.at(100, -twins.spread, 900, 1000 + 2 * height)
  bottom = if twins.is_below { -900 - twins.height } else { 2200 }
  contours = letter + twins.at(bottom, 500)

  face = Face { ..sans, ascent: 2200 + twins.height, descent: 900 + twins.height }
  for size in 20 * 64 + first_size..=60 * 64 by 211 {
    (bitmap, free) = (draw(face, contours, size), draw(roomy(face), contours, size))
    if twins.is_below {
      bitmap.expect_moved(free, 0, max(-line_of(face, size).descent - free.bottom(), 0))
    } else {
      bitmap.expect_moved(free, 1, min(line_of(face, size).ascent - free.metrics.top, 0))
    }
  }
}

test "stacked accents move together, or else just the outer one does" {
  (face, size) = (Face { ..sans, ascent: 2194 }, 28 * 64)
  (macron, rows) = each((1560, 0), (1650, -1))
  acute = polygon([(200, 1993), (350, 1993), (600, 2194), (400, 2194)])
  contours: List<Contour> = [capital_i(), box(100, macron, 500, macron + 146), acute]
  (bitmap, free) = (draw(face, contours, size), draw(roomy(face), contours, size))
  bottom = if rows == 0 { 22 } else { 23 }
  expect free.bands() == [(0, 21), (bottom, bottom + 2), (28, 31)]
  expect bitmap.bands() == [(0, 21), (bottom + rows, bottom + rows + 2), (27, 30)]
  expect bitmap.between(27, 30) == free.between(28, 31)
}

test "an accent with no room to move is made shorter, and its letter is left alone" {
  contours: List<Contour> = [capital_i(), polygon([(200, 1640), (350, 1640), (600, 2040)])]
  bitmap = draw(Face { ..sans, ascent: 2040 }, contours, 17 * 64)
  free = draw(roomy(sans), contours, 17 * 64)
  expect free.bands() == [(0, 13), (14, 18)] and bitmap.bands() == [(0, 13), (14, 17)]
  expect bitmap.between(0, 13) == free.between(0, 13)
}

fn e_with_macron() -> List<Contour> { serif_e(120) + [box(500, 1544, 1100, 1664)] }

test "a letter gives up a row for an accent that can't" {
  expect draw(roomy(serif), e_with_macron(), 16 * 64).bands() == [(0, 12), (13, 14)]
  expect draw(Face { ..serif, ascent: 1664 }, e_with_macron(), 16 * 64).bands()
    == [(0, 11), (12, 13)]
}

test "in the tightest line, an Ē keeps its baseline, its gaps and its solid bars" {
  size = each(12..=96) * 64
  face = tight(serif, e_with_macron(), size)
  (bitmap, free) = (draw(face, e_with_macron(), size), draw(roomy(face), e_with_macron(), size))
  expect bitmap.metrics.top <= line_of(face, size).ascent and bitmap.bottom() == 0
  if free.metrics.top <= line_of(face, size).ascent {
    expect bitmap == free
  } else {
    expect_solid(bitmap.column_at(800), 4, 120, size)
  }
}

fn tail_with_wedge() -> List<Contour> {
  [box(300, -426, 484, 0), polygon([(400, -530), (500, -450), (300, -450)])]
}

test "a descender gives up a row, and what's above the baseline is left alone" {
  contours = serif_e(120) + tail_with_wedge()
  bitmap = draw(Face { ..serif, descent: 580 }, contours, 27 * 64)
  free = draw(roomy(serif), contours, 27 * 64)
  expect free.bands() == [(-9, -7), (-6, 20)] and bitmap.bands() == [(-8, -6), (-5, 20)]
  expect bitmap.between(-8, -6) == free.between(-9, -7)
  expect bitmap.between(0, 20) == free.between(0, 20)
}

test "a glyph that sticks out on both sides comes in on both" {
  (contours, size) = (e_with_macron() + tail_with_wedge(), 27 * 64)
  bitmap = draw(Face { ..serif, ascent: 1664, descent: 580 }, contours, size)
  expect draw(roomy(serif), contours, size).bands() == [(-9, -7), (-6, 20), (21, 23)]
  expect bitmap.bands() == [(-8, -6), (-5, 19), (20, 22)]
  expect_solid(bitmap.column_at(800), 4, 120, size)
}

test "a glyph with no row to spare skips snapping up and down, but not across" {
  (face, size) = (Face { ..serif, descent: 250 }, 16 * 64)
  contours: List<Contour> = [capital_i(), box(200, -250, 384, -50)]
  bitmap = draw(face, contours, size)
  expect draw(roomy(face), contours, size).bottom() == -3 and bitmap.bottom() == -2
  expect bitmap.column_at(300) == draw(face, contours, size, snap: false).column_at(300)
  expect_solid(bitmap.row_at(700), 1, 184, size)
}

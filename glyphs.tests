import ./tests/helpers/bitmap {
  Bitmap, expect_solid, expect_twins, inks, runs, sides, sides_and_corners, thicknesses, trimmed,
}
import ./tests/helpers/builder { Component, Contour, Face, Glyph, box, font_of, oval, polygon }
import ./tests/helpers/designs {
  basic, bold_dots, bold_serif, bold_u, sans, serif, serif_dots, serif_e, serif_o,
}
import ./tests/helpers/drawing { draw, draw_parts, line_of, render, roomy, tight }
import ./tests/helpers/ranges { AccentSize, CrowdedSize, Lift, Nudge, ReadingSize }
import ./tests/helpers/shapes {
  Bend, Bent, Bowl, Shape, SolidShape, Twins, Walls, ring, transposed,
}
import ./tests/helpers/units { exact_pixels, to_units }

test "a blank glyph has spacing and no bitmap" {
  expect draw_parts([], 16 * 64, snap: false).metrics
    == Metrics { width: 0, height: 0, left: 0, top: 0, advance: 9, exact_advance: 600 }
}

test "a size out of range is refused" {
  bytes = font_of([Glyph {}])
  size = each(Int.min_value(), 0, 63, 65537, Int.max_value())
  expect render(bytes, 0, size, snap: false) fails :bad_size
  expect line_metrics(Font.open(bytes), size) fails :bad_size
}

test "a buffer may be too large, but not too small" {
  bytes = font_of([Glyph { contours: [box(0, 0, 256, 128)] }])
  (font, request) = (Font.open(bytes), Request { glyph: 0, size: 16 * 64, snap: false })
  var renderer = Renderer.new(), pixels = [u8(7); 3]
  expect renderer.draw(font, request, edit pixels[..1]) fails :buffer_too_small
  expect renderer.draw(font, request, edit pixels).width == 2
  expect pixels == [255, 255, 7]
}

test "lines have room for the ascent and the descent" {
  expect line_of(basic, 16 * 64) == LineMetrics { ascent: 15, descent: 4, height: 20 }
}

test "the dot of an i moves up to stay clear" {
  // At 9 pixels to the em, the stem's top snaps up from 4.6 to 5, which is where the dot is
  // nearest.
  expect draw(basic, [box(0, 0, 180, 1050), box(0, 1180, 180, 1340)], 9 * 64).pixels
    == [255, 0, 255, 255, 255, 255, 255]
}

test "an accent that's clear of its letter stays clear" (
  lift: Lift,
  nudge: Nudge,
  size: ReadingSize,
) {
  letter = [
    box(0, nudge, 1400, nudge + 160),
    box(0, nudge + 700, 1400, nudge + 860),
    box(600, nudge, 1400, nudge + 860),
  ]
  accent = [box(600, nudge + 860 + lift, 1400, nudge + 1020 + lift)]
  parts: List<List<Contour>> = [letter, accent]
  if trimmed(draw_parts(parts, size, snap: false).column_at(1000)).has(0) {
    expect trimmed(draw_parts(parts, size).column_at(1000)).any(gray => gray <= 32)
  }
}

test "both dots of a bold ü show" {
  // Each has about 420 without snapping.
  dots = inks(draw(bold_serif, bold_u() + bold_dots(), 10 * 64).columns_within(1200, 2000))
  expect dots.size == 2 and dots.all(ink => ink >= 100)
}

test "a piece of an accent keeps its ink, wherever it is along its letter" {
  is_beside = each(false, true)

  // This is the percentage of a pixel that it keeps at worst. A pointed one keeps less, since its
  // tips can be squeezed.
  (shape, least_ink) = each(
    (Shape.square, 100),
    (Shape.dot, 66),
    (Shape.diamond, if is_beside { 33 } else { 50 }),
    (Shape.acute, 50),
    (Shape.wedge, 50),
  )

  face = Face { ..bold_serif, level_stem: if is_beside { 354 } else { 120 } }
  for left in 0..1200 by 10 {
    upright = bold_u() + shape.at(left, 2200, 290, 290)
    contours = if is_beside { upright.map(transposed) } else { upright }
    for size in 8 * 64..=16 * 64 by 64 {
      [plain_ink, ink] = [false, true].map(snap => {
        bitmap = draw(face, contours, size, snap)
        if not is_beside { return bitmap.columns_within(1700, 4000).sum() }
        bitmap.columns_within(-1000, 4000)[bitmap.index_at(1700)..].sum()
      }) else panic("two drawings")

      expect 100 * ink >= least_ink * min(plain_ink, 255)
    }
  }
}

test "the dots of an ö are alike" {
  size = each(17, 19, 24, 36) * 64
  expect_twins(inks(draw(serif, serif_o() + serif_dots(), size).columns_within(1250, 2000)))
}

test "the sides of an ö still fill whole columns" {
  row = draw(serif, serif_o() + serif_dots(), 19 * 64).row_at(532)
  expect runs(row, gray => gray >= 240).map(run => run.size) == [2, 2]
  expect row.all(gray => gray <= 15 or gray >= 240)
}

test "the dots of a bold ü are alike, and its stems are solid" {
  size = each(8..=96) * 64
  bitmap = draw(bold_serif, bold_u() + bold_dots(), size)
  expect_twins(inks(bitmap.columns_within(1200, 2000)))
  expect_solid(bitmap.row_at(532), 2, 354, size)
}

test "dots look the same as a glyph's own contours, or as a component" {
  (face, letter, dots) = each((serif, serif_o(), serif_dots()), (bold_serif, bold_u(), bold_dots()))
  size = each(10, 17, 19, 24, 36) * 64
  whole = Glyph { contours: letter, components: [Component { glyph: 1 }] }
  bytes = font_of([whole, Glyph { contours: dots }], face)
  expect render(bytes, 0, size) == draw(face, letter + dots, size)
}

// Parts two pieces at the lightest column between them.
fn expect_twins_across(line: [Int]) {
  columns = trimmed(line)
  parting = 1 + (columns[1..columns.size - 1].find_min_by(ink => ink) else panic("a gap"))
  (left, right) = (columns[..parting].sum(), columns[parting + 1..].sum())

  // Any ink in the column between them could be either's.
  expect 8 * (min(left, right) + columns[parting]) >= 7 * max(left, right)
}

// A stem with a serif at its top left.
data Leg { nudge: Nudge, width: Int where 120 <= it <= 360, serif_length: Int where 0 <= it <= 170 }

fn legs_of(legs: [Leg]) -> List<Contour> {
  var contours = List<Contour>()
  for i, leg in legs {
    left = 100 + 800 * i + leg.nudge
    contours.push(box(left, 0, left + leg.width, 1063))
    contours.push(box(left - leg.serif_length, 942, left + leg.width, 1063))
  }

  contours
}

test "twin pieces of an accent have nearly the same ink, over any stems" (
  legs: [Leg; 2],
  twins: Twins,
  size: AccentSize,
) {
  // They're at least two pixels apart, so that their ink can be told apart.
  pitch = twins.width + to_units(2, size) + twins.spread
  bottom = if twins.is_below { -1100 } else { 1800 }
  contours = legs_of(legs) + twins.at(bottom, pitch)
  columns = draw(serif, contours, size).columns_within(bottom - 400, bottom + 800)
  expect_twins_across(columns)
}

test "a dot keeps half of its ink, over any stems" (
  legs: [Leg; 2],
  twins: Twins,
  size: AccentSize,
) {
  bottom = if twins.is_below { -1100 } else { 1800 }
  dot = oval(
    twins.left + twins.spread,
    bottom,
    twins.left + twins.spread + twins.width,
    bottom + twins.height,
  )
  [plain_ink, ink] = [false, true].map(snap => {
    draw(serif, legs_of(legs) + [dot], size, snap).columns_within(bottom - 400, bottom + 800).sum()
  }) else panic("two drawings")

  expect 2 * ink >= min(plain_ink, 255)
}

test "the strokes of a double acute are twins, though they overlap in their columns" {
  // Across any row, the two are equally wide in the design.
  strokes =
    [300, 640].map(x => polygon([(x, 1300), (x + 150, 1300), (x + 400, 1700), (x + 250, 1700)]))
  size = each(36..=60) * 64
  rows = draw(serif, serif_o() + strokes, size).rows()[1..size / 64 / 6].map(row => inks(row))
  expect_twins([rows.sum(pair => pair[0]), rows.sum(pair => pair[1])])
}

test "a dot that's clear of a stem only sideways stays clear, even if its twin isn't" {
  // Snapping the dots by themselves would put the right one against the stem's corner.
  letter: List<Contour> = [box(200, 0, 384, 1063), box(1350, 0, 1534, 1063), box(200, 0, 1534, 120)]
  bitmap = draw(serif, letter + [oval(320, 1070, 620, 1370), oval(830, 1070, 1130, 1370)], 11 * 64)
  expect bitmap.row_at(1000).last_items(2) == [0, 255]
  expect bitmap.columns_within(1150, 2000).last_items(2).sum() <= 32
}

test "twin dots are alike even if one stands a little higher" {
  (rise, size) = (each(-60, -25, -3, 1, 10, 40, 90), each(8..=40) * 64)
  dots: List<Contour> = [oval(100, 1636, 334, 1870), oval(900, 1636 + rise, 1134, 1870 + rise)]
  expect_twins_across(draw(serif, serif_o() + dots, size).columns_within(1300, 2400))
}

// An accent of two rings, which may stand at different heights.
data TwinRings {
  is_round: Bool,
  width: Int where 150 <= it <= 500,
  height: Int where 150 <= it <= 500,
  wall: Int where 20 <= it <= 200,
  // How much higher the right one stands, as a percentage of its height.
  rise: Int where -90 <= it <= 90,
  left: Int where 0 <= it <= 600,
  lift: Nudge,
  is_below: Bool,
}

// Returns how thick the walls are, which leaves room for a hole.
fn TwinRings.thickness(self) -> Int { min(@wall, min(@width, @height) / 2 - 10) }

// Draws two rings with a squared o, and returns the ink in each.
fn TwinRings.inks(self, size: Int, is_tight: Bool = false) -> List<Int> {
  shape: Shape = if @is_round { :dot } else { :square }
  wall = @thickness()
  var contours: List<Contour> = [box(200, 0, 1084, 1063), box(900, 120, 384, 943)]
  (pitch, base) = (@width + to_units(5, size), @lift + if @is_below { -2200 } else { 2200 })
  for i in 0..2 {
    (left, bottom) = (@left + i * pitch, base + i * @rise * @height / 100)
    contours += ring(left, bottom, @width, @height, Walls.even(wall, wall), shape)
  }

  face = if is_tight { tight(serif, contours, size) } else { serif }
  bitmap = draw(face, contours, size)
  columns = bitmap.columns_within(base - 1000, base + 1600)
  parting = bitmap.index_at(@left + (@width + pitch) / 2)
  [columns[..parting].sum(), columns[parting..].sum()]
}

test "twin rings are alike, at any heights" (rings: TwinRings, size: AccentSize) {
  // Walls under half a pixel thick meet too few of the raster's lines, even without snapping.
  if rings.rise != 0 and exact_pixels(rings.thickness(), size) < 0.5 { return }

  expect_twins(rings.inks(size))
  expect_twins(rings.inks(size, is_tight: true))
}

test "twin rings that once came out lopsided are alike" {
  (is_round, width, height, wall, rise, left, lift, size) = each(
    (false, 266, 255, 79, 87, 0, 0, 1918),
    // Stretching these evenly would shut their holes.
    (true, 255, 181, 68, 87, 363, 0, 1088),
    // These have walls that are only a few slices thick.
    (false, 150, 150, 21, 58, 0, 267, 3170),
    // A sliver of these is stretched over a whole pixel.
    (true, 340, 284, 132, -10, 0, 0, 925),
    (true, 498, 210, 21, 10, 6, 0, 4981),
  )

  rings = TwinRings { is_round, width, height, wall, rise, left, lift, is_below: each(false, true) }
  expect_twins(rings.inks(size))
}

// A u whose right leg may be shorter, with two pieces just above its left leg's top.
data Crowded {
  nudge: Nudge,
  width: Int where 100 <= it <= 350,
  right: Int where 900 <= it <= 1200,
  right_top: Int where 700 <= it <= 1063,
  is_round: Bool,
  piece_width: Int where 150 <= it <= 350,
  piece_height: Int where 150 <= it <= 350,
  left: Int where -300 <= it <= 600,
  lift: Int where 2 <= it <= 200,
  spread: Int where 80 <= it <= 580,
}

fn Crowded.contours(self) -> List<Contour> {
  (inner, outer) = (@nudge + @width, @right + @width)
  letter = polygon([
    (@nudge, 0),
    (outer, 0),
    (outer, @right_top),
    (@right, @right_top),
    (@right, 120),
    (inner, 120),
    (inner, 1063),
    (@nudge, 1063),
  ])
  shape: Shape = if @is_round { :dot } else { :square }
  [letter] + [@left, @left + @piece_width + @spread].flat_map(
    left => shape.at(left, 1063 + @lift, @piece_width, @piece_height)
  )
}

// Returns the most separate pieces, at any level of gray, that stand out from it by `contrast`.
fn Bitmap.piece_count(self, contrast: Int, steps: [(Int, Int)]) -> Int {
  var most = 0
  for level in 1..=255 - contrast by 8 {
    most = max(most, @pieces(level, steps).count(darkest => darkest >= level + contrast))
  }

  most
}

fn Crowded.expect_apart(self, size: Int, steps: [(Int, Int)]) {
  expect draw(serif, @contours(), size).piece_count(64, steps)
    >= draw(serif, @contours(), size, snap: false).piece_count(192, sides_and_corners)
}

test "a piece that's plainly apart from its letter stays apart" (
  crowded: Crowded,
  size: CrowdedSize,
) {
  // Gaps are kept open along each axis, so the slanting one at a round piece's corner may darken.
  crowded.expect_apart(size, if crowded.is_round { sides } else { sides_and_corners })
}

test "a piece stays apart from a short leg, though the letter's box is nearer to it" {
  crowded = Crowded {
    nudge: 0,
    width: 100,
    right: 905,
    right_top: 1012,
    is_round: true,
    piece_width: 166,
    piece_height: 192,
    left: 500,
    lift: 2,
    spread: 80,
  }

  crowded.expect_apart(1196, sides_and_corners)
}

// The last glyphs are refused, one of them after some of it has been read.
fn mixed_font() -> List<u8> {
  font_of(
    [
      Glyph { contours: serif_o() + serif_dots() },
      Glyph { contours: serif_e(102) },
      Glyph {},
      Glyph { contours: bold_u(), components: [Component { glyph: 3 }] },
    ],
    serif,
  )
}

data Call { glyph: u16 where it <= 4, size: ReadingSize, snap: Bool }
type Calls = List<Call> where it.size <= 6

test "a renderer that has been used draws what a new one does" (calls: Calls) {
  bytes = mixed_font()
  var renderer = Renderer.new(), pixels = [u8(99); 2048]
  for Call { glyph, size, snap } in calls {
    request = Request { glyph, size, snap }
    metrics = renderer.draw(Font.open(bytes), request, edit pixels) catch problem {
      expect problem == if glyph == 3 { Problem.contains_itself } else { :no_such_glyph }
      expect glyph >= 3
      continue
    }

    expect Bitmap.of(metrics, pixels[..metrics.width * metrics.height], size)
      == render(bytes, glyph, size, snap)
  }
}

// Returns an E, and the accent that stands beside it in a Greek Έ.
fn greek_epsilon(has_serifs: Bool) -> (List<Contour>, List<Contour>) {
  letter: List<Contour> = [
    box(400, 0, 584, 1493),
    box(400, 0, 1400, 120),
    box(400, 750, 1200, 870),
    box(400, 1373, 1400, 1493),
  ]

  corners: List<(Int, Int)> = [(-60, 1262), (90, 1262), (420, 1638), (220, 1638)]
  if not has_serifs { return (letter, [polygon(corners)]) }
  serifs: List<Contour> = [box(210, 0, 400, 102), box(210, 1391, 400, 1493)]
  (letter + serifs, [polygon(corners.map(((x, y)) => (x - 190, y)))])
}

test "the accent of an Έ doesn't touch its letter, even at a corner" {
  (has_serifs, sizes): (Bool, List<Int>) =
    each((false, [9, 12, 13, 14, 18, 19, 21]), (true, [10, 11, 12, 13, 17, 21, 24, 25]))
  (letter, accent) = greek_epsilon(has_serifs)
  for size in sizes {
    expect draw(serif, letter + accent, size * 64, snap: false).dark_pieces() >= 2
    expect draw(serif, letter + accent, size * 64).dark_pieces() == 2
  }
}

test "the stem of a large Έ is solid" {
  (letter, accent) = greek_epsilon(each(false, true))
  for size in 48 * 64..=96 * 64 by 64 {
    expect_solid(draw(serif, letter + accent, size).row_at(400), 1, 184, size)
  }
}

test "the accent of an Έ looks the same as the glyph's own contour, or as a component" {
  (letter, accent) = greek_epsilon(each(false, true))
  whole = Glyph { contours: letter, components: [Component { glyph: 1 }] }
  bytes = font_of([whole, Glyph { contours: accent }], serif)
  for size in 8 * 64..=96 * 64 by 64 {
    expect render(bytes, 0, size) == draw(serif, letter + accent, size)
  }
}

fn capital_i() -> Contour { box(200, 0, 384, 1493) }

fn high_acute() -> Contour {
  polygon([(200, 1700), (350, 1700), (600, 1901), (400, 1901)])
}

fn capital_o() -> List<Contour> { [oval(100, -29, 1100, 1521), oval(916, 127, 284, 1365)] }

test "an Í that just reaches the ascent is left alone" {
  (size, ascent) = each((27 * 64, 26), (29 * 64, 27))
  bitmap = draw(sans, [capital_i(), high_acute()], size)
  expect line_of(sans, size).ascent == ascent and bitmap.metrics.top == ascent
  expect bitmap == draw(roomy(sans), [capital_i(), high_acute()], size)
}

test "an Í that sticks out without snapping is left alone" {
  face = each(Face { ..sans, ascent: 1800 }, Face { ..sans, ascent: 0, descent: 0 })
  bitmap = draw(face, [capital_i(), high_acute()], 28 * 64)
  expect line_of(face, 28 * 64).ascent == if face.ascent == 0 { 0 } else { 25 }
  expect draw(face, [capital_i(), high_acute()], 28 * 64, snap: false).metrics.top == 26
  expect bitmap.metrics.top == 27
  expect bitmap == draw(roomy(sans), [capital_i(), high_acute()], 28 * 64)
}

test "an O is kept out of the line gap, and is still a whole ring" {
  (face, size) = (Face { ..sans, ascent: 1521, line_gap: 400 }, 43 * 64)
  expect line_of(face, size) == LineMetrics { ascent: 32, descent: 11, height: 51 }
  expect draw(roomy(face), capital_o(), size).metrics.top == 33

  bitmap = draw(face, capital_o(), size)
  walls = thicknesses(bitmap.rows().map(row => row[12 - bitmap.metrics.left]))
  expect bitmap.metrics.top == 32 and bitmap.dark_pieces() == 1 and bitmap.lightest_enclosed() == 0
  expect walls == [3, 3]
}

// Checks that one band of ink has moved up by some rows, and that the others are just as they were.
fn Bitmap.expect_moved(self, before: Bitmap, band: Int, rows: Int) {
  expect Metrics { ..@metrics, top: 0, height: 0 }
    == Metrics { ..before.metrics, top: 0, height: 0 }
  expect @bands().size == before.bands().size
  for index, (bottom, top) in before.bands() {
    rise = if index == band { rows } else { 0 }
    expect @bands()[index] == (bottom + rise, top + rise)
    expect @between(bottom + rise, top + rise) == before.between(bottom, top)
  }
}

test "the acute of an Í moves down into its line" {
  (size, bottom, ascent, stem) = each((28 * 64, 23, 26, 21), (47 * 64, 39, 44, 35))
  bitmap = draw(sans, [capital_i(), high_acute()], size)
  expect line_of(sans, size).ascent == ascent and bitmap.metrics.top == ascent
  expect bitmap.bands() == [(0, stem), (bottom, ascent)]
  bitmap.expect_moved(draw(roomy(sans), [capital_i(), high_acute()], size), 1, -1)
}

test "an acute moves down, though its letter sticks out below" {
  face = Face { ..sans, descent: 200 }
  contours: List<Contour> = [box(200, -426, 384, 1493), high_acute()]
  bitmap = draw(face, contours, 28 * 64)
  expect line_of(face, 28 * 64).descent == 3
    and draw(face, contours, 28 * 64, snap: false).bottom() == -6
  expect bitmap.bands() == [(-6, 21), (23, 26)]
  bitmap.expect_moved(draw(roomy(face), contours, 28 * 64), 1, -1)
}

fn low_wedge() -> Contour { polygon([(300, -483), (420, -300), (180, -300)]) }

test "an accent under its letter moves up into its line" {
  bitmap = draw(sans, [capital_i(), low_wedge()], 38 * 64)
  expect line_of(sans, 38 * 64).descent == 9 and bitmap.bottom() == -9
  expect bitmap.bands() == [(-9, -5), (0, 28)]
  bitmap.expect_moved(draw(roomy(sans), [capital_i(), low_wedge()], 38 * 64), 0, 1)
}

test "an accent with room moves in by just the rows it needs, and nothing else changes" (
  twins: Twins,
  letter_shape: SolidShape,
  height: Nudge,
  first_size: Nudge,
) {
  // The letter's ends may be pointed, and off the guides.
  letter = letter_shape.at(100, -twins.spread, 900, 1000 + 2 * height)
  bottom = if twins.is_below { -900 - twins.height } else { 2200 }
  contours = letter + twins.at(bottom, 500)

  face = Face { ..sans, ascent: 2200 + twins.height, descent: 900 + twins.height }
  for size in 20 * 64 + first_size..=60 * 64 by 211 {
    (bitmap, free) = (draw(face, contours, size), draw(roomy(face), contours, size))
    if twins.is_below {
      bitmap.expect_moved(free, 0, max(-line_of(face, size).descent - free.bottom(), 0))
    } else {
      bitmap.expect_moved(free, 1, min(line_of(face, size).ascent - free.metrics.top, 0))
    }
  }
}

test "stacked accents move together, or else just the outer one does" {
  (face, size) = (Face { ..sans, ascent: 2194 }, 28 * 64)
  (macron, rows) = each((1560, 0), (1650, -1))
  acute = polygon([(200, 1993), (350, 1993), (600, 2194), (400, 2194)])
  contours: List<Contour> = [capital_i(), box(100, macron, 500, macron + 146), acute]
  (bitmap, free) = (draw(face, contours, size), draw(roomy(face), contours, size))
  bottom = if rows == 0 { 22 } else { 23 }
  expect free.bands() == [(0, 21), (bottom, bottom + 2), (28, 31)]
  expect bitmap.bands() == [(0, 21), (bottom + rows, bottom + rows + 2), (27, 30)]
  expect bitmap.between(27, 30) == free.between(28, 31)
}

test "an accent with no room to move is made shorter, and its letter is left alone" {
  contours: List<Contour> = [capital_i(), polygon([(200, 1640), (350, 1640), (600, 2040)])]
  bitmap = draw(Face { ..sans, ascent: 2040 }, contours, 17 * 64)
  free = draw(roomy(sans), contours, 17 * 64)
  expect free.bands() == [(0, 13), (14, 18)] and bitmap.bands() == [(0, 13), (14, 17)]
  expect bitmap.between(0, 13) == free.between(0, 13)
}

fn e_with_macron() -> List<Contour> { serif_e(120) + [box(500, 1544, 1100, 1664)] }

test "a letter gives up a row for an accent that can't" {
  expect draw(roomy(serif), e_with_macron(), 16 * 64).bands() == [(0, 12), (13, 14)]
  expect draw(Face { ..serif, ascent: 1664 }, e_with_macron(), 16 * 64).bands()
    == [(0, 11), (12, 13)]
}

test "in the tightest line, an Ē keeps its baseline, its gaps and its solid bars" {
  size = each(12..=96) * 64
  face = tight(serif, e_with_macron(), size)
  (bitmap, free) = (draw(face, e_with_macron(), size), draw(roomy(face), e_with_macron(), size))
  expect bitmap.metrics.top <= line_of(face, size).ascent and bitmap.bottom() == 0
  if free.metrics.top <= line_of(face, size).ascent {
    expect bitmap == free
  } else {
    expect_solid(bitmap.column_at(800), 4, 120, size)
  }
}

fn tail_with_wedge() -> List<Contour> {
  [box(300, -426, 484, 0), polygon([(400, -530), (500, -450), (300, -450)])]
}

test "a descender gives up a row, and what's above the baseline is left alone" {
  contours = serif_e(120) + tail_with_wedge()
  bitmap = draw(Face { ..serif, descent: 580 }, contours, 27 * 64)
  free = draw(roomy(serif), contours, 27 * 64)
  expect free.bands() == [(-9, -7), (-6, 20)] and bitmap.bands() == [(-8, -6), (-5, 20)]
  expect bitmap.between(-8, -6) == free.between(-9, -7)
  expect bitmap.between(0, 20) == free.between(0, 20)
}

test "a glyph that sticks out on both sides comes in on both" {
  (contours, size) = (e_with_macron() + tail_with_wedge(), 27 * 64)
  bitmap = draw(Face { ..serif, ascent: 1664, descent: 580 }, contours, size)
  expect draw(roomy(serif), contours, size).bands() == [(-9, -7), (-6, 20), (21, 23)]
  expect bitmap.bands() == [(-8, -6), (-5, 19), (20, 22)]
  expect_solid(bitmap.column_at(800), 4, 120, size)
}

test "a glyph with no row to spare skips snapping up and down, but not across" {
  (face, size) = (Face { ..serif, descent: 250 }, 16 * 64)
  contours: List<Contour> = [capital_i(), box(200, -250, 384, -50)]
  bitmap = draw(face, contours, size)
  expect draw(roomy(face), contours, size).bottom() == -3 and bitmap.bottom() == -2
  expect bitmap.column_at(300) == draw(face, contours, size, snap: false).column_at(300)
  expect_solid(bitmap.row_at(700), 1, 184, size)
}

fn sans_o() -> List<Contour> { [oval(113, -29, 1141, 1147), oval(947, 127, 307, 991)] }

test "the sides of an ö are as thick as those of its o" {
  (size, low, high) = each((15 * 64, 2, 5), (24 * 64, 4, 8), (38 * 64, 6, 13))
  dots: List<Contour> = [box(330, 1350, 533, 1552), box(721, 1350, 924, 1552)]
  (bare, bitmap) = (draw(sans, sans_o(), size), draw(sans, sans_o() + dots, size))
  for y in low..=high {
    (before, after) = (inks(bare.row(y)), inks(bitmap.row(y)))
    expect after.size == 2 and [0, 1].all(side => 4 * (after[side] - before[side]).abs() <= 255)
  }

  expect bitmap.dark_pieces() == 3
  expect_twins(inks(bitmap.columns_within(1280, 2000)))
}

type Base = o | bold_u | e

fn Base.contours(self, bowl: Bowl) -> List<Contour> {
  match self {
    :o => Bowl { ..bowl, bottom: -29, height: 1176 }.contours()
    :bold_u => bold_u()
    :e => serif_e(bowl.ends[0] - 50)
  }
}

// Returns the ink in the rows from one height to another, with its column and its row.
fn Bitmap.spots(self, bottom: Int, top: Int) -> List<(Int, Int, Int)> {
  var spots = List<(Int, Int, Int)>()
  for y in bottom..top {
    for x, gray in @row(y) {
      if gray > 0 { spots.push((@metrics.left + x, y, gray)) }
    }
  }

  spots
}

// Checks that an accent changes no pixel of its letter. `accent` is given its bottom.
fn expect_undisturbed(
  letter: List<Contour>,
  is_below: Bool,
  size: Int,
  accent: fn(Int) -> List<Contour>,
) {
  // It's far enough away that none of the accents' rules has to win.
  room = to_units(3, size)
  bottom = if is_below { -600 - room } else { 1493 + room }
  bare = draw(roomy(sans), letter, size)
  bitmap = draw(roomy(sans), letter + accent(bottom), size)
  (low, high) = (bare.bottom(), bare.metrics.top)
  expect bitmap.spots(low, high) == bare.spots(low, high)
}

test "twin pieces above or below a letter change none of its pixels" (
  base: Base,
  bowl: Bowl,
  twins: Twins,
  sizes: [AccentSize; 3],
) {
  for size in sizes {
    expect_undisturbed(base.contours(bowl), twins.is_below, size, bottom => {
      twins.at(bottom, twins.width + 50 + twins.spread)
    })
  }
}

test "no accent makes an even letter lopsided, however close it is" (
  bowl: Bowl,
  twins: Twins,
  lift: Lift,
  sizes: [ReadingSize; 3],
) {
  letter = Base.o.contours(Bowl { ..bowl, sides: [bowl.sides[0]; 2] })
  bottom = if twins.is_below { -29 - lift - twins.height } else { 1147 + lift }
  accent = twins.at(bottom, twins.width + 50 + twins.spread)
  for size in sizes {
    (bare, bitmap) = (draw(sans, letter, size), draw(sans, letter + accent, size))
    for y in bare.bottom() + 1..bare.metrics.top - 1 {
      [left, right] = inks(bare.row(y)) else continue
      [new_left, new_right] = inks(bitmap.row(y)) else continue
      expect 4 * (left - right).abs() > 255 or 2 * (new_left - new_right).abs() <= 255
    }
  }
}

type Topping = macron | ring | bent

test "a bar, a ring or a bent accent changes none of its letter's pixels" (
  base: Base,
  bowl: Bowl,
  topping: Topping,
  bend: Bend,
  is_below: Bool,
  sizes: [AccentSize; 3],
) {
  for size in sizes {
    expect_undisturbed(base.contours(bowl), is_below, size, bottom => match topping {
      :macron => [box(0, bottom, 2 * bend.width, bottom + bend.thickness)]
      :ring => ring(300, bottom, 550, 550, Walls.even(120, 120))
      :bent => [bend.shape.at(bottom, bend.width, bend.depth, bend.thickness)]
    })
  }
}

test "an accent with no room leaves its letter crisp" {
  (accent, size) =
    each((Bent.tilde.at(1560, 720, 100, 120), 10 * 64), (box(300, 1560, 900, 1700), 9 * 64))
  (bare, bitmap) =
    (draw(serif, serif_e(120), size), draw(roomy(serif), serif_e(120) + [accent], size))
  expect bitmap.spots(0, bare.metrics.top) == bare.spots(0, bare.metrics.top)
}

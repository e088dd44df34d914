// Snapping never breaks a stroke, puts a step in it, or flattens one that bends.

import ./helpers/bitmap { Bitmap, sides_and_corners }
import ./helpers/builder { Contour, Face, box, oval, polygon }
import ./helpers/designs { basic, bold_serif, serif, serif_o }
import ./helpers/drawing { draw, draw_parts }
import ./helpers/ranges { Lift, Nudge, ReadingSize, StemWidth }
import ./helpers/shapes { Bend, Bent, transposed }
import ./helpers/units { exact_pixels, to_pixels }

test "the thin arm of a serif ÿ stays joined to the rest" {
  letter = polygon([
    (461, -18),
    (104, 956),
    (-5, 956),
    (-5, 1063),
    (435, 1063),
    (435, 956),
    (282, 956),
    (551, 225),
    (820, 956),
    (677, 956),
    (677, 1063),
    (1036, 1063),
    (1036, 956),
    (929, 956),
    (420, -430),
    (310, -430),
  ])
  dots: List<Contour> = [oval(242, 1335, 452, 1569), oval(592, 1335, 802, 1569)]
  (size, snap) = (each(10..=24) * 64, each(false, true))
  bitmap = draw(Face { ..serif, upright_stem: 166 }, [letter] + dots, size, snap)
  expect bitmap.pieces(24, sides_and_corners).count(darkest => darkest >= 96) <= 3
}

// A thin stroke from one block to another, and two stems that stand in its columns.
data Link {
  thickness: Int where 60 <= it <= 200,
  // How far it goes sideways, and how far it bows out.
  lean: Int where 300 <= it <= 1500,
  bow: Int where -300 <= it <= 300,
  left: Nudge,
  stem_width: Int where 80 <= it <= 300,
  spread: Int where 20 <= it <= 300,
}

fn Link.stroke(self) -> List<Contour> {
  middle = @lean / 2 + @bow * @lean / 1500
  stroke = Contour {
    start: (0, 0),
    pieces: [
      :line(@thickness, 0),
      :curve(middle + @thickness, 600, @lean + @thickness, 1200),
      :line(@lean, 1200),
      :curve(middle, 600, 0, 0),
    ],
  }

  [stroke, box(-400, -600, 300, 0), box(@lean - 100, 1200, @lean + 600, 1800)]
}

// Returns a bar along the top, and the stems, which stand on it or float above it as an accent.
fn Link.stems(self, is_accent: Bool) -> List<Contour> {
  bottom = if is_accent { 2400 } else { 1800 }
  [box(-400, 1600, 1600, 1800)] + [@left, @left + @stem_width + @spread].map(
    left => box(left, bottom, left + @stem_width, bottom + 500)
  )
}

test "snapping breaks no stroke, however it slants or curves" (link: Link, usual: StemWidth) {
  (is_accent, is_level) = (each(false, true), each(false, true))
  upright = link.stroke() + link.stems(is_accent)
  contours = if is_level { upright.map(transposed) } else { upright }
  face = Face { upright_stem: usual, level_stem: usual }
  thinnest = link.thickness * min(link.lean, 1200) / link.lean
  for size in 8 * 64..=24 * 64 by 128 {
    // Snapping may halve the stroke on each axis, and it may fall between two pixels.
    least = min(to_pixels(255 * thinnest, size), 255) / 8
    solid = draw(face, contours, size).pieces(least, sides_and_corners).count(gray => gray == 255)
    expect solid <= if is_accent { 3 } else { 1 }
  }
}

// Checks that the rows which show a bar at one place show it all the way to another.
fn Bitmap.expect_level(self, from: Int, to: Int, bottom: Int, top: Int) {
  (first, last) = (@index_at(from), @index_at(to))
  for row in @rows_within(bottom, top) {
    expect row[first..=last].all(gray => gray + 64 >= row[first])
  }
}

test "the bar of an e reaches its right side, though it's a unit out of level" {
  letter = polygon([
    (84, -29),
    (1500, -29),
    (1500, 322),
    (1330, 322),
    (1330, 84),
    (438, 84),
    (438, 481),
    (1600, 482),
    (1600, 1092),
    (84, 1092),
  ])
  size = each(10..=16) * 64
  draw(bold_serif, [letter, box(1250, 600, 438, 979)], size).expect_level(750, 1400, 500, 700)
}

// A bar with a block on its right half. The side that they share is a little out of level.
data Ledge {
  bottom: Int where 0 <= it <= 1200,
  thickness: Int where 100 <= it <= 200,
  slope: Int where -8 <= it <= 8,
}

test "a side that's nearly level gets no step in it" (ledge: Ledge, is_crowded: Bool) {
  Ledge { bottom, thickness, slope } = ledge
  shape = polygon([
    (0, bottom),
    (2400, bottom + slope),
    (2400, bottom + 800),
    (1200, bottom + 800),
    (1200, bottom + thickness),
    (0, bottom + thickness),
  ])

  // These match the bar, and are too close for it to snap at small sizes.
  comb = List.filled_by(if is_crowded { 6 } else { 0 }, i => {
    low = 2200 + i * (thickness + 60)
    box(3000, low, 4000, low + thickness)
  })

  for size in 8 * 64..=24 * 64 by 64 {
    draw_parts([[shape], comb], size).expect_level(400, 2000, bottom - 400, bottom + 600)
  }
}

test "snapping never flattens a small accent to nothing" (lift: Lift, size: ReadingSize) {
  // Its flat top and bottom are often nearest to the same row, and it's too slanted to be a stroke.
  (bottom, top) = (1600 + lift, 1750 + lift)
  accent = polygon([(2000, bottom), (2100, bottom), (2300, top), (2200, top)])
  expect draw(basic, [accent], size).pixels.any(gray => gray > 0)
}

// Returns how far the middle of the ink in a column rises and falls, in hundredths of a pixel. Only
// the rows above `bottom` count.
fn Bitmap.sway(self, bottom: Int) -> Int {
  rows = @rows().first_items(@metrics.top - to_pixels(bottom, @size)).list()
  var middles = List<Int>()
  for x in 0..@metrics.width {
    var ink = 0, moment = 0
    for y, row in rows { (ink, moment) = (ink + row[x], moment + y * row[x]) }
    if ink >= 32 { middles.push(100 * moment / ink) }
  }

  (middles.max() else 0) - (middles.min() else 0)
}

test "the tilde of an õ isn't flattened into a macron" {
  size = each(12..=24) * 64
  tilde = Bent.tilde.at(1668, 720, 100, 120)
  expect draw(serif, serif_o() + [tilde], size).sway(1400) >= 25
}

test "a caron isn't flattened into a macron" {
  caron = polygon([
    (300, 1920),
    (440, 1920),
    (600, 1730),
    (760, 1920),
    (900, 1920),
    (690, 1620),
    (510, 1620),
  ])
  expect draw(serif, serif_o() + [caron], 11 * 64).sway(1400) >= 25
}

test "no accent that bends or slants comes out flat" (bend: Bend) {
  accent = bend.shape.at(1600 + bend.lift, bend.width, bend.depth, bend.thickness)
  for size in 10 * 64..=32 * 64 by 64 {
    // One that's at most a pixel and a half tall may be rounded to a single row.
    if exact_pixels(bend.depth + bend.thickness, size) <= 1.5 + 1.0 / 32.0 { continue }
    [plain_sway, sway] = [false, true].map(
      snap => draw(serif, serif_o() + [accent], size, snap).sway(1400)
    ) else panic("two drawings")
    expect 4 * sway >= min(plain_sway, 100)
  }
}

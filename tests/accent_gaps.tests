// Snapping never joins an accent to its letter. src/snapping.tests has more, which draw the two
// apart on one grid.

import ./helpers/bitmap { Bitmap, sides, sides_and_corners, trimmed }
import ./helpers/builder { Component, Contour, Glyph, box, font_of, oval, polygon }
import ./helpers/designs { basic, greek_epsilon, serif }
import ./helpers/drawing { draw, draw_parts, render }
import ./helpers/ranges { CrowdedSize, Lift, Nudge, ReadingSize }
import ./helpers/shapes { Shape }

test "the dot of an i moves up to stay clear" {
  // At 9 pixels to the em, the stem's top snaps up from 4.6 to 5, which is where the dot is
  // nearest.
  expect draw(basic, [box(0, 0, 180, 1050), box(0, 1180, 180, 1340)], 9 * 64).pixels
    == [255, 0, 255, 255, 255, 255, 255]
}

test "an accent that's clear of its letter stays clear" (
  lift: Lift,
  nudge: Nudge,
  size: ReadingSize,
) {
  letter = [
    box(0, nudge, 1400, nudge + 160),
    box(0, nudge + 700, 1400, nudge + 860),
    box(600, nudge, 1400, nudge + 860),
  ]
  accent = [box(600, nudge + 860 + lift, 1400, nudge + 1020 + lift)]
  parts: List<List<Contour>> = [letter, accent]
  if trimmed(draw_parts(parts, size, snap: false).column_at(1000)).has(0) {
    expect trimmed(draw_parts(parts, size).column_at(1000)).any(gray => gray <= 32)
  }
}

test "a dot that's clear of a stem only sideways stays clear, even if its twin isn't" {
  // Snapping the dots by themselves would put the right one against the stem's corner.
  letter: List<Contour> = [box(200, 0, 384, 1063), box(1350, 0, 1534, 1063), box(200, 0, 1534, 120)]
  bitmap = draw(serif, letter + [oval(320, 1070, 620, 1370), oval(830, 1070, 1130, 1370)], 11 * 64)
  expect bitmap.row_at(1000).last_items(2) == [0, 255]
  expect bitmap.columns_within(1150, 2000).last_items(2).sum() <= 32
}

// A u whose right leg may be shorter, with two pieces just above its left leg's top.
data Crowded {
  nudge: Nudge,
  width: Int where 100 <= it <= 350,
  right: Int where 900 <= it <= 1200,
  right_top: Int where 700 <= it <= 1063,
  is_round: Bool,
  piece_width: Int where 150 <= it <= 350,
  piece_height: Int where 150 <= it <= 350,
  left: Int where -300 <= it <= 600,
  lift: Int where 2 <= it <= 200,
  spread: Int where 80 <= it <= 580,
}

fn Crowded.contours(self) -> List<Contour> {
  (inner, outer) = (@nudge + @width, @right + @width)
  letter = polygon([
    (@nudge, 0),
    (outer, 0),
    (outer, @right_top),
    (@right, @right_top),
    (@right, 120),
    (inner, 120),
    (inner, 1063),
    (@nudge, 1063),
  ])
  shape: Shape = if @is_round { :dot } else { :square }
  [letter] + [@left, @left + @piece_width + @spread].flat_map(
    left => shape.at(left, 1063 + @lift, @piece_width, @piece_height)
  )
}

// Returns the most separate pieces, at any level of gray, that stand out from it by `contrast`.
fn Bitmap.piece_count(self, contrast: Int, steps: [(Int, Int)]) -> Int {
  var most = 0
  for level in 1..=255 - contrast by 8 {
    most = max(most, @pieces(level, steps).count(darkest => darkest >= level + contrast))
  }

  most
}

fn Crowded.expect_apart(self, size: Int, steps: [(Int, Int)]) {
  expect draw(serif, @contours(), size).piece_count(64, steps)
    >= draw(serif, @contours(), size, snap: false).piece_count(192, sides_and_corners)
}

test "a piece that's plainly apart from its letter stays apart" (
  crowded: Crowded,
  size: CrowdedSize,
) {
  // Gaps are kept open along each axis, so the slanting one at a round piece's corner may darken.
  crowded.expect_apart(size, if crowded.is_round { sides } else { sides_and_corners })
}

test "a piece stays apart from a short leg, though the letter's box is nearer to it" {
  crowded = Crowded {
    nudge: 0,
    width: 100,
    right: 905,
    right_top: 1012,
    is_round: true,
    piece_width: 166,
    piece_height: 192,
    left: 500,
    lift: 2,
    spread: 80,
  }

  crowded.expect_apart(1196, sides_and_corners)
}

test "the accent of an Έ doesn't touch its letter, even at a corner" {
  (has_serifs, sizes): (Bool, List<Int>) =
    each((false, [9, 12, 13, 14, 18, 19, 21]), (true, [10, 11, 12, 13, 17, 21, 24, 25]))
  (letter, accent) = greek_epsilon(has_serifs)
  for size in sizes {
    expect draw(serif, letter + accent, size * 64, snap: false).dark_pieces() >= 2
    expect draw(serif, letter + accent, size * 64).dark_pieces() == 2
  }
}

test "the accent of an Έ looks the same as the glyph's own contour, or as a component" {
  (letter, accent) = greek_epsilon(each(false, true))
  whole = Glyph { contours: letter, components: [Component { glyph: 1 }] }
  bytes = font_of([whole, Glyph { contours: accent }], serif)
  for size in 8 * 64..=96 * 64 by 64 {
    expect render(bytes, 0, size) == draw(serif, letter + accent, size)
  }
}

// Snapping never puts a spike or a bump on a round letter.

import ./helpers/bitmap { dark, expect_twins }
import ./helpers/builder { Contour, box, oval }
import ./helpers/designs { sans }
import ./helpers/drawing { draw, draw_parts, roomy }
import ./helpers/ranges { Nudge }
import ./helpers/shapes { Bowl, Proportions, Walls, ring }
import ./helpers/units { exact_pixels }

test "a ring whose hole is off center has no spike" {
  letter: List<Contour> = [oval(200, -29, 1200, 1147), oval(900, 127, 384, 991)]
  bitmap = draw(sans, letter, each(30..=48) * 64)
  (bottom, top) = bitmap.dark_ends()
  for row in [bitmap.row(bottom), bitmap.row(top)] {
    expect row.count(gray => gray > 0) >= 6 and row.any(gray => gray >= 224)
  }
}

// How far a top or a bottom is beyond its guide. This reaches past the overshoot of 29.
type Overshoot = Int where -25 <= it <= 55

// What stands to the right of a ring, and competes for its rows.
type Neighbor = nothing | stem | bars | ring

fn Neighbor.contours(self, bottom: Int, top: Int, like: Proportions) -> List<Contour> {
  match self {
    :nothing => []
    :stem => [box(2000, bottom, 2184, top)]
    :bars => like.bars(2000, 2900, bottom, top)
    :ring => like.bowl(2000, bottom, top)
  }
}

test "a round top or bottom stays smooth, whatever else is near its height" (
  round: Proportions,
  neighbor: Neighbor,
  other: Proportions,
  below: [Overshoot; 2],
  above: [Overshoot; 2],
  first_size: Nudge,
) {
  contours =
    round.bowl(0, -below[0], 1120 + above[0]) + neighbor.contours(-below[1], 1120 + above[1], other)
  for size in 30 * 64 + first_size..=120 * 64 by 333 {
    bitmap = draw(roomy(sans), contours, size)
    columns = bitmap.index_at(1700)
    rows = bitmap.rows()
      .map(row => row.first_items(columns).list())
      .filter(row => row.any(gray => gray >= dark))

    // Each quarter of an oval is a parabola. An outermost row should be about as wide as it is a
    // third of a pixel in.
    least = 2.0 * exact_pixels(round.width, size) / (3.0 * exact_pixels(620, size)).sqrt()
    for row in [rows[0], rows[rows.size - 1]] {
      expect F64(row.count(gray => gray > 0)) >= least - 1.0
    }
  }
}

test "a bowl that's nearly in line puts no bump on another" {
  bowl = Bowl { left: 0, width: 800, bottom: 3, height: 1159, sides: [158, 158], ends: [175, 160] }
  other: List<Contour> = [oval(2400, 12, 3200, 1166), oval(3030, 182, 2570, 996)]
  rows = draw_parts([bowl.contours(), other], 4042).rows()
  expect_twins([rows[0].sum(), rows[rows.size - 1].sum()])
}

// Each ring turns at four heights of its own.
fn staggered_rings(count: Int) -> List<Contour> {
  List.filled_by(count, k => k).flat_map(k => ring(448 * k, k, 432, 1100, Walls.even(100, 156)))
}

test "a glyph with over 64 heights where curves turn isn't snapped" {
  (most, too_many, size) = (staggered_rings(16), staggered_rings(17), 24 * 64)
  expect draw(sans, most, size).bands() == [(0, 13)]
  expect draw(sans, most, size, snap: false).bands() == [(0, 14)]
  expect draw(sans, too_many, size) == draw(sans, too_many, size, snap: false)
}

// An accent leaves its letter as crisp and as even as it is without one.

import ./helpers/bitmap { Bitmap, expect_solid, expect_twins, inks, runs }
import ./helpers/builder { Contour, box, oval }
import ./helpers/designs { bold_u, greek_epsilon, sans, serif, serif_dots, serif_e, serif_o }
import ./helpers/drawing { draw, roomy }
import ./helpers/ranges { AccentSize, Lift, ReadingSize }
import ./helpers/shapes { Bend, Bent, Bowl, Twins, Walls, ring }
import ./helpers/units { to_units }

test "the sides of an ö still fill whole columns" {
  row = draw(serif, serif_o() + serif_dots(), 19 * 64).row_at(532)
  expect runs(row, gray => gray >= 240).map(run => run.size) == [2, 2]
  expect row.all(gray => gray <= 15 or gray >= 240)
}

test "the stem of a large Έ is solid" {
  (letter, accent) = greek_epsilon(each(false, true))
  for size in 48 * 64..=96 * 64 by 64 {
    expect_solid(draw(serif, letter + accent, size).row_at(400), 1, 184, size)
  }
}

fn sans_o() -> List<Contour> { [oval(113, -29, 1141, 1147), oval(947, 127, 307, 991)] }

test "the sides of an ö are as thick as those of its o" {
  (size, low, high) = each((15 * 64, 2, 5), (24 * 64, 4, 8), (38 * 64, 6, 13))
  dots: List<Contour> = [box(330, 1350, 533, 1552), box(721, 1350, 924, 1552)]
  (bare, bitmap) = (draw(sans, sans_o(), size), draw(sans, sans_o() + dots, size))
  for y in low..=high {
    (before, after) = (inks(bare.row(y)), inks(bitmap.row(y)))
    expect after.size == 2 and [0, 1].all(side => 4 * (after[side] - before[side]).abs() <= 255)
  }

  expect bitmap.dark_pieces() == 3
  expect_twins(inks(bitmap.columns_within(1280, 2000)))
}

type Base = o | bold_u | e

fn Base.contours(self, bowl: Bowl) -> List<Contour> {
  match self {
    :o => Bowl { ..bowl, bottom: -29, height: 1176 }.contours()
    :bold_u => bold_u()
    :e => serif_e(bowl.ends[0] - 50)
  }
}

// Returns the ink in the rows from one height to another, with its column and its row.
fn Bitmap.spots(self, bottom: Int, top: Int) -> List<(Int, Int, Int)> {
  var spots = List<(Int, Int, Int)>()
  for y in bottom..top {
    for x, gray in @row(y) {
      if gray > 0 { spots.push((@metrics.left + x, y, gray)) }
    }
  }

  spots
}

// Checks that an accent changes no pixel of its letter. `accent` is given its bottom.
fn expect_undisturbed(
  letter: List<Contour>,
  is_below: Bool,
  size: Int,
  accent: fn(Int) -> List<Contour>,
) {
  // It's far enough away that none of the accents' rules has to win.
  room = to_units(3, size)
  bottom = if is_below { -600 - room } else { 1493 + room }
  bare = draw(roomy(sans), letter, size)
  bitmap = draw(roomy(sans), letter + accent(bottom), size)
  (low, high) = (bare.bottom(), bare.metrics.top)
  expect bitmap.spots(low, high) == bare.spots(low, high)
}

test "twin pieces above or below a letter change none of its pixels" (
  base: Base,
  bowl: Bowl,
  twins: Twins,
  sizes: [AccentSize; 3],
) {
  for size in sizes {
    expect_undisturbed(base.contours(bowl), twins.is_below, size, bottom => {
      twins.at(bottom, twins.width + 50 + twins.spread)
    })
  }
}

test "no accent makes an even letter lopsided, however close it is" (
  bowl: Bowl,
  twins: Twins,
  lift: Lift,
  sizes: [ReadingSize; 3],
) {
  letter = Base.o.contours(Bowl { ..bowl, sides: [bowl.sides[0]; 2] })
  bottom = if twins.is_below { -29 - lift - twins.height } else { 1147 + lift }
  accent = twins.at(bottom, twins.width + 50 + twins.spread)
  for size in sizes {
    (bare, bitmap) = (draw(sans, letter, size), draw(sans, letter + accent, size))
    for y in bare.bottom() + 1..bare.metrics.top - 1 {
      [left, right] = inks(bare.row(y)) else continue
      [new_left, new_right] = inks(bitmap.row(y)) else continue
      expect 4 * (left - right).abs() > 255 or 2 * (new_left - new_right).abs() <= 255
    }
  }
}

type Topping = macron | ring | bent

test "a bar, a ring or a bent accent changes none of its letter's pixels" (
  base: Base,
  bowl: Bowl,
  topping: Topping,
  bend: Bend,
  is_below: Bool,
  sizes: [AccentSize; 3],
) {
  for size in sizes {
    expect_undisturbed(base.contours(bowl), is_below, size, bottom => match topping {
      :macron => [box(0, bottom, 2 * bend.width, bottom + bend.thickness)]
      :ring => ring(300, bottom, 550, 550, Walls.even(120, 120))
      :bent => [bend.shape.at(bottom, bend.width, bend.depth, bend.thickness)]
    })
  }
}

test "an accent with no room leaves its letter crisp" {
  (accent, size) =
    each((Bent.tilde.at(1560, 720, 100, 120), 10 * 64), (box(300, 1560, 900, 1700), 9 * 64))
  (bare, bitmap) =
    (draw(serif, serif_e(120), size), draw(roomy(serif), serif_e(120) + [accent], size))
  expect bitmap.spots(0, bare.metrics.top) == bare.spots(0, bare.metrics.top)
}

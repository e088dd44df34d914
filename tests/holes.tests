// Snapping never closes a hole, or the gap between two stems.

import ./helpers/bitmap { dark }
import ./helpers/builder { Contour, box, polygon }
import ./helpers/designs { basic }
import ./helpers/drawing { draw, draw_parts }
import ./helpers/shapes { Bowl }

// A squared e, with bars at 0, `middle` and 890.
fn letter_e(middle: Int) -> List<List<Contour>> {
  bars = [0, middle, 890].map(y => box(0, y, 1200, y + 160))
  [bars, [box(0, 0, 180, 1050), box(1020, middle, 1200, 1050)]]
}

test "an e is snapped when there's room" {
  expect draw_parts(letter_e(450), 10 * 64).column_at(600) == [255, 0, 255, 0, 255]
}

test "an e that's too small to snap keeps its hole and its height, and its bars stay equal" {
  // Three whole bars would fill all of its 3 pixels, and each bar is really 7/16 of one.
  expect draw_parts(letter_e(450), 6 * 64).column_at(600) == [112, 112, 112]
}

test "one crowded family of stems doesn't stop another from snapping" {
  thin = List.filled_by(6, i => box(i * 341, 0, i * 341 + 170, 1400))
  row = draw_parts([thin, [box(3000, 0, 3420, 1400)]], 6 * 64).row_at(700)
  expect row == [112, 112, 112, 112, 112, 112, 0, 0, 0, 255]
}

test "stems that are too crowded to snap keep their gaps, and stay equal" {
  // At 6 pixels to the em, they're a pixel apart, so whole stems would leave no white.
  comb = List.filled_by(6, i => box(i * 341, 0, i * 341 + 160 + i * 4, 1400))
  expect draw(basic, comb, 6 * 64).row_at(700) == List.filled(6, 112)
}

// Its level is a percentage of its letter's height.
data Bar { level: Int where 35 <= it <= 55, slant: Int where -100 <= it <= 100 }

// Returns an e that fits the bowl, as a curved stroke and a bar. So its eye has no contour of its
// own.
fn Bowl.as_e(self, bar: Bar) -> List<List<Contour>> {
  (right, top, middle) = (@left + @width, @bottom + @height, @left + @width / 2)
  (inner_left, inner_right) = (@left + @sides[0], right - @sides[1])
  (inner_bottom, inner_top) = (@bottom + @ends[0], top - @ends[1])
  start = @bottom + @height * bar.level / 100 - 80
  end = start + bar.slant
  curved = Contour {
    start: (right, end),
    pieces: [
      :curve(right, top, middle, top),
      :curve(@left, top, @left, start),
      :curve(@left, @bottom, middle, @bottom),
      :line(inner_right, @bottom),
      :line(inner_right, inner_bottom),
      :line(middle, inner_bottom),
      :curve(inner_left, inner_bottom, inner_left, start),
      :curve(inner_left, inner_top, middle, inner_top),
      :curve(inner_right, inner_top, inner_right, end),
      :line(right, end),
    ],
  }

  (from, to) = (inner_left - 60, inner_right + 60)
  [[curved], [polygon([(from, start), (to, end), (to, end + 160), (from, start + 160)])]]
}

test "only the eye of a round e is enclosed" {
  bowl = Bowl { left: 0, width: 1000, bottom: 0, height: 1050, sides: [180, 180], ends: [160, 160] }
  var letter = bowl.as_e(Bar { level: 50, slant: 0 })
  expect draw_parts(letter, 24 * 64, snap: false).lightest_enclosed() == 0
  letter.push([box(100, 450, 900, 950)])
  expect draw_parts(letter, 24 * 64, snap: false).lightest_enclosed() == 255
}

test "the eye of a round e stays open, though its bar may slant" (bowl: Bowl, bar: Bar) {
  letter = bowl.as_e(Bar { ..bar, slant: bar.slant * each(0, 1) })
  (x, y) = (bowl.left + bowl.width / 2, bowl.bottom + bowl.height * (100 + bar.level) / 200 - 40)
  for size in 6 * 64..=24 * 64 by 16 {
    // If its middle is clear without snapping, it's never half dark with it. An eye that's snapped
    // to one pixel has ink in that pixel's corners, so it needn't stay quite clear.
    if draw_parts(letter, size, snap: false).gray_at(x, y) <= 32 {
      expect draw_parts(letter, size).lightest_enclosed() < dark
    }
  }
}

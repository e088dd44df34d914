import /tests/helpers/builder { Contour, box, font_of_parts, oval, polygon }
import ./font { Font }

// Weighs contours under a warp that doubles the width of what's left of x = 0.
fn are_even_when_stretched(contours: List<Contour>) -> Bool {
  bytes = font_of_parts([contours])
  var outline = Outline.new(), sweep = Sweep.new(), x = Warp.new(1024)
  outline.load(Font.open(bytes), 0)
  expect x.pin(0, 0) and x.pin(-em, -32 * 256)
  are_even(outline, Span { high: em }, x, Warp.new(1024), edit sweep)
}

test "twins are even only if they're stretched alike" {
  expect are_even_when_stretched([oval(-600, 0, -400, 200), oval(-300, 0, -100, 200)])
  expect not are_even_when_stretched([oval(-300, 0, -100, 200), oval(100, 0, 300, 200)])
}

test "it doesn't matter how twins were put together" {
  halves: List<Contour> = [box(100, 0, 200, 200), box(200, 0, 300, 200)]
  expect not are_even_when_stretched(halves + [box(-300, 0, -100, 200)])
}

test "pieces that differ, or aren't side by side, aren't twins" {
  expect are_even_when_stretched([box(-300, 0, -100, 200), box(100, 0, 250, 200)])
  expect are_even_when_stretched([box(-300, 0, -100, 200), box(100, 300, 300, 500)])
}

test "strokes that meet, at the top or the bottom, are one piece" {
  (apart, together) = each((0, 300), (300, 0))
  expect are_even_when_stretched([-300, 300].map(x => polygon([
    (x - 50, apart),
    (x + 50, apart),
    (50, together),
    (-50, together),
  ])))
}

fn ring(left: Int, bottom: Int) -> List<Contour> {
  [
    oval(left, bottom, left + 200, bottom + 200),
    oval(left + 150, bottom + 50, left + 50, bottom + 150),
  ]
}

test "rings are twins if they're side by side, even at different heights" {
  rise = each(0, 60, 180, 210)
  expect are_even_when_stretched(ring(-300, 100) + ring(100, 100 + rise)) == (rise > 200)
}

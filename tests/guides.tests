// Letters that are designed to one height at a guide share a row.

import ./helpers/bitmap { expect_solid }
import ./helpers/builder { Contour, Face, box, oval, polygon }
import ./helpers/designs { basic, sans }
import ./helpers/drawing { draw, roomy }
import ./helpers/ranges { ReadingSize, TextSize }
import ./helpers/shapes { Proportions }
import ./helpers/units { exact_pixels }

test "flat and round letters share their rows, and flat ends are sharp" (size: ReadingSize) {
  flat = draw(basic, [box(0, 0, 180, 1050)], size)
  round = draw(basic, [oval(0, -24, 1100, 1074), oval(920, 136, 180, 914)], size)
  expect (flat.metrics.top, flat.metrics.height) == (round.metrics.top, round.metrics.height)
  expect flat.metrics.top == flat.metrics.height and flat.pixels.all(gray => gray == 255)
}

test "h, k and l have the same rows, though l is a little taller" {
  face = Face { ..sans, guides: [1120, 1493, 1567, -426] }
  (l, k): (List<Contour>, List<Contour>) = ([box(200, 0, 384, 1567)], [box(200, 0, 384, 1556)])
  h = k + [box(200, 964, 1000, 1120), box(816, 0, 1000, 1120)]
  for size in 12 * 64..=48 * 64 by 64 {
    expect draw(face, k, size).dark_ends() == draw(face, l, size).dark_ends()
    expect draw(face, h, size).dark_ends() == draw(face, l, size).dark_ends()
  }

  for (size, rows) in [(12, 9), (22, 17), (37, 29), (43, 33)] {
    expect draw(face, h, size * 64).dark_ends() == (0, rows - 1)
  }
}

test "a b keeps an overshoot of half a pixel, so it may have a row more than an h" {
  stem = box(200, 0, 384, 1556)
  b: List<Contour> = [stem, oval(200, -29, 1200, 1147), oval(1016, 127, 384, 991)]
  h: List<Contour> = [stem, box(200, 964, 1000, 1120), box(816, 0, 1000, 1120)]
  size = each(12..=48) * 64
  (bottom, top) = draw(sans, h, size).dark_ends()
  expect bottom == 0
  expect draw(sans, b, size).dark_ends() == (if size < 36 * 64 { 0 } else { -1 }, top)
}

test "a Ξ has the rows of a capital, though its tallest bar is the middle one" {
  xi: List<Contour> = [box(100, 0, 1200, 156), box(250, 700, 1050, 870), box(100, 1337, 1200, 1493)]
  size = each(12..=48) * 64
  bitmap = draw(sans, xi, size)
  [(bottom, _), _, (_, top)] = bitmap.bands() else panic("three bars")
  expect draw(sans, [box(200, 0, 384, 1493)], size).bands() == [(bottom, top)]
  expect_solid(bitmap.column_at(650), 3, 156, size)
}

type Build = stem | arched | round | barred | pointed | slanted | notched

// Returns a letter that reaches from one height to another.
fn Build.contours(self, bottom: Int, top: Int, like: Proportions) -> List<Contour> {
  middle = (bottom + top) / 2 + like.lean
  match self {
    :stem => [box(200, bottom, 384, top)]
    :arched => [box(200, bottom, 384, top), box(200, 844, 1000, 1000), box(816, 100, 1000, 1000)]
    :round => like.bowl(0, bottom, top)
    :barred => [box(200, bottom, 384, top)] + like.bars(200, 900, bottom, top)
    :pointed => [polygon([(500, bottom), (1000, middle), (500, top), (0, middle)])]
    :slanted => [polygon([(0, bottom), (190, bottom), (500, top), (310, top - 60)])]

    // The strokes of this slanted V part at a narrow notch, which has to stay as light as it was.
    :notched => [
      polygon([
        (0, bottom),
        (430, bottom),
        (1400, top),
        (1000, top),
        (436, middle - 250),
        (640, top),
        (290, top),
      ]),
    ]
  }
}

// Within a hundredth of an em of a guide, or of its overshoot of 29.
type NearGuide = Int where -20 <= it <= 49

test "letters of one height share a row, which is their guide's if that's near" (
  above: NearGuide,
  below: NearGuide,
  like: Proportions,
  sizes: [TextSize; 3],
) {
  face = Face { ..roomy(sans), guides: [1120, 1400, 1556, -426] }
  (low_guide, high_guide) = each((0, 1120), (0, 1556), (-426, 1120))
  for size in sizes {
    bitmaps = Build.all.map(
      build => draw(face, build.contours(low_guide - below, high_guide + above, like), size)
    )
    for bitmap in bitmaps {
      expect bitmap.bottom() == bitmaps[0].bottom() and bitmap.metrics.top == bitmaps[0].metrics.top
    }

    guides = draw(face, [box(200, low_guide, 384, high_guide)], size)
    if exact_pixels(above.abs(), size) < 0.5 { expect bitmaps[0].metrics.top == guides.metrics.top }
    if exact_pixels(below.abs(), size) < 0.5 { expect bitmaps[0].bottom() == guides.bottom() }

    // A point may be too thin to darken its row.
    for bitmap in bitmaps[..4] {
      expect bitmap.dark_ends() == (bitmap.bottom(), bitmap.metrics.top - 1)
    }
  }
}

test "a pointed top is on its guide's row, even if its letter is off the baseline" {
  size = each(12..=48) * 64
  wedge = draw(sans, [polygon([(0, 100), (900, 100), (450, 1120)])], size)
  expect wedge.metrics.top == draw(sans, [box(200, 0, 384, 1120)], size).metrics.top
}

// Parts that overlap or touch join without seams, with or without snapping.

import ./helpers/builder { Component, Contour, Face, Glyph, box, font_of, oval, polygon }
import ./helpers/designs { basic, sans }
import ./helpers/drawing { draw, draw_parts, render }
import ./helpers/ranges { ReadingSize, TextSize }
import ./helpers/shapes { Bowl }

type Cut = Int where 11 <= it <= 589
type Overlap = Int where 0 <= it <= 20

test "a shape that's cut in two looks like the whole" (
  top: Cut,
  bottom: Cut,
  overlap: Overlap,
  is_reversed: Bool,
) {
  left = polygon([(10, 10), (bottom + overlap, 10), (top + overlap, 700), (10, 700)])
  corners: List<(Int, Int)> = [(bottom, 10), (610, 10), (610, 700), (top, 700)]
  right = polygon(if is_reversed { corners.reversed() } else { corners })
  expect draw_parts([[left], [right]], 16 * 64, snap: false)
    == draw(basic, [box(10, 10, 610, 700)], 16 * 64, snap: false)
}

test "parts that meet in the middle of a row leave no seam" (cut: Cut) {
  expect draw_parts([[box(0, 0, 300, cut)], [box(0, cut, 300, 600)]], 16 * 64, snap: false)
    == draw(basic, [box(0, 0, 300, 600)], 16 * 64, snap: false)
}

test "a part that's drawn twice, or over its mirror image, is no darker or lighter" {
  part = Glyph { contours: [oval(-300, 0, 300, 600), oval(200, 100, -200, 500)] }
  second = Component { glyph: 1, matrix: [each(4096, -4096), 0, 0, 4096] }
  bytes = font_of([Glyph { components: [Component { glyph: 1 }, second] }, part])
  twice = render(bytes, 0, 16 * 64, snap: false)
  once = render(bytes, 1, 16 * 64, snap: false)
  expect twice == once
}

test "a mirrored part cancels one that it overlaps, but only in an EPF2 font" {
  (magic, overlap) = each(("EPF1", 255), ("EPF2", 0))
  mirrored = Component { glyph: 1, x: 1536, matrix: [-4096, 0, 0, 4096] }
  whole = Glyph { components: [Component { glyph: 1 }, mirrored] }
  bytes = font_of([whole, Glyph { contours: [box(0, 0, 1024, 1024)] }], Face { ..sans, magic })
  row = [255, overlap, 255].flat_map(gray => [gray; 4])
  expect render(bytes, 0, 16 * 64, snap: false).rows() == List.filled(8, row)
}

test "the bands of a very wide glyph join without a seam" {
  bitmap = draw(basic, [box(-8191, 0, 8191, 2)], 1024 * 64, snap: false)
  expect bitmap.rows() == [[128] + List.filled(8190, 255) + [128]]
}

test "snapping opens no seam" (top: Cut, bottom: Cut, size: ReadingSize) {
  // The stems make the grid move, and the other two parts meet along a diagonal.
  stems = [box(200, 2500, 380, 3500), box(2500, 250, 3500, 410)]
  left = polygon([(-1000, -1000), (bottom, -1000), (top, 1600), (-1000, 1600)])
  right = polygon([(bottom, -1000), (1600, -1000), (1600, 1600), (top, 1600)])
  bitmap = draw_parts([stems, [left], [right]], size)
  for y in 0..=600 by 200 {
    for x in 0..=600 by 50 { expect bitmap.gray_at(x, y) == 255 }
  }
}

type Bulge = Int where -400 <= it <= 1000

test "snapping opens no seam along a curve" (
  top: Cut,
  bottom: Cut,
  bulge: Bulge,
  is_reversed: Bool,
  size: ReadingSize,
) {
  // These stems make the grid move.
  others = [box(200, 2500, 380, 4500), box(2500, 250, 3500, 410)]
  left = Contour {
    start: (bottom, -1000),
    pieces: [
      :curve(bulge, 300, top, 1600),
      :line(-1000, 1600),
      :line(-1000, -1000),
      :line(bottom, -1000),
    ],
  }

  right = if is_reversed {
    Contour {
      start: (bottom, -1000),
      pieces: [
        :curve(bulge, 300, top, 1600),
        :line(1600, 1600),
        :line(1600, -1000),
        :line(bottom, -1000),
      ],
    }
  } else {
    Contour {
      start: (bottom, -1000),
      pieces: [
        :line(1600, -1000),
        :line(1600, 1600),
        :line(top, 1600),
        :curve(bulge, 300, bottom, -1000),
      ],
    }
  }

  bitmap = draw_parts([others, [left], [right]], size)
  for y in 0..=600 by 200 {
    for x in 0..=600 by 50 { expect bitmap.gray_at(x, y) == 255 }
  }
}

// Small squares, all inside the box from (0, 0) to (640, 640).
fn ornaments(count: Int) -> List<Contour> {
  List.filled_by(count, i => box(i % 16 * 40, i / 16 * 40, i % 16 * 40 + 20, i / 16 * 40 + 20))
}

test "parts that overlap along a curve have no seam, in a glyph of many pieces" {
  left = Contour {
    start: (0, 0),
    pieces: [:line(640, 0), :curve(1440, 640, 640, 1280), :line(0, 1280), :line(0, 0)],
  }

  // This follows the same curve in two halves, 20 units inside it.
  right = Contour {
    start: (620, 0),
    pieces: [
      :line(1536, 0),
      :line(1536, 1280),
      :line(620, 1280),
      :curve(1020, 960, 1020, 640),
      :curve(1020, 320, 620, 0),
    ],
  }

  expect draw_parts([[left], [right], ornaments(180)], 48 * 64, snap: false).pixels.min() == 255
}

type OrnamentCount = Int where 0 <= it <= 250

test "pieces that are buried in a glyph don't change its curves" (
  bowl: Bowl,
  count: OrnamentCount,
  size: TextSize,
) {
  letter: List<List<Contour>> = [bowl.contours(), [box(0, 0, 640, 640)]]
  expect draw_parts(letter + [ornaments(count)], size, snap: false)
    == draw_parts(letter, size, snap: false)
}

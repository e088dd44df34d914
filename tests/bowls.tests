// A round letter's walls are even, and one that's a little thicker than the font's stems comes out
// as thick as they do.

import ./helpers/bitmap { dark, inks, runs, thicknesses, trimmed }
import ./helpers/builder { Contour, Face, box, oval, polygon }
import ./helpers/designs { basic, sans, serif }
import ./helpers/drawing { draw, draw_parts }
import ./helpers/ranges { Flare, Nudge, ReadingSize, TextSize }
import ./helpers/shapes { Bowl, Shape, Walls, ring }
import ./helpers/units { exact_pixels, stem_pixels, to_pixels }

// A curve is measured to about a font unit on each side, so a wall that's right at the limit may
// not be judged to match.
fn are_plainly_matched(walls: [Int; 2]) -> Bool { walls.all(wall => 160 <= wall <= 178) }

// Checks the ink in the two walls that a line of pixels crosses.
fn expect_equal_walls(line: [Int], walls: [Int; 2]) {
  if not are_plainly_matched(walls) { return }

  across = trimmed(line)
  half = across.size / 2
  (first, last) = (across.first_items(half).sum(), across.last_items(half).sum())

  // A pixel that a wall curves through is a little lighter than one at its peak.
  expect first >= dark and (first - last).abs() <= 32
}

fn Bowl.expect_even(self, size: Int) {
  bitmap = draw(basic, @contours(), size)
  expect_equal_walls(bitmap.row_at(@bottom + @height / 2), [@sides[0], @sides[1]])
  expect_equal_walls(bitmap.column_at(@left + @width / 2), [@ends[0], @ends[1]])
}

test "the opposite walls of a round letter are equally thick" (bowl: Bowl, size: TextSize) {
  bowl.expect_even(size)
}

test "round letters that once had a spike on top are even" {
  Bowl {
    left: 209,
    width: 1200,
    bottom: 5,
    height: 1410,
    sides: [158, 171],
    ends: [177, 173],
  }.expect_even(1086)

  Bowl {
    left: 29,
    width: 1320,
    bottom: 18,
    height: 926,
    sides: [178, 158],
    ends: [178, 178],
  }.expect_even(768)
}

test "a bowl's walls fill as many rows, beside another that's nearly in line" (
  bowl: Bowl,
  steps: [Flare; 2],
  size: TextSize,
) {
  if not are_plainly_matched([bowl.ends[0], bowl.ends[1]]) { return }

  // The other is smaller, so the bowl's walls are the stems.
  (low, high) = (bowl.bottom + steps[0] / 3, bowl.bottom + bowl.height + steps[1] / 3)
  other: List<Contour> = [oval(2400, low, 3000, high), oval(2830, low + 170, 2570, high - 170)]
  column = draw_parts([bowl.contours(), other], size).column_at(bowl.left + bowl.width / 2)
  [top, bottom] = runs(column, gray => gray >= dark) else panic("two walls")
  expect top.size == bottom.size
}

fn capital_d() -> List<Contour> {
  outside = Contour {
    start: (200, 0),
    pieces: [
      :line(700, 0),
      :curve(1456, 0, 1456, 746),
      :curve(1456, 1493, 700, 1493),
      :line(200, 1493),
      :line(200, 0),
    ],
  }

  hole = Contour {
    start: (402, 120),
    pieces: [
      :line(402, 1373),
      :line(700, 1373),
      :curve(1243, 1373, 1243, 746),
      :curve(1243, 120, 700, 120),
      :line(402, 120),
    ],
  }

  [outside, hole]
}

test "the bowl of a D is as thick as its stem, until it's a pixel over the usual width" {
  (size, stem, bowl) = each((15, 1, 1), (16, 1, 1), (26, 2, 2), (36, 3, 3), (48, 4, 4), (80, 7, 8))
  expect thicknesses(draw(serif, capital_d(), size * 64).row_at(746)) == [stem, bowl]
}

test "the sides of an o are as thick as the font's stems" {
  (size, side) = each((15, 1), (16, 1), (24, 2), (26, 2), (36, 3), (96, 10))
  letter: List<Contour> = [oval(102, -28, 1130, 1092), oval(915, 92, 317, 972)]
  expect thicknesses(draw(serif, letter, size * 64).row_at(532)) == [side, side]
}

test "a stroke keeps its own width once it's a pixel or over a third thicker than usual" {
  (right, size, thickness) = each((416, 63, 6), (416, 64, 7), (445, 16, 1), (446, 16, 2))
  expect thicknesses(draw(serif, [box(200, 0, right, 1493)], size * 64).row_at(500)) == [thickness]
}

test "the longest of some matching strokes decides whether they all take the usual width" {
  strokes: List<Contour> = [box(200, 0, 431, 1493), box(900, 0, 1129, 1063)]
  for size in 12..=96 {
    [long, short] =
      thicknesses(draw(serif, strokes, size * 64).row_at(500)) else panic("two strokes")
    expect long == short
  }

  for (size, thickness) in [(16, 1), (43, 4), (44, 5), (45, 5)] {
    expect thicknesses(draw(serif, strokes, size * 64).row_at(500)) == [thickness, thickness]
  }
}

test "a dot keeps its own width, and so does a stroke in a font with no usual one" {
  no_usual = Face { ..serif, upright_stem: 0 }
  dot = draw(serif, [oval(200, 0, 434, 234)], 16 * 64)
  expect dot.columns_within(-500, 500).count(ink => ink > 0) == 2
  expect dot.rows().count(row => row.any(gray => gray > 0)) == 2
  expect dot == draw(no_usual, [oval(200, 0, 434, 234)], 16 * 64)
  expect thicknesses(draw(no_usual, [box(200, 0, 416, 1493)], 16 * 64).row_at(500)) == [2]
}

test "a dot follows a longer stroke that it matches to the usual width" {
  (stroke, dot) = (box(200, 0, 416, 1120), box(200, 1300, 416, 1516))
  both = draw(sans, [stroke, dot], 16 * 64)
  expect inks(both.row_at(500)) == [255] and inks(both.row_at(1408)) == [255]
  expect inks(draw(sans, [dot], 16 * 64).row_at(1408)) == [2 * 255]
}

// A stroke by itself, or as both sides of a round or a squared letter, which may be a small one.
type Upright = straight | round | squared

data Heavy {
  shape: Upright,
  usual: Int where 120 <= it <= 300,
  // How much thicker than usual it is, in hundredths.
  excess: Int where 0 <= it <= 50,
  left: Nudge,
  // How wide and tall its hole is.
  hole: Int where 200 <= it <= 1200,
}

fn Heavy.width(self) -> Int { @usual + @usual * @excess / 100 }

fn Heavy.contours(self) -> List<Contour> {
  top = 2 * @usual + @hole
  if @shape is :straight { return [box(@left, 0, @left + @width(), top + 400)] }
  shape: Shape = if @shape is :round { :dot } else { :square }
  ring(@left, 0, 2 * @width() + @hole, top, Walls.even(@width(), @usual), shape)
}

// Returns how many pixels thick an upright stroke should be, if nothing longer matches it.
fn due_thickness(width: Int, usual: Int, size: Int) -> Int {
  extra = width - usual
  is_alike = 8 * extra.abs() <= usual
  is_a_little_thicker = 0 < 3 * extra <= usual and exact_pixels(extra, size) < 1.0
  stem_pixels(if is_alike or is_a_little_thicker { usual } else { width }, size)
}

test "a stroke that's only a little thicker than the font's stems is as thick as they are" (
  heavy: Heavy,
) {
  face = Face { ..serif, upright_stem: heavy.usual, level_stem: heavy.usual }
  for size in 12 * 64..=96 * 64 by 176 {
    // An open hole wins, and a wall can't be measured beside one that's too small.
    if to_pixels(heavy.hole, size) < 5 { continue }
    due = due_thickness(heavy.width(), heavy.usual, size)

    // A curve is measured to about two font units, so one that's at a limit may go either way.
    is_at_limit =
      [-2, 2].any(error => due_thickness(heavy.width() + error, heavy.usual, size) != due)
    if heavy.shape is :round and is_at_limit { continue }

    // The row that's nearest to a bowl's peak has the thinnest walls.
    walls = draw(face, heavy.contours(), size).rows().map(row => thicknesses(row))
    expect walls.has(List.filled(if heavy.shape is :straight { 1 } else { 2 }, due))
  }
}

type AnyWidth = Int where 140 <= it <= 290

test "strokes that match stay equal, whichever of them is past a limit" (
  width: AnyWidth,
  difference: Flare,
  nudge: Nudge,
) {
  // One that's within an eighth of the usual width matches that instead.
  other = width + difference * width / 240
  if [width, other].count(each => 161 <= each <= 207) == 1 { return }

  strokes: List<Contour> = [box(nudge, 0, nudge + width, 1493), box(1200, 0, 1200 + other, 1063)]
  for size in 12 * 64..=96 * 64 by 48 {
    expect inks(draw(serif, strokes, size).row_at(500))
      == List.filled(2, 255 * due_thickness(width, 184, size))
  }
}

type Speck = round | square | colon | comma | turned_comma | level_stroke
type SpeckWidth = Int where 210 <= it <= 245
type SpeckHeight = Int where 210 <= it <= 290

fn Speck.contours(self, width: Int, height: Int) -> List<Contour> {
  comma = [(0, 80), (-50, -240), (80, -240), (width, 80), (width, height), (0, height)]
  match self {
    :round => [oval(0, 0, width, height)]
    :square => [box(0, 0, width, height)]
    :colon => [box(0, 0, width, height), box(0, 800, width, 800 + height)]
    :comma => [polygon(comma)]
    :turned_comma => [polygon(comma.map(((x, y)) => (-x, 1200 - y)))]
    :level_stroke => [box(0, 600, 1200, 600 + width)]
  }
}

test "no dot or level stroke is thinned to the font's stems" (
  width: SpeckWidth,
  height: SpeckHeight,
  size: ReadingSize,
) {
  contours = each(Speck.all).contours(width, height)
  [with_usual, without] = [184, 0].map(
    usual => draw(Face { upright_stem: usual, level_stem: usual }, contours, size)
  ) else panic("two drawings")
  expect with_usual == without
}

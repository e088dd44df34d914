// Matching stems come out equally thick and solid, with or without serifs.

import ./helpers/bitmap { expect_solid, inks, runs }
import ./helpers/builder { Contour, Face, box, oval, polygon }
import ./helpers/designs { basic, serif, serif_e }
import ./helpers/drawing { draw, draw_parts }
import ./helpers/ranges { Flare, Nudge, ReadingSize, StemWidth, TextSize }

test "matching stems are equally thick, and solid" (
  stems: [(StemWidth, Nudge); 3],
  size: ReadingSize,
  is_level: Bool,
) {
  contours = List.filled_by(3, i => {
    (width, nudge) = stems[i]
    low = 1500 * i + nudge
    if is_level { box(0, low, 1400, low + width) } else { box(low, 0, low + width, 1400) }
  })

  bitmap = draw(basic, contours, size)
  line = if is_level { bitmap.column_at(700) } else { bitmap.row_at(700) }
  expect_solid(line, 3, if is_level { 160 } else { 180 }, size)
}

test "the stems of an N are equally thick and solid, beside its diagonal" (
  widths: [StemWidth; 2],
  nudges: [Nudge; 2],
  size: TextSize,
) {
  (left, right) = (nudges[0], 1500 + nudges[1])
  stems = [box(left, 0, left + widths[0], 1450), box(right - widths[1], 0, right, 1450)]
  diagonal = polygon([(left, 1450), (right - 220, 0), (right, 0), (left + 220, 1450)])
  row = draw_parts([stems, [diagonal]], size).row_at(725)
  [first, _, last] = runs(row, gray => gray > 0) else panic("three strokes")
  expect_solid(first + [0] + last, 2, 180, size)
}

test "a stroke that overlaps a stem on the axis is snapped like it" (size: ReadingSize) {
  bitmap = draw(basic, [box(100, 0, 280, 1400), box(190, 2500, 370, 3500)], size)
  expect inks(bitmap.row_at(3000)) == inks(bitmap.row_at(700))
}

test "matching strokes that are nearly in line are equally thick, and solid" (
  widths: [StemWidth; 2],
  nudge: Nudge,
  offset: Flare,
  size: TextSize,
) {
  bars = [
    box(0, nudge, 900, nudge + widths[0]),
    box(1200, nudge + offset, 2000, nudge + offset + widths[1]),
  ]

  bitmap = draw(basic, bars, size)
  for x in [450, 1600] { expect_solid(bitmap.column_at(x), 1, 160, size) }
}

test "a bar is snapped with a longer one that a guide has pulled aside" {
  bitmap = draw(basic, [box(0, 3, 900, 180), box(1200, 20, 2000, 180)], 5900)
  expect_solid(bitmap.column_at(1600), 1, 160, 5900)
}

test "a bar is snapped with a longer one that's only just at a guide" {
  bitmap = draw(basic, [box(0, 873, 900, 1032), box(1200, 848, 2000, 1008)], 1180)
  for x in [450, 1600] { expect_solid(bitmap.column_at(x), 1, 160, 1180) }
}

test "a bar is snapped with a shorter one that's its letter's bottom" {
  (long, short, size) = each(
    (box(0, 30, 900, 190), box(1200, 9, 2000, 167), 1197),
    (box(0, 0, 900, 158), box(1200, -11, 2000, 158), 5958),
  )

  bitmap = draw(basic, [long, short], size)
  for x in [450, 1600] { expect_solid(bitmap.column_at(x), 1, 160, size) }
}

test "the dot of an i stays centered on its stem" (size: ReadingSize) {
  dot = draw(basic, [box(100, 0, 280, 1050), box(70, 2500, 310, 3000)], size).row_at(2750)
  for i, gray in dot { expect (gray - dot[dot.size - 1 - i]).abs() <= 1 }
}

test "the arches of an m are equally wide" (nudge: Nudge, size: ReadingSize) {
  legs = [0, 900, 1810].map(x => box(x + nudge, 0, x + nudge + 180, 1050))
  row = draw(basic, legs, size).row_at(500)
  [left, right] = runs(row, gray => gray == 0) else panic("two arches")
  expect left.size == right.size
}

test "a glyph that's too intricate to snap is drawn as it was designed" {
  comb = List.filled_by(40, i => box(i * 200, 0, i * 200 + 90, 1300))
  expect draw(basic, comb, 1500).row_at(700) == draw(basic, comb, 1500, snap: false).row_at(700)
}

test "a serif E's bars are equal and solid" {
  size = each(20, 29, 36) * 64
  expect_solid(draw(serif, serif_e(102), size).column_at(800), 3, 120, size)
}

test "a serif E's bars keep their own width, even if its serifs have the font's usual one" {
  bitmap = draw(Face { ..serif, level_stem: 100 }, serif_e(102), 29 * 64)
  expect_solid(bitmap.column_at(800), 3, 120, 29 * 64)
}

test "an E and its mirror image have the same bars, with any serifs and at any size" {
  is_mirrored = each(false, true)
  for serif_thickness in 60..=180 {
    letter = serif_e(serif_thickness, is_mirrored)
    for size in 12 * 64..=96 * 64 by 64 {
      column = draw(serif, letter, size).column_at(if is_mirrored { 610 } else { 800 })
      expect_solid(column, 3, 120, size)
    }
  }
}

// A serif's length, and how far it sticks out past each side of its stroke.
data Serif { length: Int where 0 <= it <= 900, low: Flare, high: Flare }

test "no serif changes how thick its stroke is" (
  strokes: [(Nudge, Serif, Serif); 2],
  width: StemWidth,
  size: TextSize,
) {
  (is_level, usual) = (each(true, false), each(0, 170))
  var boxes = List<(Int, Int, Int, Int)>()
  for i, (nudge, first, last) in strokes {
    low = 1100 * i + nudge
    boxes.push((400 - first.length, low - first.low, 400, low + width + first.high))
    boxes.push((400, low, 1800, low + width))
    boxes.push((1800, low - last.low, 1800 + last.length, low + width + last.high))
  }

  contours = boxes.map(((a, b, c, d)) => if is_level { box(a, b, c, d) } else { box(b, a, d, c) })
  bitmap = draw(Face { upright_stem: usual, level_stem: usual }, contours, size)
  line = if is_level { bitmap.column_at(1100) } else { bitmap.row_at(1100) }
  expect_solid(line, 2, if usual == 0 { width } else { usual }, size)
}

test "no serif changes a round stroke that it's in line with" (flare: Flare, size: TextSize) {
  bowl: List<Contour> = [oval(0, 0, 1400, 1400), oval(1220, 160, 180, 1240)]
  left = each(-800, 1600)
  serifed = draw_parts([bowl, [box(left, 0, left + 150, 160 + flare)]], size).column_at(700)
  [top, bottom] = inks(serifed) else panic("two strokes")

  // The two are mirror images, but the serif's pins may stretch the curve around one's peak.
  expect (top - bottom).abs() <= 16
}

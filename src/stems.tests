import ./geometry { Coordinate }

// Each stroke is its low side, its width and its length. The font's usual width is 5,760.
fn judged(strokes: [(Int, Int, u16)]) -> Judgment {
  var list = Strokes.new(Stroke {})
  for (low, width, length) in strokes {
    list.add(Stroke { span: Span { low: Coordinate(low), high: Coordinate(low + width) }, length })
  }

  judge(list, 5760, :x, 17 * 64)
}

test "stems match if they're within an eighth of the font's width, or else of the longest one's" {
  stems = judged([
    (0, 5040, 9),
    (10_000, 6480, 9),
    (20_000, 9000, 5),
    (30_000, 8000, 20),
    (40_000, 5039, 9),
  ]).stems

  [a, b, c, d, e] = stems.items() else panic("five stems")
  expect a.family == b.family and c.family == d.family
  expect a.family != c.family and a.family != e.family and c.family != e.family
  expect b.family_width == 5760 and b.least_width == 5040 and c.family_width == 8000
}

test "a stroke that's a little over the font's width joins its family, with those that match it" {
  stems = judged([(0, 5760, 9), (10_000, 7680, 20), (20_000, 8400, 9), (30_000, 9000, 30)]).stems
  expect stems.items().map(stem => stem.family == 0) == [true, true, false, false]

  followers = judged([(10_000, 7680, 20), (20_000, 8400, 9)]).stems
  expect followers.items().all(stem => stem.family == 0 and stem.family_width == 5760)
}

test "of two strokes that overlap, the longer is the stem" {
  judgment = judged([(0, 5760, 3), (2000, 5760, 40)])
  expect judgment.stems.items().map(stem => stem.span.low) == [2000]
  expect judgment.others.items().map(stem => stem.span.low) == [0]
}

test "matching stems have one thickness, even when they'd round apart" {
  // At 17 pixels to the em, these are 1.35 and 1.66 pixels wide.
  for stem in judged([(0, 5200, 9), (20_000, 6400, 9)]).stems.items() {
    expect stem.whole_thickness(17 * 64) == pixel and stem.fine_thickness(17 * 64) == 336
  }
}

test "a hairline snaps to a whole pixel" {
  expect judged([(0, 100, 9)]).stems.items()[0].whole_thickness(640) == pixel
}

test "a serif doesn't thin a stem that skips snapping" {
  expect judged([(0, 5760, 40), (0, 5200, 9)]).stems.items()[0].least_width == 5760
}

// There are few widths, so that strokes often match.
data Level { width: Int where 40 <= it <= 90, length: u8, is_curved: Bool }

test "a family has one width, and an accent's curves share none with its letter" (
  levels: [Level; 8],
) {
  var list = Strokes.new(Stroke {})
  for index, Level { width, length, is_curved } in levels {
    span = Span { low: Coordinate(10_000 * index), high: Coordinate(10_000 * index + 100 * width) }
    list.add(Stroke { span, length, is_curved })
  }

  letter = Span { high: 30_000 }
  stems = judge(list, 5760, :y, 17 * 64, letter).stems
  for a in stems.items() {
    for b in stems.items().filter(other => other.family == a.family) {
      expect a.family_width == b.family_width
      expect not (letter.contains(a.span) and b.is_curved and not letter.contains(b.span))
    }
  }
}

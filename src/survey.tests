import /tests/helpers/builder { Contour, box, font_of_parts, oval, polygon }
import ./font { Font }

fn survey(parts: [List<Contour>], axis: Axis) -> Survey? {
  bytes = font_of_parts(parts)
  var outline = Outline.new(), sweep = Sweep.new()
  outline.load(Font.open(bytes), 0)
  Survey.of(outline, axis, edit sweep)
}

// These are in font units, to the nearest one.
fn units(at: Coordinate) -> Int { (Int(at) + 16).floor_div(32) }
fn sides(span: Span) -> (Int, Int) { (units(span.low), units(span.high)) }

fn strokes(parts: [List<Contour>], axis: Axis) -> List<(Int, Int)>? {
  (try survey(parts, axis)).strokes.items().map(stroke => sides(stroke.span)).sorted()
}

fn letter_h() -> List<List<Contour>> {
  [[box(0, 0, 180, 1400)], [box(980, 0, 800, 1400)], [box(90, 600, 900, 760)]]
}

test "an H has two stems and a bar, and the ends that are buried in them don't count" {
  expect strokes(letter_h(), :x) == [(0, 180), (800, 980)]
  expect strokes(letter_h(), :y) == [(600, 760)]
  ends = (try survey(letter_h(), :y)).ends.items().map(end => (units(end.at), end.is_high))
  expect ends == [(0, false), (1400, true)]
}

test "an o's strokes are measured at its extremes" {
  letter = [oval(0, 0, 1000, 1100), oval(810, 160, 190, 940)]
  expect strokes([letter], :x) == [(0, 190), (810, 1000)]
  expect strokes([letter], :y) == [(0, 160), (940, 1100)]
}

test "a period is a dot, however it's put together, but the side of a small bowl isn't" {
  halves: List<List<Contour>> = [[box(0, 0, 105, 254)], [box(105, 0, 211, 254)]]
  bowl: List<Contour> = [oval(400, 0, 1100, 640), oval(885, 120, 615, 520)]
  found = (try survey(halves + [bowl], :x)).strokes.items().sorted_by(stroke => stroke.span.low)
  expect found.map(stroke => (stroke.is_dot, stroke.is_short()))
    == [(true, false), (false, true), (false, true)]
}

test "two halves that touch are one stroke" {
  expect strokes([[box(0, 0, 90, 900)], [box(90, 0, 180, 900)]], :x) == [(0, 180)]
}

test "a diagonal isn't a stroke on either axis" {
  expect strokes([[polygon([(0, 0), (180, 0), (480, 1400), (300, 1400)])]], each(Axis.all)) == []
}

test "a glyph with too many strokes isn't surveyed" {
  comb = List.filled_by(33, i => box(i * 100, 0, i * 100 + 50, 600))
  expect (try strokes([comb[..32].list()], :x)).size == 32
  expect survey([comb], :x) is none
}

fn gaps_of(parts: [List<Contour>], axis: Axis) -> List<(Int, Int)>? {
  (try survey(parts, axis)).gaps.items().map(gap => sides(gap)).sorted()
}

test "a round hole is one gap, at its widest" {
  letter = [oval(0, 0, 1000, 1100), oval(810, 160, 190, 940)]
  expect gaps_of([letter], :y) == [(160, 940)]
}

test "a hole between overlapping parts is a gap, though no contour goes around it" {
  bars = [box(0, 0, 900, 160), box(0, 400, 900, 560)]
  expect gaps_of([bars, [box(0, 0, 180, 560), box(720, 0, 900, 560)]], :y) == [(160, 400)]
}

test "the space under an accent is a gap, even where the letter is taller" {
  letter = polygon([(0, 0), (900, 0), (900, 1000), (180, 1000), (180, 1500), (0, 1500)])
  accent = polygon([(504, 1100), (800, 1400), (400, 1400)])
  expect (try gaps_of([[letter], [accent]], :y)).has((1000, 1100))
}

test "a dot that's diagonally off a stem has a gap, on the axis that separates them most" {
  parts: List<List<Contour>> = [[box(0, 0, 180, 1000)], [box(200, 1100, 400, 1300)]]
  expect gaps_of(parts, :y) == [(1000, 1100)] and gaps_of(parts, :x) == []
}

test "the crotch of a v isn't a gap" {
  letter =
    polygon([(400, 0), (600, 0), (1000, 1000), (800, 1000), (500, 200), (200, 1000), (0, 1000)])
  expect (try gaps_of([[letter]], :x)).all(((low, high)) => high - low > 550)
}

test "a serif is a stroke of its own, however like its bar it is" {
  thickness = each(102, 119, 121)
  left = each(-190, 900)
  expect strokes([[box(0, 0, 900, 120)], [box(left, 0, left + 190, thickness)]], :y)
    == [(0, min(thickness, 120)), (0, max(thickness, 120))]
}

test "serifs don't count toward too many strokes" {
  teeth = List.filled_by(32, i => box(i * 100, 0, i * 100 + 50, 600))
  feet = List.filled_by(32, i => box(i * 100, -100, i * 100 + 45, 0))
  heads = List.filled_by(32, i => box(i * 100, 600, i * 100 + 55, 700))
  expect strokes([teeth, feet, heads], :x) == List.filled_by(32, i => (i * 100, i * 100 + 50))
}

test "a diagonal is watched all along its length, but the tip of a wedge isn't" {
  diagonal = polygon([(0, 0), (100, 0), (1100, 1400), (1000, 1400)])
  wedge = polygon([(1200, 0), (1600, 0), (1400, 400)])
  runs = (try survey([[diagonal, wedge]], :x)).slants.filter(run => run.width() > 0).map(sides)
  for x in 50..=1050 by 50 {
    expect runs.any(((low, high)) => low < x < high and high - low <= 101)
  }

  expect runs.all(((low, high)) => high - low >= 99)
}

test "a breve bends and has a hollow, but a letter, a dot and a macron have neither" {
  breve = [box(0, 1600, 600, 1700), box(0, 1600, 100, 1900), box(500, 1600, 600, 1900)]
  others: List<Contour> = [oval(200, 2000, 400, 2200), box(0, 2300, 600, 2400)]
  bends = (try survey(letter_h() + [breve, others], :y)).bends
  expect bends.heights.items().map(sides) == [(1600, 1900)]
  expect bends.hollows.items().map(sides) == [(1700, 1900)]
}

test "an o has a peak at each end of its walls, wherever the probes fall, and an H has none" {
  nudge = each(0..16)
  letter = [oval(nudge, -29, 1000 + nudge, 1147), oval(700, 127, 184, 991)]
  found = (try survey([letter], :y)).peaks.items().map(peak => (Int(peak.at), peak.is_high))
  expect Set.of(found)
    == Set.of([(-29 * 32, false), (127 * 32, false), (991 * 32, true), (1147 * 32, true)])
  expect (try survey(letter_h(), :y)).peaks.size == 0
}

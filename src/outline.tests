import /tests/helpers/builder {
  Component, Contour, Glyph, box, font_of, font_of_bodies, oval, polygon,
}
import ./geometry { Span }

fn load_body(body: List<u8>) -> Outline {
  bytes = font_of_bodies([body])
  var outline = Outline.new()
  outline.load(Font.open(bytes), 0)
  outline
}

fn load(contours: List<Contour>) -> Outline { load_body(Glyph { contours }.body()) }

test "lines and curves are read" {
  outline = load([box(0, -10, 100, 50), oval(20, 0, 300, 400)])
  expect outline.advance == 1200 and outline.curves.size == 8 and outline.contours.size == 2
  expect outline.bounds()
    == Bounds { x: Span { low: 0, high: 300 * 32 }, y: Span { low: -10 * 32, high: 400 * 32 } }
}

expect load([]).bounds() is none
expect load([Contour { start: (0, 0), pieces: [:line(9, 0), :line(9, 9)] }]) fails :open_contour

test "a body can't be longer or shorter than its contents" {
  body = Glyph { contours: [oval(0, 0, 90, 90)] }.body()
  expect load_body(body + [0]) fails :malformed_glyph
  expect load_body(copy body[..each(0..body.size)]) fails :malformed_glyph
}

test "an unknown kind of piece is refused" {
  var body = Glyph { contours: [box(0, 0, 90, 90)] }.body()
  body[9] = 2
  expect load_body(body) fails :malformed_glyph
}

test "ink may be 4 ems from the pen, and no more" {
  expect load([box(-8192, -8192, 8192, 8192)]) succeeds
  expect load([box(0, 0, 8193, 10)]) fails :out_of_bounds
  expect load([box(0, -8193, 10, 10)]) fails :out_of_bounds
}

fn zigzag(pieces: Int, height: Int) -> Contour {
  polygon(List.filled_by(pieces, i => (0, i % 2 * height)))
}

test "a glyph may have 1,024 pieces and 256 ems of outline, and no more" {
  expect load([zigzag(1024, 512)]) succeeds
  expect load([zigzag(1025, 1)]) fails :too_complex
  expect load([zigzag(1024, 513)]) fails :too_complex
}

fn assemble(glyphs: [Glyph], glyph: u16 = 0) -> Outline {
  bytes = font_of(glyphs)
  var outline = Outline.new()
  outline.load(Font.open(bytes), glyph)
  outline
}

fn made_of(glyphs: [Int]) -> Glyph {
  Glyph { components: glyphs.map(glyph => Component { glyph }) }
}

fn block() -> Glyph { Glyph { contours: [box(0, 0, 100, 40)], advance: 5 } }

test "nested components are moved, turned and scaled, and the outer advance is kept" {
  turned = Glyph { components: [Component { glyph: 1, x: 1000, matrix: [0, -4096, 4096, 0] }] }
  widened = Glyph { components: [Component { glyph: 2, x: 10, y: 20, matrix: [8192, 0, 0, 4096] }] }
  outline = assemble([turned, widened, block()])
  expect outline.advance == 1200
  expect outline.bounds() == Bounds {
    x: Span { low: 940 * 32, high: 980 * 32 },
    y: Span { low: 10 * 32, high: 210 * 32 },
  }
}

test "a glyph that contains itself is refused, and so is one that uses it" {
  glyphs = [made_of([0]), made_of([4, 2]), made_of([1]), made_of([2]), block(), made_of([4])]
  expect assemble(glyphs, each(0, 1, 2, 3)) fails :contains_itself
  expect assemble(glyphs, 5).curves.size == 4
}

test "a component may be used twice" {
  expect assemble([made_of([1, 2, 2]), made_of([2]), block()]).contours.size == 3
}

expect assemble([made_of([1])]) fails :no_such_glyph

test "a glyph may have 63 components, and no more" {
  expect assemble([made_of(List.filled(63, 1)), block()]).contours.size == 63
  expect assemble([made_of(List.filled(64, 1)), block()]) fails :too_complex
}

test "components that double at every level are refused" {
  doubling = List.filled_by(50, level => made_of([level + 1, level + 1]))
  expect assemble(doubling + [Glyph {}]) fails :too_complex
}

test "a glyph may have 256 contours, and no more" {
  dots = Glyph { contours: List.filled(128, polygon([(0, 0)])) }
  expect assemble([made_of([1, 1]), dots]) succeeds
  expect assemble([made_of([1, 1, 2]), dots, block()]) fails :too_complex
}

test "scales can't multiply without limit" {
  tripling = List.filled_by(2, level => Glyph {
    components: [Component { glyph: level + 1, matrix: [12288, 0, 0, 12288] }],
  })

  expect assemble(tripling + [block()], 1) succeeds
  expect assemble(tripling + [block()], 0) fails :out_of_bounds
}

// Each glyph's components, in a font of six. A seventh is missing.
type Uses = List<GlyphNumber> where it.size <= 2
type GlyphNumber = Int where 0 <= it <= 6

// Counts a glyph and its components by plain recursion, or returns none if that finds a bad one.
fn part_count(font: [Uses], glyph: Int, outer: List<Int>) -> Int? {
  if outer.has(glyph) { return none }
  var count = 1
  for inner in try font.get(glyph) { count += try part_count(font, inner, outer + [glyph]) }
  count
}

test "a glyph is refused just if it leads to a loop or a missing glyph" (font: [Uses; 6]) {
  glyphs = font.map(uses => Glyph { ..made_of(uses), contours: block().contours })
  for glyph in 0..6 {
    match part_count(font, glyph, []) {
      some(count) => expect assemble(glyphs, u16(glyph)).contours.size == count
      none => expect assemble(glyphs, u16(glyph)) fails
    }
  }
}

test "a loop of any length is refused" {
  length = each(1..=70)
  ring = List.filled_by(length, glyph => made_of([(glyph + 1) % length]))
  if length <= 64 {
    expect assemble(ring) fails :contains_itself
  } else {
    expect assemble(ring) fails :too_complex
  }
}

import ./builder { Contour, Glyph, box, font_of_bodies, oval, polygon }
import ./geometry { Span }

fn load_body(body: List<u8>) -> Outline {
  bytes = font_of_bodies([body])
  var outline = Outline.new()
  outline.load(Font.open(bytes), 0)
  outline
}

fn load(contours: List<Contour>) -> Outline { load_body(Glyph { contours }.body()) }

test "lines and curves are read" {
  outline = load([box(0, -10, 100, 50), oval(20, 0, 300, 400)])
  expect outline.advance == 1200 and outline.curves.size == 8 and outline.contours.size == 2
  expect outline.bounds()
    == Bounds { x: Span { low: 0, high: 300 * 32 }, y: Span { low: -10 * 32, high: 400 * 32 } }
}

expect load([]).bounds() is none
expect load([Contour { start: (0, 0), pieces: [:line(9, 0), :line(9, 9)] }]) fails :open_contour

test "a body has to end with its last contour" {
  body = Glyph { contours: [oval(0, 0, 90, 90)] }.body()
  expect load_body(body + [0]) fails :malformed_glyph
  expect load_body(copy body[..each(0..body.size)]) fails :malformed_glyph
}

test "an unknown kind of piece is refused" {
  var body = Glyph { contours: [box(0, 0, 90, 90)] }.body()
  body[9] = 2
  expect load_body(body) fails :malformed_glyph
}

test "ink may be 4 ems from the pen, and no more" {
  expect load([box(-8192, -8192, 8192, 8192)]) succeeds
  expect load([box(0, 0, 8193, 10)]) fails :out_of_bounds
  expect load([box(0, -8193, 10, 10)]) fails :out_of_bounds
}

fn zigzag(pieces: Int, height: Int) -> Contour {
  polygon(List.filled_by(pieces, i => (0, i % 2 * height)))
}

test "a glyph may have 1,024 pieces and 256 ems of outline, and no more" {
  expect load([zigzag(1024, 512)]) succeeds
  expect load([zigzag(1025, 1)]) fails :too_complex
  expect load([zigzag(1024, 513)]) fails :too_complex
}

// Reads a glyph's contours, and checks that they're safe to draw.

import cursor { Cursor }
import ./bounded { Bounded }
import ./curve { Curve }
import ./font { Font }
import ./geometry { Bounds, Coordinate, Point, em, font_unit }
import ./problem { Problem }

// These keep the memory and the time that a glyph takes within fixed limits.
pub const max_curves = 1024
const max_contours = 256
const max_length = 256 * em

pub type Outline {
  pub readonly curves: Bounded<Curve, max_curves> = Bounded.new(Curve {}),
  pub readonly contours: Bounded<Bounds, max_contours> = Bounded.new(Bounds {}),
  // How far the pen moves, in font units.
  pub readonly advance: u16 = 0,
  length: Int where 0 <= it <= max_length = 0,
}

pub fn Outline.new() -> Outline { Outline {} }

// Returns the box around the ink, or none if the glyph is blank.
pub fn Outline.bounds(self) -> Bounds? {
  var bounds: Bounds = try @contours.items().first()
  for contour in @contours.items() { bounds = bounds.joined(contour) }
  bounds
}

// Replaces the outline with a glyph's.
pub fn Outline.load(edit self, font: Font, glyph: u16) fails Problem {
  @curves.clear()
  @contours.clear()
  @length = 0

  var body = cursor.new(font.body(glyph))
  @read_body(edit body) catch cursor.Error(_) { fail :malformed_glyph }
}

fn Outline.read_body(edit self, edit body: Cursor) {
  @advance = body.be16()
  for _ in 0..Int(body.u8()) { @read_contour(edit body) }
  if not body.is_at_end() { fail Problem.malformed_glyph }
}

fn Outline.read_contour(edit self, edit body: Cursor) {
  start = read_point(edit body)
  var pen = start, bounds = Curve.line(start, start).bounds()
  for _ in 0..Int(body.be16()) {
    curve = read_curve(edit body, pen)
    length = @length + curve.length()
    if length > max_length or not @curves.push(curve) { fail Problem.too_complex }
    @length = length
    bounds = bounds.joined(curve.bounds())
    pen = curve.to
  }

  if pen != start { fail Problem.open_contour }
  if not @contours.push(bounds) { fail Problem.too_complex }
}

fn read_curve(edit body: Cursor, from: Point) -> Curve {
  match body.u8() {
    0 => Curve.line(from, read_point(edit body))
    1 => Curve { from, control: read_point(edit body), to: read_point(edit body) }
    else => fail Problem.malformed_glyph
  }
}

fn read_point(edit body: Cursor) -> Point {
  x = read_signed(edit body)
  y = read_signed(edit body)
  Point { x: within_reach(Int(x) * font_unit), y: within_reach(Int(y) * font_unit) }
}

fn read_signed(edit body: Cursor) -> i16 { i16.wrap(body.be16()) }

fn within_reach(number: Int) -> Coordinate { Coordinate.of(number) else fail Problem.out_of_bounds }

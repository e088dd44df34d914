// Assembles a glyph from its contours and components, and checks that it's safe to draw.

import cursor { Cursor }
import ./bounded { Bounded }
import ./curve { Curve }
import ./font { Font }
import ./geometry { Axis, Bounds, Point, em }
import ./problem { Problem }
import ./transform { Transform }

// These keep the memory and the time that a glyph takes within fixed limits.
pub const max_parts = 64
pub const max_curves = 1024
pub const max_contours = 256
const max_length = 256 * em

pub type PartIndex = u8 where it < max_parts

// The glyph itself, which is the first part, or one use of a component in it.
data Part { glyph: u16 = 0, parent: PartIndex = 0, transform: Transform = Transform {} }

pub data PartCurve { curve: Curve = Curve {}, part: PartIndex = 0 }

pub type Outline {
  pub readonly curves: Bounded<PartCurve, max_curves> = Bounded.new(PartCurve {}),
  pub readonly contours: Bounded<Bounds, max_contours> = Bounded.new(Bounds {}),
  // How far the pen moves, in font units.
  pub readonly advance: u16 = 0,
  parts: Bounded<Part, max_parts> = Bounded.new(Part {}),
  length: Int where 0 <= it <= max_length = 0,
}
  claim @curves.is_tidy(PartCurve {}) and @contours.is_tidy(Bounds {}) and @parts.is_tidy(Part {})
  claim every contour in @contours.items() {
    contour.x.low <= contour.x.high and contour.y.low <= contour.y.high
  }

pub fn Outline.new() -> Outline { Outline {} }

// A line across an axis, for one part.
pub data Level { part: PartIndex, axis: Axis, line: Int }

pub spec fn Level.rise(self, from: Point, to: Point) -> Int {
  Int(to.on(@axis) > @line) - Int(from.on(@axis) > @line)
}

pub spec fn net_rise(curves: [PartCurve], level: Level) -> Int {
  curves.sum(each => if each.part == level.part {
    level.rise(each.curve.from, each.curve.to)
  } else {
    0
  })
}

// Each part comes back across a line as often as it crosses it.
pub spec fn Outline.is_closed(self) -> Bool {
  every level: Level { net_rise(@curves.items(), level) == 0 }
}

// Returns the box around the ink, or none if the glyph is blank.
pub fn Outline.bounds(self) -> Bounds? {
  claim every contour in @contours.items() {
    result is some(all) and all.x.contains(contour.x) and all.y.contains(contour.y)
  }

  var bounds: Bounds = try @contours.items().first()
  for contour in @contours.items() { bounds = bounds.joined(contour) }
  bounds
}

// Returns a glyph's outline. Only claims use this, since an outline is too large for the stack.
pub fn Outline.of(font: Font, glyph: u16) -> Outline fails Problem {
  claim if succeeds { result.is_closed() }

  var outline = Outline.new()
  outline.assemble(font, glyph)
  outline
}

// Replaces the outline with a glyph's.
pub fn Outline.load(edit self, font: Font, glyph: u16) fails Problem {
  // What it held before makes no difference.
  claim if succeeds { identical(self, Outline.of(font, glyph)) }
  claim if fails problem { Outline.of(font, glyph) fails problem }

  @wipe()
  @assemble(font, glyph)
}

fn Outline.wipe(edit self) {
  claim identical(self, Outline.new())

  @curves.wipe(PartCurve {})
  @contours.wipe(Bounds {})
  @parts.wipe(Part {})
  @advance = 0
  @length = 0
}

fn Outline.assemble(edit self, font: Font, glyph: u16) fails Problem {
  claim if succeeds and (old self).is_closed() { @is_closed() }

  // Reading a part queues its components, so no font can make this recurse or go on for long.
  @add_part(Part { glyph })
  for index in 0..max_parts {
    part = @parts.items().get(index) else break
    var body = cursor.new(font.body(part.glyph))
    @read_part(edit body, PartIndex(index), part.transform) catch cursor.Error(_) {
      fail :malformed_glyph
    }
  }
}

fn Outline.add_part(edit self, part: Part) {
  if not @parts.push(part) { fail Problem.too_complex }
}

fn Outline.read_part(edit self, edit body: Cursor, part: PartIndex, transform: Transform) {
  claim if succeeds and (old self).is_closed() { @is_closed() }

  advance = body.be16()
  if part == 0 { @advance = advance }
  for _ in 0..Int(body.u8()) { @read_contour(edit body, part, transform) }
  for _ in 0..Int(body.u8()) { @read_component(edit body, part, transform) }
  if not body.is_at_end() { fail Problem.malformed_glyph }
}

fn Outline.read_component(edit self, edit body: Cursor, parent: PartIndex, transform: Transform) {
  glyph = body.be16()
  if @is_inside(parent, glyph) { fail Problem.contains_itself }

  x = read_signed(edit body)
  y = read_signed(edit body)
  var matrix = [i16(0); 4]
  for edit entry in matrix { entry = read_signed(edit body) }
  @add_part(Part { glyph, parent, transform: transform.nested(matrix, x, y) })
}

// Returns true if a part is this glyph, or is a component of it at any depth.
fn Outline.is_inside(self, part: PartIndex, glyph: u16) -> Bool {
  // A part comes after its parent, so one pass backward meets all of its ancestors.
  var ancestor = part
  for index, each in reverse @parts.items() {
    if index != ancestor { continue }
    if each.glyph == glyph { return true }
    ancestor = each.parent
  }

  false
}

fn Outline.read_contour(edit self, edit body: Cursor, part: PartIndex, transform: Transform) {
  claim if succeeds and (old self).is_closed() { @is_closed() }

  start = read_point(edit body, transform)
  var pen = start, bounds = Curve.line(start, start).bounds()
  for _ in 0..Int(body.be16()) {
    invariant every level: Level {
      net_rise(@curves.items(), level)
        == net_rise((old self).curves.items(), level)
          + if part == level.part { level.rise(start, pen) } else { 0 }
    }

    curve = read_curve(edit body, pen, transform)
    length = @length + curve.length()
    if length > max_length or not @curves.push(PartCurve { curve, part }) {
      fail Problem.too_complex
    }

    @length = length
    bounds = bounds.joined(curve.bounds())
    pen = curve.to
  }

  if pen != start { fail Problem.open_contour }
  if not @contours.push(bounds) { fail Problem.too_complex }
}

fn read_curve(edit body: Cursor, from: Point, transform: Transform) -> Curve {
  match body.u8() {
    0 => Curve.line(from, read_point(edit body, transform))
    1 => Curve {
      from,
      control: read_point(edit body, transform),
      to: read_point(edit body, transform),
    }
    else => fail Problem.malformed_glyph
  }
}

fn read_point(edit body: Cursor, transform: Transform) -> Point {
  x = read_signed(edit body)
  y = read_signed(edit body)
  transform.apply(x, y)
}

fn read_signed(edit body: Cursor) -> i16 { i16.wrap(body.be16()) }

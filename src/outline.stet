// Assembles a glyph from its contours and components, and checks that it's safe to draw.

import cursor { Cursor }
import ./assembly { Assembly, Level, has_room, lineage, net_rise }
import ./bounded { Bounded }
import ./curve { Curve }
import ./font { Font }
import ./format
import ./geometry { Bounds, Point, em }
import ./problem { Problem }
import ./transform { Transform }

// These keep the memory and the time that a glyph takes within fixed limits.
pub const max_parts = 64
pub const max_curves = 1024
pub const max_contours = 256
const max_length = 256 * em

pub type PartIndex = u8 where it < max_parts
pub type CurveIndex = u16 where it < max_curves

// The glyph itself, which is the first part, or one use of a component in it.
pub data Part { glyph: u16 = 0, parent: PartIndex = 0, transform: Transform = Transform {} }

// A curve is filled together with the others of its `part`. In a font that fills all of a glyph's
// contours together, they all count as the first part's.
pub data PartCurve { curve: Curve = Curve {}, part: PartIndex = 0 }

pub type Outline {
  pub readonly curves: Bounded<PartCurve, max_curves> = Bounded.new(PartCurve {}),
  pub readonly contours: Bounded<Bounds, max_contours> = Bounded.new(Bounds {}),
  // How far the pen moves, in font units.
  pub readonly advance: u16 = 0,
  parts: Bounded<Part, max_parts> = Bounded.new(Part {}),
  length: Int where 0 <= it <= max_length = 0,
}
  claim @curves.is_tidy(PartCurve {}) and @contours.is_tidy(Bounds {}) and @parts.is_tidy(Part {})
  claim @length == @curves.items().sum(each => each.curve.length())
  claim every contour in @contours.items() {
    contour.x.low <= contour.x.high and contour.y.low <= contour.y.high
  }

pub fn Outline.new() -> Outline { Outline {} }

// Each part comes back across a line as often as it crosses it.
pub spec fn Outline.is_closed(self) -> Bool {
  every level: Level { net_rise(@curves.items(), level) == 0 }
}

// Returns the box around the ink, or none if the glyph is blank.
pub fn Outline.bounds(self) -> Bounds? {
  claim every contour in @contours.items() {
    result is some(all) and all.x.contains(contour.x) and all.y.contains(contour.y)
  }

  var bounds: Bounds = try @contours.items().first()
  for contour in @contours.items() { bounds = bounds.joined(contour) }
  bounds
}

pub spec fn Outline.contents(self) -> Assembly {
  Assembly {
    advance: @advance,
    parts: @parts.items(),
    curves: @curves.items(),
    contours: @contours.items(),
  }
}

// Returns a glyph's outline. Only claims use this, since an outline is too large for the stack.
pub fn Outline.of(font: Font, glyph: u16) -> Outline fails Problem {
  claim terminates
  claim never panics
  claim if succeeds { result.is_closed() }

  // A glyph is only refused for one of FORMAT.md's reasons, and has just what its records hold.
  claim match assembly.of(font, glyph) {
    some(whole) => succeeds and result.contents() == whole
    none => fails
  }

  var outline = Outline.new()
  outline.assemble(font, glyph)
  prove every level: Level { net_rise(outline.curves.items(), level) == 0 } by {
    assembly.is_closed(font, glyph, max_parts, level)
  }

  outline
}

// Replaces the outline with a glyph's.
pub fn Outline.load(edit self, font: Font, glyph: u16) fails Problem {
  // What it held before makes no difference.
  claim if succeeds { identical(self, Outline.of(font, glyph)) }
  claim if fails problem { Outline.of(font, glyph) fails problem }

  @wipe()
  @assemble(font, glyph)
}

fn Outline.wipe(edit self) {
  claim identical(self, Outline.new())

  @curves.wipe(PartCurve {})
  @contours.wipe(Bounds {})
  @parts.wipe(Part {})
  @advance = 0
  @length = 0
}

fn Outline.assemble(edit self, font: Font, glyph: u16) fails Problem {
  proved require identical(self, Outline.new())
  claim if succeeds { assembly.of(font, glyph) == @contents() }
  claim if fails { assembly.of(font, glyph) is none }

  // Reading a part queues its components, so no font can make this recurse or go on for long.
  @add_part(Part { glyph })
  for index in 0..max_parts {
    invariant assembly.first(font, glyph, index) == @contents()

    proof assembly.settles(font, glyph, index + 1, max_parts)
    part = @parts.items().get(index) else break
    @read_part(font.body(part.glyph), PartIndex(index), font.fills_together) catch cursor.Error(_) {
      fail :malformed_glyph
    }
  }
}

fn Outline.add_part(edit self, part: Part) {
  if not @parts.push(part) { fail Problem.too_complex }
}

fn Outline.read_part(edit self, bytes: [u8], part: PartIndex, fills_together: Bool) {
  require part < @parts.size
  claim if succeeds {
    (old self).contents().with_body(bytes, part, fills_together) == @contents()
  }

  claim if fails {
    (old self).contents().with_body(bytes, part, fills_together) is none
  }

  transform = copy @parts.items()[part].transform
  var body = cursor.new(bytes)
  advance = body.be16()
  if part == 0 { @advance = advance }
  @read_contours(edit body, bytes, if fills_together { 0 } else { part }, transform)
  @read_components(edit body, bytes, part, transform)
  if not body.is_at_end() { fail Problem.malformed_glyph }
}

// Here and below, `bytes` is the whole body, for the claims.
fn Outline.read_contours(
  edit self,
  edit body: Cursor,
  bytes: [u8],
  part: PartIndex,
  transform: Transform,
) {
  spec count = format.contour_count(bytes)
  spec curves = assembly.with_contours((old self).curves.items(), bytes, count, part, transform)
  spec boxes = assembly.boxes(bytes, transform)

  proved require bytes.size >= 2 and body.rest == bytes[2..]
  claim succeeds
    == (bytes.size >= 3
      and has_room(curves)
      and old @contours.size + count <= 256
      and every index in 0..count { format.is_contour(format.contour(bytes, index), transform) })
  claim if succeeds {
    body.rest == format.tail(bytes)
      and @curves.items() == curves
      and @contours.items() == (old self).contours.items() + boxes
  }

  claim @parts == old @parts and @advance == old @advance

  for index in 0..Int(body.u8()) {
    invariant body.rest == format.contour(bytes, index)
    invariant every done in 0..index { format.is_contour(format.contour(bytes, done), transform) }
    invariant @curves.items()
      == assembly.with_contours((old self).curves.items(), bytes, index, part, transform)
    invariant @contours.items() == (old self).contours.items() + boxes[..index]

    proof assembly.contours_grow(
      (old self).curves.items(),
      bytes,
      index + 1,
      count,
      part,
      transform,
    )
    @read_contour(edit body, part, transform)
  }
}

fn Outline.read_components(
  edit self,
  edit body: Cursor,
  bytes: [u8],
  part: PartIndex,
  transform: Transform,
) {
  spec count = format.component_count(bytes)
  spec added = assembly.parts_of(bytes, part, transform)
  spec outer = lineage((old self).parts.items()[..part + 1])

  require part < @parts.size
  proved require body.rest == format.tail(bytes)
  claim succeeds
    == (format.tail(bytes).size >= 1 + 14 * count
      and old @parts.size + count <= 64
      and every index in 0..count {
        format.placed(format.component(bytes, index), transform) is not none
          and not outer.has(added[index].glyph)
      })

  claim if succeeds {
    body.rest == format.component(bytes, count)
      and @parts.items() == (old self).parts.items() + added
  }

  claim @curves == old @curves and @contours == old @contours and @advance == old @advance

  for index in 0..Int(body.u8()) {
    invariant body.rest == format.component(bytes, index)
      and format.tail(bytes).size >= 1 + 14 * index
    invariant every done in 0..index {
      format.placed(format.component(bytes, done), transform) is not none
        and not outer.has(added[done].glyph)
    }

    invariant @parts.items() == (old self).parts.items() + added[..index]

    prove added[index] == assembly.part_of(body.rest, part, transform)
    @read_component(edit body, part, transform)
  }
}

fn Outline.read_component(edit self, edit body: Cursor, parent: PartIndex, transform: Transform) {
  spec bytes = (old body).rest
  spec component = assembly.part_of(bytes, parent, transform)

  require parent < @parts.size
  claim succeeds
    == (format.placed(bytes, transform) is not none
      and not lineage((old self).parts.items()[..parent + 1]).has(component.glyph)
      and old @parts.size < 64)
  claim if succeeds {
    body.rest == bytes[14..] and @parts.items() == (old self).parts.items() + [component]
  }

  claim @curves == old @curves and @contours == old @contours and @advance == old @advance

  glyph = body.be16()
  if @is_inside(parent, glyph) { fail Problem.contains_itself }

  x = read_signed(edit body)
  y = read_signed(edit body)
  matrix = [
    read_signed(edit body),
    read_signed(edit body),
    read_signed(edit body),
    read_signed(edit body),
  ]
  @add_part(Part { glyph, parent, transform: transform.nested(matrix, x, y) })
}

// Returns true if a part is this glyph, or is a component of it at any depth.
fn Outline.is_inside(self, part: PartIndex, glyph: u16) -> Bool {
  require part < @parts.size
  claim result == lineage(@parts.items()[..part + 1]).has(glyph)

  // A part comes after its parent, so one pass backward meets all of its ancestors.
  var ancestor = part
  for index, each in reverse @parts.items() {
    invariant lineage(@parts.items()[..part + 1]).has(glyph)
      == (ancestor < index and lineage(@parts.items()[..ancestor + 1]).has(glyph))

    if index != ancestor { continue }
    if each.glyph == glyph { return true }
    ancestor = each.parent
  }

  false
}

fn Outline.read_contour(edit self, edit body: Cursor, part: PartIndex, transform: Transform) {
  spec bytes = (old body).rest
  spec count = format.piece_count(bytes)
  spec curves = assembly.with_pieces((old self).curves.items(), bytes, count, part, transform)

  claim succeeds
    == (format.is_contour(bytes, transform) and has_room(curves) and old @contours.size < 256)
  claim if succeeds {
    body.rest == format.piece(bytes, count)
      and @curves.items() == curves
      and @contours.items() == (old self).contours.items() + [assembly.box_of(bytes, transform)]
  }

  claim @parts == old @parts and @advance == old @advance

  start = read_point(edit body, transform)
  var pen = start, bounds = Curve.line(start, start).bounds()
  piece_count = body.be16()
  prove piece_count == count
  for index in 0..Int(piece_count) {
    invariant @parts == old @parts and @contours == old @contours and @advance == old @advance
    invariant body.rest == format.piece(bytes, index) and format.pen(bytes, index, transform) == pen
    invariant @curves.items()
      == assembly.with_pieces((old self).curves.items(), bytes, index, part, transform)
    invariant bounds == format.box(bytes, index, transform)

    curve = read_curve(edit body, pen, transform)
    proof assembly.pieces_grow((old self).curves.items(), bytes, index + 1, count, part, transform)
    @add_curve(PartCurve { curve, part })
    bounds = bounds.joined(curve.bounds())
    pen = curve.to
  }

  if pen != start { fail Problem.open_contour }
  if not @contours.push(bounds) { fail Problem.too_complex }
}

fn Outline.add_curve(edit self, added: PartCurve) {
  claim succeeds == has_room((old self).curves.items() + [added])
  claim if succeeds { @curves.items() == (old self).curves.items() + [added] }
  claim @parts == old @parts and @contours == old @contours and @advance == old @advance

  length = @length + added.curve.length()
  if length > max_length or not @curves.push(added) { fail Problem.too_complex }
  @length = length
}

fn read_curve(edit body: Cursor, from: Point, transform: Transform) -> Curve {
  spec bytes = (old body).rest

  claim succeeds == (format.curve(bytes, from, transform) is not none)
  claim if succeeds {
    format.curve(bytes, from, transform) == result
      and body.rest == bytes[format.piece_size(bytes)..]
  }

  match body.u8() {
    0 => Curve.line(from, read_point(edit body, transform))
    1 => Curve {
      from,
      control: read_point(edit body, transform),
      to: read_point(edit body, transform),
    }
    else => fail Problem.malformed_glyph
  }
}

fn read_point(edit body: Cursor, transform: Transform) -> Point {
  x = read_signed(edit body)
  y = read_signed(edit body)
  transform.apply(x, y)
}

fn read_signed(edit body: Cursor) -> i16 { i16.wrap(body.be16()) }

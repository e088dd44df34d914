// What FORMAT.md says a record holds. Only claims use this.
//
// A contour, a piece or a component is given as the record's bytes from there on.

import ./curve { Curve }
import ./geometry { Bounds, Point }
import ./transform { Transform }

spec fn skip(bytes: [u8], count: Int) -> [u8] { bytes[count.clamp(0, bytes.size)..] }

pub spec fn byte(bytes: [u8], at: Int) -> u8 { bytes.get(at) else 0 }

pub spec fn word(bytes: [u8], at: Int) -> u16 {
  u16(256 * Int(byte(bytes, at)) + byte(bytes, at + 1))
}

pub spec fn signed(bytes: [u8], at: Int) -> i16 { i16.wrap(word(bytes, at)) }

// Returns none if the point is cut off or out of reach.
pub spec fn point(bytes: [u8], at: Int, transform: Transform) -> Point? {
  if bytes.size < at + 4 { return none }
  transform.apply(signed(bytes, at), signed(bytes, at + 2)) catch _ { none }
}

pub spec fn piece_count(contour: [u8]) -> Int { word(contour, 4) }

pub spec fn piece_size(piece: [u8]) -> Int {
  if byte(piece, 0) == 0 { 5 } else { 9 }
}

pub spec fn piece(contour: [u8], index: Int) -> [u8] {
  decreases index

  if index <= 0 { return skip(contour, 6) }
  before = piece(contour, index - 1)
  skip(before, piece_size(before))
}

pub spec fn piece_end(piece: [u8], transform: Transform) -> Point? {
  point(piece, piece_size(piece) - 4, transform)
}

// Where the pen is after some pieces.
pub spec fn pen(contour: [u8], count: Int, transform: Transform) -> Point? {
  if count <= 0 {
    point(contour, 0, transform)
  } else {
    piece_end(piece(contour, count - 1), transform)
  }
}

pub spec fn curve(piece: [u8], from: Point, transform: Transform) -> Curve? {
  to = try piece_end(piece, transform)
  match byte(piece, 0) {
    0 => Curve.line(from, to)
    1 => Curve { from, control: try point(piece, 1, transform), to }
    else => none
  }
}

pub spec fn curve_at(contour: [u8], index: Int, transform: Transform) -> Curve? {
  curve(piece(contour, index), try pen(contour, index, transform), transform)
}

// All of a contour's pieces are sound, and it ends where it began.
pub spec fn is_contour(contour: [u8], transform: Transform) -> Bool {
  contour.size >= 6
    and pen(contour, 0, transform) is not none
    and pen(contour, piece_count(contour), transform) == pen(contour, 0, transform)
    and every index in 0..piece_count(contour) { curve_at(contour, index, transform) is not none }
}

// The box around a contour's start and its first few pieces.
pub spec fn box(contour: [u8], count: Int, transform: Transform) -> Bounds {
  decreases count

  if count <= 0 {
    start = pen(contour, 0, transform) else Point {}
    return Curve.line(start, start).bounds()
  }

  box(contour, count - 1, transform)
    .joined((curve_at(contour, count - 1, transform) else Curve {}).bounds())
}

pub spec fn contour_count(body: [u8]) -> Int { byte(body, 2) }

pub spec fn contour(body: [u8], index: Int) -> [u8] {
  decreases index

  if index <= 0 { return skip(body, 3) }
  before = contour(body, index - 1)
  piece(before, piece_count(before))
}

// The count of components, and all that follows it.
pub spec fn tail(body: [u8]) -> [u8] { contour(body, contour_count(body)) }

pub spec fn component_count(body: [u8]) -> Int { byte(tail(body), 0) }

pub spec fn component(body: [u8], index: Int) -> [u8] { skip(tail(body), 1 + 14 * index) }

// Returns none if the component is cut off, out of reach or enlarged too much.
pub spec fn placed(component: [u8], transform: Transform) -> Transform? {
  if component.size < 14 { return none }
  matrix = [
    signed(component, 6),
    signed(component, 8),
    signed(component, 10),
    signed(component, 12),
  ]
  transform.nested(matrix, signed(component, 2), signed(component, 4)) catch _ { none }
}

// A body follows the format to its last byte.
pub spec fn is_body(body: [u8], transform: Transform) -> Bool {
  body.size >= 3
    and tail(body).size == 1 + 14 * component_count(body)
    and (every index in 0..contour_count(body) { is_contour(contour(body, index), transform) })
    and every index in 0..component_count(body) {
      placed(component(body, index), transform) is not none
    }
}

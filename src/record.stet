// Writes a TrueType glyph as one of FORMAT.md's records. The limits that depend on a glyph's
// components are left to `outline`, which checks them when it's drawn.

import crc
import cursor { Cursor }
import ./components { Component, components_of }
import ./font { record_prefix_size }
import ./outline { max_curves }
import ./points { Points, Vertex }
import ./truetype { BadGlyph, TrueType }

// A record counts them in one byte.
const max_own_contours = 255

// Any glyph that's within the limits fits in this.
pub const max_record_size = record_prefix_size + 4 + 6 * max_own_contours + 9 * max_curves

// A piece uses up at most two.
const max_points = 2 * max_curves

const component_size = 14

// The components come last, and have their TrueType numbers until the record is sealed.
pub type Record {
  bytes: [u8; max_record_size] = [0; max_record_size],
  pub readonly size: Int = record_prefix_size,
  component_count: u8 = 0,
} where record_prefix_size + component_size * Int(component_count) <= size <= max_record_size

pub fn Record.new() -> Record { Record {} }

// Glyphs mustn't share bytes, but nothing in the file stops them. So a small file could have its
// most intricate outline read 65,000 times. This limits how many bytes of intricate glyphs are
// read. It can't run out unless they overlap many times over, and other glyphs never need it.
pub type Allowance { bytes: Int } where bytes >= 0

const ordinary_bytes = 256
const spare_bytes = 1 << 23

pub fn Allowance.of(file: TrueType) -> Allowance {
  Allowance { bytes: file.glyf.size + spare_bytes }
}

fn Allowance.spend(edit self, bytes: Int) {
  if bytes <= ordinary_bytes { return }
  if bytes > @bytes { fail BadGlyph {} }
  @bytes -= bytes
}

// Replaces the body with a glyph's. A bad glyph gets an empty one, which can't be drawn.
pub fn Record.convert(edit self, file: TrueType, glyph: u16, edit allowance: Allowance) {
  @clear()
  @put_glyph(file, glyph, edit allowance) catch _ { @clear() }
}

// The same for a glyph that has a record already. This takes the old one as its component, unless
// it has components of its own, which might be as many as the limit.
pub fn Record.repeat(edit self, file: TrueType, glyph: u16) {
  @clear()
  @put_repeat(file, glyph) catch _ { @clear() }
}

// Copies the record out, with its code point, its components' new numbers and its checksum.
pub fn Record.seal(self, code_point: u32, number_of: fn(u16) -> u16, edit out: [u8]) {
  require out.size == @size

  out.copy_from(@bytes[..@size])
  for index in 1..=Int(@component_count) {
    at = @size - component_size * index
    out.store_be16(at, number_of(out.load_be16(at)))
  }

  out.store_be32(4, code_point)
  out.store_be32(0, crc.crc32(0, out[4..]))
}

fn Record.clear(edit self) {
  @component_count = 0
  @size = record_prefix_size
}

fn Record.put_glyph(edit self, file: TrueType, glyph: u16, edit allowance: Allowance) {
  bytes = file.glyph_bytes(glyph) else fail BadGlyph {}
  @put_advance(file, glyph)

  var rest = cursor.new(bytes), contour_count = 0
  if not bytes.is_empty() {
    contour_count = i16.wrap(rest.be16())
    _ = rest.bytes(8)  // Its box, which the points settle anyway.
  }

  if contour_count > 0 {
    @put_contours(file, contour_count, edit rest, edit allowance)
  } else {
    @put_byte(0)
  }

  @put_components(components_of(file, glyph).items())
}

fn Record.put_repeat(edit self, file: TrueType, glyph: u16) {
  @put_advance(file, glyph)
  @put_byte(0)
  components = components_of(file, glyph)
  if components.size > 0 {
    @put_components(components.items())
  } else {
    @put_components([Component { glyph }])
  }
}

fn Record.put_advance(edit self, file: TrueType, glyph: u16) {
  @put_word(u16.of(file.scaled(file.advance(glyph))) else fail BadGlyph {})
}

fn Record.put_components(edit self, components: [Component]) {
  require components.size <= 255

  @put_byte(u8(components.size))
  for component in components {
    @put_word(component.glyph)
    @put_point((component.x, component.y))
    for entry in component.matrix { @put_word(u16.wrap(entry)) }
  }

  @component_count = u8(components.size)
}

fn Record.put_contours(
  edit self,
  file: TrueType,
  count: Int,
  edit rest: Cursor,
  edit allowance: Allowance,
) {
  require 0 < count <= 32767

  ends = rest.bytes(2 * count)
  point_count = Int(ends.load_be16(2 * count - 2)) + 1

  // The ends, and the flags at most.
  allowance.spend(ends.size + min(point_count, rest.remaining()))

  // These are checked before the points are, since a few bytes can stand for thousands of those.
  var kept_contours = 0, kept_points = 0
  for index in 0..count {
    size = contour_size(ends, index)
    if size < 1 { fail BadGlyph {} }
    if size == 1 { continue }
    kept_contours += 1
    kept_points += size
    if kept_contours > max_own_contours or kept_points > max_points { fail BadGlyph {} }
  }

  _ = rest.bytes(Int(rest.be16()))  // Hinting.
  var points = Points.new(rest.rest, point_count)
  @put_byte(u8(kept_contours))
  for index in 0..count {
    size = contour_size(ends, index)
    if size > 1 { @put_contour(file, size, edit points) } else { _ = points.next() }
  }
}

// `ends` has the number of each contour's last point.
fn contour_size(ends: [u8], index: Int) -> Int {
  require 0 <= index < ends.size / 2

  before = if index == 0 { -1 } else { Int(ends.load_be16(2 * index - 2)) }
  ends.load_be16(2 * index) - before
}

fn Record.put_contour(edit self, file: TrueType, size: Int, edit points: Points) {
  require 2 <= size <= 65536

  // The start depends on the last point, so it's filled in afterward.
  at = @reserve(6)
  first = points.next()
  var latest = first, piece_count = 0
  for _ in 1..size {
    next = points.next()
    piece_count += @put_piece(file, latest, next)
    latest = next
  }

  piece_count += @put_piece(file, latest, first)
  store_point(edit @bytes[at..at + 4], joint(file, latest, first))
  @bytes.store_be16(at + 4, u16.of(piece_count) else fail BadGlyph {})
}

// Takes the pen as far as the joint of two points. Returns how many pieces that took.
fn Record.put_piece(edit self, file: TrueType, point: Vertex, next: Vertex) -> Int {
  if point.is_on_curve and not next.is_on_curve { return 0 }

  @put_byte(u8(not point.is_on_curve))
  if not point.is_on_curve { @put_point(scaled(file, point)) }
  @put_point(joint(file, point, next))
  1
}

// Returns where the outline is on its way from a point to the next. Between two control points,
// that's midway.
fn joint(file: TrueType, point: Vertex, next: Vertex) -> (Int, Int) {
  if next.is_on_curve { return scaled(file, next) }
  if point.is_on_curve { return scaled(file, point) }
  (file.scaled_middle(point.x, next.x), file.scaled_middle(point.y, next.y))
}

fn scaled(file: TrueType, point: Vertex) -> (Int, Int) {
  (file.scaled(point.x), file.scaled(point.y))
}

fn store_point(edit out: [u8], point: (Int, Int)) {
  require out.size == 4

  out.store_be16(0, signed_word(point.0))
  out.store_be16(2, signed_word(point.1))
}

fn signed_word(number: Int) -> u16 { u16.wrap(i16.of(number) else fail BadGlyph {}) }

fn Record.put_point(edit self, point: (Int, Int)) {
  at = @reserve(4)
  store_point(edit @bytes[at..at + 4], point)
}

fn Record.put_word(edit self, word: u16) {
  at = @reserve(2)
  @bytes.store_be16(at, word)
}

fn Record.put_byte(edit self, byte: u8) {
  at = @reserve(1)
  @bytes[at] = byte
}

// Adds room at the end, and returns where it is.
inline fn Record.reserve(edit self, size: u8) -> Int {
  claim if succeeds { 0 <= result <= max_record_size - size }

  if @size + size > max_record_size { fail BadGlyph {} }
  @size += size
  @size - size
}

// What a glyph comes to with all of its components, or that it's refused. Only claims use this.

import ./curve { Curve }
import ./font { Font, intact_body }
import ./format
import ./geometry { Axis, Bounds, Point, em }
import ./outline { Part, PartCurve, PartIndex }
import ./transform { Transform }

pub spec data Assembly {
  advance: u16,
  parts: List<Part>,
  curves: List<PartCurve>,
  contours: List<Bounds>,
}

// The limits in FORMAT.md.
pub spec fn has_room(curves: [PartCurve]) -> Bool {
  curves.size <= 1024 and curves.sum(each => each.curve.length()) <= 256 * em
}

// Adds a contour's first few pieces to some curves.
pub spec fn with_pieces(
  curves: [PartCurve],
  contour: [u8],
  count: Int,
  part: PartIndex,
  transform: Transform,
) -> [PartCurve] {
  decreases count

  if count <= 0 { return curves }
  curve = format.curve_at(contour, count - 1, transform) else Curve {}
  with_pieces(curves, contour, count - 1, part, transform) + [PartCurve { curve, part }]
}

// Adds the pieces of a body's first few contours.
pub spec fn with_contours(
  curves: [PartCurve],
  body: [u8],
  count: Int,
  part: PartIndex,
  transform: Transform,
) -> [PartCurve] {
  decreases count

  if count <= 0 { return curves }
  contour = format.contour(body, count - 1)
  before = with_contours(curves, body, count - 1, part, transform)
  with_pieces(before, contour, format.piece_count(contour), part, transform)
}

pub spec fn box_of(contour: [u8], transform: Transform) -> Bounds {
  format.box(contour, format.piece_count(contour), transform)
}

pub spec fn boxes(body: [u8], transform: Transform) -> [Bounds] {
  range_list(0, format.contour_count(body))
    .map(index => box_of(format.contour(body, index), transform))
}

pub spec fn part_of(component: [u8], parent: PartIndex, transform: Transform) -> Part {
  Part {
    glyph: format.word(component, 0),
    parent,
    transform: format.placed(component, transform) else Transform {},
  }
}

pub spec fn parts_of(body: [u8], parent: PartIndex, transform: Transform) -> [Part] {
  range_list(0, format.component_count(body))
    .map(index => part_of(format.component(body, index), parent, transform))
}

// The glyphs that lead to the last part, from the outermost one to its own.
pub spec fn lineage(parts: [Part]) -> [u16] {
  last = parts.last() else return []
  if last.parent < parts.size - 1 {
    lineage(parts[..last.parent + 1]) + [last.glyph]
  } else {
    [last.glyph]
  }
}

// The part that a part's curves are filled with.
spec fn filler(index: PartIndex, fills_together: Bool) -> PartIndex {
  if fills_together { 0 } else { index }
}

// Adds what's in the body of one of its parts. Returns none if that's unsound, contains a glyph
// that it's inside, or takes the whole over a limit.
pub spec fn Assembly.with_body(
  self,
  body: [u8],
  index: PartIndex,
  fills_together: Bool,
) -> Assembly? {
  part = filler(index, fills_together)
  transform = (try @parts.get(index)).transform
  components = parts_of(body, index, transform)
  next = Assembly {
    advance: if index == 0 { format.word(body, 0) } else { @advance },
    parts: @parts + components,
    curves: with_contours(@curves, body, format.contour_count(body), part, transform),
    contours: @contours + boxes(body, transform),
  }

  is_allowed = format.is_body(body, transform)
    and (every each in components { not lineage(@parts[..index + 1]).has(each.glyph) })
    and has_room(next.curves)
    and next.contours.size <= 256
    and next.parts.size <= 64
  if is_allowed { next } else { none }
}

// Returns none if a glyph's entry or record is missing or damaged.
pub spec fn body_of(font: Font, glyph: u16) -> [u8]? {
  intact_body(font.entry_bytes(glyph), font.record_bytes(glyph))
}

// What a glyph's first few parts come to.
pub spec fn first(font: Font, glyph: u16, count: Int) -> Assembly? {
  decreases count

  if count <= 0 {
    return Assembly { advance: 0, parts: [Part { glyph }], curves: [], contours: [] }
  }

  before = try first(font, glyph, count - 1)
  if count > min(before.parts.size, 64) { return before }
  body = try body_of(font, before.parts[count - 1].glyph)
  before.with_body(body, PartIndex(count - 1), font.fills_together)
}

pub spec fn of(font: Font, glyph: u16) -> Assembly? { first(font, glyph, 64) }

// Nothing changes once it's refused, or has no parts left.
pub proof fn settles(font: Font, glyph: u16, count: Int, later: Int) {
  require 0 <= count <= later
  claim if first(font, glyph, count) is none { first(font, glyph, later) is none }
  claim if first(font, glyph, count) is some(done) and done.parts.size <= count {
    first(font, glyph, later) == done
  }
}

// A line across an axis, for one part.
pub data Level { part: PartIndex, axis: Axis, line: Int }

pub spec fn Level.rise(self, from: Point, to: Point) -> Int {
  Int(to.on(@axis) > @line) - Int(from.on(@axis) > @line)
}

// How many more times a part's curves cross a line upward than downward.
pub spec fn net_rise(curves: [PartCurve], level: Level) -> Int {
  curves.sum(each => if each.part == level.part {
    level.rise(each.curve.from, each.curve.to)
  } else {
    0
  })
}

// Each part comes back across a line as often as it crosses it.
pub proof fn is_closed(font: Font, glyph: u16, count: Int, level: Level) {
  decreases count
  claim if first(font, glyph, count) is some(whole) { net_rise(whole.curves, level) == 0 }

  if count > 0 {
    is_closed(font, glyph, count - 1, level)
    if count <= 64
        and first(font, glyph, count - 1) is some(before)
        and before.parts.get(count - 1) is some(part)
        and body_of(font, part.glyph) is some(body) {
      contours_close(
        before.curves,
        body,
        format.contour_count(body),
        filler(PartIndex(count - 1), font.fills_together),
        part.transform,
        level,
      )
    }
  }
}

proof fn contours_close(
  curves: [PartCurve],
  body: [u8],
  count: Int,
  part: PartIndex,
  transform: Transform,
  level: Level,
) {
  decreases count
  claim if every index in 0..count { format.is_contour(format.contour(body, index), transform) } {
    net_rise(with_contours(curves, body, count, part, transform), level) == net_rise(curves, level)
  }

  if count > 0 {
    contours_close(curves, body, count - 1, part, transform, level)
    contour = format.contour(body, count - 1)
    before = with_contours(curves, body, count - 1, part, transform)
    pieces_join(before, contour, format.piece_count(contour), part, transform, level)
  }
}

proof fn pieces_join(
  curves: [PartCurve],
  contour: [u8],
  count: Int,
  part: PartIndex,
  transform: Transform,
  level: Level,
) {
  spec start = format.pen(contour, 0, transform) else Point {}
  spec end = format.pen(contour, count, transform) else Point {}

  decreases count

  claim if every index in 0..count { format.curve_at(contour, index, transform) is not none } {
    net_rise(with_pieces(curves, contour, count, part, transform), level)
      == net_rise(curves, level) + if part == level.part { level.rise(start, end) } else { 0 }
  }

  if count > 0 {
    pieces_join(curves, contour, count - 1, part, transform, level)
  }
}

// Curves that are over a limit stay over it.
pub proof fn pieces_grow(
  curves: [PartCurve],
  contour: [u8],
  fewer: Int,
  count: Int,
  part: PartIndex,
  transform: Transform,
) {
  require 0 <= fewer <= count
  decreases count
  claim if has_room(with_pieces(curves, contour, count, part, transform)) {
    has_room(with_pieces(curves, contour, fewer, part, transform))
  }

  if fewer < count {
    pieces_grow(curves, contour, fewer, count - 1, part, transform)
  }
}

pub proof fn contours_grow(
  curves: [PartCurve],
  body: [u8],
  fewer: Int,
  count: Int,
  part: PartIndex,
  transform: Transform,
) {
  require 0 <= fewer <= count
  decreases count
  claim if has_room(with_contours(curves, body, count, part, transform)) {
    has_room(with_contours(curves, body, fewer, part, transform))
  }

  if fewer < count {
    contours_grow(curves, body, fewer, count - 1, part, transform)
    contour = format.contour(body, count - 1)
    before = with_contours(curves, body, count - 1, part, transform)
    pieces_grow(before, contour, 0, format.piece_count(contour), part, transform)
  }
}

// Tells which of a glyph's curves are its letter's, and which are an accent's. An accent beside its
// letter shares its heights, and often its box, so this follows the ink to see what's joined.

import ./bands
import ./bounded { Bounded }
import ./geometry { Axis, Bounds, Span }
import ./outline { CurveIndex, Outline, PartCurve, max_curves }
import ./probes { curve_tolerance, probe_spacing }
import ./sweep { Sweep }

// All the pieces on one side of the letter count as one accent.
pub type Role = letter | below | above | left | right

// The letter or one of its accents, and the box around it.
pub data Feature { role: Role = :letter, bounds: Bounds = Bounds {} }

pub data Anatomy {
  // There's one for each curve.
  roles: [Role; max_curves] = [:letter; max_curves],
  letter_box: Bounds = Bounds {},
  accents: Bounded<Feature, 4> = Bounded.new(Feature {}),
}

pub fn Anatomy.of(outline: Outline, edit sweep: Sweep) -> Anatomy {
  claim identical(result, Anatomy.afresh(outline))

  sweep.wipe()
  dissect(outline, edit sweep)
}

// The same with a sweep of its own, for claims.
pub fn Anatomy.afresh(outline: Outline) -> Anatomy {
  claim terminates
  claim never panics

  var sweep = Sweep.new()
  dissect(outline, edit sweep)
}

fn dissect(outline: Outline, edit sweep: Sweep) -> Anatomy {
  var anatomy = Anatomy {}
  if outline.contours.size < 2 { return anatomy }

  band = bands.letter_heights(outline)
  curves = outline.curves.items()
  pieces = Pieces.of(outline, band, edit sweep)
  var tallest = Bounds {}
  pieces.each(curves, (_, bounds) => {
    if band.overlaps(bounds.y) and bounds.y.width() > tallest.y.width() { tallest = bounds }
  })

  anatomy.letter_box = tallest
  pieces.each(curves, (first, bounds) => {
    role = role_of(bounds, outline, band, tallest)
    anatomy.add(Feature { role, bounds })
    for index in 0..curves.size {
      if pieces.firsts[index] == first { anatomy.roles[index] = role }
    }
  })

  anatomy
}

// A letter may have several tall pieces, as Ы does. A short one in their band is an accent, unless
// it's in a hole, as in Θ.
fn role_of(piece: Bounds, outline: Outline, band: Span, tallest: Bounds) -> Role {
  if piece.y.high < band.low { return :below }
  if piece.y.low > band.high { return :above }
  if 3 * piece.y.width() >= 2 * tallest.y.width() { return :letter }

  // A hole's contour goes around it, as well as the letter's own.
  around =
    outline.contours.items().count(each => each.x.surrounds(piece.x) and each.y.surrounds(piece.y))
  if around >= 2 { return :letter }
  if piece.x.is_before(tallest.x) { :left } else { :right }
}

fn Anatomy.add(edit self, piece: Feature) {
  if piece.role is :letter {
    @letter_box = @letter_box.joined(piece.bounds)
  } else if edit @accents.items().first_where(each => each.role == piece.role) is some(accent) {
    accent.bounds = accent.bounds.joined(piece.bounds)
  } else {
    _ = @accents.push(piece)  // There's room for one on each side.
  }
}

// Curves are in one piece if ink joins them.
data Pieces {
  // For each curve, the first in its piece.
  firsts: [CurveIndex; max_curves] = [0; max_curves],
}

// Only the pieces in `band` are joined up. Each contour outside it is left as a piece by itself.
fn Pieces.of(outline: Outline, band: Span, edit sweep: Sweep) -> Pieces {
  curves = outline.curves.items()
  var pieces = Pieces {}
  for index in 1..curves.size {
    is_chained = curves[index].curve.from == curves[index - 1].curve.to
    pieces.firsts[index] = if is_chained { pieces.firsts[index - 1] } else { CurveIndex(index) }
  }

  // Contours that only meet along a level side are joined by no level line, so both axes are
  // probed.
  bounds = outline.bounds() else return pieces
  pieces.probe(outline, :x, band, band, edit sweep)
  pieces.probe(outline, :y, bounds.x, band, edit sweep)
  pieces
}

// Joins the pieces that share a run of ink, on lines along `axis`. It stops once `band` has only
// one.
fn Pieces.probe(
  edit self,
  outline: Outline,
  axis: Axis,
  across: Span,
  band: Span,
  edit sweep: Sweep,
) {
  curves = outline.curves.items()
  if @is_whole(curves, band) { return }

  sweep.start(outline, axis, curve_tolerance)
  for step in 0..across.width().ceil_div(probe_spacing) {
    var has_joined = false
    sweep.trace_runs(across.low + step * probe_spacing + probe_spacing / 2, (_, edges) => {
      for i in 1..edges.size {
        if @join(edges[i - 1].source, edges[i].source, curves.size) { has_joined = true }
      }
    })

    if has_joined and @is_whole(curves, band) { return }
  }
}

// Returns false if the two curves were in one piece already.
fn Pieces.join(edit self, a: CurveIndex, b: CurveIndex, curve_count: Int) -> Bool {
  require 0 <= curve_count <= max_curves

  (kept, dropped) = (min(@firsts[a], @firsts[b]), max(@firsts[a], @firsts[b]))
  if kept == dropped { return false }
  for edit first in @firsts[..curve_count] {
    if first == dropped { first = kept }
  }

  true
}

// Returns true if at most one piece is in a band.
fn Pieces.is_whole(self, curves: [PartCurve], band: Span) -> Bool {
  require curves.size <= max_curves

  var is_found = false
  for index, each in curves {
    if @firsts[index] != index or not band.low <= each.curve.from.y <= band.high { continue }
    if replace(edit is_found, true) { return false }
  }

  true
}

// Calls `visit` with each piece's first curve and its box.
inline fn Pieces.each(self, curves: [PartCurve], visit: fn(Int, Bounds)) {
  require curves.size <= max_curves

  for first in 0..curves.size {
    if @firsts[first] != first { continue }
    var bounds = curves[first].curve.bounds()
    for index in first + 1..curves.size {
      if @firsts[index] == first { bounds = bounds.joined(curves[index].curve.bounds()) }
    }

    visit(first, bounds)
  }
}

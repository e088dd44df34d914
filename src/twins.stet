// Weighs the pieces of an accent, to see whether snapping treats twins alike. It only sees ink, so
// the two strokes of a circumflex are one piece, and those of a double acute are two.

import ./bounded { Bounded }
import ./geometry { Coordinate, Span, em }
import ./outline { Outline }
import ./probes { max_runs }
import ./raster { tolerance }
import ./rules
import ./sweep { Sweep }
import ./warp { Warp }

// An accent is weighed in level slices.
const slice_height = em / 256
const max_pieces = 64

type PieceIndex = u8 where it < max_pieces
pub type Weight = Int where -(1 << 48) <= it <= 1 << 48

// Its weights are its areas in the design and on the grid.
pub data Piece { heights: Span = Span {}, designed: Weight = 0, snapped: Weight = 0 }

// A piece with no weight has no heights either. That's what a ring finds where it closes, since it
// stands on itself twice.
fn Piece.joined(self, other: Piece) -> Piece? {
  if other.designed == 0 { return self }
  Piece {
    heights: @heights.joined(other.heights),
    designed: try Weight.of(@designed + other.designed),
    snapped: try Weight.of(@snapped + other.snapped),
  }
}

// Twins stand side by side, and their heights and areas are within an eighth. That allows for a
// designer's small differences, and for where the slices fall.
fn Piece.is_twin_of(self, other: Piece) -> Bool {
  @heights.overlaps(other.heights)
    and 8 * (@heights.width() - other.heights.width()).abs() <= @heights.width()
    and 8 * (@designed - other.designed).abs() <= @designed
}

// A twin may fall behind by a sixteenth. The rest of an eighth allows for the raster's rounding.
fn Piece.falls_behind(self, other: Piece) -> Bool {
  16 * i128(@snapped) * other.designed < 15 * i128(other.snapped) * @designed
}

// Returns true if these warps leave no twins lopsided in the accent at `heights`. One that's too
// intricate to weigh doesn't pass.
pub fn are_even(outline: Outline, heights: Span, x: Warp, y: Warp, edit sweep: Sweep) -> Bool {
  claim result == rules.twins_match(outline, heights, x, y)

  if outline.contours.items().count(contour => heights.contains(contour.y)) < 2 { return true }

  sweep.wipe()
  pieces = weigh(outline, heights, x, y, edit sweep) else return false
  not pieces.any(a => a.designed > 0 and pieces.any(b => a.is_twin_of(b) and a.falls_behind(b)))
}

// `weigh` with a sweep of its own, for claims.
pub fn weigh_afresh(outline: Outline, heights: Span, x: Warp, y: Warp) -> [Piece; max_pieces]? {
  claim terminates
  claim never panics

  var sweep = Sweep.new()
  weigh(outline, heights, x, y, edit sweep)
}

// A run of ink in a slice, and the piece that it's part of.
data Run { span: Span = Span {}, piece: PieceIndex = 0 }
type Runs = Bounded<Run, max_runs>

// The places that hold no piece have no weight.
fn weigh(
  outline: Outline,
  heights: Span,
  x: Warp,
  y: Warp,
  edit sweep: Sweep,
) -> [Piece; max_pieces]? {
  // These are the edges that will be drawn. A finer curve can weigh much more once it's stretched.
  sweep.start(outline, :x, tolerance(x.size))

  var pieces = [Piece {}; max_pieces], used: u8 = 0
  var below = Runs.new(Run {}), runs = Runs.new(Run {})
  var low = heights.low, limit = heights.low
  while low < heights.high {
    if limit <= low { limit = next_break(outline, y, low, heights.high) }
    slice = Span { low, high: Coordinate(min(Int(low) + slice_height, limit)) }
    low = slice.high
    below = copy runs
    runs.clear()
    var has_room = true
    sweep.each_run(slice.low + slice.width() / 2, span => {
      if not runs.push(Run { span }) { has_room = false }
    })

    if not has_room { return none }
    for index in 0..runs.size {
      span = runs.items()[index].span
      var piece = Piece {
        heights: slice,
        designed: span.width() * slice.width(),
        snapped: x.width(span) * y.width(slice),
      }

      // It takes in every piece that it stands on, and goes in the place of the first.
      home = below.items().first_where(run => run.span.overlaps(span))?.piece
        else try PieceIndex.of(used)
      used = max(used, home + 1)
      for i in 0..below.size {
        support = below.items()[i]
        if not support.span.overlaps(span) { continue }
        piece = try piece.joined(replace(edit pieces[support.piece], Piece {}))
        rename(edit below.items(), support.piece, home)
        rename(edit runs.items(), support.piece, home)
      }

      runs.items()[index].piece = home
      pieces[home] = piece
    }
  }

  pieces
}

// Returns the next height at which a contour begins or ends, or there's a pin. No slice crosses
// one, since pins may stretch a thin wall, or a sliver of a curve, over a whole pixel.
fn next_break(outline: Outline, y: Warp, low: Coordinate, top: Coordinate) -> Coordinate {
  require low < top
  claim low < result <= top

  var next = top
  if y.pin_above(low) is some(pin) and pin < next { next = pin }
  for contour in outline.contours.items() {
    if low < contour.y.low < next { next = contour.y.low }
    if low < contour.y.high < next { next = contour.y.high }
  }

  next
}

fn rename(edit runs: [Run], from: PieceIndex, to: PieceIndex) {
  for edit run in runs {
    if run.piece == from { run.piece = to }
  }
}

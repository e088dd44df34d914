// Brings a glyph back inside its line, if snapping has pushed it out. Its accent moves in, or else
// it's made shorter, and either leaves it crisp. If neither will do, it skips snapping.

import hint
import ./accents
import ./bands
import ./font { Style }
import ./geometry { Span, nowhere }
import ./lemmas
import ./outline { Outline }
import ./parting
import ./raster { Grid }
import ./rules
import ./strip { Side, Strip }
import ./subject { Subject }
import ./survey { Survey }
import ./sweep { Sweep }
import ./unsnapping
import ./warp { Distance, FontSize, Warp, pixel }

pub fn confine(outline: Outline, style: Style, size: FontSize, edit grid: Grid, edit sweep: Sweep) {
  proved require is_legible(outline, style, grid, size)
  claim rules.keeps_in_line(outline, style, grid, size)

  // A grid that keeps within the line is left as it is.
  claim if rules.keeps_in_line(outline, style, old grid, size) { identical(grid, old grid) }

  // No other rule gives way.
  claim is_legible(outline, style, grid, size)
  claim identical(grid.x, (old grid).x) or rules.is_plain(grid.x, size)
  claim lemmas.is_brought_in(outline, style, (old grid).y, grid.y, size)
    or rules.is_plain(grid.y, size)

  hint.no_inline()  // This keeps its grids off the stack while the other steps have their own.
  if is_within(outline, style, grid) { return }

  for side in Side.all { bring_in(outline, style, side, edit grid, edit sweep) }

  if is_within(outline, style, grid) { return }
  unsnap(outline, style, size, edit grid, edit sweep)
}

// A grid for this size that spoils no accent, and joins none to its letter.
spec fn is_legible(outline: Outline, style: Style, grid: Grid, size: FontSize) -> Bool {
  grid.x.size == size
    and grid.y.size == size
    and rules.keeps_accents(outline, style, grid)
    and rules.keeps_apart(outline, grid, size)
}

fn is_within(outline: Outline, style: Style, grid: Grid) -> Bool {
  claim result == rules.keeps_in_line(outline, style, grid, grid.y.size)

  excess(outline, style, :top, grid) == 0 and excess(outline, style, :bottom, grid) == 0
}

fn excess(outline: Outline, style: Style, side: Side, grid: Grid) -> Int {
  size = grid.y.size
  Strip.of(style, size).excess(side, Grid.plain(size).frame(outline), grid.frame(outline))
}

// These are in order of preference.
type Remedy = move_accent | shorten

// If a side sticks out, this brings it in by whole rows, unless that would do harm. Nothing moves
// sideways.
fn bring_in(outline: Outline, style: Style, side: Side, edit grid: Grid, edit sweep: Sweep) {
  spec size = (old grid).y.size

  proved require is_legible(outline, style, grid, grid.y.size)
  claim is_legible(outline, style, grid, size) and identical(grid.x, (old grid).x)
  claim lemmas.is_brought_in(outline, style, (old grid).y, grid.y, size)

  hint.no_inline()  // This keeps the survey off the stack while an accent is fitted again.
  distance = Distance.of(excess(outline, style, side, grid) * pixel) else return
  if distance == 0 or grid.y.shift() == 0 { return }  // Rows that aren't snapped stay so.

  // Each is tried in place, since a whole grid takes a lot of stack.
  before = copy grid.y
  for remedy in Remedy.all {
    grid.y = remedied(outline, style, side, remedy, distance, before, edit sweep) else continue
    if accents.survive_new_rows(outline, style, grid, before, edit sweep)
        and parting.keeps_apart(outline, grid, edit sweep) {
      return
    }
  }

  grid.y = before
}

// Stems that keep their thickness match as well as they did, so the remedies compare none.
fn remedied(
  outline: Outline,
  style: Style,
  side: Side,
  remedy: Remedy,
  distance: Distance,
  y: Warp,
  edit sweep: Sweep,
) -> Warp? {
  claim if result is some(warp) {
    warp.size == y.size and lemmas.keeps_stems(outline, style, y, warp, y.size)
  }

  subject = try Subject.of(outline, :y, style, y.size, edit sweep)
  match remedy {
    :move_accent => with_accent_moved(outline, subject, side, distance, y)
    :shorten => shortened(subject, (try outline.bounds()).y, side, distance, y)
  }
}

// Takes `distance` out of the bare paper between two bands of ink. That's the nearest to the letter
// that can spare it, so stacked accents move together if they can.
fn with_accent_moved(
  outline: Outline,
  subject: Subject,
  side: Side,
  distance: Distance,
  y: Warp,
) -> Warp? {
  claim if result is some(warp) { subject.allows_change(y, warp, matched: nowhere) }

  (letter, all) = (bands.letter_heights(outline), bands.of(outline))
  for step in 1..all.size {
    upper = if side is :top { step } else { all.size - step }
    gap = Span { low: all.items()[upper - 1].high, high: all.items()[upper].low }
    if letter.is_before(gap) != (side is :top) or y.width(gap) < distance { continue }
    moved = match side {
      :top => try y.lowered_above(gap.low, distance)
      :bottom => try y.raised_below(gap.high, distance)
    }

    if subject.allows_change(y, moved, matched: nowhere) { return moved }
  }

  none
}

// Takes `distance` out of one stretch between pins. That's the outermost that can spare it, so as
// much as possible stays on the font's guides.
fn shortened(subject: Subject, heights: Span, side: Side, distance: Distance, y: Warp) -> Warp? {
  claim if result is some(warp) { subject.allows_change(y, warp, matched: nowhere) }

  (below, above) = if side is :top { (0, -Int(distance)) } else { (Int(distance), 0) }

  // The baseline stays where it is.
  high = if side is :top { heights.high } else { min(heights.high, 0) }
  var low = if side is :top { max(heights.low, 0) } else { heights.low }
  var found: Warp? = none
  while low < high {
    stretch = Span { low, high: min(y.pin_above(low) else high, high) }
    low = stretch.high
    if can_spare(subject.survey, stretch, distance, y)
        and y.shifted_around(stretch, below, above) is some(warp)
        and subject.allows_change(y, warp, matched: nowhere) {
      found = warp
      if side is :bottom { break }
    }
  }

  found
}

// A stretch can give up a third of its height, unless it's in a level stroke.
fn can_spare(survey: Survey, stretch: Span, distance: Distance, y: Warp) -> Bool {
  y.width(stretch) >= 3 * Int(distance)
    and not survey.strokes.items().any(stroke => stroke.span.overlaps(stretch))
}

// Skips snapping up and down, or else both ways.
fn unsnap(outline: Outline, style: Style, size: FontSize, edit grid: Grid, edit sweep: Sweep) {
  proved require is_legible(outline, style, grid, size)
  claim is_legible(outline, style, grid, size) and rules.keeps_in_line(outline, style, grid, size)
  claim identical(grid.x, (old grid).x) or rules.is_plain(grid.x, size)
  claim rules.is_plain(grid.y, size)

  hint.no_inline()  // This keeps its trial grid off the stack while `bring_in` has its own.
  unsnapping.skip(outline, style, size, [:y], edit grid, edit sweep, (trial, edit scratch) => {
    is_within(outline, style, trial) and parting.keeps_apart(outline, trial, edit scratch)
  })
}

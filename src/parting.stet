// Parts an accent from its letter, if snapping has made their dark pixels touch. The accent moves a
// pixel away if it can, which leaves the letter crisp. If not, the glyph skips snapping.

import hint
import ./accents
import ./anatomy { Anatomy, Feature }
import ./bands
import ./contact
import ./font { Style }
import ./geometry { Axis, Bounds, Span, everywhere }
import ./lemmas
import ./outline { Outline }
import ./raster { Grid }
import ./rules
import ./subject { Subject }
import ./sweep { Sweep }
import ./unsnapping
import ./warp { FontSize, Warp, pixel }

// The sizes of text, in 64ths of a pixel.
const least_size = 8 * 64
const greatest_size = 96 * 64

pub fn part(outline: Outline, style: Style, size: FontSize, edit grid: Grid, edit sweep: Sweep) {
  proved require grid.x.size == size
    and grid.y.size == size
    and rules.keeps_accents(outline, style, grid)
  claim rules.keeps_apart(outline, grid, size)
  claim lemmas.is_revision(outline, style, old grid, grid, size)

  // Only an accent beside the letter moves any of its columns.
  claim rules.has_accent_beside(outline)
    or identical(grid.x, (old grid).x)
    or rules.is_plain(grid.x, size)

  // A grid that joins nothing is left as it is.
  claim if rules.keeps_apart(outline, old grid, size) { identical(grid, old grid) }

  if not least_size <= size <= greatest_size { return }
  anatomy = Anatomy.of(outline, edit sweep)
  if not joins_any(outline, anatomy, grid, edit sweep) { return }

  for accent in anatomy.accents.items() {
    // No move undoes what the earlier steps saw to.
    invariant lemmas.is_revision(outline, style, old grid, grid, size)

    move_away(outline, style, anatomy, accent, size, edit grid, edit sweep)
  }

  if not joins_any(outline, anatomy, grid, edit sweep) { return }
  unsnap(outline, style, anatomy, size, edit grid, edit sweep)
}

// Returns true if a grid leaves nothing to part.
pub fn keeps_apart(outline: Outline, grid: Grid, edit sweep: Sweep) -> Bool {
  claim result == rules.keeps_apart(outline, grid, grid.y.size)

  if not least_size <= grid.y.size <= greatest_size { return true }
  anatomy = Anatomy.of(outline, edit sweep)
  not joins_any(outline, anatomy, grid, edit sweep)
}

fn joins_any(outline: Outline, anatomy: Anatomy, grid: Grid, edit sweep: Sweep) -> Bool {
  spec all = anatomy.accents.items()

  claim result == any accent in all { rules.joins(outline, anatomy, accent, grid, grid.y.size) }

  for accent in anatomy.accents.items() {
    if joins(outline, anatomy, accent, grid, edit sweep) { return true }
  }

  false
}

fn joins(
  outline: Outline,
  anatomy: Anatomy,
  accent: Feature,
  grid: Grid,
  edit sweep: Sweep,
) -> Bool {
  claim result == rules.joins(outline, anatomy, accent, grid, grid.y.size)

  contact.touches(outline, anatomy, accent, grid, edit sweep)
    and not contact.touches(outline, anatomy, accent, Grid.plain(grid.y.size), edit sweep)
}

// A move of one pixel, which keeps an accent's own stems on the grid.
data Move { axis: Axis, is_outward: Bool }

// An accent inside its letter's box, as in Ľ, may have more room toward the middle.
const moves = [
  Move { axis: :x, is_outward: true },
  Move { axis: :x, is_outward: false },
  Move { axis: :y, is_outward: true },
]

// If an accent is joined to its letter, this makes the first move that parts them.
fn move_away(
  outline: Outline,
  style: Style,
  anatomy: Anatomy,
  accent: Feature,
  size: FontSize,
  edit grid: Grid,
  edit sweep: Sweep,
) {
  proved require grid.x.size == size
    and grid.y.size == size
    and rules.keeps_accents(outline, style, grid)
  claim lemmas.is_revision(outline, style, old grid, grid, size)
  claim if accent.role is :above | :below { identical(grid.x, (old grid).x) }

  hint.no_inline()  // This keeps its trial grids off the stack while `unsnap` has its own.
  if not joins(outline, anatomy, accent, grid, edit sweep) { return }
  for move in moves {
    // Sideways, this would take along the part of the letter that's in its columns.
    if move.axis is :x and accent.role is :above | :below { continue }
    warp = moved(grid.on(move.axis), accent.bounds, anatomy.letter_box, move) else continue
    if not may_move(outline, style, move.axis, grid.on(move.axis), warp, size, edit sweep) {
      continue
    }

    x = if move.axis is :x { warp } else { grid.x }
    y = if move.axis is :y { warp } else { grid.y }
    trial = accents.grid_around(outline, style, grid, x, y, edit sweep) else continue
    if not joins(outline, anatomy, accent, trial, edit sweep) {
      grid = trial
      return
    }
  }
}

fn moved(warp: Warp, accent: Bounds, letter: Bounds, move: Move) -> Warp? {
  (span, held) = (accent.on(move.axis), letter.on(move.axis))
  outward = if span.is_before(held) { -pixel } else { pixel }
  warp.moved(overhang(span, held), if move.is_outward { outward } else { -outward }, held)
}

// Of an accent that reaches over an end of its letter, only the part beyond that end moves.
fn overhang(accent: Span, letter: Span) -> Span {
  if accent.low < letter.low <= accent.high { return Span { ..accent, high: letter.low - 1 } }
  if accent.low <= letter.high < accent.high { return Span { ..accent, low: letter.high + 1 } }
  accent
}

// Returns false if a move changes a stem's thickness, closes a gap or does any other harm.
fn may_move(
  outline: Outline,
  style: Style,
  axis: Axis,
  before: Warp,
  after: Warp,
  size: FontSize,
  edit sweep: Sweep,
) -> Bool {
  claim if result {
    after.size == size
      and rules.honors_ink_within(outline, style, axis, after, size, lemmas.scope(outline, axis))
  }

  hint.no_inline()  // This keeps the survey off the stack while the accent is fitted again.
  heights = if axis is :x { bands.letter_heights(outline) } else { everywhere }
  subject = Subject.of(outline, axis, style, size, edit sweep, heights) else return false
  subject.allows_change(before, after, matched: everywhere)
}

// Skips snapping across, or else up and down, or else both ways.
fn unsnap(
  outline: Outline,
  style: Style,
  anatomy: Anatomy,
  size: FontSize,
  edit grid: Grid,
  edit sweep: Sweep,
) {
  proved require grid.x.size == size
    and grid.y.size == size
    and rules.keeps_accents(outline, style, grid)
  claim lemmas.is_revision(outline, style, old grid, grid, size)
  claim identical(grid.x, (old grid).x) or rules.is_plain(grid.x, size)
  claim every accent in anatomy.accents.items() {
    not rules.joins(outline, anatomy, accent, grid, size)
  }

  unsnapping.skip(outline, style, size, [:x, :y], edit grid, edit sweep, (trial, edit scratch) => {
    not joins_any(outline, anatomy, trial, edit scratch)
  })
}

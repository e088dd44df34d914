// Lays the pixel grid over a glyph, with snapping. This is the grid that's drawn, so snapping's
// rules are claimed here.

import hint
import ./accents
import ./bands
import ./confining
import ./fit
import ./font { Style }
import ./geometry { Axis, Span, everywhere }
import ./lemmas
import ./outline { Outline }
import ./parting
import ./raster { Grid }
import ./rules { honors, honors_ink_within, is_plain }
import ./stacking
import ./subject { Subject }
import ./sweep { Sweep }
import ./warp { FontSize, Warp }

pub fn snap(outline: Outline, style: Style, size: FontSize, edit sweep: Sweep) -> Grid {
  spec accent_heights = bands.accents(outline).items()
  spec best = best_grid(outline, style, size)

  // An axis is drawn as it was designed, or else its gaps stay open, no ink fades away, it has no
  // spike, and its matching stems are equally thick. Those of an accent are let off only for its
  // twins' sake.
  claim is_plain(result.x, size)
    or honors_ink_within(outline, style, :x, result.x, size, bands.letter_heights(outline))
  claim is_plain(result.y, size)
    or honors(outline, style, :y, result.y, size)
    or rules.is_unpinned(outline, style, accent_heights, best.y, result.y, size)

  // An accent above or below a letter puts no pin in the letter's columns. They're as they would be
  // without it, or else as they were designed.
  claim rules.has_accent_beside(outline)
    or is_plain(result.x, size)
    or identical(result.x, best_fit(outline, style, :x, size, bands.letter_heights(outline)))

  // No contour is flattened.
  claim rules.keeps_heights(outline, result.y, size)

  // No accent above or below the letter loses a piece, is crowded against it, or is lopsided.
  claim result.y.size == size and rules.keeps_accents(outline, style, result)

  // No accent's dark pixels touch its letter's, unless they do without snapping.
  claim rules.keeps_apart(outline, result, size)

  // The glyph keeps within its line, on each side where it does without snapping.
  claim rules.keeps_in_line(outline, style, result, size)

  // The fits are only given up if they'd leave the line, spoil an accent or join it to its letter.
  claim if rules.keeps_in_line(outline, style, best, size)
      and rules.keeps_apart(outline, best, size)
      and rules.are_whole_clear_and_even(outline, best, size) {
    identical(result, best)
  }

  var grid = fitted_grid(outline, style, size, edit sweep)
  accents.serve(outline, style, size, edit grid, edit sweep)
  parting.part(outline, style, size, edit grid, edit sweep)
  spec parted_y = grid.y
  confining.confine(outline, style, size, edit grid, edit sweep)

  // The warp up and down matches all of its stems, or just the letter's. Each has its own steps.
  spec letter = bands.letter_heights(outline)
  proof lemmas.stems_stay_matched(outline, style, parted_y, grid.y, size, everywhere)
  proof lemmas.stems_stay_matched(outline, style, parted_y, grid.y, size, letter)
  proof lemmas.heights_are_kept(outline, style, grid.y, size, everywhere)
  proof lemmas.heights_are_kept(outline, style, grid.y, size, letter)
  grid
}

// The same with a sweep of its own, for claims.
pub fn snap_afresh(outline: Outline, style: Style, size: FontSize) -> Grid {
  claim terminates
  claim never panics

  var sweep = Sweep.new()
  snap(outline, style, size, edit sweep)
}

// The letter's columns are fitted as if it had no accents, since their pins would dent its sides.
// They get the fit for the whole glyph, which lines them up with its stems where the two agree.
fn fitted_grid(outline: Outline, style: Style, size: FontSize, edit sweep: Sweep) -> Grid {
  claim identical(result, best_grid(outline, style, size))
  claim result.x.size == size and result.y.size == size
  claim rules.fits_only_accents(outline, style, result, size)
  claim is_plain(result.x, size)
    or honors_ink_within(outline, style, :x, result.x, size, bands.letter_heights(outline))
  claim is_plain(result.y, size) or honors(outline, style, :y, result.y, size)

  hint.no_inline()  // This keeps its warps off the stack while the other steps have their own.
  x = fitted(outline, style, :x, size, bands.letter_heights(outline), edit sweep)
  if bands.accents(outline).size == 0 {
    return Grid { x, y: fitted(outline, style, :y, size, everywhere, edit sweep) }
  }

  letter_y = fitted(outline, style, :y, size, bands.letter_heights(outline), edit sweep)
  y = stacked(outline, style, size, letter_y, edit sweep)
  accented(outline, x, y, fitted(outline, style, :x, size, everywhere, edit sweep))
}

spec fn best_grid(outline: Outline, style: Style, size: FontSize) -> Grid {
  x = best_fit(outline, style, :x, size, bands.letter_heights(outline))
  if bands.accents(outline).size == 0 {
    return Grid { x, y: best_fit(outline, style, :y, size, everywhere) }
  }

  y = best_stack(
    outline,
    style,
    size,
    best_fit(outline, style, :y, size, bands.letter_heights(outline)),
  )
  accented(outline, x, y, best_fit(outline, style, :x, size, everywhere))
}

// Returns the warp up and down for a letter with accents, given the letter's own.
fn stacked(
  outline: Outline,
  style: Style,
  size: FontSize,
  letter: Warp,
  edit sweep: Sweep,
) -> Warp {
  claim identical(result, best_stack(outline, style, size, letter)) and result.size == size
  claim is_plain(result, size) or honors(outline, style, :y, result, size)

  hint.no_inline()  // This keeps its survey off the stack while the other fits have their own.
  subject = Subject.of(outline, :y, style, size, edit sweep) else return Warp.new(size)
  stacking.stacked(subject, letter) else Warp.new(size)
}

spec fn best_stack(outline: Outline, style: Style, size: FontSize, letter: Warp) -> Warp {
  subject = Subject.afresh(outline, :y, style, size) else return Warp.new(size)
  stacking.stacked(subject, letter) else Warp.new(size)
}

fn accented(outline: Outline, x: Warp, y: Warp, accent_x: Warp) -> Grid {
  Grid.accented(x, y, bands.accents(outline), _ => accent_x)
}

// Returns the warp that snaps one axis, or a plain one if that has to be skipped. It only looks at
// the ink within `heights`.
fn fitted(
  outline: Outline,
  style: Style,
  axis: Axis,
  size: FontSize,
  heights: Span,
  edit sweep: Sweep,
) -> Warp {
  claim identical(result, best_fit(outline, style, axis, size, heights)) and result.size == size
  claim is_plain(result, size) or honors_ink_within(outline, style, axis, result, size, heights)

  subject = Subject.of(outline, axis, style, size, edit sweep, heights) else return Warp.new(size)
  fit.fit(subject) else Warp.new(size)
}

spec fn best_fit(
  outline: Outline,
  style: Style,
  axis: Axis,
  size: FontSize,
  heights: Span,
) -> Warp {
  subject = Subject.afresh(outline, axis, style, size, heights) else return Warp.new(size)
  fit.fit(subject) else Warp.new(size)
}

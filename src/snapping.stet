// Lays the pixel grid over a glyph, with snapping. This is the grid that's drawn, so snapping's
// rules are claimed here.

import ./accents
import ./bands
import ./confining
import ./fit { Subject }
import ./font { Style }
import ./geometry { Axis, everywhere }
import ./outline { Outline }
import ./parting
import ./raster { Grid }
import ./rules { honors, is_plain }
import ./survey { Survey }
import ./sweep { Sweep }
import ./warp { FontSize, Warp }

pub fn snap(outline: Outline, style: Style, size: FontSize, edit sweep: Sweep) -> Grid {
  spec accent_heights = bands.accents(outline).items()
  spec fitted_x = best_fit(outline, style, :x, size)
  spec fitted_y = best_fit(outline, style, :y, size)

  // An axis is drawn as it was designed, or else its gaps stay open, no ink fades away, it has no
  // spike, and its matching stems are equally thick. Those of an accent are let off only for its
  // twins' sake.
  claim is_plain(result.x, size) or honors(outline, style, :x, result.x, size, everywhere, none)
  claim is_plain(result.y, size)
    or honors(outline, style, :y, result.y, size, everywhere, none)
    or rules.is_unpinned(outline, style, accent_heights, fitted_y, result.y, size)

  // No contour is flattened.
  claim rules.keeps_heights(outline, result.y, size)

  // No accent above or below the letter loses a piece, is crowded against it, or is lopsided.
  claim result.y.size == size and rules.keeps_accents(outline, style, result)

  // No accent's dark pixels touch its letter's, unless they do without snapping.
  claim rules.keeps_apart(outline, result, size)

  // The glyph keeps within its line, on each side where it does without snapping.
  claim rules.keeps_in_line(outline, style, result, size)

  // The fits are only given up if they'd leave the line, spoil an accent or join it to its letter.
  claim if rules.keeps_in_line(outline, style, Grid { x: fitted_x, y: fitted_y }, size)
      and rules.keeps_apart(outline, Grid { x: fitted_x, y: fitted_y }, size)
      and every heights in accent_heights {
        rules.is_suited(outline, heights, fitted_x, fitted_y, size)
      } {
    identical(result, Grid { x: fitted_x, y: fitted_y })
  }

  x = fitted(outline, style, :x, size, edit sweep)
  y = fitted(outline, style, :y, size, edit sweep)
  var grid = accents.served(outline, style, x, y, size, edit sweep)
  parting.part(outline, style, size, edit grid, edit sweep)
  spec parted_y = grid.y
  confining.confine(outline, style, size, edit grid, edit sweep)

  // The warp up and down matches all of its stems, or just the letter's. Each has its own steps.
  spec letter = bands.letter(outline) else everywhere
  proof rules.stems_stay_matched(outline, style, parted_y, grid.y, size, everywhere)
  proof rules.stems_stay_matched(outline, style, parted_y, grid.y, size, letter)
  proof rules.heights_are_kept(outline, style, grid.y, size, everywhere)
  proof rules.heights_are_kept(outline, style, grid.y, size, letter)
  grid
}

// The same with a sweep of its own, for claims.
pub fn snap_afresh(outline: Outline, style: Style, size: FontSize) -> Grid {
  claim terminates
  claim never panics

  var sweep = Sweep.new()
  snap(outline, style, size, edit sweep)
}

// Returns the warp that snaps one axis of the whole glyph, or a plain one if that has to be
// skipped.
fn fitted(outline: Outline, style: Style, axis: Axis, size: FontSize, edit sweep: Sweep) -> Warp {
  claim identical(result, best_fit(outline, style, axis, size)) and result.size == size
  claim is_plain(result, size) or honors(outline, style, axis, result, size, everywhere, none)

  survey = Survey.of(outline, axis, edit sweep) else return Warp.new(size)
  fit.fit(Subject.of(survey, axis, style, size)) else Warp.new(size)
}

spec fn best_fit(outline: Outline, style: Style, axis: Axis, size: FontSize) -> Warp {
  survey = Survey.afresh(outline, axis) else return Warp.new(size)
  fit.fit(Subject.of(survey, axis, style, size)) else Warp.new(size)
}

// Lays the pixel grid over a glyph, with snapping. This is the grid that's drawn.

import ./accents
import ./fit { Subject }
import ./font { Style }
import ./geometry { Axis }
import ./outline { Outline }
import ./raster { Grid }
import ./survey { Survey }
import ./sweep { Sweep }
import ./warp { FontSize, Warp }

pub fn snap(outline: Outline, style: Style, size: FontSize, edit sweep: Sweep) -> Grid {
  var grid = Grid.plain(size)
  if fitted(outline, :x, style, size, edit sweep) is some(warp) { grid.x = warp }
  if fitted(outline, :y, style, size, edit sweep) is some(warp) { grid.y = warp }
  accents.protect(outline, style, edit grid, edit sweep)
  grid
}

// The same with a sweep of its own, for claims.
pub fn snap_afresh(outline: Outline, style: Style, size: FontSize) -> Grid {
  claim terminates
  claim never panics

  var sweep = Sweep.new()
  snap(outline, style, size, edit sweep)
}

// Returns the warp that snaps one axis, or none if that has to be skipped.
fn fitted(outline: Outline, axis: Axis, style: Style, size: FontSize, edit sweep: Sweep) -> Warp? {
  fit.fit(Subject.of(try Survey.of(outline, axis, edit sweep), axis, style, size))
}

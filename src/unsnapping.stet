// Gives up snapping, which is the last resort of each step that looks after a fitted grid.

import ./accents
import ./font { Style }
import ./geometry { Axis }
import ./lemmas
import ./outline { Outline }
import ./raster { Grid }
import ./rules
import ./sweep { Sweep }
import ./warp { FontSize, Warp }

// Skips snapping on the first of `axes` where that leaves the accents whole and clear, and the grid
// passes the step's own test. If there's none, it skips both.
pub inline fn skip(
  outline: Outline,
  style: Style,
  size: FontSize,
  axes: [Axis],
  edit grid: Grid,
  edit sweep: Sweep,
  is_enough: fn(Grid, edit Sweep) -> Bool,
) {
  proved require grid.x.size == size and rules.fits_only_accents(outline, style, grid, size)

  for axis in axes {
    trial = match axis {
      :x => accents.unsnapped_across(outline, style, grid.y)
      :y => accents.grid_around(outline, style, grid, grid.x, Warp.new(size), edit sweep)
    }

    if trial is some(found) and is_enough(found, edit sweep) {
      grid = found
      return
    }
  }

  proof lemmas.plain_keeps_accents(outline, style, size)
  grid = Grid.plain(size)
}

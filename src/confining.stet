// Brings a glyph back inside its line, if snapping has pushed it out. It skips snapping to do so.

import ./accents
import ./font { Style }
import ./outline { Outline }
import ./parting
import ./raster { Grid }
import ./strip { Side, Strip }
import ./sweep { Sweep }
import ./warp { FontSize, Warp }

pub fn confine(outline: Outline, style: Style, size: FontSize, edit grid: Grid, edit sweep: Sweep) {
  if is_within(outline, style, grid) { return }

  grid = unsnapped(outline, style, grid.x, size, edit sweep)
}

fn is_within(outline: Outline, style: Style, grid: Grid) -> Bool {
  excess(outline, style, :top, grid) == 0 and excess(outline, style, :bottom, grid) == 0
}

fn excess(outline: Outline, style: Style, side: Side, grid: Grid) -> Int {
  size = grid.y.size
  Strip.of(style, size).excess(side, Grid.plain(size).frame(outline), grid.frame(outline))
}

// Skips snapping up and down, or else both ways.
fn unsnapped(outline: Outline, style: Style, x: Warp, size: FontSize, edit sweep: Sweep) -> Grid {
  if accents.refitted(outline, style, x, Warp.new(size), edit sweep) is some(grid)
      and is_within(outline, style, grid)
      and parting.keeps_apart(outline, grid, edit sweep) {
    return grid
  }

  Grid.plain(size)
}

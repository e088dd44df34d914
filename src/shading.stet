// How gray each pixel should be, worked out a point at a time. Only claims use this.

import ./geometry { Bounds, Coordinate, Span, reach }
import ./outline { Outline }
import ./raster { Frame, Grid, tolerance }
import ./warp { keeps_order }
import ./winding { View }

// A bitmap is the pixels of its frame, with the top row first.
pub spec fn is_drawn(pixels: [u8], outline: Outline, grid: Grid, frame: Frame) -> Bool {
  pixels.size == frame.width() * frame.height() and every row in frame.bottom..frame.top {
    every column in frame.left..frame.right { shows(pixels, outline, grid, frame, column, row) }
  }
}

pub spec fn shows(
  pixels: [u8],
  outline: Outline,
  grid: Grid,
  frame: Frame,
  column: Int,
  row: Int,
) -> Bool {
  pixels.get((frame.top - 1 - row) * frame.width() + column - frame.left) is some(drawn)
    and drawn == gray(outline, grid, column, row)
}

// A frame has each pixel whose lines pass through a contour's box.
pub spec fn is_framed(contour: Bounds, grid: Grid, frame: Frame) -> Bool {
  x = grid.x_at(contour.y.low)
  every right in x.position(contour.x.low)..x.position(contour.x.high) {
    every up in grid.y.position(contour.y.low)..grid.y.position(contour.y.high) {
      if up.floor_mod(16) == 8 {
        frame.left <= right.floor_div(256) < frame.right
          and frame.bottom <= up.floor_div(256) < frame.top
      }
    }
  }
}

// A pixel's gray is the share of it that's inked, along 16 evenly spaced lines.
pub spec fn gray(outline: Outline, grid: Grid, column: Int, row: Int) -> Int {
  (255 * coverage(outline, grid, column, row, 16) + 2048) / 4096
}

// The ink along a pixel's first few lines, in 256ths of a pixel.
pub spec fn coverage(outline: Outline, grid: Grid, column: Int, row: Int, lines: Int) -> Int {
  decreases lines
  claim 0 <= result <= 256 * max(lines, 0)

  if lines <= 0 { return 0 }
  coverage(outline, grid, column, row, lines - 1)
    + ink_before(outline, grid, column, height_of(grid, row, lines - 1), reach)
}

// Where one of a row's lines is in the design.
pub spec fn height_of(grid: Grid, row: Int, line: Int) -> Int {
  grid.y.coordinate((256 * row + 16 * line + 8).clamp(-(1 << 24), 1 << 24))
}

pub spec fn view_of(grid: Grid) -> View { View { axis: :x, tolerance: tolerance(grid.x.size) } }

pub spec fn is_inked(outline: Outline, grid: Grid, at: Int, height: Int) -> Bool {
  winding.is_inked(outline, view_of(grid), height, at)
}

spec fn within_reach(at: Int) -> Coordinate { Coordinate(at.clamp(-reach, reach)) }

// How much of a column is left of a point of the design.
pub spec fn left_of(grid: Grid, column: Int, at: Int, height: Int) -> Int {
  (grid.x_at(height).position(within_reach(at)) - 256 * column).clamp(0, 256)
}

// The ink in a column along one line, from the points of the design that are before `end`.
pub spec fn ink_before(outline: Outline, grid: Grid, column: Int, height: Int, end: Int) -> Int {
  decreases end + reach
  claim 0 <= result <= left_of(grid, column, end, height)

  if end <= -reach { return 0 }
  proof keeps_order(grid.x_at(height), within_reach(end - 1), within_reach(end))
  width = left_of(grid, column, end, height) - left_of(grid, column, end - 1, height)
  ink_before(outline, grid, column, height, end - 1)
    + if is_inked(outline, grid, end - 1, height) { width } else { 0 }
}

// A stretch that's all ink or all paper can be counted at once.
pub proof fn across(outline: Outline, grid: Grid, height: Int, from: Int, to: Int, is_ink: Bool) {
  require -reach <= from <= to
  require every at in from..to { is_inked(outline, grid, at, height) == is_ink }
  decreases to - from
  claim every column: Int {
    ink_before(outline, grid, column, height, to)
      == ink_before(outline, grid, column, height, from)
        + if is_ink {
          left_of(grid, column, to, height) - left_of(grid, column, from, height)
        } else {
          0
        }
  }

  if from < to { across(outline, grid, height, from, to - 1, is_ink) }
}

// A pixel that's inked all over is black, however many parts it takes to cover it, so there's no
// seam. And one that no part reaches is white.
pub proof fn is_solid(
  outline: Outline,
  grid: Grid,
  column: Int,
  row: Int,
  span: Span,
  is_ink: Bool,
) {
  require every line in 0..16 {
    is_all(outline, grid, column, height_of(grid, row, line), span, is_ink)
  }

  claim gray(outline, grid, column, row) == if is_ink { 255 } else { 0 }

  prove every line in 0..16 {
    ink_before(outline, grid, column, height_of(grid, row, line), reach) == 256 * Int(is_ink)
  } by {
    line_is_solid(outline, grid, column, height_of(grid, row, line), span, is_ink)
  }

  prove every lines in 0..=16 {
    coverage(outline, grid, column, row, lines) == 256 * Int(is_ink) * lines
  }
}

// At some height, a span of the design reaches right across a column, and is all ink or all paper.
pub spec fn is_all(
  outline: Outline,
  grid: Grid,
  column: Int,
  height: Int,
  span: Span,
  is_ink: Bool,
) -> Bool {
  grid.x_at(height).position(span.low) <= 256 * column
    and grid.x_at(height).position(span.high) >= 256 * (column + 1)
    and span.low <= span.high
    and every at in Int(span.low)..span.high { is_inked(outline, grid, at, height) == is_ink }
}

proof fn line_is_solid(
  outline: Outline,
  grid: Grid,
  column: Int,
  height: Int,
  span: Span,
  is_ink: Bool,
) {
  require is_all(outline, grid, column, height, span, is_ink)
  claim ink_before(outline, grid, column, height, reach) == 256 * Int(is_ink)

  across(outline, grid, height, span.low, span.high, is_ink)
  ends_with_column(outline, grid, column, height, span.high, reach)
}

proof fn ends_with_column(
  outline: Outline,
  grid: Grid,
  column: Int,
  height: Int,
  from: Int,
  to: Int,
) {
  require -reach <= from <= to and left_of(grid, column, from, height) == 256
  decreases to - from
  claim left_of(grid, column, to, height) == 256
  claim ink_before(outline, grid, column, height, to)
    == ink_before(outline, grid, column, height, from)

  if from < to {
    ends_with_column(outline, grid, column, height, from, to - 1)
    keeps_order(grid.x_at(height), within_reach(from), within_reach(to))
  }
}

// Works out how much of each pixel an outline covers. Each row of pixels is measured along 16
// lines, and each line's runs of ink to a 256th of a pixel.

import ./bounded { Bounded }
import ./edges { Tolerance }
import ./geometry { Axis, Span, em, reach }
import ./outline { Outline }
import ./row { Row, band_width, lines_per_row }
import ./runs { Runs }
import ./shading
import ./sweep { Sweep, follows_outline }
import ./warp { FontSize, Warp, keeps_lines_in_order, keeps_order, pixel }

pub const line_spacing = pixel / lines_per_row

pub type Pixels = Int where -(1 << 16) <= it <= 1 << 16

// The pixels that a bitmap holds, counted right from the pen and up from the baseline.
pub data Frame { left: Pixels = 0, right: Pixels = 0, bottom: Pixels = 0, top: Pixels = 0 }
  where left <= right and bottom <= top

pub fn Frame.width(self) -> Int { @right - @left }
pub fn Frame.height(self) -> Int { @top - @bottom }

// An accent that has its own warp across.
pub data Accent { heights: Span, x: Warp }

// Where the pixels lie on a glyph's design.
pub data Grid { x: Warp, y: Warp, accents: [Accent?; 2] = [none, none] }

// Returns the grid that only scales.
pub fn Grid.plain(size: FontSize) -> Grid { Grid { x: Warp.new(size), y: Warp.new(size) } }

// Returns a grid with these warps for the letter. `across` gives the warp for each accent's
// heights.
pub inline fn Grid.accented(
  x: Warp,
  y: Warp,
  accents: Bounded<Span, 2>,
  across: fn(Span) -> Warp,
) -> Grid {
  var grid = Grid { x, y }
  if accents.items().get(0) is some(heights) {
    grid.accents[0] = Accent { heights, x: across(heights) }
  }

  if accents.items().get(1) is some(heights) {
    grid.accents[1] = Accent { heights, x: across(heights) }
  }

  grid
}

// Returns the letter's warp on an axis.
pub fn Grid.on(self, axis: Axis) -> read Warp {
  if axis is :x { @x } else { @y }
}

// Returns the warp across the design at a height.
pub fn Grid.x_at(self, height: Int) -> read Warp {
  for each in @accents {
    if each is some(accent) and accent.heights.low <= height <= accent.heights.high {
      return accent.x
    }
  }

  @x
}

// Returns the frame that holds an outline.
pub fn Grid.frame(self, outline: Outline) -> Frame {
  claim every contour in outline.contours.items() { shading.is_framed(contour, self, result) }

  bounds = outline.bounds() else return Frame {}
  var left: Pixels = 1 << 16, right: Pixels = -(1 << 16)
  for index, contour in outline.contours.items() {
    invariant every done in outline.contours.items()[..index] {
      left * pixel <= @x_at(done.y.low).position(done.x.low)
        and right * pixel >= @x_at(done.y.low).position(done.x.high)
    }

    x = @x_at(contour.y.low)
    left = min(left, x.position(contour.x.low).floor_div(pixel))
    right = max(right, x.position(contour.x.high).ceil_div(pixel))
  }

  prove every contour in outline.contours.items() {
    @y.position(bounds.y.low) <= @y.position(contour.y.low)
      and @y.position(contour.y.high) <= @y.position(bounds.y.high)
  } by {
    keeps_order(@y, bounds.y.low, contour.y.low)
    keeps_order(@y, contour.y.high, bounds.y.high)
  }

  // A row is blank unless the design reaches one of its lines.
  bottom = (@y.position(bounds.y.low) + line_spacing / 2 - 1).floor_div(pixel)
  top = (@y.position(bounds.y.high) - line_spacing / 2).ceil_div(pixel)
  if left < right and bottom < top { Frame { left, right, bottom, top } } else { Frame {} }
}

// Sets every pixel of the frame, from 0 for paper to 255 for ink, with the top row first.
pub fn fill(outline: Outline, grid: Grid, frame: Frame, edit sweep: Sweep, edit pixels: [u8]) {
  require pixels.size == frame.width() * frame.height()
  proved require outline.is_closed()
  claim shading.is_drawn(pixels, outline, grid, frame)

  var left = frame.left
  while left < frame.right {
    // The bands so far are done, from top to bottom.
    invariant is_filled(pixels, outline, grid, frame, left, left, frame.bottom)

    band = Band { left, width: min(frame.right - left, band_width) }
    fill_band(outline, grid, frame, band, edit sweep, edit pixels)
    left += band.width
  }
}

data Band { left: Pixels, width: Int where 0 <= it <= band_width }

// All columns before `left` are done, and so are those before `right` in the rows below `top`.
spec fn is_filled(
  pixels: [u8],
  outline: Outline,
  grid: Grid,
  frame: Frame,
  left: Int,
  right: Int,
  top: Int,
) -> Bool {
  every y in frame.bottom..frame.top {
    every x in frame.left..frame.right {
      if x < left or (x < right and y < top) { shading.shows(pixels, outline, grid, frame, x, y) }
    }
  }
}

fn fill_band(
  outline: Outline,
  grid: Grid,
  frame: Frame,
  band: Band,
  edit sweep: Sweep,
  edit pixels: [u8],
) {
  spec right = band.left + band.width

  require pixels.size == frame.width() * frame.height()
  require frame.left <= band.left and band.left + band.width <= frame.right
  proved require outline.is_closed()
  proved require is_filled(pixels, outline, grid, frame, band.left, band.left, frame.bottom)
  claim is_filled(pixels, outline, grid, frame, right, right, frame.bottom)

  sweep.start(outline, :x, tolerance(grid.x.size))
  var row = Row.new()
  for y in frame.bottom..frame.top {
    invariant is_filled(pixels, outline, grid, frame, band.left, right, y)

    start = (frame.top - 1 - y) * frame.width() + band.left - frame.left
    measure(edit row, outline, grid, band, y, edit sweep)
    row.drain(edit pixels[start..start + band.width])
  }
}

spec fn is_ready(sweep: Sweep, outline: Outline, grid: Grid, y: Int, line: Int) -> Bool {
  sweep.is_ready(outline, shading.view_of(grid), shading.height_of(grid, y, line))
}

// Curves are followed to within a 32nd of a pixel.
pub fn tolerance(size: FontSize) -> Tolerance { em * 64 / size / 32 }

// Adds the ink along each of a row's lines.
inline fn measure(
  edit row: Row,
  outline: Outline,
  grid: Grid,
  band: Band,
  y: Pixels,
  edit sweep: Sweep,
) {
  require y < 1 << 16
  proved require outline.is_closed()
    and row.is_blank(band.width)
    and is_ready(sweep, outline, grid, y, 0)
  claim is_ready(sweep, outline, grid, y + 1, 0)
  claim every i in 0..band.width {
    row.coverage(i) == shading.coverage(outline, grid, band.left + i, y, 16)
  }

  for line in 0..lines_per_row {
    invariant is_ready(sweep, outline, grid, y, line)
    invariant every i in 0..band.width {
      row.coverage(i) == shading.coverage(outline, grid, band.left + i, y, line)
    }

    position = y * pixel + line * line_spacing + line_spacing / 2
    height = grid.y.coordinate(position)
    spec before = sweep
    sweep.advance(height)
    proof follows_outline(before, sweep, outline, shading.view_of(grid), height)
    proof keeps_lines_in_order(grid.y, position, min(position + line_spacing, 1 << 24))
    add_line(edit row, sweep.runs(), outline, grid, band, height)
  }
}

// Adds the ink along one line. The outline is only for the claims.
inline fn add_line(
  edit row: Row,
  runs: Runs,
  outline: Outline,
  grid: Grid,
  band: Band,
  height: Int,
) {
  proved require runs.is_sound()
  proved require every at: Int {
    runs.is_inked(at) == shading.is_inked(outline, grid, at, height)
  }

  claim every i in 0..band.width {
    row.coverage(i)
      == ((old row).coverage(i) + shading.ink_before(outline, grid, band.left + i, height, reach))
        % 65536
  }

  x = grid.x_at(height)
  var rest = runs
  spec var done: Int = -reach
  while rest.next() is some(run) {
    decreases rest.edges.size
    invariant every at: Int {
      rest.is_inked(at) == (at >= done and shading.is_inked(outline, grid, at, height))
    }

    invariant every i in 0..band.width {
      row.coverage(i)
        == ((old row).coverage(i) + shading.ink_before(outline, grid, band.left + i, height, done))
          % 65536
    }

    if run.width() == 0 { continue }
    proof shading.across(outline, grid, height, done, run.low, false)
    proof shading.across(outline, grid, height, run.low, run.high, true)
    spec done = run.high
    origin = band.left * pixel
    row.add(x.position(run.low) - origin, x.position(run.high) - origin, band.width)
  }

  proof shading.across(outline, grid, height, done, reach, false)
}

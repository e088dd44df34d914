// Works out how much of each pixel an outline covers. Each row of pixels is measured along 16
// lines, and each line's runs of ink to a 256th of a pixel.

import ./edges { Tolerance }
import ./geometry { Span, em }
import ./outline { Outline }
import ./sweep { Sweep }
import ./warp { FontSize, Warp, pixel }

const lines_per_row = 16
pub const line_spacing = pixel / lines_per_row
const full_coverage = pixel * lines_per_row

// A wider glyph is drawn in several bands, side by side.
const band_width = 2048

pub type Pixels = Int where -(1 << 16) <= it <= 1 << 16

// The pixels that a bitmap holds, counted right from the pen and up from the baseline.
pub data Frame { left: Pixels = 0, right: Pixels = 0, bottom: Pixels = 0, top: Pixels = 0 }
  where left <= right and bottom <= top

pub fn Frame.width(self) -> Int { @right - @left }
pub fn Frame.height(self) -> Int { @top - @bottom }

// An accent that has its own warp across.
pub data Accent { heights: Span, x: Warp }

// Where the pixels lie on a glyph's design.
pub data Grid { x: Warp, y: Warp, accents: [Accent?; 2] = [none, none] }

// Returns the grid that only scales.
pub fn Grid.plain(size: FontSize) -> Grid { Grid { x: Warp.new(size), y: Warp.new(size) } }

// Returns the warp across the design at a height.
pub fn Grid.x_at(self, height: Int) -> read Warp {
  for each in @accents {
    if each is some(accent) and accent.heights.low <= height <= accent.heights.high {
      return accent.x
    }
  }

  @x
}

// Returns the frame that holds an outline.
pub fn Grid.frame(self, outline: Outline) -> Frame {
  bounds = outline.bounds() else return Frame {}
  var left: Pixels = 1 << 16, right: Pixels = -(1 << 16)
  for contour in outline.contours.items() {
    x = @x_at(contour.y.low)
    left = min(left, x.position(contour.x.low).floor_div(pixel))
    right = max(right, x.position(contour.x.high).ceil_div(pixel))
  }

  // A row is blank unless the design reaches one of its lines.
  bottom = (@y.position(bounds.y.low) + line_spacing / 2 - 1).floor_div(pixel)
  top = (@y.position(bounds.y.high) - line_spacing / 2).ceil_div(pixel)
  if left < right and bottom < top { Frame { left, right, bottom, top } } else { Frame {} }
}

// Sets every pixel of the frame, from 0 for paper to 255 for ink, with the top row first.
pub fn fill(outline: Outline, grid: Grid, frame: Frame, edit sweep: Sweep, edit pixels: [u8]) {
  require pixels.size == frame.width() * frame.height()

  width = frame.width()
  var row = Row {}
  for start in 0..width by band_width {
    end = min(start + band_width, width)
    sweep.start(outline, :x, tolerance(grid.x.size))
    for y in frame.bottom..frame.top {
      for line in 0..lines_per_row {
        height = grid.y.coordinate(y * pixel + line * line_spacing + line_spacing / 2)
        origin = (frame.left + start) * pixel
        x = grid.x_at(height)
        sweep.each_run(height, run => {
          row.add(x.position(run.low) - origin, x.position(run.high) - origin, end - start)
        })
      }

      row_start = (frame.top - 1 - y) * width
      row.drain(edit pixels[row_start + start..row_start + end])
    }
  }
}

// Curves are followed to within a 32nd of a pixel.
pub fn tolerance(size: FontSize) -> Tolerance { em * 64 / size / 32 }

// The coverage of a row of pixels, kept as the change from each pixel to the next, so that a long
// run costs no more than a short one. A change may be negative, so these numbers wrap.
type Row { changes: [u16; band_width + 2] = [0; band_width + 2] }

// Adds the part of a run of ink that's in the first `width` pixels.
fn Row.add(edit self, from: Int, to: Int, width: Int) {
  require 0 <= width <= band_width

  @add_edge(from.clamp(0, width * pixel), 1)
  @add_edge(to.clamp(0, width * pixel), -1)
}

inline fn Row.add_edge(edit self, position: Int, direction: i8) {
  require 0 <= position <= band_width * pixel

  (column, fraction) = (position / pixel, position % pixel)
  @changes[column] +%= u16.wrap((pixel - fraction) * direction)
  @changes[column + 1] +%= u16.wrap(fraction * direction)
}

// Writes the row out, and leaves it blank.
fn Row.drain(edit self, edit pixels: [u8]) {
  require pixels.size <= band_width

  var coverage: u16 = 0
  for column, edit gray in pixels {
    coverage +%= @changes[column]
    gray = u8((min(Int(coverage), full_coverage) * 255 + full_coverage / 2) / full_coverage)
  }

  @changes[..pixels.size + 2].fill(0)
}

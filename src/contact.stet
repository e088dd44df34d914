// Draws the pixels where an accent is near its letter, to see whether their dark ones touch. Gaps
// along the axes can't show that, since two pixels may only share a corner.

import hint
import ./anatomy { Anatomy, Feature, Role }
import ./geometry { Bounds }
import ./outline { Outline }
import ./raster { Frame, Grid, line_spacing, tolerance }
import ./row { Row, lines_per_row }
import ./sweep { Sweep }
import ./warp { pixel }

const least_dark = 128

// No design is this wide at 96 pixels to the em.
const max_width = 800

// Returns true if a dark pixel of the accent shares a side or a corner with one of the letter's. So
// does an accent that's too wide to tell.
pub fn touches(
  outline: Outline,
  anatomy: Anatomy,
  accent: Feature,
  grid: Grid,
  edit sweep: Sweep,
) -> Bool {
  claim result == touches_afresh(outline, anatomy, accent, grid)

  sweep.wipe()
  look(outline, anatomy, accent, grid, edit sweep)
}

// The same with a sweep of its own, for claims.
pub fn touches_afresh(outline: Outline, anatomy: Anatomy, accent: Feature, grid: Grid) -> Bool {
  claim terminates
  claim never panics

  var sweep = Sweep.new()
  look(outline, anatomy, accent, grid, edit sweep)
}

// A dark pixel belongs to whichever has the most ink in it, which may be another accent.
type Owner = neither | letter | accent

fn look(
  outline: Outline,
  anatomy: Anatomy,
  accent: Feature,
  grid: Grid,
  edit sweep: Sweep,
) -> Bool {
  hint.no_inline()  // Its rows would otherwise stay on the stack while an accent is fitted.
  window = between(accent.bounds, anatomy.letter_box, grid) else return false
  if window.width() > max_width { return true }

  sweep.start(outline, :x, tolerance(grid.x.size))
  var below = [Owner.neither; max_width]
  for y in window.bottom..window.top {
    owners = row_of_owners(anatomy, accent.role, grid, window, y, edit sweep)
    for x in 0..window.width() {
      if are_rivals(owners[x], below[x]) { return true }
      if x == 0 { continue }
      if are_rivals(owners[x], owners[x - 1])
          or are_rivals(owners[x], below[x - 1])
          or are_rivals(owners[x - 1], below[x]) {
        return true
      }
    }

    below = owners
  }

  false
}

fn are_rivals(a: Owner, b: Owner) -> Bool { a != b and a is not :neither and b is not :neither }

// Returns the pixels that are in or next to both boxes, or none if a blank row or column parts
// them.
fn between(accent: Bounds, letter: Bounds, grid: Grid) -> Frame? {
  (accent_x, letter_x) = (grid.x_at(accent.y.low), grid.x_at(letter.y.low))
  left = max(accent_x.position(accent.x.low), letter_x.position(letter.x.low)).floor_div(pixel)
  right = min(accent_x.position(accent.x.high), letter_x.position(letter.x.high)).ceil_div(pixel)
  bottom = grid.y.position(max(accent.y.low, letter.y.low)).floor_div(pixel)
  top = grid.y.position(min(accent.y.high, letter.y.high)).ceil_div(pixel)
  if left > right or bottom > top { return none }
  Frame { left: left - 1, right: right + 1, bottom: bottom - 1, top: top + 1 }
}

// Measures a row along the lines that it's drawn with.
fn row_of_owners(
  anatomy: Anatomy,
  role: Role,
  grid: Grid,
  window: Frame,
  y: Int,
  edit sweep: Sweep,
) -> [Owner; max_width] {
  require window.width() <= max_width and window.bottom <= y < window.top

  var all = Row.new(), letter = Row.new(), accent = Row.new()
  (origin, width) = (window.left * pixel, window.width())
  for line in 0..lines_per_row {
    height = grid.y.coordinate(y * pixel + line * line_spacing + line_spacing / 2)
    x = grid.x_at(height)
    sweep.trace_runs(height, (run, edges) => {
      (from, to) = (x.position(run.low) - origin, x.position(run.high) - origin)
      all.add(from, to, width)
      if edges.first() is some(edge) {
        if anatomy.roles[edge.source] is :letter { letter.add(from, to, width) }
        if anatomy.roles[edge.source] == role { accent.add(from, to, width) }
      }
    })
  }

  var grays = [[u8(0); max_width]; 3], owners = [Owner.neither; max_width]
  all.drain(edit grays[0][..width])
  letter.drain(edit grays[1][..width])
  accent.drain(edit grays[2][..width])
  for x in 0..width { owners[x] = owner_of(grays[0][x], grays[1][x], grays[2][x]) }
  owners
}

fn owner_of(gray: u8, letter: u8, accent: u8) -> Owner {
  others = Int(gray) - letter - accent
  if gray < least_dark or others > max(letter, accent) { return :neither }
  if letter > accent { :letter } else { :accent }
}

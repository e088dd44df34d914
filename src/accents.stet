// Looks after accents that are wholly above or below their letter. The pins for a letter's stems
// stretch whatever is in the same columns, so an accent that they'd spoil gets a warp of its own.
// The letter's stays as it was, and the bare paper between them means that there's no seam.

import ./bands
import ./clearance
import ./fit { Subject, stays_visible }
import ./font { Style }
import ./gaps { stays_open }
import ./geometry { Span }
import ./outline { Outline }
import ./raster { Accent, Grid }
import ./survey { Survey }
import ./sweep { Sweep }
import ./twins
import ./warp { Warp, pixel }

// How far an accent that isn't snapped may move to keep clear of its letter, in quarters of a
// pixel.
const shifts: [i8; 9] = [0, -1, 1, -2, 2, -3, 3, -4, 4]

// How far it may move up or down, away from its letter, in pixels.
const max_lift = 2

// `grid` has been fitted to the whole glyph.
pub fn protect(outline: Outline, style: Style, edit grid: Grid, edit sweep: Sweep) {
  all = bands.accents(outline)
  if all.items().all(heights => suits(outline, heights, grid.x, grid, edit sweep)) { return }

  plain = Warp.new(grid.x.size)
  for heights in all.items() {
    if not twins.are_even(outline, heights, plain, grid.y, edit sweep)
        and unpinned(outline, heights, style, grid.y, edit sweep) is some(y) {
      grid.y = y
    }
  }

  for index, heights in all.items() {
    if not suits(outline, heights, grid.x, grid, edit sweep)
        and own_warp(outline, heights, style, grid, edit sweep) is some(x) {
      grid.accents[index] = Accent { heights, x }
    }
  }

  // An open gap wins over equal twins. But a piece can't be lost or merge with its letter, so the
  // glyph skips snapping across, and then up and down if that isn't enough.
  if are_safe(outline, all.items(), grid) { return }
  grid.x = plain
  grid.accents = [none, none]
  if not are_safe(outline, all.items(), grid) { grid.y = plain }
}

fn are_safe(outline: Outline, accents: [Span], grid: Grid) -> Bool {
  accents.all(heights => is_safe(outline, heights, grid.x_at(heights.low), grid))
}

// Returns true if the accent at `heights` may be drawn with `x` as its warp across.
fn is_safe(outline: Outline, heights: Span, x: Warp, grid: Grid) -> Bool {
  keeps_pieces(outline, heights, x) and clearance.is_kept(outline, heights, x, grid.x, grid.y)
}

fn suits(outline: Outline, heights: Span, x: Warp, grid: Grid, edit sweep: Sweep) -> Bool {
  is_safe(outline, heights, x, grid) and twins.are_even(outline, heights, x, grid.y, edit sweep)
}

fn keeps_pieces(outline: Outline, heights: Span, x: Warp) -> Bool {
  outline.contours.items()
    .all(contour => not heights.contains(contour.y) or stays_visible(contour.x.middle_half(), x))
}

// Twins at different heights can be lopsided by the pins on the y axis, so this takes an accent's
// pins away. Returns none if that would close a gap, or do any other harm.
fn unpinned(outline: Outline, heights: Span, style: Style, y: Warp, edit sweep: Sweep) -> Warp? {
  subject = Subject.of(try Survey.of(outline, :y, edit sweep), :y, style, y.size)
  letter = try bands.letter(outline)
  if evened(outline, heights, y) is some(warp) and fit.is_sound_within(subject, warp, letter) {
    return warp
  }

  // Whole pixels from where it was designed, an accent has the gaps that it has without snapping.
  // The letter's side is pinned first, so that it doesn't follow.
  (side, away) = if heights.low > letter.high { (letter.high, pixel) } else { (letter.low, -pixel) }
  held = try y.evened(Span { low: side, high: side })
  for lift in 0..=max_lift {
    if held.released(heights, lift * away) is some(warp)
        and fit.is_sound_within(subject, warp, letter) {
      return warp
    }
  }

  none
}

// Stretches each band of an accent evenly.
fn evened(outline: Outline, heights: Span, y: Warp) -> Warp? {
  var warp = y
  all = bands.of(outline)
  for band in all.items() {
    if heights.contains(band) { warp = try warp.evened(band) }
  }

  warp
}

// Snaps an accent by itself, or else keeps its designed widths. Returns none if either would crowd
// its letter.
fn own_warp(outline: Outline, heights: Span, style: Style, grid: Grid, edit sweep: Sweep) -> Warp? {
  subject = Subject.of(try Survey.of(outline, :x, edit sweep, heights), :x, style, grid.x.size)
  if fit.fit(subject) is some(snapped) and suits(outline, heights, snapped, grid, edit sweep) {
    return snapped
  }

  for quarters in shifts {
    shifted = Warp.shifted(grid.x.size, Int(quarters) * pixel / 4)
    if subject.survey.gaps.items().all(gap => stays_open(gap, shifted))
        and is_safe(outline, heights, shifted, grid) {
      return shifted
    }
  }

  none
}

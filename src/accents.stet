// Looks after accents that are wholly above or below their letter. The pins for a letter's stems
// stretch whatever is in the same columns, so an accent that they'd spoil gets a warp of its own.
// The letter's stays as it was, and the bare paper between them means that there's no seam.

import ./bands
import ./bounded { Bounded }
import ./fit { Subject, stays_visible }
import ./font { Style }
import ./gaps { lightest, stays_open }
import ./geometry { Bounds, Span }
import ./outline { Outline, max_contours }
import ./raster { Accent, Grid }
import ./survey { Survey }
import ./sweep { Sweep }
import ./twins
import ./warp { Warp, pixel }

// How far an accent that isn't snapped may move to keep clear of its letter, in quarters of a
// pixel.
const shifts: [i8; 9] = [0, -1, 1, -2, 2, -3, 3, -4, 4]

// How far it may move up or down, away from its letter, in pixels.
const max_lift = 2

// `grid` has been fitted to the whole glyph.
pub fn protect(outline: Outline, style: Style, edit grid: Grid, edit sweep: Sweep) {
  all = bands.accents(outline)
  for index, heights in all.items() {
    if is_intact(outline, heights, grid.x, grid.y, edit sweep) { continue }
    if not twins.are_even(outline, heights, Warp.new(grid.x.size), grid.y, edit sweep)
        and unpinned(outline, heights, style, grid.y, edit sweep) is some(y) {
      grid.y = y
    }

    if own_warp(outline, heights, style, grid, edit sweep) is some(x) {
      grid.accents[index] = Accent { heights, x }
    } else if not keeps_pieces(outline, heights, grid.x) {
      // An open gap wins over equal twins. But a piece can't be lost, so the glyph skips snapping.
      grid.x = Warp.new(grid.x.size)
      grid.accents = [none, none]
      return
    }
  }
}

// Twins at different heights can be lopsided by the pins on the y axis, so this takes an accent's
// pins away. Returns none if that would close a gap, or do any other harm.
fn unpinned(outline: Outline, heights: Span, style: Style, y: Warp, edit sweep: Sweep) -> Warp? {
  subject = Subject.of(try Survey.of(outline, :y, edit sweep), :y, style, y.size)
  letter = try bands.letter(outline)
  if evened(outline, heights, y) is some(warp) and fit.is_sound_within(subject, warp, letter) {
    return warp
  }

  // Whole pixels from where it was designed, an accent has the gaps that it has without snapping.
  // The letter's side is pinned first, so that it doesn't follow.
  (side, away) = if heights.low > letter.high { (letter.high, pixel) } else { (letter.low, -pixel) }
  held = try y.evened(Span { low: side, high: side })
  for lift in 0..=max_lift {
    if held.released(heights, lift * away) is some(warp)
        and fit.is_sound_within(subject, warp, letter) {
      return warp
    }
  }

  none
}

// Stretches each band of an accent evenly.
fn evened(outline: Outline, heights: Span, y: Warp) -> Warp? {
  var warp = y
  all = bands.of(outline)
  for band in all.items() {
    if heights.contains(band) { warp = try warp.evened(band) }
  }

  warp
}

// Snaps an accent by itself, or else keeps its designed widths. Returns none if either would crowd
// its letter.
fn own_warp(outline: Outline, heights: Span, style: Style, grid: Grid, edit sweep: Sweep) -> Warp? {
  plain = Warp.new(grid.x.size)
  designed = clearances(outline, heights, plain, plain, plain)
  var needed = clearances(outline, heights, grid.x, grid.x, grid.y)
  for index, edit light in needed { light = min(light, designed[index] - designed[index] / 8) }

  subject = Subject.of(try Survey.of(outline, :x, edit sweep, heights), :x, style, grid.x.size)
  if fit.fit(subject) is some(snapped)
      and is_intact(outline, heights, snapped, grid.y, edit sweep)
      and meets(clearances(outline, heights, snapped, grid.x, grid.y), needed) {
    return snapped
  }

  for quarters in shifts {
    shifted = Warp.shifted(grid.x.size, Int(quarters) * pixel / 4)
    if subject.survey.gaps.items().all(gap => stays_open(gap, shifted))
        and meets(clearances(outline, heights, shifted, grid.x, grid.y), needed) {
      return shifted
    }
  }

  none
}

fn is_intact(outline: Outline, heights: Span, x: Warp, y: Warp, edit sweep: Sweep) -> Bool {
  keeps_pieces(outline, heights, x) and twins.are_even(outline, heights, x, y, edit sweep)
}

fn keeps_pieces(outline: Outline, heights: Span, x: Warp) -> Bool {
  outline.contours.items()
    .all(contour => not heights.contains(contour.y) or stays_visible(contour.x.middle_half(), x))
}

// For each contour of an accent, how light the space is between it and the rest of its glyph, where
// they're closest. That may be sideways, as between the dots and the stem of an ï.
type Clearances = [u16; max_contours]

fn meets(actual: Clearances, needed: Clearances) -> Bool {
  for index, light in actual {
    if light < needed[index] { return false }
  }

  true
}

fn clearances(
  outline: Outline,
  heights: Span,
  accent_x: Warp,
  letter_x: Warp,
  y: Warp,
) -> Clearances {
  var pieces = Bounded<Area, max_contours>.new(Area {})
  for contour in outline.contours.items() {
    if heights.contains(contour.y) { pieces.add(Area.of(contour, accent_x, y)) }
  }

  var least = [u16(pixel); max_contours]
  for each in outline.curves.items() {
    bounds = each.curve.bounds()
    if heights.contains(bounds.y) { continue }
    area = Area.of(bounds, letter_x, y)
    for index, piece in pieces.items() {
      least[index] = u16(min(Int(least[index]), piece.light_between(area)))
    }
  }

  least
}

// A box on the grid.
data Area { left: Side = 0, right: Side = 0, bottom: Side = 0, top: Side = 0 }
type Side = i32 where -(1 << 23) <= it <= 1 << 23

fn Area.of(bounds: Bounds, x: Warp, y: Warp) -> Area {
  Area {
    left: Side(x.position(bounds.x.low)),
    right: Side(x.position(bounds.x.high)),
    bottom: Side(y.position(bounds.y.low)),
    top: Side(y.position(bounds.y.high)),
  }
}

fn Area.light_between(self, other: Area) -> Int {
  max(
    lightest(min(@right, other.right), max(@left, other.left)),
    lightest(min(@top, other.top), max(@bottom, other.bottom)),
  )
}

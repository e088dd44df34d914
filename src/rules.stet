// What snapping promises, in terms that only claims use. The code has its own versions of these
// checks. Don't merge the two, or loosening a check would loosen its promise too. The steps
// that only the prover needs are in lemmas.stet.

import ./anatomy { Anatomy, Feature }
import ./bands
import ./contact
import ./font { Style }
import ./geometry { Axis, Bounds, Coordinate, Span, em, everywhere, font_unit, reach }
import ./outline { Outline, PartCurve }
import ./raster { Grid }
import ./stems { Judgment }
import ./subject { Subject }
import ./survey { End, Survey }
import ./twins { Piece }
import ./warp { FontSize, Warp, pixel, scaled }

// ---- One axis ----

pub spec fn is_plain(warp: Warp, size: FontSize) -> Bool { identical(warp, Warp.new(size)) }

// A warp keeps all that's found on an axis of the whole glyph.
pub spec fn honors(outline: Outline, style: Style, axis: Axis, warp: Warp, size: FontSize) -> Bool {
  honors_ink_within(outline, style, axis, warp, size, everywhere)
}

// The same, as if the glyph had no ink outside some heights.
pub spec fn honors_ink_within(
  outline: Outline,
  style: Style,
  axis: Axis,
  warp: Warp,
  size: FontSize,
  heights: Span,
) -> Bool {
  keeps_findings(outline, style, axis, warp, size, surveyed: heights, matched: everywhere)
}

// A warp up and down keeps all that's found in the whole glyph, except that only the stems within
// some heights have to match.
pub spec fn honors_stems_within(
  outline: Outline,
  style: Style,
  y: Warp,
  size: FontSize,
  heights: Span,
) -> Bool {
  keeps_findings(outline, style, :y, y, size, surveyed: everywhere, matched: heights)
}

// `surveyed` is always heights, and `matched` is a stretch of `axis`.
spec fn keeps_findings(
  outline: Outline,
  style: Style,
  axis: Axis,
  warp: Warp,
  size: FontSize,
  surveyed: Span,
  matched: Span,
) -> Bool {
  opaque

  Survey.afresh(outline, axis, surveyed) is some(survey)
    and warp.size == size
    and keeps_gaps(survey, warp, size)
    and keeps_ink(survey, warp, size)
    and keeps_bends(survey, warp, size)
    and keeps_peaks(survey, warp, size)
    and Subject.afresh(outline, axis, style, size, surveyed) is some(subject)
    and stems_match(subject.judgment, warp, matched)
}

// Matching stems are equally thick, if both are within `matched`.
pub spec fn stems_match(judgment: Judgment, warp: Warp, matched: Span) -> Bool {
  every a in judgment.stems.items() {
    every b in judgment.stems.items() {
      if a.family == b.family and matched.contains(a.span) and matched.contains(b.span) {
        warp.width(a.span) == warp.width(b.span)
      }
    }
  }
}

pub spec fn keeps_gaps(survey: Survey, warp: Warp, size: FontSize) -> Bool {
  every gap in survey.gaps.items() { is_open(gap, warp, size) }
}

// A gap keeps 7/8 of what it has without snapping: of its width, counting no more than a pixel, and
// of its light.
pub spec fn is_open(gap: Span, warp: Warp, size: FontSize) -> Bool {
  (low, high) = (warp.position(gap.low), warp.position(gap.high))
  (plain_low, plain_high) = (scaled(gap.low, size), scaled(gap.high, size))
  8 * (high - low) >= 7 * min(plain_high - plain_low, pixel)
    and 8 * light(low, high) >= 7 * light(plain_low, plain_high)
}

// What a reader needs of a gap that snapping has moved: it isn't shut, and if it had a clear pixel,
// it still has one that's at least 7/8 clear.
pub spec fn is_unharmed(plain_low: Int, plain_high: Int, low: Int, high: Int) -> Bool {
  had_clear_pixel = plain_low.round_up(pixel) + pixel <= plain_high
  (plain_low >= plain_high or low < high) and (not had_clear_pixel or light(low, high) >= 224)
}

// The most that any one pixel has of a gap, which is how light the gap looks.
pub spec fn light(low: Int, high: Int) -> Int {
  claim every column: Int { share(low, high, column) <= result }
  claim 0 <= result <= pixel

  max(share(low, high, low.floor_div(pixel)), share(low, high, low.floor_div(pixel) + 1))
}

// How much of a pixel lies between two positions.
pub spec fn share(low: Int, high: Int, column: Int) -> Int {
  max(min(high, (column + 1) * pixel) - max(low, column * pixel), 0)
}

// No stroke or contour fades away.
pub spec fn keeps_ink(survey: Survey, warp: Warp, size: FontSize) -> Bool {
  (every stroke in survey.strokes.items() { keeps_share(stroke.span, 2, warp, size) })
    and (every run in survey.slants { keeps_share(run, 2, warp, size) })
    and (every extent in survey.extents.items() { keeps_share(extent, 2, warp, size) })
    and (every middle in survey.middles.items() { keeps_share(middle, 4, warp, size) })
}

// Each contour keeps half of its height, and its middle half keeps a quarter.
pub spec fn keeps_heights(outline: Outline, y: Warp, size: FontSize) -> Bool {
  opaque

  every contour in outline.contours.items() {
    keeps_share(contour.y, 2, y, size) and keeps_share(contour.y.middle_half(), 4, y, size)
  }
}

// An accent that bends or slants keeps half of each hollow, counting up to a pixel, and two thirds
// of its height, counting up to two.
pub spec fn keeps_bends(survey: Survey, warp: Warp, size: FontSize) -> Bool {
  (every hollow in survey.bends.hollows.items() { keeps_share(hollow, 2, warp, size) })
    and every heights in survey.bends.heights.items() {
      3 * warp.width(heights) >= 2 * min(scaled(heights.width(), size), 2 * pixel)
    }
}

// Some ink keeps 1/`parts` of its designed width, counting no more than a pixel.
pub spec fn keeps_share(ink: Span, parts: Int, warp: Warp, size: FontSize) -> Bool {
  parts * warp.width(ink) >= min(scaled(ink.width(), size), pixel)
}

pub spec fn keeps_peaks(survey: Survey, warp: Warp, size: FontSize) -> Bool {
  every peak in survey.peaks.items() { is_smooth(peak, warp, size) }
}

// The tip of a peak is its last 200th of an em, or its last quarter of a pixel if that's less. It
// takes up at most 5/8 of a row.
pub spec fn is_smooth(peak: End, warp: Warp, size: FontSize) -> Bool {
  depth = min(em / 200, 16 * em / size)
  tip = if peak.is_high {
    Span { low: Coordinate(max(peak.at - depth, -reach)), high: peak.at }
  } else {
    Span { low: peak.at, high: Coordinate(min(peak.at + depth, reach)) }
  }

  warp.width(tip) <= 160
}

// ---- Accents above and below a letter ----

// What a grid owes to the accents that are above and below a letter.
pub spec fn keeps_accents(outline: Outline, style: Style, grid: Grid) -> Bool {
  opaque

  fits_only_accents(outline, style, grid, grid.x.size)
    and splits_no_contour(outline, grid)
    and are_whole_and_clear(outline, grid, grid.y.size)
    and serves_all_twins(outline, grid, grid.y.size)
}

// Only an accent has a warp of its own, and each accent's keeps its gaps and stems.
pub spec fn fits_only_accents(outline: Outline, style: Style, grid: Grid, size: FontSize) -> Bool {
  all = bands.accents(outline).items()
  (every index, each in grid.accents {
    if each is some(own) { all.get(index) == own.heights }
  })
    and every heights in all {
      is_fitted(outline, style, heights, grid.x_at(heights.low), size)
    }
}

// An accent is drawn as it was designed, or is snapped along with the whole glyph, or by itself.
pub spec fn is_fitted(
  outline: Outline,
  style: Style,
  heights: Span,
  x: Warp,
  size: FontSize,
) -> Bool {
  opaque

  x.size == size
    and (is_plain(x, size)
      or honors(outline, style, :x, x, size)
      or is_fitted_apart(outline, style, heights, x, size))
}

// An accent's own warp is snapped by the same rules as a letter's, or else keeps its designed
// widths and its gaps.
pub spec fn is_fitted_apart(
  outline: Outline,
  style: Style,
  heights: Span,
  x: Warp,
  size: FontSize,
) -> Bool {
  opaque

  honors_ink_within(outline, style, :x, x, size, heights)
    or (is_rigid(x, size)
      and Survey.afresh(outline, :x, heights) is some(survey)
      and keeps_gaps(survey, x, size))
}

// The glyph keeps its designed shape on an axis, apart from moving by up to a pixel.
pub spec fn is_rigid(warp: Warp, size: FontSize) -> Bool {
  -pixel <= warp.position(0) <= pixel
    and every at: Coordinate { warp.position(at) == warp.position(0) + scaled(at, size) }
}

// A contour has one warp across at all of its heights, so parts that touch have the same one.
pub spec fn splits_no_contour(outline: Outline, grid: Grid) -> Bool {
  every contour in outline.contours.items() {
    every height in Int(contour.y.low)..=contour.y.high {
      identical(grid.x_at(height), grid.x_at(contour.y.low))
    }
  }
}

// No accent loses a piece, or merges with its letter.
pub spec fn are_whole_and_clear(outline: Outline, grid: Grid, size: FontSize) -> Bool {
  every heights in bands.accents(outline).items() {
    is_whole_and_clear(outline, heights, grid.x_at(heights.low), grid.x, grid.y, size)
  }
}

// With `x` as its warp across, an accent loses no piece and stays clear of its letter.
pub spec fn is_whole_and_clear(
  outline: Outline,
  heights: Span,
  x: Warp,
  letter_x: Warp,
  y: Warp,
  size: FontSize,
) -> Bool {
  keeps_pieces(outline, heights, x, size) and stays_clear(outline, heights, x, letter_x, y, size)
}

// The middle half of each contour in the accent at `heights` keeps half of its width.
pub spec fn keeps_pieces(outline: Outline, heights: Span, x: Warp, size: FontSize) -> Bool {
  every contour in outline.contours.items() {
    if heights.contains(contour.y) { keeps_share(contour.x.middle_half(), 2, x, size) }
  }
}

// Each contour of the accent at `heights` keeps 7/8 of the clearance that it has without snapping.
pub spec fn stays_clear(
  outline: Outline,
  heights: Span,
  accent_x: Warp,
  letter_x: Warp,
  y: Warp,
  size: FontSize,
) -> Bool {
  opaque

  (curves, plain) = (outline.curves.items(), Warp.new(size))
  every piece in outline.contours.items() {
    if heights.contains(piece.y) {
      8 * clearance(piece, heights, curves, accent_x, letter_x, y)
        >= 7 * clearance(piece, heights, curves, plain, plain, plain)
    }
  }
}

// The least light between a piece of the accent at `heights` and any curve that's outside it. Two
// boxes are as far apart as they are on the axis that separates them best.
pub spec fn clearance(
  piece: Bounds,
  heights: Span,
  curves: [PartCurve],
  accent_x: Warp,
  letter_x: Warp,
  y: Warp,
) -> Int {
  claim 0 <= result <= pixel

  last = curves.last() else return pixel
  others = clearance(piece, heights, curves[..curves.size - 1], accent_x, letter_x, y)
  box = last.curve.bounds()
  if heights.contains(box.y) { return others }
  min(
    others,
    max(light_along(piece.x, accent_x, box.x, letter_x), light_along(piece.y, y, box.y, y)),
  )
}

// The light between two stretches of an axis, each with its own warp.
pub spec fn light_along(a: Span, a_warp: Warp, b: Span, b_warp: Warp) -> Int {
  light(
    min(a_warp.position(a.high), b_warp.position(b.high)),
    max(a_warp.position(a.low), b_warp.position(b.low)),
  )
}

// ---- Twins ----

pub spec fn are_whole_clear_and_even(outline: Outline, grid: Grid, size: FontSize) -> Bool {
  every heights in bands.accents(outline).items() {
    is_whole_clear_and_even(outline, heights, grid.x_at(heights.low), grid.x, grid.y, size)
  }
}

// Its twins are alike too, so it has no need of another warp across than `x`.
pub spec fn is_whole_clear_and_even(
  outline: Outline,
  heights: Span,
  x: Warp,
  letter_x: Warp,
  y: Warp,
  size: FontSize,
) -> Bool {
  is_whole_and_clear(outline, heights, x, letter_x, y, size) and twins_match(outline, heights, x, y)
}

pub spec fn serves_all_twins(outline: Outline, grid: Grid, size: FontSize) -> Bool {
  every heights in bands.accents(outline).items() {
    serves_twins(outline, heights, grid.x_at(heights.low), grid.x, grid.y, size)
  }
}

// Twins are alike, or have their designed widths, unless an open gap wins over them.
pub spec fn serves_twins(
  outline: Outline,
  heights: Span,
  x: Warp,
  letter_x: Warp,
  y: Warp,
  size: FontSize,
) -> Bool {
  twins_match(outline, heights, x, y)
    or is_rigid(x, size)
    or is_hemmed_in(outline, heights, letter_x, y, size)
}

// No twin in the accent at `heights` falls a sixteenth behind another, as `twins` weighs them.
pub spec fn twins_match(outline: Outline, heights: Span, x: Warp, y: Warp) -> Bool {
  opaque

  if outline.contours.items().count(contour => heights.contains(contour.y)) < 2 { return true }
  pieces = twins.weigh_afresh(outline, heights, x, y) else return false
  every a in pieces {
    every b in pieces {
      if are_twins(a, b) { 16 * a.snapped * b.designed >= 15 * b.snapped * a.designed }
    }
  }
}

spec fn are_twins(a: Piece, b: Piece) -> Bool {
  a.designed > 0
    and a.heights.overlaps(b.heights)
    and 7 * a.heights.width() <= 8 * b.heights.width() <= 9 * a.heights.width()
    and 7 * a.designed <= 8 * b.designed <= 9 * a.designed
}

// An accent can't keep its designed widths, since each move of up to a pixel, in quarters, would
// close a gap or crowd its letter. Or else it's too intricate to tell.
pub spec fn is_hemmed_in(
  outline: Outline,
  heights: Span,
  letter_x: Warp,
  y: Warp,
  size: FontSize,
) -> Bool {
  opaque

  survey = Survey.afresh(outline, :x, heights) else return true
  every quarters in -4..=4 {
    is_blocked(outline, heights, survey, quarters, letter_x, y, size)
  }
}

pub spec fn is_blocked(
  outline: Outline,
  heights: Span,
  survey: Survey,
  quarters: Int,
  letter_x: Warp,
  y: Warp,
  size: FontSize,
) -> Bool {
  opaque

  require -4 <= quarters <= 4

  shifted = Warp.shifted(size, quarters * pixel / 4)
  not (keeps_gaps(survey, shifted, size)
    and is_whole_and_clear(outline, heights, shifted, letter_x, y, size))
}

// Some twins were lopsided by `fitted` on the y axis. `y` keeps all that it did, except that only
// the letter's stems have to match.
pub spec fn is_unpinned(
  outline: Outline,
  style: Style,
  accents: [Span],
  fitted: Warp,
  y: Warp,
  size: FontSize,
) -> Bool {
  (any heights in accents { not twins_match(outline, heights, Warp.new(size), fitted) })
    and honors_stems_within(outline, style, y, size, bands.letter_heights(outline))
}

// ---- Accents on any side ----

// From 8 to 96 pixels, no accent is joined to its letter, even at a corner.
pub spec fn keeps_apart(outline: Outline, grid: Grid, size: FontSize) -> Bool {
  anatomy = Anatomy.afresh(outline)
  if 8 * 64 <= size <= 96 * 64 {
    every accent in anatomy.accents.items() { not joins(outline, anatomy, accent, grid, size) }
  }
}

// An accent's dark pixels touch its letter's on this grid, though they don't without snapping.
pub spec fn joins(
  outline: Outline,
  anatomy: Anatomy,
  accent: Feature,
  grid: Grid,
  size: FontSize,
) -> Bool {
  contact.touches_afresh(outline, anatomy, accent, grid)
    and not contact.touches_afresh(outline, anatomy, accent, Grid.plain(size))
}

pub spec fn has_accent_beside(outline: Outline) -> Bool {
  any accent in Anatomy.afresh(outline).accents.items() { accent.role is not :above | :below }
}

// ---- The line ----

// The bitmap only passes its line's ascent or descent if it does without snapping.
pub spec fn keeps_in_line(outline: Outline, style: Style, grid: Grid, size: FontSize) -> Bool {
  opaque

  (frame, plain) = (grid.frame(outline), Grid.plain(size).frame(outline))
  (top, bottom) = (rows_of(style.ascent, size), -rows_of(style.descent, size))
  (plain.top > top or frame.top <= top) and (plain.bottom < bottom or frame.bottom >= bottom)
}

pub spec fn rows_of(units: u16, size: FontSize) -> Int {
  scaled(Int(units) * font_unit, size).ceil_div(pixel)
}

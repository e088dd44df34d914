// Finds the strokes and the gaps that snapping has to look after on one axis, by probing a glyph
// with evenly spaced lines. It only sees ink, so it doesn't matter how the glyph was put together,
// and the size plays no part.

import ./bands
import ./bends { Bends }
import ./bounded { Bounded }
import ./gaps { Gaps }
import ./geometry { Axis, Bounds, Coordinate, Span, everywhere, nowhere }
import ./outline { Outline, max_contours }
import ./peaks { Peaks }
import ./probes { Probes, curve_tolerance, probe_spacing }
import ./slants { Slants, no_slants }
import ./strokes { Met, Stroke, Strokes, find_dots, follow, max_stroke_width, same_place }
import ./sweep { Sweep }

// A glyph with more is too intricate to snap.
pub const max_ends = 32

// A square end that isn't a stroke's side, such as the top of an l.
pub data End { at: Coordinate = 0, is_high: Bool = false }

// Returns how much further out this is than another, which faces the same way.
pub fn End.rise_from(self, other: End) -> Int {
  if @is_high { Int(@at) - other.at } else { Int(other.at) - @at }
}

pub data Survey {
  strokes: Strokes = Bounded.new(Stroke {}),
  ends: Bounded<End, max_ends> = Bounded.new(End {}),
  gaps: Gaps = Bounded.new(Span {}),
  slants: Slants = no_slants,
  // Only the y axis has any of these three.
  bends: Bends = Bends {},
  peaks: Peaks = Bounded.new(End {}),
  // The tallest band's heights, unless it's only a part of its letter. It is if it's off the
  // baseline and there are others, as in a Ξ.
  whole_letter: Span? = none,
  // How far each contour reaches.
  extents: Bounded<Span, max_contours> = Bounded.new(Span {}),
  // The middle half of each that has to share this axis's warp.
  middles: Bounded<Span, max_contours> = Bounded.new(Span {}),
}

// Says that a contour's ink is among what snapping has to keep. An accent's middle is left to
// `accents` on the x axis.
spec fn Survey.watches(self, contour: Bounds, axis: Axis) -> Bool {
  @extents.items().has(contour.on(axis))
    and (axis is :x or @middles.items().has(contour.y.middle_half()))
}

// Returns the letter's bottom or its top, whatever its shape.
pub fn Survey.letter_end(self, is_high: Bool) -> End? {
  letter = try @whole_letter
  End { at: if is_high { letter.high } else { letter.low }, is_high }
}

// Returns none if the glyph is blank, or too intricate to snap. Only the ink within `heights` is
// surveyed, whichever the axis.
pub fn Survey.of(
  outline: Outline,
  axis: Axis,
  edit sweep: Sweep,
  heights: Span = everywhere,
) -> Survey? {
  claim identical(result, Survey.afresh(outline, axis, heights))

  sweep.wipe()
  take_survey(outline, axis, edit sweep, heights)
}

// The same with a sweep of its own, for claims.
pub fn Survey.afresh(outline: Outline, axis: Axis, heights: Span = everywhere) -> Survey? {
  claim terminates
  claim never panics
  claim if heights == everywhere and result is some(survey) {
    every contour in outline.contours.items() { survey.watches(contour, axis) }
  }

  var sweep = Sweep.new()
  take_survey(outline, axis, edit sweep, heights)
}

fn take_survey(outline: Outline, axis: Axis, edit sweep: Sweep, heights: Span) -> Survey? {
  claim if heights == everywhere and result is some(survey) {
    every contour in outline.contours.items() { survey.watches(contour, axis) }
  }

  var survey = Survey {}
  bounds = try survey.add_contours(outline, axis, heights)
  if not survey.probe(outline, axis, heights, bounds, edit sweep) { return none }
  if not gaps.add_between_contours(edit survey.gaps, outline.contours.items(), axis, heights) {
    return none
  }

  match axis {
    :x => find_dots(outline, heights, edit survey.strokes, edit sweep)
    :y => {
      if not survey.add_hollows() { return none }
      for edit peak in survey.peaks.items() { peak = peaks.exact(peak, outline) }
      survey.whole_letter = whole_letter(outline)
    }
  }

  survey
}

// Adds the contours within `heights`, and returns the box around them, or none if there are none.
fn Survey.add_contours(edit self, outline: Outline, axis: Axis, heights: Span) -> Bounds? {
  require @extents.size == 0 and @middles.size == 0
  claim if heights == everywhere {
    every contour in outline.contours.items() { @watches(contour, axis) }
  }

  var bounds = Bounds { x: nowhere, y: nowhere }
  accents = bands.accents(outline)
  for index, contour in outline.contours.items() {
    invariant if heights == everywhere {
      every i in 0..index { @watches(outline.contours.items()[i], axis) }
    }

    if not heights.contains(contour.y) { continue }
    bounds = bounds.joined(contour)
    @extents.add(contour.on(axis))
    if axis is :x and accents.items().any(accent => accent.contains(contour.y)) { continue }
    @middles.add(contour.on(axis).middle_half())
  }

  if @extents.size == 0 { none } else { bounds }
}

// Crosses `bounds` with probes, and adds all that they meet. This and the methods below return
// false if there's no room.
fn Survey.probe(
  edit self,
  outline: Outline,
  axis: Axis,
  heights: Span,
  bounds: Bounds,
  edit sweep: Sweep,
) -> Bool {
  (along, across) = (bounds.on(axis), bounds.on(axis.other()))
  first = Int(across.low).floor_div(probe_spacing)
  last = Int(across.high).ceil_div(probe_spacing)
  all_bands = bands.of(outline)
  var probes = Probes {}, met_before = Met.new(Stroke {}), met = Met.new(Stroke {})
  sweep.start(outline, axis, curve_tolerance)

  // The last probe has no ink after it, so it meets no stroke, and they've all ended by then.
  for step in first..last + 1 {
    line = step * probe_spacing + probe_spacing / 2
    met.clear()
    has_room = probes.advance(axis, line, heights, edit sweep)
      and @add_gaps_and_slants(probes, along)
      and @add_square_sides(probes, edit met)
      and (axis is :x or @add_bends_and_peaks(probes, all_bands.items()))
      and follow(met_before.items(), edit met.items(), (step - 1) * probe_spacing, edit @strokes)
    if not has_room { return false }

    met_before.clear()
    for stroke in met.items() { met_before.add(stroke) }
  }

  true
}

fn Survey.add_gaps_and_slants(edit self, probes: Probes, along: Span) -> Bool {
  (before, here, after) = (probes.before.items(), probes.here.items(), probes.after.items())
  slants.add(edit @slants, along, before, here, after)
  gaps.add_between_runs(edit @gaps, before, here, after)
}

// A thin run with two square sides is part of a stroke. Any other square side may be an end.
fn Survey.add_square_sides(edit self, probes: Probes, edit met: Met) -> Bool {
  for run in probes.here.items() {
    (low, high) = (probes.square_side(run, false), probes.square_side(run, true))
    if low is some(low_side) and high is some(high_side) and run.width() <= max_stroke_width {
      tilt = i32(low_side.tilt) + high_side.tilt
      if not met.push(Stroke { span: run, tilt, is_curved: tilt > 0 }) { return false }
    } else {
      if low?.is_turning == true and not @add_end(run.low, false) { return false }
      if high?.is_turning == true and not @add_end(run.high, true) { return false }
    }
  }

  true
}

fn Survey.add_end(edit self, at: Coordinate, is_high: Bool) -> Bool {
  end = End { at, is_high }
  @ends.items().has(end) or @ends.push(end)
}

fn Survey.add_bends_and_peaks(edit self, probes: Probes, all_bands: [Span]) -> Bool {
  for run in probes.here.items() {
    if not (@bends.note_run(run, all_bands) and peaks.add(edit @peaks, run, probes)) {
      return false
    }
  }

  true
}

fn Survey.add_hollows(edit self) -> Bool {
  for stroke in @strokes.items() {
    if not @bends.note_side(stroke.span.low, false) { return false }
    if not @bends.note_side(stroke.span.high, true) { return false }
  }

  for end in @ends.items() {
    if not @bends.note_side(end.at, end.is_high) { return false }
  }

  true
}

fn whole_letter(outline: Outline) -> Span? {
  tallest = bands.letter_heights(outline)
  if tallest.low <= same_place or bands.accents(outline).size == 0 { tallest } else { none }
}

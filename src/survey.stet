// Finds the strokes and the gaps that snapping has to look after on one axis, by probing a glyph
// with evenly spaced lines. It only sees ink, so it doesn't matter how the glyph was put together,
// and the size plays no part.

import ./bands
import ./bends { Bends }
import ./bounded { Bounded }
import ./gaps { Gaps }
import ./geometry { Axis, Bounds, Coordinate, Span, em, everywhere, nowhere }
import ./order
import ./outline { Outline, max_contours }
import ./peaks { Peaks }
import ./slants { Slants, no_slants }
import ./sweep { Sweep }

pub const probe_spacing = em / 128
pub const curve_tolerance = em / 2048

// Anything thicker is a stroke's length, or a solid shape.
const max_stroke_width = em / 4

// A stroke's sides may drift this far as it curves or tapers.
pub const same_place = em / 100

// A glyph with more than these is too intricate to snap.
pub const max_runs = 32
pub const max_strokes = 32
pub const max_ends = 32

const max_dot_lines = 2 * max_strokes

// A stroke that crosses the axis squarely, such as the side of an o or the bar of an e.
pub data Stroke {
  span: Span = Span {},
  // How many probes met it.
  length: u16 = 1,
  // Where its middle is on the other axis. If it's interrupted, that's in its longer part.
  middle: i32 = 0,
  // How far its sides slope where `span` was measured, which is where they slope least.
  tilt: i32 = 0,
  // Whether they slope anywhere along it.
  is_curved: Bool = false,
  // Whether it's only a dot, or the head of a comma. These are only found on the x axis.
  is_dot: Bool = false,
}

// A short stroke is no longer than it's thick. It may be a dot, a serif or the peak of a bowl.
pub fn Stroke.is_short(self) -> Bool { Int(@length) * probe_spacing <= @span.width() }

// A curve's slope is measured unevenly, so a bit of its flank can be cut off from its peak.
pub fn Stroke.is_flank_of(self, peak: Stroke) -> Bool {
  @tilt >= probe_spacing / 8 and peak.tilt < @tilt and peak.stands_for(self)
}

// Returns true if what the next probe met is more of this stroke. If both are straight, even a
// small step between them begins another, such as a serif.
fn Stroke.leads_to(self, next: Stroke) -> Bool {
  if @tilt == 0 and next.tilt == 0 { @span == next.span } else { is_same_place(@span, next.span) }
}

// Returns true if two strokes have the same sides, as nearly as a curve's can be measured.
fn Stroke.is_in_line_with(self, other: Stroke) -> Bool {
  drift(@span, other.span) < curve_tolerance
}

fn Stroke.joined(self, later: Stroke) -> Stroke? {
  squarest = if later.tilt < @tilt { later } else { self }
  Stroke {
    ..squarest,
    length: try @length.checked_add(later.length),
    middle: if later.length > @length { later.middle } else { @middle },
    is_curved: @is_curved or later.is_curved,
  }
}

// A square end that isn't a stroke's side, such as the top of an l.
pub data End { at: Coordinate = 0, is_high: Bool = false }

// Returns how much further out this is than another, which faces the same way.
pub fn End.rise_from(self, other: End) -> Int {
  if @is_high { Int(@at) - other.at } else { Int(other.at) - @at }
}

pub data Survey {
  strokes: Bounded<Stroke, max_strokes> = Bounded.new(Stroke {}),
  ends: Bounded<End, max_ends> = Bounded.new(End {}),
  gaps: Gaps = Bounded.new(Span {}),
  slants: Slants = no_slants,
  // Only the y axis has any of these three.
  bends: Bends = Bends {},
  peaks: Peaks = Bounded.new(End {}),
  // The tallest band's heights, unless it's only a part of its letter. It is if it's off the
  // baseline and there are others, as in a Ξ.
  whole_letter: Span? = none,
  // How far each contour reaches.
  extents: Bounded<Span, max_contours> = Bounded.new(Span {}),
  // The middle half of each that has to share this axis's warp.
  middles: Bounded<Span, max_contours> = Bounded.new(Span {}),
}

// Says that a contour's ink is among what snapping has to keep. An accent's middle is left to
// `accents` on the x axis.
spec fn Survey.watches(self, contour: Bounds, axis: Axis) -> Bool {
  @extents.items().has(contour.on(axis))
    and (axis is :x or @middles.items().has(contour.y.middle_half()))
}

// Returns the letter's bottom or its top, whatever its shape.
pub fn Survey.letter_end(self, is_high: Bool) -> End? {
  letter = try @whole_letter
  End { at: if is_high { letter.high } else { letter.low }, is_high }
}

// The runs of ink along one line.
type Probe = Bounded<Span, max_runs>

// The strokes that one probe meets, each as far as it has been followed.
type Met = Bounded<Stroke, max_runs>

// Returns none if the glyph is blank, or too intricate to snap. Only the ink within `heights` is
// surveyed, whichever the axis.
pub fn Survey.of(
  outline: Outline,
  axis: Axis,
  edit sweep: Sweep,
  heights: Span = everywhere,
) -> Survey? {
  claim identical(result, Survey.afresh(outline, axis, heights))

  sweep.wipe()
  take_survey(outline, axis, edit sweep, heights)
}

// The same with a sweep of its own, for claims.
pub fn Survey.afresh(outline: Outline, axis: Axis, heights: Span = everywhere) -> Survey? {
  claim terminates
  claim never panics
  claim if heights == everywhere and result is some(survey) {
    every contour in outline.contours.items() { survey.watches(contour, axis) }
  }

  var sweep = Sweep.new()
  take_survey(outline, axis, edit sweep, heights)
}

fn take_survey(outline: Outline, axis: Axis, edit sweep: Sweep, heights: Span) -> Survey? {
  claim if heights == everywhere and result is some(survey) {
    every contour in outline.contours.items() { survey.watches(contour, axis) }
  }

  sweep.start(outline, axis, curve_tolerance)

  var survey = Survey {}, bounds = Bounds { x: nowhere, y: nowhere }
  accents = bands.accents(outline)
  for index, contour in outline.contours.items() {
    invariant if heights == everywhere {
      every i in 0..index { survey.watches(outline.contours.items()[i], axis) }
    }

    if not heights.contains(contour.y) { continue }
    bounds = bounds.joined(contour)
    survey.extents.add(contour.on(axis))
    if axis is :x and accents.items().any(accent => accent.contains(contour.y)) { continue }
    survey.middles.add(contour.on(axis).middle_half())
  }

  if survey.extents.size == 0 { return none }
  (along, across) = (bounds.on(axis), bounds.on(axis.other()))
  all_bands = bands.of(outline)
  var before = Probe.new(Span {}), probe = Probe.new(Span {}), after = Probe.new(Span {})
  var met_before = Met.new(Stroke {}), met = Met.new(Stroke {})
  for step in Int(across.low).floor_div(probe_spacing)
      ..Int(across.high).ceil_div(probe_spacing) + 1 {
    (before, probe) = (probe, after)
    after.clear()
    var has_room = true
    line = step * probe_spacing + probe_spacing / 2
    sweep.each_run(line, run => {
      height = if axis is :x { line } else { run.low + run.width() / 2 }
      if heights.low <= height <= heights.high and not after.push(run) { has_room = false }
    })

    if not has_room { return none }
    if not gaps.add_between_runs(edit survey.gaps, before.items(), probe.items(), after.items()) {
      return none
    }

    slants.add(edit survey.slants, along, before.items(), probe.items(), after.items())
    met.clear()
    for run in probe.items() {
      if not survey.note_ink(run, before.items(), after.items(), edit met) { return none }
      if axis is :x { continue }
      if not survey.bends.note_run(run, all_bands.items()) { return none }
      if not note_peaks(run, before.items(), after.items(), edit survey.peaks) { return none }
    }

    // The last probe has no ink after it, so it meets no stroke, and they've all been added by
    // then.
    for stroke in met_before.items() {
      if edit met.items().first_where(each => stroke.leads_to(each)) is some(next) {
        next = try stroke.joined(next)
      } else {
        middle = (step - 1) * probe_spacing - Int(stroke.length) * probe_spacing / 2
        if not survey.add_stroke(Stroke { ..stroke, middle: i32(middle) }) { return none }
      }
    }

    met_before.clear()
    for stroke in met.items() { met_before.add(stroke) }
  }

  if not gaps.add_between_contours(edit survey.gaps, outline.contours.items(), axis, heights) {
    return none
  }

  if not survey.add_hollows() { return none }
  if axis is :x { find_dots(outline, heights, edit survey.strokes, edit sweep) }
  if axis is :y {
    letter = bands.letter_heights(outline)
    if letter.low <= same_place or accents.size == 0 { survey.whole_letter = letter }
  }

  for edit peak in survey.peaks.items() { peak = peaks.exact(peak, outline) }
  survey
}

// A stroke is a dot if its ink ends, above or below, within this distance of its middle. A small
// bowl is square to the probes no longer than a dot is, but its ink goes on.
fn Stroke.dot_reach(self) -> Int { 3 * @span.width() / 4 }

fn find_dots(
  outline: Outline,
  heights: Span,
  edit strokes: Bounded<Stroke, max_strokes>,
  edit sweep: Sweep,
) {
  var lines = Bounded<Int, max_dot_lines>.new(0)
  for stroke in strokes.items() {
    lines.add(stroke.middle - stroke.dot_reach())
    lines.add(stroke.middle + stroke.dot_reach())
  }

  order.sort_by(edit lines.items(), line => line)
  sweep.start(outline, :x, curve_tolerance)
  for line in lines.items() {
    for edit stroke in strokes.items() {
      reach = stroke.dot_reach()
      if line != stroke.middle - reach and line != stroke.middle + reach { continue }
      var goes_on = false
      sweep.each_run(line, run => {
        if run.overlaps(stroke.span) { goes_on = true }
      })

      if not goes_on or not heights.low <= line <= heights.high { stroke.is_dot = true }
    }
  }
}

// Returns false if there's no room.
fn Survey.add_hollows(edit self) -> Bool {
  for stroke in @strokes.items() {
    if not @bends.note_side(stroke.span.low, false) { return false }
    if not @bends.note_side(stroke.span.high, true) { return false }
  }

  for end in @ends.items() {
    if not @bends.note_side(end.at, end.is_high) { return false }
  }

  true
}

// Returns false if there's no room for what it found.
fn Survey.note_ink(edit self, run: Span, before: [Span], after: [Span], edit met: Met) -> Bool {
  low = square_side(run, false, before, after)
  high = square_side(run, true, before, after)
  if low is some(low_side) and high is some(high_side) and run.width() <= max_stroke_width {
    tilt = i32(low_side.tilt) + high_side.tilt
    return met.push(Stroke { span: run, tilt, is_curved: tilt > 0 })
  }

  (low?.is_turning != true or @add_end(End { at: run.low, is_high: false }))
    and (high?.is_turning != true or @add_end(End { at: run.high, is_high: true }))
}

// Returns false if there's no room for what it found.
fn note_peaks(run: Span, before: [Span], after: [Span], edit found: Peaks) -> Bool {
  // A hairline is all tip, and has to be stretched to be seen.
  if run.width() <= same_place { return true }

  for (at, is_high) in [(run.low, false), (run.high, true)] {
    side = square_side(run, is_high, before, after) else continue
    if not side.is_turning or side.bend == 0 { continue }
    peak = End { at, is_high: side.bend < 0 }
    if not (found.items().has(peak) or found.push(peak)) { return false }
  }

  true
}

// A side is turning if it's flat, or at the peak of a curve. Its bend is negative if it falls away.
data Side { tilt: u16, is_turning: Bool, bend: i32 }

// Describes one side of a run, if it's square to the probes to within about 1 in 8.
fn square_side(run: Span, is_high: Bool, before: [Span], after: [Span]) -> Side? {
  back = try shift(run, is_high, before)
  ahead = try shift(run, is_high, after)
  tilt = (Int(ahead) - back).abs()
  if tilt > 2 * probe_spacing / 8 { return none }
  Side { tilt: u16(tilt), is_turning: Int(back) * ahead >= 0, bend: i32(back) + ahead }
}

// Returns how far a run's side has moved by a neighboring probe, or none if it has gone or veered
// off.
fn shift(run: Span, is_high: Bool, neighbor: [Span]) -> i16? {
  for other in neighbor {
    moved = if is_high { Int(other.high) - run.high } else { Int(other.low) - run.low }
    if moved.abs() <= probe_spacing / 3 { return i16(moved) }
  }

  none
}

// Strokes that are in line count as one, as a stem does above and below the bar of an H. But two
// serifs don't join across their stroke, or they could seem longer than it. Returns false if
// there's no room.
fn Survey.add_stroke(edit self, stroke: Stroke) -> Bool {
  for edit known in reverse @strokes.items() {
    if known.is_in_line_with(stroke) {
      known = known.joined(stroke) else return false
      return true
    }

    if known.length > stroke.length and known.span.overlaps(stroke.span) { break }
  }

  @strokes.push(stroke) or @crowd_out_serif(stroke)
}

// Makes room by dropping the shorter of two strokes in the same place, which may be the new one. So
// serifs never make a glyph too intricate to snap.
fn Survey.crowd_out_serif(edit self, stroke: Stroke) -> Bool {
  for index in 0..@strokes.size {
    known = @strokes.items()[index]
    if known.stands_for(stroke) { return true }

    // Each stands for itself.
    if stroke.stands_for(known) or @strokes.items().count(other => other.stands_for(known)) > 1 {
      @strokes.items()[index] = stroke
      return true
    }
  }

  false
}

fn Stroke.stands_for(self, other: Stroke) -> Bool {
  @length >= other.length and is_same_place(@span, other.span)
}

fn is_same_place(a: Span, b: Span) -> Bool { drift(a, b) <= same_place }

// Returns how far either side has moved from one span to another.
fn drift(a: Span, b: Span) -> Int {
  max((Int(a.low) - b.low).abs(), (Int(a.high) - b.high).abs())
}

fn Survey.add_end(edit self, end: End) -> Bool { @ends.items().has(end) or @ends.push(end) }

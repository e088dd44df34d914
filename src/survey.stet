// Finds the strokes and the gaps that snapping has to look after on one axis, by probing a glyph
// with evenly spaced lines. It only sees ink, so it doesn't matter how the glyph was put together,
// and the size plays no part.

import ./bounded { Bounded }
import ./gaps { Gaps }
import ./geometry { Axis, Coordinate, Span, em }
import ./outline { Outline, max_contours }
import ./sweep { Sweep }

const probe_spacing = em / 128
const curve_tolerance = em / 2048

// Anything thicker is a stroke's length, or a solid shape.
const max_stroke_width = em / 4

// Runs whose sides are this close are taken for one stroke.
const same_place = em / 100

// A glyph with more than these is too intricate to snap.
const max_runs = 32
pub const max_strokes = 32
pub const max_ends = 32

// A stroke that crosses the axis squarely, such as the side of an o or the bar of an e.
pub data Stroke {
  span: Span = Span {},
  // How many probes met it.
  length: u16 = 1,
  // How far its sides slope where `span` was measured, which is where they slope least.
  tilt: Int = 0,
}

// A square end that isn't a stroke's side, such as the top of an l.
pub data End { at: Coordinate = 0, is_high: Bool = false }

pub data Survey {
  strokes: Bounded<Stroke, max_strokes> = Bounded.new(Stroke {}),
  ends: Bounded<End, max_ends> = Bounded.new(End {}),
  gaps: Gaps = Bounded.new(Span {}),
  // How far each contour reaches.
  extents: Bounded<Span, max_contours> = Bounded.new(Span {}),
}

// The runs of ink along one line.
type Probe = Bounded<Span, max_runs>

// Returns none if the glyph is blank, or too intricate to snap.
pub fn Survey.of(outline: Outline, axis: Axis, edit sweep: Sweep) -> Survey? {
  across = (try outline.bounds()).on(axis.other())
  sweep.start(outline, axis, curve_tolerance)

  var survey = Survey {}
  for contour in outline.contours.items() { survey.extents.add(contour.on(axis)) }

  var before = Probe.new(Span {}), probe = Probe.new(Span {}), after = Probe.new(Span {})
  for step in Int(across.low).floor_div(probe_spacing)
      ..Int(across.high).ceil_div(probe_spacing) + 1 {
    (before, probe) = (probe, after)
    after.clear()
    var has_room = true
    sweep.each_run(step * probe_spacing + probe_spacing / 2, run => {
      if not after.push(run) { has_room = false }
    })

    if not has_room { return none }
    if not gaps.add_between_runs(edit survey.gaps, before.items(), probe.items(), after.items()) {
      return none
    }

    for run in probe.items() {
      if not survey.note_ink(run, before.items(), after.items()) { return none }
    }
  }

  if not gaps.add_between_contours(edit survey.gaps, outline.contours.items(), axis) { return none }
  survey
}

// Returns false if there's no room for what it found.
fn Survey.note_ink(edit self, run: Span, before: [Span], after: [Span]) -> Bool {
  low = square_side(run, false, before, after)
  high = square_side(run, true, before, after)
  if low is some(low_side) and high is some(high_side) and run.width() <= max_stroke_width {
    return @add_stroke(run, Int(low_side.tilt) + high_side.tilt)
  }

  (low?.is_turning != true or @add_end(End { at: run.low, is_high: false }))
    and (high?.is_turning != true or @add_end(End { at: run.high, is_high: true }))
}

// A side is turning if it's flat, or at the peak of a curve.
data Side { tilt: u16, is_turning: Bool }

// Describes one side of a run, if it's square to the probes to within about 1 in 8.
fn square_side(run: Span, is_high: Bool, before: [Span], after: [Span]) -> Side? {
  back = try shift(run, is_high, before)
  ahead = try shift(run, is_high, after)
  tilt = (Int(ahead) - back).abs()
  if tilt > 2 * probe_spacing / 8 { return none }
  Side { tilt: u16(tilt), is_turning: Int(back) * ahead >= 0 }
}

// Returns how far a run's side has moved by a neighboring probe, or none if it has gone or veered
// off.
fn shift(run: Span, is_high: Bool, neighbor: [Span]) -> i16? {
  for other in neighbor {
    moved = if is_high { Int(other.high) - run.high } else { Int(other.low) - run.low }
    if moved.abs() <= probe_spacing / 3 { return i16(moved) }
  }

  none
}

fn Survey.add_stroke(edit self, span: Span, tilt: Int) -> Bool {
  edit known = @strokes.items().first_where(stroke => is_same_place(stroke.span, span))
    else return @strokes.push(Stroke { span, tilt })

  known.length = known.length.checked_add(1) else return false
  if tilt < known.tilt { (known.span, known.tilt) = (span, tilt) }
  true
}

fn is_same_place(a: Span, b: Span) -> Bool {
  (Int(a.low) - b.low).abs() <= same_place and (Int(a.high) - b.high).abs() <= same_place
}

fn Survey.add_end(edit self, end: End) -> Bool { @ends.items().has(end) or @ends.push(end) }

// Follows the strokes that cross an axis squarely from one probe to the next, and finds which of
// them are only dots.

import ./bounded { Bounded }
import ./geometry { Moderate, Span, em }
import ./order
import ./outline { Outline }
import ./probes { curve_tolerance, max_runs, probe_spacing }
import ./sweep { Sweep }

// Anything thicker is a stroke's length, or a solid shape.
pub const max_stroke_width = em / 4

// A stroke's sides may drift this far as it curves or tapers.
pub const same_place = em / 100

// A glyph with more is too intricate to snap.
pub const max_strokes = 32
pub type Strokes = Bounded<Stroke, max_strokes>

const max_dot_lines = 2 * max_strokes

// A stroke that crosses the axis squarely, such as the side of an o or the bar of an e.
pub data Stroke {
  span: Span = Span {},
  // How many probes met it.
  length: u16 = 1,
  // Where its middle is on the other axis. If it's interrupted, that's in its longer part.
  middle: i32 = 0,
  // How far its sides slope where `span` was measured, which is where they slope least.
  tilt: i32 = 0,
  // Whether they slope anywhere along it.
  is_curved: Bool = false,
  // Whether it's only a dot, or the head of a comma. These are only found on the x axis.
  is_dot: Bool = false,
}

// A short stroke is no longer than it's thick. It may be a dot, a serif or the peak of a bowl.
pub fn Stroke.is_short(self) -> Bool { Int(@length) * probe_spacing <= @span.width() }

// A curve's slope is measured unevenly, so a bit of its flank can be cut off from its peak.
pub fn Stroke.is_flank_of(self, peak: Stroke) -> Bool {
  @tilt >= probe_spacing / 8 and peak.tilt < @tilt and peak.stands_for(self)
}

// Returns true if what the next probe met is more of this stroke. If both are straight, even a
// small step between them begins another, such as a serif.
fn Stroke.leads_to(self, next: Stroke) -> Bool {
  if @tilt == 0 and next.tilt == 0 { @span == next.span } else { is_same_place(@span, next.span) }
}

// Returns true if two strokes have the same sides, as nearly as a curve's can be measured.
fn Stroke.is_in_line_with(self, other: Stroke) -> Bool {
  drift(@span, other.span) < curve_tolerance
}

fn Stroke.joined(self, later: Stroke) -> Stroke? {
  squarest = if later.tilt < @tilt { later } else { self }
  Stroke {
    ..squarest,
    length: try @length.checked_add(later.length),
    middle: if later.length > @length { later.middle } else { @middle },
    is_curved: @is_curved or later.is_curved,
  }
}

fn Stroke.stands_for(self, other: Stroke) -> Bool {
  @length >= other.length and is_same_place(@span, other.span)
}

fn is_same_place(a: Span, b: Span) -> Bool { drift(a, b) <= same_place }

// Returns how far either side has moved from one span to another.
fn drift(a: Span, b: Span) -> Int {
  max((Int(a.low) - b.low).abs(), (Int(a.high) - b.high).abs())
}

// The strokes that one probe meets, each as far as it has been followed.
pub type Met = Bounded<Stroke, max_runs>

// Carries on each stroke that was met before, if it's met again. The rest end at `boundary`,
// between the two probes, and are added to `ended`. Returns false if there's no room.
pub fn follow(
  before: [Stroke],
  edit met: [Stroke],
  boundary: Moderate,
  edit ended: Strokes,
) -> Bool {
  for stroke in before {
    if edit met.first_where(each => stroke.leads_to(each)) is some(next) {
      next = stroke.joined(next) else return false
    } else {
      middle = boundary - Int(stroke.length) * probe_spacing / 2
      if not add(edit ended, Stroke { ..stroke, middle: i32(middle) }) { return false }
    }
  }

  true
}

// Strokes that are in line count as one, as a stem does above and below the bar of an H. But two
// serifs don't join across their stroke, or they could seem longer than it. Returns false if
// there's no room.
fn add(edit strokes: Strokes, stroke: Stroke) -> Bool {
  for edit known in reverse strokes.items() {
    if known.is_in_line_with(stroke) {
      known = known.joined(stroke) else return false
      return true
    }

    if known.length > stroke.length and known.span.overlaps(stroke.span) { break }
  }

  strokes.push(stroke) or crowd_out_serif(edit strokes, stroke)
}

// Makes room by dropping the shorter of two strokes in the same place, which may be the new one. So
// serifs never make a glyph too intricate to snap.
fn crowd_out_serif(edit strokes: Strokes, stroke: Stroke) -> Bool {
  for index in 0..strokes.size {
    known = strokes.items()[index]
    if known.stands_for(stroke) { return true }

    // Each stands for itself.
    if stroke.stands_for(known) or strokes.items().count(other => other.stands_for(known)) > 1 {
      strokes.items()[index] = stroke
      return true
    }
  }

  false
}

// A stroke is a dot if its ink ends, above or below, within this distance of its middle. A small
// bowl is square to the probes no longer than a dot is, but its ink goes on.
fn Stroke.dot_reach(self) -> Int { 3 * @span.width() / 4 }

pub fn find_dots(outline: Outline, heights: Span, edit strokes: Strokes, edit sweep: Sweep) {
  var lines = Bounded<Int, max_dot_lines>.new(0)
  for stroke in strokes.items() {
    lines.add(stroke.middle - stroke.dot_reach())
    lines.add(stroke.middle + stroke.dot_reach())
  }

  order.sort_by(edit lines.items(), line => line)
  sweep.start(outline, :x, curve_tolerance)
  for line in lines.items() {
    for edit stroke in strokes.items() {
      reach = stroke.dot_reach()
      if line != stroke.middle - reach and line != stroke.middle + reach { continue }
      var goes_on = false
      sweep.each_run(line, run => {
        if run.overlaps(stroke.span) { goes_on = true }
      })

      if not goes_on or not heights.low <= line <= heights.high { stroke.is_dot = true }
    }
  }
}

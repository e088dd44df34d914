// Crosses a glyph with evenly spaced lines, and keeps the ink along three at a time. That shows
// which way each side of a run is heading.

import ./bounded { Bounded }
import ./geometry { Axis, Span, em }
import ./sweep { Sweep }

pub const probe_spacing = em / 128
pub const curve_tolerance = em / 2048

// A glyph with more on one line is too intricate to snap.
pub const max_runs = 32

// The runs of ink along one line.
type Probe = Bounded<Span, max_runs>

pub data Probes {
  before: Probe = Bounded.new(Span {}),
  here: Probe = Bounded.new(Span {}),
  after: Probe = Bounded.new(Span {}),
}

// Moves on by one probe, so that `after` is along `line`. Only the ink within `heights` counts.
// Returns false if there's no room.
pub fn Probes.advance(edit self, axis: Axis, line: Int, heights: Span, edit sweep: Sweep) -> Bool {
  (@before, @here) = (@here, @after)
  @after.clear()
  var has_room = true
  sweep.each_run(line, run => {
    height = if axis is :x { line } else { run.low + run.width() / 2 }
    if heights.low <= height <= heights.high and not @after.push(run) { has_room = false }
  })

  has_room
}

// A side is turning if it's flat, or at the peak of a curve. Its bend is negative if it falls away.
pub data Side { tilt: u16, is_turning: Bool, bend: i32 }

// Describes one side of a run, if it's square to the probes to within about 1 in 8.
pub fn Probes.square_side(self, run: Span, is_high: Bool) -> Side? {
  back = try shift(run, is_high, @before.items())
  ahead = try shift(run, is_high, @after.items())
  tilt = (Int(ahead) - back).abs()
  if tilt > 2 * probe_spacing / 8 { return none }
  Side { tilt: u16(tilt), is_turning: Int(back) * ahead >= 0, bend: i32(back) + ahead }
}

// Returns how far a run's side has moved by a neighboring probe, or none if it has gone or veered
// off.
fn shift(run: Span, is_high: Bool, neighbor: [Span]) -> i16? {
  for other in neighbor {
    moved = if is_high { Int(other.high) - run.high } else { Int(other.low) - run.low }
    if moved.abs() <= probe_spacing / 3 { return i16(moved) }
  }

  none
}

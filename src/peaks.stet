// The heights where a curve turns, such as the top of an o or of its hole. Two pins a pixel apart
// could stretch the last sliver of one over a whole row, and that would be a spike.

import ./bounded { Bounded }
import ./geometry { Coordinate, Span, em, reach }
import ./outline { Outline }
import ./probes { Probes, curve_tolerance }
import ./rules
import ./strokes { same_place }
import ./survey { End }
import ./warp { Warp, pixel }

// A peak is high if it points up, whether it's of ink or of a hole.
pub type Peaks = Bounded<End, 64>

// Adds each side of a probe's run that's where a curve turns. Returns false if there's no room.
pub fn add(edit found: Peaks, run: Span, probes: Probes) -> Bool {
  // A hairline is all tip, and has to be stretched to be seen.
  if run.width() <= same_place { return true }

  for (at, is_high) in [(run.low, false), (run.high, true)] {
    side = probes.square_side(run, is_high) else continue
    if not side.is_turning or side.bend == 0 { continue }
    peak = End { at, is_high: side.bend < 0 }
    if not (found.items().has(peak) or found.push(peak)) { return false }
  }

  true
}

// Returns the height that a curve really reaches. A probe falls a little short of it, which could
// round its overshoot the other way.
pub fn exact(met: End, outline: Outline) -> End {
  var peak = met
  for each in outline.curves.items() {
    heights = each.curve.bounds().y
    end = End { ..met, at: if met.is_high { heights.high } else { heights.low } }
    if end.rise_from(peak) > 0 and end.rise_from(met) <= 2 * curve_tolerance { peak = end }
  }

  peak
}

// A peak stays smooth unless its tip is stretched past 5/8 of a pixel. The tip is at most a quarter
// of a pixel deep, so an overshoot may still be rounded up from half of one.
pub fn stays_smooth(peak: End, warp: Warp) -> Bool {
  claim result == rules.is_smooth(peak, warp, warp.size)

  depth = min(same_place / 2, em * 64 / 4 / warp.size)
  base = Coordinate((peak.at + if peak.is_high { -depth } else { depth }).clamp(-reach, reach))
  8 * warp.width(Span { low: min(base, peak.at), high: max(base, peak.at) }) <= 5 * pixel
}

// Fits the rows of a glyph's accents around its letter's, so that they make the letter no less
// crisp than it is without them.

import ./fit { Settled }
import ./geometry { Coordinate, Span }
import ./subject { Subject }
import ./warp { Warp, pixel, scaled }

// An accent first rides on its letter's end, as the rest of a warp does. Or else it's where it was
// designed, or a pixel further away, since either has the gaps that it has without snapping.
const lifts: [u8?; 3] = [none, 0, 1]

// `letter` is the letter's own fit. If there's no room for the accents around that, the letter
// gives way. Returns none if the axis has to be left as it was designed.
pub fn stacked(subject: Subject, letter: Warp) -> Warp? {
  claim terminates
  claim never panics
  claim if result is some(warp) { subject.allows(warp) }

  heights = subject.survey.whole_letter else return fit.fit(subject)
  for lift in lifts {
    if fit.fit(subject, settled(letter, heights, lift) else continue) is some(warp) { return warp }
  }

  fit.fit(subject)
}

fn settled(letter: Warp, heights: Span, lift: u8?) -> Settled? {
  // Its ends are pinned, so that they don't follow an accent's pins.
  var warp = copy letter
  if not (warp.hold(heights.low) and warp.hold(heights.high)) { return none }
  rows = lift else return Settled { warp, heights }

  // If the letter has been snapped past one of these, that side goes on riding.
  (below, above) = (try Coordinate.of(heights.low - 1), try Coordinate.of(heights.high + 1))
  _ = warp.pin(below, scaled(below, warp.size) - Int(rows) * pixel)
  _ = warp.pin(above, scaled(above, warp.size) + Int(rows) * pixel)
  Settled { warp, heights, lift: rows }
}

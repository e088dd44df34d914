// Finds the accents that bend or slant, such as a tilde, a caron or an acute. Rounding the height
// of a dot does no harm, but it could turn one of these into a macron.

import ./bounded { Bounded }
import ./geometry { Coordinate, Span, em }

// A band of ink that's taller than this is left to its stems and gaps.
const max_height = em / 3

// Anything shallower is only an overshoot, or a flaw in the drawing.
const least_depth = em / 32

pub data Bends {
  // The bands of ink that bend or slant.
  heights: Bounded<Span, 32> = Bounded.new(Span {}),
  // The white between a level side and the edge of such a band, as under the crest of a tilde.
  // There's room for both sides of every stroke, and for every end.
  hollows: Bounded<Span, 96> = Bounded.new(Span {}),
}

// Adds the band that a vertical run of ink is in, if the run lies well to one side of it. Returns
// false if there's no room.
pub fn Bends.note_run(edit self, run: Span, bands: [Span]) -> Bool {
  band = bands.get(bands.partition_point(each => each.high <= run.low)) else return true
  (below, above) = (Int(run.low) - band.low, Int(band.high) - run.high)
  is_bent = band.width() <= max_height and (above - below).abs() >= least_depth
  not is_bent or @heights.items().has(band) or @heights.push(band)
}

// Adds the hollow above a top or below a bottom, if there is one. Returns false if there's no room.
pub fn Bends.note_side(edit self, at: Coordinate, is_top: Bool) -> Bool {
  band = @heights.items().first_where(each => each.low <= at <= each.high) else return true
  hollow = if is_top { Span { ..band, low: at } } else { Span { ..band, high: at } }
  hollow.width() < least_depth or @hollows.push(hollow)
}

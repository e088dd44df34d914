// Finds the white spaces that snapping mustn't close, such as the hole in an e or the space under
// an accent, and says whether a warp leaves them open.

import ./bounded { Bounded }
import ./geometry { Axis, Bounds, Span }
import ./rules
import ./warp { Position, Warp, pixel, scaled }

pub type Gaps = Bounded<Span, 256>

// Adds the spaces between a probe's runs of ink that are at their widest, as in the middle of a
// hole, or at their narrowest, as under an accent. The rest just taper toward a corner. Returns
// false if there's no room.
pub fn add_between_runs(edit gaps: Gaps, before: [Span], probe: [Span], after: [Span]) -> Bool {
  for i in 1..probe.size {
    gap = Span { low: probe[i - 1].high, high: probe[i].low }
    (back, ahead) = (widest_beside(gap, before), widest_beside(gap, after))
    is_extreme = gap.width() >= max(back, ahead) or gap.width() <= min(back, ahead)
    if is_extreme and not add(edit gaps, gap) { return false }
  }

  true
}

// Returns the width of the widest space that adjoins a gap on a neighboring probe. That's 0 if ink
// closes the gap there, and endless if it opens to the outside.
fn widest_beside(gap: Span, runs: [Span]) -> Int {
  if runs.is_empty() or gap.low < runs[0].low or gap.high > runs[runs.size - 1].high {
    return Int.max_value()
  }

  var widest = 0
  for i in 1..runs.size {
    space = Span { low: runs[i - 1].high, high: runs[i].low }
    if space.overlaps(gap) { widest = max(widest, space.width()) }
  }

  widest
}

// Adds the space from each contour down to the nearest one that this axis separates it from more
// than the other axis does. No probe need cross both, as with the dots and the stem of an ï. Only
// the contours within `heights` count. Returns false if there's no room.
pub fn add_between_contours(
  edit gaps: Gaps,
  contours: [Bounds],
  axis: Axis,
  heights: Span,
) -> Bool {
  for upper in contours {
    if not heights.contains(upper.y) { continue }
    var nearest: Span? = none
    for lower in contours {
      if not heights.contains(lower.y) { continue }
      gap = Span { low: lower.on(axis).high, high: upper.on(axis).low }
      sideways = lower.on(axis.other()).distance_to(upper.on(axis.other()))
      if gap.width() <= 0 or gap.width() < sideways { continue }
      if nearest is some(known) and known.width() <= gap.width() { continue }
      nearest = gap
    }

    if nearest is some(gap) and not add(edit gaps, gap) { return false }
  }

  true
}

fn add(edit gaps: Gaps, gap: Span) -> Bool { gaps.items().has(gap) or gaps.push(gap) }

// Returns the most that any one pixel has of a gap, which is how light the gap looks.
pub fn lightest(low: Position, high: Position) -> Int {
  claim result == rules.light(low, high)

  boundary = low.round_down(pixel) + pixel
  max(max(min(high, boundary) - low, 0), min(high - boundary, pixel))
}

// A gap stays open if it keeps 7/8 of what it has without snapping: of its width, counting no more
// than a pixel, and of its lightest pixel. The last eighth allows for rounding.
pub fn stays_open(gap: Span, warp: Warp) -> Bool {
  claim result == rules.is_open(gap, warp, warp.size)

  (low, high) = (warp.position(gap.low), warp.position(gap.high))
  (plain_low, plain_high) = (scaled(gap.low, warp.size), scaled(gap.high, warp.size))
  8 * (high - low) >= 7 * min(plain_high - plain_low, pixel)
    and 8 * lightest(low, high) >= 7 * lightest(plain_low, plain_high)
}

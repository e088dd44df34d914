// Lists the places on the grid where each stem could go, best first.

import ./bounded { Bounded }
import ./geometry { Moderate, Span }
import ./stems { Family, Stem }
import ./warp { FontSize, Target, Warp, pixel, scaled }

// A bit for each family of stems that skips snapping.
pub type Skipped = u64

pub fn family_bit(family: Family) -> Skipped { u64(1) << family }

// Something to be pinned at both of its sides.
pub data Mark {
  span: Span = Span {},
  thickness: Moderate = 0,
  // Where its low side could go.
  places: Bounded<Moderate, 4> = Bounded.new(0),
  // The family that could make way for it, by skipping snapping.
  snapped_family: Family? = none,
}

pub fn Mark.of_stem(stem: Stem, skipped: Skipped, size: FontSize) -> Mark {
  is_snapped = (skipped & family_bit(stem.family)) == 0
  thickness = if is_snapped { stem.whole_thickness(size) } else { stem.fine_thickness(size) }
  centered = (scaled(stem.span.low, size) + scaled(stem.span.high, size) - thickness).floor_div(2)

  // One side goes on the grid, which puts the other there too if the stem is snapped.
  low_first = centered.round_down(pixel)
  high_first = (centered + thickness).round_up(pixel) - thickness
  (nearer, farther) = if centered - low_first <= high_first - centered {
    (low_first, high_first)
  } else {
    (high_first, low_first)
  }

  var mark = Mark {
    span: stem.span,
    thickness,
    snapped_family: if is_snapped { stem.family } else { none },
  }

  mark.places.add(nearer)
  mark.places.add(farther)
  if not is_snapped { mark.places.add(centered) }
  mark
}

// Returns false if the pins contradict those that the warp has. It may then have one of the two.
pub fn Mark.pin(self, place: Moderate, edit warp: Warp) -> Bool {
  low = Target.of(place) else return false
  high = Target.of(place + @thickness) else return false
  warp.pin(@span.low, low) and warp.pin(@span.high, high)
}

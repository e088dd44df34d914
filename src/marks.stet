// Lists the places on the grid where each stem or square end could go, best first.

import ./bounded { Bounded }
import ./geometry { Coordinate, Moderate, Span, reach }
import ./guides { GuideKind, guided }
import ./stems { Family, Stem }
import ./strokes { same_place }
import ./subject { Subject }
import ./survey { End }
import ./warp { FontSize, Position, Target, Warp, nearest_pixel, pixel, scaled }

// A bit for each family of stems that skips snapping.
pub type Skipped = u64
pub const all_skipped = u64.max_value()

pub fn family_bit(family: Family) -> Skipped { u64(1) << family }

// Something to be pinned at both of its sides. An end has no thickness, so its sides are the same.
pub data Mark {
  span: Span = Span {},
  thickness: Position = 0,
  // Where its low side could go.
  places: Bounded<Moderate, 5> = Bounded.new(0),
  // The family that could make way for it, by skipping snapping.
  snapped_family: Family? = none,
  // The kind of guide that its first place is on.
  guide: GuideKind? = none,
  // Whether that's where its letter's top or bottom goes.
  is_outermost: Bool = false,
}

// How far from its designed place a mark should go, unless it's on a guide.
pub type Shift = Int where -256 * pixel <= it <= 256 * pixel

pub fn Mark.of_stem(stem: Stem, skipped: Skipped, shift: Shift, subject: Subject) -> Mark {
  size = subject.size
  is_snapped = (skipped & family_bit(stem.family)) == 0
  thickness = if is_snapped { stem.whole_thickness(size) } else { stem.fine_thickness(size) }
  var mark = Mark {
    span: stem.span,
    thickness,
    snapped_family: if is_snapped { stem.family } else { none },
  }

  mark.add_guide(End { at: stem.span.low, is_high: false }, subject)
  if mark.guide is none {
    mark.add_guide(End { at: stem.span.high, is_high: true }, subject)
  }

  centered =
    (scaled(stem.span.low, size) + scaled(stem.span.high, size) - thickness).floor_div(2) + shift
  (nearer, farther) = on_grid(centered, thickness)
  mark.places.add(nearer)
  mark.places.add(farther)
  if not is_snapped { mark.places.add(centered) }
  mark
}

// `position` is where the end is if it isn't snapped.
pub fn Mark.of_end(end: End, position: Position, subject: Subject) -> Mark {
  var mark = Mark { span: Span { low: end.at, high: end.at } }
  mark.add_guide(end, subject)
  (nearer, farther) = on_grid(position, 0)
  mark.places.add(nearer)
  mark.places.add(farther)
  mark.places.add(position)
  mark
}

// Gives a gap that a warp has dimmed its designed width again. One of its sides stays where it is,
// or else goes to the nearest line of the grid.
pub fn Mark.of_gap(gap: Span, warp: Warp) -> Mark {
  thickness = scaled(gap.high, warp.size) - scaled(gap.low, warp.size)
  (low, high) = (warp.position(gap.low), warp.position(gap.high))
  by_low = nearest_pixel(i32(low)) * pixel
  by_high = nearest_pixel(i32(high)) * pixel - thickness
  is_low_nearer = (by_low - low).abs() <= (by_high - low).abs()
  var mark = Mark { span: gap, thickness }
  mark.places.add(low)
  mark.places.add(high - thickness)
  mark.places.add(if is_low_nearer { by_low } else { by_high })
  mark.places.add(if is_low_nearer { by_high } else { by_low })
  mark
}

// Adds the place that puts a side on its guide, if it has one. A stroke may be measured a little
// short of its peak, so a side goes with the outermost peak or end of its letter that's only a
// sliver beyond it.
fn Mark.add_guide(edit self, side: End, subject: Subject) {
  require @places.size == 0
  claim @places.size <= 1

  if subject.axis is :x { return }  // Guides are heights.
  Subject { style, size, .. } = subject
  var crest = side
  for peak in subject.survey.peaks.items() {
    if is_just_beyond(peak, side, size) and peak.rise_from(crest) > 0 { crest = peak }
  }

  letter_end = subject.survey.letter_end(side.is_high)
  if letter_end is some(end) and is_just_beyond(end, side, size) { crest = end }

  guide = guided(style, crest.at, side.is_high, size)
    else guided(style, side.at, side.is_high, size)
    else return
  @places.add(guide.position - if side.is_high { @thickness } else { 0 })
  @guide = guide.kind
  @is_outermost = letter_end == crest
}

fn is_just_beyond(end: End, side: End, size: FontSize) -> Bool {
  end.is_high == side.is_high and end.rise_from(side) > 0 and is_sliver(end.rise_from(side), size)
}

// How a mark keeps to its guide. A firm one stays on it, a loose one may go unsnapped as a last
// resort, and a free one may take any of its places.
pub type Hold = firm | loose | free

pub fn Mark.hold_to_guide(edit self, hold: Hold) {
  match hold {
    :firm => @places.truncate(1)
    :loose => if @places.size >= 2 {
      @places.items().swap(1, @places.size - 1)
      @places.truncate(2)
    }
    :free => {}
  }
}

// Adds a place that's flush with a stem that has been pinned, if the two nearly share a side. A
// guide may have pulled that stem past all of the mark's own places.
pub fn Mark.allow_flush(edit self, stem: Span, is_curved: Bool, warp: Warp) {
  (low_step, high_step) = ((Int(@span.low) - stem.low).abs(), (Int(@span.high) - stem.high).abs())
  step = min(low_step, high_step)
  if step > same_place and scaled(step, warp.size) >= pixel / 2 { return }
  place = if low_step <= max(step, same_place) {
    warp.position(stem.low)
  } else {
    warp.position(stem.high) - @thickness
  }

  // Any other place would stretch a small step to a whole pixel, and put a bump on the curve.
  if is_curved and is_sliver(step, warp.size) { @prefer(place) } else { _ = @places.push(place) }
}

// Keeps a stem in step with a matching stroke in its rows, if that's at the letter's end. Placing
// the stem by itself could leave that stroke no way to be as thick.
pub fn Mark.keep_pace(edit self, other: Mark, size: FontSize) {
  if not other.is_outermost { return }
  place = other.places.items().first() else return
  if other.span.contains(@span) {
    @prefer(place)
  } else if @guide is none {
    @prefer(place + nearest_pixel(i32(scaled(Int(@span.low) - other.span.low, size))) * pixel)
  }
}

// Leaves an end only the place of a pin that it's nearly in line with, if there is one. Any other
// would put a step in a side that's a little out of level.
pub fn Mark.hold_flush(edit self, warp: Warp) {
  pin = warp.pin_above(Coordinate(max(Int(@span.low) - same_place, -reach))) else return
  if not is_sliver((Int(pin) - @span.low).abs(), warp.size) { return }
  @places.clear()
  @places.add(warp.position(pin))
}

// Returns true if a step between two sides is too small to be stretched to a whole pixel.
fn is_sliver(step: Moderate, size: FontSize) -> Bool {
  step <= same_place and scaled(step, size) < pixel / 2
}

// Gives three evenly spaced stems first places that keep them so. Rounding each by itself would
// often make one arch of an m a pixel wider than the other.
pub fn space_evenly(edit marks: [Mark], size: FontSize) {
  require marks.size == 3

  left_pitch = Int(marks[1].span.low) - marks[0].span.low
  right_pitch = Int(marks[2].span.low) - marks[1].span.low
  is_even = 16 * (left_pitch - right_pitch).abs() <= left_pitch
  if not is_even or marks.any(mark => mark.thickness != marks[1].thickness) { return }

  middle = marks[1].places.items().first() else return
  pitch = nearest_pixel(i32(scaled((left_pitch + right_pitch) / 2, size))) * pixel
  marks[0].prefer(middle - pitch)
  marks[2].prefer(middle + pitch)
}

// Puts a place before the others, if it's one that can be pinned.
fn Mark.prefer(edit self, place: Int) {
  if Target.of(place) is some(target) { _ = @places.insert(0, target) }
}

// Returns the places below and above `low` that put a side on the grid, with the nearer one first.
// If the thickness is whole, the other side is on the grid too.
fn on_grid(low: Position, thickness: Position) -> (Moderate, Moderate) {
  below = low.round_down(pixel)
  above = (low + thickness).round_up(pixel) - thickness
  if low - below <= above - low { (below, above) } else { (above, below) }
}

// Returns false if the pins contradict those that the warp has. It may then have one of the two.
pub fn Mark.pin(self, place: Moderate, edit warp: Warp) -> Bool {
  low = Target.of(place) else return false
  high = Target.of(place + @thickness) else return false
  warp.pin(@span.low, low) and warp.pin(@span.high, high)
}

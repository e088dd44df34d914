// Finds where strokes cross an axis at any angle, as the arm of a y or the arch of an italic h
// does. These aren't snapped, but the pins on either side of one could squeeze it to nothing.

import ./geometry { Span }

const slot_count = 128

// The axis is cut into equal slots, and each holds the thinnest run of ink that begins there, or a
// span with no width. So there's room for any glyph's.
pub type Slants = [Span; slot_count]

pub const no_slants: Slants = [Span {}; slot_count]

// Adds a probe's runs that are part of a stroke. The rest taper to a tip, which may be squeezed, as
// an overshoot is. `along` is how far the glyph reaches on the axis.
pub fn add(edit slants: Slants, along: Span, before: [Span], probe: [Span], after: [Span]) {
  for run in probe {
    if not (goes_on(run, before) and goes_on(run, after)) { continue }

    // Rounding may put a run just outside the glyph's box.
    offset = Int(run.low) - along.low
    edit known = slants[(slot_count * offset / max(along.width(), 1)).clamp(0, slot_count - 1)]
    if known.width() == 0 or run.width() < known.width() { known = run }
  }
}

// Returns true if a neighboring probe meets the same stroke, and it's at most an eighth thinner.
fn goes_on(run: Span, neighbor: [Span]) -> Bool {
  neighbor.any(
    other => other.distance_to(run) <= run.width() and 8 * other.width() >= 7 * run.width()
  )
}

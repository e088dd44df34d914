// Judges which strokes are stems, which of those match, and how thick they should be.

import sorted
import ./bounded { Bounded }
import ./geometry { Axis, Length, Span, em, everywhere }
import ./raster { line_spacing }
import ./strokes { Stroke, max_strokes }
import ./warp { FontSize, nearest_pixel, pixel, scaled }

// Stems of one family match. Family 0 is for those that take the font's usual width.
pub type Family = u8 where it <= max_strokes

pub data Stem {
  span: Span = Span {},
  family: Family = 0,
  // The width that the family is judged by.
  usual_width: Length = 0,
  // The width of its thinnest stem.
  least_width: Length = 0,
  is_short: Bool = false,
  is_curved: Bool = false,
}

pub type Stems = Bounded<Stem, max_strokes>

pub data Judgment {
  // These don't overlap on the axis, and are in order along it.
  stems: Stems = Bounded.new(Stem {}),
  // Strokes that overlap a longer one on the axis, such as the smaller bowl of a B. One warp can't
  // always serve both, so these are only snapped where they happen to fit.
  others: Stems = Bounded.new(Stem {}),
}

// `usual_width` is the font's own for this axis, or 0. The strokes outside `letter` are an
// accent's, and are judged after the letter's.
pub fn judge(
  strokes: Bounded<Stroke, max_strokes>,
  usual_width: Length,
  axis: Axis,
  size: FontSize,
  letter: Span = everywhere,
) -> Judgment {
  var longest_first = copy strokes
  sorted.sort_unstable(
    edit longest_first.items(),
    (a, b) => (letter.overlaps(a.span), a.length, b.span.low)
      > (letter.overlaps(b.span), b.length, a.span.low),
  )

  var all = Stems.new(Stem {})
  for index, stroke in longest_first.items() {
    if longest_first.items()[..index].any(peak => stroke.is_flank_of(peak)) { continue }
    width = stroke.span.width()
    stem = Stem {
      span: stroke.span,
      least_width: width,
      is_short: stroke.is_short(),
      is_curved: stroke.is_curved,
    }

    if is_near(width, usual_width) {
      all.add(Stem { ..stem, family: 0, usual_width })
    } else if all.items().first_where(each => is_near(width, each.usual_width)) is some(relative) {
      all.add(Stem { ..stem, family: relative.family, usual_width: relative.usual_width })
    } else {
      // This is the longest of those that match it, so it decides for them all.
      takes_usual = axis is :x and not stroke.is_dot and is_a_little_over(width, usual_width, size)
      family = if takes_usual { 0 } else { all.size + 1 }
      all.add(Stem { ..stem, family: Family(family), usual_width: width })
    }
  }

  // Until now, those that take the font's width kept their own, for others to be matched with.
  for edit stem in all.items() {
    if stem.family == 0 { stem.usual_width = usual_width }
  }

  // An accent's curves get the thickness that they match, but can skip snapping without the letter.
  for index in 0..all.size {
    stem = all.items()[index]
    if not stem.is_curved_accent(letter) { continue }
    fellow = all.items()[..index]
      .first_where(
        each => each.is_curved_accent(letter) and each.usual_width == stem.usual_width
      )?.family
    all.items()[index].family = fellow else Family(index + 1)
  }

  var judgment = Judgment {}
  for each in all.items() {
    stem = Stem { ..each, least_width: least_width(all.items(), each) }
    if judgment.stems.items().any(longer => longer.span.distance_to(stem.span) <= 0) {
      judgment.others.add(stem)
    } else {
      judgment.stems.add(stem)
    }
  }

  sorted.sort_unstable(edit judgment.stems.items(), (a, b) => a.span.low < b.span.low)
  judgment
}

fn Stem.is_curved_accent(self, letter: Span) -> Bool { @is_curved and not letter.overlaps(@span) }

// Designers make round strokes up to about a tenth thicker, so that they look the same as straight
// ones.
fn is_near(width: Length, usual_width: Length) -> Bool {
  8 * (width - usual_width).abs() <= usual_width
}

// A bowl may be thicker still, and rounding it by itself could make it twice as thick as a stem. So
// that's only done once it's over a third thicker, or a whole pixel.
fn is_a_little_over(width: Length, usual_width: Length, size: FontSize) -> Bool {
  excess = width - usual_width
  excess > 0 and 3 * excess <= usual_width and excess * size < em * 64
}

// A serif, which lies within a longer stroke's sides, doesn't make its family thinner.
fn least_width(stems: [Stem], stem: Stem) -> Length {
  var least = stem.least_width
  for index, other in stems {
    if other.family != stem.family or other.least_width >= least { continue }
    if not stems[..index].any(longer => longer.span.contains(other.span)) {
      least = other.least_width
    }
  }

  least
}

// Returns the thickness of a snapped stem on the grid. It's never less than a pixel.
pub fn Stem.whole_thickness(self, size: FontSize) -> Int {
  max(nearest_pixel(i32(scaled(@usual_width, size))), 1) * pixel
}

// Returns the thickness of a stem whose family skips snapping. No stem grows by it, unless it's a
// hairline. It's a whole number of the raster's lines, so stems get equal ink wherever they fall.
pub fn Stem.fine_thickness(self, size: FontSize) -> Int {
  max(scaled(@least_width, size).round_down(line_spacing), line_spacing)
}

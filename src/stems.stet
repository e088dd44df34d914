// Judges which strokes are stems, which of those match, and how thick they should be.

import sorted
import ./bounded { Bounded }
import ./geometry { Axis, Length, Span, em, everywhere }
import ./raster { line_spacing }
import ./strokes { Stroke, Strokes, max_strokes }
import ./warp { FontSize, nearest_pixel, pixel, scaled }

// Stems of one family match. Family 0 is for those that take the font's usual width.
pub type Family = u8 where it <= max_strokes

// Any other family is named for the stem that leads it, by its place in the order of judging. No
// two families have one leader, so no two get one number.
fn family_led_by(place: Int) -> Family {
  require 0 <= place < max_strokes

  Family(place + 1)
}

pub data Stem {
  span: Span = Span {},
  family: Family = 0,
  // The width that the family is snapped to, which is the font's or its leader's.
  family_width: Length = 0,
  // The width of its thinnest stem.
  least_width: Length = 0,
  is_short: Bool = false,
  is_curved: Bool = false,
}

pub type Stems = Bounded<Stem, max_strokes>

pub data Judgment {
  // These don't overlap on the axis, and are in order along it.
  stems: Stems = Bounded.new(Stem {}),
  // Strokes that overlap a longer one on the axis, such as the smaller bowl of a B. One warp can't
  // always serve both, so these are only snapped where they happen to fit.
  others: Stems = Bounded.new(Stem {}),
}

// `usual_width` is the font's own for this axis, or 0. The strokes outside `letter` are an
// accent's, and are judged after the letter's.
pub fn judge(
  strokes: Strokes,
  usual_width: Length,
  axis: Axis,
  size: FontSize,
  letter: Span = everywhere,
) -> Judgment {
  var longest_first = copy strokes
  sorted.sort_unstable(
    edit longest_first.items(),
    (a, b) => (letter.overlaps(a.span), a.length, b.span.low)
      > (letter.overlaps(b.span), b.length, a.span.low),
  )

  var all = in_families(longest_first, usual_width, axis, size)
  part_curved_accents(edit all, letter)
  without_overlaps(all)
}

// A stroke matches the font's usual width, or else an earlier stroke that matched nothing, and so
// leads those that match it.
fn in_families(strokes: Strokes, usual_width: Length, axis: Axis, size: FontSize) -> Stems {
  var all = Stems.new(Stem {}), leaders = Stems.new(Stem {})
  for index, stroke in strokes.items() {
    if strokes.items()[..index].any(peak => stroke.is_flank_of(peak)) { continue }
    width = stroke.span.width()
    usual = Stem {
      span: stroke.span,
      family: 0,
      family_width: usual_width,
      least_width: width,
      is_short: stroke.is_short(),
      is_curved: stroke.is_curved,
    }

    if is_near(width, usual_width) {
      all.add(usual)
    } else if leaders.items().first_where(each => is_near(width, each.span.width()))
        is some(leader) {
      all.add(Stem { ..usual, family: leader.family, family_width: leader.family_width })
    } else {
      // This is the longest of those that match it, so it decides for them all.
      takes_usual = axis is :x and not stroke.is_dot and is_a_little_over(width, usual_width, size)
      own = Stem { ..usual, family: family_led_by(all.size), family_width: width }
      leader = if takes_usual { usual } else { own }
      leaders.add(leader)
      all.add(leader)
    }
  }

  all
}

// An accent's curves get the thickness that they match, but can skip snapping without the letter.
// So the first of each width leads a family of its own. If it led one already, that's the same one,
// and it has none of the letter's stems, since those were judged first.
fn part_curved_accents(edit all: Stems, letter: Span) {
  for index in 0..all.size {
    stem = all.items()[index]
    if not stem.is_curved_accent(letter) { continue }
    fellow = all.items()[..index]
      .first_where(each => each.is_curved_accent(letter) and each.family_width == stem.family_width)
    all.items()[index].family = fellow?.family else family_led_by(index)
  }
}

// Of those that overlap on the axis, the one that was judged first is the stem.
fn without_overlaps(all: Stems) -> Judgment {
  var judgment = Judgment {}
  for each in all.items() {
    stem = Stem { ..each, least_width: least_width(all.items(), each) }
    if judgment.stems.items().any(longer => longer.span.distance_to(stem.span) <= 0) {
      judgment.others.add(stem)
    } else {
      judgment.stems.add(stem)
    }
  }

  sorted.sort_unstable(edit judgment.stems.items(), (a, b) => a.span.low < b.span.low)
  judgment
}

fn Stem.is_curved_accent(self, letter: Span) -> Bool { @is_curved and not letter.overlaps(@span) }

// Designers make round strokes up to about a tenth thicker, so that they look the same as straight
// ones.
fn is_near(width: Length, usual_width: Length) -> Bool {
  8 * (width - usual_width).abs() <= usual_width
}

// A bowl may be thicker still, and rounding it by itself could make it twice as thick as a stem. So
// that's only done once it's over a third thicker, or a whole pixel.
fn is_a_little_over(width: Length, usual_width: Length, size: FontSize) -> Bool {
  excess = width - usual_width
  excess > 0 and 3 * excess <= usual_width and excess * size < em * 64
}

// A serif, which lies within a longer stroke's sides, doesn't make its family thinner.
fn least_width(stems: [Stem], stem: Stem) -> Length {
  var least = stem.least_width
  for index, other in stems {
    if other.family != stem.family or other.least_width >= least { continue }
    if not stems[..index].any(longer => longer.span.contains(other.span)) {
      least = other.least_width
    }
  }

  least
}

// Returns the thickness of a snapped stem on the grid. It's never less than a pixel.
pub fn Stem.whole_thickness(self, size: FontSize) -> Int {
  max(nearest_pixel(i32(scaled(@family_width, size))), 1) * pixel
}

// Returns the thickness of a stem whose family skips snapping. No stem grows by it, unless it's a
// hairline. It's a whole number of the raster's lines, so stems get equal ink wherever they fall.
pub fn Stem.fine_thickness(self, size: FontSize) -> Int {
  max(scaled(@least_width, size).round_down(line_spacing), line_spacing)
}

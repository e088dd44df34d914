// Tells a letter from the accents that are wholly above or below it, by the heights that they fill.

import ./bounded { Bounded }
import ./geometry { Span, nowhere }
import ./order
import ./outline { Outline, max_contours }

// The bands are in order, with bare paper between them.
pub spec fn are_apart(bands: [Span]) -> Bool {
  every j, upper in bands {
    upper.low <= upper.high and every i in 0..j { bands[i].high < upper.low }
  }
}

spec fn is_in_a_band(span: Span, bands: [Span]) -> Bool {
  any band in bands { band.contains(span) }
}

// Returns the stretches of the y axis that have ink, with bare paper between them.
pub fn of(outline: Outline) -> Bounded<Span, max_contours> {
  claim are_apart(result.items())
  claim every contour in outline.contours.items() { is_in_a_band(contour.y, result.items()) }

  var spans = Bounded<Span, max_contours>.new(Span {})
  for index, contour in outline.contours.items() {
    invariant spans.size == index
    invariant every i in 0..index { spans.items()[i] == outline.contours.items()[i].y }

    spans.add(contour.y)
  }

  order.sort_by(edit spans.items(), span => Int(span.low))

  merged(spans.items())
}

fn merged(spans: [Span]) -> Bounded<Span, max_contours> {
  require spans.size <= max_contours
  proved require every j, span in spans {
    span.low <= span.high and every i in 0..j { spans[i].low <= span.low }
  }

  claim are_apart(result.items())
  claim every span in spans { is_in_a_band(span, result.items()) }

  var bands = Bounded<Span, max_contours>.new(Span {})
  for index, span in spans {
    invariant bands.size == 0
      or (index > 0 and bands.items()[bands.size - 1].low <= spans[index - 1].low)

    if edit bands.items().last() is some(band) and band.distance_to(span) <= 0 {
      band = band.joined(span)
    } else {
      bands.add(span)
    }
  }

  bands
}

// The letter is the tallest band. A blank glyph's is nowhere.
pub fn letter_heights(outline: Outline) -> Span {
  of(outline).items().max_by(band => band.width()) else nowhere
}

// Returns the heights of all that's below the letter, and of all that's above it.
pub fn accents(outline: Outline) -> Bounded<Span, 2> {
  claim are_apart(result.items())

  // No contour is partly in an accent, or even touches one from outside.
  claim every heights in result.items() {
    every contour in outline.contours.items() {
      heights.contains(contour.y) or heights.distance_to(contour.y) > 0
    }
  }

  list = of(outline)
  bands = list.items()
  var found = Bounded<Span, 2>.new(Span {})
  tallest = bands.find_max_by(band => band.width()) else return found
  if tallest > 0 { found.add(bands[0].joined(bands[tallest - 1])) }
  if tallest + 1 < bands.size { found.add(bands[tallest + 1].joined(bands[bands.size - 1])) }
  found
}

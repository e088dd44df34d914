// Tells a letter from the accents that are wholly above or below it, by the heights that they fill.

import sorted
import ./bounded { Bounded }
import ./geometry { Span }
import ./outline { Outline, max_contours }

// Returns the stretches of the y axis that have ink, with bare paper between them.
pub fn of(outline: Outline) -> Bounded<Span, max_contours> {
  var spans = Bounded<Span, max_contours>.new(Span {})
  for contour in outline.contours.items() { spans.add(contour.y) }
  sorted.sort_unstable(edit spans.items(), (a, b) => a.low < b.low)

  var bands = Bounded<Span, max_contours>.new(Span {})
  for span in spans.items() {
    if edit bands.items().last() is some(band) and band.distance_to(span) <= 0 {
      band = band.joined(span)
    } else {
      bands.add(span)
    }
  }

  bands
}

// Returns the letter's heights, or none if the glyph is blank. The letter is the tallest band.
pub fn letter(outline: Outline) -> Span? { of(outline).items().max_by(band => band.width()) }

// Returns the heights of all that's below the letter, and of all that's above it.
pub fn accents(outline: Outline) -> Bounded<Span, 2> {
  list = of(outline)
  bands = list.items()
  var found = Bounded<Span, 2>.new(Span {})
  tallest = bands.find_max_by(band => band.width()) else return found
  if tallest > 0 { found.add(bands[0].joined(bands[tallest - 1])) }
  if tallest + 1 < bands.size { found.add(bands[tallest + 1].joined(bands[bands.size - 1])) }
  found
}

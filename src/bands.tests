import /tests/helpers/builder { box, font_of_parts }
import ./font { Font }

// Each contour is its bottom and its top, in font units.
fn accents_among(contours: [(Int, Int)]) -> List<(Int, Int)> {
  bytes = font_of_parts([contours.map(((bottom, top)) => box(0, bottom, 100, top))])
  var outline = Outline.new()
  outline.load(Font.open(bytes), 0)
  accents(outline).items().map(span => (Int(span.low) / 32, Int(span.high) / 32))
}

test "all that's above a letter is one accent, and all that's below it another" {
  expect accents_among([(1600, 1700), (0, 1000), (-400, -200), (1200, 1400)])
    == [(-400, -200), (1200, 1700)]
}

test "what reaches a letter's heights is part of it" {
  expect accents_among([(1000, 1200), (-400, 10), (0, 1000)]) == []
  expect accents_among([]) == []
}

import /tests/helpers/builder { Contour, box, font_of_parts, oval, polygon }
import ./font { Font }

// Returns each accent's role, and its left and right sides in font units.
fn accents_of(parts: [List<Contour>]) -> List<(Role, Int, Int)> {
  bytes = font_of_parts(parts)
  Anatomy.afresh(Outline.of(Font.open(bytes), 0)).accents
    .items()
    .map(each => (each.role, Int(each.bounds.x.low) / 32, Int(each.bounds.x.high) / 32))
}

fn letter_l() -> List<Contour> { [box(200, 0, 384, 1493), box(200, 0, 1100, 120)] }

test "an accent is found beside its letter, even inside its box" {
  tonos = polygon([(-260, 1262), (-110, 1262), (220, 1638), (20, 1638)])
  caron = box(700, 1100, 850, 1493)
  expect accents_of([letter_l(), [tonos, caron]]) == [(:left, -260, 220), (:right, 700, 850)]
}

test "all that's above a letter is one accent, and so is all that's below it" {
  marks: List<Contour> = [
    oval(0, 1600, 200, 1800),
    oval(400, 1600, 600, 1800),
    box(300, -300, 500, -1),
  ]
  expect accents_of([letter_l() + marks]) == [(:above, 0, 600), (:below, 300, 500)]
}

test "a serif that only meets its letter along one side is no accent" {
  serif = each(box(10, 0, 200, 102), box(100, 1493, 500, 1600))
  expect accents_of([letter_l(), [serif]]) == []
}

test "a hole is no accent, and nor is a second tall piece of a letter" {
  bowl: List<Contour> = [oval(200, 0, 900, 700), oval(700, 150, 400, 550)]
  expect accents_of([letter_l() + bowl + [box(1300, 0, 1484, 1063)]]) == []
}

test "a dot in a hole is the letter's, but one that's only inside its box is an accent" {
  dot = box(550, 650, 750, 850)
  expect accents_of([[oval(0, 0, 1300, 1493), oval(1100, 150, 200, 1340), dot]]) == []

  letter = polygon([(0, 0), (1100, 0), (1100, 120), (184, 120), (184, 1493), (0, 1493)])
  expect accents_of([[letter, dot]]) == [(:right, 550, 750)]
}

test "a ring that dips into its letter is an accent, with its hole" {
  ring: List<Contour> = [oval(500, 1380, 1000, 1900), oval(880, 1500, 620, 1780)]
  bytes = font_of_parts([letter_l(), ring])
  roles = Anatomy.afresh(Outline.of(Font.open(bytes), 0)).roles
  expect roles[..8].all(role => role is :letter) and roles[8..16].all(role => role is :right)
}

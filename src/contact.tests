import /tests/helpers/builder { Contour, box, font_of_parts }
import ./font { Font }

// A pixel is 128 font units, and the letter is a stem that's 2 pixels by 8.
fn touching(marks: List<Contour>) -> List<Role> {
  bytes = font_of_parts([[box(0, 0, 256, 1024)], marks])
  outline = Outline.of(Font.open(bytes), 0)
  anatomy = Anatomy.afresh(outline)
  anatomy.accents.items()
    .filter(accent => touches_afresh(outline, anatomy, accent, Grid.plain(1024)))
    .map(accent => accent.role)
}

test "dark pixels touch at a side or at any corner" {
  expect touching([box(260, 512, 384, 640)]) == [:right]
  expect touching([box(0, 1030, 128, 1152)]) == [:above]
  left = each(-124, 260)
  expect touching([box(left, 1028, left + 120, 1152), box(left, -128, left + 120, -4)])
    == [:above, :below]
}

test "a pixel is dark from half of full ink" {
  expect touching([box(320, 512, 512, 640)]) == [:right]
  expect touching([box(321, 512, 512, 640)]) == []
}

test "one accent that touches doesn't speak for another" {
  expect touching([box(-128, 512, -4, 640), box(384, 512, 512, 640)]) == [:left]
}

test "two pieces of an accent may touch each other" {
  expect touching([box(384, 512, 510, 640), box(514, 512, 640, 640)]) == []
}

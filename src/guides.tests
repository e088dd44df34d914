fn row_for(units: Int, is_top: Bool, pixels_per_em: Int, ascender: i16 = 32_000) -> Int? {
  style = Style {
    ascent: 0,
    descent: 0,
    line_gap: 0,
    upright_stem: 0,
    level_stem: 0,
    overshoot: 24,
    guides: [1050, 1450, ascender, -420],
  }

  (try guided(style, Coordinate(units * 32), is_top, pixels_per_em * 64)).position / pixel
}

test row_for {
  // These are 9.23 and 9.43 pixels up, and would round apart.
  1050, true, 18  => 9
  1074, true, 18  => 9
  -24, false, 18  => 0
  -444, false, 18 => -4
  // At a large size, the overshoot shows.
  1050, true, 100 => 52
  1074, true, 100 => 53
  -24, false, 100 => -1
  // A side may miss its guide or its overshoot by a hundredth of an em.
  1030, true, 18  => 9
  1094, true, 18  => 9
  20, false, 18   => 0
  1029, true, 18  => none
  1095, true, 18  => none
  // These are off the guides, or on their wrong sides.
  1200, true, 18  => none
  1050, false, 18 => none
  0, true, 18     => none
}

test "an O keeps to the capitals, unless only the ascenders are under half a pixel from it" {
  expect [1450, 1474, 1490].map(top => row_for(top, true, 20, 1490)) == [14, 14, 15]
  expect [1450, 1474, 1490].map(top => row_for(top, true, 57, 1490)) == [41, 42, 42]
  expect [1450, 1474, 1490].map(top => row_for(top, true, 61, 1490)) == [43, 45, 45]
}

fn row_for(units: Int, is_top: Bool, pixels_per_em: Int) -> Int? {
  style = Style {
    ascent: 0,
    descent: 0,
    line_gap: 0,
    upright_stem: 0,
    level_stem: 0,
    overshoot: 24,
    guides: [1050, 1450, 32_000, -420],
  }

  (try guided(style, Coordinate(units * 32), is_top, pixels_per_em * 64)).position / pixel
}

test row_for {
  // These are 9.23 and 9.43 pixels up, and would round apart.
  1050, true, 18  => 9
  1074, true, 18  => 9
  -24, false, 18  => 0
  -444, false, 18 => -4
  // At a large size, the overshoot shows.
  1050, true, 100 => 52
  1074, true, 100 => 53
  -24, false, 100 => -1
  // These are off the guides, or on their wrong sides.
  1200, true, 18  => none
  1050, false, 18 => none
  0, true, 18     => none
}

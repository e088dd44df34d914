// The faces and the letters that several files of tests draw.

import ./builder { Contour, Face, box, oval, polygon }

pub const basic = Face {}

pub const serif = Face {
  upright_stem: 184,
  level_stem: 120,
  overshoot: 29,
  guides: [1063, 1493, 1556, -426],
}

pub const bold_serif = Face { ..serif, upright_stem: 354 }

pub const sans = Face {
  ascent: 1901,
  descent: 483,
  line_gap: 0,
  upright_stem: 184,
  level_stem: 156,
  overshoot: 29,
  guides: [1120, 1493, 1556, -426],
}

pub fn serif_e(serif_thickness: Int, is_mirrored: Bool = false) -> List<Contour> {
  [
    (300, 0, 484, 1493),
    (300, 0, 1300, 120),
    (300, 750, 1100, 870),
    (300, 1373, 1300, 1493),
    (110, 0, 300, serif_thickness),
    (110, 1493 - serif_thickness, 300, 1493),
  ].map(((left, bottom, right, top)) => {
    if is_mirrored {
      box(1410 - left, bottom, 1410 - right, top)
    } else {
      box(left, bottom, right, top)
    }
  })
}

pub fn bold_u() -> List<Contour> {
  [
    box(200, 0, 554, 1063),
    box(914, 0, 1268, 1063),
    box(200, 0, 1268, 120),
    box(48, 942, 554, 1063),
    box(784, 942, 1268, 1063),
  ]
}

pub fn bold_dots() -> List<Contour> { [oval(330, 1320, 620, 1610), oval(780, 1320, 1070, 1610)] }

pub fn serif_o() -> List<Contour> { [oval(102, -28, 1130, 1092), oval(916, 92, 316, 972)] }

pub fn serif_dots() -> List<Contour> { [oval(304, 1336, 538, 1570), oval(694, 1336, 928, 1570)] }

// Returns an E, and the accent that stands beside it in a Greek Έ.
pub fn greek_epsilon(has_serifs: Bool) -> (List<Contour>, List<Contour>) {
  letter: List<Contour> = [
    box(400, 0, 584, 1493),
    box(400, 0, 1400, 120),
    box(400, 750, 1200, 870),
    box(400, 1373, 1400, 1493),
  ]

  corners: List<(Int, Int)> = [(-60, 1262), (90, 1262), (420, 1638), (220, 1638)]
  if not has_serifs { return (letter, [polygon(corners)]) }
  serifs: List<Contour> = [box(210, 0, 400, 102), box(210, 1391, 400, 1493)]
  (letter + serifs, [polygon(corners.map(((x, y)) => (x - 190, y)))])
}

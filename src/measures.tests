import /tests/helpers/builder { Component, Contour, Glyph, box, font_of, oval, polygon }

// Every other letter from a to z is blank.
fn style_of(letters: [(u8, Glyph)]) -> Style {
  var glyphs = List.filled(26, Glyph {}), outline = Outline.new(), sweep = Sweep.new()
  for (letter, glyph) in letters { glyphs[letter - 'a'] = glyph }
  bytes = font_of(glyphs)
  measured(Font.open(bytes), edit outline, edit sweep)
}

fn drawn(contours: List<Contour>) -> Glyph { Glyph { contours } }

expect style_of([]) == Style {
  ascent: 1900,
  descent: 500,
  line_gap: 100,
  upright_stem: 0,
  level_stem: 0,
  overshoot: 0,
  guides: [0; 4],
}

test "a guide comes from the first of its letters that can be drawn and has an outline" {
  (first, second, guide, sign) = each(('x', 'z', 0, 1), ('l', 'd', 2, 1), ('p', 'q', 3, -1))
  (short, tall) = (drawn([box(0, -100, 50, 100)]), drawn([box(0, -200, 50, 200)]))
  useless = each(Glyph {}, drawn([box(0, -100, 9000, 100)]))
  expect style_of([(u8(first), short), (u8(second), tall)]).guides[guide] == 100 * sign
  expect style_of([(u8(first), useless), (u8(second), tall)]).guides[guide] == 200 * sign
}

test "tops, bottoms and middles count control points" {
  // The ink is from -50 to 500 and from 0 to 1,000 across. The points reach 2,000 across.
  arches = Contour { start: (0, 0), pieces: [:curve(500, 1000, 1000, 0), :curve(500, -100, 0, 0)] }

  expect style_of([('x', drawn([arches]))]).guides[0] == 1000
  expect style_of([('o', drawn([arches]))]).overshoot == 100
  nose = Contour { start: (0, 0), pieces: [:curve(2000, 500, 0, 1000), :line(0, 0)] }
  expect style_of([('o', drawn([nose, box(990, -70, 1010, -30)]))]).level_stem == 40
}

test "an upright stem is the leftmost run of ink, a third of the way up" {
  wedge = polygon([(0, 0), (300, 0), (0, 900)])
  expect style_of([('n', drawn([box(500, 0, 550, 600), wedge]))]).upright_stem == 200
  expect style_of([('l', drawn([box(0, 0, 90, 900), box(50, 0, 150, 900)]))]).upright_stem == 150
  expect style_of([('l', drawn([box(0, 400, 90, 900)])), ('n', drawn([wedge]))]).upright_stem == 0
}

test "an o gives the level stem, and the overshoot if it has any" {
  bottom = each(-28, 0, 30)
  style = style_of([('o', drawn([oval(102, bottom, 1130, 1092), oval(915, 92, 317, 952)]))])
  expect style.level_stem == 92 - bottom and style.overshoot == max(-bottom, 0)
}

test "a letter is measured with its components in place" {
  halved = Glyph { components: [Component { glyph: 0, y: 100, matrix: [2048, 0, 0, 2048] }] }
  style = style_of([('a', drawn([box(0, 0, 200, 1001)])), ('l', halved)])
  expect style.upright_stem == 100 and style.guides[2] == 601
}

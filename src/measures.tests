import /tests/helpers/builder { Component, Contour, Glyph, box, font_of, oval, polygon }
import /tests/helpers/drawing { convert }
import /tests/helpers/truetype_builder {
  Entry, File, Use, cmap, composite, one, round, simple, square,
}

// Every other letter from a to z is blank.
fn style_of(letters: [(u8, Glyph)]) -> Style {
  var glyphs = List.filled(26, Glyph {}), outline = Outline.new(), sweep = Sweep.new()
  for (letter, glyph) in letters { glyphs[letter - 'a'] = glyph }
  bytes = font_of(glyphs)
  measured(Font.open(bytes), edit outline, edit sweep)
}

fn glyph_of(contours: List<Contour>) -> Glyph { Glyph { contours } }

expect style_of([]) == Style {
  ascent: 1900,
  descent: 500,
  line_gap: 100,
  upright_stem: 0,
  level_stem: 0,
  overshoot: 0,
  guides: [0; 4],
}

test "a guide comes from the first of its letters that can be drawn and has an outline" {
  (first, second, guide, sign) = each(('x', 'z', 0, 1), ('l', 'd', 2, 1), ('p', 'q', 3, -1))
  (short, tall) = (glyph_of([box(0, -100, 50, 100)]), glyph_of([box(0, -200, 50, 200)]))
  useless = each(Glyph {}, glyph_of([box(0, -100, 9000, 100)]))
  expect style_of([(u8(first), short), (u8(second), tall)]).guides[guide] == 100 * sign
  expect style_of([(u8(first), useless), (u8(second), tall)]).guides[guide] == 200 * sign
}

test "tops, bottoms and middles count control points" {
  // The ink is from -50 to 500 and from 0 to 1,000 across. The points reach 2,000 across.
  arches = Contour { start: (0, 0), pieces: [:curve(500, 1000, 1000, 0), :curve(500, -100, 0, 0)] }

  expect style_of([('x', glyph_of([arches]))]).guides[0] == 1000
  expect style_of([('o', glyph_of([arches]))]).overshoot == 100
  nose = Contour { start: (0, 0), pieces: [:curve(2000, 500, 0, 1000), :line(0, 0)] }
  expect style_of([('o', glyph_of([nose, box(990, -70, 1010, -30)]))]).level_stem == 40
}

test "an upright stem is the leftmost run of ink, a third of the way up" {
  wedge = polygon([(0, 0), (300, 0), (0, 900)])
  expect style_of([('n', glyph_of([box(500, 0, 550, 600), wedge]))]).upright_stem == 200
  expect style_of([('l', glyph_of([box(0, 0, 90, 900), box(50, 0, 150, 900)]))]).upright_stem == 150
  expect style_of([('l', glyph_of([box(0, 400, 90, 900)])), ('n', glyph_of([wedge]))]).upright_stem
    == 0
}

test "an o gives the level stem, and the overshoot if it has any" {
  bottom = each(-28, 0, 30)
  style = style_of([('o', glyph_of([oval(102, bottom, 1130, 1092), oval(915, 92, 317, 952)]))])
  expect style.level_stem == 92 - bottom and style.overshoot == max(-bottom, 0)
}

test "a letter is measured with its components in place" {
  halved = Glyph { components: [Component { glyph: 0, y: 100, matrix: [2048, 0, 0, 2048] }] }
  style = style_of([('a', glyph_of([box(0, 0, 200, 1001)])), ('l', halved)])
  expect style.upright_stem == 100 and style.guides[2] == 601
}

// Returns the upright stem, the level stem, the overshoot and the guides that a TrueType file gets.
// The letters come in rising order, and each has a glyph of its own.
fn converted_measures(letters: [(Int, Entry)]) -> (Int, Int, Int, [i16; 4]) {
  runs = List.filled_by(letters.size, index => one(letters[index].0, index + 1))
  bytes = convert(File { glyphs: letters.map(letter => letter.1), cmap: cmap(runs) }.bytes())
  style = Font.open(bytes).style
  (style.upright_stem, style.level_stem, style.overshoot, style.guides)
}

test "a font of four Cyrillic letters is measured, unless a Latin one comes first" {
  pe = [square(200, 0, 390, 1063), square(900, 0, 1100, 1063), square(200, 943, 1100, 1063)]
  cyrillic: List<(Int, Entry)> = [
    (0x43E, simple([round(102, -28, 1130, 1092), round(915, 92, 317, 952)])),
    (0x43F, simple(pe)),
    (0x440, simple([square(200, -426, 390, 1063)])),
    (0x445, simple([square(100, 0, 1100, 1063)])),
  ]
  expect converted_measures(cyrillic) == (190, 120, 28, [1063, 0, 0, -426])
  expect converted_measures([(Int('l'), simple([square(200, 0, 384, 1556)]))] + cyrillic)
    == (184, 120, 28, [1063, 0, 1556, -426])
  expect converted_measures([(Int('l'), composite([Use { glyph: 1 }]))] + cyrillic)
    == converted_measures(cyrillic)
}

test "the capitals' guide comes from H, T or Н" {
  letters = [0x48, 0x54, 0x41D].map(letter => (letter, simple([square(0, 0, 99, letter)])))
  first = each(0..3)
  expect converted_measures(letters[first..]).3[1] == letters[first].0
}

test "a font of just E, O and w is measured, unless an x comes first" {
  letters: List<(Int, Entry)> = [
    ('E', simple([square(200, 0, 402, 1493)])),
    ('O', simple([round(100, -29, 1100, 1521), round(916, 135, 284, 1357)])),
    ('w', simple([square(100, 0, 1100, 1063)])),
  ]
  expect converted_measures(letters) == (202, 164, 29, [1063, 1493, 0, 0])
  expect converted_measures(letters + [(Int('x'), simple([square(100, 0, 1100, 1100)]))])
    == (202, 164, 29, [1100, 1493, 0, 0])

  // This e is glyph 3.
  expect converted_measures(letters[..2] + [(Int('e'), composite([Use { glyph: 3 }])), letters[2]])
    == converted_measures(letters)
}

// Each measure's letters, in the order of NOTES.md's table.
const measured_letters: List<Text> = [
  "xzхvwuκπ", "HTНELNΗΕ", "ldhbk", "pqрρμ", "oоecOCοΟ", "lnпhrHEηΗ",
]

type Fate = missing | blank | bad | kept

test "each measure comes from the first of its letters that's left in a font" (fates: [Fate; 38]) {
  all = Set.of(measured_letters.flat_map(letters => letters.char_list().map(c => Int(c))))
    .keys()
    .sorted()

  // Each letter is a box, and no two have a side or a thickness in common.
  var letters = List<(Int, Entry)>()
  for i, letter in all {
    match fates[i] {
      :missing => {}
      :blank => letters.push((letter, Entry {}))
      :bad => letters.push((letter, simple([square(0, 0, 9000, 99)])))
      :kept => letters.push((letter, simple([square(0, -1 - i, 101 + i, 1001 + i)])))
    }
  }

  firsts = measured_letters.map(row => {
    row.char_list().filter_map(c => all.find(Int(c))).first_where(i => fates[i] is :kept)
  })

  [x, capital, ascender, descender, bowl, stem] = firsts else panic("six measures")
  (upright_stem, level_stem, overshoot, guides) = converted_measures(letters)
  expect guides[..3].map(guide => Int(guide))
    == [x, capital, ascender].map(first => first.map(i => 1001 + i) else 0)
  expect guides[3] == (descender.map(i => -1 - i) else 0)
  expect overshoot == (bowl.map(i => 1 + i) else 0)
  expect level_stem == (bowl.map(i => 1002 + 2 * i) else 0)
  expect upright_stem == (stem.map(i => 101 + i) else 0)
}

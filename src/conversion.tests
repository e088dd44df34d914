import /glyphs { Renderer, converted_size }
import /tests/helpers/builder { Corners, Face, Glyph, box, font_of, oval }
import /tests/helpers/drawing { convert, draw_character }
import /tests/helpers/truetype_builder {
  Dot, Entry, File, Run, Use, cmap, composite, file_of, longs, one, round, simple, square, words,
}

// The glyphs are for the characters from A on.
fn lettered(glyphs: List<Entry>) -> File {
  File { glyphs, cmap: cmap([Run { first: 'A', last: 'A' + glyphs.size - 1, glyph: 1 }]) }
}

// Compares a character with an outline in a font that has the same measures.
fn draws_as(bytes: [u8], character: u32, glyph: Glyph) -> Bool {
  Style { upright_stem, level_stem, overshoot, guides, .. } = Font.open(bytes).style
  [a, b, c, d] = guides
  face = Face { upright_stem, level_stem, overshoot, guides: [a, b, c, d] }
  plain = font_of([glyph], face)
  [16 * 64, 37 * 64, 128 * 64].all(size => [false, true].all(snap => {
    draw_character(bytes, character, size, snap) == draw_character(plain, 'a', size, snap)
  }))
}

fn block(left: Int, bottom: Int, right: Int, top: Int, advance: Int = 1200) -> Glyph {
  Glyph { contours: [box(left, bottom, right, top)], advance }
}

fn spacing(file: File) -> (Int, Int, Int) {
  bytes = convert(file.bytes())
  style = Font.open(bytes).style
  (style.ascent, style.descent, style.line_gap)
}

test "points and advances are scaled to 2,048 units to the em" {
  has_long_offsets = each(false, true)
  small = lettered([simple([square(100, 0, 190, 700)], 290)])
  grown = convert(File { ..small, units_per_em: 1000, has_long_offsets }.bytes())
  expect draws_as(grown, 'A', block(205, 0, 389, 1434, 594))

  large = lettered([simple([square(-3, -1, 401, 2001)], 801)])
  shrunk = convert(File { ..large, units_per_em: 4096, has_long_offsets }.bytes())
  expect draws_as(shrunk, 'A', block(-2, -1, 201, 1001, 401))
}

test spacing {
  File { cmap: cmap([]), units_per_em: 1000, spacing: [800, -200, -50] } => (1638, 410, 0)
  File { cmap: cmap([]), spacing: [-1, 1, 7] }                           => (0, 0, 7)
  File { cmap: cmap([]), units_per_em: 16, spacing: [511, -32768, 512] } => (65408, 65535, 65535)
}

test "an oval of control points is drawn, and a space takes the last advance" {
  glyph = simple([round(101, 0, 1100, 1001), [Dot { x: 3000, y: 3000 }]])
  bytes = convert(File { ..lettered([glyph, Entry { advance: 5 }]), unlisted_advances: 1 }.bytes())
  curves = builder.Contour {
    start: (601, 0),
    pieces: [
      :curve(101, 0, 101, 501),
      :curve(101, 1001, 601, 1001),
      :curve(1100, 1001, 1100, 501),
      :curve(1100, 0, 601, 0),
    ],
  }

  expect draws_as(bytes, 'A', Glyph { contours: [curves] })
  space = draw_character(bytes, 'B', 16 * 64)
  expect space.pixels.is_empty() and space.metrics.advance == 9
}

test "components are placed, scaled and nested, and needn't have a character" {
  glyphs: List<Entry> = [
    simple([square(0, 0, 800, 200)]),
    composite([Use { glyph: 1, x: 100, y: 1200, scale: [8192] }]),
    composite([Use { glyph: 1, x: 900, scale: [-16384, 24576] }]),
    composite([Use { glyph: 1, x: 500, scale: [0, 16384, -16384, 0] }]),
    composite([Use { glyph: 4, x: 100, y: 100, scale: [8192] }]),
  ]
  bytes = convert(File { glyphs, cmap: cmap([Run { first: 'A', last: 'D', glyph: 2 }]) }.bytes())
  expect draws_as(bytes, 'A', block(100, 1200, 500, 1300))
  expect draws_as(bytes, 'B', block(100, 0, 900, 300))
  expect draws_as(bytes, 'C', block(300, 0, 500, 800))
  expect draws_as(bytes, 'D', block(250, 100, 350, 500))
  expect Font.open(bytes).find(each(0, 0x11_0000, 0xFFFE_0004, 0xFFFF_0004, 0xFFFF_FFFF)) is none
}

test "a component can cut a hole in another, unless the font is in the older format" {
  (outer, hole) = (square(0, 0, 1024, 1024), square(768, 256, 256, 768))
  glyphs: List<Entry> = [
    simple([outer]),
    simple([hole]),
    simple([square(256, 256, 768, 768)]),
    composite([Use { glyph: 1 }, Use { glyph: 2 }]),
    composite([Use { glyph: 4 }]),
    composite([Use { glyph: 1 }, Use { glyph: 3, x: 1024, scale: [-16384, 16384] }]),
    composite([Use { glyph: 1 }, Use { glyph: 3 }]),
    composite([Use { glyph: 2 }]),
  ]
  (bytes, snap) = (convert(lettered(glyphs).bytes()), each(false, true))
  for (character, black) in [('D', 48), ('E', 48), ('F', 48), ('G', 64), ('H', 16)] {
    pixels = draw_character(bytes, u32(character), 16 * 64, snap).pixels
    expect pixels.count(gray => gray == 255) == black and pixels.all(gray => gray is 0 | 255)
  }

  older = font_of(
    [
      Glyph { components: [builder.Component { glyph: 1 }, builder.Component { glyph: 2 }] },
      block(1024, 0, 0, 1024),
      block(256, 256, 768, 768),
    ],
    Face { guides: [0; 4] },
  )
  expect draw_character(older, 'a', 16 * 64, snap).pixels == List.filled(64, 255)
}

// How a component is placed in the square from (0, 0) to (1536, 1536).
type Pose = upright | mirrored | upside_down | turned

fn Pose.place(self, glyph: Int) -> Use {
  match self {
    :upright => Use { glyph }
    :mirrored => Use { glyph, x: 1536, scale: [-16384, 16384] }
    :upside_down => Use { glyph, y: 1536, scale: [16384, -16384] }
    :turned => Use { glyph, x: 1536, scale: [0, 16384, -16384, 0] }
  }
}

fn Pose.apply(self, dot: Dot) -> Dot {
  match self {
    :upright => dot
    :mirrored => Dot { ..dot, x: 1536 - dot.x }
    :upside_down => Dot { ..dot, y: 1536 - dot.y }
    :turned => Dot { ..dot, x: 1536 - dot.y, y: dot.x }
  }
}

data Figure { corners: Corners, is_round: Bool, pose: Pose, outer_pose: Pose }

test "a glyph draws as one that has all of its components' contours as its own" (
  figures: [Figure; 3],
) {
  // Each step takes the glyph so far as one component, and a new contour as the other.
  var glyphs: List<Entry> = [Entry {}], contours = List<List<Dot>>()
  for Figure { corners, is_round, pose, outer_pose } in figures {
    dots = corners.map(((x, y)) => Dot { x: 256 * x, y: 256 * y, is_on: not is_round })
    uses = [outer_pose.place(glyphs.size), pose.place(glyphs.size + 1)]
    glyphs.extend([simple([dots]), composite(uses)])
    contours = contours.map(contour => contour.map(dot => outer_pose.apply(dot)))
    contours.push(dots.map(dot => pose.apply(dot)))
  }

  runs = [one('1', glyphs.size), one('2', glyphs.size + 1)]
  bytes = convert(File { glyphs: glyphs + [simple(contours)], cmap: cmap(runs) }.bytes())
  for snap in [false, true] {
    expect draw_character(bytes, '1', 21 * 64, snap) == draw_character(bytes, '2', 21 * 64, snap)
  }
}

fn three_glyphs(runs: [Run], format: Int = 12) -> List<u8> {
  glyphs = List.filled_by(3, index => simple([square(0, 0, 200 + 100 * index, 900)]))
  File { glyphs, cmap: cmap(runs, format) }.bytes()
}

test "characters that share a glyph draw alike, and those with none aren't found" {
  runs = [one('A', 1), one('B', 0), one('C', 4), one(0x391, 1)]
  bytes = convert(three_glyphs(runs, each(4, 12)))
  expect draws_as(bytes, 'A', block(0, 0, 200, 900))
    and draws_as(bytes, 0x391, block(0, 0, 200, 900))
  expect Font.open(bytes).find(each('B', 'C', 'D')) is none
}

test "a range that runs to 0xFFFFFFFF only gives the glyphs that there are" {
  bytes = convert(three_glyphs([Run { first: 0x1_0000, last: 0xFFFF_FFFF, glyph: 1 }]))
  font = Font.open(bytes)
  expect font.glyph_count == 3
  expect [0x1_0000, 0x1_0001, 0x1_0002].all(character => font.find(u32(character)) is not none)
}

test "a glyph with the most components can be shared too" {
  glyphs: List<Entry> = [
    simple([square(0, 0, 99, 99)]),
    composite(List.filled(63, Use { glyph: 1 })),
  ]
  bytes = convert(File { glyphs, cmap: cmap([one('A', 2), one('B', 2)]) }.bytes())
  expect draws_as(bytes, each('A', 'B'), block(0, 0, 99, 99))
}

// A font has glyphs 0 to 5, so a sixth is missing.
type Number = Int where 0 <= it <= 6
type Placings = List<(Number, i8, Bool)> where 1 <= it.size <= 2
type Design = stem(u8) | ring(u8) | parts(Placings)

// Returns a design as TrueType has it, and as FORMAT.md does.
fn both_ways(design: Design, advance: Int) -> (Entry, Glyph) {
  match design {
    :stem(x) => (simple([square(x, 0, 400, 1400)], advance), block(x, 0, 400, 1400, advance))
    :ring(y) => (
      simple([round(0, 0, 1000, 1100), round(800, 2 * Int(y), 200, 900)], advance),
      Glyph { contours: [oval(0, 0, 1000, 1100), oval(800, 2 * Int(y), 200, 900)], advance },
    )
    :parts(placings) => (
      composite(
        placings.map(((glyph, at, is_small)) => Use {
          glyph,
          y: 12 * Int(at),
          scale: if is_small { [4096] } else { [] },
        }),
        advance,
      ),
      Glyph {
        components: placings.map(((glyph, at, is_small)) => builder.Component {
          glyph,
          y: 12 * Int(at),
          matrix: if is_small { [1024, 0, 0, 1024] } else { [4096, 0, 0, 4096] },
        }),
        advance,
      },
    )
  }
}

test "each character draws as its own glyph, however they're shared and nested" (
  designs: [Design; 5],
  numbers: [Number; 6],
) {
  pairs = List.filled_by(5, index => both_ways(designs[index], 900 + 100 * index))
  runs = List.filled_by(6, index => one('1' + index, numbers[index]))
  bytes = convert(File { glyphs: pairs.map(pair => pair.0), cmap: cmap(runs) }.bytes())
  no_measures = Face { upright_stem: 0, level_stem: 0, overshoot: 0, guides: [0; 4] }
  plain = font_of([Glyph {}] + pairs.map(pair => pair.1), no_measures)
  for index, number in numbers {
    character = u32('1' + index)
    expect (Font.open(bytes).find(character) is none) == (number is 0 | 6)
    if number is 0 | 6 { continue }
    expected = draw_character(plain, u32('a' + number), 16 * 64) catch _ {
      expect draw_character(bytes, character, 16 * 64) fails
      continue
    }

    expect draw_character(bytes, character, 16 * 64) == expected
  }
}

test "bad glyphs are found but refused, and the rest are drawn" {
  stem = simple([square(200, 0, 384, 1493)])
  glyphs: List<Entry> = [
    stem,
    composite([Use { glyph: 2 }]),
    composite([Use { glyph: 1 }, Use { glyph: 2 }]),
    composite([Use { glyph: 1, flags: 0 }]),
    Entry { bytes: words([1, 0, 0, 0, 0, 65534, 0] + List.filled(255, 0x39FF) + [0x39FE]) },
    stem,
  ]
  runs = [
    Run { first: 'A', last: 'E', glyph: 2 },
    one('I', 1),
    Run { first: 'a', last: 'e', glyph: 2 },
  ]
  whole = File { glyphs, cmap: cmap(runs) }.bytes()
  bytes = convert(whole[..whole.size - 4])
  for character in "ABCDEabcde".bytes { expect draw_character(bytes, character, 16 * 64) fails }
  expect draws_as(bytes, 'I', block(200, 0, 384, 1493))
}

test "a few glyphs may share an outline, even one with thousands of one-point contours" {
  dotted = simple([square(0, 0, 99, 99)] + List.filled(5000, List.filled(1, Dot { x: 7, y: 7 })))
  file = File { ..lettered([dotted] + List.filled(6, Entry {})), has_long_offsets: true }
  var tables = file.tables()
  end = tables["glyf"].size
  tables["loca"] = longs([0, 0, end, 0, end, 0, end, 0, end])
  expect draws_as(convert(file_of(tables)), each('A', 'G'), block(0, 0, 99, 99))
}

fn expect_refused(truetype: [u8], problem: Problem) {
  var renderer = Renderer.new(), buffer = List.filled(500, u8(7))
  expect converted_size(truetype) fails sizing and sizing == problem
  expect renderer.convert(truetype, edit buffer) fails writing and writing == problem
  expect buffer.all(byte => byte == 7)
}

test "a file that's refused leaves the buffer as it was" {
  file = lettered([simple([square(0, 0, 99, 99)])])
  good = file.bytes()
  for signature in ["OTTO", "ttcf", "wOFF", "wOF2"] {
    expect_refused(concat([signature, good[4..]]), :unsupported)
  }

  expect convert(concat(["true", good[4..]])) == convert(good)
  expect_refused([], :not_a_font)
  expect_refused(font_of([Glyph {}]), :not_a_font)

  var tables = file.tables()
  _ = tables.swap_remove("hmtx")
  expect_refused(file_of(tables), :damaged_font)
  expect_refused(File { ..file, units_per_em: 15 }.bytes(), :damaged_font)
  expect_refused(good[..40], :damaged_font)
  overlapping = [Run { first: 'A', last: 'C', glyph: 1 }, Run { first: 'C', last: 'D', glyph: 1 }]
  for format in [4, 12] {
    expect_refused(three_glyphs(overlapping, format), :damaged_font)
  }
}

test "a buffer that's a byte short is refused, and left as it was" {
  good = three_glyphs([one('A', 1)])
  var renderer = Renderer.new(), buffer = List.filled(converted_size(good) - 1, u8(7))
  expect renderer.convert(good, edit buffer) fails :buffer_too_small
  expect buffer.all(byte => byte == 7)
}

test "a font may need 65,535 glyphs, and no more" {
  // Glyph 1 is only used as a component, and glyph 258 isn't used.
  glyphs = [Entry {}, composite([Use { glyph: 1 }])] + List.filled(256, Entry {})
  runs = List.filled_by(255, i => Run { first: 256 * i, last: 256 * i + 255, glyph: 2 })
  most = runs + [Run { first: 0x1_0000, last: 0x1_0000 + 253, glyph: 2 }]
  bytes = convert(File { glyphs, cmap: cmap(most) }.bytes())
  expect Font.open(bytes).glyph_count == 65535
  expect draw_character(bytes, 0x1_0000, 16 * 64) succeeds
  expect_refused(File { glyphs, cmap: cmap(most + [one(0x2_0000, 2)]) }.bytes(), :too_complex)
}

import /tests/helpers/truetype_builder { Entry, File, file_of }

fn three_glyphs() -> File {
  File {
    glyphs: [
      Entry { bytes: [1, 2], advance: 500 },
      Entry { bytes: [3, 4], advance: 600 },
      Entry {},
    ],
    unlisted_advances: 1,
  }
}

fn with_signature(signature: Str) -> List<u8> { concat([signature, three_glyphs().bytes()[4..]]) }

test "glyphs are found by short or long offsets, and those at the end share an advance" {
  bytes = File { ..three_glyphs(), has_long_offsets: each(false, true) }.bytes()
  file = TrueType.open(bytes)
  expect (file.ascender, file.descender, file.line_gap) == (1900, -500, 100)
  expect try file.glyph_bytes(1) == [1, 2] and try file.glyph_bytes(2) == [3, 4]
  expect (try file.glyph_bytes(3)).is_empty() and file.glyph_bytes(4) is none
  expect (file.advance(1), file.advance(2), file.advance(3)) == (500, 600, 600)
}

test "a file is told by its first four bytes" {
  expect TrueType.open(with_signature("true")) succeeds
  expect TrueType.open(with_signature(each("OTTO", "ttcf", "wOFF", "wOF2"))) fails :unsupported
  expect TrueType.open(with_signature(each("EPF1", "typ1"))) fails :not_a_font
  expect TrueType.open(three_glyphs().bytes()[..each(0..4)]) fails :not_a_font
}

test "an em has 16 to 16,384 units" {
  expect TrueType.open(File { units_per_em: each(16, 16384) }.bytes()) succeeds
  expect TrueType.open(File { units_per_em: each(0, 15, 16385) }.bytes()) fails :damaged_font
}

test "a file that lacks a table is damaged" {
  var tables = three_glyphs().tables()
  _ = tables.swap_remove(each("head", "hhea", "maxp", "hmtx", "loca", "cmap", "glyf"))
  expect TrueType.open(file_of(tables)) fails :damaged_font
}

test "a table that's too short for its contents is damaged" {
  var tables = File {}.tables()
  _ = tables[each("head", "hhea", "maxp", "hmtx", "loca")].pop()
  expect TrueType.open(file_of(tables)) fails :damaged_font
}

test "a file with no advances, or an unknown kind of offsets, is damaged" {
  expect TrueType.open(File { unlisted_advances: 1 }.bytes()) fails :damaged_font
  var tables = File { has_long_offsets: true }.tables()
  tables["head"][51] = 2
  expect TrueType.open(file_of(tables)) fails :damaged_font
}

test "a file that's cut off before its outlines is damaged" {
  bytes = three_glyphs().bytes()
  expect TrueType.open(bytes[..each(4..bytes.size - 4)]) fails :damaged_font
}

test "a cut in the outlines only costs the glyphs that lose bytes" {
  (bytes, lost) = (three_glyphs().bytes(), each(1..=4))
  file = TrueType.open(bytes[..bytes.size - lost])
  expect (file.glyph_bytes(1) is none) == (lost > 2)
  expect file.glyph_bytes(2) is none and file.glyph_bytes(3) is not none
}

test "halves round away from zero, and a middle is rounded once" {
  bytes = File { units_per_em: 4096 }.bytes()
  file = TrueType.open(bytes)
  expect [-3, -1, 0, 1, 401].map(length => file.scaled(i32(length))) == [-2, -1, 0, 1, 201]
  expect file.scaled_middle(0, 1) == 0 and file.scaled_middle(-1, -1) == -1
}

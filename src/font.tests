import /tests/helpers/builder { font_of_bodies }

fn five_glyphs() -> List<u8> { font_of_bodies(List.filled_by(5, glyph => [u8(glyph), 7])) }

test "the header is read" {
  bytes = five_glyphs()
  font = Font.open(bytes)
  expect font.glyph_count == 5 and not font.fills_together
  expect font.style == Style {
    ascent: 1900,
    descent: 500,
    line_gap: 100,
    upright_stem: 180,
    level_stem: 160,
    overshoot: 24,
    guides: [1050, 1450, 1550, -420],
  }
}

test "the magic says how components are filled" {
  var bytes = five_glyphs()
  bytes[3] = each('0', '2', '3')
  bytes.store_be32(26, crc.crc32(0, bytes[..26]))
  if bytes[3] == '2' {
    expect Font.open(bytes).fills_together
  } else {
    expect Font.open(bytes) fails :not_a_font
  }
}

expect Font.open("") fails :not_a_font
expect Font.open("OTTO and some more bytes, enough for a header") fails :not_a_font

test "a font that's cut off before its records is refused" {
  expect Font.open(five_glyphs()[..each(4..80)]) fails :damaged_font
}

test "a damaged header is refused" {
  var bytes = five_glyphs()
  bytes[each(4..30)] ^= 1
  expect Font.open(bytes) fails :damaged_font
}

test "only the font's own glyphs are found" {
  bytes = five_glyphs()
  font = Font.open(bytes)
  expect font.find('a') == 0 and font.find('e') == 4
  expect font.find('A') is none and font.find('f') is none
  expect font.body(5) fails :no_such_glyph
}

test "a font that's cut off in its last record keeps the others" {
  bytes = five_glyphs()
  font = Font.open(bytes[..bytes.size - 1])
  expect font.body(3) == [3, 7]
  expect font.body(4) fails :damaged_glyph
}

test "a damaged entry or record loses that glyph and no other" {
  // The entries and the records both happen to take 10 bytes. Flipping the low bits of a code point
  // turns it into another glyph's.
  at = each(30..130)
  damaged = u16((at - 30) / 10 % 5)
  var bytes = five_glyphs()
  bytes[at] ^= each(1, 2, 6, 128)

  font = Font.open(bytes)
  expect font.body(damaged) fails :damaged_glyph
  for glyph in [u16(0), 1, 2, 3, 4] {
    if glyph == damaged { continue }
    expect font.find(97 + u32(glyph)) == glyph and font.body(glyph) == [u8(glyph), 7]
  }
}

// Gives the last of the five glyphs these code points, and a checksum that passes.
fn relabeled(in_entry: u32, in_record: u32) -> List<u8> {
  var bytes = five_glyphs()
  bytes.store_be32(70, in_entry)
  bytes.store_be32(124, in_record)
  bytes.store_be32(120, crc.crc32(0, bytes[124..]))
  bytes
}

test "a glyph with no character can be read, but isn't found" {
  bytes = relabeled(0xFFFE_0004, 0xFFFF_0004)
  font = Font.open(bytes)
  expect font.body(4) == [4, 7]
  expect font.find(0xFFFE_0004) is none and font.find(0xFFFF_0004) is none
}

test "one glyph with no character can't pass for another" {
  bytes = relabeled(each(0xFFFE_0003, 0xFFFD_0004, 4), 0xFFFF_0004)
  expect Font.open(bytes).body(4) fails :damaged_glyph
}

test "any number is still a code point if the entry and the record agree on it" {
  code_point: u32 = each(0x11_0000, 0xFFFE_0004, 0xFFFF_0004, 0xFFFF_FFFF)
  bytes = relabeled(code_point, code_point)
  font = Font.open(bytes)
  expect font.find(code_point) == 4 and font.body(4) == [4, 7]
}

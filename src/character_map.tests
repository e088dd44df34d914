import /tests/helpers/truetype_builder {
  Encoding, Run, cmap, cmap_of, format_12, format_4, one, words,
}

// The font has glyphs 0 to 3.
fn characters(bytes: [u8]) -> List<(Int, Int)> {
  var found = List<(Int, Int)>(), rest = CharacterMap.open(bytes, 4).characters()
  while rest.next() is some(next) { found.push((next.code_point, next.glyph)) }
  found
}

test "characters may share a glyph, but glyph 0 and those past the last are none" {
  runs = [one(0x41, 1), one(0x42, 0), one(0x43, 4), one(0x391, 1)]
  expect characters(cmap(runs, each(4, 12))) == [(0x41, 1), (0x391, 1)]
}

test "a range may begin at glyph 0, and run past the last" {
  runs = [Run { first: 10, last: 19, glyph: 0 }]
  expect characters(cmap(runs, each(4, 12))) == [(11, 1), (12, 2), (13, 3)]
}

test "format 4 counts modulo 65,536, and format 12 doesn't wrap" {
  expect characters(cmap([Run { first: 10, last: 12, glyph: 0xFFFF }], 4)) == [(12, 1)]
  expect characters(cmap([Run { first: 10, last: 12, glyph: each(0xFFFF, 0xFFFF_FFFF) }])) == []
}

test "format 4 adds to the glyphs in a list, except to 0" {
  runs = [
    Run { first: 10, last: 11, glyph: 0, listed: [3, 1] },
    Run { first: 20, last: 22, glyph: 2, listed: [1, 0, 0xFFFF] },
  ]
  expect characters(cmap(runs, 4)) == [(10, 3), (11, 1), (20, 3), (22, 1)]
}

test "characters end at U+10FFFF" {
  runs = [Run { first: 0x10_FFFE, last: 0x11_0005, glyph: 1 }, one(0xFFFF_FFFF, 1)]
  expect characters(cmap(runs)) == [(0x10_FFFE, 1), (0x10_FFFF, 2)]
}

test "ranges that overlap, run backward or are out of order are damage" {
  (first, last) = each((0x43, 0x44), (0x46, 0x45), (0x30, 0x31))
  runs = [Run { first: 0x41, last: 0x43, glyph: 1 }, Run { first, last, glyph: 1 }]
  expect characters(cmap(runs, each(4, 12))) fails :damaged_font
}

expect characters(cmap([one(0x11_0001, 1), one(0x11_0000, 1)])) fails :damaged_font

test "a map that's cut off is damage" {
  bytes = cmap([Run { first: 10, last: 11, glyph: 1, listed: [1, 2] }], each(4, 12))
  expect characters(bytes[..each(0..bytes.size)]) fails :damaged_font
}

test "the closing range of format 4 may point anywhere" {
  bytes = cmap([one(10, 1)], 4)
  expect characters(bytes[..bytes.size - 2] + words([0xFFFF])) == [(10, 1)]
}

test "format 12 is preferred, wherever it comes" {
  encodings: List<Encoding> = [
    Encoding { map: format_4([one(10, 1)]) },
    Encoding { platform: 0, encoding: 4, map: format_12([one(20, 2)]) },
  ]
  expect characters(cmap_of(encodings)) == [(20, 2)]
  expect characters(cmap_of(encodings.reversed())) == [(20, 2)]
}

test "only a Unicode map of format 4 or 12 will do" {
  others: List<Encoding> = [
    Encoding { encoding: 0, map: format_4([one(10, 1)]) },
    Encoding { platform: 1, encoding: 0, map: format_12([one(10, 1)]) },
    Encoding { map: words([6, 12, 0, 10, 1, 1]) },
  ]
  expect characters(cmap_of(others[..each(0..=3)])) fails :unsupported
  unicode = Encoding { platform: 0, encoding: 3, map: format_4([one(20, 2)]) }
  expect characters(cmap_of(others + [unicode])) == [(20, 2)]
}

// Writes TrueType files for the tests.

import ./builder { put_numbers }

pub fn words(numbers: [Int]) -> List<u8> {
  var bytes = List<u8>()
  put_numbers(edit bytes, numbers)
  bytes
}

pub fn longs(numbers: [Int]) -> List<u8> { words(numbers.flat_map(n => [n >> 16, n])) }

pub data Entry { bytes: List<u8> = [], advance: Int = 1200 }

pub data File {
  // These come after an empty glyph 0.
  glyphs: List<Entry> = [],
  cmap: List<u8> = [],
  units_per_em: Int = 2048,
  // The ascender, the descender and the line gap.
  spacing: [Int; 3] = [1900, -500, 100],
  has_long_offsets: Bool = false,
  // How many of the last glyphs have no advance of their own.
  unlisted_advances: Int = 0,
}

pub type Tables = Map<Text, List<u8>>

// The outlines come last.
pub fn File.tables(self) -> Tables {
  glyphs = [Entry {}] + @glyphs
  advance_count = glyphs.size - @unlisted_advances
  var hmtx = List<u8>(), glyf = List<u8>(), offsets: List<Int> = [0]
  for number, glyph in glyphs {
    if number < advance_count { put_numbers(edit hmtx, [glyph.advance]) }
    put_numbers(edit hmtx, [77])  // A side bearing, which should make no difference.
    glyf.extend(glyph.bytes)
    if glyf.size % 2 == 1 { glyf.push(0) }
    offsets.push(glyf.size)
  }

  var head = List.filled(27, 0), tables = Tables()
  head[9] = @units_per_em
  head[25] = Int(@has_long_offsets)
  tables["head"] = words(head)
  tables["hhea"] = words([1, 0]) + words(@spacing) + words(List.filled(12, 0) + [advance_count])
  tables["maxp"] = words([0, 0x5000, glyphs.size])
  tables["hmtx"] = hmtx
  tables["loca"] = if @has_long_offsets { longs(offsets) } else { words(offsets.map(n => n / 2)) }
  tables["cmap"] = @cmap
  tables["glyf"] = glyf
  tables
}

pub fn File.bytes(self) -> List<u8> { file_of(@tables()) }

pub fn file_of(tables: Tables) -> List<u8> {
  var directory = words([1, 0, tables.size, 0, 0, 0]), contents = List<u8>()
  for tag, bytes in tables {
    directory.extend(tag)
    directory.extend(longs([0, 12 + 16 * tables.size + contents.size, bytes.size]))
    contents.extend(bytes)
  }

  directory + contents
}

// Some characters, and the glyph for the first of them. In format 4, `listed` may give a glyph for
// each, and `glyph` is then added to those.
pub data Run { first: Int, last: Int, glyph: Int, listed: List<Int> = [] }

pub fn one(code_point: Int, glyph: Int) -> Run { Run { first: code_point, last: code_point, glyph } }

pub fn format_12(runs: [Run]) -> List<u8> {
  longs([12 << 16, 16 + 12 * runs.size, 0, runs.size])
    + longs(runs.flat_map(run => [run.first, run.last, run.glyph]))
}

pub fn format_4(given: [Run]) -> List<u8> {
  runs = given + [one(0xFFFF, 0)]
  var links = List<Int>(), listed = List<Int>()
  for index, run in runs {
    links.push(if run.listed.is_empty() { 0 } else { 2 * (runs.size - index + listed.size) })
    listed.extend(run.listed)
  }

  added = runs.map(run => if run.listed.is_empty() { run.glyph - run.first } else { run.glyph })
  words([4, 16 + 8 * runs.size + 2 * listed.size, 0, 2 * runs.size, 0, 0, 0])
    + words(runs.map(run => run.last) + [0] + runs.map(run => run.first) + added + links + listed)
}

pub data Encoding { platform: Int = 3, encoding: Int = 1, map: List<u8> }

pub fn cmap_of(encodings: [Encoding]) -> List<u8> {
  var directory = words([0, encodings.size]), maps = List<u8>()
  for each in encodings {
    directory.extend(words([each.platform, each.encoding]))
    directory.extend(longs([4 + 8 * encodings.size + maps.size]))
    maps.extend(each.map)
  }

  directory + maps
}

pub fn cmap(runs: [Run], format: Int = 12) -> List<u8> {
  cmap_of([
    if format == 12 {
      Encoding { encoding: 10, map: format_12(runs) }
    } else {
      Encoding { map: format_4(runs) }
    },
  ])
}

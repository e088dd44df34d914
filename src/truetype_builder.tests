// Writes TrueType files for the tests.

import ./builder { put_numbers }

pub fn words(numbers: [Int]) -> List<u8> {
  var bytes = List<u8>()
  put_numbers(edit bytes, numbers)
  bytes
}

pub fn longs(numbers: [Int]) -> List<u8> { words(numbers.flat_map(n => [n >> 16, n])) }

pub data Entry { bytes: List<u8> = [], advance: Int = 1200 }

pub data File {
  // These come after an empty glyph 0.
  glyphs: List<Entry> = [],
  cmap: List<u8> = [],
  units_per_em: Int = 2048,
  // The ascender, the descender and the line gap.
  spacing: [Int; 3] = [1900, -500, 100],
  has_long_offsets: Bool = false,
  // How many of the last glyphs have no advance of their own.
  unlisted_advances: Int = 0,
}

pub type Tables = Map<Text, List<u8>>

// The outlines come last.
pub fn File.tables(self) -> Tables {
  glyphs = [Entry {}] + @glyphs
  advance_count = glyphs.size - @unlisted_advances
  var hmtx = List<u8>(), glyf = List<u8>(), offsets: List<Int> = [0]
  for number, glyph in glyphs {
    if number < advance_count { put_numbers(edit hmtx, [glyph.advance]) }
    put_numbers(edit hmtx, [77])  // A side bearing, which should make no difference.
    glyf.extend(glyph.bytes)
    if glyf.size % 2 == 1 { glyf.push(0) }
    offsets.push(glyf.size)
  }

  var head = List.filled(27, 0), tables = Tables()
  head[9] = @units_per_em
  head[25] = Int(@has_long_offsets)
  tables["head"] = words(head)
  tables["hhea"] = words([1, 0]) + words(@spacing) + words(List.filled(12, 0) + [advance_count])
  tables["maxp"] = words([0, 0x5000, glyphs.size])
  tables["hmtx"] = hmtx
  tables["loca"] = if @has_long_offsets { longs(offsets) } else { words(offsets.map(n => n / 2)) }
  tables["cmap"] = @cmap
  tables["glyf"] = glyf
  tables
}

pub fn File.bytes(self) -> List<u8> { file_of(@tables()) }

pub fn file_of(tables: Tables) -> List<u8> {
  var directory = words([1, 0, tables.size, 0, 0, 0]), contents = List<u8>()
  for tag, bytes in tables {
    directory.extend(tag)
    directory.extend(longs([0, 12 + 16 * tables.size + contents.size, bytes.size]))
    contents.extend(bytes)
  }

  directory + contents
}

// Writes TrueType files for the tests.

import ./builder { put_numbers }

pub fn words(numbers: [Int]) -> List<u8> {
  var bytes = List<u8>()
  put_numbers(edit bytes, numbers)
  bytes
}

pub fn longs(numbers: [Int]) -> List<u8> { words(numbers.flat_map(n => [n >> 16, n])) }

pub data Entry { bytes: List<u8> = [], advance: Int = 1200 }

pub data File {
  // These come after an empty glyph 0.
  glyphs: List<Entry> = [],
  cmap: List<u8> = [],
  units_per_em: Int = 2048,
  // The ascender, the descender and the line gap.
  spacing: [Int; 3] = [1900, -500, 100],
  has_long_offsets: Bool = false,
  // How many of the last glyphs have no advance of their own.
  unlisted_advances: Int = 0,
}

pub type Tables = Map<Text, List<u8>>

// The outlines come last.
pub fn File.tables(self) -> Tables {
  glyphs = [Entry {}] + @glyphs
  advance_count = glyphs.size - @unlisted_advances
  var hmtx = List<u8>(), glyf = List<u8>(), offsets: List<Int> = [0]
  for number, glyph in glyphs {
    if number < advance_count { put_numbers(edit hmtx, [glyph.advance]) }
    put_numbers(edit hmtx, [77])  // A side bearing, which should make no difference.
    glyf.extend(glyph.bytes)
    if glyf.size % 2 == 1 { glyf.push(0) }
    offsets.push(glyf.size)
  }

  var head = List.filled(27, 0), tables = Tables()
  head[9] = @units_per_em
  head[25] = Int(@has_long_offsets)
  tables["head"] = words(head)
  tables["hhea"] = words([1, 0]) + words(@spacing) + words(List.filled(12, 0) + [advance_count])
  tables["maxp"] = words([0, 0x5000, glyphs.size])
  tables["hmtx"] = hmtx
  tables["loca"] = if @has_long_offsets { longs(offsets) } else { words(offsets.map(n => n / 2)) }
  tables["cmap"] = @cmap
  tables["glyf"] = glyf
  tables
}

pub fn File.bytes(self) -> List<u8> { file_of(@tables()) }

pub fn file_of(tables: Tables) -> List<u8> {
  var directory = words([1, 0, tables.size, 0, 0, 0]), contents = List<u8>()
  for tag, bytes in tables {
    directory.extend(tag)
    directory.extend(longs([0, 12 + 16 * tables.size + contents.size, bytes.size]))
    contents.extend(bytes)
  }

  directory + contents
}

// Some characters, and the glyph for the first of them. In format 4, `listed` may give a glyph for
// each, and `glyph` is then added to those.
pub data Run { first: Int, last: Int, glyph: Int, listed: List<Int> = [] }

pub fn one(code_point: Int, glyph: Int) -> Run {
  Run { first: code_point, last: code_point, glyph }
}

pub fn format_12(runs: [Run]) -> List<u8> {
  longs([12 << 16, 16 + 12 * runs.size, 0, runs.size])
    + longs(runs.flat_map(run => [run.first, run.last, run.glyph]))
}

pub fn format_4(given: [Run]) -> List<u8> {
  runs = given + [one(0xFFFF, 0)]
  var links = List<Int>(), listed = List<Int>()
  for index, run in runs {
    links.push(if run.listed.is_empty() { 0 } else { 2 * (runs.size - index + listed.size) })
    listed.extend(run.listed)
  }

  added = runs.map(run => if run.listed.is_empty() { run.glyph - run.first } else { run.glyph })
  words([4, 16 + 8 * runs.size + 2 * listed.size, 0, 2 * runs.size, 0, 0, 0])
    + words(runs.map(run => run.last) + [0] + runs.map(run => run.first) + added + links + listed)
}

pub data Encoding { platform: Int = 3, encoding: Int = 1, map: List<u8> }

pub fn cmap_of(encodings: [Encoding]) -> List<u8> {
  var directory = words([0, encodings.size]), maps = List<u8>()
  for each in encodings {
    directory.extend(words([each.platform, each.encoding]))
    directory.extend(longs([4 + 8 * encodings.size + maps.size]))
    maps.extend(each.map)
  }

  directory + maps
}

pub fn cmap(runs: [Run], format: Int = 12) -> List<u8> {
  cmap_of([
    if format == 12 {
      Encoding { encoding: 10, map: format_12(runs) }
    } else {
      Encoding { map: format_4(runs) }
    },
  ])
}

pub data Dot { x: Int, y: Int, is_on: Bool = true }

// These two run clockwise, as TrueType's contours do. Swap left and right to make a hole.
pub fn square(left: Int, bottom: Int, right: Int, top: Int) -> List<Dot> {
  [(left, bottom), (left, top), (right, top), (right, bottom)].map(((x, y)) => Dot { x, y })
}

pub fn round(left: Int, bottom: Int, right: Int, top: Int) -> List<Dot> {
  square(left, bottom, right, top).map(dot => Dot { ..dot, is_on: false })
}

// Packs the points as tightly as it can, after three bytes of hinting.
pub fn simple(contours: [List<Dot>], advance: Int = 1200) -> Entry {
  var ends = List<Int>(), flags = List<u8>(), xs = List<u8>(), ys = List<u8>()
  var pen = Dot { x: 0, y: 0 }
  for contour in contours {
    for dot in contour {
      x_flag = put_step(edit xs, dot.x - pen.x)
      y_flag = put_step(edit ys, dot.y - pen.y)
      flags.push(u8(dot.is_on) | x_flag | (y_flag << 1))
      pen = dot
    }

    ends.push(flags.size - 1)
  }

  var bytes = words([contours.size, 0, 0, 0, 0] + ends + [3]) + [0xB0, 1, 0x21]
  for same in flags.chunks_by(flag => flag) {
    for run in same.chunks(256) {
      if run.size == 1 { bytes.push(run[0]) } else { bytes.extend([run[0] | 8, u8(run.size - 1)]) }
    }
  }

  Entry { bytes: bytes + xs + ys, advance }
}

// Returns the step's flags, as they are for x.
fn put_step(edit out: List<u8>, step: Int) -> u8 {
  if step == 0 { return 0x10 }
  if step.abs() > 255 {
    put_numbers(edit out, [step])
    return 0
  }

  out.push(u8(step.abs()))
  if step > 0 { 0x12 } else { 0x02 }
}

// The scale has up to four numbers, in 16,384ths. The flags for sizes are added to `flags`.
pub data Use { glyph: Int, x: Int = 0, y: Int = 0, scale: List<Int> = [], flags: Int = 2 }

pub fn composite(uses: [Use], advance: Int = 1200) -> Entry {
  var bytes = words([-1, 0, 0, 0, 0])
  for index, each in uses {
    is_long = i8.of(each.x) is none or i8.of(each.y) is none
    more = if index + 1 < uses.size { 0x20 } else { 0 }
    flags = each.flags | Int(is_long) | more | [0, 0x08, 0x40, 0, 0x80][each.scale.size]
    put_numbers(edit bytes, [flags, each.glyph])
    bytes.extend(if is_long { words([each.x, each.y]) } else { [u8.wrap(each.x), u8.wrap(each.y)] })
    put_numbers(edit bytes, each.scale)
  }

  Entry { bytes, advance }
}

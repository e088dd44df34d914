// Reads which glyph a TrueType file has for each character, from a map of format 4 or 12.

import ./problem { Problem }

const last_code_point = 0x10_FFFF

// `bytes` runs to the end of the cmap table. A map's own length is ignored, since a large one of
// format 4 can't state it.
pub type CharacterMap { bytes: [u8], is_format_12: Bool, range_count: u32, glyph_count: u16 }
  where bytes.size >= map_size(is_format_12, range_count)

fn map_size(is_format_12: Bool, range_count: u32) -> Int {
  16 + Int(range_count) * if is_format_12 { 12 } else { 8 }
}

data Range { first: u32, last: u32 }

// Chooses one of a cmap table's maps, and checks all of its ranges.
pub fn CharacterMap.open(cmap: [u8], glyph_count: u16) -> CharacterMap fails Problem {
  bytes = preferred_map(cmap)
  if bytes.size < 16 { fail :damaged_font }
  is_format_12 = bytes.load_be16(0) == 12
  range_count = if is_format_12 { bytes.load_be32(12) } else { u32(bytes.load_be16(6) / 2) }
  if bytes.size < map_size(is_format_12, range_count) { fail :damaged_font }

  map = CharacterMap { bytes, is_format_12, range_count, glyph_count }
  var next_free = 0
  for index in 0..Int(range_count) {
    Range { first, last } = map.range(index)
    if not next_free <= first <= last { fail :damaged_font }

    // Format 4 ends with a range for U+FFFF, which in real fonts may point anywhere.
    if first != 0xFFFF and map.glyph(index, last) is none { fail :damaged_font }
    next_free = Int(last) + 1
  }

  map
}

fn preferred_map(cmap: [u8]) -> [u8] fails Problem {
  count = Int(cmap.be16(2) else fail :damaged_font)
  if cmap.size < 4 + 8 * count { fail :damaged_font }

  var format_4_at: Int? = none, is_cut_off = false
  for index in 0..count {
    entry = cmap[4 + 8 * index..]
    if not is_unicode(entry.load_be16(0), entry.load_be16(2)) { continue }
    at = Int(entry.load_be32(4))
    if at > cmap.size - 2 {
      is_cut_off = true
    } else if cmap.load_be16(at) == 12 {
      return cmap[at..]
    } else if cmap.load_be16(at) == 4 and format_4_at is none {
      format_4_at = at
    }
  }

  // One that's cut off may have been the one to prefer.
  if is_cut_off { fail :damaged_font }
  cmap[(format_4_at else fail :unsupported)..]
}

table is_unicode(platform: u16, encoding: u16) -> Bool {
  0 | 5       => false  // This one is for variation selectors.
  0 | _       => true
  3 | 1 or 10 => true
  _ | _       => false
}

pub data Character { code_point: u32, glyph: u16 }

// The characters that have a glyph, in rising order. Those below `floor` have been taken.
pub type Characters { map: CharacterMap, index: u32 = 0, pub readonly floor: Int = 0 }
  where 0 <= floor <= last_code_point + 1

pub fn CharacterMap.characters(self) -> Characters { Characters { map: self } }

pub fn Characters.next(edit self) -> Character? {
  claim if result is not none { @floor > old @floor }

  while @index < @map.range_count {
    Range { first, last } = @map.range(@index)
    for code_point in max(Int(first), @floor)..=min(Int(last), last_code_point) {
      if @map.glyph(@index, u32(code_point)) is some(glyph) and 0 < glyph < @map.glyph_count {
        @floor = code_point + 1
        return Character { code_point: u32(code_point), glyph: u16(glyph) }
      }
    }

    @index += 1
  }

  none
}

fn CharacterMap.range(self, index: Int) -> Range {
  require 0 <= index < @range_count

  if @is_format_12 {
    Range { first: @bytes.load_be32(16 + 12 * index), last: @bytes.load_be32(20 + 12 * index) }
  } else {
    Range {
      first: @bytes.load_be16(16 + 2 * (@range_count + index)),
      last: @bytes.load_be16(14 + 2 * index),
    }
  }
}

// Returns the number that a range gives one of its characters, or none if that's cut off.
fn CharacterMap.glyph(self, index: Int, code_point: u32) -> Int? {
  require 0 <= index < @range_count

  position = Int(code_point) - @range(index).first
  if @is_format_12 { return @bytes.load_be32(24 + 12 * index) + position }

  // Format 4 adds a number, modulo 65,536, to the code point or to an item of a list.
  added = @bytes.load_be16(16 + 2 * (2 * Int(@range_count) + index))
  link_at = 16 + 2 * (3 * Int(@range_count) + index)
  link = @bytes.load_be16(link_at)
  if link == 0 { return Int(u16.wrap(code_point) +% added) }
  listed = try @bytes.be16(link_at + link + 2 * position)
  if listed == 0 { 0 } else { Int(listed +% added) }
}

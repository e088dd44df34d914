// Reads a font's header and directory, as FORMAT.md describes them. A glyph's record is only
// checked when it's used, so a bad one can't affect the others.

import crc
import ./problem { Problem }

pub const header_size = 30
pub const entry_size = 10

// A record begins with its checksum and its code point.
pub const record_prefix_size = 8

// A glyph with no character has these in place of a code point, plus its number. Since its entry
// and its record disagree, no lookup finds it.
pub const unlisted_entry = 0xFFFE_0000
pub const unlisted_record = 0xFFFF_0000

// What a font's glyphs have in common, in font units.
pub data Style {
  ascent: u16,
  descent: u16,
  line_gap: u16,
  upright_stem: u16,
  level_stem: u16,
  overshoot: u16,
  guides: [i16; 4],
}

// An open font. It borrows the bytes, so keep them for as long as you use it.
pub data Font {
  bytes: [u8],
  glyph_count: u16,
  style: Style,
  // Whether a glyph's components are filled together, as in TrueType, or each by itself.
  fills_together: Bool,
}

// Checks a font's header. Each glyph is checked when it's measured or drawn.
export fn Font.open(bytes: [u8]) -> Font fails Problem {
  claim terminates
  claim never allocates

  // Only the header has to be intact, with room after it for the directory.
  claim succeeds
    == (bytes.size >= 30
      and (bytes[..4] == "EPF1".bytes or bytes[..4] == "EPF2".bytes)
      and crc.crc32(0, bytes[..26]) == bytes.load_be32(26)
      and bytes.size >= 30 + 10 * Int(bytes.load_be16(4)))
  claim if succeeds {
    result.bytes == bytes
      and result.glyph_count == bytes.load_be16(4)
      and result.style == style_of(bytes[..30])
      and result.fills_together == (bytes[..4] == "EPF2".bytes)
  }

  fills_together = bytes.starts_with("EPF2")
  if not (fills_together or bytes.starts_with("EPF1")) { fail :not_a_font }
  if bytes.size < header_size or crc.crc32(0, bytes[..26]) != bytes.load_be32(26) {
    fail :damaged_font
  }

  glyph_count = bytes.load_be16(4)
  if bytes.size < header_size + entry_size * Int(glyph_count) { fail :damaged_font }

  Font { bytes, glyph_count, style: style_of(bytes[..header_size]), fills_together }
}

fn style_of(header: [u8]) -> Style {
  require header.size == header_size

  var guides = [i16(0); 4]
  for i in 0..4 { guides[i] = i16.wrap(header.load_be16(18 + 2 * i)) }
  Style {
    ascent: header.load_be16(6),
    descent: header.load_be16(8),
    line_gap: header.load_be16(10),
    upright_stem: header.load_be16(12),
    level_stem: header.load_be16(14),
    overshoot: header.load_be16(16),
    guides,
  }
}

// This is for a converted font, whose components are filled together.
pub fn store_header(glyph_count: u16, style: Style, edit header: [u8]) {
  require header.size == header_size
  claim header[..4] == "EPF2".bytes and header.load_be16(4) == glyph_count
  claim crc.crc32(0, header[..26]) == header.load_be32(26)

  header[..4].copy_from("EPF2")
  header.store_be16(4, glyph_count)
  header.store_be16(6, style.ascent)
  header.store_be16(8, style.descent)
  header.store_be16(10, style.line_gap)
  header.store_be16(12, style.upright_stem)
  header.store_be16(14, style.level_stem)
  header.store_be16(16, style.overshoot)
  for i in 0..4 { header.store_be16(18 + 2 * i, u16.wrap(style.guides[i])) }
  header.store_be32(26, crc.crc32(0, header[..26]))
}

data Entry { code_point: u32, offset: u32, size: u16 }

fn Font.entry(self, glyph: u16) -> Entry? {
  if glyph >= @glyph_count { return none }
  at = header_size + entry_size * Int(glyph)
  Entry {
    code_point: try @bytes.be32(at),
    offset: try @bytes.be32(at + 4),
    size: try @bytes.be16(at + 8),
  }
}

// Returns true if the directory and the glyph's own record agree that it's for this code point.
fn Font.is_for(self, glyph: u16, code_point: u32) -> Bool {
  entry = @entry(glyph) else return false
  entry.code_point == code_point and @bytes.be32(Int(entry.offset) + 4) == code_point
}

// Returns the number of the glyph for a Unicode code point, or none if the font has no such glyph.
export fn Font.find(self, code_point: u32) -> u16? {
  claim terminates
  claim never allocates

  // A glyph whose own entry and record are intact is found, whatever the other entries hold.
  claim match result {
    some(glyph) => @is_for(glyph, code_point)
    none => every glyph in 0..Int(@glyph_count) { not @is_for(u16(glyph), code_point) }
  }

  likely = @bisect(code_point)
  if @is_for(likely, code_point) { return likely }

  // One damaged entry can send a binary search the wrong way.
  for glyph in 0..Int(@glyph_count) {
    if @is_for(u16(glyph), code_point) { return u16(glyph) }
  }

  none
}

// Returns where a code point would be in a directory that's in order.
fn Font.bisect(self, code_point: u32) -> u16 {
  var low: u16 = 0, high = @glyph_count
  while low < high {
    middle = low + (high - low) / 2
    if @entry(middle) is some(entry) and entry.code_point < code_point {
      low = middle + 1
    } else {
      high = middle
    }
  }

  low
}

// Returns the body of a glyph's record, if its checksum is right.
pub fn Font.body(self, glyph: u16) -> [u8] fails Problem {
  // This depends on the glyph's own entry and record, and on no other bytes.
  claim match intact_body(@entry_bytes(glyph), @record_bytes(glyph)) {
    some(body) => succeeds and result == body
    none => fails
  }

  entry = @entry(glyph) else fail :no_such_glyph
  record = @bytes.slice(entry.offset, Int(entry.offset) + entry.size) else fail :damaged_glyph
  if record.size < record_prefix_size
      or record.load_be32(0) != crc.crc32(0, record[4..])
      or not entry.owns(record.load_be32(4)) {
    fail :damaged_glyph
  }

  record[record_prefix_size..]
}

// Returns true if a record with this code point is the entry's own.
fn Entry.owns(self, code_point: u32) -> Bool {
  code_point == @code_point
    or (code_point >= unlisted_record
      and Int(code_point) - unlisted_record == Int(@code_point) - unlisted_entry)
}

// These two are empty if the font doesn't have all of their bytes.
pub spec fn Font.entry_bytes(self, glyph: u16) -> [u8] {
  if glyph >= @glyph_count { return [] }
  @bytes.slice(30 + 10 * Int(glyph), 40 + 10 * Int(glyph)) else []
}

pub spec fn Font.record_bytes(self, glyph: u16) -> [u8] {
  entry = @entry_bytes(glyph)
  if entry.size < 10 { return [] }
  @bytes.slice(entry.load_be32(4), Int(entry.load_be32(4)) + entry.load_be16(8)) else []
}

pub spec fn intact_body(entry: [u8], record: [u8]) -> [u8]? {
  is_intact = entry.size == 10
    and 8 <= record.size <= 65535
    and record.load_be32(0) == crc.crc32(0, record[4..])
    and (record.load_be32(4) == entry.load_be32(0)
      or (entry.load_be16(0) == 0xFFFE
        and record.load_be32(4) == Int(entry.load_be32(0)) + 0x10000))
  if is_intact { record[8..] } else { none }
}

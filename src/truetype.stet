// Finds the tables of a TrueType file, and each glyph's advance and bytes in them. A glyph's bytes
// are only checked when it's converted, so a bad one can't affect the others.

import ./problem { Problem }

type UnitsPerEm = Int where 16 <= it <= 16384

pub type TrueType {
  pub readonly units_per_em: UnitsPerEm,
  pub readonly glyph_count: u16,
  // These three are in the file's units, and up is positive.
  pub readonly ascender: i16,
  pub readonly descender: i16,
  pub readonly line_gap: i16,
  pub readonly cmap: [u8],
  // Only the entries that have an advance.
  hmtx: [u8],
  loca: [u8],
  has_long_offsets: Bool,
  // As much of it as the file has.
  pub readonly glyf: [u8],
} where hmtx.size >= 4, loca.size >= (Int(glyph_count) + 1) * if has_long_offsets { 4 } else { 2 }

pub fn TrueType.open(bytes: [u8]) -> TrueType fails Problem {
  check_signature(bytes)
  head = whole_table(bytes, "head")
  hhea = whole_table(bytes, "hhea")
  maxp = whole_table(bytes, "maxp")
  hmtx = whole_table(bytes, "hmtx")
  loca = whole_table(bytes, "loca")
  if head.size < 54 or hhea.size < 36 or maxp.size < 6 { fail :damaged_font }

  glyph_count = maxp.load_be16(4)
  advance_count = Int(hhea.load_be16(34))
  offset_size = match head.load_be16(50) {
    0 => 2
    1 => 4
    else => fail :damaged_font
  }

  if not 1 <= advance_count <= hmtx.size / 4 or loca.size < (Int(glyph_count) + 1) * offset_size {
    fail :damaged_font
  }

  (glyf_start, glyf_end) = find_table(bytes, "glyf")
  TrueType {
    units_per_em: UnitsPerEm.of(head.load_be16(18)) else fail :damaged_font,
    glyph_count,
    ascender: i16.wrap(hhea.load_be16(4)),
    descender: i16.wrap(hhea.load_be16(6)),
    line_gap: i16.wrap(hhea.load_be16(8)),
    cmap: whole_table(bytes, "cmap"),
    hmtx: hmtx[..4 * advance_count],
    loca,
    has_long_offsets: offset_size == 4,
    glyf: bytes[min(glyf_start, bytes.size)..min(glyf_end, bytes.size)],
  }
}

fn check_signature(bytes: [u8]) fails Problem {
  if bytes.be32(0) == 0x0001_0000 or bytes.starts_with("true") { return }
  if ["OTTO", "ttcf", "wOFF", "wOF2"].any(other => bytes.starts_with(other)) { fail :unsupported }
  fail :not_a_font
}

// Returns where the directory says that a table starts and ends.
fn find_table(bytes: [u8], tag: Str) -> (Int, Int) fails Problem {
  claim if succeeds { 0 <= result.0 <= result.1 }

  count = Int(bytes.be16(4) else fail :damaged_font)
  if bytes.size < 12 + 16 * count { fail :damaged_font }
  for index in 0..count {
    entry = bytes[12 + 16 * index..]
    if entry.starts_with(tag) {
      return (entry.load_be32(8), Int(entry.load_be32(8)) + entry.load_be32(12))
    }
  }

  fail :damaged_font
}

fn whole_table(bytes: [u8], tag: Str) -> [u8] fails Problem {
  from bytes

  (start, end) = find_table(bytes, tag)
  bytes.slice(start, end) else fail :damaged_font
}

// Glyphs past the last advance share it.
pub fn TrueType.advance(self, glyph: u16) -> u16 {
  @hmtx.load_be16(min(4 * Int(glyph), @hmtx.size - 4))
}

// Returns none if there's no such glyph, or it's cut off. One with no outline has no bytes to lose.
pub fn TrueType.glyph_bytes(self, glyph: u16) -> [u8]? {
  if glyph >= @glyph_count { return none }
  (start, end) = (@offset(glyph), @offset(glyph + 1))
  if start == end { @glyf[..0] } else { @glyf.slice(start, end) }
}

fn TrueType.offset(self, index: u16) -> Int {
  require index <= @glyph_count

  if @has_long_offsets {
    @loca.load_be32(4 * Int(index))
  } else {
    2 * Int(@loca.load_be16(2 * Int(index)))
  }
}

// Converts a length to 2,048 units to the em.
pub fn TrueType.scaled(self, length: i32) -> Int { nearest(Int(length) * 2048, @units_per_em) }

// The same for the number that's midway between two, which is only rounded once.
pub fn TrueType.scaled_middle(self, a: i32, b: i32) -> Int {
  nearest((Int(a) + b) * 1024, @units_per_em)
}

// Divides, and rounds to the nearest whole number, with halves away from zero.
pub fn nearest(dividend: Int, divisor: Int) -> Int {
  require -(1 << 45) <= dividend <= 1 << 45, 1 <= divisor <= 16384
  claim 2 * (result * divisor - dividend).abs() <= divisor
  claim if 2 * (result * divisor - dividend).abs() == divisor {
    (result * divisor).abs() > dividend.abs()
  }

  (2 * dividend + if dividend < 0 { -divisor } else { divisor }) / (2 * divisor)
}

// A glyph that's cut off or malformed, or that a record can't hold.
pub data BadGlyph {}

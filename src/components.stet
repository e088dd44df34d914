// Reads the components of a TrueType glyph, in the units that FORMAT.md has.

import cursor { Cursor }
import ./bounded { Bounded }
import ./outline { max_parts }
import ./truetype { BadGlyph, TrueType, nearest }

const long_offset = 0x0001

// Without this, the offset is the numbers of two points to match.
const is_offset = 0x0002
const more_follow = 0x0020
const scaled_offset = 0x0800

const one_scale = 0x0008
const two_scales = 0x0040
const full_matrix = 0x0080

const one = 4096
const max_components = max_parts - 1

// The glyph has its TrueType number. The matrix is xx, xy, yx and yy.
pub data Component { glyph: u16 = 0, x: i32 = 0, y: i32 = 0, matrix: [i16; 4] = [one, 0, 0, one] }

pub type Components = Bounded<Component, max_components>

fn is_composite(file: TrueType, glyph: u16) -> Bool {
  // Its count of contours is negative.
  file.glyph_bytes(glyph) is some(bytes) and bytes.first() is some(high) and high >= 0x80
}

pub fn components_of(file: TrueType, glyph: u16) -> Components {
  var all = Components.new(Component {})
  if not is_composite(file, glyph) { return all }

  var rest = cursor.new(file.glyph_bytes(glyph) else fail BadGlyph {})
  _ = rest.bytes(10)
  while all.size < max_components {
    flags = rest.be16()
    all.add(read_component(file, flags, edit rest))
    if (flags & more_follow) == 0 { return all }
  }

  fail BadGlyph {}
}

fn read_component(file: TrueType, flags: u16, edit rest: Cursor) -> Component {
  glyph = rest.be16()
  if glyph >= file.glyph_count or (flags & is_offset) == 0 or (flags & scaled_offset) != 0 {
    fail BadGlyph {}
  }

  x = i32(file.scaled(read_offset(flags, edit rest)))
  y = i32(file.scaled(read_offset(flags, edit rest)))
  Component { glyph, x, y, matrix: read_matrix(flags, edit rest) }
}

fn read_offset(flags: u16, edit rest: Cursor) -> i16 {
  if (flags & long_offset) != 0 { i16.wrap(rest.be16()) } else { i8.wrap(rest.u8()) }
}

fn read_matrix(flags: u16, edit rest: Cursor) -> [i16; 4] {
  kind = flags & (one_scale | two_scales | full_matrix)
  if kind == 0 { return [one, 0, 0, one] }

  xx = read_scale(edit rest)
  if kind == one_scale { return [xx, 0, 0, xx] }
  if kind == two_scales { return [xx, 0, 0, read_scale(edit rest)] }
  if kind != full_matrix { fail BadGlyph {} }

  // TrueType lists it by columns.
  yx = read_scale(edit rest)
  xy = read_scale(edit rest)
  [xx, xy, yx, read_scale(edit rest)]
}

// TrueType has it in 16,384ths.
fn read_scale(edit rest: Cursor) -> i16 { i16(nearest(i16.wrap(rest.be16()), 16384 / one)) }

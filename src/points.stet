// Unpacks the points of a TrueType glyph. It has a list of flags, then one of steps in x, and then
// one of steps in y.

import cursor { Cursor }
import ./truetype { BadGlyph }

const on_curve = 0x01
const repeated = 0x08

// Those for y are one bit higher. `same` means no step, or that a short step is positive.
const short_x = 0x02
const same_x = 0x10

// It's in the file's own units.
pub data Vertex { x: i32 = 0, y: i32 = 0, is_on_curve: Bool = false }

pub type Points {
  flags: Cursor,
  xs: Cursor,
  ys: Cursor,
  flag: u8 = 0,
  // How many more points have that flag.
  repeats: u8 = 0,
  latest: Vertex = Vertex {},
}

// `bytes` begins with the flags.
pub fn Points.new(bytes: [u8], count: Int) -> Points {
  require 0 <= count <= 65536

  var rest = cursor.new(bytes), left = count, xs_size = 0
  while left > 0 {
    flag = rest.u8()
    run = if (flag & repeated) != 0 { Int(rest.u8()) + 1 } else { 1 }
    if run > left { fail BadGlyph {} }
    xs_size += run * step_size(flag)
    left -= run
  }

  xs = rest.bytes(xs_size)
  Points { flags: cursor.new(bytes), xs: cursor.new(xs), ys: rest }
}

pub inline fn Points.next(edit self) -> Vertex {
  if @repeats > 0 {
    @repeats -= 1
  } else {
    @flag = @flags.u8()
    if (@flag & repeated) != 0 { @repeats = @flags.u8() }
  }

  @latest = Vertex {
    x: stepped(@latest.x, @flag, edit @xs),
    y: stepped(@latest.y, @flag >> 1, edit @ys),
    is_on_curve: (@flag & on_curve) != 0,
  }

  @latest
}

fn step_size(flag: u8) -> Int {
  if (flag & short_x) != 0 { 1 } else if (flag & same_x) != 0 { 0 } else { 2 }
}

inline fn stepped(from: i32, flag: u8, edit steps: Cursor) -> i32 {
  step = match step_size(flag) {
    0 => 0
    1 => if (flag & same_x) != 0 { Int(steps.u8()) } else { -Int(steps.u8()) }
    else => Int(i16.wrap(steps.be16()))
  }

  i32.of(from + step) else fail BadGlyph {}
}

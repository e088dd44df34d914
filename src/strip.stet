// The rows that a line of text is drawn in, and the limits that they put on a snapped glyph.

import ./font { Style }
import ./geometry { font_unit }
import ./raster { Frame }
import ./warp { FontSize, pixel, scaled }

// How far a line reaches above and below its baseline, in pixels.
pub data Strip { ascent: i32, descent: i32 }

pub fn Strip.of(style: Style, size: FontSize) -> Strip {
  Strip { ascent: rows_for(style.ascent, size), descent: rows_for(style.descent, size) }
}

fn rows_for(units: u16, size: FontSize) -> i32 {
  i32(scaled(Int(units) * font_unit, size).ceil_div(pixel))
}

pub type Side = top | bottom

// Returns how many rows a snapped bitmap has to come in by. A side has no limit if the plain bitmap
// sticks out there too.
pub fn Strip.excess(self, side: Side, plain: Frame, snapped: Frame) -> Int {
  if @rows_outside(side, plain) > 0 { 0 } else { @rows_outside(side, snapped) }
}

fn Strip.rows_outside(self, side: Side, frame: Frame) -> Int {
  max(if side is :top { frame.top - @ascent } else { -frame.bottom - @descent }, 0)
}

// Adds up the runs of ink in a row of pixels, and turns them into grays.

import ./warp { pixel }

pub const lines_per_row = 16
const full_coverage = pixel * lines_per_row

// A wider glyph is drawn in several bands, side by side.
pub const band_width = 2048

// The coverage of a row of pixels, kept as the change from each pixel to the next, so that a long
// run costs no more than a short one. A change may be negative, so these numbers wrap.
pub type Row { changes: [u16; band_width + 2] }

pub fn Row.new() -> Row { Row { changes: [0; band_width + 2] } }

pub spec fn Row.coverage(self, column: Int) -> Int {
  @changes[..(column + 1).clamp(0, band_width)].sum(change => Int(change)) % 65536
}

pub spec fn Row.is_blank(self, width: Int) -> Bool {
  every i in 0..min(width, band_width) { @changes[i] == 0 }
}

// Adds the part of a run of ink that's in the first `width` pixels.
pub fn Row.add(edit self, from: Int, to: Int, width: Int) {
  require 0 <= width <= band_width
  claim every i in 0..width {
    @coverage(i)
      == (
        (old self).coverage(i)
          + (to - i * pixel).clamp(0, pixel)
          - (from - i * pixel).clamp(0, pixel)
      ).floor_mod(65536)
  }

  @add_edge(from.clamp(0, width * pixel), 1)
  @add_edge(to.clamp(0, width * pixel), -1)
}

inline fn Row.add_edge(edit self, position: Int, direction: i8) {
  require 0 <= position <= band_width * pixel, direction == 1 or direction == -1
  claim every i in 0..band_width {
    @coverage(i)
      == (
        (old self).coverage(i) + direction * ((i + 1) * pixel - position).clamp(0, pixel)
      ).floor_mod(65536)
  }

  (column, fraction) = (position / pixel, position % pixel)
  @changes[column] +%= u16.wrap((pixel - fraction) * direction)
  @changes[column + 1] +%= u16.wrap(fraction * direction)
}

// Writes the row out, and leaves it blank.
pub fn Row.drain(edit self, edit pixels: [u8]) {
  require pixels.size <= band_width
  claim @is_blank(pixels.size)
  claim every i, gray in pixels {
    gray == (255 * min((old self).coverage(i), 4096) + 2048) / 4096
  }

  var coverage: u16 = 0
  for column, edit gray in pixels {
    invariant coverage == @coverage(column - 1)

    coverage +%= @changes[column]
    gray = u8((min(Int(coverage), full_coverage) * 255 + full_coverage / 2) / full_coverage)
  }

  @changes[..pixels.size + 2].fill(0)
}

// Draws grayscale glyphs from untrusted fonts, for the C firmware of an electronic paper reader.

must not panic

import ./src/assembly
import ./src/conversion
import ./src/damage
import ./src/font { Font }
import ./src/geometry { font_unit }
import ./src/outline { Outline }
import ./src/problem { Problem }
import ./src/raster { Frame, Grid }
import ./src/roster { Roster }
import ./src/shading
import ./src/snapping
import ./src/strip { Strip }
import ./src/sweep { Sweep }
import ./src/warp { FontSize, nearest_pixel, pixel, scaled }

pub data Request {
  // The number that `Font.find` gave.
  glyph: u16,
  // In 64ths of a pixel to the em.
  size: Int,
  // Whether to fit stems to the pixel grid. That never takes a bitmap past its line's ascent or
  // descent, if it keeps within that otherwise.
  snap: Bool,
}

// A glyph's bitmap and spacing, in pixels.
pub data Metrics {
  width: Int,
  height: Int,
  // How far the bitmap's left side is to the right of the pen.
  left: Int,
  // How far its top is above the baseline.
  top: Int,
  // How far to move the pen.
  advance: Int,
  // The same in 64ths of a pixel, for layout that shouldn't depend on the size.
  exact_advance: Int,
}

// The spacing of lines of text, in pixels.
pub data LineMetrics {
  ascent: Int,
  descent: Int,
  // The distance from one baseline to the next.
  height: Int,
}

export fn line_metrics(font: Font, size: Int) -> LineMetrics fails Problem {
  claim terminates
  claim never allocates

  checked = font_size(size)
  Strip { ascent, descent } = Strip.of(font.style, checked)
  gap = nearest_pixel(scaled_units(font.style.line_gap, checked))
  LineMetrics { ascent, descent, height: ascent + descent + gap }
}

// Working space, which serves any number of fonts, one call at a time. No call depends on an
// earlier one.
pub type Renderer { outline: Outline, sweep: Sweep }

export fn Renderer.new() -> Renderer {
  claim never allocates

  Renderer { outline: Outline.new(), sweep: Sweep.new() }
}

// Checks a glyph, and returns the metrics that `draw` would.
export fn Renderer.measure(edit self, font: Font, request: Request) -> Metrics fails Problem {
  claim terminates
  claim never allocates

  // Its answer depends only on the font and the request.
  claim if succeeds { result == placement(font, request).metrics() }
  claim if fails problem { placement(font, request) fails problem }

  // It accepts every glyph that FORMAT.md does, at any size from 1 to 1,024 pixels.
  claim succeeds == (64 <= request.size <= 65536 and assembly.of(font, request.glyph) is not none)

  @place(font, request).metrics()
}

// Draws a glyph in the first width × height bytes of `pixels`, with the top row first. 0 is bare
// paper, and 255 is full ink.
export fn Renderer.draw(edit self, font: Font, request: Request, edit pixels: [u8]) -> Metrics
    fails Problem {
  claim terminates
  claim never allocates

  // It refuses just what `measure` does, and a buffer that's too small for what `measure` says.
  claim if placement(font, request) fails problem { fails problem }
  claim if placement(font, request) returns placed {
    if placed.metrics().width * placed.metrics().height > pixels.size {
      fails :buffer_too_small
    } else {
      succeeds and result == placed.metrics()
    }
  }

  // Each pixel is as gray as the glyph's ink makes it, whatever the renderer or the buffer held.
  claim if succeeds {
    shading.is_drawn(
      pixels[..result.width * result.height],
      Outline.of(font, request.glyph),
      placement(font, request).grid,
      placement(font, request).frame,
    )
  }

  // Its metrics put those pixels where they belong.
  claim if succeeds {
    placement(font, request).frame == Frame {
      left: result.left,
      right: result.left + result.width,
      bottom: result.top - result.height,
      top: result.top,
    }
  }

  // A glyph that's refused leaves no mark.
  claim if fails { pixels == old pixels }

  // One that's drawn fits in the buffer, and leaves the rest of it alone.
  claim if succeeds {
    result.width >= 0
      and result.height >= 0
      and result.width * result.height <= pixels.size
      and pixels[result.width * result.height..] == (old pixels)[result.width * result.height..]
  }

  placed = @place(font, request)
  area = placed.frame.width() * placed.frame.height()
  if area > pixels.size { fail :buffer_too_small }
  raster.fill(@outline, placed.grid, placed.frame, edit @sweep, edit pixels[..area])
  placed.metrics()
}

// Returns how many bytes a TrueType file takes in FORMAT.md's format.
export fn converted_size(truetype: [u8]) -> Int fails Problem {
  claim terminates
  claim never allocates

  conversion.Plan.of(Roster.of(truetype)).size
}

// Converts a TrueType file into the first bytes of `font`, for `Font.open`, and returns how many it
// took. They don't depend on `truetype` afterward. The renderer is only working space.
export fn Renderer.convert(edit self, truetype: [u8], edit font: [u8]) -> Int fails Problem {
  claim terminates
  claim never allocates

  // It refuses just what `converted_size` does, and a buffer that's smaller than that says.
  claim if converted_size(truetype) fails problem { fails problem }
  claim if converted_size(truetype) returns size {
    if size > font.size { fails :buffer_too_small } else { succeeds and result == size }
  }

  // A refusal leaves no mark.
  claim if fails { font == old font }

  // Otherwise the font can be opened, and is filled as TrueType's are. The rest of the buffer is
  // left alone.
  claim if succeeds {
    0 <= result <= font.size
      and font[result..] == (old font)[result..]
      and Font.open(font[..result]) returns opened
      and opened.fills_together
  }

  roster = Roster.of(truetype)
  plan = conversion.Plan.of(roster)
  if plan.size > font.size { fail :buffer_too_small }
  conversion.write(roster, plan, edit @outline, edit @sweep, edit font[..plan.size])
  plan.size
}

// A glyph's place on the grid. The advance is in 256ths of a pixel.
data Placed { grid: Grid, frame: Frame, advance: i32 }

// What a request comes to. This has no renderer, so no earlier call can affect it.
spec fn placement(font: Font, request: Request) -> Placed fails Problem {
  size = FontSize.of(request.size) else fail :bad_size
  outline = Outline.of(font, request.glyph)
  grid = if request.snap {
    snapping.snap_afresh(outline, font.style, size)
  } else {
    Grid.plain(size)
  }

  Placed { grid, frame: grid.frame(outline), advance: scaled_units(outline.advance, size) }
}

// One bad glyph leaves the rest usable. If a glyph and its components are untouched, it has the
// same outline and the same place, and so the same metrics and pixels, whatever has become of the
// others.
pub proof fn outlives_damage(font: Font, damaged: Font, untouched: [u16], request: Request) {
  require damaged.style == font.style and damaged.fills_together == font.fills_together
  require damage.are_kept(font, damaged, untouched) and untouched.has(request.glyph)
  claim if placement(font, request) returns placed {
    identical(placement(damaged, request), placed)
      and identical(Outline.of(damaged, request.glyph), Outline.of(font, request.glyph))
  }

  damage.others_are_ignored(font, damaged, untouched, request.glyph, 64)
}

// Firmware can redraw a line in a strip from its ascent to its descent. Snapping takes no bitmap
// out of that, on a side where it's inside without snapping.
pub proof fn stays_in_line(font: Font, request: Request) {
  claim if line_metrics(font, request.size) returns line
      and placement(font, Request { ..request, snap: false }) returns plain
      and placement(font, request) returns placed {
    (before, after) = (plain.metrics(), placed.metrics())
    (before.top > line.ascent or after.top <= line.ascent)
      and (before.height - before.top > line.descent or after.height - after.top <= line.descent)
  }
}

fn Renderer.place(edit self, font: Font, request: Request) -> Placed {
  claim if succeeds { identical(result, placement(font, request)) }
  claim if succeeds { identical(@outline, Outline.of(font, request.glyph)) }
  claim if fails problem { placement(font, request) fails problem }

  size = font_size(request.size)
  @outline.load(font, request.glyph)
  @sweep.wipe()
  grid = if request.snap {
    snapping.snap(@outline, font.style, size, edit @sweep)
  } else {
    Grid.plain(size)
  }

  Placed { grid, frame: grid.frame(@outline), advance: scaled_units(@outline.advance, size) }
}

fn Placed.metrics(self) -> Metrics {
  Metrics {
    width: @frame.width(),
    height: @frame.height(),
    left: @frame.left,
    top: @frame.top,
    advance: nearest_pixel(@advance),
    exact_advance: (Int(@advance) * 64 + pixel / 2) / pixel,
  }
}

fn font_size(size: Int) -> FontSize { FontSize.of(size) else fail Problem.bad_size }

fn scaled_units(length: u16, size: FontSize) -> i32 { i32(scaled(Int(length) * font_unit, size)) }

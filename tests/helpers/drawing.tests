// Converts fonts and draws glyphs through the library's own calls, as C would.

import /glyphs { LineMetrics, Renderer, Request, converted_size, line_metrics }
import /src/font { Font }
import ./bitmap { Bitmap }
import ./builder { Contour, Face, Glyph, font_of, font_of_parts }
import ./units { to_units }

// Also checks that every byte of the size that was given is written, and none after it.
pub fn convert(truetype: [u8]) -> List<u8> {
  size = converted_size(truetype)
  var renderer = Renderer.new(), exact = List.filled(size, u8(0))
  var roomy = List.filled(size + 3, u8(255))
  expect renderer.convert(truetype, edit exact) == size
  expect renderer.convert(truetype, edit roomy) == size and roomy == exact + [255, 255, 255]
  exact
}

// Draws one glyph of a font, and checks that `measure` agrees with `draw`.
pub fn render(bytes: [u8], glyph: u16, size: Int, snap: Bool = true) -> Bitmap {
  (font, request) = (Font.open(bytes), Request { glyph, size, snap })
  var renderer = Renderer.new()
  metrics = renderer.measure(font, request)
  var pixels = List.filled(metrics.width * metrics.height, u8(99))
  expect renderer.draw(font, request, edit pixels) == metrics
  Bitmap.of(metrics, pixels, size)
}

pub fn draw_character(bytes: [u8], character: u32, size: Int, snap: Bool = true) -> Bitmap {
  render(bytes, Font.open(bytes).find(character) else panic("not found"), size, snap)
}

// Draws a glyph that has these contours as its own.
pub fn draw(face: Face, contours: [Contour], size: Int, snap: Bool = true) -> Bitmap {
  render(font_of([Glyph { contours }], face), 0, size, snap)
}

// Draws a glyph that has a component for each list of contours, in the builder's default face.
pub fn draw_parts(parts: [List<Contour>], size: Int, snap: Bool = true) -> Bitmap {
  render(font_of_parts(parts), 0, size, snap)
}

pub fn line_of(face: Face, size: Int) -> LineMetrics {
  bytes = font_of([], face)
  line_metrics(Font.open(bytes), size)
}

// Returns the same face, with lines so tall that no glyph can leave them.
pub fn roomy(face: Face) -> Face { Face { ..face, ascent: 65535, descent: 65535 } }

// Returns the same face, with just the rows that a glyph needs without snapping.
pub fn tight(face: Face, contours: [Contour], size: Int) -> Face {
  bytes = font_of([Glyph { contours }], face)
  var renderer = Renderer.new()
  plain = renderer.measure(Font.open(bytes), Request { glyph: 0, size, snap: false })
  (above, below) = (max(plain.top, 0), max(plain.height - plain.top, 0))
  Face { ..face, ascent: to_units(above, size), descent: to_units(below, size) }
}

// Tests the calls that C makes: their metrics, their refusals, and that none depends on another.
// What they draw is tested in tests/, which has a file for each rule.

import ./tests/helpers/bitmap { Bitmap }
import ./tests/helpers/builder { Component, Face, Glyph, box, font_of }
import ./tests/helpers/designs { basic, bold_u, sans, serif, serif_dots, serif_e, serif_o }
import ./tests/helpers/drawing { draw_parts, line_of, render }
import ./tests/helpers/ranges { ReadingSize }

test "a blank glyph has spacing and no bitmap" {
  expect draw_parts([], 16 * 64, snap: false).metrics
    == Metrics { width: 0, height: 0, left: 0, top: 0, advance: 9, exact_advance: 600 }
}

test "a size out of range is refused" {
  bytes = font_of([Glyph {}])
  size = each(Int.min_value(), 0, 63, 65537, Int.max_value())
  expect render(bytes, 0, size, snap: false) fails :bad_size
  expect line_metrics(Font.open(bytes), size) fails :bad_size
}

test "a buffer may be too large, but not too small" {
  bytes = font_of([Glyph { contours: [box(0, 0, 256, 128)] }])
  (font, request) = (Font.open(bytes), Request { glyph: 0, size: 16 * 64, snap: false })
  var renderer = Renderer.new(), pixels = [u8(7); 3]
  expect renderer.draw(font, request, edit pixels[..1]) fails :buffer_too_small
  expect renderer.draw(font, request, edit pixels).width == 2
  expect pixels == [255, 255, 7]
}

test "lines have room for the ascent and the descent" {
  expect line_of(basic, 16 * 64) == LineMetrics { ascent: 15, descent: 4, height: 20 }
}

test "a line's ascent and descent round up, and its gap to the nearest pixel" {
  usual = Face { ..sans, line_gap: 100 }
  largest = Face { ..sans, ascent: 65535, descent: 65535, line_gap: 65535 }
  (face, size, ascent, descent, height) = each(
    (usual, 64, 1, 1, 2),
    (usual, 20 * 64 + 32, 20, 5, 26),
    (usual, 1024 * 64, 951, 242, 1243),
    (largest, 1024 * 64, 32_768, 32_768, 98_304),
  )

  expect line_of(face, size) == LineMetrics { ascent, descent, height }
}

test "an advance is rounded to the nearest pixel and 64th, with snapping or without" {
  (units, size, advance, exact_advance) = each(
    (1024, 17 * 64, 9, 544),
    (1024, 20 * 64 + 32, 10, 656),
    (1023, 17 * 64, 8, 543),
    (65535, 1024 * 64, 32_768, 2_097_120),
  )

  bytes = font_of([Glyph { contours: [box(200, 0, 384, 1493)], advance: units }], sans)
  metrics = render(bytes, 0, size, snap: each(false, true)).metrics
  expect metrics.advance == advance and metrics.exact_advance == exact_advance
}

// The last glyphs are refused, one of them after some of it has been read.
fn mixed_font() -> List<u8> {
  font_of(
    [
      Glyph { contours: serif_o() + serif_dots() },
      Glyph { contours: serif_e(102) },
      Glyph {},
      Glyph { contours: bold_u(), components: [Component { glyph: 3 }] },
    ],
    serif,
  )
}

data Call { glyph: u16 where it <= 4, size: ReadingSize, snap: Bool }
type Calls = List<Call> where it.size <= 6

test "a renderer that has been used draws what a new one does" (calls: Calls) {
  bytes = mixed_font()
  var renderer = Renderer.new(), pixels = [u8(99); 2048]
  for Call { glyph, size, snap } in calls {
    request = Request { glyph, size, snap }
    metrics = renderer.draw(Font.open(bytes), request, edit pixels) catch problem {
      expect problem == if glyph == 3 { Problem.contains_itself } else { :no_such_glyph }
      expect glyph >= 3
      continue
    }

    expect Bitmap.of(metrics, pixels[..metrics.width * metrics.height], size)
      == render(bytes, glyph, size, snap)
  }
}

import ./src/builder { Component, Contour, Glyph, box, font_of, font_of_parts, oval, polygon }

data Bitmap { metrics: Metrics, pixels: List<u8> }

fn Bitmap.rows(self) -> List<List<u8>> { @pixels.chunks(@metrics.width).map(row => copy row) }

fn render(bytes: [u8], request: Request) -> Bitmap {
  font = Font.open(bytes)
  var renderer = Renderer.new()
  metrics = renderer.measure(font, request)
  var pixels = List.filled(metrics.width * metrics.height, u8(99))
  expect renderer.draw(font, request, edit pixels) == metrics
  Bitmap { metrics, pixels }
}

// By default, a pixel is 128 font units.
fn plain(parts: [List<Contour>], pixels_per_em: Int = 16) -> Bitmap {
  render(font_of_parts(parts), Request { glyph: 0, size: pixels_per_em * 64 })
}

test "a pixel is as dark as the share of it that's covered" {
  bitmap = plain([[box(-64, -128, 160, 64)]])
  expect bitmap.metrics
    == Metrics { width: 3, height: 2, left: -1, top: 1, advance: 9, exact_advance: 600 }
  expect bitmap.rows() == [[64, 128, 32], [128, 255, 64]]
}

test "a diagonal halves the pixels that it crosses" {
  expect plain([[polygon([(0, 0), (256, 0), (0, 256)])]]).rows() == [[128, 0], [255, 128]]
}

test "a blank glyph has spacing and no bitmap" {
  expect plain([]).metrics
    == Metrics { width: 0, height: 0, left: 0, top: 0, advance: 9, exact_advance: 600 }
}

test "a curved shape has the right amount of ink" {
  // These four parabolas enclose five sixths of their box, which is half an em by a quarter.
  size = each(16, 37, 200)
  ink = plain([[oval(30, 50, 1054, 562)]], size).pixels.sum(gray => F64(gray) / 255.0)
  area = F64(size * size) / 8.0 * 5.0 / 6.0
  expect (ink - area).abs() <= F64(size) * 1.5 / 32.0  // That's its edge, moved a 32nd of a pixel.
}

type Cut = Int where 11 <= it <= 589
type Overlap = Int where 0 <= it <= 20

test "a shape that's cut in two looks like the whole" (
  top: Cut,
  bottom: Cut,
  overlap: Overlap,
  is_reversed: Bool,
) {
  left = polygon([(10, 10), (bottom + overlap, 10), (top + overlap, 700), (10, 700)])
  corners: List<(Int, Int)> = [(bottom, 10), (610, 10), (610, 700), (top, 700)]
  right = polygon(if is_reversed { corners.reversed() } else { corners })
  expect plain([[left], [right]]) == plain([[box(10, 10, 610, 700)]])
}

test "parts that meet in the middle of a row leave no seam" (cut: Cut) {
  expect plain([[box(0, 0, 300, cut)], [box(0, cut, 300, 600)]]) == plain([[box(0, 0, 300, 600)]])
}

test "a part that's drawn twice, or over its mirror image, is no darker or lighter" {
  ring = Glyph { contours: [oval(-300, 0, 300, 600), oval(200, 100, -200, 500)] }
  second = Component { glyph: 1, matrix: [each(4096, -4096), 0, 0, 4096] }
  bytes = font_of([Glyph { components: [Component { glyph: 1 }, second] }, ring])
  twice = render(bytes, Request { glyph: 0, size: 1024 })
  once = render(bytes, Request { glyph: 1, size: 1024 })
  expect twice == once
}

test "the bands of a very wide glyph join without a seam" {
  bitmap = plain([[box(-8191, 0, 8191, 2)]], 1024)
  expect bitmap.rows() == [[u8(128)] + List.filled(8190, u8(255)) + [128]]
}

test "a size out of range is refused" {
  bytes = font_of([Glyph {}])
  size = each(Int.min_value(), 0, 63, 65537, Int.max_value())
  expect render(bytes, Request { glyph: 0, size }) fails :bad_size
  expect line_metrics(Font.open(bytes), size) fails :bad_size
}

test "a buffer may be too large, but not too small" {
  bytes = font_of([Glyph { contours: [box(0, 0, 256, 128)] }])
  (font, request) = (Font.open(bytes), Request { glyph: 0, size: 1024 })
  var renderer = Renderer.new(), pixels = [u8(7); 3]
  expect renderer.draw(font, request, edit pixels[..1]) fails :buffer_too_small
  expect renderer.draw(font, request, edit pixels).width == 2
  expect pixels == [255, 255, 7]
}

test "lines have room for the ascent and the descent" {
  bytes = font_of([])
  expect line_metrics(Font.open(bytes), 1024) == LineMetrics { ascent: 15, descent: 4, height: 20 }
}

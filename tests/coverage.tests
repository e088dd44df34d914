// Each pixel is as gray as the share of it that the design covers.

import /glyphs { Metrics }
import ./helpers/builder { Shapes, box, is_wound, oval, polygon }
import ./helpers/designs { basic }
import ./helpers/drawing { draw, draw_parts }

// At 16 pixels to the em, a pixel is 128 font units.
test "a pixel is as dark as the share of it that's covered" {
  bitmap = draw(basic, [box(-64, -128, 160, 64)], 16 * 64, snap: false)
  expect bitmap.metrics
    == Metrics { width: 3, height: 2, left: -1, top: 1, advance: 9, exact_advance: 600 }
  expect bitmap.rows() == [[64, 128, 32], [128, 255, 64]]
}

test "a diagonal halves the pixels that it crosses" {
  expect draw(basic, [polygon([(0, 0), (256, 0), (0, 256)])], 16 * 64, snap: false).rows()
    == [[128, 0], [255, 128]]
}

test "a curved shape has the right amount of ink" {
  // These four parabolas enclose five sixths of their box, which is half an em by a quarter.
  size = each(16, 37, 200)
  ink = draw(basic, [oval(30, 50, 1054, 562)], size * 64, snap: false).pixels
    .sum(gray => F64(gray) / 255.0)
  area = F64(size * size) / 8.0 * 5.0 / 6.0
  expect (ink - area).abs() <= F64(size) * 1.5 / 32.0  // That's its edge, moved a 32nd of a pixel.
}

test "each pixel is as dark as a grid of points in it says" (polygons: Shapes) {
  // A cell is half a pixel.
  bitmap = draw_parts(
    polygons.map(corners => List.filled(1, polygon(corners.map(((x, y)) => (x * 64, y * 64))))),
    16 * 64,
    snap: false,
  )
  var page = [[0; 3]; 3]
  for index, gray in bitmap.pixels {
    Metrics { left, top, width, .. } = bitmap.metrics
    page[top - 1 - index / width][left + index % width] = gray
  }

  for cell in 0..9 {
    (row, column) = (cell / 3, cell % 3)
    var inside = 0
    for point in 0..256 {
      x = F64(column) + (F64(point % 16) + 0.499) / 16.0
      y = F64(row) + (F64(point / 16) + 0.5) / 16.0
      inside += Int(polygons.any(corners => is_wound(corners, 2.0 * x, 2.0 * y)))
    }

    // The points only place an edge to the nearest 16th of a pixel.
    expect (inside - page[row][column]).abs() <= 16
  }
}

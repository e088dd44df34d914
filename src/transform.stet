// Where a component goes in the glyph that uses it.

import ./geometry { Coordinate, Point, font_unit }
import ./problem { Problem }

// The matrix's entries are in 4,096ths.
const one = 4096

// Takes (x, y) to (xx * x + xy * y, yx * x + yy * y), and then adds the offset.
pub data Transform {
  xx: i16 = one,
  xy: i16 = 0,
  yx: i16 = 0,
  yy: i16 = one,
  offset: Point = Point {},
}

// Takes a point in font units.
pub fn Transform.apply(self, x: i16, y: i16) -> Point fails Problem {
  Point {
    x: within_reach(dot(@xx, @xy, x, y, font_unit) + @offset.x),
    y: within_reach(dot(@yx, @yy, x, y, font_unit) + @offset.y),
  }
}

// Returns the transform of a component's own component, given its matrix and its offset in font
// units.
pub fn Transform.nested(self, matrix: [i16; 4], x: i16, y: i16) -> Transform fails Problem {
  Transform {
    xx: matrix_entry(dot(@xx, @xy, matrix[0], matrix[2], 1)),
    xy: matrix_entry(dot(@xx, @xy, matrix[1], matrix[3], 1)),
    yx: matrix_entry(dot(@yx, @yy, matrix[0], matrix[2], 1)),
    yy: matrix_entry(dot(@yx, @yy, matrix[1], matrix[3], 1)),
    offset: @apply(x, y),
  }
}

// Multiplies a row of a matrix by (x, y) and by `scale`, and rounds to the nearest whole number.
fn dot(first: i16, second: i16, x: i16, y: i16, scale: u8) -> Int {
  ((Int(first) * x + Int(second) * y) * scale + one / 2).floor_div(one)
}

fn within_reach(number: Int) -> Coordinate { Coordinate.of(number) else fail Problem.out_of_bounds }

fn matrix_entry(number: Int) -> i16 { i16.of(number) else fail Problem.out_of_bounds }

// The shapes that generated letters and accents are made of.

import ./builder { Contour, Piece, box, oval, polygon }
import ./ranges { Nudge, StemWidth }

pub type Shape = dot | square | diamond | acute | wedge | thin_acute | thin_grave | ring | two_dots

// One contour that takes up at least half of its box.
pub type SolidShape = Shape where it is :dot | :square | :diamond | :acute | :wedge

pub fn Shape.at(self, left: Int, bottom: Int, width: Int, height: Int) -> List<Contour> {
  (right, top, third) = (left + width, bottom + height, width / 3)
  (x, y) = (left + width / 2, bottom + height / 2)
  match self {
    :dot => [oval(left, bottom, right, top)]
    :square => [box(left, bottom, right, top)]
    :diamond => [polygon([(x, bottom), (right, y), (x, top), (left, y)])]
    :acute => [polygon([(left, bottom), (x, bottom), (right, top), (x, top)])]
    :wedge => [polygon([(left, bottom), (right, bottom), (left, top)])]
    :thin_acute => [
      polygon([(left, bottom), (left + third, bottom), (right, top), (right - third, top)]),
    ]
    :thin_grave => [
      polygon([(right - third, bottom), (right, bottom), (left + third, top), (left, top)]),
    ]
    :ring => ring(left, bottom, width, height, Walls.even(third, height / 3))
    :two_dots => [oval(left, bottom, left + third, top), oval(right - third, bottom, right, top)]
  }
}

// How thick a ring is on each side of its hole.
pub data Walls { left: Int, right: Int, bottom: Int, top: Int }

pub fn Walls.even(upright: Int, level: Int) -> Walls {
  Walls { left: upright, right: upright, bottom: level, top: level }
}

// Returns a shape with a hole of the same shape.
pub fn ring(
  left: Int,
  bottom: Int,
  width: Int,
  height: Int,
  walls: Walls,
  shape: SolidShape = :dot,
) -> List<Contour> {
  (hole_width, hole_height) = (width - walls.left - walls.right, height - walls.bottom - walls.top)

  // The hole is drawn from its right side, so it runs the other way.
  hole = shape.at(left + width - walls.right, bottom + walls.bottom, -hole_width, hole_height)
  shape.at(left, bottom, width, height) + hole
}

// An o, whose walls are near the basic face's usual widths.
pub data Bowl {
  left: Nudge,
  width: Int where 800 <= it <= 1400,
  bottom: Int where -40 <= it <= 200,
  height: Int where 900 <= it <= 1500,
  sides: [StemWidth; 2],
  ends: [StemWidth; 2],
}

pub fn Bowl.contours(self) -> List<Contour> {
  walls = Walls { left: @sides[0], right: @sides[1], bottom: @ends[0], top: @ends[1] }
  ring(@left, @bottom, @width, @height, walls)
}

// What varies between letters of one height. They lean by having one side thicker than the other.
pub data Proportions {
  width: Int where 900 <= it <= 1400,
  level_strokes: [LevelStroke; 2],
  lean: Int where -90 <= it <= 90,
}

pub type LevelStroke = Int where 90 <= it <= 240

pub fn Proportions.bowl(self, left: Int, bottom: Int, top: Int) -> List<Contour> {
  [low, high] = @level_strokes
  walls = Walls { left: 184 + @lean, right: 184 - @lean, bottom: low, top: high }
  ring(left, bottom, @width, top - bottom, walls)
}

pub fn Proportions.bars(self, left: Int, right: Int, bottom: Int, top: Int) -> List<Contour> {
  [low, high] = @level_strokes
  [box(left, bottom, right, bottom + low), box(left, top - high, right, top)]
}

// An accent of two pieces that are alike.
pub data Twins {
  shape: SolidShape,
  width: Int where 150 <= it <= 330,
  height: Int where 150 <= it <= 330,
  left: Int where 0 <= it <= 600,
  spread: Nudge,
  is_below: Bool,
}

// `pitch` is how far the second piece is to the right of the first.
pub fn Twins.at(self, bottom: Int, pitch: Int) -> List<Contour> {
  [@left, @left + pitch].flat_map(left => @shape.at(left, bottom, @width, @height))
}

pub type Bent = tilde | breve | caron | circumflex | acute

// Its stroke is `thickness` tall, and the whole is `depth` taller than that.
pub fn Bent.at(self, bottom: Int, width: Int, depth: Int, thickness: Int) -> Contour {
  (low, high, step) = (bottom, bottom + depth, width / 4)
  under: List<(Int, Int)> = match self {
    :tilde => [
      (0, low),
      (step / 2, high),
      (3 * step / 2, high),
      (5 * step / 2, low),
      (7 * step / 2, low),
      (width, high),
    ]
    :breve => [(0, high), (step, low), (3 * step, low), (width, high)]
    :caron => [(0, high), (2 * step, low), (width, high)]
    :circumflex => [(0, low), (2 * step, high), (width, low)]
    :acute => [(0, low), (width, high)]
  }

  polygon(under + under.reversed().map(((x, y)) => (x, y + thickness)))
}

pub data Bend {
  shape: Bent,
  lift: Nudge,
  width: Int where 700 <= it <= 1100,
  depth: Int where 80 <= it <= 300,
  thickness: Int where 80 <= it <= 240,
}

// Swaps x and y.
pub fn transposed(contour: Contour) -> Contour {
  pieces = contour.pieces.map(piece => match piece {
    :line(x, y) => Piece.line(y, x)
    :curve(control_x, control_y, x, y) => Piece.curve(control_y, control_x, y, x)
  })

  Contour { start: (contour.start.1, contour.start.0), pieces }
}

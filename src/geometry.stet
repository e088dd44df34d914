// Points and spans of a glyph's design. They're whole numbers, so that every reader draws the same
// pixels.

// A coordinate is finer than a font unit, so that scaled parts and curves keep their shapes.
pub const font_unit = 32
pub const em = 2048 * font_unit

// How far from the pen a glyph may have ink. This limits the size of its bitmap.
pub const reach = 4 * em

pub type Coordinate = i32 where -reach <= it <= reach

// The difference between two coordinates, or a length from a font's header.
pub type Length = Int where -32 * em <= it <= 32 * em

// A number that's small enough to multiply by another without overflow.
pub type Moderate = Int where -(1 << 24) <= it <= 1 << 24

pub type Axis = x | y

pub fn Axis.other(self) -> Axis {
  if self is :x { :y } else { :x }
}

pub data Point { x: Coordinate = 0, y: Coordinate = 0 }

pub fn Point.on(self, axis: Axis) -> Coordinate {
  if axis is :x { @x } else { @y }
}

// A stretch of one axis.
pub data Span { low: Coordinate = 0, high: Coordinate = 0 }

// A limit on an axis is always a span. These two let in everything, and nothing.
pub const everywhere = Span { low: -reach, high: reach }
pub const nowhere = Span { low: reach, high: -reach }

pub fn Span.width(self) -> Int { Int(@high) - @low }

pub fn Span.overlaps(self, other: Span) -> Bool { @distance_to(other) < 0 }

pub fn Span.contains(self, other: Span) -> Bool { @low <= other.low and other.high <= @high }

pub fn Span.surrounds(self, other: Span) -> Bool { @low < other.low and other.high < @high }

// Compares their middles.
pub fn Span.is_before(self, other: Span) -> Bool { Int(@low) + @high < Int(other.low) + other.high }

// This is negative if they overlap.
pub fn Span.distance_to(self, other: Span) -> Int {
  Int(max(@low, other.low)) - min(@high, other.high)
}

pub fn Span.joined(self, other: Span) -> Span {
  Span { low: min(@low, other.low), high: max(@high, other.high) }
}

pub fn Span.middle_half(self) -> Span {
  Span { low: Coordinate(between(@low, @high, 1, 4)), high: Coordinate(between(@low, @high, 3, 4)) }
}

pub data Bounds { x: Span = Span {}, y: Span = Span {} }

pub fn Bounds.on(self, axis: Axis) -> Span {
  if axis is :x { @x } else { @y }
}

pub fn Bounds.joined(self, other: Bounds) -> Bounds {
  Bounds { x: @x.joined(other.x), y: @y.joined(other.y) }
}

// Returns the number that's step/steps of the way from one to another, rounded down. Going the
// other way gives the same numbers, so two parts that share an edge agree on where it is.
pub fn between(from: Moderate, to: Moderate, step: Moderate, steps: Moderate) -> Moderate {
  require 0 <= step <= steps, steps > 0
  claim min(from, to) <= result <= max(from, to)

  from + ((to - from) * step).floor_div(steps)
}

pub proof fn goes_both_ways(step: Moderate, steps: Moderate) {
  require 0 <= step <= steps, steps > 0
  claim every from: Moderate {
    every to: Moderate {
      between(from, to, step, steps) == between(to, from, steps - step, steps)
    }
  }
}

test "both directions give the same numbers" (from: i16, to: i16, before: u8, after: u8) {
  steps = Int(before) + after + 1
  expect between(from, to, before, steps) == between(to, from, steps - before, steps)
}

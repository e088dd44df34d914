// The pieces that outlines are made of.

import ./geometry { Axis, Bounds, Coordinate, Moderate, Point, Span, between, goes_both_ways }

// A quadratic Bézier curve. A straight line is one whose control point is at its middle.
pub data Curve { from: Point = Point {}, control: Point = Point {}, to: Point = Point {} }

pub fn Curve.line(from: Point, to: Point) -> Curve {
  control = Point {
    x: Coordinate(between(from.x, to.x, 1, 2)),
    y: Coordinate(between(from.y, to.y, 1, 2)),
  }

  Curve { from, control, to }
}

// Returns a coordinate of the point that's step/steps of the way along the curve.
pub fn Curve.at(self, axis: Axis, step: Moderate, steps: Moderate) -> Coordinate {
  require 0 <= step <= steps, steps > 0

  first = between(@from.on(axis), @control.on(axis), step, steps)
  second = between(@control.on(axis), @to.on(axis), step, steps)
  Coordinate(between(first, second, step, steps))
}

pub spec fn Curve.reversed(self) -> Curve { Curve { from: @to, control: @control, to: @from } }

// Rounding gives a curve the same points in either direction.
pub proof fn is_reversible(curve: Curve, step: Moderate, steps: Moderate) {
  require 0 <= step <= steps, steps > 0
  claim curve.reversed().at(:x, step, steps) == curve.at(:x, steps - step, steps)
  claim curve.reversed().at(:y, step, steps) == curve.at(:y, steps - step, steps)

  goes_both_ways(step, steps)
}

// Returns an upper limit on the curve's length.
pub fn Curve.length(self) -> Int { distance(@from, @control) + distance(@control, @to) }

fn distance(a: Point, b: Point) -> Int { (Int(a.x) - b.x).abs() + (Int(a.y) - b.y).abs() }

pub fn Curve.bounds(self) -> Bounds { Bounds { x: @extent(:x), y: @extent(:y) } }

fn Curve.extent(self, axis: Axis) -> Span {
  (from, control, to) = (@from.on(axis), @control.on(axis), @to.on(axis))
  ends = Span { low: min(from, to), high: max(from, to) }
  if ends.low <= control <= ends.high { return ends }

  // The curve turns back on this axis.
  before = (Int(control) - from).abs()
  turn = @at(axis, before, before + (Int(control) - to).abs())
  ends.joined(Span { low: turn, high: turn })
}

test "a curve's bounds reach where it turns, and not its control point" {
  arch = Curve { from: Point {}, control: Point { x: 50, y: 200 }, to: Point { x: 100 } }
  expect arch.bounds() == Bounds { x: Span { high: 100 }, y: Span { high: 100 } }
}

test "no step strays out of a curve's bounds, except by rounding" (
  curve: Curve,
  before: u8,
  after: u8,
) {
  axis = each(Axis.all)
  (at, extent) = (curve.at(axis, before, Int(before) + after + 1), curve.bounds().on(axis))
  expect extent.low - 2 <= at <= extent.high + 2
}

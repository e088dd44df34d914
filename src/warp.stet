// Maps one axis of a glyph's design to the pixel grid. Pins fix chosen coordinates, such as the
// sides of a stem, and everything between them stretches evenly. A drop then takes a stretch out of
// the grid. The two are independent: a method that changes pins places them as if nothing were
// dropped, and keeps the drops.
//
// Snapping moves the grid's lines over the design, and never the outline's points. So parts that
// overlap or touch still do, however the pins are placed.

import ./bounded { Bounded }
import ./geometry { Coordinate, Moderate, Span, between, em }

// Positions on the grid are in 256ths of a pixel.
pub const pixel = 256
pub type Position = Int where -(1 << 23) <= it <= 1 << 23

// A pin's position leaves room for what's beyond the last pin.
pub type Target = Int where -(1 << 22) <= it <= 1 << 22

// The smallest size. Sizes are in 64ths of a pixel to the em.
export const min_size = 64

// The largest size, which is 1,024 pixels to the em.
export const max_size = 1024 * 64
pub type FontSize = Int where min_size <= it <= max_size

const scale_divisor = em * 64 / pixel
const max_pins = 96

// Returns a length of the design in 256ths of a pixel, rounded down.
pub fn scaled(length: Moderate, size: FontSize) -> Int { (length * size).floor_div(scale_divisor) }

fn unscaled(length: i32, size: FontSize) -> Int { (Int(length) * scale_divisor).floor_div(size) }

// Returns the nearest whole number of pixels.
pub fn nearest_pixel(position: i32) -> Int { (Int(position) + pixel / 2).floor_div(pixel) }

// A target in half the room, since a call has several warps on its stack.
type Pinned = i32 where -(1 << 22) <= it <= 1 << 22
data Pin { at: Coordinate = 0, to: Pinned = 0 }

// A stretch that's taken out of the grid, so that what's beyond it comes in.
data Drop { from: Pinned = 0, distance: Distance = 0 }
pub type Distance = i32 where 0 <= it <= 1 << 22

// The pins are in order, both in the design and on the grid.
pub type Warp {
  pub readonly size: FontSize,
  pins: Bounded<Pin, max_pins>,
  // These apply after the pins, in this order.
  upper_drop: Drop = Drop {},
  lower_drop: Drop = Drop {},
}
  claim every j in 0..@pins.size {
    every i in 0..j {
      @pins.items()[i].at < @pins.items()[j].at and @pins.items()[i].to <= @pins.items()[j].to
    }
  }

// Returns a warp that only scales.
pub fn Warp.new(size: FontSize) -> Warp { Warp { size, pins: Bounded.new(Pin {}) } }

// Returns a warp that scales, and then moves everything alike.
pub fn Warp.shifted(size: FontSize, distance: Target) -> Warp {
  claim result.size == size
  claim every at: Coordinate { result.position(at) == scaled(at, size) + distance }

  var warp = Warp.new(size)
  _ = warp.pin(0, distance)
  warp
}

// Fixes where a coordinate goes. Returns false, and changes nothing, if that would contradict
// another pin or there's no room. Two pins may meet on the grid, which hides what's between them.
pub fn Warp.pin(edit self, at: Coordinate, to: Target) -> Bool {
  index = @pins_up_to(at)
  if @pins.items().get(index - 1) is some(below) {
    if below.at == at { return below.to == to }
    if below.to > to { return false }
  }

  if @pins.items().get(index) is some(above) and above.to < to { return false }
  @pins.insert(index, Pin { at, to: Pinned(to) })
}

// Pins a coordinate where it is, so that it won't follow later pins. Returns false, and changes
// nothing, if it can't be pinned.
pub fn Warp.hold(edit self, at: Coordinate) -> Bool {
  @pin(at, Target.of(@pinned_position(at)) else return false)
}

// Returns a warp that stretches a span evenly, and keeps its ends where they are.
pub fn Warp.evened(self, span: Span) -> Warp? {
  @with_ends(span, @pinned_position(span.low), @pinned_position(span.high))
}

// Returns a warp that puts a span where it is without snapping, and then moves it.
pub fn Warp.released(self, span: Span, distance: Target) -> Warp? {
  @with_ends(span, scaled(span.low, @size) + distance, scaled(span.high, @size) + distance)
}

// Returns a warp that moves a span along with its pins. Each end of `held` that's outside the span
// stays where it is, as the other pins do.
pub fn Warp.moved(self, span: Span, distance: Target, held: Span) -> Warp? {
  claim if result is some(warp) { warp.size == @size }

  @with_pins_moved(
    [span.low, span.high, held.low, held.high],
    at => if span.low <= at <= span.high { distance } else { 0 },
  )
}

// Returns a warp that moves all that's below a span by one distance, and all that's above it by
// another. It's for a span with no pins inside, which stretches evenly.
pub fn Warp.shifted_around(self, span: Span, below: Target, above: Target) -> Warp? {
  @with_pins_moved([span.low, span.high], at => if at <= span.low { below } else { above })
}

// Replaces the pins in a span with one at each of its ends.
fn Warp.with_ends(self, span: Span, low: Int, high: Int) -> Warp? {
  claim if result is some(warp) { warp.differs_only_in_pins(self) }

  var warp = @without_pins()
  for pin in @pins.items() {
    if not span.low <= pin.at <= span.high and not warp.pin(pin.at, pin.to) { return none }
  }

  if not warp.pin(span.low, try Target.of(low)) { return none }
  if not warp.pin(span.high, try Target.of(high)) { return none }
  warp
}

// Pins some more coordinates, and moves each pin by its own distance.
inline fn Warp.with_pins_moved(
  self,
  more: [Coordinate],
  distance: fn(Coordinate) -> Target,
) -> Warp? {
  claim if result is some(warp) { warp.differs_only_in_pins(self) }

  var warp = @without_pins()
  for index in 0..@pins.size + more.size {
    at = @pins.items().get(index)?.at else more[index - @pins.size]
    if not warp.pin(at, try Target.of(@pinned_position(at) + distance(at))) { return none }
  }

  warp
}

fn Warp.without_pins(self) -> Warp { Warp { ..self, pins: Bounded.new(Pin {}) } }

spec fn Warp.differs_only_in_pins(self, other: Warp) -> Bool {
  @size == other.size and @upper_drop == other.upper_drop and @lower_drop == other.lower_drop
}

// Returns a warp that lowers all that's above a coordinate, by dropping the next stretch of the
// grid. Unlike new pins, whose positions are rounded, that leaves the rest exactly as it was.
pub fn Warp.lowered_above(self, at: Coordinate, distance: Distance) -> Warp? {
  Warp { ..self, upper_drop: Drop { from: try Pinned.of(@pinned_position(at)), distance } }
}

// The same, to raise all that's below a coordinate.
pub fn Warp.raised_below(self, at: Coordinate, distance: Distance) -> Warp? {
  Warp { ..self, lower_drop: Drop { from: try Pinned.of(@position(at)), distance } }
}

// Returns how far a warp from `new` or `shifted` moves everything, or none for any other.
pub fn Warp.shift(self) -> Int? {
  claim if result is some(distance) {
    every at: Coordinate { @position(at) == scaled(at, @size) + distance }
  }

  if @has_drops() { return none }
  if @pins.items().all(pin => pin.at == 0) { @position(0) } else { none }
}

fn Warp.has_drops(self) -> Bool { @upper_drop.distance + @lower_drop.distance > 0 }

// Returns how many pins are at or below a coordinate.
fn Warp.pins_up_to(self, at: Coordinate) -> Int {
  @pins.items().find_where(pin => pin.at > at) else @pins.size
}

// Returns the nearest coordinate above this one that's pinned.
pub fn Warp.pin_above(self, at: Coordinate) -> Coordinate? {
  @pins.items().first_where(pin => pin.at > at)?.at
}

// Returns where a coordinate of the design is on the grid.
pub fn Warp.position(self, at: Coordinate) -> Position {
  pinned = @pinned_position(at)
  if not @has_drops() { return pinned }  // This is only for speed.
  lowered = max(pinned - @upper_drop.distance, min(pinned, @upper_drop.from))
  min(lowered + @lower_drop.distance, max(lowered, @lower_drop.from))
}

// The same, before anything is dropped.
fn Warp.pinned_position(self, at: Coordinate) -> Position {
  pins = @pins.items()
  index = @pins_up_to(at)
  if 0 < index < pins.size {
    (below, above) = (pins[index - 1], pins[index])
    return between(below.to, above.to, Int(at) - below.at, Int(above.at) - below.at)
  }

  // What's beyond the pins keeps its size, and moves with the nearest one.
  nearest = pins.get(max(index - 1, 0)) else Pin {}
  nearest.to + scaled(Int(at) - nearest.at, @size)
}

// Returns the coordinate of the design that's at a position on the grid.
pub fn Warp.coordinate(self, position: Moderate) -> Int {
  lowered = if position < @lower_drop.from { position - @lower_drop.distance } else { position }
  @pinned_coordinate(
    if lowered <= @upper_drop.from { lowered } else { lowered + @upper_drop.distance }
  )
}

// The same, before anything is dropped.
fn Warp.pinned_coordinate(self, position: Int) -> Int {
  require -(1 << 25) <= position <= 1 << 25

  pins = @pins.items()
  index = pins.find_where(pin => pin.to > position) else pins.size
  if 0 < index < pins.size {
    (below, above) = (pins[index - 1], pins[index])
    return between(below.at, above.at, position - below.to, above.to - below.to)
  }

  nearest = pins.get(max(index - 1, 0)) else Pin {}
  nearest.at + unscaled(i32(position - nearest.to), @size)
}

// However the pins are placed, nothing changes places, so a run of ink can't be turned inside out.
pub proof fn keeps_order(warp: Warp, a: Coordinate, b: Coordinate) {
  require a <= b
  claim warp.position(a) <= warp.position(b)
}

// Nor do the lines of the grid change places on the design.
pub proof fn keeps_lines_in_order(warp: Warp, a: Moderate, b: Moderate) {
  require a <= b
  claim warp.coordinate(a) <= warp.coordinate(b)
}

// Snapping's rules speak of positions, and rows are drawn by coordinates. The two agree on which
// side of a line each point is.
pub proof fn goes_back(warp: Warp, at: Coordinate, line: Moderate) {
  claim if warp.position(at) < line { at <= warp.coordinate(line) }
  claim if warp.position(at) > line { at > warp.coordinate(line) }
}

// Returns how wide a span of the design is on the grid.
pub fn Warp.width(self, span: Span) -> Int { @position(span.high) - @position(span.low) }

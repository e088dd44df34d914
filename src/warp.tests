const ten_pixels = 640

test "without pins, an em is the size in pixels" {
  warp = Warp.new(ten_pixels)
  expect warp.position(em) == 10 * pixel and warp.position(-em / 2) == -5 * pixel
  expect warp.coordinate(10 * pixel) == em
}

test "what's between pins stretches, and what's beyond them moves" {
  var warp = Warp.new(ten_pixels)
  expect warp.pin(em, 21 * pixel) and warp.pin(0, pixel)
  expect warp.position(em / 2) == 11 * pixel and warp.coordinate(11 * pixel) == em / 2
  expect warp.position(2 * em) == 31 * pixel and warp.coordinate(31 * pixel) == 2 * em
  expect warp.position(-em) == -9 * pixel and warp.coordinate(-9 * pixel) == -em
}

test "a pin that contradicts another is refused" {
  var warp = Warp.new(ten_pixels)
  expect warp.pin(100, 50) and warp.pin(100, 50) and warp.pin(110, 50)
  expect not warp.pin(100, 51) and not warp.pin(90, 51) and not warp.pin(120, 49)
}

test "pins hold, and nothing changes places" (pins: [(i8, i8)], size: FontSize) {
  var warp = Warp.new(size), accepted = List<(i8, i8)>()
  for (at, to) in pins {
    if warp.pin(at, to) { accepted.push((at, to)) }
  }

  for (at, to) in accepted { expect warp.position(at) == to }
  for n in -130..130 {
    expect warp.position(Coordinate(n)) <= warp.position(Coordinate(n + 1))
    expect warp.coordinate(n) <= warp.coordinate(n + 1)
  }
}

test "a held coordinate doesn't follow a later pin" {
  var warp = Warp.new(ten_pixels)
  expect warp.hold(em) and warp.pin(2 * em, 25 * pixel) and warp.hold(em)
  expect warp.position(em) == 10 * pixel
}

test "an evened span loses its pins, and nothing outside it moves" {
  var warp = Warp.new(ten_pixels)
  expect warp.pin(0, 0) and warp.pin(200, 400) and warp.pin(400, 400)
  evened = try warp.evened(Span { low: 100, high: 300 })
  expect [0, 100, 200, 300, 400].map(at => evened.position(Coordinate(at)))
    == [0, 200, 300, 400, 400]
}

test "a moved span takes its pins along, and what's held stays" {
  var warp = Warp.new(ten_pixels)
  expect warp.pin(0, 0) and warp.pin(2 * em, 21 * pixel)
  (span, held) = (Span { low: 3 * em / 2, high: 3 * em }, Span { high: em })
  moved = try warp.moved(span, pixel, held)
  expect [0, em, span.low, 2 * em, span.high].map(at => {
    moved.position(Coordinate(at)) - warp.position(Coordinate(at))
  }) == [0, 0, pixel, pixel, pixel]

  expect warp.moved(span, -6 * pixel, held) is none
}

test "a released span has its designed width, and the other pins hold" {
  var warp = Warp.new(ten_pixels)
  expect warp.pin(0, 100) and warp.pin(3 * em / 2, 11 * pixel)
  released = try warp.released(Span { low: em, high: 2 * em }, pixel)
  expect [0, em, 3 * em / 2, 2 * em].map(at => released.position(Coordinate(at)))
    == [100, 11 * pixel, 16 * pixel, 21 * pixel]
  expect warp.released(Span { low: em, high: 2 * em }, -10 * pixel) is none
}

test "a drop brings in what's beyond it, and rounds nothing" (size: FontSize, at: Coordinate) {
  var warp = Warp.new(size)
  expect warp.pin(-em, -7777) and warp.pin(em + 3, 9999)
  dropped = try (try warp.lowered_above(1234, pixel)).raised_below(-567, 2 * pixel)
  (position, low, high) = (warp.position(at), warp.position(-567), warp.position(1234))
  rise = (low - position).clamp(0, 2 * pixel) - (position - high).clamp(0, pixel)
  expect dropped.position(at) == position + rise
  if not (low - 2 * pixel <= position < low or high < position <= high + pixel) {
    expect dropped.coordinate(position + rise) == warp.coordinate(position)
  }
}

test "changing a warp's pins keeps its drops" {
  var warp = Warp.new(ten_pixels)
  expect warp.pin(0, 0) and warp.pin(em / 4, 3 * pixel) and warp.pin(em, 10 * pixel)
  dropped = try (try warp.lowered_above(2 * em, pixel)).raised_below(-em, pixel)
  span = Span { low: em / 8, high: em / 2 }
  changed = try each(
    dropped.evened(span),
    dropped.released(span, pixel),
    dropped.moved(span, pixel, Span { high: em }),
    dropped.shifted_around(span, 0, 0),
  )

  expect changed.position(3 * em) == 29 * pixel and changed.position(-2 * em) == -19 * pixel
}

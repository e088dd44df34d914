test lightest {
  10, 110   => 100
  200, 400  => 144
  -100, 50  => 100
  100, 512  => 256
  100, 2000 => 256
  300, 300  => 0
}

// At this size, a pixel is 256 coordinates, so a gap's sides are also its positions without
// snapping.
const unit_size = 256 * 64

fn stays_open_at(gap: Span, low: i16, high: i16) -> Bool {
  var warp = Warp.new(unit_size)
  expect warp.pin(gap.low, low) and warp.pin(gap.high, high)
  stays_open(gap, warp)
}

test "a wide gap may shrink to one clear pixel" {
  gap = Span { low: 100, high: 700 }
  expect stays_open_at(gap, 256, 512)
  expect not stays_open_at(gap, 256, 400)
}

test "a narrow gap may not shrink, or be spread over two pixels" {
  gap = Span { low: 20, high: 180 }
  expect stays_open_at(gap, 0, 160) and stays_open_at(gap, 0, 256)
  expect not stays_open_at(gap, 0, 0) and not stays_open_at(gap, 0, 130)
  expect not stays_open_at(gap, 176, 336)
}

test "a gap that was spread over two pixels may not lose one of them" {
  expect not stays_open_at(Span { low: 156, high: 356 }, 256, 356)
}

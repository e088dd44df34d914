import /tests/helpers/builder { Contour, Shapes, box, font_of_parts, is_wound, oval, polygon }
import ./font { Font }
import ./geometry { Coordinate }

// Returns the runs of ink along each line, which is given in font units.
fn runs_along(parts: [List<Contour>], axis: Axis, lines: [Int]) -> List<List<Span>> {
  bytes = font_of_parts(parts)
  var outline = Outline.new(), sweep = Sweep.new(), found = List<List<Span>>()
  outline.load(Font.open(bytes), 0)
  sweep.start(outline, axis, 8)
  for line in lines {
    var runs = List<Span>()
    sweep.each_run(line * 32, run => runs.push(run))
    found.push(runs)
  }

  found
}

fn span(low: Int, high: Int) -> Span {
  Span { low: Coordinate(low * 32), high: Coordinate(high * 32) }
}

test "a hole splits a run, along either axis" {
  frame = [box(0, 0, 100, 200), box(90, 20, 10, 170)]
  expect runs_along([frame], :x, [-1, 0, 20, 170, 200])
    == [[], [span(0, 100)], [span(0, 10), span(90, 100)], [span(0, 100)], []]
  expect runs_along([frame], :y, [50]) == [[span(0, 20), span(170, 200)]]
}

test "parts that touch or overlap make one run, whichever way they turn" {
  second = each(box(50, 0, 90, 10), box(90, 0, 50, 10), box(20, 0, 90, 10), box(90, 0, 20, 10))
  expect runs_along([[box(0, 0, 50, 10)], [second]], :x, [5]) == [[span(0, 90)]]
}

test "parts that share a curve leave no gap along it" {
  left = Contour {
    start: (0, 0),
    pieces: [:line(33, 0), :curve(290, 71, 107, 199), :line(0, 199), :line(0, 0)],
  }

  right = Contour {
    start: (33, 0),
    pieces: [:line(300, 0), :line(300, 199), :line(107, 199), :curve(290, 71, 33, 0)],
  }

  for runs in runs_along([[left], [right]], :x, List.filled_by(199, y => y)) {
    expect runs == [span(0, 300)]
  }
}

test "a curve is followed to within the tolerance" {
  // Halfway along, each quarter is three quarters of the way out on both axes.
  [[run]] = runs_along([[oval(-400, -400, 400, 400)]], :x, [300]) else panic("one run")
  expect 300 * 32 - 16 <= run.high <= 300 * 32 and -300 * 32 <= run.low <= -300 * 32 + 16
}

test "the most curves that a glyph may have all get their edges" {
  ovals = List.filled_by(128, i => oval(i * 60, 0, i * 60 + 50, 50))
  expect runs_along([ovals, ovals], :x, [25])
    == [List.filled_by(128, i => span(i * 60, i * 60 + 50))]
}

test "there's ink just where some part winds around" (shapes: Shapes) {
  parts =
    shapes.map(corners => List.filled(1, polygon(corners.map(((x, y)) => (x * 240, y * 240)))))
  lines = List.filled_by(13, row => row * 120)
  for row, runs in runs_along(parts, :x, lines) {
    for i in 1..runs.size { expect runs[i - 1].high < runs[i].low }

    // Edges cross these lines at even numbers, so an odd one is never on an edge.
    for x in 1..1440 by 42 {
      expect runs.any(run => run.low <= x * 32 < run.high)
        == shapes.any(corners => is_wound(corners, F64(x) / 240.0, F64(row) / 2.0))
    }
  }
}

test "curves that need more edges than there's room for keep as many as fit" {
  // There's room for two steps to each quarter, which meet three quarters of the way out.
  ovals = List.filled(128, oval(-200, -200, 200, 200))
  expect runs_along([ovals, ovals], :x, [150]) == [[span(-150, 150)]]
}

// Finds where an outline has ink, along one straight line after another. Drawing and the search for
// stems both work from this, so neither sees an edge that's buried inside another part.

import sorted
import ./bounded { Bounded }
import ./curve { Curve }
import ./geometry { Axis, Coordinate, Span, between }
import ./outline { Outline, PartCurve, PartIndex, max_curves, max_parts }

const max_edges = 2 * max_curves

// How far a straight edge may stray from the curve that it stands for.
pub type Tolerance = Int where it >= 1

// A straight edge that meets the lines from `first_line` up to, but not including, `end_line`.
data Edge {
  first_line: Coordinate = 0,
  end_line: Coordinate = 0,
  from: Coordinate = 0,
  to: Coordinate = 0,
  // Where it meets the latest line.
  crossing: Coordinate = 0,
  part: PartIndex = 0,
  is_reversed: Bool = false,
}

// The edges before `passed` are behind the latest line. Those from there to `reached` meet it, in
// order of their crossings. The rest are ahead, in order of their first lines.
pub type Sweep {
  edges: Bounded<Edge, max_edges> = Bounded.new(Edge {}),
  passed: Int = 0,
  reached: Int = 0,
} where 0 <= passed <= reached <= edges.size
  claim @edges.is_tidy(Edge {})

pub fn Sweep.new() -> Sweep { Sweep {} }

// Forgets all that it has been used for.
pub fn Sweep.wipe(edit self) {
  claim identical(self, Sweep.new())

  @passed = 0
  @reached = 0
  @edges.wipe(Edge {})
}

// Gets ready for lines that run along `axis`.
pub fn Sweep.start(edit self, outline: Outline, axis: Axis, tolerance: Tolerance) {
  @wipe()
  flatten(outline, axis, tolerance, edit @edges)
  sorted.sort_unstable(edit @edges.items(), (a, b) => a.first_line < b.first_line)
}

// Turns the curves into edges, leaving out those that are parallel to the lines.
fn flatten(
  outline: Outline,
  axis: Axis,
  tolerance: Tolerance,
  edit edges: Bounded<Edge, max_edges>,
) {
  require edges.size == 0

  if outline.curves.size == 0 { return }

  // Each curve has an equal share of the room, so a glyph that loads can be drawn at any size.
  share = max_edges / outline.curves.size
  for index, PartCurve { curve, part } in outline.curves.items() {
    steps = min(steps_needed(curve, tolerance), share)
    var line = curve.from.on(axis.other()), place = curve.from.on(axis)
    for step in 0..steps {
      invariant edges.size <= index * share + step

      next_line = curve.at(axis.other(), step + 1, steps)
      next_place = curve.at(axis, step + 1, steps)
      if line < next_line {
        edges.add(Edge { first_line: line, end_line: next_line, from: place, to: next_place, part })
      } else if next_line < line {
        edges.add(Edge {
          first_line: next_line,
          end_line: line,
          from: next_place,
          to: place,
          part,
          is_reversed: true,
        })
      }

      (line, place) = (next_line, next_place)
    }
  }
}

// A curve that's cut into n equal steps strays from them by bend / 4n².
fn steps_needed(curve: Curve, tolerance: Tolerance) -> Int {
  bend_x = Int(curve.from.x) + curve.to.x - 2 * Int(curve.control.x)
  bend_y = Int(curve.from.y) + curve.to.y - 2 * Int(curve.control.y)
  ((bend_x.abs() + bend_y.abs()) / 4 / tolerance).isqrt() + 1
}

// Calls `visit` on each run of ink along a line, in order. No line may be lower than the last.
//
// Each part has its own winding number, so parts can't cancel each other, whichever way they run.
// Runs that overlap or touch are visited as one, which leaves no seam.
pub inline fn Sweep.each_run(edit self, line: Int, visit: fn(Span)) {
  @advance(line)

  var windings = [i16(0); max_parts], inked_parts: u64 = 0, run: Span? = none
  for edge in @edges.items()[@passed..@reached] {
    if inked_parts == 0 and run is some(ended) and ended.high < edge.crossing {
      if ended.width() > 0 { visit(ended) }
      run = none
    }

    run = Span { low: run?.low else edge.crossing, high: edge.crossing }
    windings[edge.part] += if edge.is_reversed { -1 } else { 1 }
    bit = u64(1) << edge.part
    inked_parts = if windings[edge.part] == 0 { inked_parts & ~bit } else { inked_parts | bit }
  }

  if run is some(last) and last.width() > 0 { visit(last) }
}

fn Sweep.advance(edit self, line: Int) {
  while @reached < @edges.size and @edges.items()[@reached].first_line <= line { @reached += 1 }

  // Going backward packs the edges that still meet the line against those ahead, in the same order.
  // Only edges that have just begun or crossed each other then have to move far.
  var kept = @reached
  for index in reverse @passed..@reached {
    var edge = @edges.items()[index]
    if not edge.first_line <= line < edge.end_line { continue }
    edge.crossing = edge.crossing_at(line)

    kept -= 1
    var slot = kept
    while slot + 1 < @reached and @edges.items()[slot + 1].crossing < edge.crossing {
      @edges.items()[slot] = @edges.items()[slot + 1]
      slot += 1
    }

    @edges.items()[slot] = edge
  }

  @passed = kept
}

fn Edge.crossing_at(self, line: Int) -> Coordinate {
  require @first_line <= line < @end_line

  if @from == @to { return @from }  // This saves most stems a division.
  Coordinate(between(@from, @to, line - @first_line, Int(@end_line) - @first_line))
}

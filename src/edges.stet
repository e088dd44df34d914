// The straight edges that stand for an outline's curves, and the orders that a sweep keeps them in.
// Nothing here changes how many times they wind around any point.

import ./bounded { Bounded }
import ./curve { Curve }
import ./geometry { Axis, Coordinate, between, reach }
import ./order
import ./outline { CurveIndex, Outline, PartCurve, PartIndex, max_curves }
import ./winding { Ray, View, turns }

pub const max_edges = 2 * max_curves

// How far a straight edge may stray from the curve that it stands for.
pub type Tolerance = Int where it >= 1

// A straight edge that meets the lines from `first_line` up to, but not including, `end_line`.
pub data Edge {
  first_line: Coordinate = 0,
  end_line: Coordinate = 0,
  from: Coordinate = 0,
  to: Coordinate = 0,
  // Where it meets the latest line.
  crossing: Coordinate = 0,
  // The curve that it's a step of.
  source: CurveIndex = 0,
  part: PartIndex = 0,
  is_reversed: Bool = false,
}

pub fn Edge.direction(self) -> i16 {
  if @is_reversed { -1 } else { 1 }
}

fn Edge.crossing_at(self, line: Int) -> Coordinate {
  require @first_line <= line < @end_line

  if @from == @to { return @from }  // This saves most stems a division.
  Coordinate(between(@from, @to, line - @first_line, Int(@end_line) - @first_line))
}

// How many times some edges wind around the end of a ray.
pub spec fn wound(edges: [Edge], ray: Ray) -> Int { edges.sum(edge => edge.turn(ray)) }

spec fn Edge.turn(self, ray: Ray) -> Int {
  is_met =
    @part == ray.part and @first_line <= ray.line < @end_line and @crossing_at(ray.line) <= ray.at
  if is_met { @direction() } else { 0 }
}

// Turns the curves into edges, leaving out those that are parallel to the lines.
pub fn flatten(
  outline: Outline,
  axis: Axis,
  tolerance: Tolerance,
  edit edges: Bounded<Edge, max_edges>,
) {
  require edges.size == 0
  claim if (old edges).is_tidy(Edge {}) { edges.is_tidy(Edge {}) }
  claim every ray: Ray {
    wound(edges.items(), ray) == winding.winding(outline, View { axis, tolerance }, ray)
  }

  afforded = affordable(outline, tolerance)
  for index, each in outline.curves.items() {
    invariant edges.size <= total_steps(outline.curves.items()[..index], afforded)
    invariant every ray: Ray {
      wound(edges.items(), ray)
        == winding.wound_by(outline.curves.items()[..index], outline, View { axis, tolerance }, ray)
    }

    add_edges(each, CurveIndex(index), axis, steps_needed(each.curve, afforded), edit edges)
  }
}

fn add_edges(
  each: PartCurve,
  source: CurveIndex,
  axis: Axis,
  steps: Int,
  edit edges: Bounded<Edge, max_edges>,
) {
  require 0 < steps <= max_edges - edges.size
  claim edges.size <= old edges.size + steps
  claim if (old edges).is_tidy(Edge {}) { edges.is_tidy(Edge {}) }
  claim every ray: Ray {
    wound(edges.items(), ray)
      == wound((old edges).items(), ray)
        + if each.part == ray.part { turns(each.curve, axis, steps, steps, ray) } else { 0 }
  }

  PartCurve { curve, part } = each
  var line = curve.from.on(axis.other()), place = curve.from.on(axis)
  for step in 0..steps {
    invariant line == curve.at(axis.other(), step, steps) and place == curve.at(axis, step, steps)
    invariant every ray: Ray {
      wound(edges.items(), ray)
        == wound((old edges).items(), ray)
          + if part == ray.part { turns(curve, axis, step, steps, ray) } else { 0 }
    }

    next_line = curve.at(axis.other(), step + 1, steps)
    next_place = curve.at(axis, step + 1, steps)
    if line < next_line {
      edges.add(Edge {
        first_line: line,
        end_line: next_line,
        from: place,
        to: next_place,
        source,
        part,
      })
    } else if next_line < line {
      edges.add(Edge {
        first_line: next_line,
        end_line: line,
        from: next_place,
        to: place,
        source,
        part,
        is_reversed: true,
      })
    }

    (line, place) = (next_line, next_place)
  }
}

// Returns how many straight steps stand for one of an outline's curves.
pub spec fn step_count(outline: Outline, curve: Curve, tolerance: Tolerance) -> Int {
  claim 0 < result <= max_edges

  steps_needed(curve, affordable(outline, tolerance))
}

// No curve strays this far from a single step.
const coarsest = 4 * reach

// Returns the tolerance, doubled as often as it takes to leave room for all of an outline's edges.
// So a glyph that loads can be drawn at any size.
fn affordable(outline: Outline, wanted: Tolerance) -> Tolerance {
  claim total_steps(outline.curves.items(), result) <= max_edges
  claim if total_steps(outline.curves.items(), wanted) <= max_edges { result == wanted }

  var tolerance = wanted
  while total_steps(outline.curves.items(), tolerance) > max_edges {
    decreases coarsest - tolerance

    tolerance *= 2
  }

  tolerance
}

fn total_steps(curves: [PartCurve], tolerance: Tolerance) -> Int {
  require curves.size <= max_curves
  claim if tolerance >= coarsest { result == curves.size }

  curves.sum(each => steps_needed(each.curve, tolerance))
}

// A curve that's cut into n equal steps strays from them by bend / 4n².
fn steps_needed(curve: Curve, tolerance: Tolerance) -> Int {
  bend_x = Int(curve.from.x) + curve.to.x - 2 * Int(curve.control.x)
  bend_y = Int(curve.from.y) + curve.to.y - 2 * Int(curve.control.y)
  ((bend_x.abs() + bend_y.abs()) / 4 / tolerance).isqrt() + 1
}

pub spec fn are_queued(edges: [Edge]) -> Bool {
  every j in 0..edges.size {
    every i in 0..j { edges[i].first_line <= edges[j].first_line }
  }
}

// Puts edges in order of their first lines.
pub fn queue(edit edges: [Edge]) {
  claim are_queued(edges)
  claim every ray: Ray { wound(edges, ray) == wound(old edges, ray) }

  order.sort_by(edit edges, edge => Int(edge.first_line))
}

pub spec fn are_in_order(edges: [Edge]) -> Bool {
  every j in 0..edges.size {
    every i in 0..j { edges[i].crossing <= edges[j].crossing }
  }
}

// Packs the edges that still meet a line at the end, in order of their crossings. Returns where
// they begin. Going backward keeps their order, so only those that have just begun or crossed each
// other have to move far.
pub inline fn pack(edit edges: [Edge], line: Int) -> Int {
  claim 0 <= result <= edges.size
  claim are_in_order(edges[result..])
  claim every edge in edges[result..] { edge.is_on(line) }
  claim if every edge in old edges { edge.first_line <= line } {
    every ray: Ray {
      if ray.line >= line { wound(edges[result..], ray) == wound(old edges, ray) }
    }
  }

  var kept = edges.size
  for index in reverse 0..edges.size {
    // Those before `index` are untouched.
    invariant index <= kept <= edges.size and edges[..index] == (old edges)[..index]

    // Those that have been kept are in order.
    invariant are_in_order(edges[kept..])
    invariant if every edge in old edges { edge.first_line <= line } {
      every ray: Ray {
        if ray.line >= line {
          wound(edges[kept..], ray) == wound((old edges)[index..], ray)
        }
      }
    }

    if not edges[index].first_line <= line < edges[index].end_line { continue }
    kept -= 1
    if kept > index { edges[kept] = edges[index] }
    edges[kept].crossing = edges[kept].crossing_at(line)
    sink(edit edges[kept..])
  }

  kept
}

pub spec fn Edge.is_on(self, line: Int) -> Bool {
  @first_line <= line < @end_line and @crossing == @crossing_at(line)
}

// Moves the first edge along to its place among the rest.
inline fn sink(edit edges: [Edge]) {
  require edges.size > 0
  claim is_permutation(edges, old edges)
  claim every ray: Ray {
    wound(edges, ray) == (old edges)[0].turn(ray) + wound((old edges)[1..], ray)
  }

  claim if are_in_order((old edges)[1..]) { are_in_order(edges) }

  if edges.size == 1 or edges[0].crossing <= edges[1].crossing { return }

  edge = copy edges[0]
  var at = 0
  while at + 1 < edges.size and edges[at + 1].crossing < edge.crossing {
    edges[at] = edges[at + 1]
    at += 1
  }

  edges[at] = edge
}

// Where an outline has ink, by the nonzero rule. Only claims use this.

import ./assembly { Level, net_rise }
import ./curve { Curve, is_reversible }
import ./edges { Tolerance, step_count }
import ./geometry { Axis, between, reach }
import ./outline { Outline, PartCurve, PartIndex }

// An outline, as it's seen by lines that run along an axis.
pub data View { axis: Axis, tolerance: Tolerance }

// A line, from far back up to and including `at`, which only meets the edges of one part.
pub data Ray { part: PartIndex, line: Int, at: Int }

// A point is inked if any one part winds around it, whatever the others do.
pub spec fn is_inked(outline: Outline, view: View, line: Int, at: Int) -> Bool {
  any part: PartIndex { winding(outline, view, Ray { part, line, at }) != 0 }
}

// How many times a part winds around the end of a ray.
pub spec fn winding(outline: Outline, view: View, ray: Ray) -> Int {
  wound_by(outline.curves.items(), outline, view, ray)
}

pub spec fn wound_by(curves: [PartCurve], outline: Outline, view: View, ray: Ray) -> Int {
  curves.sum(each => {
    steps = step_count(outline, each.curve, view.tolerance)
    if each.part == ray.part { turns(each.curve, view.axis, steps, steps, ray) } else { 0 }
  })
}

// What the first `done` straight steps of a curve add to that.
pub spec fn turns(curve: Curve, axis: Axis, done: Int, steps: Int, ray: Ray) -> Int {
  decreases done

  if not 0 < done <= steps <= 1 << 24 { return 0 }
  (start, end) = (curve.at(axis.other(), done - 1, steps), curve.at(axis.other(), done, steps))
  (from, to) = (curve.at(axis, done - 1, steps), curve.at(axis, done, steps))
  turn = if start <= ray.line < end {
    Int(between(from, to, ray.line - start, end - start) <= ray.at)
  } else if end <= ray.line < start {
    -Int(between(to, from, ray.line - end, start - end) <= ray.at)
  } else {
    0
  }

  turns(curve, axis, done - 1, steps, ray) + turn
}

// Contours are closed, so no ink leaks out to the end of a line.
pub proof fn ink_ends(outline: Outline, view: View, line: Int) {
  require outline.is_closed()
  claim not is_inked(outline, view, line, reach)

  prove every part: PartIndex { winding(outline, view, Ray { part, line, at: reach }) == 0 } by {
    wound_by_all(outline.curves.items(), outline, view, part, line)
  }
}

proof fn wound_by_all(
  curves: [PartCurve],
  outline: Outline,
  view: View,
  part: PartIndex,
  line: Int,
) {
  claim wound_by(curves, outline, view, Ray { part, line, at: reach })
    == net_rise(curves, Level { part, axis: view.axis.other(), line })

  if curves.last() is some(last) {
    steps = step_count(outline, last.curve, view.tolerance)
    turns_add_up(last.curve, view.axis, steps, steps, Ray { part, line, at: reach })
    wound_by_all(curves[..curves.size - 1], outline, view, part, line)
  }
}

proof fn turns_add_up(curve: Curve, axis: Axis, done: Int, steps: Int, ray: Ray) {
  require 0 <= done <= steps <= 1 << 24, steps > 0, ray.at == reach
  claim turns(curve, axis, done, steps, ray)
    == Int(curve.at(axis.other(), done, steps) > ray.line)
      - Int(curve.from.on(axis.other()) > ray.line)
}

// Two parts that share a curve agree on where it is, whichever way each runs along it. So one's ink
// begins just where the other's ends.
pub proof fn shared_curves_meet(outline: Outline, view: View, curve: Curve, ray: Ray) {
  spec back = curve.reversed()
  spec steps = step_count(outline, curve, view.tolerance)

  claim step_count(outline, back, view.tolerance) == steps
  claim turns(back, view.axis, steps, steps, ray) == -turns(curve, view.axis, steps, steps, ray)

  walk_back(curve, back, view.axis, steps, steps, ray)
}

proof fn walk_back(curve: Curve, back: Curve, axis: Axis, done: Int, steps: Int, ray: Ray) {
  require back == curve.reversed()
  require 0 <= done <= steps <= 1 << 24
  decreases done
  claim turns(back, axis, done, steps, ray)
    == turns(curve, axis, steps - done, steps, ray) - turns(curve, axis, steps, steps, ray)

  if done > 0 {
    walk_back(curve, back, axis, done - 1, steps, ray)
    is_reversible(curve, done, steps)
    is_reversible(curve, done - 1, steps)
  }
}

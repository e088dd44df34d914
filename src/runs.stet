// Joins the edges that meet a line into runs of ink.

import ./edges { Edge, are_in_order, max_edges }
import ./geometry { Span, reach }
import ./outline { PartIndex, max_parts }

// The edges that meet a line, after those of the runs that have been taken.
pub data Runs { edges: [Edge] } where edges.size <= max_edges

// How many times a part winds around a point on the line.
pub spec fn crossed(edges: [Edge], part: PartIndex, at: Int) -> Int {
  edges.sum(edge => if edge.part == part and edge.crossing <= at {
    Int(edge.direction())
  } else {
    0
  })
}

// A ray has crossed all the edges up to some index, and none of the rest.
proof fn split(edges: [Edge], index: Int) {
  require 0 <= index <= edges.size
  claim if are_in_order(edges) {
    every part: PartIndex {
      every at: Int {
        crossed(edges, part, at)
            == crossed(edges[..index], part, at) + crossed(edges[index..], part, at)
          and (if index == 0 or edges[index - 1].crossing <= at {
            crossed(edges[..index], part, at) == crossed(edges[..index], part, reach)
          })
          and (if index == edges.size or at < edges[index].crossing {
            crossed(edges[index..], part, at) == 0
          })
      }
    }
  }
}

pub spec fn Runs.is_inked(self, at: Int) -> Bool {
  any part: PartIndex { crossed(@edges, part, at) != 0 }
}

// The edges are in order, and the ink ends with the last of them.
pub spec fn Runs.is_sound(self) -> Bool { are_in_order(@edges) and not @is_inked(reach) }

// Takes the next run, which may have no width.
//
// Each part has its own winding number, so parts can't cancel each other, whichever way they run.
// Runs that overlap or touch are taken as one, which leaves no seam.
pub inline fn Runs.next(edit self) -> Span? {
  claim if result is not none { @edges.size < old @edges.size }
  claim if result is none {
    every at: Int { not (old self).is_inked(at) }
  }

  // The run is all the ink up to its end, and there's paper right after it.
  claim if (old self).is_sound() and result is some(run) {
    @is_sound() and run.low <= run.high and every at: Int {
      (old self).is_inked(at)
          == if at <= run.high { run.low <= at < run.high } else { @is_inked(at) }
        and (at > run.high or not @is_inked(at))
    }
  }

  low = (try @edges.first()).crossing
  var windings = [i16(0); max_parts], inked_parts = 0, high = low, taken = 0
  for index, edge in @edges {
    invariant taken == index and high == @edges[max(index - 1, 0)].crossing
    invariant every part: PartIndex { windings[part] == crossed(@edges[..index], part, reach) }
    invariant inked_parts == windings.count(each => each != 0)
    invariant if are_in_order(@edges) {
      every at in Int(low)..high { @is_inked(at) }
    }

    if inked_parts == 0 and high < edge.crossing { break }
    proof split(@edges, index)
    high = edge.crossing
    inked_parts += Int(windings[edge.part] == 0)
    windings[edge.part] += edge.direction()
    inked_parts -= Int(windings[edge.part] == 0)
    taken += 1
  }

  proof split(@edges, 0)
  proof split(@edges, taken)
  @edges = @edges[taken..]
  Span { low, high }
}

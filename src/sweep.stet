// Finds where an outline has ink, along one straight line after another. Drawing and the search for
// stems both work from this, so neither sees an edge that's buried inside another part.

import ./bounded { Bounded }
import ./edges { Edge, Tolerance, are_in_order, are_queued, flatten, max_edges, pack, queue, wound }
import ./geometry { Axis, Span }
import ./outline { Outline, PartIndex }
import ./runs { Runs, crossed }
import ./winding { Ray, View }

// The edges before `passed` are behind the latest line. Those from there to `reached` meet it, in
// order of their crossings. The rest are ahead, in order of their first lines.
pub type Sweep {
  edges: Bounded<Edge, max_edges> = Bounded.new(Edge {}),
  passed: Int = 0,
  reached: Int = 0,
} where 0 <= passed <= reached <= edges.size
  claim @edges.is_tidy(Edge {})

pub fn Sweep.new() -> Sweep { Sweep {} }

// Forgets all that it has been used for.
pub fn Sweep.wipe(edit self) {
  claim identical(self, Sweep.new())

  @passed = 0
  @reached = 0
  @edges.wipe(Edge {})
}

// It has all of an outline's edges that matter, for this line and any higher one.
pub spec fn Sweep.is_ready(self, outline: Outline, view: View, line: Int) -> Bool {
  @is_behind(line) and every ray: Ray {
    if ray.line >= line { @winding(ray) == winding.winding(outline, view, ray) }
  }
}

spec fn Sweep.winding(self, ray: Ray) -> Int { wound(@edges.items()[@passed..], ray) }

spec fn Sweep.is_behind(self, line: Int) -> Bool {
  (every i in @passed..@reached { @edges.items()[i].first_line <= line })
    and are_queued(@edges.items()[@reached..])
}

// Gets ready for lines that run along `axis`.
pub fn Sweep.start(edit self, outline: Outline, axis: Axis, tolerance: Tolerance) {
  claim every line: Int { @is_ready(outline, View { axis, tolerance }, line) }

  @wipe()
  flatten(outline, axis, tolerance, edit @edges)
  queue(edit @edges.items())
}

// Calls `visit` on each run of ink along a line, in order. No line may be lower than the last.
pub inline fn Sweep.each_run(edit self, line: Int, visit: fn(Span)) {
  @trace_runs(line, (run, _) => visit(run))
}

// The same, with the edges that are at the ends of each run or buried in it.
pub inline fn Sweep.trace_runs(edit self, line: Int, visit: fn(Span, [Edge])) {
  @advance(line)
  edges = @runs().edges
  var rest = @runs(), taken = 0
  while rest.next() is some(run) {
    decreases rest.edges.size

    if run.width() > 0 { visit(run, edges[taken..edges.size - rest.edges.size]) }
    taken = edges.size - rest.edges.size
  }
}

// Returns the runs of ink along the latest line.
pub fn Sweep.runs(self) -> Runs { Runs { edges: @edges.items()[@passed..@reached] } }

// Moves on to a line, which can't be lower than the last.
pub fn Sweep.advance(edit self, line: Int) {
  claim if (old self).is_behind(line) { @is_advanced(old self, line) }

  while @reached < @edges.size and @edges.items()[@reached].first_line <= line { @reached += 1 }
  @passed += pack(edit @edges.items()[@passed..@reached], line)
}

pub spec fn Sweep.is_advanced(self, before: Sweep, line: Int) -> Bool {
  @is_behind(line)
    and are_in_order(@runs().edges)
    and (every ray: Ray {
      if ray.line >= line { @winding(ray) == before.winding(ray) }
    })
    and every ray: Ray {
      if ray.line == line { crossed(@runs().edges, ray.part, ray.at) == @winding(ray) }
    }
}

// After `advance`, the runs are just where the outline has ink.
pub proof fn follows_outline(before: Sweep, after: Sweep, outline: Outline, view: View, line: Int) {
  require outline.is_closed() and before.is_ready(outline, view, line)
  require after.is_advanced(before, line)
  claim every higher: Int {
    if higher >= line { after.is_ready(outline, view, higher) }
  }

  claim every at: Int {
    after.runs().is_inked(at) == winding.is_inked(outline, view, line, at)
  }

  claim after.runs().is_sound()

  winding.ink_ends(outline, view, line)
}

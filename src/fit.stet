// Fits a glyph's stems to the pixel grid on one axis. A search proposes pins, and its
// subject decides whether they may be used, so the search can change without putting the rules at
// risk.

import sorted
import ./bounded { Bounded }
import ./gaps { stays_open }
import ./geometry { Span, nowhere }
import ./marks { Mark, Shift, Skipped, all_skipped, family_bit, space_evenly }
import ./rules
import ./stems { Family, Stem }
import ./subject { Subject }
import ./survey { End, max_ends, max_strokes }
import ./warp { Warp, pixel, scaled }

// These limit the time that the search takes, whatever the glyph.
const max_families_skipped = 3
const max_steps = 160

// The letter's own two ends come on top of those that were found.
const max_marks = max_strokes + max_ends + 2

// A letter's own pins, to which a fit only adds those of its accents. They go `lift` rows further
// away.
pub data Settled { warp: Warp, heights: Span = nowhere, lift: u8 = 0 }

// Returns how far from its designed place a span should go.
fn Settled.shift(self, span: Span) -> Shift {
  Int(@lift) * if span.is_before(@heights) { -pixel } else { pixel }
}

// Returns none if the axis has to be left as it was designed.
pub fn fit(subject: Subject, letter: Settled? = none) -> Warp? {
  claim terminates
  claim never panics
  claim if result is some(warp) { subject.allows(warp) }

  // Matching stems are equally thick.
  claim if result is some(warp) {
    every a in subject.judgment.stems.items() {
      every b in subject.judgment.stems.items() {
        if a.family == b.family { warp.width(a.span) == warp.width(b.span) }
      }
    }
  }

  // Each gap keeps 7/8 of its light, no stroke or contour fades away, no bend is flattened, and no
  // peak becomes a spike.
  claim if result is some(warp) {
    warp.size == subject.size
      and rules.keeps_gaps(subject.survey, warp, subject.size)
      and rules.keeps_ink(subject.survey, warp, subject.size)
      and rules.keeps_bends(subject.survey, warp, subject.size)
      and rules.keeps_peaks(subject.survey, warp, subject.size)
  }

  // No gap is shut, and none that had a clear pixel is left without one that's nearly clear.
  claim if result is some(warp) {
    every gap in subject.survey.gaps.items() {
      rules.is_unharmed(
        scaled(gap.low, subject.size),
        scaled(gap.high, subject.size),
        warp.position(gap.low),
        warp.position(gap.high),
      )
    }
  }

  settled = letter else Settled { warp: Warp.new(subject.size) }
  for leeway in Leeway.all {
    if subject.axis is :x and leeway is :gaps | :inner_guides { continue }

    // A family gives up snapping as a whole, so that its stems stay equal.
    var skipped: Skipped = if leeway is :inner_guides | :all_guides { all_skipped } else { 0 }
    for _ in 0..max_families_skipped {
      match search(subject, settled, skipped, leeway) {
        :found(warp) => return refined(subject, settled, skipped, warp)
        :stuck(some(family)) => skipped |= family_bit(family)
        :stuck(none) => break
      }
    }
  }

  none
}

// What else may move, in order of preference. A letter's own top and bottom leave their guides
// last.
type Leeway = nothing | gaps | inner_guides | all_guides

// A search that's stuck names the family that's most likely in the way.
type Outcome = found(Warp) | stuck(Family?)

// Places the marks from the lowest up, and goes back to try another place when one doesn't fit.
fn search(subject: Subject, settled: Settled, skipped: Skipped, leeway: Leeway) -> Outcome {
  claim if result is :found(warp) { subject.allows(warp) }

  list = marks_for(subject, settled, skipped, leeway)
  marks = list.items()
  var choices = [u8(0); max_marks + 1], depth = 0, deepest = 0
  for _ in 0..max_steps {
    if depth < marks.size and choices[depth] >= marks[depth].places.size {
      if depth == 0 { break }
      depth -= 1
    } else if arrange(marks.first_items(depth + 1), choices, settled.warp) is some(arranged) {
      var warp = arranged
      if leeway is :gaps | :inner_guides { reopen(subject.survey.gaps.items(), edit warp) }
      if depth + 1 >= marks.size {
        if subject.allows(warp) { return :found(warp) }
      } else if keeps_gaps_below(marks[depth].span, subject, warp) {
        depth += 1
        deepest = max(deepest, depth)
        choices[depth] = 0
        continue
      }
    }

    choices[depth] = choices[depth].checked_add(1) else break
  }

  culprit = marks.first_items(deepest + 1).last_where(mark => mark.snapped_family is not none)
  :stuck(culprit?.snapped_family)
}

fn marks_for(
  subject: Subject,
  settled: Settled,
  skipped: Skipped,
  leeway: Leeway,
) -> Bounded<Mark, max_marks> {
  var marks = Bounded<Mark, max_marks>.new(Mark {})
  for stem in subject.judgment.stems.items() {
    var mark = Mark.of_stem(stem, skipped, settled.shift(stem.span), subject)
    for other in subject.judgment.others.items() {
      if other.family != stem.family or not other.span.overlaps(stem.span) { continue }
      mark.keep_pace(Mark.of_stem(other, skipped, 0, subject), subject.size)
    }

    marks.add(mark)
  }

  if subject.axis is :x {
    if marks.size == 3 { space_evenly(edit marks.items(), subject.size) }
    return marks
  }

  if leeway is not :inner_guides {
    for end in subject.survey.ends.items() { add_end(end, subject, settled, edit marks) }
  }

  // The letter's ends may be pointed or slanted, so the probes needn't have found them.
  for is_high in [false, true] {
    end = subject.survey.letter_end(is_high) else break
    if not marks.items().any(mark => mark.span.low == end.at) {
      add_end(end, subject, settled, edit marks)
    }
  }

  sorted.sort_unstable(edit marks.items(), (a, b) => a.span.low < b.span.low)

  // A letter keeps its ends, its baseline and its first top, such as the arch of an h. The rest,
  // such as an accent, may move to keep clear.
  var is_past_top = false
  for edit mark in marks.items() {
    kind = mark.guide else continue
    is_held = kind is :baseline | :top and not is_past_top and leeway is not :inner_guides
    if mark.is_outermost or is_held { mark.hold_to_guide(leeway is :all_guides) }
    if kind is :top { is_past_top = true }
  }

  marks.retain(mark => not settled.heights.contains(mark.span))
  marks
}

// Adds an end that's on a guide, unless it's in a stem.
fn add_end(end: End, subject: Subject, settled: Settled, edit marks: Bounded<Mark, max_marks>) {
  require marks.size < max_marks
  claim marks.size <= old marks.size + 1

  position = scaled(end.at, subject.size) + settled.shift(Span { low: end.at, high: end.at })
  mark = Mark.of_end(end, position, subject)
  is_apart = subject.judgment.stems.items().all(stem => stem.span.distance_to(mark.span) > 0)
  if is_apart and mark.guide is not none { marks.add(mark) }
}

// Pins each mark at its chosen place. Returns none if that puts them out of order.
fn arrange(marks: [Mark], choices: [u8], settled: Warp) -> Warp? {
  require marks.size <= choices.size

  var warp = copy settled
  for index, mark in marks {
    if not mark.pin(try mark.places.items().get(choices[index]), edit warp) { return none }
  }

  warp
}

// Pins each gap that a warp would dim, if there's a place for it. The notch where an arch leaves
// its stem may only have fallen across two rows.
fn reopen(gaps: [Span], edit warp: Warp) {
  for gap in gaps {
    if stays_open(gap, warp) { continue }
    mark = Mark.of_gap(gap, warp)
    for place in mark.places.items() {
      var trial = copy warp
      if mark.pin(place, edit trial) and stays_open(gap, trial) {
        warp = trial
        break
      }
    }
  }
}

// Later marks can't move these gaps, so there's no use in going on if one has closed.
fn keeps_gaps_below(mark: Span, subject: Subject, warp: Warp) -> Bool {
  subject.survey.gaps.items().all(gap => gap.high > mark.high or stays_open(gap, warp))
}

// Snaps the other strokes and ends, wherever that does no harm.
fn refined(subject: Subject, settled: Settled, skipped: Skipped, warp: Warp) -> Warp {
  proved require subject.allows(warp)
  claim subject.allows(result)

  var best = warp
  for other in subject.judgment.others.items() {
    if settled.heights.contains(other.span) { continue }
    if subject.judgment.stems.items().any(stem => follows(other, stem)) { continue }
    var mark = Mark.of_stem(other, skipped, settled.shift(other.span), subject)
    for stem in subject.judgment.stems.items() {
      if stem.family == other.family { mark.allow_flush(stem.span, stem.is_curved, best) }
    }

    best = with_mark(subject, mark, best)
  }

  if subject.axis is :x { return best }
  for end in subject.survey.ends.items() {
    var mark = Mark.of_end(end, best.position(end.at), subject)
    if settled.heights.contains(mark.span) { continue }
    mark.hold_flush(best)
    best = with_mark(subject, mark, best)
  }

  best
}

// What's around a stem, as the dot of an i is, just moves with it, or it would often end up off
// center. But a stroke that matches the stem has to be as thick.
fn follows(other: Stem, stem: Stem) -> Bool {
  other.span.surrounds(stem.span) and (other.is_short or other.family != stem.family)
}

// Adds a mark at the first of its places that's sound, if any is.
fn with_mark(subject: Subject, mark: Mark, warp: Warp) -> Warp {
  proved require subject.allows(warp)
  claim subject.allows(result)

  for place in mark.places.items() {
    var trial = copy warp
    if mark.pin(place, edit trial) and subject.allows(trial) { return trial }
  }

  warp
}

// Fits a glyph's stems to the pixel grid on one axis. A search proposes pins, and its
// subject decides whether they may be used, so the search can change without putting the rules at
// risk.

import sorted
import ./bounded { Bounded }
import ./gaps { stays_open }
import ./geometry { Span, nowhere }
import ./marks { Hold, Mark, Shift, Skipped, all_skipped, family_bit, space_evenly }
import ./rules
import ./stems { Family, Stem }
import ./strokes { max_strokes }
import ./subject { Subject }
import ./survey { End, max_ends }
import ./warp { Warp, pixel, scaled }

// These limit the time that the search takes, whatever the glyph.
const max_families_skipped = 3
const max_steps = 160

// The letter's own two ends come on top of those that were found.
const max_marks = max_strokes + max_ends + 2
type Marks = Bounded<Mark, max_marks>

// A letter's own pins, to which a fit only adds those of its accents. They go `lift` rows further
// away.
pub data Settled { warp: Warp, heights: Span = nowhere, lift: u8 = 0 }

// Returns how far from its designed place a span should go.
fn Settled.shift(self, span: Span) -> Shift {
  Int(@lift) * if span.is_before(@heights) { -pixel } else { pixel }
}

// What may give way for a fit, in order of preference. A letter's own top and bottom leave their
// guides last. The columns say:
// - whether it's tried on the x axis too
// - whether stems take whole pixels, as far as they can, or all skip snapping
// - whether a gap that has been dimmed may be pinned by itself
// - how the marks inside a letter keep to their guides, and how its own top and bottom do
table Leeway   | is_for_x: Bool | snaps_stems: Bool | moves_gaps: Bool | inner: Hold | outer: Hold {
  nothing      | true           | true              | false            | :firm       | :firm
  gaps         | false          | true              | true             | :firm       | :firm
  inner_guides | false          | false             | true             | :free       | :firm
  all_guides   | true           | false             | false            | :loose      | :loose
}

// Returns none if the axis has to be left as it was designed.
pub fn fit(subject: Subject, letter: Settled? = none) -> Warp? {
  claim terminates
  claim never panics
  claim if result is some(warp) { subject.allows(warp) }

  // Matching stems are equally thick.
  claim if result is some(warp) {
    every a in subject.judgment.stems.items() {
      every b in subject.judgment.stems.items() {
        if a.family == b.family { warp.width(a.span) == warp.width(b.span) }
      }
    }
  }

  // Each gap keeps 7/8 of its light, no stroke or contour fades away, no bend is flattened, and no
  // peak becomes a spike.
  claim if result is some(warp) {
    warp.size == subject.size
      and rules.keeps_gaps(subject.survey, warp, subject.size)
      and rules.keeps_ink(subject.survey, warp, subject.size)
      and rules.keeps_bends(subject.survey, warp, subject.size)
      and rules.keeps_peaks(subject.survey, warp, subject.size)
  }

  // No gap is shut, and none that had a clear pixel is left without one that's nearly clear.
  claim if result is some(warp) {
    every gap in subject.survey.gaps.items() {
      rules.is_unharmed(
        scaled(gap.low, subject.size),
        scaled(gap.high, subject.size),
        warp.position(gap.low),
        warp.position(gap.high),
      )
    }
  }

  settled = letter else Settled { warp: Warp.new(subject.size) }
  for leeway in Leeway.all {
    if subject.axis is :x and not leeway.is_for_x { continue }

    // A family gives up snapping as a whole, so that its stems stay equal.
    var skipped: Skipped = if leeway.snaps_stems { 0 } else { all_skipped }
    for _ in 0..max_families_skipped {
      match search(subject, settled, skipped, leeway) {
        :found(warp) => return refined(subject, settled, skipped, warp)
        :stuck(some(family)) => skipped |= family_bit(family)
        :stuck(none) => break
      }
    }
  }

  none
}

// A search that's stuck names the family that's most likely in the way.
type Outcome = found(Warp) | stuck(Family?)

// Places the marks from the lowest up, and goes back to try another place when one doesn't fit.
fn search(subject: Subject, settled: Settled, skipped: Skipped, leeway: Leeway) -> Outcome {
  claim if result is :found(warp) { subject.allows(warp) }

  list = marks_for(subject, settled, skipped, leeway)
  marks = list.items()
  var choices = [u8(0); max_marks + 1], depth = 0, deepest = 0
  for _ in 0..max_steps {
    if depth < marks.size and choices[depth] >= marks[depth].places.size {
      if depth == 0 { break }
      depth -= 1
    } else if arrange(marks.first_items(depth + 1), choices, settled.warp) is some(arranged) {
      var warp = arranged
      if leeway.moves_gaps { reopen(subject.survey.gaps.items(), edit warp) }
      if depth + 1 >= marks.size {
        if subject.allows(warp) { return :found(warp) }
      } else if keeps_gaps_below(marks[depth].span, subject, warp) {
        depth += 1
        deepest = max(deepest, depth)
        choices[depth] = 0
        continue
      }
    }

    choices[depth] = choices[depth].checked_add(1) else break
  }

  culprit = marks.first_items(deepest + 1).last_where(mark => mark.snapped_family is not none)
  :stuck(culprit?.snapped_family)
}

// Lists what a search has to place, from the lowest up.
fn marks_for(subject: Subject, settled: Settled, skipped: Skipped, leeway: Leeway) -> Marks {
  var marks = Marks.new(Mark {})
  for stem in subject.judgment.stems.items() {
    marks.add(stem_mark(stem, subject, settled, skipped))
  }

  match subject.axis {
    // This axis has no guides. Its ends aren't snapped, since the arms of a T would be unequal.
    :x => if marks.size == 3 { space_evenly(edit marks.items(), subject.size) }
    :y => {
      add_ends(subject, settled, leeway, edit marks)
      sorted.sort_unstable(edit marks.items(), (a, b) => a.span.low < b.span.low)
      hold_to_guides(edit marks.items(), leeway)
      marks.retain(mark => not settled.heights.contains(mark.span))
    }
  }

  marks
}

fn stem_mark(stem: Stem, subject: Subject, settled: Settled, skipped: Skipped) -> Mark {
  var mark = Mark.of_stem(stem, skipped, settled.shift(stem.span), subject)
  for other in subject.judgment.others.items() {
    if other.family != stem.family or not other.span.overlaps(stem.span) { continue }
    mark.keep_pace(Mark.of_stem(other, skipped, 0, subject), subject.size)
  }

  mark
}

fn add_ends(subject: Subject, settled: Settled, leeway: Leeway, edit marks: Marks) {
  require marks.size <= max_strokes

  if leeway.inner is not :free {
    for end in subject.survey.ends.items() { add_end(end, subject, settled, edit marks) }
  }

  // The letter's ends may be pointed or slanted, so the probes needn't have found them.
  for is_high in [false, true] {
    end = subject.survey.letter_end(is_high) else break
    if not marks.items().any(mark => mark.span.low == end.at) {
      add_end(end, subject, settled, edit marks)
    }
  }
}

// Adds an end that's on a guide, unless it's in a stem.
fn add_end(end: End, subject: Subject, settled: Settled, edit marks: Marks) {
  require marks.size < max_marks
  claim marks.size <= old marks.size + 1

  position = scaled(end.at, subject.size) + settled.shift(Span { low: end.at, high: end.at })
  mark = Mark.of_end(end, position, subject)
  is_apart = subject.judgment.stems.items().all(stem => stem.span.distance_to(mark.span) > 0)
  if is_apart and mark.guide is not none { marks.add(mark) }
}

// A letter keeps its ends, its baseline and its first top, such as the arch of an h. The rest, such
// as an accent, may move to keep clear.
fn hold_to_guides(edit marks: [Mark], leeway: Leeway) {
  var is_past_top = false
  for edit mark in marks {
    kind = mark.guide else continue
    if mark.is_outermost {
      mark.hold_to_guide(leeway.outer)
    } else if kind is :baseline | :top and not is_past_top {
      mark.hold_to_guide(leeway.inner)
    }

    if kind is :top { is_past_top = true }
  }
}

// Pins each mark at its chosen place. Returns none if that puts them out of order.
fn arrange(marks: [Mark], choices: [u8], settled: Warp) -> Warp? {
  require marks.size <= choices.size

  var warp = copy settled
  for index, mark in marks {
    if not mark.pin(try mark.places.items().get(choices[index]), edit warp) { return none }
  }

  warp
}

// Pins each gap that a warp would dim, if there's a place for it. The notch where an arch leaves
// its stem may only have fallen across two rows.
fn reopen(gaps: [Span], edit warp: Warp) {
  for gap in gaps {
    if stays_open(gap, warp) { continue }
    mark = Mark.of_gap(gap, warp)
    for place in mark.places.items() {
      var trial = copy warp
      if mark.pin(place, edit trial) and stays_open(gap, trial) {
        warp = trial
        break
      }
    }
  }
}

// Later marks can't move these gaps, so there's no use in going on if one has closed.
fn keeps_gaps_below(mark: Span, subject: Subject, warp: Warp) -> Bool {
  subject.survey.gaps.items().all(gap => gap.high > mark.high or stays_open(gap, warp))
}

// Snaps the other strokes and ends, wherever that does no harm.
fn refined(subject: Subject, settled: Settled, skipped: Skipped, warp: Warp) -> Warp {
  proved require subject.allows(warp)
  claim subject.allows(result)

  var best = warp
  for other in subject.judgment.others.items() {
    if settled.heights.contains(other.span) { continue }
    if subject.judgment.stems.items().any(stem => follows(other, stem)) { continue }
    var mark = Mark.of_stem(other, skipped, settled.shift(other.span), subject)
    for stem in subject.judgment.stems.items() {
      if stem.family == other.family { mark.allow_flush(stem.span, stem.is_curved, best) }
    }

    best = with_mark(subject, mark, best)
  }

  if subject.axis is :x { return best }  // No end is snapped across.
  for end in subject.survey.ends.items() {
    var mark = Mark.of_end(end, best.position(end.at), subject)
    if settled.heights.contains(mark.span) { continue }
    mark.hold_flush(best)
    best = with_mark(subject, mark, best)
  }

  best
}

// What's around a stem, as the dot of an i is, just moves with it, or it would often end up off
// center. But a stroke that matches the stem has to be as thick.
fn follows(other: Stem, stem: Stem) -> Bool {
  other.span.surrounds(stem.span) and (other.is_short or other.family != stem.family)
}

// Adds a mark at the first of its places that's sound, if any is.
fn with_mark(subject: Subject, mark: Mark, warp: Warp) -> Warp {
  proved require subject.allows(warp)
  claim subject.allows(result)

  for place in mark.places.items() {
    var trial = copy warp
    if mark.pin(place, edit trial) and subject.allows(trial) { return trial }
  }

  warp
}

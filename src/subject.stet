// What's being fitted on one axis of a glyph, and the checks that any warp for it has to pass.

import ./font { Style }
import ./gaps { stays_open }
import ./geometry { Axis, Span, everywhere, font_unit }
import ./outline { Outline }
import ./peaks { stays_smooth }
import ./rules
import ./stems { Judgment, judge }
import ./survey { Survey }
import ./sweep { Sweep }
import ./warp { FontSize, Warp, pixel, scaled }

pub data Subject { axis: Axis, style: Style, size: FontSize, survey: Survey, judgment: Judgment }

// Surveys the ink within `heights`, and judges its stems. Returns none if there's no ink there, or
// it's too intricate to snap.
pub fn Subject.of(
  outline: Outline,
  axis: Axis,
  style: Style,
  size: FontSize,
  edit sweep: Sweep,
  heights: Span = everywhere,
) -> Subject? {
  claim identical(result, Subject.afresh(outline, axis, style, size, heights))

  judged(try Survey.of(outline, axis, edit sweep, heights), axis, style, size)
}

// The same with a sweep of its own, for claims.
pub fn Subject.afresh(
  outline: Outline,
  axis: Axis,
  style: Style,
  size: FontSize,
  heights: Span = everywhere,
) -> Subject? {
  claim terminates
  claim never panics
  claim match result {
    some(subject) =>
      subject.size == size and identical(Survey.afresh(outline, axis, heights), subject.survey)
    none => Survey.afresh(outline, axis, heights) is none
  }

  judged(try Survey.afresh(outline, axis, heights), axis, style, size)
}

fn judged(take survey: Survey, axis: Axis, style: Style, size: FontSize) -> Subject {
  claim terminates
  claim never panics

  usual_width = Int(if axis is :x { style.upright_stem } else { style.level_stem }) * font_unit
  judgment = judge(survey.strokes, usual_width, axis, size, survey.whole_letter else everywhere)
  Subject { axis, style, size, survey, judgment }
}

// Gaps stay open, matching stems are equally thick, no stroke or contour fades away, no bend is
// flattened, and no peak becomes a spike.
pub fn Subject.allows(self, warp: Warp) -> Bool { @allows_within(warp, everywhere) }

// The same, except that only the stems within `matched` have to be equally thick.
pub fn Subject.allows_within(self, warp: Warp, matched: Span) -> Bool {
  // It asks for all that the rules do, and for no more.
  claim result
    == (warp.size == @size
      and rules.keeps_gaps(@survey, warp, @size)
      and rules.stems_match(@judgment, warp, matched)
      and rules.keeps_ink(@survey, warp, @size)
      and rules.keeps_bends(@survey, warp, @size)
      and rules.keeps_peaks(@survey, warp, @size))

  stems = @judgment.stems.items()
  warp.size == @size
    and @survey.gaps.items().all(gap => stays_open(gap, warp))
    and stems.all(a => stems.all(b => {
      a.family != b.family
        or not (matched.contains(a.span) and matched.contains(b.span))
        or warp.width(a.span) == warp.width(b.span)
    }))
    and @survey.strokes.items().all(stroke => stays_visible(stroke.span, warp))
    and @survey.slants.all(run => run.width() == 0 or stays_visible(run, warp))
    and @survey.extents.items().all(extent => stays_visible(extent, warp))
    and not @survey.middles.items().any(middle => is_flattened(middle, warp))
    and @survey.bends.hollows.items().all(hollow => stays_visible(hollow, warp))
    and @survey.bends.heights.items().all(heights => stays_tall(heights, warp))
    and @survey.peaks.items().all(peak => stays_smooth(peak, warp))
}

// The same for a warp that replaces another, which also has to leave each stem as thick as it was.
pub fn Subject.allows_change(self, before: Warp, after: Warp, matched: Span) -> Bool {
  @judgment.stems.items().all(stem => after.width(stem.span) == before.width(stem.span))
    and @allows_within(after, matched)
}

// One row can't show a bend, so what's nearer to two rows tall isn't rounded to one.
fn stays_tall(heights: Span, warp: Warp) -> Bool {
  3 * warp.width(heights) >= 2 * min(scaled(heights.width(), warp.size), 2 * pixel)
}

// A contour's edges may have next to no ink, however far they're stretched. So its middle has to
// keep a quarter of its width too.
fn is_flattened(middle: Span, warp: Warp) -> Bool {
  4 * warp.width(middle) < min(scaled(middle.width(), warp.size), pixel)
}

// Ink stays visible if it keeps half of its width, counting no more than a pixel.
pub fn stays_visible(ink: Span, warp: Warp) -> Bool {
  2 * warp.width(ink) >= min(scaled(ink.width(), warp.size), pixel)
}

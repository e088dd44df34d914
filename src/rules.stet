// What snapping promises, in terms that only claims use. The code has its own versions of these
// checks. Don't merge the two, or loosening a check would loosen its promise too.

import ./geometry { Span }
import ./stems { Judgment }
import ./survey { Survey }
import ./warp { FontSize, Warp, pixel, scaled }

// How much of a pixel lies between two positions.
pub spec fn share(low: Int, high: Int, column: Int) -> Int {
  max(min(high, (column + 1) * pixel) - max(low, column * pixel), 0)
}

// The most that any one pixel has of a gap, which is how light the gap looks.
pub spec fn light(low: Int, high: Int) -> Int {
  claim every column: Int { share(low, high, column) <= result }
  claim 0 <= result <= pixel

  max(share(low, high, low.floor_div(pixel)), share(low, high, low.floor_div(pixel) + 1))
}

// A gap keeps 7/8 of what it has without snapping: of its width, counting no more than a pixel, and
// of its light.
pub spec fn is_open(gap: Span, warp: Warp, size: FontSize) -> Bool {
  (low, high) = (warp.position(gap.low), warp.position(gap.high))
  (plain_low, plain_high) = (scaled(gap.low, size), scaled(gap.high, size))
  8 * (high - low) >= 7 * min(plain_high - plain_low, pixel)
    and 8 * light(low, high) >= 7 * light(plain_low, plain_high)
}

// What a reader needs of a gap that snapping has moved: it isn't shut, and if it had a clear pixel,
// it still has one that's at least 7/8 clear.
pub spec fn is_unharmed(plain_low: Int, plain_high: Int, low: Int, high: Int) -> Bool {
  had_clear_pixel = plain_low.round_up(pixel) + pixel <= plain_high
  (plain_low >= plain_high or low < high) and (not had_clear_pixel or light(low, high) >= 224)
}

pub spec fn keeps_gaps(survey: Survey, warp: Warp, size: FontSize) -> Bool {
  every gap in survey.gaps.items() { is_open(gap, warp, size) }
}

// Matching stems are equally thick, if both are within `stretch`.
pub spec fn stems_match(judgment: Judgment, warp: Warp, stretch: Span) -> Bool {
  every a in judgment.stems.items() {
    every b in judgment.stems.items() {
      if a.family == b.family and stretch.contains(a.span) and stretch.contains(b.span) {
        warp.width(a.span) == warp.width(b.span)
      }
    }
  }
}

// Some ink keeps 1/`parts` of its designed width, counting no more than a pixel.
pub spec fn keeps_share(ink: Span, parts: Int, warp: Warp, size: FontSize) -> Bool {
  parts * warp.width(ink) >= min(scaled(ink.width(), size), pixel)
}

// No stroke or contour fades away.
pub spec fn keeps_ink(survey: Survey, warp: Warp, size: FontSize) -> Bool {
  (every stroke in survey.strokes.items() { keeps_share(stroke.span, 2, warp, size) })
    and (every extent in survey.extents.items() { keeps_share(extent, 2, warp, size) })
    and (every middle in survey.middles.items() { keeps_share(middle, 4, warp, size) })
}

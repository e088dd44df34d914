// The heights that a font's letters share, such as the baseline and the x-height. Every glyph puts
// them on the same rows of pixels, so that a line of text looks even.

import ./font { Style }
import ./geometry { Coordinate, em, font_unit }
import ./warp { FontSize, Target, nearest_pixel, pixel, scaled }

// How far a side may miss a guide, besides the font's overshoot.
const slack = em / 100

// A guide that it misses by no more than this comes before a nearer one.
const close_slack = 8 * font_unit

// Letters lose more by being squashed than by being stretched, so heights round up a little early.
const headroom = pixel / 4

pub type GuideKind = descender | baseline | top
pub data Guided { position: Target, kind: GuideKind }

// Returns where the top or the bottom of some ink goes on the grid, if it's on a guide. An
// overshoot of under half a pixel is dropped, or an o would look a whole pixel taller than an x.
pub fn guided(style: Style, at: Coordinate, is_top: Bool, size: FontSize) -> Guided? {
  [a, b, c, d] = style.guides
  var best: (Coordinate, (Bool, Bool, Int))? = none
  for units in [i16(0), a, b, c, d] {
    guide = Coordinate.of(Int(units) * font_unit) else continue  // No glyph reaches this one.
    beyond = if is_top { Int(at) - guide } else { Int(guide) - at }
    miss = max(-beyond, beyond - Int(style.overshoot) * font_unit)
    if is_top != (guide > 0) or miss > slack { continue }

    // An O may be nearer to the ascenders than to the capitals, whose overshoot it has.
    rank = (scaled(beyond.abs(), size) >= pixel / 2, miss > close_slack, beyond.abs())
    if best is some((_, known)) and known <= rank { continue }
    best = (guide, rank)
  }

  (guide, _) = try best
  overshoot = nearest_pixel(i32(scaled((Int(at) - guide).abs(), size))) * (Int(at) - guide).sign()
  row = nearest_pixel(i32(scaled(guide, size) + if is_top { headroom } else { 0 }))
  kind: GuideKind = if is_top { :top } else if guide == 0 { :baseline } else { :descender }
  Guided { position: (row + overshoot) * pixel, kind }
}

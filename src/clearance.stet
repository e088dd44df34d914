// Measures how light the space is between each contour of an accent and the rest of its glyph,
// where they're closest. That may be sideways, as between the dots and the stem of an ï.

import ./gaps { lightest }
import ./geometry { Bounds, Span }
import ./outline { Outline, PartCurve, max_contours }
import ./rules
import ./warp { Warp, keeps_order, pixel }

// Returns true if each contour at `heights` keeps 7/8 of the light that it has without snapping.
pub fn is_kept(outline: Outline, heights: Span, accent_x: Warp, letter_x: Warp, y: Warp) -> Bool {
  claim result == rules.stays_clear(outline, heights, accent_x, letter_x, y, y.size)

  snapped = clearances(outline, heights, accent_x, letter_x, y)
  count = outline.contours.size
  if snapped[..count].all(light => 8 * Int(light) >= 7 * pixel) { return true }

  plain = Warp.new(y.size)
  designed = clearances(outline, heights, plain, plain, plain)
  for index in 0..count {
    if 8 * Int(snapped[index]) < 7 * Int(designed[index]) { return false }
  }

  true
}

// Has an entry for each contour. Those that aren't at `heights` count as clear.
fn clearances(
  outline: Outline,
  heights: Span,
  accent_x: Warp,
  letter_x: Warp,
  y: Warp,
) -> [u16; max_contours] {
  claim every index, piece in outline.contours.items() {
    result[index] == entry(piece, heights, outline.curves.items(), accent_x, letter_x, y)
  }

  contours = outline.contours.items()
  var pieces = [Area {}; max_contours]
  for index, contour in contours {
    if heights.contains(contour.y) { pieces[index] = Area.of(contour, accent_x, y) }
  }

  (bottom, top) = (y.position(heights.low), y.position(heights.high))
  var least = [u16(pixel); max_contours]
  curves = outline.curves.items()
  for done, each in curves {
    invariant every i, piece in contours {
      least[i] == entry(piece, heights, curves[..done], accent_x, letter_x, y)
    }

    bounds = each.curve.bounds()
    if heights.contains(bounds.y) { continue }
    area = Area.of(bounds, letter_x, y)

    // Most curves are a clear row away from the whole accent.
    if lightest(min(top, area.top), max(bottom, area.bottom)) == pixel {
      prove every piece in contours {
        if heights.contains(piece.y) { rules.light_along(piece.y, y, bounds.y, y) == pixel }
      } by {
        keeps_order(y, heights.low, piece.y.low)
        keeps_order(y, piece.y.high, heights.high)
      }

      continue
    }

    for index, contour in contours {
      if not heights.contains(contour.y) { continue }
      least[index] = u16(min(Int(least[index]), pieces[index].light_between(area)))
    }
  }

  least
}

spec fn entry(
  piece: Bounds,
  heights: Span,
  curves: [PartCurve],
  accent_x: Warp,
  letter_x: Warp,
  y: Warp,
) -> Int {
  if heights.contains(piece.y) {
    rules.clearance(piece, heights, curves, accent_x, letter_x, y)
  } else {
    pixel
  }
}

// A box on the grid.
data Area { left: Side = 0, right: Side = 0, bottom: Side = 0, top: Side = 0 }
type Side = i32 where -(1 << 23) <= it <= 1 << 23

fn Area.of(bounds: Bounds, x: Warp, y: Warp) -> Area {
  Area {
    left: Side(x.position(bounds.x.low)),
    right: Side(x.position(bounds.x.high)),
    bottom: Side(y.position(bounds.y.low)),
    top: Side(y.position(bounds.y.high)),
  }
}

fn Area.light_between(self, other: Area) -> Int {
  max(
    lightest(min(@right, other.right), max(@left, other.left)),
    lightest(min(@top, other.top), max(@bottom, other.bottom)),
  )
}

// What each of snapping's steps passes on to the next, and the lemmas that get from there to the
// promises in rules.stet. Only the prover needs these, and no promise is stated in their terms.

import ./bands
import ./font { Style }
import ./geometry { Axis, Coordinate, Span, everywhere, nowhere }
import ./outline { Outline }
import ./raster { Grid }
import ./rules {
  fits_only_accents, honors_ink_within, honors_stems_within, is_plain, is_whole_and_clear,
  keeps_accents, keeps_heights, splits_no_contour,
}
import ./subject { Subject }
import ./warp { FontSize, Warp }

// On the y axis, `y` keeps all that's found, and leaves each stem as thick as it was by `first`.
pub spec fn keeps_stems(
  outline: Outline,
  style: Style,
  first: Warp,
  y: Warp,
  size: FontSize,
) -> Bool {
  opaque

  honors_stems_within(outline, style, y, size, nowhere)
    and Subject.afresh(outline, :y, style, size) is some(subject)
    and every stem in subject.judgment.stems.items() {
      y.width(stem.span) == first.width(stem.span)
    }
}

// `y` is `first`, or else `first` was snapped, and `y` keeps its stems.
pub spec fn is_brought_in(
  outline: Outline,
  style: Style,
  first: Warp,
  y: Warp,
  size: FontSize,
) -> Bool {
  identical(y, first) or (not is_plain(first, size) and keeps_stems(outline, style, first, y, size))
}

// `grid` may take the place of `first`.
pub spec fn is_revision(
  outline: Outline,
  style: Style,
  first: Grid,
  grid: Grid,
  size: FontSize,
) -> Bool {
  keeps_accents(outline, style, grid)
    and may_replace(outline, style, :x, first.x, grid.x, size)
    and may_replace(outline, style, :y, first.y, grid.y, size)
}

// An axis is as it was at first, or as it was designed, or else keeps all that's found on it.
spec fn may_replace(
  outline: Outline,
  style: Style,
  axis: Axis,
  first: Warp,
  warp: Warp,
  size: FontSize,
) -> Bool {
  warp.size == size
    and (identical(warp, first)
      or is_plain(warp, size)
      or honors_ink_within(outline, style, axis, warp, size, scope(outline, axis)))
}

// The letter's warp across only answers for the letter's heights.
pub spec fn scope(outline: Outline, axis: Axis) -> Span {
  if axis is :x { bands.letter_heights(outline) } else { everywhere }
}

// Stems that keep their thickness match as well as they did.
pub proof fn stems_stay_matched(
  outline: Outline,
  style: Style,
  first: Warp,
  y: Warp,
  size: FontSize,
  heights: Span,
) {
  claim if is_brought_in(outline, style, first, y, size)
      and honors_stems_within(outline, style, first, size, heights) {
    honors_stems_within(outline, style, y, size, heights)
  }
}

// Two of the four rules in `keeps_accents` don't depend on the warp up and down.
pub proof fn columns_are_kept(outline: Outline, style: Style, grid: Grid, first_y: Warp) {
  require grid.x.size == grid.y.size and first_y.size == grid.y.size
  require keeps_accents(outline, style, Grid { ..grid, y: first_y })
  claim fits_only_accents(outline, style, grid, grid.x.size) and splits_no_contour(outline, grid)
  claim every height: Coordinate { grid.x_at(height).size == grid.y.size }
}

// Without snapping, the rules hold by themselves.
pub proof fn plain_keeps_accents(outline: Outline, style: Style, size: FontSize) {
  spec plain = Warp.new(size)

  claim keeps_accents(outline, style, Grid.plain(size))

  prove every heights in bands.accents(outline).items() {
    is_whole_and_clear(outline, heights, plain, plain, plain, size)
  }
}

// A survey of the y axis leaves out no contour.
pub proof fn heights_are_kept(
  outline: Outline,
  style: Style,
  y: Warp,
  size: FontSize,
  heights: Span,
) {
  claim if is_plain(y, size) { keeps_heights(outline, y, size) }
  claim if honors_stems_within(outline, style, y, size, heights) { keeps_heights(outline, y, size) }
}

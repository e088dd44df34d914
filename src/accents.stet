// Looks after accents that are wholly above or below their letter. Pins stretch whatever is in the
// same columns, so each has a warp across of its own, and is fitted by itself if the letter's pins
// would spoil it. The bare paper between them means that there's no seam.
//
// An accent is whole if it loses no piece, clear if it isn't crowded against its letter, and even
// if its twins are alike. It always has to be whole and clear, and is even where it can be.

import hint
import ./bands
import ./clearance
import ./fit
import ./font { Style }
import ./gaps { stays_open }
import ./geometry { Span }
import ./lemmas
import ./outline { Outline }
import ./raster { Grid }
import ./rules
import ./subject { Subject, stays_visible }
import ./sweep { Sweep }
import ./twins
import ./unsnapping
import ./warp { FontSize, Warp, pixel }

// How far an accent that isn't snapped may move to keep clear of its letter, in quarters of a
// pixel.
const shifts: [i8; 9] = [0, -1, 1, -2, 2, -3, 3, -4, 4]

// How far it may move up or down, away from its letter, in pixels.
const max_lift = 2

// Changes the warps that were fitted as little as it can, so that they spoil no accent.
pub fn serve(outline: Outline, style: Style, size: FontSize, edit grid: Grid, edit sweep: Sweep) {
  spec all_heights = bands.accents(outline).items()

  proved require grid.x.size == size
    and grid.y.size == size
    and rules.fits_only_accents(outline, style, grid, size)
  claim grid.x.size == size and grid.y.size == size
  claim rules.keeps_accents(outline, style, grid)
  claim identical(grid.x, (old grid).x) or rules.is_plain(grid.x, size)
  claim identical(grid.y, (old grid).y)
    or rules.is_plain(grid.y, size)
    or rules.is_unpinned(outline, style, all_heights, (old grid).y, grid.y, size)
  claim if rules.are_whole_clear_and_even(outline, old grid, size) { identical(grid, old grid) }

  hint.no_inline()  // This keeps its grids off the stack while the other steps have their own.
  all = bands.accents(outline)
  if are_whole_clear_and_even(outline, all.items(), grid, edit sweep) { return }

  level(outline, style, all.items(), size, edit grid.y, edit sweep)

  // An open gap wins over equal twins. But a piece can't be lost or merge with its letter, so the
  // glyph skips snapping across, and then up and down if that isn't enough.
  if grid_around(outline, style, grid, grid.x, grid.y, edit sweep) is some(found) {
    grid = found
  } else {
    unsnapping.skip(outline, style, size, [:x], edit grid, edit sweep, (_, edit _) => true)
  }
}

// Unpins each accent whose twins are lopsided by the warp on the y axis, if it can.
fn level(
  outline: Outline,
  style: Style,
  accents: [Span],
  size: FontSize,
  edit y: Warp,
  edit sweep: Sweep,
) {
  proved require y.size == size
  claim y.size == size
  claim identical(y, old y) or rules.is_unpinned(outline, style, accents, old y, y, size)

  for heights in accents {
    invariant identical(y, old y) or rules.is_unpinned(outline, style, accents, old y, y, size)

    if not twins.are_even(outline, heights, Warp.new(size), y, edit sweep)
        and unpinned(outline, heights, style, y, size, edit sweep) is some(warp) {
      // This shows that some twins were lopsided at the start.
      prove any each in accents { not rules.twins_match(outline, each, Warp.new(size), old y) }

      y = warp
    }
  }
}

// Returns a grid with these warps for the letter. Each accent keeps the one that it had `before`,
// unless that spoils it. Returns none if an accent still wouldn't be whole and clear.
pub fn grid_around(
  outline: Outline,
  style: Style,
  before: Grid,
  x: Warp,
  y: Warp,
  edit sweep: Sweep,
) -> Grid? {
  proved require x.size == y.size and rules.fits_only_accents(outline, style, before, x.size)
  claim if result is some(grid) {
    identical(grid.x, x) and identical(grid.y, y) and rules.keeps_accents(outline, style, grid)
  }

  hint.no_inline()  // Three steps call this, and one copy of it keeps the firmware smaller.
  all = bands.accents(outline)
  grid = Grid.accented(x, y, all, heights => {
    kept_or_own_warp(outline, style, heights, before.x_at(heights.low), x, y, edit sweep)
  })

  if are_whole_and_clear(outline, all.items(), grid) { grid } else { none }
}

// The same for a glyph that skips snapping across. The style is only for the claim.
pub fn unsnapped_across(outline: Outline, style: Style, y: Warp) -> Grid? {
  claim if result is some(grid) {
    rules.is_plain(grid.x, y.size)
      and identical(grid.y, y)
      and rules.keeps_accents(outline, style, grid)
  }

  grid = Grid { x: Warp.new(y.size), y }
  if are_whole_and_clear(outline, bands.accents(outline).items(), grid) { grid } else { none }
}

// Returns true if a grid's warps across still serve every accent, now that its warp up and down has
// replaced `before`.
pub fn survive_new_rows(
  outline: Outline,
  style: Style,
  grid: Grid,
  before: Warp,
  edit sweep: Sweep,
) -> Bool {
  spec size = grid.y.size

  proved require grid.x.size == size
    and rules.keeps_accents(outline, style, Grid { ..grid, y: before })
    and before.size == size
  claim if result { rules.keeps_accents(outline, style, grid) }

  proof lemmas.columns_are_kept(outline, style, grid, before)
  all = bands.accents(outline)
  for index, heights in all.items() {
    invariant every done in all.items()[..index] {
      rules.serves_twins(outline, done, grid.x_at(done.low), grid.x, grid.y, size)
    }

    if twins.are_even(outline, heights, grid.x_at(heights.low), grid.y, edit sweep) { continue }

    // Squeezing twins that stand at different heights can make them lopsided, at any widths.
    is_squeezed = grid.y.width(heights) != before.width(heights)
    if is_squeezed or not are_twins_past_help(outline, heights, style, grid, edit sweep) {
      return false
    }
  }

  are_whole_and_clear(outline, all.items(), grid)
}

// Returns true if no warp across could do more for an accent's twins, since they have their
// designed widths, or else can't have them.
fn are_twins_past_help(
  outline: Outline,
  heights: Span,
  style: Style,
  grid: Grid,
  edit sweep: Sweep,
) -> Bool {
  spec size = grid.y.size

  proved require grid.x.size == size and grid.x_at(heights.low).size == size
  claim if result {
    rules.is_rigid(grid.x_at(heights.low), size)
      or rules.is_hemmed_in(outline, heights, grid.x, grid.y, size)
  }

  (grid.x_at(heights.low).shift() is some(distance) and distance.abs() <= pixel)
    or own_warp(outline, style, heights, grid.x, grid.y, edit sweep) is none
}

// Returns an accent's warp across, which is `x` unless that would spoil it and another wouldn't.
fn kept_or_own_warp(
  outline: Outline,
  style: Style,
  heights: Span,
  x: Warp,
  letter_x: Warp,
  y: Warp,
  edit sweep: Sweep,
) -> Warp {
  spec size = y.size

  proved require letter_x.size == size and rules.is_fitted(outline, style, heights, x, size)
  claim rules.is_fitted(outline, style, heights, result, size)
    and rules.serves_twins(outline, heights, result, letter_x, y, size)

  if is_whole_clear_and_even(outline, heights, x, letter_x, y, edit sweep) { return x }
  own_warp(outline, style, heights, letter_x, y, edit sweep) else x
}

// Twins at different heights can be lopsided by the pins on the y axis, so this takes an accent's
// pins away. Returns none if that would close a gap, or do any other harm.
fn unpinned(
  outline: Outline,
  heights: Span,
  style: Style,
  y: Warp,
  size: FontSize,
  edit sweep: Sweep,
) -> Warp? {
  claim if result is some(warp) {
    rules.honors_stems_within(outline, style, warp, size, bands.letter_heights(outline))
  }

  subject = try Subject.of(outline, :y, style, size, edit sweep)
  letter = bands.letter_heights(outline)
  if evened(outline, heights, y) is some(warp) and subject.allows_within(warp, letter) {
    return warp
  }

  // Whole pixels from where it was designed, an accent has the gaps that it has without snapping.
  // The letter's side is pinned first, so that it doesn't follow.
  (side, away) = if heights.low > letter.high { (letter.high, pixel) } else { (letter.low, -pixel) }
  var held = copy y
  if not held.hold(side) { return none }
  for lift in 0..=max_lift {
    if held.released(heights, lift * away) is some(warp) and subject.allows_within(warp, letter) {
      return warp
    }
  }

  none
}

// Stretches each band of an accent evenly.
fn evened(outline: Outline, heights: Span, y: Warp) -> Warp? {
  var warp = y
  all = bands.of(outline)
  for band in all.items() {
    if heights.contains(band) { warp = try warp.evened(band) }
  }

  warp
}

// Snaps an accent by itself, or else keeps its designed widths. Returns none if either would crowd
// its letter.
fn own_warp(
  outline: Outline,
  style: Style,
  heights: Span,
  letter_x: Warp,
  y: Warp,
  edit sweep: Sweep,
) -> Warp? {
  spec size = letter_x.size

  proved require y.size == letter_x.size
  claim match result {
    some(x) => x.size == size
      and rules.is_fitted_apart(outline, style, heights, x, size)
      and (rules.twins_match(outline, heights, x, y) or rules.is_rigid(x, size))
    none => rules.is_hemmed_in(outline, heights, letter_x, y, size)
  }

  subject = try Subject.of(outline, :x, style, letter_x.size, edit sweep, heights)
  if fit.fit(subject) is some(snapped)
      and is_whole_clear_and_even(outline, heights, snapped, letter_x, y, edit sweep) {
    return snapped
  }

  for index, quarters in shifts {
    invariant every i in 0..index {
      rules.is_blocked(outline, heights, subject.survey, shifts[i], letter_x, y, size)
    }

    shifted = Warp.shifted(letter_x.size, Int(quarters) * pixel / 4)
    if subject.survey.gaps.items().all(gap => stays_open(gap, shifted))
        and is_whole_and_clear(outline, heights, shifted, letter_x, y) {
      return shifted
    }
  }

  prove every quarters in -4..=4 {
    rules.is_blocked(outline, heights, subject.survey, quarters, letter_x, y, size)
  } by {
    prove shifts[if quarters < 0 { -2 * quarters - 1 } else { 2 * quarters }] == quarters
  }

  none
}

fn are_whole_clear_and_even(
  outline: Outline,
  accents: [Span],
  grid: Grid,
  edit sweep: Sweep,
) -> Bool {
  proved require every heights in accents { grid.x_at(heights.low).size == grid.y.size }
  claim result == every heights in accents {
    rules.is_whole_clear_and_even(
      outline,
      heights,
      grid.x_at(heights.low),
      grid.x,
      grid.y,
      grid.y.size,
    )
  }

  for heights in accents {
    x = grid.x_at(heights.low)
    if not is_whole_clear_and_even(outline, heights, x, grid.x, grid.y, edit sweep) { return false }
  }

  true
}

fn are_whole_and_clear(outline: Outline, accents: [Span], grid: Grid) -> Bool {
  spec size = grid.y.size

  proved require every heights in accents { grid.x_at(heights.low).size == size }
  claim result == every heights in accents {
    rules.is_whole_and_clear(outline, heights, grid.x_at(heights.low), grid.x, grid.y, size)
  }

  accents.all(
    heights => is_whole_and_clear(outline, heights, grid.x_at(heights.low), grid.x, grid.y)
  )
}

// These two are about the accent at `heights`, with `x` as its own warp across.
fn is_whole_clear_and_even(
  outline: Outline,
  heights: Span,
  x: Warp,
  letter_x: Warp,
  y: Warp,
  edit sweep: Sweep,
) -> Bool {
  is_whole_and_clear(outline, heights, x, letter_x, y)
    and twins.are_even(outline, heights, x, y, edit sweep)
}

fn is_whole_and_clear(outline: Outline, heights: Span, x: Warp, letter_x: Warp, y: Warp) -> Bool {
  claim if x.size == y.size {
    result == rules.is_whole_and_clear(outline, heights, x, letter_x, y, x.size)
  }

  keeps_pieces(outline, heights, x) and clearance.is_kept(outline, heights, x, letter_x, y)
}

fn keeps_pieces(outline: Outline, heights: Span, x: Warp) -> Bool {
  outline.contours.items()
    .all(contour => not heights.contains(contour.y) or stays_visible(contour.x.middle_half(), x))
}

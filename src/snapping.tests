import /tests/helpers/builder { Contour, Face, Glyph, box, font_of }
import /tests/helpers/designs { serif }
import /tests/helpers/drawing { roomy, tight }
import /tests/helpers/ranges { LargeAccentSize, SmallAccentSize, TinySize }
import /tests/helpers/shapes { Shape }
import ./font { Font }
import ./raster { Frame }

// A glyph whose letter and accent are known.
data Accented { letter: List<Contour>, accent: List<Contour> }

// Returns a font with the whole glyph, and then its letter and its accent by themselves.
fn Accented.font(self, face: Face = serif) -> List<u8> {
  font_of([@letter + @accent, @letter, @accent].map(contours => Glyph { contours }), face)
}

fn grid_for(font: Font, size: FontSize) -> Grid {
  snap_afresh(Outline.of(font, 0), font.style, size)
}

// Draws all three glyphs on one grid. A dark pixel is the accent's, unless the letter has more ink
// in it.
fn is_joined(font: Font, grid: Grid) -> Bool {
  frame = grid.frame(Outline.of(font, 0))
  [whole, letter, accent] = [u16(0), 1, 2].map(glyph => {
    var sweep = Sweep.new(), pixels = List.filled(frame.width() * frame.height(), u8(0))
    raster.fill(Outline.of(font, glyph), grid, frame, edit sweep, edit pixels)
    pixels
  }) else panic("three bitmaps")

  for at, gray in whole {
    if gray < 128 or letter[at] > accent[at] { continue }
    (x, y) = (at % frame.width(), at / frame.width())
    for row in max(y - 1, 0)..min(y + 2, frame.height()) {
      for column in max(x - 1, 0)..min(x + 2, frame.width()) {
        near = row * frame.width() + column
        if whole[near] >= 128 and letter[near] > accent[near] { return true }
      }
    }
  }

  false
}

type AccentShape = Shape where it is :thin_acute | :thin_grave | :dot | :square | :ring | :two_dots
type Place = left | right | above | below | between_legs

// A u or an n, with an accent near the end of a leg.
data Layout {
  nudge: Int where 0 <= it <= 250,
  leg_width: Int where 130 <= it <= 300,
  height: Int where 1000 <= it <= 1500,
  serif_length: Int where 0 <= it <= 190,
  shape: AccentShape,
  place: Place,
  accent_width: Int where 150 <= it <= 450,
  accent_height: Int where 150 <= it <= 450,
  // How far the accent's box is from the letter, and how far it's moved along it.
  gap: Int where 3 <= it <= 200,
  slide: Int where -250 <= it <= 250,
}

fn Layout.glyph(self) -> Accented {
  (left, right, top) = (@nudge, @nudge + 1400, @height)
  (bar, tip) = if @place is :below { (top - 120, 0) } else { (0, top - 102) }
  letter: List<Contour> = [
    box(left, 0, left + @leg_width, top),
    box(right - @leg_width, 0, right, top),
    box(left, bar, right, bar + 120),
    box(left - @serif_length, tip, left, tip + 102),
  ]

  beside = top - @accent_height / 2 + @slide
  (x, y) = match @place {
    :left => (left - @serif_length - @gap - @accent_width, beside)
    :right => (right + @gap, beside)
    :between_legs => (left + @leg_width + @gap, beside)
    :above => (left + @slide, top + @gap)
    :below => (left + @slide, -@gap - @accent_height)
  }

  Accented { letter, accent: @shape.at(x, y, @accent_width, @accent_height) }
}

// Most of these are small, since that's where an accent is nearest.
data Sizes { small: [SmallAccentSize; 6], large: LargeAccentSize }

fn Sizes.all(self) -> List<Int> { @small.map(size => Int(size)) + [@large] }

test "snapping joins no accent to its letter, even at a corner" (layout: Layout, sizes: Sizes) {
  bytes = layout.glyph().font()
  font = Font.open(bytes)
  for size in sizes.all() {
    expect is_joined(font, Grid.plain(size)) or not is_joined(font, grid_for(font, size))
  }
}

fn Accented.tight_font(self, size: FontSize) -> List<u8> {
  @font(tight(serif, @letter + @accent, size))
}

test "a glyph keeps within the tightest line, and that joins no accent to its letter" (
  layout: Layout,
  sizes: Sizes,
  any_size: FontSize,
  tiny_size: TinySize,
) {
  for size in sizes.all() + [any_size, tiny_size] {
    bytes = layout.glyph().tight_font(size)
    font = Font.open(bytes)
    (outline, grid, plain) = (Outline.of(font, 0), grid_for(font, size), Grid.plain(size))
    expect grid.frame(outline).top <= max(plain.frame(outline).top, 0)
    expect grid.frame(outline).bottom >= min(plain.frame(outline).bottom, 0)
    if 8 * 64 <= size <= 96 * 64 { expect is_joined(font, plain) or not is_joined(font, grid) }
  }
}

test "a glyph that's within its line has the grid that it has in any taller one" (
  layout: Layout,
  sizes: Sizes,
) {
  roomy_bytes = layout.glyph().font(roomy(serif))
  roomy_font = Font.open(roomy_bytes)
  outline = Outline.of(roomy_font, 0)
  for size in sizes.all() {
    bytes = layout.glyph().tight_font(size)
    free = grid_for(roomy_font, size)
    (frame, plain) = (free.frame(outline), Grid.plain(size).frame(outline))
    if frame.top <= max(plain.top, 0) and frame.bottom >= min(plain.bottom, 0) {
      expect grid_for(Font.open(bytes), size) == free
    }
  }
}

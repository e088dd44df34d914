// Reads what was drawn. A method whose name ends in `_at` or `_within` is given font units, and
// goes by where they are without snapping. Otherwise rows are counted up from 0, which stands on
// the baseline.

import /glyphs { Metrics }
import ./units { stem_pixels, to_pixels, to_units }

// A pixel is dark from this gray.
pub const dark = 128

pub data Bitmap { metrics: Metrics, pixels: List<Int>, size: Int }

pub fn Bitmap.of(metrics: Metrics, pixels: [u8], size: Int) -> Bitmap {
  Bitmap { metrics, pixels: pixels.map(gray => Int(gray)), size }
}

pub fn Bitmap.bottom(self) -> Int { @metrics.top - @metrics.height }

// The top row comes first.
pub fn Bitmap.rows(self) -> List<List<Int>> { @pixels.chunks(@metrics.width).map(row => copy row) }

// Returns the pixels of the rows from `bottom` up to, but not including, `top`.
pub fn Bitmap.between(self, bottom: Int, top: Int) -> List<Int> {
  copy @pixels[(@metrics.top - top) * @metrics.width..(@metrics.top - bottom) * @metrics.width]
}

pub fn Bitmap.row(self, y: Int) -> List<Int> { @between(y, y + 1) }

// Returns how far along a row a place is.
pub fn Bitmap.index_at(self, x: Int) -> Int { to_pixels(x, @size) - @metrics.left }

pub fn Bitmap.row_at(self, y: Int) -> List<Int> { @row(to_pixels(y, @size)) }
pub fn Bitmap.column_at(self, x: Int) -> List<Int> { @rows().map(row => row[@index_at(x)]) }
pub fn Bitmap.gray_at(self, x: Int, y: Int) -> Int { @row_at(y)[@index_at(x)] }

// Returns the rows whose middles are from one height to another.
pub fn Bitmap.rows_within(self, bottom: Int, top: Int) -> List<List<Int>> {
  @heights().filter(y => bottom <= to_units(2 * y + 1, @size) / 2 <= top).map(y => @row(y))
}

// Returns the ink that each column has in those rows.
pub fn Bitmap.columns_within(self, bottom: Int, top: Int) -> List<Int> {
  rows = @rows_within(bottom, top)
  List.filled_by(@metrics.width, x => rows.sum(row => row[x]))
}

fn Bitmap.heights(self) -> List<Int> { List.filled_by(@metrics.height, i => @bottom() + i) }

// Returns the lowest and the highest row that have a dark pixel.
pub fn Bitmap.dark_ends(self) -> (Int, Int) {
  rows = @heights().filter(y => @row(y).any(gray => gray >= dark))
  (rows[0], rows[rows.size - 1])
}

// Returns the bottom and the top of each run of rows that have ink, from the lowest up.
pub fn Bitmap.bands(self) -> List<(Int, Int)> {
  var bands = List<(Int, Int)>()
  for y in @heights() {
    if @row(y).all(gray => gray == 0) { continue }
    if edit bands.last() is some(band) and band.1 == y {
      band.1 += 1
    } else {
      bands.push((y, y + 1))
    }
  }

  bands
}

// The steps that join one pixel of a piece to the next.
pub const sides: List<(Int, Int)> = [(1, 0), (-1, 0), (0, 1), (0, -1)]
pub const sides_and_corners = sides + [(1, 1), (-1, 1), (1, -1), (-1, -1)]

// Returns the darkest gray of each separate piece that the pixels from `level` up make.
pub fn Bitmap.pieces(self, level: Int, steps: [(Int, Int)]) -> List<Int> {
  Metrics { width, height, .. } = @metrics
  var seen = List.filled(@pixels.size, false), pieces = List<Int>()
  for start in 0..@pixels.size {
    var pending: List<(Int, Int)> = [(start % width, start / width)], darkest = 0
    while pending.pop() is some((x, y)) {
      if not (0 <= x < width and 0 <= y < height) { continue }
      index = y * width + x
      if replace(edit seen[index], true) or @pixels[index] < level { continue }
      darkest = max(darkest, @pixels[index])
      for (right, down) in steps { pending.push((x + right, y + down)) }
    }

    if darkest > 0 { pieces.push(darkest) }
  }

  pieces
}

pub fn Bitmap.dark_pieces(self) -> Int { @pieces(dark, sides_and_corners).size }

// Returns the lightest pixel that's between two darker ones in its row, with ink above and below. A
// thin bar may spread over two rows, so that ink needn't be darker.
pub fn Bitmap.lightest_enclosed(self) -> Int {
  rows = @rows()
  var lightest = 255
  for y, row in rows {
    for x, gray in row {
      if is_dip(row, x)
          and rows[..y].any(other => other[x] > 0)
          and rows[y + 1..].any(other => other[x] > 0) {
        lightest = min(lightest, gray)
      }
    }
  }

  lightest
}

fn is_dip(line: [Int], at: Int) -> Bool {
  (line[..at].last_where(gray => gray != line[at]) else 0) > line[at]
    and (line[at + 1..].first_where(gray => gray != line[at]) else 0) > line[at]
}

// The rest read one line, which is a row, a column, or the ink in each of some columns.

// Returns the runs of neighbors that pass a test.
pub fn runs(line: [Int], is_in: fn(Int) -> Bool) -> List<List<Int>> {
  line.split_where(ink => not is_in(ink)).filter(run => run.size > 0).map(run => copy run)
}

// Returns the ink in each stroke or piece that a line crosses.
pub fn inks(line: [Int]) -> List<Int> { runs(line, ink => ink > 0).map(run => run.sum()) }

// The same, to the nearest whole pixel.
pub fn thicknesses(line: [Int]) -> List<Int> { inks(line).map(ink => (ink + 127) / 255) }

// Returns a line from its first ink to its last.
pub fn trimmed(line: [Int]) -> List<Int> {
  first = line.find_where(ink => ink > 0) else panic("there's ink")
  last = line.find_last_where(ink => ink > 0) else panic("there's ink")
  copy line[first..=last]
}

// Checks that a line crosses `count` solid strokes, each as thick as `units` rounds to.
pub fn expect_solid(line: [Int], count: Int, units: Int, size: Int) {
  expect inks(line) == List.filled(count, 255 * stem_pixels(units, size))
  expect line.all(gray => gray == 0 or gray == 255)
}

// Checks that there are two pieces, and that the lighter has 7/8 of the other's ink.
pub fn expect_twins(pair: [Int]) {
  expect pair.size == 2
  expect 8 * min(pair[0], pair[1]) >= 7 * max(pair[0], pair[1])
}

// A set of TrueType glyphs, with a bit for each, since the library has no heap.

const word_count = 1024

pub type GlyphSet { words: [u64; word_count] = [0; word_count] }

pub fn GlyphSet.new() -> GlyphSet { GlyphSet {} }

fn bit(glyph: u16) -> u64 { u64(1) << (glyph % 64) }

fn GlyphSet.has(self, glyph: u16) -> Bool { (@words[glyph / 64] & bit(glyph)) != 0 }

// Returns false if it was there already.
pub fn GlyphSet.add(edit self, glyph: u16) -> Bool {
  is_new = not @has(glyph)
  @words[glyph / 64] |= bit(glyph)
  is_new
}

// Returns false if it wasn't there.
pub fn GlyphSet.remove(edit self, glyph: u16) -> Bool {
  was_there = @has(glyph)
  @words[glyph / 64] &= ~bit(glyph)
  was_there
}

// Removes and returns the lowest.
pub fn GlyphSet.pop(edit self) -> u16? {
  index = try @words.find_where(word => word != 0)
  glyph = u16(64 * index + @words[index].trailing_zeros())
  _ = @remove(glyph)
  glyph
}

// Tells a glyph's position among those of a set, without counting them all each time.
pub type Ranks { glyphs: read GlyphSet, before_word: [u16; word_count] }

pub fn GlyphSet.ranks(self) -> Ranks {
  var before_word = [u16(0); word_count], count = 0
  for index, word in @words {
    before_word[index] = u16(count)
    count += word.count_ones()
  }

  Ranks { glyphs: self, before_word }
}

// Returns how many of the set's glyphs are lower than this one.
pub fn Ranks.of_glyph(self, glyph: u16) -> Int {
  claim 0 <= result < 1 << 17

  Int(@before_word[glyph / 64]) + (@glyphs.words[glyph / 64] & (bit(glyph) - 1)).count_ones()
}

test "it agrees with a sorted list" (given: List<u16>) {
  var set = GlyphSet.new(), plain = List<u16>()
  for glyph in given + [0, 63, 64, 65535] {
    expect set.add(glyph) == not plain.has(glyph)
    plain.push_unique(glyph)
  }

  plain.sort()
  ranks = set.ranks()
  for rank, glyph in plain { expect ranks.of_glyph(glyph) == rank }
  for glyph in plain { expect set.pop() == glyph and not set.remove(glyph) }
  expect set.pop() is none
}

// What a bad glyph can and can't do to a font. These are the rules in a reader's words, proved from
// the format.

import ./assembly { Assembly, body_of, first }
import ./font { Font }
import ./format
import ./outline { Part }

// One glyph's record names another as a component.
pub spec fn uses(font: Font, outer: u16, inner: u16) -> Bool {
  body_of(font, outer) is some(body) and any index in 0..format.component_count(body) {
    format.word(format.component(body, index), 0) == inner
  }
}

// Each of these glyphs is a component of the one before.
pub spec fn is_chain(font: Font, chain: [u16]) -> Bool {
  every index in 1..chain.size { uses(font, chain[index - 1], chain[index]) }
}

// A glyph is refused if it contains itself, or if any glyph inside it does, however long the loop.
pub proof fn loops_are_refused(font: Font, chain: [u16], earlier: Int, later: Int) {
  require is_chain(font, chain), 0 <= earlier < later < chain.size, chain[earlier] == chain[later]
  claim assembly.of(font, chain[0]) is none

  if assembly.of(font, chain[0]) is some(whole) {
    queues_components(font, chain[0], 64)

    // Each glyph of the chain is last used after the one before, so none can come twice.
    descends(font, whole.parts, chain, 0, earlier)
    descends(font, whole.parts, chain, earlier, later)
  }
}

// So is one that has a missing or damaged glyph inside it, at any depth.
pub proof fn bad_components_are_refused(font: Font, chain: [u16]) {
  require is_chain(font, chain), chain.size > 0, body_of(font, chain[chain.size - 1]) is none
  claim assembly.of(font, chain[0]) is none

  if assembly.of(font, chain[0]) is some(whole) {
    queues_components(font, chain[0], 64)
    descends(font, whole.parts, chain, 0, chain.size - 1)
  }
}

// The last part that's this glyph, or -1.
spec fn last_use(parts: [Part], glyph: u16) -> Int {
  claim -1 <= result < parts.size and (result < 0 or parts[result].glyph == glyph)
  claim every index in result + 1..parts.size { parts[index].glyph != glyph }

  last = parts.last() else return -1
  if last.glyph == glyph { parts.size - 1 } else { last_use(parts[..parts.size - 1], glyph) }
}

// The first few parts are intact, and each of their components comes after them.
spec fn are_read(font: Font, parts: [Part], count: Int) -> Bool {
  every index in 0..min(count, parts.size) {
    body_of(font, parts[index].glyph) is not none and every inner: u16 {
      if uses(font, parts[index].glyph, inner) { last_use(parts, inner) > index }
    }
  }
}

proof fn queues_components(font: Font, glyph: u16, count: Int) {
  require 0 <= count <= 64
  decreases count
  claim if first(font, glyph, count) is some(whole) {
    0 < whole.parts.size <= 64
      and whole.parts[0].glyph == glyph
      and are_read(font, whole.parts, count)
  }

  if count > 0 {
    queues_components(font, glyph, count - 1)
    if first(font, glyph, count - 1) is some(before)
        and first(font, glyph, count) is some(whole)
        and count <= before.parts.size {
      adds_components(font, before, whole, count - 1)
    }
  }
}

proof fn adds_components(font: Font, before: Assembly, after: Assembly, index: Int) {
  require 0 <= index < min(before.parts.size, 64) and are_read(font, before.parts, index)
  require body_of(font, before.parts[index].glyph) is some(body)
    and before.with_body(body, u8(index), font.fills_together) == after
  claim are_read(font, after.parts, index + 1)
}

proof fn descends(font: Font, parts: [Part], chain: [u16], from: Int, to: Int) {
  require is_chain(font, chain) and are_read(font, parts, parts.size)
  require 0 <= from <= to < chain.size and last_use(parts, chain[from]) >= 0
  decreases to - from
  claim last_use(parts, chain[to]) >= last_use(parts, chain[from]) + to - from

  if from < to { descends(font, parts, chain, from, to - 1) }
}

// Some glyphs have no components but each other, and another font has the same bytes in their
// entries and records.
pub spec fn are_kept(font: Font, other: Font, glyphs: [u16]) -> Bool {
  every outer in glyphs {
    other.entry_bytes(outer) == font.entry_bytes(outer)
      and other.record_bytes(outer) == font.record_bytes(outer)
      and every inner: u16 {
        if uses(font, outer, inner) { glyphs.has(inner) }
      }
  }
}

// Nothing else in a font makes any difference to those glyphs.
pub proof fn others_are_ignored(font: Font, other: Font, glyphs: [u16], glyph: u16, count: Int) {
  require other.fills_together == font.fills_together
  require are_kept(font, other, glyphs) and glyphs.has(glyph)
  decreases count
  claim first(other, glyph, count) == first(font, glyph, count)
  claim if first(font, glyph, count) is some(whole) {
    every part in whole.parts { glyphs.has(part.glyph) }
  }

  if count > 0 { others_are_ignored(font, other, glyphs, glyph, count - 1) }
}

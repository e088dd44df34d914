// Chooses the glyphs of a converted font, and their order. Each character has one, in rising order
// so that lookups are fast. After them come the components that have no character.

import ./character_map { CharacterMap, Characters }
import ./components { components_of }
import ./glyph_set { GlyphSet }
import ./problem { Problem }
import ./truetype { TrueType }

// `glyphs` has the TrueType glyphs that the characters use, at any depth.
pub data Roster { file: TrueType, map: CharacterMap, glyphs: GlyphSet }

pub fn Roster.of(bytes: [u8]) -> Roster fails Problem {
  file = TrueType.open(bytes)
  map = CharacterMap.open(file.cmap, file.glyph_count)
  var glyphs = GlyphSet.new(), rest = map.characters()
  while rest.next() is some(character) {
    decreases 0x11_0000 - rest.floor

    _ = glyphs.add(character.glyph)
  }

  add_components(file, edit glyphs)
  Roster { file, map, glyphs }
}

fn add_components(file: TrueType, edit glyphs: GlyphSet) {
  // A glyph only joins these once, so no loop of components can prolong this.
  var unread = copy glyphs
  for _ in 0..Int(file.glyph_count) {
    glyph = unread.pop() else break
    components = components_of(file, glyph) catch _ { continue }  // A bad glyph needs none.
    for component in components.items() {
      if glyphs.add(component.glyph) { _ = unread.add(component.glyph) }
    }
  }
}

// One glyph of the converted font.
pub data Slot {
  // Its TrueType number.
  glyph: u16,
  code_point: u32?,
  // Whether an earlier character has the same glyph.
  is_repeat: Bool,
}

pub type Slots { characters: Characters, unplaced: GlyphSet }

pub fn Roster.slots(self) -> Slots { Slots { characters: @map.characters(), unplaced: @glyphs } }

pub fn Slots.next(edit self) -> Slot? {
  if @characters.next() is some(character) {
    is_repeat = not @unplaced.remove(character.glyph)
    return Slot { glyph: character.glyph, code_point: character.code_point, is_repeat }
  }

  Slot { glyph: try @unplaced.pop(), code_point: none, is_repeat: false }
}

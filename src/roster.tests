import /tests/helpers/truetype_builder { Entry, File, Use, cmap, composite, one }

fn made_of(glyphs: [Int]) -> Entry { composite(glyphs.map(glyph => Use { glyph })) }

fn all_slots(file: File) -> List<Slot> {
  bytes = file.bytes()
  roster = Roster.of(bytes)
  var all = List<Slot>(), rest = roster.slots()
  while rest.next() is some(slot) { all.push(slot) }
  all
}

test "characters come first, and then just the other glyphs that they use" {
  // Nothing that's needed uses 5 or 6. 7 is bad, since it uses a glyph that's missing.
  glyphs: List<Entry> = [
    made_of([0, 4]),
    Entry {},
    made_of([1, 2]),
    made_of([3]),
    made_of([6]),
    Entry {},
    made_of([6, 8]),
  ]
  runs = [one('a', 3), one('b', 2), one('c', 3), one('d', 7)]
  expect all_slots(File { glyphs, cmap: cmap(runs) }) == [
    Slot { glyph: 3, code_point: 'a', is_repeat: false },
    Slot { glyph: 2, code_point: 'b', is_repeat: false },
    Slot { glyph: 3, code_point: 'c', is_repeat: true },
    Slot { glyph: 7, code_point: 'd', is_repeat: false },
    Slot { glyph: 0, code_point: none, is_repeat: false },
    Slot { glyph: 1, code_point: none, is_repeat: false },
    Slot { glyph: 4, code_point: none, is_repeat: false },
  ]
}

expect all_slots(File { glyphs: [Entry {}], cmap: cmap([]) }) == []

// Converts a TrueType file to FORMAT.md's format. Each record is made twice, first only to add up
// the sizes, so nothing is written until it's known to fit.

import hint
import ./font {
  Font, Style, entry_size, header_size, store_header, unlisted_entry, unlisted_record,
}
import ./glyph_set { Ranks }
import ./measures
import ./outline { Outline }
import ./problem { Problem }
import ./record { Allowance, Record, max_record_size }
import ./roster { Roster, Slots }
import ./sweep { Sweep }
import ./truetype { TrueType }

const max_glyphs = 65535

// No font has a glyph with this number.
const no_glyph = 65535

pub data Plan { glyph_count: u16, size: Int }

// Says that a plan has room for the header, the directory and the records, and for nothing else.
pub spec fn Plan.is_exact(self, roster: Roster) -> Bool {
  @size == 30 + 10 * Int(@glyph_count) + records_size(roster, @glyph_count)
}

pub fn Plan.of(roster: Roster) -> Plan fails Problem {
  claim if succeeds { result.is_exact(roster) }

  glyph_count = count_glyphs(roster)
  var records = Records.new(roster), size = records_start(glyph_count)
  for number in 0..Int(glyph_count) {
    invariant identical(records, made(roster, number))
    invariant size == records_start(glyph_count) + records_size(roster, number)

    _ = records.advance(roster.file)
    size += records.latest.size
  }

  Plan { glyph_count, size }
}

fn count_glyphs(roster: Roster) -> u16 fails Problem {
  var slots = roster.slots()
  for count in 0..=max_glyphs {
    if slots.next() is none { return u16(count) }
  }

  fail :too_complex
}

fn records_start(glyph_count: u16) -> Int { header_size + entry_size * Int(glyph_count) }

// Makes the records one at a time, in the directory's order.
type Records { slots: Slots, allowance: Allowance, latest: Record }

fn Records.new(roster: Roster) -> Records {
  Records { slots: roster.slots(), allowance: Allowance.of(roster.file), latest: Record.new() }
}

// Makes the next record, and returns its character if it has one.
fn Records.advance(edit self, file: TrueType) -> u32? {
  slot = try @slots.next()
  if slot.is_repeat {
    @latest.repeat(file, slot.glyph)
  } else {
    @latest.convert(file, slot.glyph, edit @allowance)
  }

  slot.code_point
}

// The same on a copy, for claims.
fn Records.advanced(self, file: TrueType) -> Records {
  claim terminates
  claim never panics

  var next = copy self
  _ = next.advance(file)
  next
}

// Where things stand once some records have been made. Both passes go through just these states.
spec fn made(roster: Roster, count: Int) -> Records {
  decreases count

  if count <= 0 { Records.new(roster) } else { made(roster, count - 1).advanced(roster.file) }
}

spec fn records_size(roster: Roster, count: Int) -> Int {
  decreases count
  claim 0 <= result <= max_record_size * max(count, 0)

  if count <= 0 {
    0
  } else {
    records_size(roster, count - 1) + made(roster, count).latest.size
  }
}

proof fn records_grow(roster: Roster, fewer: Int, count: Int) {
  require fewer <= count
  decreases count - fewer
  claim records_size(roster, fewer) <= records_size(roster, count)

  if fewer < count { records_grow(roster, fewer, count - 1) }
}

pub fn write(roster: Roster, plan: Plan, edit outline: Outline, edit sweep: Sweep, edit out: [u8]) {
  proved require plan.is_exact(roster) and out.size == plan.size
  claim Font.open(out) returns opened and opened.fills_together

  // Records need a table of their components' new numbers, which is too large for the stack. So
  // it's kept in the directory's code points, which are written last.
  ranks = roster.glyphs.ranks()
  start = records_start(plan.glyph_count)
  write_numbers(roster, ranks, edit out[header_size..start])
  write_records(roster, ranks, plan.glyph_count, edit out[header_size..start], edit out[start..])
  write_code_points(roster, plan.glyph_count, edit out[header_size..start])

  font = Font {
    bytes: out,
    glyph_count: plan.glyph_count,
    style: line_spacing(roster.file),
    fills_together: true,
  }

  style = measures.measured(font, edit outline, edit sweep)
  store_header(plan.glyph_count, style, edit out[..header_size])
}

// Returns where a TrueType glyph's new number is kept. There's a place for each that's in the
// roster, since each has at least one entry.
fn number_at(glyph: u16, ranks: Ranks, directory: [u8]) -> Int? {
  claim if result is some(at) { 0 <= at <= directory.size - 2 }

  at = entry_size * ranks.of_glyph(glyph)
  if at + entry_size <= directory.size { at } else { none }
}

fn write_numbers(roster: Roster, ranks: Ranks, edit directory: [u8]) {
  hint.no_inline()  // This keeps its slots off the stack while the records have their own.
  var slots = roster.slots()
  for number in 0..max_glyphs {
    slot = slots.next() else break
    if not slot.is_repeat and number_at(slot.glyph, ranks, directory) is some(at) {
      directory.store_be16(at, u16(number))
    }
  }
}

fn new_number(glyph: u16, ranks: Ranks, directory: [u8]) -> u16 {
  directory.load_be16(number_at(glyph, ranks, directory) else return no_glyph)
}

// `out` is all that follows the directory.
fn write_records(
  roster: Roster,
  ranks: Ranks,
  glyph_count: u16,
  edit directory: [u8],
  edit out: [u8],
) {
  require directory.size == entry_size * Int(glyph_count)
  proved require out.size == records_size(roster, glyph_count)

  var records = Records.new(roster), at = 0
  for number in 0..Int(glyph_count) {
    invariant identical(records, made(roster, number)) and at == records_size(roster, number)

    proof records_grow(roster, number + 1, glyph_count)
    code_point = records.advance(roster.file) else u32(unlisted_record + number)
    size = records.latest.size
    records.latest.seal(
      code_point,
      glyph => new_number(glyph, ranks, directory),
      edit out[at..at + size],
    )
    directory.store_be32(entry_size * number + 4, u32(records_start(glyph_count) + at))
    directory.store_be16(entry_size * number + 8, u16(size))
    at += size
  }
}

fn write_code_points(roster: Roster, glyph_count: u16, edit directory: [u8]) {
  require directory.size == entry_size * Int(glyph_count)

  hint.no_inline()  // This keeps its slots off the stack while the records have their own.
  var slots = roster.slots()
  for number in 0..Int(glyph_count) {
    code_point = slots.next()?.code_point else u32(unlisted_entry + number)
    directory.store_be32(entry_size * number, code_point)
  }
}

// The other measures are left at 0.
fn line_spacing(file: TrueType) -> Style {
  Style {
    ascent: room(file, file.ascender),
    descent: room(file, -i32(file.descender)),
    line_gap: room(file, file.line_gap),
    upright_stem: 0,
    level_stem: 0,
    overshoot: 0,
    guides: [0; 4],
  }
}

// A wrong sign gives 0, and the header can't hold 32 ems.
fn room(file: TrueType, length: i32) -> u16 { u16(file.scaled(length).clamp(0, 65535)) }

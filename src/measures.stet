// Measures a font's stems and guides from its own letters, since TrueType doesn't state them.

import ./font { Font, Style }
import ./geometry { Axis, Bounds, Length, Point, Span, font_unit }
import ./outline { Outline }
import ./sweep { Sweep }
import ./truetype { nearest }

// Books often carry only the letters that they use, so each measure has several to try.
const x_height_letters: [u32] = ['x', 'z', cyrillic_ha, 'v', 'w', 'u', greek_kappa, greek_pi]

const capital_letters: [u32] = [
  'H',
  'T',
  cyrillic_capital_en,
  'E',
  'L',
  'N',
  greek_capital_eta,
  greek_capital_epsilon,
]

const ascender_letters: [u32] = ['l', 'd', 'h', 'b', 'k']
const descender_letters: [u32] = ['p', 'q', cyrillic_er, greek_rho, greek_mu]

const upright_letters: [u32] = [
  'l',
  'n',
  cyrillic_pe,
  'h',
  'r',
  'H',
  'E',
  greek_eta,
  greek_capital_eta,
]

const round_letters: [u32] = [
  'o',
  cyrillic_o,
  'e',
  'c',
  'O',
  'C',
  greek_omicron,
  greek_capital_omicron,
]

const cyrillic_ha = 0x445
const cyrillic_capital_en = 0x41D
const cyrillic_er = 0x440
const cyrillic_o = 0x43E
const cyrillic_pe = 0x43F

const greek_capital_epsilon = 0x395
const greek_capital_eta = 0x397
const greek_capital_omicron = 0x39F
const greek_eta = 0x3B7
const greek_kappa = 0x3BA
const greek_mu = 0x3BC
const greek_omicron = 0x3BF
const greek_pi = 0x3C0
const greek_rho = 0x3C1

// Returns a font's style, with all but the spacing of its lines measured afresh.
pub fn measured(font: Font, edit outline: Outline, edit sweep: Sweep) -> Style {
  var style = Style { ..font.style, upright_stem: 0, level_stem: 0, overshoot: 0, guides: [0; 4] }
  if load_first(font, x_height_letters, edit outline) is some(box) {
    style.guides[0] = units(box.y.high)
  }

  if load_first(font, capital_letters, edit outline) is some(box) {
    style.guides[1] = units(box.y.high)
  }

  if load_first(font, ascender_letters, edit outline) is some(box) {
    style.guides[2] = units(box.y.high)
  }

  if load_first(font, descender_letters, edit outline) is some(box) {
    style.guides[3] = units(box.y.low)
  }

  if load_first(font, upright_letters, edit outline) is some(box) {
    style.upright_stem = first_run(outline, :x, box.y.high / 3, edit sweep)
  }

  if load_first(font, round_letters, edit outline) is some(box) {
    style.overshoot = u16(max(-units(box.y.low), 0))
    style.level_stem = first_run(outline, :y, (box.x.low + box.x.high) / 2, edit sweep)
  }

  style
}

// Loads the first letter that can be drawn and has an outline. Returns the box around its points,
// control points included.
fn load_first(font: Font, letters: [u32], edit outline: Outline) -> Bounds? {
  for letter in letters {
    glyph = font.find(letter) else continue
    outline.load(font, glyph) catch _ { continue }
    var box = spot((outline.curves.items().first() else continue).curve.from)
    for each in outline.curves.items() {
      box = box.joined(spot(each.curve.control)).joined(spot(each.curve.to))
    }

    return box
  }

  none
}

fn spot(point: Point) -> Bounds {
  Bounds { x: Span { low: point.x, high: point.x }, y: Span { low: point.y, high: point.y } }
}

// Returns the width of the first run of ink on a line that runs along `axis`, or 0 if it has none.
fn first_run(outline: Outline, axis: Axis, line: Int, edit sweep: Sweep) -> u16 {
  var first: Span? = none
  sweep.start(outline, axis, 1)
  sweep.each_run(line, run => { first = first else run })
  if first is some(run) { u16(units(run.width().abs())) } else { 0 }
}

fn units(length: Int) -> i16 {
  require -(1 << 19) <= length <= 1 << 19

  i16(nearest(length, font_unit))
}

import /tests/helpers/builder { Contour, Glyph, Piece }
import /tests/helpers/truetype_builder {
  Dot, Entry, File, Use, composite, round, simple, square, words,
}

// The glyph is number 1 of 2, and each number gains 10 in the new font.
fn body(glyph: Entry, units_per_em: Int = 2048) -> List<u8> {
  bytes = File { glyphs: [glyph], units_per_em }.bytes()
  file = TrueType.open(bytes)
  var record = Record.new(), allowance = Allowance.of(file)
  record.convert(file, 1, edit allowance)
  var sealed = List.filled(record.size, u8(0))
  record.seal('a', number => number + 10, edit sealed)
  copy sealed[8..]
}

fn is_bad(glyph: Entry, units_per_em: Int = 2048) -> Bool { body(glyph, units_per_em).is_empty() }

expect body(Entry {}) == Glyph {}.body()
expect body(Entry { bytes: words([0, 0, 0, 0, 0]) }) == Glyph {}.body()

test "a contour may have only control points, and one of a single point is ignored" {
  oval = Contour {
    start: (601, 0),
    pieces: [
      :curve(101, 0, 101, 501),
      :curve(101, 1001, 601, 1001),
      :curve(1100, 1001, 1100, 501),
      :curve(1100, 0, 601, 0),
    ],
  }

  dot: List<Dot> = [Dot { x: 3000, y: 3000 }]
  expect body(simple([dot, round(101, 0, 1100, 1001), dot])) == Glyph { contours: [oval] }.body()
}

// The textbook way: put in the implied points, turn the contour to start on the curve, and follow
// it. It starts at the first point, or else at the one before it.
fn model(dots: [Dot], units_per_em: Int) -> Contour {
  var all = List<(F64, F64, Bool)>()
  for index, dot in dots {
    next = dots[(index + 1) % dots.size]
    all.push((F64(dot.x), F64(dot.y), dot.is_on))
    if not dot.is_on and not next.is_on {
      all.push((F64(dot.x + next.x) / 2.0, F64(dot.y + next.y) / 2.0, true))
    }
  }

  if not dots[0].is_on { all = all[all.size - 1..] + all[..all.size - 1] }
  path = (all + all[..1]).map(
    ((x, y, is_on)) => (rounded(x, units_per_em), rounded(y, units_per_em), is_on)
  )
  var pieces = List<Piece>()
  for index in 1..path.size {
    (x, y, is_on) = path[index]
    (before_x, before_y, was_on) = path[index - 1]
    if is_on {
      pieces.push(if was_on { :line(x, y) } else { :curve(before_x, before_y, x, y) })
    }
  }

  Contour { start: (path[0].0, path[0].1), pieces }
}

fn rounded(length: F64, units_per_em: Int) -> Int {
  (length * 2048.0 / F64(units_per_em)).round().to_int() else panic("it's small")
}

// Short steps, long steps and none all come up.
type Step = Int where -255 <= it <= 255
type Dots = List<(Step, Step, Bool)> where 1 <= it.size <= 9
type Contours = List<Dots> where it.size <= 4

test "a glyph keeps its shape and advance, apart from rounding" (shape: Contours, advance: u8) {
  em = each(16, 1000, 2048, 4096, 16384)
  contours = shape.map(dots => dots.map(((x, y, is_on)) => Dot { x, y, is_on }))
  expected = Glyph {
    contours: contours.filter(dots => dots.size > 1).map(dots => model(dots, em)),
    advance: rounded(F64(advance), em),
  }

  expect body(simple(contours, advance), em) == expected.body()
}

test "a glyph that's too short for its contents is bad" {
  whole = simple([square(100, 0, 900, 700), round(0, 0, 50, 50)]).bytes
  expect is_bad(Entry { bytes: copy whole[..2 * each(1..(whole.size + 1) / 2)] })
}

test "contours that are out of order, or flags for too many points, are bad" {
  expect not is_bad(Entry { bytes: words([2, 0, 0, 0, 0, 1, 3, 0, 0x3903]) })
  expect is_bad(Entry { bytes: words([2, 0, 0, 0, 0, each(3, 4), 3, 0, 0x3903]) })
  expect is_bad(Entry { bytes: words([2, 0, 0, 0, 0, 1, 3, 0, 0x3904]) })
}

test "a number that's too large for its field is bad, unless its contour is ignored" {
  expect not is_bad(simple([square(-256, 0, 255, 1)], 511), 16)
  expect is_bad(simple([square(0, 0, 256, 1)], 1), 16)
  expect is_bad(simple([square(0, -257, 1, 1)], 1), 16)
  expect is_bad(simple([], 512), 16)
  expect not is_bad(simple([[Dot { x: 999, y: 0 }]], 1), 16)
}

test "a record holds the largest glyph that the limits allow" {
  curves = List.filled(254, round(0, 0, 9, 9)) + [round(0, 0, 9, 9) + round(0, 0, 5, 5)]
  dots = List.filled(2000, List.filled(1, Dot { x: 1, y: 1 }))
  expect body(simple(curves + dots)).size == max_record_size - 8
  expect not is_bad(simple([List.filled_by(2048, i => Dot { x: i, y: 0, is_on: i % 2 == 0 })]))
  expect is_bad(simple(List.filled(256, square(0, 0, 9, 9))))
}

test "components keep their offsets and all three kinds of scale" {
  uses: List<Use> = [
    Use { glyph: 0, x: -128, y: 127 },
    Use { glyph: 1, x: 401, y: -3, scale: [8194] },
    Use { glyph: 0, scale: [-16386, 24577] },
    Use { glyph: 0, scale: [4, 8, 12, -32768] },
  ]
  expected = Glyph {
    components: [
      builder.Component { glyph: 10, x: -64, y: 64 },
      builder.Component { glyph: 11, x: 201, y: -2, matrix: [2049, 0, 0, 2049] },
      builder.Component { glyph: 10, matrix: [-4097, 0, 0, 6144] },
      builder.Component { glyph: 10, matrix: [1, 3, 2, -8192] },
    ],
    advance: 600,
  }

  expect body(composite(uses), 4096) == expected.body()
}

test "flags for hinting, metrics and overlap make no difference" {
  flags = 2 | each(0x4, 0x100, 0x200, 0x400, 0x1000)
  expect body(composite([Use { glyph: 0, flags }])) == body(composite([Use { glyph: 0 }]))
}

test "a component that matches points, or has a scaled offset or two kinds of scale, is bad" {
  expect is_bad(composite([Use { glyph: 0, scale: [1, 2], flags: each(0, 0x802, 0xA) }]))
}

test "a component that's missing, cut off or too far away for its field is bad" {
  expect is_bad(composite([Use { glyph: 2 }]))
  expect is_bad(composite([Use { glyph: 0, x: 256 }], 1), 16)
  whole = composite([Use { glyph: 0 }, Use { glyph: 0, scale: [1, 2, 3, 4] }]).bytes
  expect is_bad(Entry { bytes: copy whole[..2 * each(1..whole.size / 2)] })
}

test "a glyph may have 63 components, and no more" {
  expect not is_bad(composite(List.filled(63, Use { glyph: 0 })))
  expect is_bad(composite(List.filled(64, Use { glyph: 0 })))
}

test "only intricate glyphs need the allowance, and no more of it than they have bytes" {
  zigzag = simple([List.filled_by(300, i => Dot { x: 0, y: i % 2 })])
  bytes = File { glyphs: [zigzag, simple([square(0, 0, 9, 9)])] }.bytes()
  file = TrueType.open(bytes)
  var record = Record.new(), allowance = Allowance { bytes: 2 * 302 }
  expect 302 <= zigzag.bytes.size
  for (glyph, is_kept) in [(1, true), (2, true), (1, true), (1, false), (2, true)] {
    record.convert(file, u16(glyph), edit allowance)
    expect (record.size > 8) == is_kept
  }
}

// Writes fonts for the tests, from FORMAT.md alone, and has a plain model of where their ink is.

import crc

pub fn put_numbers(edit out: List<u8>, numbers: [Int]) {
  for number in numbers { out.put_be16(u16.wrap(number)) }
}

pub data Face {
  magic: Text = "EPF1",
  ascent: Int = 1900,
  descent: Int = 500,
  line_gap: Int = 100,
  upright_stem: Int = 180,
  level_stem: Int = 160,
  overshoot: Int = 24,
  guides: [Int; 4] = [1050, 1450, 1550, -420],
}

// Returns a font whose glyphs are for the code points from 'a' on.
pub fn font_of_bodies(bodies: [List<u8>], face: Face = Face {}) -> List<u8> {
  var font = copy face.magic.bytes, records = List<u8>()
  put_numbers(edit font, [bodies.size, face.ascent, face.descent, face.line_gap])
  put_numbers(edit font, [face.upright_stem, face.level_stem, face.overshoot])
  put_numbers(edit font, face.guides)
  font.put_be32(crc.crc32(0, font))

  for glyph, body in bodies {
    code_point = u32(97 + glyph)
    checked = concat([code_point.be_bytes(), body])
    font.put_be32(code_point)
    font.put_be32(u32(30 + 10 * bodies.size + records.size))
    font.put_be16(u16(4 + checked.size))
    records.put_be32(crc.crc32(0, checked))
    records.extend(checked)
  }

  font + records
}

pub type Piece = line(Int, Int) | curve(Int, Int, Int, Int)
pub data Contour { start: (Int, Int), pieces: List<Piece> }
pub data Component { glyph: Int, x: Int = 0, y: Int = 0, matrix: [Int; 4] = [4096, 0, 0, 4096] }

pub data Glyph {
  contours: List<Contour> = [],
  components: List<Component> = [],
  advance: Int = 1200,
}

pub fn Glyph.body(self) -> List<u8> {
  var body = List<u8>()
  put_numbers(edit body, [@advance])
  body.push(u8(@contours.size))
  for contour in @contours {
    put_numbers(edit body, [contour.start.0, contour.start.1, contour.pieces.size])
    for piece in contour.pieces {
      body.push(u8(piece is :curve(_, _, _, _)))
      match piece {
        :line(x, y) => put_numbers(edit body, [x, y])
        :curve(control_x, control_y, x, y) => put_numbers(edit body, [control_x, control_y, x, y])
      }
    }
  }

  body.push(u8(@components.size))
  for component in @components {
    put_numbers(edit body, [component.glyph, component.x, component.y])
    put_numbers(edit body, component.matrix)
  }

  body
}

pub fn font_of(glyphs: [Glyph], face: Face = Face {}) -> List<u8> {
  font_of_bodies(glyphs.map(glyph => glyph.body()), face)
}

pub fn polygon(corners: [(Int, Int)]) -> Contour {
  Contour { start: corners[corners.size - 1], pieces: corners.map(((x, y)) => Piece.line(x, y)) }
}

// This runs counterclockwise. Swap left and right to make a hole.
pub fn box(left: Int, bottom: Int, right: Int, top: Int) -> Contour {
  polygon([(left, bottom), (right, bottom), (right, top), (left, top)])
}

// Four curves that fill a box, and run the same way as it does.
pub fn oval(left: Int, bottom: Int, right: Int, top: Int) -> Contour {
  (x, y) = ((left + right) / 2, (bottom + top) / 2)
  Contour {
    start: (x, bottom),
    pieces: [
      :curve(right, bottom, right, y),
      :curve(right, top, x, top),
      :curve(left, top, left, y),
      :curve(left, bottom, x, bottom),
    ],
  }
}

// Returns a font whose first glyph has a component for each of these lists of contours.
pub fn font_of_parts(parts: [List<Contour>]) -> List<u8> {
  whole = Glyph { components: List.filled_by(parts.size, part => Component { glyph: part + 1 }) }
  font_of([whole] + parts.map(contours => Glyph { contours }))
}

// The corners are on a coarse grid, so that they often coincide.
pub type Cell = Int where 0 <= it <= 6
pub type Corners = List<(Cell, Cell)> where 3 <= it.size <= 7
pub type Shapes = List<Corners> where it.size <= 4

// The textbook test of whether a polygon winds around a point.
pub fn is_wound(corners: Corners, x: F64, y: F64) -> Bool {
  var winding = 0
  for i, (x0, y0) in corners {
    (x1, y1) = corners[(i + 1) % corners.size]
    side = F64(x1 - x0) * (y - F64(y0)) - (x - F64(x0)) * F64(y1 - y0)
    if F64(y0) <= y < F64(y1) and side > 0.0 { winding += 1 }
    if F64(y1) <= y < F64(y0) and side < 0.0 { winding -= 1 }
  }

  winding != 0
}

// Writes fonts for the tests, from FORMAT.md alone.

import crc

fn put_numbers(edit out: List<u8>, numbers: [Int]) {
  for number in numbers { out.put_be16(u16.wrap(number)) }
}

// Returns a font whose glyphs are for the code points from 'a' on. Its usual stems are 180 and 160
// thick, its x-height is 1,050 and its overshoot is 24.
pub fn font_of_bodies(bodies: [List<u8>]) -> List<u8> {
  var font = copy "EPF1".bytes, records = List<u8>()
  put_numbers(edit font, [bodies.size, 1900, 500, 100, 180, 160, 24, 1050, 1450, 1550, -420])
  font.put_be32(crc.crc32(0, font))

  for glyph, body in bodies {
    code_point = u32(97 + glyph)
    checked = concat([code_point.be_bytes(), body])
    font.put_be32(code_point)
    font.put_be32(u32(30 + 10 * bodies.size + records.size))
    font.put_be16(u16(4 + checked.size))
    records.put_be32(crc.crc32(0, checked))
    records.extend(checked)
  }

  font + records
}

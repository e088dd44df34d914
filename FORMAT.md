# The font format
Numbers are big-endian. Lengths are in font units, with 2,048 to the em. x runs right from the pen, and y runs up from the baseline. Checksums are the CRC-32 of zip and PNG.

A font is a header, a directory straight after it, and a record for each glyph.

## Header (30 bytes)
| Field | Type | |
|-|-|-|
| magic | 4 bytes | `EPF1` or `EPF2`, which only differ in how components are filled |
| glyph count | u16 | |
| ascent, descent, line gap | 3 × u16 | The room that a line needs above and below its baseline, and between lines |
| upright stem, level stem | 2 × u16 | The usual thickness of vertical and of horizontal strokes, or 0 |
| overshoot | u16 | How far round letters reach past a guide |
| guides | 4 × i16 | The heights that letters share besides the baseline: x-height, capitals, ascenders and descenders. Use 0 for one that the font lacks |
| checksum | u32 | Of the 26 bytes before it |

## Directory (10 bytes for each glyph)
| Field | Type | |
|-|-|-|
| code point | u32 | Rising order makes a lookup faster, but isn't required |
| offset | u32 | Of the glyph's record, from the start of the font |
| size | u16 | Of the record |

A glyph's number is its position in the directory, from 0.

A glyph that's only used as a component needn't have a character. In place of a code point, its entry then has 0xFFFE0000 plus its number, and its record has 0xFFFF0000 plus its number. No lookup finds it.

## Record
| Field | Type | |
|-|-|-|
| checksum | u32 | Of the rest of the record |
| code point | u32 | The same as in the directory, so that a damaged entry can't pass for another glyph's |
| advance | u16 | How far the pen moves |
| contour count | u8 | The contours follow |
| component count | u8 | The components follow |

A **contour** is a starting point, a u16 count of pieces, and the pieces. A point is x and then y, each an i16. A piece is either the byte 0 and the end of a straight line, or the byte 1 and the control point and end of a quadratic curve. The last piece has to end at the starting point.

Contours are filled by the nonzero rule, so a hole runs the opposite way to the contour around it.

A **component** is a glyph's number (u16), an offset (a point), and a matrix of four i16s in 4,096ths: xx, xy, yx and yy. It draws that glyph with (x, y) moved to (xx·x + xy·y, yx·x + yy·y), plus the offset. Components may have components.
- In an `EPF1` font, each is filled by itself, and the glyph has ink wherever any of them does. So it doesn't matter which way their contours run.
- In an `EPF2` font, all of a glyph's contours are filled together, at any depth, as in TrueType. So one component can cut a hole in another, and one that's mirrored runs the other way. The library converts TrueType files to this.

## Limits
A glyph is refused if it contains itself, or if with all of its components it has:
- more than 63 components, or one whose matrices multiply to an entry outside an i16
- a point or an offset more than 4 ems from the pen on either axis
- more than 1,024 pieces or 256 contours
- more than 256 ems of outline, measured along the axes from point to point

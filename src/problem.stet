// Why a font, a glyph or a request was refused.
pub type Problem =
  // The bytes don't begin as a font does.
  | not_a_font
  // The header fails its checksum, or the font ends inside its header or directory. Or else a
  // TrueType file's em is out of range, or a table that's needed is missing, cut off or unsound.
  | damaged_font
  // The font has no glyph with this number, or with a component's.
  | no_such_glyph
  // The glyph's record, or a component's, is cut off or fails its checksum.
  | damaged_glyph
  // A record has the right checksum, but its contents don't follow the format. That's also what
  // becomes of a TrueType glyph that can't be converted.
  | malformed_glyph
  // A contour doesn't end where it began.
  | open_contour
  // A glyph is a component of itself, directly or through others.
  | contains_itself
  // The glyph reaches more than 4 ems from the pen, or enlarges a component 8 times or more.
  | out_of_bounds
  // The glyph is over one of the limits in FORMAT.md, or a TrueType file would need over 65,535
  // glyphs.
  | too_complex
  // The size isn't between `min_size` and `max_size`.
  | bad_size
  // The bitmap or the converted font doesn't fit in the caller's buffer. `measure` and
  // `converted_size` say how large they are.
  | buffer_too_small
  // The file is a kind of font that can't be converted, or has no Unicode map of format 4 or 12.
  | unsupported

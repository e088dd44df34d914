// Why a font or a glyph was refused.
pub type Problem =
  // The bytes don't begin as a font does.
  | not_a_font
  // The header fails its checksum, or the font ends inside its header or directory.
  | damaged_font
  // The font has no glyph with this number.
  | no_such_glyph
  // The glyph's record, or a component's, is cut off or fails its checksum.
  | damaged_glyph

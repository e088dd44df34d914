// Draws grayscale glyphs from untrusted fonts, for the C firmware of an electronic paper reader.

must not panic

import ./src/font
import ./src/outline
import ./src/sweep

// A small geometric sans serif, made up for the sample pages.
#ifndef SAMPLE_FONT_H
#define SAMPLE_FONT_H

#include "glyphs.h"

// An empty box, to show in place of a glyph that's missing or bad.
enum { REPLACEMENT = 0xFFFD };

// Returns the font, in memory that the caller frees.
glyphs_MutableBytes sample_font(void);

#endif

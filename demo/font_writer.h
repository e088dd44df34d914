// Writes a font in the format that FORMAT.md describes. It checks only that its own buffers have
// room, so it can write bad fonts as well as good ones.
#ifndef FONT_WRITER_H
#define FONT_WRITER_H

#include "glyphs.h"

// Begins a new font. Only one is written at a time.
void font_begin(glyphs_Style style);

// Begins a glyph, and returns its number. Give its contours first, and then its components.
int glyph_begin(uint32_t code_point, int advance);
void move_to(int x, int y);
void line_to(int x, int y);
void curve_to(int control_x, int control_y, int x, int y);
// The scales are in 4,096ths.
void component(int glyph, int x, int y, int scale_x, int scale_y);

// Returns the number of a glyph that has been begun.
int glyph_number(uint32_t code_point);

// Returns the font, in memory that the caller frees.
glyphs_MutableBytes font_end(void);

// Returns a glyph's record in a font that `font_end` gave.
glyphs_MutableBytes font_record(glyphs_MutableBytes font, int glyph);

// Gives a record the right checksum for whatever it now holds, as an attacker would.
void seal_record(glyphs_MutableBytes record);

uint32_t checksum(const uint8_t *bytes, size_t size);
void store_number(uint8_t *at, uint32_t number, int size);

#endif

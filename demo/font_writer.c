#include "font_writer.h"

#include <assert.h>
#include <stdlib.h>
#include <string.h>

enum { HEADER_SIZE = 30, ENTRY_SIZE = 10, MAX_GLYPHS = 65535 };

static glyphs_Style font_style;
static uint8_t records[1 << 23];
static size_t used;
static int glyph_count;
static uint32_t code_points[MAX_GLYPHS];
static size_t starts[MAX_GLYPHS + 1];

// Where the current glyph's counts are in `records`. The last is 0 until it has been written.
static size_t contour_count_at, piece_count_at, component_count_at;

uint32_t checksum(const uint8_t *bytes, size_t size) {
  uint32_t crc = 0xFFFFFFFF;
  for (size_t i = 0; i < size; i++) {
    crc ^= bytes[i];
    for (int bit = 0; bit < 8; bit++) crc = crc >> 1 ^ (crc & 1 ? 0xEDB88320 : 0);
  }
  return ~crc;
}

void store_number(uint8_t *at, uint32_t number, int size) {
  for (int i = 0; i < size; i++) at[i] = (uint8_t)(number >> 8 * (size - 1 - i));
}

static uint32_t load_number(const uint8_t *at, int size) {
  uint32_t number = 0;
  for (int i = 0; i < size; i++) number = number << 8 | at[i];
  return number;
}

// Appends a number to the records, and returns where it is.
static size_t put(int number, int size) {
  assert(used + size <= sizeof records);
  store_number(records + used, (uint32_t)number, size);
  used += size;
  return used - size;
}

static void put_point(int x, int y) {
  put(x, 2);
  put(y, 2);
}

static void increment(size_t at, int size) {
  store_number(records + at, load_number(records + at, size) + 1, size);
}

static void end_contours(void) {
  if (glyph_count > 0 && component_count_at == 0) component_count_at = put(0, 1);
}

void font_begin(glyphs_Style style) {
  font_style = style;
  used = 0;
  glyph_count = 0;
}

int glyph_begin(uint32_t code_point, int advance) {
  assert(glyph_count < MAX_GLYPHS);
  end_contours();
  code_points[glyph_count] = code_point;
  starts[glyph_count] = put(0, 4);
  put((int)code_point, 4);
  put(advance, 2);
  contour_count_at = put(0, 1);
  component_count_at = 0;
  return glyph_count++;
}

void move_to(int x, int y) {
  increment(contour_count_at, 1);
  put_point(x, y);
  piece_count_at = put(0, 2);
}

void line_to(int x, int y) {
  increment(piece_count_at, 2);
  put(0, 1);
  put_point(x, y);
}

void curve_to(int control_x, int control_y, int x, int y) {
  increment(piece_count_at, 2);
  put(1, 1);
  put_point(control_x, control_y);
  put_point(x, y);
}

void component(int glyph, int x, int y, int scale_x, int scale_y) {
  end_contours();
  increment(component_count_at, 1);
  put(glyph, 2);
  put_point(x, y);
  put_point(scale_x, 0);
  put_point(0, scale_y);
}

int glyph_number(uint32_t code_point) {
  for (int glyph = 0; glyph < glyph_count; glyph++)
    if (code_points[glyph] == code_point) return glyph;
  abort();
}

static void write_header(uint8_t *header) {
  const glyphs_Style *style = &font_style;
  int fields[] = {glyph_count,         style->ascent,     style->descent,  style->line_gap,
                  style->upright_stem, style->level_stem, style->overshoot};
  memcpy(header, "EPF1", 4);
  for (int i = 0; i < 7; i++) store_number(header + 4 + 2 * i, fields[i], 2);
  for (int i = 0; i < 4; i++) store_number(header + 18 + 2 * i, style->guides.data[i], 2);
  store_number(header + 26, checksum(header, 26), 4);
}

glyphs_MutableBytes font_end(void) {
  end_contours();
  starts[glyph_count] = used;
  size_t records_at = HEADER_SIZE + ENTRY_SIZE * glyph_count;
  glyphs_MutableBytes font = {malloc(records_at + used), records_at + used};
  assert(font.data);

  write_header(font.data);
  memcpy(font.data + records_at, records, used);
  for (int glyph = 0; glyph < glyph_count; glyph++) {
    uint8_t *entry = font.data + HEADER_SIZE + ENTRY_SIZE * glyph;
    store_number(entry, code_points[glyph], 4);
    store_number(entry + 4, records_at + starts[glyph], 4);
    store_number(entry + 8, starts[glyph + 1] - starts[glyph], 2);
    seal_record(font_record(font, glyph));
  }
  return font;
}

glyphs_MutableBytes font_record(glyphs_MutableBytes font, int glyph) {
  const uint8_t *entry = font.data + HEADER_SIZE + ENTRY_SIZE * glyph;
  return (glyphs_MutableBytes){font.data + load_number(entry + 4, 4), load_number(entry + 8, 2)};
}

void seal_record(glyphs_MutableBytes record) {
  store_number(record.data, checksum(record.data + 4, record.size - 4), 4);
}

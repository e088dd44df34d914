// Writes TrueType files for the C tests, with long offsets and a map of format 12.
#include "check.h"

typedef struct { uint8_t *data; size_t size, capacity; } Buffer;

static inline void put(Buffer *buffer, uint32_t number, int size) {
  if (buffer->size + size > buffer->capacity) {
    buffer->capacity = 2 * buffer->capacity + 64;
    buffer->data = realloc(buffer->data, buffer->capacity);
    CHECK(buffer->data, "out of memory");
  }
  store_number(buffer->data + buffer->size, number, size);
  buffer->size += size;
}

// Begin with {0}. Glyph 0 is empty, and `loca` has where each later glyph starts.
typedef struct { Buffer glyf, loca, ranges; } Source;

static inline void add_range(Source *source, uint32_t first, uint32_t last, uint32_t glyph) {
  put(&source->ranges, first, 4);
  put(&source->ranges, last, 4);
  put(&source->ranges, glyph, 4);
}

// Begins a glyph. The count of contours is -1 if it has components.
static inline void add_glyph(Source *source, int contour_count) {
  put(&source->loca, source->glyf.size, 4);
  put(&source->glyf, contour_count, 2);
  for (int i = 0; i < 4; i++) put(&source->glyf, 0, 2);
}

// With only control points, it's an oval.
static inline void add_box(Source *source, int left, int bottom, int right, int top, bool is_round) {
  int steps[] = {left, 0, right - left, 0, bottom, top - bottom, 0, bottom - top};
  add_glyph(source, 1);
  put(&source->glyf, 3, 2);
  put(&source->glyf, 0, 2);
  put(&source->glyf, is_round ? 0x0803 : 0x0903, 2);
  for (int i = 0; i < 8; i++) put(&source->glyf, steps[i], 2);
}

// The scale is in 16,384ths.
static inline void add_component(Source *source, int glyph, int x, int y, int scale, bool is_last) {
  int words[] = {is_last ? 0x0B : 0x2B, glyph, x, y, scale};
  for (int i = 0; i < 5; i++) put(&source->glyf, words[i], 2);
}

// Returns the file, in memory that the caller frees. The outlines come last.
static inline glyphs_MutableBytes truetype_end(Source *source, int units_per_em) {
  enum { HEAD, HHEA, MAXP, HMTX, CMAP, LOCA, GLYF, COUNT };
  static const char tags[] = "headhheamaxphmtxcmaplocaglyf";
  Buffer tables[COUNT] = {[GLYF] = source->glyf}, file = {0};
  int head[27] = {[9] = units_per_em, [25] = 1};
  int hhea[18] = {[2] = units_per_em, [3] = -units_per_em / 4, [17] = 1};
  uint32_t cmap[] = {1, 3 << 16 | 10, 12, 12 << 16, 16 + source->ranges.size, 0, source->ranges.size / 12};
  for (int i = 0; i < 27; i++) put(&tables[HEAD], head[i], 2);
  for (int i = 0; i < 18; i++) put(&tables[HHEA], hhea[i], 2);
  put(&tables[MAXP], 0x5000, 4);
  put(&tables[MAXP], 1 + source->loca.size / 4, 2);
  put(&tables[HMTX], (uint32_t)units_per_em / 2 << 16, 4);
  for (int i = 0; i < 7; i++) put(&tables[CMAP], cmap[i], 4);
  for (size_t i = 0; i < source->ranges.size; i++) put(&tables[CMAP], source->ranges.data[i], 1);
  put(&tables[LOCA], 0, 4);
  for (size_t i = 0; i < source->loca.size; i++) put(&tables[LOCA], source->loca.data[i], 1);
  put(&tables[LOCA], source->glyf.size, 4);

  put(&file, 0x10000, 4);
  put(&file, COUNT << 16, 4);
  put(&file, 0, 4);
  size_t offset = 12 + 16 * COUNT;
  for (int table = 0; table < COUNT; offset += tables[table++].size) {
    for (int i = 0; i < 4; i++) put(&file, tags[4 * table + i], 1);
    put(&file, 0, 4);
    put(&file, offset, 4);
    put(&file, tables[table].size, 4);
  }
  for (int table = 0; table < COUNT; free(tables[table++].data))
    for (size_t i = 0; i < tables[table].size; i++) put(&file, tables[table].data[i], 1);

  free(source->loca.data);
  free(source->ranges.data);
  return (glyphs_MutableBytes){file.data, file.size};
}

// Checks the pixels of the sample font's glyphs, at every quarter of a pixel in size.
#include <uchar.h>

#include "check.h"
#include "sample_font.h"

static glyphs_Renderer renderer;

enum { MAX_SIDE = 200 };

// A bitmap with a border of bare paper.
typedef struct { int width, height; uint8_t gray[MAX_SIDE][MAX_SIDE]; } Bitmap;

static void draw(const glyphs_Font *font, glyphs_Request request, Bitmap *bitmap) {
  static uint8_t pixels[MAX_SIDE * MAX_SIDE];
  glyphs_MetricsOrProblem drawn =
      glyphs_Renderer_draw(&renderer, font, &request, (glyphs_MutableBytes){pixels, sizeof pixels});
  CHECK(drawn.kind == glyphs_MetricsOrProblem_ok, "glyph %d, problem %d", request.glyph, drawn.failed);
  bitmap->width = drawn.ok.width + 2;
  bitmap->height = drawn.ok.height + 2;
  CHECK(bitmap->width <= MAX_SIDE && bitmap->height <= MAX_SIDE, "glyph %d", request.glyph);
  for (int y = 0; y < bitmap->height; y++) memset(bitmap->gray[y], 0, bitmap->width);
  for (int y = 0; y < drawn.ok.height; y++)
    memcpy(&bitmap->gray[y + 1][1], pixels + y * drawn.ok.width, drawn.ok.width);
}

typedef enum { INK, PAPER } Kind;
static bool seen[MAX_SIDE][MAX_SIDE];

// Marks the region around a pixel that's at least `level`, and returns its peak, or -1 if there's
// none. Ink joins across corners, and so paper doesn't.
static int flood(const Bitmap *bitmap, Kind kind, int level, int x, int y) {
  if (x < 0 || y < 0 || x >= bitmap->width || y >= bitmap->height || seen[y][x]) return -1;
  int peak = kind == INK ? bitmap->gray[y][x] : 255 - bitmap->gray[y][x];
  if (peak < level) return -1;
  seen[y][x] = true;
  for (int dy = -1; dy <= 1; dy++)
    for (int dx = -1; dx <= 1; dx++) {
      int next = kind == INK || !dx || !dy ? flood(bitmap, kind, level, x + dx, y + dy) : -1;
      if (next > peak) peak = next;
    }
  return peak;
}

// Returns the most separate regions, at any level of gray, that stand out from it by `contrast`.
static int count_regions(const Bitmap *bitmap, Kind kind, int contrast) {
  int most = 0;
  for (int level = 1; level + contrast <= 255; level += 8) {
    int count = 0;
    for (int y = 0; y < bitmap->height; y++) memset(seen[y], 0, bitmap->width);
    for (int y = 0; y < bitmap->height; y++)
      for (int x = 0; x < bitmap->width; x++) count += flood(bitmap, kind, level, x, y) >= level + contrast;
    if (count > most) most = count;
  }
  return most;
}

static glyphs_Request request_for(const glyphs_Font *font, uint32_t letter, int size, bool snap) {
  glyphs_U16OrNone glyph = glyphs_Font_find(font, letter);
  CHECK(glyph.is_some, "U+%04X", letter);
  return (glyphs_Request){.glyph = glyph.value, .size = size, .snap = snap};
}

static int regions_when_large(const glyphs_Font *font, glyphs_Request request, Kind kind) {
  static Bitmap large;
  request.size = 100 * 64;
  draw(font, request, &large);
  return count_regions(&large, kind, 200);
}

// The paper around a letter counts as a region.
static void regions_are_counted(const glyphs_Font *font) {
  CHECK(regions_when_large(font, request_for(font, U'ë', 0, false), INK) == 3, "an e and two dots");
  CHECK(regions_when_large(font, request_for(font, U'å', 0, false), PAPER) == 3, "two holes");
}

// A hole or a separate piece that's plain to see without snapping can still be seen with it.
static void nothing_closes_or_merges(const glyphs_Font *font, int glyph, Kind kind) {
  static Bitmap plain, snapped;
  int designed = regions_when_large(font, (glyphs_Request){.glyph = glyph}, kind);
  for (int size = 5 * 64; size <= 32 * 64 && designed > 1; size += 16) {
    draw(font, (glyphs_Request){.glyph = glyph, .size = size}, &plain);
    draw(font, (glyphs_Request){.glyph = glyph, .size = size, .snap = true}, &snapped);
    int kept = count_regions(&snapped, kind, 64);
    CHECK(kept >= designed || kept >= count_regions(&plain, kind, 128), "glyph %d at %d", glyph, size);
  }
}

// Every stem that crosses a letter just above the baseline is solid, and as thick as the l's.
static void stems_match(const glyphs_Font *font, int size) {
  static Bitmap bitmap;
  draw(font, request_for(font, 'l', size, true), &bitmap);
  int thickness = bitmap.width - 2;

  for (const char32_t *letter = U"HThilmnrñï"; *letter; letter++) {
    draw(font, request_for(font, *letter, size, true), &bitmap);
    const uint8_t *row = bitmap.gray[bitmap.height - 2 - size / 64 / 10];
    for (int x = 0, run = 0; x < bitmap.width; x++) {
      CHECK(row[x] == 255 || (row[x] == 0 && (run == 0 || run == thickness)), "U+%04X at %d", *letter, size);
      run = row[x] ? run + 1 : 0;
    }
  }
}

static void every_glyph_has_ink(const glyphs_Font *font, int size, bool snap) {
  static Bitmap bitmap;
  for (int glyph = 0; glyph < font->glyph_count; glyph++) {
    draw(font, (glyphs_Request){.glyph = glyph, .size = size, .snap = snap}, &bitmap);
    long ink = 0;
    for (int y = 0; y < bitmap.height; y++)
      for (int x = 0; x < bitmap.width; x++) ink += bitmap.gray[y][x];
    CHECK((ink == 0) == (glyph == glyphs_Font_find(font, ' ').value), "glyph %d at %d", glyph, size);
  }
}

int main(void) {
  glyphs_MutableBytes bytes = sample_font();
  glyphs_Font font = open_font(bytes);
  glyphs_Renderer_new(&renderer);

  regions_are_counted(&font);
  for (int glyph = 0; glyph < font.glyph_count; glyph++) {
    nothing_closes_or_merges(&font, glyph, INK);
    nothing_closes_or_merges(&font, glyph, PAPER);
  }
  for (int size = 6 * 64; size <= 96 * 64; size += 16) {
    every_glyph_has_ink(&font, size, false);
    every_glyph_has_ink(&font, size, true);
    if (size >= 12 * 64) stems_match(&font, size);
  }
  free(bytes.data);
}

// Times the costliest fonts that we know how to make within the format's limits, and ordinary text.
#include <math.h>
#include <time.h>

#include "check.h"
#include "sample_font.h"

// This is many times what a call takes on a desktop, so that only a blowup fails.
static const double max_seconds = 3;

enum { REACH = 8192, MAX_AREA = 8400 * 8400 };

static glyphs_Renderer renderer;
static uint8_t pixels[MAX_AREA];

static double seconds_since(clock_t start) { return (double)(clock() - start) / CLOCKS_PER_SEC; }

static void box(int left, int bottom, int right, int top) {
  move_to(left, bottom);
  line_to(right, bottom);
  line_to(right, top);
  line_to(left, top);
  line_to(left, bottom);
}

static void largest_box(void) { box(-REACH, -REACH, REACH, REACH); }

// Nearly all of the allowed outline runs up and down, across every band of the widest bitmap.
static void tall_zigzag(void) {
  move_to(-REACH, -REACH);
  for (int i = 1; i <= 29; i++) line_to(-REACH + i * 560, i % 2 ? REACH : -REACH);
  line_to(-REACH, -REACH);
}

// The most edges, each of which crosses most of the others.
static void tangle(void) {
  move_to(0, 0);
  for (int i = 1; i < 1016; i++) curve_to(i * 97 % 200, i * 53 % 250, i * 31 % 200, i % 2 * 250);
  line_to(0, 0);
  box(-REACH, 0, -REACH + 1, 1);
  box(REACH - 1, 0, REACH, 1);
}

// The most stems and many gaps, in many families and too close to snap, to draw out the search.
static void crowded_stems(void) {
  for (int i = 0; i < 255; i++) {
    int column = i % 15, row = i / 15, x = column * 300, y = row * 300;
    box(x + row % 10, y + column % 10, x + 20 * pow(1.19, column), y + 20 * pow(1.17, row));
  }
}

// Many twins above and below a letter of many curves, which all have to be weighed, fitted again
// and kept clear of it.
static void crowded_accents(void) {
  for (int i = 0; i < 30; i++) box(i * 260, 0, i * 260 + 60 + 5 * i, 1500);
  for (int i = 0; i < 60; i++) {
    int x = i / 2 * 250, y = i % 2 * 700 + i % 7;
    box(x, 1510 + y, x + 150, 2100 + y);
    box(x, -600 - y, x + 150, -10 - y);
  }
  move_to(-400, 0);
  for (int i = 1; i < 420; i++) line_to(-400 + i * 31 % 200, i % 2 * 250);
  line_to(-400, 0);
}

// Hundreds of narrow gaps in a letter and in the accents on both sides of it, which are tried in
// many places before the rows are given up.
static void crowded_rows(void) {
  box(-300, 0, -100, 1500);
  for (int i = 0; i < 240; i++) {
    int column = i % 8, row = i / 8, x = column * 260;
    int y = row * 106 + i * 7 % 13 - (row < 9 ? 1000 : row < 23 ? 954 : 890);
    box(x, y, x + (column ? 30 : 200), y + 20 + i * 29 % 61);
  }
}

static double time_draw(const glyphs_Font *font, int glyph, int size) {
  glyphs_Request request = {.glyph = glyph, .size = size, .snap = true};
  clock_t start = clock();
  glyphs_MetricsOrProblem drawn =
      glyphs_Renderer_draw(&renderer, font, &request, (glyphs_MutableBytes){pixels, MAX_AREA});
  CHECK(drawn.kind == glyphs_MetricsOrProblem_ok, "problem %d", drawn.failed);
  return seconds_since(start);
}

static glyphs_MutableBytes font_of(void (*design)(void), glyphs_Style style) {
  font_begin(style);
  glyph_begin('a', 0);
  design();
  return font_end();
}

// Returns the longer of two times. One is in a font whose lines have no rows. In the other they
// have just those that the glyph needs without snapping, so it often has to be brought in.
static double time_design(void (*design)(void), int size) {
  glyphs_MutableBytes bytes = font_of(design, (glyphs_Style){0});
  glyphs_Font font = open_font(bytes);
  double seconds = time_draw(&font, 0, size);
  glyphs_Metrics plain = glyphs_Renderer_measure(&renderer, &font, &(glyphs_Request){.size = size}).ok;
  free(bytes.data);

  double units = 2048.0 * 64 / size;
  glyphs_Style tight = {.ascent = plain.top * units, .descent = (plain.height - plain.top) * units};
  bytes = font_of(design, tight);
  font = open_font(bytes);
  seconds = fmax(seconds, time_draw(&font, 0, size));
  free(bytes.data);
  return seconds;
}

static void time_glyph(const char *name, void (*design)(void)) {
  double reading = 0, largest = time_design(design, glyphs_max_size);
  for (int size = glyphs_min_size; size <= 48 * 64; size += 64) reading = fmax(reading, time_design(design, size));
  printf("%s: %.1f ms up to 48 px, %.0f ms at 1,024 px\n", name, reading * 1e3, largest * 1e3);
  CHECK(reading < max_seconds / 10 && largest < max_seconds, "%s", name);
}

// The most glyphs, out of order, each of which contains the next twice, in one long loop.
static void time_largest_font(void) {
  enum { COUNT = 65535 };
  font_begin((glyphs_Style){0});
  for (int glyph = 0; glyph < COUNT; glyph++) {
    glyph_begin(COUNT - glyph, 0);
    for (int i = 0; i < 2; i++) component((glyph + 1) % COUNT, 0, 0, 4096, 4096);
  }
  glyphs_MutableBytes bytes = font_end();
  glyphs_Font font = open_font(bytes);

  clock_t start = clock();
  CHECK(glyphs_Font_find(&font, 1).value == COUNT - 1, "the last glyph wasn't found");
  for (int glyph = 0; glyph < COUNT; glyph++) {
    glyphs_Request request = {.glyph = glyph, .size = glyphs_max_size};
    glyphs_MetricsOrProblem measured = glyphs_Renderer_measure(&renderer, &font, &request);
    CHECK(measured.kind == glyphs_MetricsOrProblem_failed, "glyph %d", glyph);
  }
  printf("refusing 65,535 glyphs: %.0f ms\n", seconds_since(start) * 1e3);
  CHECK(seconds_since(start) < max_seconds, "the largest font");
  free(bytes.data);
}

static void time_sample_font(int pixels_per_em) {
  enum { ROUNDS = 50 };
  glyphs_MutableBytes bytes = sample_font();
  glyphs_Font font = open_font(bytes);
  int count = ROUNDS * font.glyph_count;
  double total = 0;
  for (int i = 0; i < count; i++) total += time_draw(&font, i % font.glyph_count, pixels_per_em * 64);
  printf("a sample glyph at %d px: %.0f us\n", pixels_per_em, total / count * 1e6);
  free(bytes.data);
}

int main(void) {
  glyphs_Renderer_new(&renderer);
  time_glyph("the largest box", largest_box);
  time_glyph("a tall zigzag", tall_zigzag);
  time_glyph("a tangle", tangle);
  time_glyph("crowded stems", crowded_stems);
  time_glyph("crowded accents", crowded_accents);
  time_glyph("crowded rows", crowded_rows);
  time_largest_font();
  time_sample_font(16);
  time_sample_font(48);
}

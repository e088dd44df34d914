// Times the costliest TrueType files that we know how to make.
#include <time.h>

#include "truetype_writer.h"

// This is several times what a conversion takes on a desktop, so that only a blowup fails.
static const double max_seconds = 30;

// Glyph 0 comes before these.
enum { GLYPHS = 65534, ON_CURVE = 0x01, REPEATED = 0x08, NO_STEP = 0x30 };

static glyphs_Renderer renderer;

static double seconds_since(clock_t start) { return (double)(clock() - start) / CLOCKS_PER_SEC; }

// Glyphs of 1,024 curves in 22 bytes each, which make nearly the largest font that there can be.
static void many_curves(Source *source) {
  for (int glyph = 0; glyph < GLYPHS; glyph++) {
    add_glyph(source, 1);
    put(&source->glyf, 1023, 2);
    put(&source->glyf, 0, 2);
    for (int i = 0; i < 4; i++) put(&source->glyf, (NO_STEP | REPEATED) << 8 | 255, 2);
  }
}

// The most points that are read before a glyph turns out to be too large.
static void many_lines(Source *source) {
  for (int glyph = 0; glyph < GLYPHS; glyph++) {
    add_glyph(source, 1);
    put(&source->glyf, 2047, 2);
    put(&source->glyf, 0, 2);
    for (int i = 0; i < 8; i++) put(&source->glyf, (NO_STEP | REPEATED | ON_CURVE) << 8 | 255, 2);
  }
}

// Has the remaining glyphs go round and round the bytes of those that have been written. One in each
// round runs backward.
static void share_outlines(Source *source) {
  size_t round = source->loca.size + 4;
  put(&source->loca, source->glyf.size, 4);
  while (source->loca.size < 4 * GLYPHS) put(&source->loca, source->loca.data[source->loca.size - round], 1);
}

// Glyphs of 2,048 points. The first few are packed so that no processor can guess how the next one
// is, and the rest are in up to eight runs.
static void erratic_points(Source *source, int erratic) {
  for (int glyph = 0; glyph < 500; glyph++) {
    add_glyph(source, 1);
    put(&source->glyf, 2047, 2);
    put(&source->glyf, 0, 2);
    int steps = 0;
    for (int i = 0; i < erratic; i++) {
      int flag = rand() & 0x37;
      put(&source->glyf, flag | (i % 2 ? 0 : ON_CURVE), 1);
      steps += (flag & 0x02 ? 1 : flag & 0x10 ? 0 : 2) + (flag & 0x04 ? 1 : flag & 0x20 ? 0 : 2);
    }
    for (int left = 2048 - erratic; left > 0; left -= 256)
      put(&source->glyf, (NO_STEP | REPEATED | ON_CURVE) << 8 | (left > 256 ? 255 : left - 1), 2);
    while (steps-- > 0) put(&source->glyf, 0, 1);
  }
  share_outlines(source);
}

// These use up the allowance for glyphs that share bytes.
static void all_erratic(Source *source) { erratic_points(source, 2048); }

// These are just too short to need it.
static void some_erratic(Source *source) { erratic_points(source, 66); }

// The most contours of one point, which are all ignored.
static void shared_dots(Source *source) {
  add_glyph(source, 32767);
  for (int i = 0; i < 32767; i++) put(&source->glyf, i, 2);
  put(&source->glyf, 0, 2);
  for (int i = 0; i < 32767; i++) put(&source->glyf, NO_STEP, 1);
  share_outlines(source);
}

// The most components, in one long loop.
static void many_components(Source *source) {
  for (int glyph = 0; glyph < GLYPHS; glyph++) {
    add_glyph(source, -1);
    for (int i = 0; i < 63; i++) add_component(source, (glyph + i * 1039) % GLYPHS, i, i, 9999, i == 62);
  }
}

static void three_boxes(Source *source) {
  for (int glyph = 0; glyph < 3; glyph++) add_box(source, 0, 0, 100, 100, false);
}

static void time_file(const char *name, void (*design)(Source *), double limit) {
  Source source = {0};
  design(&source);
  add_range(&source, 0x10000, 0xFFFFFFFF, 1);
  glyphs_MutableBytes file = truetype_end(&source, 1000);
  glyphs_Bytes bytes = {file.data, file.size};

  clock_t start = clock();
  glyphs_IntOrProblem size = glyphs_converted_size(bytes);
  double sizing = seconds_since(start);
  CHECK(size.kind == glyphs_IntOrProblem_ok, "problem %d", size.failed);

  glyphs_MutableBytes font = {malloc(size.ok), size.ok};
  CHECK(font.data, "out of memory");
  memset(font.data, 1, font.size);
  start = clock();
  CHECK(glyphs_Renderer_convert(&renderer, bytes, font).kind == glyphs_IntOrProblem_ok, "%s", name);
  double converting = seconds_since(start);

  printf("%s: %zu KB to %zu KB, %.2f s for the size and %.2f s to convert\n", name, file.size / 1000,
         font.size / 1000, sizing, converting);
  CHECK(open_font(font).glyph_count > 0 && sizing + converting < limit, "%s", name);
  free(file.data);
  free(font.data);
}

int main(void) {
  glyphs_Renderer_new(&renderer);
  time_file("an endless range", three_boxes, 1);
  time_file("many curves", many_curves, max_seconds);
  time_file("many lines", many_lines, max_seconds);
  time_file("some erratic points", some_erratic, max_seconds);
  time_file("all erratic points", all_erratic, 8);
  time_file("many components", many_components, max_seconds);
  time_file("shared dots", shared_dots, 2);
}

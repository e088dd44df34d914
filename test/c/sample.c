// Checks the sample font's glyphs at every size that a person might read.
#include "check.h"
#include "sample_font.h"

static glyphs_Renderer renderer;

enum { MAX_AREA = 200 * 200 };
typedef struct { glyphs_Metrics metrics; uint8_t pixels[MAX_AREA]; } Bitmap;

static void draw(const glyphs_Font *font, glyphs_Request request, Bitmap *bitmap) {
  glyphs_MetricsOrProblem drawn =
      glyphs_Renderer_draw(&renderer, font, &request, (glyphs_MutableBytes){bitmap->pixels, MAX_AREA});
  CHECK(drawn.kind == glyphs_MetricsOrProblem_ok, "glyph %d, problem %d", request.glyph, drawn.failed);
  bitmap->metrics = drawn.ok;
}

static void every_glyph_has_ink(const glyphs_Font *font, int size) {
  static Bitmap bitmap;
  for (int glyph = 0; glyph < font->glyph_count; glyph++) {
    draw(font, (glyphs_Request){.glyph = glyph, .size = size}, &bitmap);
    long ink = 0;
    for (int i = 0; i < bitmap.metrics.width * bitmap.metrics.height; i++) ink += bitmap.pixels[i];
    CHECK((ink == 0) == (glyph == glyphs_Font_find(font, ' ').value), "glyph %d at %d", glyph, size);
  }
}

int main(void) {
  glyphs_MutableBytes bytes = sample_font();
  glyphs_Font font = open_font(bytes);
  glyphs_Renderer_new(&renderer);
  for (int size = 6 * 64; size <= 96 * 64; size += 16) {
    every_glyph_has_ink(&font, size);
  }
  free(bytes.data);
}

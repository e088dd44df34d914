// Makes each call from C, and checks that what crosses the boundary is what the header says.
#include "check.h"

static glyphs_Renderer renderer;

int main(void) {
  font_begin((glyphs_Style){.ascent = 1900, .descent = 500, .line_gap = 100});
  glyph_begin('a', 1200);
  move_to(-64, -128);
  line_to(160, -128);
  line_to(160, 64);
  line_to(-64, 64);
  line_to(-64, -128);
  int loop = glyph_begin('b', 1200);
  component(loop, 0, 0, 4096, 4096);
  glyphs_MutableBytes bytes = font_end();

  glyphs_Font font = open_font(bytes);
  CHECK(glyphs_Font_find(&font, 'b').value == loop, "the wrong glyph was found");
  CHECK(!glyphs_Font_find(&font, 'c').is_some, "a missing glyph was found");
  CHECK(glyphs_line_metrics(&font, 16 * 64).ok.height == 20, "the wrong line height");

  glyphs_Renderer_new(&renderer);
  uint8_t pixels[6], expected[] = {64, 128, 32, 128, 255, 64};
  glyphs_Request request = {.glyph = 0, .size = 16 * 64};
  glyphs_MetricsOrProblem drawn =
      glyphs_Renderer_draw(&renderer, &font, &request, (glyphs_MutableBytes){pixels, 6});
  CHECK(drawn.kind == glyphs_MetricsOrProblem_ok, "problem %d", drawn.failed);
  CHECK(drawn.ok.width == 3 && drawn.ok.left == -1 && drawn.ok.advance == 9, "the wrong metrics");
  CHECK(memcmp(pixels, expected, 6) == 0, "the wrong pixels");

  request.glyph = loop;
  glyphs_MetricsOrProblem measured = glyphs_Renderer_measure(&renderer, &font, &request);
  CHECK(measured.kind == glyphs_MetricsOrProblem_failed, "a loop was accepted");
  CHECK(measured.failed == glyphs_Problem_contains_itself, "problem %d", measured.failed);
  free(bytes.data);
}

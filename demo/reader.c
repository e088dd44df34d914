// A pretend reader. It lays out pages in the sample font and in corrupted copies of it, and saves
// them in the current folder. Given a TrueType file, it sets one page in that instead.
#include <assert.h>
#include <stdio.h>
#include <stdlib.h>
#include <uchar.h>

#include "font_writer.h"
#include "sample_font.h"
#include "screen.h"

enum { MARGIN = 40 };

static const char32_t story[] =
    U"Chloë left the café at dusk, with a crêpe in one hand and a naïve map in the other. "
    U"Past the façade of the old mill, a quick brown fox jumped over Señor Brontë, "
    U"who was dozing by the Ångström Bridge. Élan, she thought. Déjà vu!";

static glyphs_Renderer renderer;
static uint8_t pixels[256 * 256];

// Each pixel of a glyph is shown as a square of `zoom` by `zoom`.
typedef struct { glyphs_Font font; int size; bool snap; int zoom; } Type;

// Draws a letter into `pixels`, or else the font's empty box, or else nothing.
static glyphs_Metrics draw_letter(const Type *type, char32_t letter) {
  glyphs_U16OrNone glyph = glyphs_Font_find(&type->font, letter);
  if (glyph.is_some) {
    glyphs_Request request = {.glyph = glyph.value, .size = type->size, .snap = type->snap};
    glyphs_MetricsOrProblem drawn = glyphs_Renderer_draw(&renderer, &type->font, &request,
                                                         (glyphs_MutableBytes){pixels, sizeof pixels});
    if (drawn.kind == glyphs_MetricsOrProblem_ok) return drawn.ok;
  }
  if (letter != REPLACEMENT) return draw_letter(type, REPLACEMENT);
  return (glyphs_Metrics){.advance = type->size / 128};
}

// Real firmware would keep each bitmap in a cache, and not draw it again here.
static int64_t word_width(const Type *type, const char32_t *word) {
  int64_t width = 0;
  for (; *word && *word != ' '; word++) width += draw_letter(type, *word).advance;
  return width * type->zoom;
}

// Shows a letter, and returns how far to move the pen.
static int64_t show_letter(const Type *type, char32_t letter, int64_t pen, int64_t baseline) {
  glyphs_Metrics metrics = draw_letter(type, letter);
  int zoom = type->zoom;
  int64_t left = pen + metrics.left * zoom, top = baseline - metrics.top * zoom;
  for (int64_t y = 0; y < metrics.height * zoom; y++)
    for (int64_t x = 0; x < metrics.width * zoom; x++)
      screen_add_ink(left + x, top + y, pixels[y / zoom * metrics.width + x / zoom]);
  return metrics.advance * zoom;
}

// Shows a paragraph that starts at `top`, and returns where the next one can.
static int64_t show_paragraph(Type type, const char32_t *text, int64_t top) {
  glyphs_LineMetricsOrProblem measured = glyphs_line_metrics(&type.font, type.size);
  if (measured.kind != glyphs_LineMetricsOrProblem_ok) return top;
  glyphs_LineMetrics line = measured.ok;

  int64_t pen = MARGIN, baseline = top + line.ascent * type.zoom;
  for (const char32_t *at = text; *at; at++) {
    if (at > text && at[-1] == ' ' && pen + word_width(&type, at) > SCREEN_WIDTH - MARGIN) {
      pen = MARGIN;
      baseline += line.height * type.zoom;
    }
    pen += show_letter(&type, *at, pen, baseline);
  }
  return baseline + line.descent * type.zoom + line.height / 2;
}

static void save(const char *name) {
  if (!screen_save(name)) {
    perror(name);
    exit(1);
  }
  screen_clear();
}

static int count_bad_glyphs(const glyphs_Font *font) {
  int count = 0;
  for (int glyph = 0; glyph < font->glyph_count; glyph++) {
    glyphs_Request request = {.glyph = glyph, .size = 16 * 64};
    count += glyphs_Renderer_measure(&renderer, font, &request).kind != glyphs_MetricsOrProblem_ok;
  }
  return count;
}

// Saves a page of the story at several sizes, and frees the font.
static void save_story(const char *name, glyphs_MutableBytes bytes) {
  glyphs_FontOrProblem opened = glyphs_Font_open((glyphs_Bytes){bytes.data, bytes.size});
  if (opened.kind == glyphs_FontOrProblem_ok) {
    static const int sizes[] = {10, 12, 14, 17, 21, 27, 36};
    int64_t top = show_paragraph((Type){opened.ok, 76 * 64, true, 1}, U"Chapitre Été", MARGIN - 10);
    for (size_t i = 0; i < sizeof sizes / sizeof *sizes; i++)
      top = show_paragraph((Type){opened.ok, sizes[i] * 64, true, 1}, story, top);
    save(name);
    printf("%s: %d of %d glyphs are bad\n", name, count_bad_glyphs(&opened.ok), opened.ok.glyph_count);
  } else {
    printf("%s: not saved, since the font was refused\n", name);
  }
  free(bytes.data);
}

// Saves small text, magnified, with each size first as it was designed and then snapped.
static void save_close_up(const char *name, glyphs_MutableBytes bytes) {
  glyphs_FontOrProblem opened = glyphs_Font_open((glyphs_Bytes){bytes.data, bytes.size});
  assert(opened.kind == glyphs_FontOrProblem_ok);
  static const int sizes[] = {7, 9, 11, 13, 16};
  int64_t top = MARGIN;
  for (size_t i = 0; i < sizeof sizes / sizeof *sizes; i++)
    for (int snap = 0; snap <= 1; snap++)
      top = show_paragraph((Type){opened.ok, sizes[i] * 64, snap, 5}, U"Élan même naïf", top);
  save(name);
  free(bytes.data);
}

// One byte is wrong in each of two letters.
static glyphs_MutableBytes damaged_font(void) {
  glyphs_MutableBytes font = sample_font();
  font_record(font, glyph_number('k')).data[20] ^= 0x10;
  font_record(font, glyph_number('u')).data[31] ^= 0x01;
  return font;
}

// Overwrites a u16 of a glyph's record, and gives it a checksum that passes.
static void forge(glyphs_MutableBytes font, char32_t letter, int at, int number) {
  glyphs_MutableBytes record = font_record(font, glyph_number(letter));
  store_number(record.data + at, number, 2);
  seal_record(record);
}

static glyphs_MutableBytes hostile_font(void) {
  enum { FIRST_POINT = 11, FIRST_COMPONENT = 12, FIRST_PIECE_COUNT = 15 };
  glyphs_MutableBytes font = sample_font();
  forge(font, U'é', FIRST_COMPONENT, glyph_number(U'é'));  // It contains itself.
  forge(font, U'ê', FIRST_COMPONENT, glyph_number(U'ë'));  // These contain each other.
  forge(font, U'ë', FIRST_COMPONENT, glyph_number(U'ê'));
  forge(font, 'x', FIRST_POINT, 32000);
  forge(font, 'z', FIRST_PIECE_COUNT, 65535);
  return font;
}

static glyphs_MutableBytes headless_font(void) {
  glyphs_MutableBytes font = sample_font();
  font.data[5] ^= 0x80;
  return font;
}

static glyphs_MutableBytes read_file(const char *name) {
  FILE *file = fopen(name, "rb");
  glyphs_MutableBytes bytes = {0};
  for (size_t capacity = 4096; file && !feof(file) && !ferror(file); capacity *= 2) {
    if (!(bytes.data = realloc(bytes.data, capacity))) break;
    bytes.size += fread(bytes.data + bytes.size, 1, capacity - bytes.size, file);
  }
  if (!bytes.data || ferror(file)) {
    perror(name);
    exit(1);
  }
  fclose(file);
  return bytes;
}

// Returns a TrueType file in the library's format, in memory that the caller frees.
static glyphs_MutableBytes converted_font(const char *name) {
  glyphs_MutableBytes file = read_file(name);
  glyphs_Bytes truetype = {file.data, file.size};
  glyphs_IntOrProblem size = glyphs_converted_size(truetype);
  if (size.kind != glyphs_IntOrProblem_ok) {
    fprintf(stderr, "%s: %s\n", name,
            size.failed == glyphs_Problem_not_a_font    ? "not a TrueType font"
            : size.failed == glyphs_Problem_unsupported ? "an unsupported kind of font"
            : size.failed == glyphs_Problem_too_complex ? "too many glyphs"
                                                        : "a damaged font");
    exit(1);
  }

  glyphs_MutableBytes font = {malloc(size.ok), size.ok};
  if (!font.data || glyphs_Renderer_convert(&renderer, truetype, font).kind != glyphs_IntOrProblem_ok) {
    fprintf(stderr, "%s: no room for the converted font\n", name);
    exit(1);
  }
  free(file.data);
  return font;
}

int main(int argc, char **argv) {
  if (argc > 2) {
    fputs("usage: reader [FONT.ttf]\n", stderr);
    return 2;
  }

  glyphs_Renderer_new(&renderer);
  if (argc == 2) {
    save_story("truetype.png", converted_font(argv[1]));
    return 0;
  }

  save_story("page.png", sample_font());
  save_close_up("close-up.png", sample_font());
  save_story("damaged.png", damaged_font());
  save_story("hostile.png", hostile_font());
  save_story("headless.png", headless_font());
}

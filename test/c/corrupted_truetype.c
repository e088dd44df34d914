// Corrupts a TrueType file, and checks that it's either refused without a trace or converted to just
// the size that was given. If only one glyph is corrupted, the others have to come out as before.
#include "truetype_writer.h"

// From a on, the letters are boxes, ovals and pairs of those in turn. The capitals share them.
enum { LETTERS = 26, ROUNDS = 20000, CANARY = 0xA5 };

static glyphs_Renderer renderer;
static uint8_t converted[1 << 20], pixels[1 << 16];
static size_t starts[LETTERS + 1];  // In the file.

static bool is_pair(int letter) { return letter % 3 == 2; }

static glyphs_MutableBytes made_up_file(void) {
  Source source = {0};
  for (int letter = 0; letter < LETTERS; letter++) {
    starts[letter] = source.glyf.size;
    if (is_pair(letter)) {
      add_glyph(&source, -1);
      add_component(&source, letter - 1, 0, 0, 16384, false);
      add_component(&source, letter, 50, 580, 6000, true);
    } else {
      add_box(&source, 60, -letter, 150 + 10 * letter, 500, letter % 3 == 1);
    }
  }
  size_t glyf_size = starts[LETTERS] = source.glyf.size;
  add_range(&source, 'A', 'Z', 1);
  add_range(&source, 'a', 'z', 1);
  glyphs_MutableBytes file = truetype_end(&source, 1000);
  for (int letter = 0; letter <= LETTERS; letter++) starts[letter] += file.size - glyf_size;
  return file;
}

// Returns false if the file is refused.
static bool convert(glyphs_Bytes file, glyphs_Font *font) {
  glyphs_IntOrProblem size = glyphs_converted_size(file);
  bool is_good = size.kind == glyphs_IntOrProblem_ok;
  size_t used = is_good ? size.ok : 0, room = used + 100;
  CHECK(room <= sizeof converted, "%zu bytes", used);

  memset(converted, CANARY, room);
  glyphs_IntOrProblem written = glyphs_Renderer_convert(&renderer, file, (glyphs_MutableBytes){converted, room});
  CHECK(written.kind == size.kind && (is_good ? written.ok == size.ok : written.failed == size.failed), "they differ");
  for (size_t at = used; at < room; at++) CHECK(converted[at] == CANARY, "byte %zu changed", at);
  if (is_good) *font = open_font((glyphs_MutableBytes){converted, used});
  return is_good;
}

// Returns a digest of a character's pixels and metrics, or 0 if it's missing or refused.
static uint32_t digest(const glyphs_Font *font, int character, bool snap) {
  glyphs_U16OrNone glyph = glyphs_Font_find(font, character);
  if (!glyph.is_some) return 0;
  glyphs_Request request = {.glyph = glyph.value, .size = 20 * 64, .snap = snap};
  glyphs_MetricsOrProblem drawn =
      glyphs_Renderer_draw(&renderer, font, &request, (glyphs_MutableBytes){pixels, sizeof pixels});
  if (drawn.kind != glyphs_MetricsOrProblem_ok) return 0;
  return (checksum(pixels, drawn.ok.width * drawn.ok.height) + checksum((uint8_t *)&drawn.ok, sizeof drawn.ok)) | 1;
}

static void corrupt(uint8_t *bytes, size_t size) {
  for (int count = 1 + rand() % 4; count > 0; count--)
    bytes[rand() % size] ^= rand() % 2 ? 1 << rand() % 8 : 1 + rand() % 255;
}

static void corrupt_anything(glyphs_MutableBytes original, uint8_t *copy) {
  int accepted = 0;
  for (int round = 0; round < ROUNDS; round++) {
    memcpy(copy, original.data, original.size);
    corrupt(copy, original.size);
    glyphs_Font font;
    if (!convert((glyphs_Bytes){copy, round % 8 ? original.size : rand() % original.size}, &font)) continue;
    digest(&font, 'a' + rand() % LETTERS, true);
    accepted++;
  }
  CHECK(accepted > ROUNDS / 2 && accepted < ROUNDS, "%d were accepted", accepted);
}

static void corrupt_one_glyph(glyphs_MutableBytes original, uint8_t *copy) {
  glyphs_Font font;
  uint32_t expected[LETTERS][2];
  CHECK(convert((glyphs_Bytes){original.data, original.size}, &font), "the original was refused");
  for (int i = 0; i < 2 * LETTERS; i++) expected[i / 2][i % 2] = digest(&font, 'a' + i / 2, i % 2);

  for (int round = 0; round < ROUNDS; round++) {
    int victim = rand() % LETTERS, other = rand() % LETTERS;
    memcpy(copy, original.data, original.size);
    corrupt(copy + starts[victim], starts[victim + 1] - starts[victim]);
    CHECK(convert((glyphs_Bytes){copy, original.size}, &font), "round %d", round);
    CHECK(digest(&font, 'a' + victim, true) == digest(&font, 'A' + victim, true), "round %d", round);
    if (other == victim || (is_pair(other) && other / 3 == victim / 3)) continue;

    // Snapping depends on the measures, which come from H, l, o, p, x and their components.
    bool snap = !strchr("hjklmnopvwx", 'a' + victim);
    uint32_t found = digest(&font, (round % 2 ? 'a' : 'A') + other, snap);
    CHECK(found != 0 && found == expected[other][snap], "round %d", round);
  }
}

// With an argument, this only prints the file, for the demo to read.
int main(int argc, char **argv) {
  (void)argv;
  glyphs_MutableBytes original = made_up_file();
  if (argc > 1) return fwrite(original.data, 1, original.size, stdout) != original.size;

  glyphs_Renderer_new(&renderer);
  uint8_t *copy = malloc(original.size);
  corrupt_anything(original, copy);
  corrupt_one_glyph(original, copy);
  free(copy);
  free(original.data);
}

// Corrupts one glyph of the sample font at a time, and checks that the others come out as before.
// Half of the time the checksum is forged, so that the corruption gets as far as it can.
#include "check.h"
#include "sample_font.h"

enum { ROUNDS = 20000, MAX_GLYPHS = 100, MAX_AREA = 1 << 20, CANARY = 0xA5 };

static glyphs_Renderer renderer;
static uint8_t pixels[MAX_AREA + 1];

static uint32_t below(uint32_t limit) {
  static uint64_t state = 1;
  state = state * 6364136223846793005u + 1442695040888963407u;
  return (uint32_t)(state >> 33) % limit;
}

// Draws a glyph in a buffer of just the size that was measured. Returns a digest of its pixels and
// metrics, or 0 if it's refused.
static uint32_t digest(const glyphs_Font *font, int glyph, int size) {
  glyphs_Request request = {.glyph = glyph, .size = size, .snap = true};
  glyphs_MetricsOrProblem measured = glyphs_Renderer_measure(&renderer, font, &request);
  bool is_good = measured.kind == glyphs_MetricsOrProblem_ok;
  size_t area = is_good ? measured.ok.width * measured.ok.height : 0;
  CHECK(area <= MAX_AREA, "%zu pixels at size %d", area, size);

  pixels[area] = CANARY;
  glyphs_MetricsOrProblem drawn =
      glyphs_Renderer_draw(&renderer, font, &request, (glyphs_MutableBytes){pixels, area});
  CHECK(drawn.kind == measured.kind && pixels[area] == CANARY, "glyph %d", glyph);
  if (!is_good) return 0;
  CHECK(memcmp(&drawn.ok, &measured.ok, sizeof drawn.ok) == 0, "glyph %d", glyph);
  return (checksum(pixels, area) + checksum((uint8_t *)&drawn.ok, sizeof drawn.ok)) | 1;
}

// In the sample font, a glyph has either contours or components.
static bool uses(glyphs_MutableBytes font, int glyph, int other) {
  if (glyph == other) return true;
  const uint8_t *record = font_record(font, glyph).data;
  for (int i = 0; record[10] == 0 && i < record[11]; i++)
    if (uses(font, record[12 + 14 * i] << 8 | record[13 + 14 * i], other)) return true;
  return false;
}

static void corrupt(glyphs_MutableBytes record, bool is_forged) {
  for (int count = is_forged ? 1 + below(4) : 1; count > 0; count--)
    record.data[below(record.size)] ^= below(2) ? 1u << below(8) : 1 + below(255);
  if (is_forged) seal_record(record);
}

// A header with a good checksum may still hold any numbers.
static void try_odd_styles(glyphs_Font font) {
  for (int round = 0; round < ROUNDS; round++) {
    font.style.upright_stem = below(1 << below(17));
    font.style.level_stem = below(1 << below(17));
    font.style.overshoot = below(1 << below(17));
    font.style.guides.data[below(4)] = (int)below(1 << below(17)) - 500;
    CHECK(digest(&font, below(font.glyph_count), 64 + below(60 * 64)) != 0, "round %d", round);
  }
}

int main(void) {
  glyphs_MutableBytes original = sample_font(), copy = sample_font();
  glyphs_Font font = open_font(copy);
  glyphs_Renderer_new(&renderer);

  uint32_t expected[MAX_GLYPHS];
  CHECK(font.glyph_count <= MAX_GLYPHS, "%d glyphs", font.glyph_count);
  for (int glyph = 0; glyph < font.glyph_count; glyph++) expected[glyph] = digest(&font, glyph, 14 * 64);
  try_odd_styles(font);

  int forgeries_drawn = 0;
  for (int round = 0; round < ROUNDS; round++) {
    int victim = below(font.glyph_count), other = below(font.glyph_count);
    bool is_forged = round % 2;
    memcpy(copy.data, original.data, copy.size);
    corrupt(font_record(copy, victim), is_forged);

    bool is_drawn = digest(&font, victim, 64 + below(60 * 64)) != 0;
    CHECK(is_forged || !is_drawn, "damage went unnoticed in round %d", round);
    forgeries_drawn += is_drawn;

    uint32_t found = digest(&font, other, 14 * 64);
    CHECK(uses(original, other, victim) || (found != 0 && found == expected[other]), "round %d", round);
  }
  CHECK(forgeries_drawn > ROUNDS / 20, "only %d forgeries got as far as drawing", forgeries_drawn);
  free(original.data);
  free(copy.data);
}

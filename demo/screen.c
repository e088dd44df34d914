#include "screen.h"

#include <stdio.h>
#include <string.h>

#include "font_writer.h"

static uint8_t screen[SCREEN_HEIGHT][SCREEN_WIDTH];

void screen_clear(void) { memset(screen, 0, sizeof screen); }

void screen_add_ink(int64_t x, int64_t y, int ink) {
  if (x < 0 || x >= SCREEN_WIDTH || y < 0 || y >= SCREEN_HEIGHT) return;
  int total = screen[y][x] + ink;
  screen[y][x] = total < 255 ? total : 255;
}

// PNG's 4-bit gray has 0 for black.
static int shade(int ink) { return 15 - (ink + 8) / 17; }

// A row is a filter byte and two pixels to a byte. Each is stored as an uncompressed zlib block.
enum { ROW_SIZE = 1 + SCREEN_WIDTH / 2, BLOCK_SIZE = 5 + ROW_SIZE };
enum { STREAM_SIZE = 2 + SCREEN_HEIGHT * BLOCK_SIZE + 4 };

static void fill_stream(uint8_t *stream) {
  uint32_t sum = 1, sum_of_sums = 0;
  store_number(stream, 0x7801, 2);
  for (int y = 0; y < SCREEN_HEIGHT; y++) {
    uint8_t *block = stream + 2 + y * BLOCK_SIZE, *row = block + 5;
    uint8_t header[] = {y == SCREEN_HEIGHT - 1, ROW_SIZE & 255, ROW_SIZE >> 8, ~ROW_SIZE & 255,
                        ~ROW_SIZE >> 8 & 255};
    memcpy(block, header, 5);
    row[0] = 0;
    for (int x = 0; x < SCREEN_WIDTH; x += 2)
      row[1 + x / 2] = shade(screen[y][x]) << 4 | shade(screen[y][x + 1]);
    for (int i = 0; i < ROW_SIZE; i++) {
      sum = (sum + row[i]) % 65521;
      sum_of_sums = (sum_of_sums + sum) % 65521;
    }
  }
  store_number(stream + STREAM_SIZE - 4, sum_of_sums << 16 | sum, 4);
}

static void write_chunk(FILE *file, const char *type, const uint8_t *data, size_t size) {
  static uint8_t chunk[12 + STREAM_SIZE];
  store_number(chunk, size, 4);
  memcpy(chunk + 4, type, 4);
  memcpy(chunk + 8, data, size);
  store_number(chunk + 8 + size, checksum(chunk + 4, 4 + size), 4);
  fwrite(chunk, 1, 12 + size, file);
}

bool screen_save(const char *path) {
  static uint8_t stream[STREAM_SIZE];
  uint8_t header[13] = {[8] = 4};
  store_number(header, SCREEN_WIDTH, 4);
  store_number(header + 4, SCREEN_HEIGHT, 4);
  fill_stream(stream);

  FILE *file = fopen(path, "wb");
  if (!file) return false;
  fputs("\x89PNG\r\n\x1a\n", file);
  write_chunk(file, "IHDR", header, sizeof header);
  write_chunk(file, "IDAT", stream, sizeof stream);
  write_chunk(file, "IEND", stream, 0);
  bool is_written = !ferror(file);
  return fclose(file) == 0 && is_written;
}

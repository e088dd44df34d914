// What the C tests share.
#include <stdio.h>
#include <stdlib.h>
#include <string.h>

#include "font_writer.h"

#define CHECK(condition, ...)                                    \
  do {                                                           \
    if (!(condition)) {                                          \
      fprintf(stderr, "%s:%d: %s: ", __FILE__, __LINE__, #condition); \
      fprintf(stderr, __VA_ARGS__);                              \
      fputc('\n', stderr);                                       \
      exit(1);                                                   \
    }                                                            \
  } while (0)

static inline glyphs_Font open_font(glyphs_MutableBytes bytes) {
  glyphs_FontOrProblem opened = glyphs_Font_open((glyphs_Bytes){bytes.data, bytes.size});
  CHECK(opened.kind == glyphs_FontOrProblem_ok, "problem %d", opened.failed);
  return opened.ok;
}

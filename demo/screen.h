// A simulated electronic paper screen, with 16 shades of gray.
#ifndef SCREEN_H
#define SCREEN_H

#include <stdbool.h>
#include <stdint.h>

enum { SCREEN_WIDTH = 758, SCREEN_HEIGHT = 1024 };

void screen_clear(void);

// Adds ink from 0 to 255 to a pixel, if it's on the screen. y runs down from the top.
void screen_add_ink(int64_t x, int64_t y, int ink);

// Saves the screen as a PNG. Returns false, with errno set, if it can't.
bool screen_save(const char *path);

#endif

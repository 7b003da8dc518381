// What both the tests and the timing programs use.
#pragma once
#include "scanline.h"

#define COUNT(array) (sizeof(array) / sizeof *(array))

typedef struct {
  const char *name;
  int pixel_size;
  int shift[3], max_level[3];  // These are for red, green and blue.
} Layout;

// Each format's layout, by its code. It's spelled out so that no test takes the library's word for it.
static const Layout layouts[] = {
  [scanline_Format_rgb565] = {"rgb565", 2, {11, 5, 0}, {31, 63, 31}},
  [scanline_Format_rgb888] = {"rgb888", 3, {16, 8, 0}, {255, 255, 255}},
  [scanline_Format_xrgb8888] = {"xrgb8888", 4, {16, 8, 0}, {255, 255, 255}},
};

enum { format_count = COUNT(layouts) };

static inline bool is_ok(scanline_NothingOrProblem result) { return result.kind == scanline_NothingOrProblem_ok; }

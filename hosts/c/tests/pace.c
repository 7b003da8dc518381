// Checks that a line isn't far slower in one format than in another, as it is when the compiler has
// to do some vector code a lane at a time. Times vary by machine, but their ratio hardly does.
#include "../support/timing.h"

#include <math.h>
#include <stdio.h>
#include <stdlib.h>

enum { max_ratio = 10, rounds = 200, lines_per_round = 10 };

// Between them, these reach each method of filling a line.
static const int32_t widths[] = {100, 1365, 1920, 3840};

static const scanline_Pattern patterns[] = {
  {.kind = scanline_Pattern_bars},
  {.kind = scanline_Pattern_grid, .grid = {2, 1}},
  {.kind = scanline_Pattern_grid, .grid = {64, 2}},
  {.kind = scanline_Pattern_horizontal_ramp, .horizontal_ramp = {{0, 0, 0}, {0, 0, 255}}},
  {.kind = scanline_Pattern_horizontal_ramp, .horizontal_ramp = {{230, 40, 150}, {20, 210, 90}}},
  {.kind = scanline_Pattern_vertical_ramp, .vertical_ramp = {{230, 40, 150}, {20, 210, 90}}},
};

// The formats take turns, and only each one's best round counts, so a busy machine changes little.
static void check_pace(int32_t width, const scanline_Pattern *pattern) {
  double best[format_count] = {INFINITY, INFINITY, INFINITY};
  for (int round = 0; round < rounds; round++) {
    for (scanline_Format format = 0; format < format_count; format++) {
      double time = time_calls((Call){width, format, .pattern = pattern}, lines_per_round);
      if (time < best[format]) best[format] = time;
    }
  }

  for (int a = 0; a < format_count; a++) {
    for (int b = 0; b < format_count; b++) {
      if (best[a] <= max_ratio * best[b]) continue;
      fprintf(stderr, "pace.c: pattern %d at width %d takes %.0f ns in %s, and %.0f in %s\n",
              pattern->kind, width, best[a], layouts[a].name, best[b], layouts[b].name);
      exit(1);
    }
  }
}

int main(void) {
  for (size_t p = 0; p < COUNT(patterns); p++) {
    for (size_t w = 0; w < COUNT(widths); w++) check_pace(widths[w], &patterns[p]);
  }

  return 0;
}

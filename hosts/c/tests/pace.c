// Checks that a line isn't far slower in one format than in another, as it is when the compiler has
// to do some vector code a lane at a time. Times vary by machine, but their ratio hardly does.
#include "scanline.h"

#include <math.h>
#include <stdio.h>
#include <stdlib.h>
#include <time.h>

#define COUNT(array) (sizeof(array) / sizeof *(array))

enum { max_ratio = 10, rounds = 200, lines_per_round = 10, max_width = 3840 };

// Between them, these reach each method of filling a line.
static const int32_t widths[] = {100, 1365, 1920, max_width};

static const scanline_Pattern patterns[] = {
  {.kind = scanline_Pattern_bars},
  {.kind = scanline_Pattern_grid, .grid = {2, 1}},
  {.kind = scanline_Pattern_grid, .grid = {64, 2}},
  {.kind = scanline_Pattern_horizontal_ramp, .horizontal_ramp = {{0, 0, 0}, {0, 0, 255}}},
  {.kind = scanline_Pattern_horizontal_ramp, .horizontal_ramp = {{230, 40, 150}, {20, 210, 90}}},
  {.kind = scanline_Pattern_vertical_ramp, .vertical_ramp = {{230, 40, 150}, {20, 210, 90}}},
};

static double now_ns(void) {
  struct timespec time;
  clock_gettime(CLOCK_MONOTONIC, &time);
  return (double)time.tv_sec * 1e9 + (double)time.tv_nsec;
}

static double time_line(int32_t width, scanline_Format format, const scanline_Pattern *pattern) {
  static _Alignas(64) uint8_t buffer[max_width * 4];
  scanline_MutableBytes line = {.data = buffer, .size = sizeof buffer};
  scanline_Resolution resolution = {.width = width, .height = 1080};

  double start = now_ns();
  for (int i = 0; i < lines_per_round; i++) {
    if (scanline_fill(line, 5, &resolution, format, pattern).kind != scanline_NothingOrProblem_ok) abort();
  }

  return (now_ns() - start) / lines_per_round;
}

// The formats take turns, and only each one's best round counts, so a busy machine changes little.
static void check_pace(int32_t width, const scanline_Pattern *pattern) {
  double best[] = {INFINITY, INFINITY, INFINITY};
  for (int round = 0; round < rounds; round++) {
    for (scanline_Format format = 0; format < 3; format++) {
      double time = time_line(width, format, pattern);
      if (time < best[format]) best[format] = time;
    }
  }

  for (int a = 0; a < 3; a++) {
    for (int b = 0; b < 3; b++) {
      if (best[a] <= max_ratio * best[b]) continue;
      fprintf(stderr, "pace.c: pattern %d at width %d takes %.0f ns in format %d, and %.0f in format %d\n",
              pattern->kind, width, best[a], a, best[b], b);
      exit(1);
    }
  }
}

int main(void) {
  for (size_t p = 0; p < COUNT(patterns); p++) {
    for (size_t w = 0; w < COUNT(widths); w++) check_pace(widths[w], &patterns[p]);
  }

  return 0;
}

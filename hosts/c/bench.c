// Prints how long one line takes to fill, for each pattern and format at some common widths.
#include "scanline.h"

#include <stdio.h>
#include <stdlib.h>
#include <time.h>

enum { rounds = 101, lines_per_round = 200, max_width = 7680 };

static double now_ns(void) {
  struct timespec time;
  clock_gettime(CLOCK_MONOTONIC, &time);
  return (double)time.tv_sec * 1e9 + (double)time.tv_nsec;
}

static int compare(const void *a, const void *b) {
  return (*(const double *)a > *(const double *)b) - (*(const double *)a < *(const double *)b);
}

// Returns the median round's time for a line.
static double time_line(int32_t width, scanline_Format format, const scanline_Pattern *pattern) {
  static _Alignas(64) uint8_t buffer[max_width * 4];
  scanline_MutableBytes line = {.data = buffer, .size = sizeof buffer};
  scanline_Resolution resolution = {.width = width, .height = 1080};
  double times[rounds];

  for (int round = 0; round < rounds; round++) {
    double start = now_ns();
    for (int i = 0; i < lines_per_round; i++) {
      // Row 5 crosses the grids' lines. A row that lies along one would be quicker.
      if (scanline_fill(line, 5, &resolution, format, pattern).kind != scanline_NothingOrProblem_ok) abort();
    }

    times[round] = (now_ns() - start) / lines_per_round;
  }

  qsort(times, rounds, sizeof *times, compare);
  return times[rounds / 2];
}

int main(void) {
  const scanline_Ramp ramp = {.start = {255, 0, 10}, .end = {0, 255, 250}};
  const int32_t widths[] = {1366, 1920, 3840, max_width};
  const struct { const char *name; scanline_Format format; } formats[] = {
    {"rgb565", scanline_Format_rgb565},
    {"rgb888", scanline_Format_rgb888},
    {"xrgb8888", scanline_Format_xrgb8888},
  };
  const struct { const char *name; scanline_Pattern pattern; } patterns[] = {
    {"bars", {.kind = scanline_Pattern_bars}},
    {"grid 2 1", {.kind = scanline_Pattern_grid, .grid = {.spacing = 2, .line_width = 1}}},
    {"grid 64 2", {.kind = scanline_Pattern_grid, .grid = {.spacing = 64, .line_width = 2}}},
    {"hramp", {.kind = scanline_Pattern_horizontal_ramp, .horizontal_ramp = ramp}},
    {"vramp", {.kind = scanline_Pattern_vertical_ramp, .vertical_ramp = ramp}},
  };

  printf("%-20s", "ns a line, at width");
  for (size_t w = 0; w < sizeof widths / sizeof *widths; w++) printf("%8d", widths[w]);
  putchar('\n');

  for (size_t p = 0; p < sizeof patterns / sizeof *patterns; p++) {
    for (size_t f = 0; f < sizeof formats / sizeof *formats; f++) {
      printf("%-11s%-9s", patterns[p].name, formats[f].name);
      for (size_t w = 0; w < sizeof widths / sizeof *widths; w++) {
        printf("%8.0f", time_line(widths[w], formats[f].format, &patterns[p].pattern));
      }

      putchar('\n');
    }
  }

  return 0;
}

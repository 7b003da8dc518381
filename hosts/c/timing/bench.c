// Prints how long one line takes to fill or to mark, in each format at some common widths.
#include "scanline.h"

#include <stdio.h>
#include <stdlib.h>
#include <time.h>

enum { rounds = 101, lines_per_round = 200, max_width = 7680 };

static double now_ns(void) {
  struct timespec time;
  clock_gettime(CLOCK_MONOTONIC, &time);
  return (double)time.tv_sec * 1e9 + (double)time.tv_nsec;
}

static int compare(const void *a, const void *b) {
  return (*(const double *)a > *(const double *)b) - (*(const double *)a < *(const double *)b);
}

static _Alignas(64) uint8_t buffer[max_width * 4];

// Returns the median round's time for a line.
static double time_line(int32_t width, scanline_Format format, const scanline_Pattern *pattern) {
  scanline_MutableBytes line = {.data = buffer, .size = sizeof buffer};
  scanline_Resolution resolution = {.width = width, .height = 1080};
  double times[rounds];

  for (int round = 0; round < rounds; round++) {
    double start = now_ns();
    for (int i = 0; i < lines_per_round; i++) {
      // Row 5 crosses the grids' lines. A row that lies along one would be quicker.
      if (scanline_fill(line, 5, &resolution, format, pattern).kind != scanline_NothingOrProblem_ok) abort();
    }

    times[round] = (now_ns() - start) / lines_per_round;
  }

  qsort(times, rounds, sizeof *times, compare);
  return times[rounds / 2];
}

// The same for marks. Each line has its own frame and row, so that the processor can't learn the
// stamp's cells, and the box is tall enough to cross them all. So an outline is timed on the rows
// where it has two sides.
static double time_marks(int32_t width, scanline_Format format, int32_t cell_width, int32_t box_width,
                         int32_t thickness) {
  scanline_MutableBytes line = {.data = buffer, .size = sizeof buffer};
  scanline_Resolution resolution = {.width = width, .height = 1080};
  scanline_MovingBox box = {.width = box_width, .height = 1070, .step_across = 7, .step_down = 4, .color = {255, 0, 10}};
  box.outline = (scanline_Outline){.thickness = thickness, .color = {250, 255, 0}};
  scanline_Marks marks = {
    .stamp = {.is_some = cell_width > 0, .value = {.cell_width = cell_width}},
    .box = {.is_some = box_width > 0, .value = box},
  };
  double times[rounds];
  uint64_t random = 1;

  for (int round = 0; round < rounds; round++) {
    double start = now_ns();
    for (int i = 0; i < lines_per_round; i++) {
      random = random * 6364136223846793005u + 1442695040888963407u;
      int32_t row = 10 + (int32_t)(random >> 54);
      int64_t frame = (int64_t)(random >> 16);
      if (scanline_mark(line, row, &resolution, format, frame, &marks).kind != scanline_NothingOrProblem_ok) abort();
    }

    times[round] = (now_ns() - start) / lines_per_round;
  }

  qsort(times, rounds, sizeof *times, compare);
  return times[rounds / 2];
}

int main(void) {
  const scanline_Ramp ramp = {.start = {255, 0, 10}, .end = {0, 255, 250}};
  const int32_t widths[] = {1366, 1920, 3840, max_width};
  const struct { const char *name; scanline_Format format; } formats[] = {
    {"rgb565", scanline_Format_rgb565},
    {"rgb888", scanline_Format_rgb888},
    {"xrgb8888", scanline_Format_xrgb8888},
  };
  const struct { const char *name; scanline_Pattern pattern; } patterns[] = {
    {"bars", {.kind = scanline_Pattern_bars}},
    {"grid 2 1", {.kind = scanline_Pattern_grid, .grid = {.spacing = 2, .line_width = 1}}},
    {"grid 64 2", {.kind = scanline_Pattern_grid, .grid = {.spacing = 64, .line_width = 2}}},
    {"hramp", {.kind = scanline_Pattern_horizontal_ramp, .horizontal_ramp = ramp}},
    {"vramp", {.kind = scanline_Pattern_vertical_ramp, .vertical_ramp = ramp}},
  };
  const struct { const char *name; int32_t cell_width, box_width, thickness; } marks[] = {
    {"stamp 1", 1, 0, 0}, {"stamp 4", 4, 0, 0}, {"stamp 8", 8, 0, 0}, {"stamp 21", 21, 0, 0}, {"stamp 40", 40, 0, 0},
    {"box 64", 0, 64, 0}, {"box 1024", 0, 1024, 0}, {"both 8 64", 8, 64, 0},
    {"outline 4", 0, 64, 4}, {"outline 64", 0, 64, 64},
  };

  printf("%-20s", "ns a line, at width");
  for (size_t w = 0; w < sizeof widths / sizeof *widths; w++) printf("%8d", widths[w]);
  putchar('\n');

  for (size_t p = 0; p < sizeof patterns / sizeof *patterns; p++) {
    for (size_t f = 0; f < sizeof formats / sizeof *formats; f++) {
      printf("%-11s%-9s", patterns[p].name, formats[f].name);
      for (size_t w = 0; w < sizeof widths / sizeof *widths; w++) {
        printf("%8.0f", time_line(widths[w], formats[f].format, &patterns[p].pattern));
      }

      putchar('\n');
    }
  }

  for (size_t m = 0; m < sizeof marks / sizeof *marks; m++) {
    for (size_t f = 0; f < sizeof formats / sizeof *formats; f++) {
      printf("%-11s%-9s", marks[m].name, formats[f].name);
      for (size_t w = 0; w < sizeof widths / sizeof *widths; w++) {
        printf("%8.0f", time_marks(widths[w], formats[f].format, marks[m].cell_width, marks[m].box_width,
                                   marks[m].thickness));
      }

      putchar('\n');
    }
  }

  return 0;
}

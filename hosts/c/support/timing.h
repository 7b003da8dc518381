// What the programs that time the library share.
#pragma once
#include "common.h"

#include <stdlib.h>
#include <time.h>

enum { max_timed_width = 7680 };

static inline int64_t now_ns(void) {
  struct timespec time;
  clock_gettime(CLOCK_MONOTONIC, &time);
  return (int64_t)time.tv_sec * 1000000000 + time.tv_nsec;
}

static inline int compare_times(const void *a, const void *b) {
  return (*(const double *)a > *(const double *)b) - (*(const double *)a < *(const double *)b);
}

// This sorts the times.
static inline double median(double *times, size_t count) {
  qsort(times, count, sizeof *times, compare_times);
  return times[count / 2];
}

// A call to time. It fills a line if there's a pattern, and otherwise marks one.
typedef struct {
  int32_t width;
  scanline_Format format;
  const scanline_Pattern *pattern;
  const scanline_Marks *marks;
} Call;

// Makes a call `count` times in a frame of 1080 rows, and returns its average time in nanoseconds.
static inline double time_calls(Call call, int count) {
  static _Alignas(64) uint8_t buffer[max_timed_width * 4];
  static uint64_t random = 1;
  scanline_MutableBytes line = {.data = buffer, .size = sizeof buffer};
  scanline_Resolution resolution = {.width = call.width, .height = 1080};

  int64_t start = now_ns();
  for (int i = 0; i < count; i++) {
    if (call.pattern != NULL) {
      // Row 5 crosses the grids' lines. A row that lies along one would be quicker.
      if (!is_ok(scanline_fill(line, 5, &resolution, call.format, call.pattern))) abort();
    } else {
      // Each line has its own frame, and a row from 10 to 1033, so that the processor can't learn the
      // stamp's cells.
      random = random * 6364136223846793005u + 1442695040888963407u;
      int32_t row = 10 + (int32_t)(random >> 54);
      int64_t frame = (int64_t)(random >> 16);
      if (!is_ok(scanline_mark(line, row, &resolution, call.format, frame, call.marks))) abort();
    }
  }

  return (double)(now_ns() - start) / count;
}

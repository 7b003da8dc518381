// Checks how much stack a call takes, for each pattern, mark and format at widths that reach each method.
// Each call runs on a painted stack, and the lowest byte that changed shows how deep it went. Link
// it as README.md shows, since the first calls count too.
#include "../support/common.h"

#include <stdio.h>
#include <stdlib.h>
#include <ucontext.h>

enum { limit = 2048, limit_with_try = 2560, max_width = 16386 };

static const int32_t widths[] = {3840, 1, 100, 1365, 1366, 7680, max_width};

static const scanline_Pattern patterns[] = {
  {.kind = scanline_Pattern_bars},
  {.kind = scanline_Pattern_grid, .grid = {2, 1}},
  {.kind = scanline_Pattern_grid, .grid = {3000, 2}},
  {.kind = scanline_Pattern_horizontal_ramp, .horizontal_ramp = {{0, 0, 0}, {0, 0, 255}}},
  {.kind = scanline_Pattern_horizontal_ramp, .horizontal_ramp = {{230, 40, 150}, {20, 210, 90}}},
  {.kind = scanline_Pattern_vertical_ramp, .vertical_ramp = {{0, 0, 0}, {255, 255, 255}}},
  {.kind = scanline_Pattern_vertical_ramp, .vertical_ramp = {{230, 40, 150}, {20, 210, 90}}},
};

#define STAMP(cell_width) .stamp = {true, {cell_width}}
#define BOX(width, ...) .box = {true, {width, 100, 3, 2, {__VA_ARGS__}}}
#define OUTLINED_BOX(row, thickness, ...) .box = {true, {100, 1, 3000, row - 1, {255, 0, 0}, {thickness, {__VA_ARGS__}}}}

// These all fit at the greatest width, and cross the row that's marked.
static const scanline_Marks all_marks[] = {
  {STAMP(1), BOX(1, 230, 40, 150)},
  {STAMP(15), BOX(100, 230, 40, 150)},
  {STAMP(40), BOX(2000, 255, 255, 255)},
  {STAMP(481)},
  {BOX(2000, 230, 40, 150)},
  {BOX(16000, 230, 40, 150)},
  {STAMP(1), OUTLINED_BOX(5, 1, 230, 40, 150)},
  {STAMP(15), OUTLINED_BOX(6, 100, 230, 40, 150)},
  {OUTLINED_BOX(5, 2000, 255, 255, 255)},
  {OUTLINED_BOX(5, INT32_MAX, 230, 40, 150)},
  {OUTLINED_BOX(6, INT32_MAX, 230, 40, 150)},
};

// The call to measure. It fills the line if there's a pattern, and otherwise marks it.
static scanline_Resolution resolution;
static scanline_Format format;
static const scanline_Pattern *pattern;
static const scanline_Marks *marks;

static void call(void) {
  static uint8_t buffer[max_width * 4];
  scanline_MutableBytes line = {.data = buffer, .size = sizeof buffer};
  scanline_NothingOrProblem result = pattern != NULL ? scanline_fill(line, 5, &resolution, format, pattern)
                                                     : scanline_mark(line, 5, &resolution, format, 1, marks);
  if (!is_ok(result)) abort();
}

static void call_with_try(void) {
  if (scanline_TRY(NULL, call()) != scanline_RETURNED) abort();
}

static void no_call(void) {}

// Returns how many bytes were used of a stack whose top is `offset` bytes below a cache line's start.
static size_t depth(void (*function)(void), size_t offset) {
  static _Alignas(64) uint8_t stack[1 << 17];
  size_t size = sizeof stack - offset;

  // Calling memset here would look it up before the library does.
  for (size_t i = 0; i < size; i++) ((volatile uint8_t *)stack)[i] = 0xa5;

  ucontext_t caller, callee;
  if (getcontext(&callee) != 0) abort();
  callee.uc_stack = (stack_t){.ss_sp = stack, .ss_size = size};
  callee.uc_link = &caller;
  makecontext(&callee, function, 0);
  if (swapcontext(&caller, &callee) != 0) abort();

  size_t untouched = 0;
  while (untouched < size && stack[untouched] == 0xa5) untouched++;
  return size - untouched;
}

static void raise_peak(size_t *peak, void (*function)(void)) {
  for (format = 0; format < format_count; format++) {
    // Vector code aligns its frame, so what it takes depends on where it starts.
    for (size_t offset = 0; offset < 64; offset += 16) {
      size_t used = depth(function, offset) - depth(no_call, offset);
      if (used > *peak) *peak = used;
    }
  }
}

static size_t peak_of(void (*function)(void)) {
  size_t peak = 0;
  for (size_t w = 0; w < COUNT(widths); w++) {
    for (size_t p = 0; p < COUNT(patterns); p++) {
      resolution = (scanline_Resolution){.width = widths[w], .height = widths[w] + 10};
      pattern = &patterns[p];
      raise_peak(&peak, function);
    }
  }

  resolution = (scanline_Resolution){.width = max_width, .height = 1080};
  pattern = NULL;
  for (size_t m = 0; m < COUNT(all_marks); m++) {
    marks = &all_marks[m];
    raise_peak(&peak, function);
  }

  return peak;
}

int main(void) {
  size_t peak = peak_of(call), peak_with_try = peak_of(call_with_try);
  printf("a call took up to %zu bytes of stack, or %zu inside scanline_TRY\n", peak, peak_with_try);
  return peak < limit && peak_with_try < limit_with_try ? 0 : 1;
}

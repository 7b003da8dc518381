// Prints how long one line takes to fill or to mark, in each format at some common widths.
#include "../support/timing.h"

#include <stdio.h>

enum { rounds = 101, lines_per_round = 200 };

// A horizontal ramp takes a slower method at an odd width.
static const int32_t widths[] = {1366, 1920, 1921, 3839, 3840, max_timed_width};

#define RAMP {.start = {255, 0, 10}, .end = {0, 255, 250}}

static const struct { const char *name; scanline_Pattern pattern; } patterns[] = {
  {"bars", {.kind = scanline_Pattern_bars}},
  {"grid 2 1", {.kind = scanline_Pattern_grid, .grid = {.spacing = 2, .line_width = 1}}},
  {"grid 64 2", {.kind = scanline_Pattern_grid, .grid = {.spacing = 64, .line_width = 2}}},
  {"hramp", {.kind = scanline_Pattern_horizontal_ramp, .horizontal_ramp = RAMP}},
  {"vramp", {.kind = scanline_Pattern_vertical_ramp, .vertical_ramp = RAMP}},
};

#define STAMP(cell_width) .stamp = {true, {cell_width}}

// The box is tall enough to cross every row that's timed, so an outline has two sides on each.
#define BOX(width, thickness) .box = {true, {width, 1070, 7, 4, {255, 0, 10}, {thickness, {250, 255, 0}}}}

static const struct { const char *name; scanline_Marks marks; } all_marks[] = {
  {"stamp 1", {STAMP(1)}},
  {"stamp 4", {STAMP(4)}},
  {"stamp 8", {STAMP(8)}},
  {"stamp 21", {STAMP(21)}},
  {"stamp 40", {STAMP(40)}},
  {"box 64", {BOX(64, 0)}},
  {"box 1024", {BOX(1024, 0)}},
  {"both 8 64", {STAMP(8), BOX(64, 0)}},
  {"outline 4", {BOX(64, 4)}},
  {"outline 64", {BOX(64, 64)}},
};

// Prints the median round's time for a line, in each format at each width.
static void print_times(const char *name, const scanline_Pattern *pattern, const scanline_Marks *marks) {
  for (scanline_Format format = 0; format < format_count; format++) {
    printf("%-11s%-9s", name, layouts[format].name);
    for (size_t w = 0; w < COUNT(widths); w++) {
      Call call = {widths[w], format, pattern, marks};
      double times[rounds];
      for (int round = 0; round < rounds; round++) times[round] = time_calls(call, lines_per_round);
      printf("%8.0f", median(times, rounds));
    }

    putchar('\n');
  }
}

int main(void) {
  printf("%-20s", "ns a line, at width");
  for (size_t w = 0; w < COUNT(widths); w++) printf("%8d", widths[w]);
  putchar('\n');

  for (size_t p = 0; p < COUNT(patterns); p++) print_times(patterns[p].name, &patterns[p].pattern, NULL);
  for (size_t m = 0; m < COUNT(all_marks); m++) print_times(all_marks[m].name, NULL, &all_marks[m].marks);
  return 0;
}

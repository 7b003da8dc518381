// Checks random calls of scanline_mark against a plain model, on lines of random bytes. Each buffer
// ends where readable memory does, so touching one byte too many is a crash.
#include "../support/testing.h"

#include <stdio.h>
#include <stdlib.h>
#include <string.h>

enum { calls = 50000, max_size = 1 << 16, accepted = -1 };

// What's being checked.
static int call;
static scanline_Resolution resolution;
static scanline_Format format;
static scanline_Marks marks;
static int32_t row;
static int64_t frame;

static void print_case(void) { fprintf(stderr, "in call %d\n", call); }

static uint64_t random_bits(void) {
  static uint64_t state = 1;
  state ^= state << 13;
  state ^= state >> 7;
  return state ^= state << 17;
}

// Returns a number from `min` to `max`, often one of those two, and now and then one outside them.
static int32_t around(int32_t min, int32_t max) {
  const int32_t outside[] = {min - 1, max + 1, INT32_MIN, INT32_MAX};
  uint64_t choice = random_bits() % 200;
  if (choice < 4) return outside[choice];
  if (choice < 20 || max < min) return min;
  if (choice < 40) return max;
  return min + (int32_t)(random_bits() % (uint64_t)(max - min + 1));
}

static void choose_call(void) {
  int32_t width = 1 + random_bits() % (call % 2 ? 200 : 16000);
  int32_t height = 1 + random_bits() % (call % 3 ? 30 : 200000);
  resolution = (scanline_Resolution){.width = call % 97 ? width : 0, .height = call % 89 ? height : 0};
  format = random_bits() % format_count;
  row = around(0, height - 1);
  frame = call % 83 ? (int64_t)(random_bits() >> (1 + random_bits() % 63)) : -1 - call % 2 * INT64_MAX;

  marks.stamp.is_some = random_bits() % 2;
  int32_t cell_width = marks.stamp.value.cell_width = around(1, (width - 2) / 34);
  int32_t columns = width - 2 - (marks.stamp.is_some && 0 < cell_width && cell_width < width ? 34 * cell_width : 0);

  scanline_MovingBox *box = &marks.box.value;
  marks.box.is_some = random_bits() % 4;
  box->width = around(1, columns);
  box->height = around(1, height - 2);
  box->step_across = around(0, box->width < 1 || box->width > columns ? 0 : columns - box->width);
  box->step_down = around(0, box->height < 1 || box->height > height ? 0 : height - 2 - box->height);
  uint64_t rgb = random_bits();
  box->color = (scanline_Color){.red = rgb >> 16, .green = rgb >> 8, .blue = rgb};
  box->outline.thickness = random_bits() % 3 ? around(0, random_bits() % 2 ? 8 : width) : 0;
  box->outline.color = (scanline_Color){.red = rgb >> 40, .green = rgb >> 32, .blue = rgb >> 24};
}

// The model

static size_t line_size(void) { return (size_t)resolution.width * layouts[format].pixel_size; }

static int64_t stamp_width(void) { return marks.stamp.is_some ? 34 * (int64_t)marks.stamp.value.cell_width : 0; }

static int expected_answer(size_t size) {
  scanline_MovingBox box = marks.box.value;
  if (resolution.width < 1 || resolution.height < 1) return scanline_Problem_bad_resolution;
  if (row < 0 || row >= resolution.height) return scanline_Problem_bad_row;
  if (frame < 0) return scanline_Problem_bad_frame;
  if (marks.stamp.is_some && (stamp_width() < 34 || stamp_width() >= resolution.width - 1 || resolution.height < 3)) {
    return scanline_Problem_bad_stamp;
  }

  if (marks.box.is_some && (box.width < 1 || box.height < 1 || box.step_across < 0 || box.step_down < 0
                            || box.outline.thickness < 0
                            || (int64_t)box.width + box.step_across > resolution.width - 2 - stamp_width()
                            || (int64_t)box.height + box.step_down > resolution.height - 2)) {
    return scanline_Problem_bad_box;
  }

  return size < line_size() ? scanline_Problem_short_buffer : accepted;
}

// Takes the box through the frames in one direction. Once it's back at its start, it repeats itself.
static int64_t walk(int64_t first, int64_t last, int64_t size, int64_t step) {
  int64_t at = first, frames = frame;
  for (int64_t done = 0; done < frames;) {
    if (at + step < first || at + step + size - 1 > last) step = -step;
    at += step;
    done++;
    if (at == first) frames = done + frame % done;
  }

  return at;
}

static void put(uint8_t *line, int64_t x, scanline_Color color) {
  uint32_t pixel = format != scanline_Format_rgb565
    ? (uint32_t)(color.red << 16 | color.green << 8 | color.blue)
    : (uint32_t)(color.red / 255.0 * 31 + 0.5) << 11 | (uint32_t)(color.green / 255.0 * 63 + 0.5) << 5
      | (uint32_t)(color.blue / 255.0 * 31 + 0.5);
  int pixel_size = layouts[format].pixel_size;
  for (int i = 0; i < pixel_size; i++) line[x * pixel_size + i] = pixel >> 8 * i;
}

static void plain_stamp(uint8_t *line) {
  uint8_t cells[34] = {255, 0};
  uint16_t n = (uint16_t)frame, gray = n ^ n >> 1;
  for (int i = 0; i < 16; i++) {
    cells[2 + i] = gray & 0x8000 >> i ? 255 : 0;
    cells[18 + i] = row & 0x8000 >> i ? 255 : 0;
  }

  for (int64_t x = 0; x < stamp_width(); x++) {
    uint8_t level = cells[x / marks.stamp.value.cell_width];
    put(line, 1 + x, (scanline_Color){level, level, level});
  }
}

static void plain_box(uint8_t *line) {
  scanline_MovingBox box = marks.box.value;
  int64_t left = walk(1 + stamp_width(), resolution.width - 2, box.width, box.step_across);
  int64_t top = walk(1, resolution.height - 2, box.height, box.step_down);
  int64_t right = left + box.width, bottom = top + box.height, thickness = box.outline.thickness;
  if (row < top - thickness || row >= bottom + thickness) return;

  for (int64_t x = 1; x < resolution.width - 1; x++) {
    bool is_in_box = left <= x && x < right && top <= row && row < bottom;
    if (left - thickness <= x && x < right + thickness) put(line, x, is_in_box ? box.color : box.outline.color);
  }
}

// The stamp comes last, so that it shows through an outline.
static void plain_mark(uint8_t *line) {
  if (row == 0 || row == resolution.height - 1) return;
  if (marks.box.is_some) plain_box(line);
  plain_stamp(line);
}

// The checks

static void check_random_calls(void) {
  static uint8_t picture[max_size], expected[max_size];
  for (size_t i = 0; i < max_size; i++) picture[i] = random_bits();

  uint8_t *memory_end = guarded_end(max_size);
  int refusals[scanline_Problem_bad_box + 1] = {0}, changed = 0;
  for (call = 0; call < calls; call++) {
    choose_call();
    size_t size = line_size();
    if (call % 5 == 0) size += random_bits() % 70;
    if (call % 41 == 0 && size > 0) size--;

    scanline_MutableBytes line = {.data = memcpy(memory_end - size, picture, size), .size = size};
    scanline_NothingOrProblem result = scanline_mark(line, row, &resolution, format, frame, &marks);
    int answer = is_ok(result) ? accepted : result.failed;
    CHECK(answer == expected_answer(size));

    memcpy(expected, picture, size);
    if (answer == accepted) plain_mark(expected);
    CHECK(memcmp(line.data, expected, size) == 0);

    if (answer != accepted) refusals[answer]++;
    if (memcmp(line.data, picture, size) != 0) changed++;
  }

  // The calls have to reach every answer.
  CHECK(changed > calls / 3);
  for (int problem = 0; problem <= scanline_Problem_bad_box; problem++) {
    CHECK((refusals[problem] > 100) == (problem != scanline_Problem_bad_grid));
  }
}

// A format that isn't in the header, or a buffer that overlaps an argument, stops a call before any write.
static void check_stops(void) {
  struct {
    scanline_Resolution resolution;
    uint8_t line[72];
    scanline_Marks marks;
  } arguments = {.resolution = {36, 8}, .marks.stamp = {.is_some = true, .value = {1}}}, original;
  memcpy(&original, &arguments, sizeof arguments);

  const struct { size_t start; scanline_Format format; } cases[] = {
    {sizeof arguments.resolution - 1, scanline_Format_rgb565},
    {sizeof arguments.resolution + 1, scanline_Format_rgb565},
    {sizeof arguments.resolution, 99},
  };

  for (call = 0; call < 3; call++) {
    scanline_MutableBytes line = {.data = (uint8_t *)&arguments + cases[call].start, .size = 72};
    CHECK(scanline_TRY(NULL, scanline_mark(line, 1, &arguments.resolution, cases[call].format, 0, &arguments.marks))
          == scanline_PANICKED);
    CHECK(memcmp(&arguments, &original, sizeof arguments) == 0);
  }
}

int main(void) {
  check_random_calls();
  check_stops();
  return 0;
}

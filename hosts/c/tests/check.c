// Checks whole frames at awkward resolutions. Each line ends where readable memory does, so
// touching one byte too many is a crash.
#include "../support/testing.h"

#include <signal.h>
#include <stdio.h>
#include <stdlib.h>
#include <string.h>
#include <sys/mman.h>
#include <sys/resource.h>
#include <sys/wait.h>
#include <unistd.h>

enum { max_line_size = 1 << 18 };

static const scanline_Resolution resolutions[] = {
  {1, 1}, {2, 2}, {1, 257}, {7, 3}, {9, 17}, {15, 16}, {17, 33}, {255, 2}, {257, 255},
  {853, 481}, {1366, 767}, {1921, 31}, {4097, 5}, {65535, 3},
  // Each format's narrowest ramp that even_width.stet takes, the widest, and their neighbors.
  {126, 2}, {128, 2}, {170, 2}, {172, 2}, {254, 2}, {256, 2}, {16384, 2}, {16386, 2}, {2, 16384},
};

static const scanline_Color black = {0, 0, 0}, white = {255, 255, 255};

// What's being checked.
static scanline_Format format;
static Layout layout;
static scanline_Resolution resolution;
static uint8_t *memory_end;

static void print_case(void) {
  fprintf(stderr, "at %dx%d in %s\n", resolution.width, resolution.height, layouts[format].name);
}

static scanline_MutableBytes dirty_buffer(size_t size) {
  return (scanline_MutableBytes){.data = memset(memory_end - size, 0xa5, size), .size = size};
}

// Returns the frame's pixels, row after row. The caller frees them.
static uint32_t *frame_of(scanline_Pattern pattern) {
  uint32_t *frame = calloc((size_t)resolution.width * resolution.height, sizeof *frame);
  CHECK(frame != NULL);

  for (int row = 0; row < resolution.height; row++) {
    scanline_MutableBytes line = dirty_buffer((size_t)resolution.width * layout.pixel_size);
    scanline_NothingOrProblem result = scanline_fill(line, row, &resolution, format, &pattern);
    CHECK(is_ok(result));

    for (size_t i = 0; i < line.size; i++) {
      frame[row * resolution.width + i / layout.pixel_size] |= (uint32_t)line.data[i] << i % layout.pixel_size * 8;
    }
  }

  return frame;
}

static uint32_t encode(scanline_Color color) {
  int channels[] = {color.red, color.green, color.blue};
  uint32_t pixel = 0;
  for (int i = 0; i < 3; i++) {
    pixel |= (uint32_t)(channels[i] / 255.0 * layout.max_level[i] + 0.5) << layout.shift[i];
  }

  return pixel;
}

static void check_bars(void) {
  const scanline_Color colors[] = {
    white, {255, 255, 0}, {0, 255, 255}, {0, 255, 0}, {255, 0, 255}, {255, 0, 0}, {0, 0, 255}, black,
  };
  uint32_t *frame = frame_of((scanline_Pattern){.kind = scanline_Pattern_bars});
  int width = resolution.width, x = 0;

  for (int bar = 0; bar < 8; bar++) {
    int start = x;
    while (x < width && frame[x] == encode(colors[bar])) x++;
    CHECK(x - start == width / 8 || x - start == width / 8 + 1);
  }

  CHECK(x == width);
  for (int i = 0; i < width * resolution.height; i++) CHECK(frame[i] == frame[i % width]);
  free(frame);
}

static void check_grid(int spacing, int line_width) {
  scanline_Grid grid = {.spacing = spacing, .line_width = line_width};
  uint32_t *frame = frame_of((scanline_Pattern){.kind = scanline_Pattern_grid, .grid = grid});
  int width = resolution.width, height = resolution.height;

  for (int y = 0; y < height; y++) {
    for (int x = 0; x < width; x++) {
      bool is_edge = x < line_width || y < line_width || width - x <= line_width || height - y <= line_width;
      bool is_line = is_edge || x % spacing < line_width || y % spacing < line_width;
      CHECK(frame[y * width + x] == encode(is_line ? white : black));
    }
  }

  free(frame);
}

// Checks a ramp whose pixels are `stride` apart.
static void check_ramp(const uint32_t *pixels, int count, int stride, scanline_Ramp ramp) {
  uint32_t first = pixels[0], last = pixels[(count - 1) * stride];
  CHECK(first == encode(ramp.start));
  CHECK(count == 1 || last == encode(ramp.end));

  for (int i = 0; i < 3; i++) {
    uint32_t mask = (uint32_t)layout.max_level[i] << layout.shift[i];
    for (int at = 1; at < count; at++) {
      uint32_t before = pixels[(at - 1) * stride] & mask, after = pixels[at * stride] & mask;
      CHECK((first & mask) <= (last & mask) ? before <= after : before >= after);
    }
  }
}

static void check_ramps(scanline_Color start, scanline_Color end) {
  scanline_Ramp ramp = {.start = start, .end = end};
  int width = resolution.width, height = resolution.height;

  uint32_t *frame =
    frame_of((scanline_Pattern){.kind = scanline_Pattern_horizontal_ramp, .horizontal_ramp = ramp});
  for (int y = 0; y < height; y++) check_ramp(frame + y * width, width, 1, ramp);
  free(frame);

  frame = frame_of((scanline_Pattern){.kind = scanline_Pattern_vertical_ramp, .vertical_ramp = ramp});
  for (int x = 0; x < width; x++) check_ramp(frame + x, height, width, ramp);
  free(frame);
}

static void check_refusals(void) {
  scanline_Pattern bars = {.kind = scanline_Pattern_bars}, unknown = {.kind = 99};
  size_t size = (size_t)resolution.width * layout.pixel_size;
  scanline_MutableBytes line = dirty_buffer(size), short_line = dirty_buffer(size - 1);

  scanline_NothingOrProblem result = scanline_fill(short_line, 0, &resolution, format, &bars);
  CHECK(result.kind == scanline_NothingOrProblem_failed && result.failed == scanline_Problem_short_buffer);
  result = scanline_fill((scanline_MutableBytes){NULL, 0}, 0, &resolution, format, &bars);
  CHECK(result.kind == scanline_NothingOrProblem_failed && result.failed == scanline_Problem_short_buffer);
  result = scanline_fill(line, resolution.height, &resolution, format, &bars);
  CHECK(result.kind == scanline_NothingOrProblem_failed && result.failed == scanline_Problem_bad_row);

  // A bad grid comes after a bad resolution and before a short buffer.
  scanline_Pattern bad_grid = {.kind = scanline_Pattern_grid, .grid = {.spacing = 0, .line_width = 1}};
  scanline_Resolution no_width = {.width = 0, .height = resolution.height};
  result = scanline_fill(short_line, 0, &resolution, format, &bad_grid);
  CHECK(result.kind == scanline_NothingOrProblem_failed && result.failed == scanline_Problem_bad_grid);
  result = scanline_fill(short_line, 0, &no_width, format, &bad_grid);
  CHECK(result.kind == scanline_NothingOrProblem_failed && result.failed == scanline_Problem_bad_resolution);

  // A code that isn't in the header stops the call.
  CHECK(scanline_TRY(NULL, scanline_fill(line, 0, &resolution, 99, &bars)) == scanline_PANICKED);
  CHECK(scanline_TRY(NULL, scanline_fill(line, 0, &resolution, format, &unknown)) == scanline_PANICKED);

  for (size_t i = 0; i < size; i++) CHECK(line.data[i] == 0xa5);
}

// A call's arguments, with room on each side for a buffer to overlap them.
typedef struct {
  uint8_t before[64];
  scanline_Resolution resolution;
  uint8_t between[64];
  scanline_Pattern pattern;
  uint8_t after[64];
} Arguments;

static scanline_NothingOrProblem fill_among(Arguments *arguments, size_t start, size_t size) {
  scanline_MutableBytes line = {.data = (uint8_t *)arguments + start, .size = size};
  return scanline_fill(line, 0, &arguments->resolution, format, &arguments->pattern);
}

static bool is_stopped(Arguments *arguments, size_t start, size_t size) {
  return scanline_TRY(NULL, fill_among(arguments, start, size)) == scanline_PANICKED;
}

// Makes the call outside scanline_TRY, in a process of its own.
static bool aborts(Arguments *arguments, size_t start, size_t size) {
  pid_t child = fork();
  CHECK(child >= 0);
  if (child == 0) {
    setrlimit(RLIMIT_CORE, &(struct rlimit){0, 0});
    close(STDERR_FILENO);
    fill_among(arguments, start, size);
    _exit(0);
  }

  int status;
  CHECK(waitpid(child, &status, 0) == child);
  return WIFSIGNALED(status) && WTERMSIG(status) == SIGABRT;
}

static bool overlaps(size_t start, size_t size, size_t other_start, size_t other_size) {
  return start < other_start + other_size && other_start < start + size;
}

// Slides a buffer over the resolution and the pattern, a byte at a time. The buffer is longer than
// the line, and its unused end counts too.
static void check_overlaps(void) {
  // It's shared so that a child's writes would show.
  Arguments *arguments = mmap(NULL, sizeof *arguments, PROT_READ | PROT_WRITE, MAP_SHARED | MAP_ANONYMOUS, -1, 0);
  CHECK(arguments != MAP_FAILED);

  Arguments original, expected;
  memset(&original, 0xa5, sizeof original);
  original.resolution = resolution = (scanline_Resolution){.width = 4, .height = 3};
  original.pattern.kind = scanline_Pattern_vertical_ramp;
  original.pattern.vertical_ramp = (scanline_Ramp){.start = black, .end = white};

  size_t line_size = (size_t)resolution.width * layout.pixel_size, size = line_size + 8;
  for (size_t start = 0; start + size <= sizeof original; start++) {
    bool is_overlap = overlaps(start, size, offsetof(Arguments, resolution), sizeof original.resolution)
                   || overlaps(start, size, offsetof(Arguments, pattern), sizeof original.pattern);
    memcpy(&expected, &original, sizeof original);
    if (!is_overlap) memset((uint8_t *)&expected + start, 0, line_size);

    memcpy(arguments, &original, sizeof original);
    CHECK(is_stopped(arguments, start, size) == is_overlap);
    CHECK(memcmp(arguments, &expected, sizeof expected) == 0);

    memcpy(arguments, &original, sizeof original);
    CHECK(aborts(arguments, start, size) == is_overlap);
    CHECK(memcmp(arguments, &expected, sizeof expected) == 0);
  }

  CHECK(munmap(arguments, sizeof *arguments) == 0);
}

static bool says(scanline_Problem problem, const char *message) {
  scanline_Str text = scanline_describe(problem);
  return text.size == strlen(message) && memcmp(text.data, message, text.size) == 0;
}

// Programs that are already built, and their logs, have these numbers.
_Static_assert(scanline_Problem_bad_resolution == 0 && scanline_Problem_bad_row == 1
               && scanline_Problem_bad_grid == 2 && scanline_Problem_short_buffer == 3
               && scanline_Problem_bad_frame == 4 && scanline_Problem_bad_stamp == 5
               && scanline_Problem_bad_box == 6,
               "a problem's code has changed");
_Static_assert(scanline_Format_rgb565 == 0 && scanline_Format_rgb888 == 1 && scanline_Format_xrgb8888 == 2,
               "a format's code has changed");
_Static_assert(scanline_Pattern_bars == 0 && scanline_Pattern_grid == 1 && scanline_Pattern_horizontal_ramp == 2
               && scanline_Pattern_vertical_ramp == 3,
               "a pattern's code has changed");

static void check_pixel_sizes(void) {
  for (scanline_Format code = 0; code < format_count; code++) CHECK(scanline_pixel_size(code) == layouts[code].pixel_size);
  CHECK(scanline_TRY(NULL, scanline_pixel_size(3)) == scanline_PANICKED);
}

static void check_messages(void) {
  CHECK(says(scanline_Problem_bad_resolution, "the width and the height must be at least 1"));
  CHECK(says(scanline_Problem_bad_row, "the row is outside the frame"));
  CHECK(says(scanline_Problem_bad_grid, "a grid's spacing and line width must be at least 1"));
  CHECK(says(scanline_Problem_short_buffer, "the buffer is too short for one line"));
  CHECK(says(scanline_Problem_bad_frame, "the frame number is negative"));
  CHECK(says(scanline_Problem_bad_stamp,
             "a stamp's cell width must be at least 1, and it must fit inside the frame's edges"));
  CHECK(says(scanline_Problem_bad_box,
             "a box's size must be at least 1 and its steps and outline thickness at least 0, with room for a step"));
  CHECK(scanline_TRY(NULL, scanline_describe(scanline_Problem_bad_box + 1)) == scanline_PANICKED);
}

int main(void) {
  check_messages();
  check_pixel_sizes();

  memory_end = guarded_end(max_line_size);
  for (format = 0; format < format_count; format++) {
    layout = layouts[format];
    for (size_t i = 0; i < COUNT(resolutions); i++) {
      resolution = resolutions[i];

      check_bars();
      check_grid(2, 1);
      check_grid(7, 3);
      check_grid(64, 1);
      check_grid(1000, 40);
      check_grid(3, 5);
      check_ramps(black, white);
      check_ramps(white, black);
      check_ramps((scanline_Color){250, 3, 128}, (scanline_Color){1, 254, 129});
      check_refusals();
    }

    check_overlaps();
  }

  return 0;
}

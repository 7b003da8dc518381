// Fetches a frame one line at a time, as the controller would, and writes it as a PPM picture.
#include "scanline.h"

#include <errno.h>
#include <stdio.h>
#include <stdlib.h>
#include <string.h>

static _Noreturn void usage(void) {
  fputs("usage: dump WIDTH HEIGHT FORMAT PATTERN [frame N] [stamp CELL] [box BOX] > frame.ppm\n"
        "  FORMAT   rgb565 | rgb888 | xrgb8888\n"
        "  PATTERN  bars | grid SPACING LINE_WIDTH | hramp RRGGBB RRGGBB | vramp RRGGBB RRGGBB\n"
        "  BOX      WIDTH HEIGHT ACROSS DOWN RRGGBB [outline THICKNESS RRGGBB]\n",
        stderr);
  exit(2);
}

static _Noreturn void fail(const char *what) {
  perror(what);
  exit(1);
}

static int64_t parse_number(const char *text, int64_t min, int64_t max) {
  char *end;
  errno = 0;
  long long number = strtoll(text, &end, 10);
  if (errno != 0 || end == text || *end != '\0' || number < min || number > max) usage();
  return number;
}

static int32_t parse_size(const char *text) { return (int32_t)parse_number(text, 1, INT32_MAX); }

static int32_t parse_step(const char *text) { return (int32_t)parse_number(text, 0, INT32_MAX); }

static scanline_Color parse_color(const char *text) {
  if (strlen(text) != 6 || strspn(text, "0123456789abcdefABCDEF") != 6) usage();
  unsigned long rgb = strtoul(text, NULL, 16);
  return (scanline_Color){.red = rgb >> 16, .green = rgb >> 8 & 255, .blue = rgb & 255};
}

static scanline_Format parse_format(const char *name) {
  if (strcmp(name, "rgb565") == 0) return scanline_Format_rgb565;
  if (strcmp(name, "rgb888") == 0) return scanline_Format_rgb888;
  if (strcmp(name, "xrgb8888") == 0) return scanline_Format_xrgb8888;
  usage();
}

static scanline_Pattern parse_pattern(int count, char **words) {
  if (count == 1 && strcmp(words[0], "bars") == 0) {
    return (scanline_Pattern){.kind = scanline_Pattern_bars};
  }

  if (count != 3) usage();
  if (strcmp(words[0], "grid") == 0) {
    scanline_Grid grid = {.spacing = parse_size(words[1]), .line_width = parse_size(words[2])};
    return (scanline_Pattern){.kind = scanline_Pattern_grid, .grid = grid};
  }

  scanline_Ramp ramp = {.start = parse_color(words[1]), .end = parse_color(words[2])};
  if (strcmp(words[0], "hramp") == 0) {
    return (scanline_Pattern){.kind = scanline_Pattern_horizontal_ramp, .horizontal_ramp = ramp};
  }

  if (strcmp(words[0], "vramp") == 0) {
    return (scanline_Pattern){.kind = scanline_Pattern_vertical_ramp, .vertical_ramp = ramp};
  }

  usage();
}

typedef struct {
  int64_t frame;
  scanline_Marks marks;
} Additions;

// Reads the words after the pattern.
static Additions parse_additions(int count, char **words) {
  Additions additions = {0};
  if (count >= 2 && strcmp(words[0], "frame") == 0) {
    additions.frame = parse_number(words[1], 0, INT64_MAX);
    count -= 2, words += 2;
  }

  if (count >= 2 && strcmp(words[0], "stamp") == 0) {
    scanline_Stamp stamp = {.cell_width = parse_size(words[1])};
    additions.marks.stamp = (scanline_StampOrNone){.is_some = true, .value = stamp};
    count -= 2, words += 2;
  }

  if (count >= 6 && strcmp(words[0], "box") == 0) {
    scanline_MovingBox box = {
      .width = parse_size(words[1]),
      .height = parse_size(words[2]),
      .step_across = parse_step(words[3]),
      .step_down = parse_step(words[4]),
      .color = parse_color(words[5]),
    };
    count -= 6, words += 6;

    if (count >= 3 && strcmp(words[0], "outline") == 0) {
      box.outline.thickness = (int32_t)parse_number(words[1], 0, INT32_MAX);
      box.outline.color = parse_color(words[2]);
      count -= 3;
    }

    additions.marks.box = (scanline_MovingBoxOrNone){.is_some = true, .value = box};
  }

  if (count != 0) usage();
  return additions;
}

// Scales a level to 8 bits, as a panel would.
static int widen(int level, int max_level) { return (level * 255 + max_level / 2) / max_level; }

static void put_pixel(scanline_Format format, const uint8_t *pixel) {
  if (format == scanline_Format_rgb565) {
    int word = pixel[0] | pixel[1] << 8;
    putchar(widen(word >> 11, 31));
    putchar(widen(word >> 5 & 63, 63));
    putchar(widen(word & 31, 31));
  } else {
    putchar(pixel[2]);
    putchar(pixel[1]);
    putchar(pixel[0]);
  }
}

int main(int argc, char **argv) {
  if (argc < 5) usage();
  scanline_Resolution resolution = {.width = parse_size(argv[1]), .height = parse_size(argv[2])};
  scanline_Format format = parse_format(argv[3]);
  int pattern_end = strcmp(argv[4], "bars") == 0 ? 5 : 7;
  if (argc < pattern_end) usage();
  scanline_Pattern pattern = parse_pattern(pattern_end - 4, argv + 4);
  Additions additions = parse_additions(argc - pattern_end, argv + pattern_end);

  size_t pixel_size = (size_t)scanline_pixel_size(format);
  size_t line_size = (size_t)resolution.width * pixel_size;
  scanline_MutableBytes line = {.data = malloc(line_size), .size = line_size};
  if (line.data == NULL) fail("dump: can't allocate a line");

  for (int32_t row = 0; row < resolution.height; row++) {
    scanline_NothingOrProblem result = scanline_fill(line, row, &resolution, format, &pattern);
    if (result.kind == scanline_NothingOrProblem_ok) {
      result = scanline_mark(line, row, &resolution, format, additions.frame, &additions.marks);
    }

    if (result.kind == scanline_NothingOrProblem_failed) {
      scanline_Str why = scanline_describe(result.failed);
      fprintf(stderr, "dump: %.*s\n", (int)why.size, why.data);
      return 1;
    }

    // If any row is refused, the first one is, so a refusal leaves no broken picture.
    if (row == 0) printf("P6\n%d %d\n255\n", resolution.width, resolution.height);
    for (size_t at = 0; at < line.size; at += pixel_size) put_pixel(format, line.data + at);
    if (ferror(stdout)) fail("dump: can't write the frame");
  }

  free(line.data);
  if (fflush(stdout) != 0) fail("dump: can't write the frame");
  return 0;
}

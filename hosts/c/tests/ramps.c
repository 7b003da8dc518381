// Compares the built library's ramps with a plain loop. Stet's own tests run vector code a
// lane at a time, so this is what tries the real instructions. The argument is how many ramps to try
// at each length.
#include "../support/common.h"

#include <stdio.h>
#include <stdlib.h>
#include <string.h>

// Ramps change their method above a length of 16,384.
enum { max_length = 16500, margin = 128 };

static uint32_t random_state = 1;

static uint8_t random_byte(void) {
  random_state = random_state * 1664525 + 1013904223;
  return (uint8_t)(random_state >> 24);
}

// Real ramps have channels that stay still, or that move as far as another does. So half of these do.
static scanline_Ramp random_ramp(void) {
  uint8_t ends[3][2], low = random_byte() & 1 ? 0 : random_byte(), high = low == 0 ? 255 : random_byte();
  bool is_simple = random_byte() & 1;
  for (int i = 0; i < 3; i++) {
    ends[i][0] = !is_simple ? random_byte() : random_byte() & 1 ? low : high;
    ends[i][1] = !is_simple ? random_byte() : random_byte() & 1 ? low : high;
  }

  return (scanline_Ramp){{ends[0][0], ends[1][0], ends[2][0]}, {ends[0][1], ends[1][1], ends[2][1]}};
}

// The level that's nearest to the straight line, or the higher of two.
static uint32_t level(int start, int end, int max_level, int length, int at) {
  int from = (start * max_level + 127) / 255, to = (end * max_level + 127) / 255;
  if (length == 1) return (uint32_t)from;

  div_t line = div(from * (length - 1) + (to - from) * at, length - 1);
  return (uint32_t)(line.quot + (2 * line.rem >= length - 1));
}

static uint32_t plain_pixel(scanline_Ramp ramp, scanline_Format format, int length, int at) {
  bool is_565 = format == scanline_Format_rgb565;
  return level(ramp.start.red, ramp.end.red, is_565 ? 31 : 255, length, at) << (is_565 ? 11 : 16)
       | level(ramp.start.green, ramp.end.green, is_565 ? 63 : 255, length, at) << (is_565 ? 5 : 8)
       | level(ramp.start.blue, ramp.end.blue, is_565 ? 31 : 255, length, at);
}

// Checks a whole line, and the bytes on each side of it.
static void check_line(scanline_Pattern pattern, scanline_Format format, scanline_Resolution resolution, int row) {
  static uint8_t got[max_length * 4 + 2 * margin], expected[sizeof got];
  size_t pixel_size = (size_t)scanline_pixel_size(format), size = resolution.width * pixel_size + 2 * margin;
  size_t start = 32 + random_byte() % 64;
  memset(got, 0xa5, size);
  memset(expected, 0xa5, size);

  bool is_across = pattern.kind == scanline_Pattern_horizontal_ramp;
  scanline_Ramp ramp = is_across ? pattern.horizontal_ramp : pattern.vertical_ramp;
  for (int x = 0; x < resolution.width; x++) {
    uint32_t pixel = is_across ? plain_pixel(ramp, format, resolution.width, x)
                               : plain_pixel(ramp, format, resolution.height, row);
    for (size_t i = 0; i < pixel_size; i++) expected[start + x * pixel_size + i] = (uint8_t)(pixel >> 8 * i);
  }

  scanline_MutableBytes line = {.data = got + start, .size = size - start};
  if (!is_ok(scanline_fill(line, row, &resolution, format, &pattern))
      || memcmp(got, expected, size) != 0) {
    fprintf(stderr, "ramps.c: pattern %d from %02x%02x%02x to %02x%02x%02x is wrong in row %d of %dx%d, in format %d\n",
            pattern.kind, ramp.start.red, ramp.start.green, ramp.start.blue, ramp.end.red, ramp.end.green,
            ramp.end.blue, row, resolution.width, resolution.height, format);
    exit(1);
  }
}

int main(int argc, char **argv) {
  int count = argc == 2 ? atoi(argv[1]) : 0;
  if (count < 1) {
    fputs("usage: ramps COUNT\n", stderr);
    return 2;
  }

  for (int length = 1; length <= max_length; length++) {
    for (int i = 0; i < count; i++) {
      scanline_Format format = random_byte() % format_count;
      scanline_Ramp ramp = random_ramp();
      int row = (random_byte() << 8 | random_byte()) % length;
      scanline_Resolution resolution = {.width = length, .height = length};
      check_line((scanline_Pattern){.kind = scanline_Pattern_horizontal_ramp, .horizontal_ramp = ramp}, format, resolution, row);
      check_line((scanline_Pattern){.kind = scanline_Pattern_vertical_ramp, .vertical_ramp = ramp}, format, resolution, row);
    }
  }

  return 0;
}

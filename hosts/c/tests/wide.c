// Checks one very wide line of each pattern and mark, in each format. The width is the only argument.
#include "../support/testing.h"

#include <stdio.h>
#include <stdlib.h>

static int32_t width;
static scanline_Format format;
static int64_t pixel_size;
static uint8_t *line;

static void print_case(void) { fprintf(stderr, "in %s\n", layouts[format].name); }

// Fills the middle row of three.
static void fill(scanline_Pattern pattern) {
  scanline_Resolution resolution = {.width = width, .height = 3};
  scanline_MutableBytes buffer = {.data = line, .size = (size_t)(width * pixel_size)};

  line[buffer.size] = 0xa5;
  CHECK(is_ok(scanline_fill(buffer, 1, &resolution, format, &pattern)));
  CHECK(line[buffer.size] == 0xa5);
}

// Marks the same row in the last frame.
static void mark(scanline_Marks marks) {
  scanline_Resolution resolution = {.width = width, .height = 3};
  scanline_MutableBytes buffer = {.data = line, .size = (size_t)(width * pixel_size)};

  CHECK(is_ok(scanline_mark(buffer, 1, &resolution, format, INT64_MAX, &marks)));
  CHECK(line[buffer.size] == 0xa5);
}

static inline uint32_t pixel_at(int64_t x) {
  const uint8_t *bytes = line + x * pixel_size;
  uint32_t pixel = bytes[0] | bytes[1] << 8;
  if (pixel_size >= 3) pixel |= (uint32_t)bytes[2] << 16;
  if (pixel_size == 4) pixel |= (uint32_t)bytes[3] << 24;
  return pixel;
}

static void check_format(void) {
  uint32_t white = format == scanline_Format_rgb565 ? 0xffff : 0xffffff;

  fill((scanline_Pattern){.kind = scanline_Pattern_bars});
  int64_t x = 0;
  for (int bar = 0; bar < 8; bar++) {
    int64_t start = x;
    while (x < width && pixel_at(x) == pixel_at(start)) x++;
    CHECK(x - start == width / 8 || x - start == width / 8 + 1);
  }

  CHECK(x == width);

  fill((scanline_Pattern){.kind = scanline_Pattern_grid, .grid = {.spacing = 7, .line_width = 1}});
  for (x = 0; x < width; x++) CHECK(pixel_at(x) == (x % 7 == 0 || x == width - 1 ? white : 0));

  scanline_Ramp ramp = {.start = {0, 0, 0}, .end = {255, 255, 255}};
  fill((scanline_Pattern){.kind = scanline_Pattern_horizontal_ramp, .horizontal_ramp = ramp});
  CHECK(pixel_at(0) == 0 && pixel_at(width - 1) == white);
  for (x = 1; x < width; x++) CHECK(pixel_at(x - 1) <= pixel_at(x));

  // Each band of blue starts in the first column that's at least halfway to its level.
  int64_t max_blue = format == scanline_Format_rgb565 ? 31 : 255;
  for (int64_t level = 1; level <= max_blue; level++) {
    x = ((2 * level - 1) * (width - 1) + 2 * max_blue - 1) / (2 * max_blue);
    CHECK((pixel_at(x - 1) & max_blue) == level - 1 && (pixel_at(x) & max_blue) == level);
  }

  fill((scanline_Pattern){.kind = scanline_Pattern_vertical_ramp, .vertical_ramp = ramp});
  uint32_t gray = format == scanline_Format_rgb565 ? 0x8410 : 0x808080;
  for (x = 0; x < width; x++) CHECK(pixel_at(x) == gray);

  // The widest stamp, over that gray.
  int32_t cell_width = (width - 2) / 34;
  mark((scanline_Marks){.stamp = {.is_some = true, .value = {.cell_width = cell_width}}});
  CHECK(pixel_at(0) == gray);
  x = 1;
  for (const char *cell = "10" "1000000000000000" "0000000000000001"; *cell != '\0'; cell++) {
    for (int32_t i = 0; i < cell_width; i++) CHECK(pixel_at(x++) == (*cell == '1' ? white : 0));
  }

  while (x < width) CHECK(pixel_at(x++) == gray);

  // The widest box that can move. In an odd frame it's one step out, past the stamp's first pixel.
  scanline_MovingBox box = {.width = width - 3, .height = 1, .step_across = 1, .color = {0, 0, 255}};
  mark((scanline_Marks){.box = {.is_some = true, .value = box}});
  CHECK(pixel_at(0) == gray && pixel_at(1) == white && pixel_at(width - 1) == gray);
  for (x = 2; x < width - 1; x++) CHECK(pixel_at(x) == max_blue);

  // The thickest outline, round a white pixel in the middle, reaches all but the ends of the line.
  box = (scanline_MovingBox){.width = 1, .height = 1, .step_across = width / 2, .color = {255, 255, 255}};
  box.outline = (scanline_Outline){.thickness = INT32_MAX, .color = {0, 0, 8}};
  mark((scanline_Marks){.box = {.is_some = true, .value = box}});
  uint32_t dark_blue = format == scanline_Format_rgb565 ? 1 : 8;
  CHECK(pixel_at(0) == gray && pixel_at(width - 1) == gray);
  for (x = 1; x < width - 1; x++) CHECK(pixel_at(x) == (x == 1 + width / 2 ? white : dark_blue));
}

int main(int argc, char **argv) {
  CHECK(argc == 2);
  width = atoi(argv[1]);
  line = malloc((size_t)width * 4 + 1);
  CHECK(line != NULL);

  for (format = 0; format < format_count; format++) {
    pixel_size = scanline_pixel_size(format);
    check_format();
  }

  free(line);
  return 0;
}

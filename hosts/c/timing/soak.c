// A bench's soak run: whole frames, one call per row, into two alternating line buffers. It prints
// the average time for a line. The optional argument is the number of frames of each pattern.
#include "../support/timing.h"

#include <stdio.h>
#include <stdlib.h>

static const scanline_Resolution resolutions[] = {{1366, 768}, {1920, 1080}, {3840, 2160}, {7680, 4320}};

static const struct { const char *name; scanline_Ramp ramp; } ramps[] = {
  {"gray", {{0, 0, 0}, {255, 255, 255}}},
  {"red", {{255, 0, 0}, {0, 0, 0}}},
  {"green", {{0, 255, 0}, {0, 0, 0}}},
  {"blue", {{0, 0, 255}, {0, 0, 0}}},
  {"mixed", {{230, 40, 150}, {20, 210, 90}}},
};

static int frames = 20;
static double total_ns;
static uint32_t checksum;

// Returns the average time for a line.
static double soak(scanline_Resolution resolution, scanline_Format format, scanline_Pattern pattern) {
  size_t size = (size_t)resolution.width * (size_t)scanline_pixel_size(format);
  uint8_t *buffers[2] = {malloc(size), malloc(size)};
  if (buffers[0] == NULL || buffers[1] == NULL) abort();

  int64_t start = now_ns();
  for (int frame = 0; frame < frames; frame++) {
    for (int32_t row = 0; row < resolution.height; row++) {
      scanline_MutableBytes line = {.data = buffers[row % 2], .size = size};
      if (!is_ok(scanline_fill(line, row, &resolution, format, &pattern))) abort();
      checksum = checksum * 31 + line.data[row];
    }
  }

  double elapsed = (double)(now_ns() - start);
  total_ns += elapsed;
  free(buffers[0]);
  free(buffers[1]);
  return elapsed / frames / resolution.height;
}

static void soak_pattern(const char *kind, const char *name, scanline_Pattern pattern) {
  printf("%-6s%-6s", kind, name);
  for (scanline_Format format = 0; format < format_count; format++) {
    for (size_t r = 0; r < COUNT(resolutions); r++) printf("%6.0f", soak(resolutions[r], format, pattern));
  }

  putchar('\n');
}

int main(int argc, char **argv) {
  if (argc > 1) frames = atoi(argv[1]);
  if (argc > 2 || frames < 1) {
    fputs("usage: soak [FRAMES]\n", stderr);
    return 2;
  }

  printf("%-12s", "ns a line");
  for (scanline_Format format = 0; format < format_count; format++) {
    printf("%*s", 6 * (int)COUNT(resolutions), layouts[format].name);
  }

  printf("\n%-12s", "at width");
  for (scanline_Format format = 0; format < format_count; format++) {
    for (size_t r = 0; r < COUNT(resolutions); r++) printf("%6d", resolutions[r].width);
  }

  putchar('\n');

  soak_pattern("bars", "", (scanline_Pattern){.kind = scanline_Pattern_bars});
  soak_pattern("grid", "2 1", (scanline_Pattern){.kind = scanline_Pattern_grid, .grid = {2, 1}});
  soak_pattern("grid", "64 2", (scanline_Pattern){.kind = scanline_Pattern_grid, .grid = {64, 2}});
  for (size_t i = 0; i < COUNT(ramps); i++) {
    soak_pattern("hramp", ramps[i].name,
                 (scanline_Pattern){.kind = scanline_Pattern_horizontal_ramp, .horizontal_ramp = ramps[i].ramp});
  }

  for (size_t i = 0; i < COUNT(ramps); i++) {
    soak_pattern("vramp", ramps[i].name,
                 (scanline_Pattern){.kind = scanline_Pattern_vertical_ramp, .vertical_ramp = ramps[i].ramp});
  }

  printf("%.3f s in all, with checksum %08x\n", total_ns / 1e9, checksum);
  return 0;
}

// Checks what README.md's warm-up draws, and what it returns. first_frame.c times it.
#include "../support/testing.h"
#include "../warm_up.h"

#include <string.h>

enum { line_size = 36 };

static uint8_t buffers[2][line_size];

static void print_case(void) { fputs("for a vertical ramp at 12x5\n", stderr); }

static bool warms_up(size_t second_size, const scanline_Marks *marks) {
  scanline_MutableBytes lines[] = {{buffers[0], line_size}, {buffers[1], second_size}};
  scanline_Resolution resolution = {.width = 12, .height = 5};
  scanline_Pattern ramp = {.kind = scanline_Pattern_vertical_ramp, .vertical_ramp = {{0, 0, 0}, {255, 255, 255}}};
  memset(buffers, 0xa5, sizeof buffers);
  return warm_up(lines, 2, &resolution, scanline_Format_rgb888, &ramp, marks);
}

int main(void) {
  // It goes upward, so it leaves rows 0 and 1 in the buffers.
  CHECK(warms_up(line_size, NULL));
  for (int i = 0; i < line_size; i++) CHECK(buffers[0][i] == 0 && buffers[1][i] == 0x40);

  CHECK(!warms_up(line_size - 1, NULL));
  CHECK(!warms_up(line_size, &(scanline_Marks){.stamp = {.is_some = true, .value = {.cell_width = 1}}}));
  return 0;
}

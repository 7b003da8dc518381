// README.md's way to warm up, which first_frame.c times. test/readme.sh checks that they're the same.
#include "scanline.h"

// Takes the buffers that scanout uses in turn, and NULL for the marks if you have none. Returns
// false if a call is refused.
static bool warm_up(const scanline_MutableBytes *lines, int32_t line_count,
                    const scanline_Resolution *resolution, scanline_Format format,
                    const scanline_Pattern *pattern, const scanline_Marks *marks) {
  // Going upward leaves the rows that scanout needs first as the freshest.
  for (int32_t row = resolution->height - 1; row >= 0; row--) {
    scanline_MutableBytes line = lines[row % line_count];
    scanline_NothingOrProblem result = scanline_fill(line, row, resolution, format, pattern);
    if (result.kind == scanline_NothingOrProblem_ok && marks != NULL) {
      result = scanline_mark(line, row, resolution, format, 0, marks);
    }

    if (result.kind == scanline_NothingOrProblem_failed) return false;
  }

  return true;
}

// README.md's way to warm up, which first_frame.c times.
#include "scanline.h"

// Returns false if a call is refused. If you don't mark your lines, pass NULL for the marks.
static bool warm_up(scanline_MutableBytes line, const scanline_Resolution *resolution,
                    scanline_Format format, const scanline_Pattern *pattern,
                    const scanline_Marks *marks) {
  scanline_NothingOrProblem result = scanline_fill(line, 0, resolution, format, pattern);
  if (result.kind == scanline_NothingOrProblem_ok && marks != NULL) {
    result = scanline_mark(line, 1, resolution, format, 0, marks);
  }

  return result.kind == scanline_NothingOrProblem_ok;
}

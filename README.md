# Scanline
Scanline is a C library for bringing up a display. It fills one line at a time with color bars, a grid or a ramp, at any resolution. It can also mark a line with a moving box and a stamp, to show up a frozen frame, a tear or a repeated line. It keeps no state and uses no heap.

## Filling a frame
Call `scanline_fill` once for each row. This program fills a frame with a ramp from black to white. Save it as example.c.

```c
#include "scanline.h"
#include <stdio.h>

int main(void) {
  static uint8_t buffer[1366 * 4];
  scanline_MutableBytes line = {.data = buffer, .size = sizeof buffer};
  scanline_Resolution resolution = {.width = 1366, .height = 768};
  scanline_Pattern pattern = {
    .kind = scanline_Pattern_horizontal_ramp,
    .horizontal_ramp = {.start = {0, 0, 0}, .end = {.red = 255, .green = 255, .blue = 255}},
  };

  for (int32_t row = 0; row < resolution.height; row++) {
    scanline_NothingOrProblem result =
      scanline_fill(line, row, &resolution, scanline_Format_xrgb8888, &pattern);
    if (result.kind == scanline_NothingOrProblem_failed) {
      scanline_Str why = scanline_describe(result.failed);
      fprintf(stderr, "%.*s\n", (int)why.size, why.data);
      return 1;
    }

    // Hand the line to the controller here.
  }

  printf("blue goes from %d to %d\n", buffer[0], buffer[1365 * 4]);  // blue goes from 0 to 255
}
```

These commands build the library, and then build and run the example.

```sh
stet release scanline.stet --lib c -o out
cc -O2 -iquote out example.c out/libscanline.a -Wl,-z,now -o out/example && out/example
```

## What your program must do
- **Give a buffer that holds the whole line,** which is the width times `scanline_pixel_size(format)` bytes. The library has to trust the size that you give.
- **Make the buffer readable, and keep the controller from fetching it until the call returns,** since a call may read back and change what it has written. If time matters, it should be cached and aligned to 64 bytes.
- **Leave 2 KB of stack for a call,** or 2.5 KB inside `scanline_TRY`. The library is about 90 KB of code.
- **Link with `-Wl,-z,now`.** Otherwise Linux looks up `memset` and `memmove` during the first calls that need them, which took about 3.5 KB of stack on a Xeon and may take more elsewhere.
- **Pass only the formats and pattern kinds in the header, and don't let the buffer overlap another argument.** These mistakes abort the program before anything is written, unless the call is inside `scanline_TRY`.
- **[Warm up](#warming-up) just before scanout,** and check that your lines [fit the blanking](#time-for-a-line).
- **Check each call's result.** A call that's refused leaves the buffer as it was, and names the first of these problems that applies.

| Problem | When |
|-|-|
| `bad_resolution` | The width or the height is below 1. |
| `bad_row` | The row is outside the frame. Rows count from 0 at the top. |
| `bad_grid` | A grid's spacing or line width is below 1. |
| `bad_frame` | The frame number is negative. |
| `bad_stamp` | The cell width is below 1, the stamp would reach the last column, or the frame has fewer than three rows. |
| `bad_box` | The box's width or height is below 1, a step or the outline's thickness is negative, or its size plus one step exceeds its area in either direction. |
| `short_buffer` | The whole line doesn't fit. |

## Patterns and formats
| Pattern | What it draws |
|-|-|
| `bars` | White, yellow, cyan, green, magenta, red, blue and black, from the left |
| `grid`, with `spacing` and `line_width` | White lines on black. One starts at each multiple of the spacing, and one more ends at each far edge |
| `horizontal_ramp`, with `start` and `end` | A ramp from the first column to the last |
| `vertical_ramp`, with `start` and `end` | A ramp from the first row to the last |

| Format | A pixel's bytes |
|-|-|
| `rgb565` | A little-endian 16-bit word, with red in its top 5 bits and blue in its bottom 5 |
| `rgb888` | Blue, green, red |
| `xrgb8888` | Blue, green, red, zero |

Colors always have 8 bits a channel. In `rgb565`, each becomes the nearest color that the format has, and a ramp runs straight between those. So a pixel in the middle isn't always the nearest to a line between the colors that you gave.

**A gray ramp is tinted in `rgb565`,** toward green or toward magenta, since green has twice as many levels as red and blue. A pixel's tint is its highest channel less its lowest, each on the scale of 0 to 255 that a dumped picture has.

| A ramp between | Greatest tint in `rgb565` | In `rgb888` and `xrgb8888` |
|-|-|-|
| Any two grays | 11 | 0 |
| Black and white, either way round | 6 | 0 |
| One gray and itself | 6 | 0 |

## Marking a line
`scanline_mark` draws on a line that's already in the buffer, and leaves every other pixel alone. Frames and rows can come in any order. In example.c, this goes just before the line is handed to the controller.

```c
int64_t frame = 74;  // Count your frames here, from 0 to INT64_MAX.
scanline_Marks marks = {
  .stamp = {.is_some = true, .value = {.cell_width = 4}},
  .box = {.is_some = true, .value = {
    .width = 64, .height = 64, .step_across = 8, .step_down = 4, .color = {.red = 255},
    .outline = {.thickness = 4, .color = {0, 0, 0}},
  }},
};

result = scanline_mark(line, row, &resolution, scanline_Format_xrgb8888, frame, &marks);
if (result.kind == scanline_NothingOrProblem_failed) return 1;  // scanline_describe says why.
```

You can leave out either mark, or both. Marks that don't fit are refused even on a row that they don't cross. Nothing erases an earlier mark, so if you reuse a saved line, mark a copy of it.

**The stamp** tells a camera which frame and row a line came from. It starts in column 1 of every row but the first and last, and has 34 cells of `cell_width` pixels, white for 1 and black for 0.

| Cells, from the left | What they show, with the highest bit first |
|-|-|
| 2 | A 1, then a 0 |
| 16 | The Gray code `n ^ (n / 2)`, where `n` is the frame modulo 65,536 |
| 16 | The row modulo 65,536 |

**The box** is a solid rectangle. Its area is the frame without the first and last row and column, and without the stamp's columns. In frame 0 it's in that area's top left corner, heading right and down, and each frame it moves `step_across` and `step_down` pixels. Where a whole step would take any of it out of the area, it turns round in that direction and steps back instead. A step of 0 keeps it still in that direction.

**The outline** keeps the box visible on a background of its own color. It covers the pixels outside the box that are within `thickness` columns and rows of it. It's cut off at the edge of the box's area, so a side is thinner or missing while the box is near the frame's edge or the stamp. Here are frames 0 and 3 of a 3x2 box, with steps of 2 and 1 and a thickness of 1.

```text
............    ............
.###o.......    ............
.###o.......    ............
.oooo.......    ......ooooo.
............    ......o###o.
............    ......o###o.
............    ......ooooo.
```

A thickness of 0 means no outline, and that's what an initializer gives if it leaves `outline` out. If you set a box's fields one at a time, start from `{0}`, or the thickness is whatever was in that memory.

## Time for a line
The library has code for three kinds of x86-64 processor, and a shared Xeon was made to run each. Every time in this table is the lowest median of nine runs of hosts/c/timing/bench.c, in the slowest format and with the buffer in the cache. A typical run took up to about 1.5 times as long. No time here is a guarantee, so build that program like example.c and run it on your own bench.

| One line of | Width | AVX-512 | AVX2 | Older |
|-|-|-|-|-|
| Bars, a grid or a vertical ramp | 1920 | 0.10 µs | 0.09 µs | 0.18 µs |
| Bars, a grid or a vertical ramp | 3840 | 0.14 µs | 0.15 µs | 0.25 µs |
| A horizontal ramp | 1920 | 0.14 µs | 0.38 µs | 0.86 µs |
| A horizontal ramp | 1921 | 0.50 µs | 0.84 µs | **2.1 µs** |
| A horizontal ramp | 3839 | **0.94 µs** | **1.7 µs** | **4.3 µs** |
| A horizontal ramp | 3840 | 0.25 µs | 0.66 µs | **1.6 µs** |
| A stamp with cells of 1 pixel | Any | 0.11 µs | 0.11 µs | 0.13 µs |
| A stamp with cells of 8 pixels | Any | 0.17 µs | 0.17 µs | 0.21 µs |
| A stamp with cells of 40 pixels | Any | 0.19 µs | 0.28 µs | 0.36 µs |
| A box 64 pixels wide | Any | 0.02 µs | 0.02 µs | 0.02 µs |
| That box with an outline 4 pixels thick | Any | 0.03 µs | 0.03 µs | 0.03 µs |
| A box 1024 pixels wide | Any | 0.06 µs | 0.07 µs | 0.11 µs |

- **The times in bold don't fit the standard blanking at 60 Hz,** which is 1.9 µs at a width of 1920 and 0.9 µs at 3840. A horizontal ramp takes a slower method if its width is odd or over 16,384. At 3840 on an older processor, it misses in `rgb888` and only just fits in the other formats.
- **Filling and marking share the blanking.** The slowest stamps that fit a width of 3840 take about 0.5 µs, so a horizontal ramp with a stamp can miss there even with AVX2.
- If a horizontal ramp is too slow, fill it once and reuse the line, since its rows are all the same.
- A grid with very wide lines, or a buffer that isn't aligned, can take about twice as long as the table says.

## Warming up
A line can take over 1 µs if its code or its buffer hasn't been used lately. So **just before scanout starts, draw one whole frame of each thing that you'll show, from the bottom row up, and end with the one that you'll show first.** This function draws one such frame. In example.c, it goes above `main`.

```c
// Takes the buffers that scanout uses in turn, and NULL for the marks if you have none. Returns
// false if a call is refused.
static bool warm_up(const scanline_MutableBytes *lines, int32_t line_count,
                    const scanline_Resolution *resolution, scanline_Format format,
                    const scanline_Pattern *pattern, const scanline_Marks *marks) {
  // Going upward leaves the rows that scanout needs first as the freshest.
  for (int32_t row = resolution->height - 1; row >= 0; row--) {
    scanline_MutableBytes line = lines[row % line_count];
    scanline_NothingOrProblem result = scanline_fill(line, row, resolution, format, pattern);
    if (result.kind == scanline_NothingOrProblem_ok && marks != NULL) {
      result = scanline_mark(line, row, resolution, format, 0, marks);
    }

    if (result.kind == scanline_NothingOrProblem_failed) return false;
  }

  return true;
}
```

This call goes just before the loop. If you mark your lines, move `marks` above it, and pass `&marks` in place of `NULL`.

```c
if (!warm_up(&line, 1, &resolution, scanline_Format_xrgb8888, &pattern, NULL)) return 1;
```

After that, the slowest row of a grid's first frame at 3840x2160 in `rgb888` took about 0.3 µs on the Xeon, or 0.7 µs with the example's marks. To time first frames on your own bench, build hosts/c/tests/first_frame.c like example.c, and run `out/first_frame 100`.

**A warm-up wears off,** so do all your other setting up first, and warm up again after a pause or before you switch patterns. A wait of 1 ms was enough for that grid's row 0 to take over 1 µs. For the same reason, the box's first row can miss the blanking in any later frame. In the second frame it took about 0.85 µs to fill and mark, and about 1.5 µs with the rows paced as at 60 Hz.

## Dumping frames
hosts/c/dump.c is a small caller that writes a frame as a PPM picture. After the pattern it takes any of `frame N`, `stamp CELL` and `box WIDTH HEIGHT ACROSS DOWN RRGGBB`, in that order. A box may have `outline THICKNESS RRGGBB` straight after it. The frame is 0 if it's left out.

```sh
cc -O2 -iquote out hosts/c/dump.c out/libscanline.a -Wl,-z,now -o out/dump
out/dump 1921 1081 rgb565 hramp 000000 ffffff > out/ramp.ppm
out/dump 853 481 rgb888 grid 32 2 frame 100 stamp 2 box 40 30 9 7 ff0000 outline 3 ffff00 > out/marked.ppm
```

## What's proved
These hold for every resolution, format, pattern, frame number and choice of marks. The claims are on `fill` and `mark` in scanline.stet, and in proved.stet.

- A call to fill or mark never allocates, frees or panics, and always ends. It writes nothing past the line or the buffer.
- A call is refused in just the cases above, and then names the first problem and writes nothing. Any other call fills the whole line, or draws all of the row's marks and changes no other pixel.
- The bars cover the line in order, and their widths differ by at most one pixel. A line of fewer than eight pixels leaves some out.
- A grid is white on the first and last row and column and on its other lines, and black everywhere else.
- A ramp of two or more pixels, across or down, starts on its start color and ends on its end color. No channel steps backward, and swapping the colors gives the mirror image.
- Each channel of a ramp has the level that's nearest to the straight line between its ends, or the higher level at a tie. So its bands of one level differ in width by at most one pixel, apart from the first and last, which may be narrower.
- A ramp between two grays has red equal to blue in every pixel, and is tinted no more than the table says.
- The fast code for bars, grids and horizontal ramps writes the same bytes as a plain loop over the pixels.
- Marking never changes the frame's first or last row or column.
- Every row but the first and last has the whole stamp, with its own frame and row. Two stamps only look alike if their frames and their rows are the same modulo 65,536, and only one cell changes from a frame to the next.
- The box bounces as described, whichever frame you ask for. It's always whole and clear of the stamp, and moves by exactly its steps.
- The outline covers just the pixels described, and never changes the box, where the box is or the stamp. It and the box each have the format's nearest color to the one that you gave.

The proofs are about the Stet code. The three mistakes that abort a program are outside them, and are checked on every call.

## What's only tested
The scripts in test/ call the built library from C. They test these on the code for each kind of processor that the machine can run.

- Frames at awkward resolutions are right. So are a random ramp at each length up to 16,500 and random marks, which are compared with plain models.
- An unknown code or an overlap stops a call before any write. `scanline_describe` and `scanline_pixel_size` give the right answers, and the header's codes don't change.
- A call keeps within its stack.
- No format takes over ten times as long as another to fill.
- After the warm-up, no row of a first frame at 3840x2160 both misses the blanking and takes 1.5 times as long as the second frame's slowest, going by medians.

They also test that the library imports no allocator, that this page's C runs as shown, and that some ramp reaches each limit in the table of tints. They test dump.c's pictures and errors too, and that it uses the scale that those limits are proved on.

Two scripts are run by hand. slow/widest.sh fills and marks a line of 2,147,483,647 pixels, and slow/blanking.sh checks that the grid's first frame fits the blanking on a machine as fast as the Xeon. Nothing checks the other times, or the code's size.

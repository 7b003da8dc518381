# Scanline
A library for C programs that fills a display's scanlines with test patterns, one line at a time: color bars, grids and ramps, at any resolution. It can also mark a line with a moving box, its outline and a stamp, to show up a frozen frame, a tear or a repeated line. It keeps no state and uses no heap.

## Using it
Save this as example.c.

```c
#include "scanline.h"
#include <stdio.h>

int main(void) {
  static uint8_t buffer[1366 * 4];
  scanline_MutableBytes line = {.data = buffer, .size = sizeof buffer};
  scanline_Resolution resolution = {.width = 1366, .height = 768};
  scanline_Pattern pattern = {
    .kind = scanline_Pattern_horizontal_ramp,
    .horizontal_ramp = {.start = {0, 0, 0}, .end = {.red = 255, .green = 255, .blue = 255}},
  };

  for (int32_t row = 0; row < resolution.height; row++) {
    scanline_NothingOrProblem result =
      scanline_fill(line, row, &resolution, scanline_Format_xrgb8888, &pattern);
    if (result.kind == scanline_NothingOrProblem_failed) {
      scanline_Str why = scanline_describe(result.failed);
      fprintf(stderr, "%.*s\n", (int)why.size, why.data);
      return 1;
    }

    // Hand the line to the controller here.
  }

  printf("blue goes from %d to %d\n", buffer[0], buffer[1365 * 4]);  // blue goes from 0 to 255
}
```

```sh
stet release scanline.stet --lib c -o out
cc -O2 -iquote out example.c out/libscanline.a -Wl,-z,now -o out/example && out/example
```

| Pattern | What it draws |
|-|-|
| `bars` | White, yellow, cyan, green, magenta, red, blue and black, from the left |
| `grid`, with `spacing` and `line_width` | White lines on black. One starts at each multiple of the spacing, and one more ends at each far edge |
| `horizontal_ramp`, with `start` and `end` | A ramp from the first column to the last |
| `vertical_ramp`, with `start` and `end` | A ramp from the first row to the last |

| Format | A pixel's bytes |
|-|-|
| `rgb565` | A little-endian 16-bit word, with red in its top 5 bits and blue in its bottom 5 |
| `rgb888` | Blue, green, red |
| `xrgb8888` | Blue, green, red, zero |

Colors always have 8 bits a channel, and `rgb565` shows the nearest that it has. A line takes the width times `scanline_pixel_size(format)` bytes.

**A gray ramp is tinted in `rgb565`,** toward green or toward magenta, since green has twice as many levels as red and blue. A pixel's tint is its highest channel less its lowest, each on the scale of 0 to 255 that a dumped picture has. Red always equals blue. These limits are proved for every pair of grays, across or down, at any length, and some ramp reaches each of them.

| A ramp between | Greatest tint in `rgb565` | In `rgb888` and `xrgb8888` |
|-|-|-|
| Any two grays | 11 | 0 |
| Black and white, either way round | 6 | 0 |
| One gray and itself | 6 | 0 |

A call to fill is refused with `bad_resolution` or `bad_grid` for a number below 1, with `bad_row` for a row outside the frame, and with `short_buffer` if the whole line doesn't fit. A format or a pattern kind that isn't in the header aborts the program before anything is written, unless the call is inside `scanline_TRY`. So does a buffer that overlaps the resolution or the pattern.

## Marking a line
`scanline_mark` draws on a line that's already in the buffer, such as a pattern or your own picture, and leaves every other pixel alone. Frames and rows count from 0, and can come in any order. In example.c, this goes just before the line is handed to the controller.

```c
int64_t frame = 74;  // Count your frames here, from 0 to INT64_MAX.
scanline_Marks marks = {
  .stamp = {.is_some = true, .value = {.cell_width = 4}},
  .box = {.is_some = true, .value = {
    .width = 64, .height = 64, .step_across = 8, .step_down = 4, .color = {.red = 255},
    .outline = {.thickness = 4, .color = {0, 0, 0}},
  }},
};

result = scanline_mark(line, row, &resolution, scanline_Format_xrgb8888, frame, &marks);
if (result.kind == scanline_NothingOrProblem_failed) return 1;  // scanline_describe says why.
```

Leave out either mark, or both. Nothing erases an earlier mark, so if you reuse a saved line, mark a copy of it.

**The stamp** tells a camera which frame and row a line came from. It starts in column 1 of every row but the first and last, and has 34 cells of `cell_width` pixels, white for 1 and black for 0.

| Cells, from the left | What they show, with the highest bit first |
|-|-|
| 2 | A 1, then a 0 |
| 16 | The Gray code `n ^ (n / 2)`, where `n` is the frame modulo 65,536. Only one cell changes from a frame to the next |
| 16 | The row modulo 65,536 |

**The box** is a solid rectangle in the format's nearest color. Its area is the frame without the first and last row and column, and without the stamp's columns. In frame 0 it's in that area's top left corner, heading right and down, and each frame it moves `step_across` and `step_down` pixels. Where a whole step would take any of it out of the area, it turns round in that direction and takes the step back instead. A step of 0 keeps it still in that direction.

**The outline** keeps the box visible on a background of its own color. It's the pixels outside the box that are within `thickness` columns and rows of it, in the format's nearest color, and it never changes the box or where it is. It's cut off at the edge of the box's area, so it never covers the frame's edges or the stamp, and a side is thinner or missing while the box is that close to them. Here are the top left corners of frames 0 and 3, for a 3x2 box with steps of 2 and 1, and a thickness of 1.

```text
............    ............
.###o.......    ............
.###o.......    ............
.oooo.......    ......ooooo.
............    ......o###o.
............    ......o###o.
............    ......ooooo.
```

A thickness of 0 means no outline, and that's what an initializer gives if it leaves `outline` out. If you set a box's fields one at a time, start from `{0}`, or the thickness is whatever was in that memory.

A refusal leaves the buffer as it was, and comes even on a row that no mark crosses. It names the first of these that applies.

| Problem | When |
|-|-|
| `bad_resolution`, then `bad_row` | As for filling |
| `bad_frame` | The frame number is negative |
| `bad_stamp` | The cell width is below 1, the stamp would reach the last column, or the frame has fewer than three rows |
| `bad_box` | Its width or height is below 1, a step or its outline's thickness is negative, or its size plus one step exceeds the area in either direction |
| `short_buffer` | The whole line doesn't fit |

As with filling, a format that isn't in the header aborts the program, and so does a buffer that overlaps the resolution or the marks.

## Dumping frames
hosts/c/dump.c is a small caller that writes a frame as a PPM picture. After the pattern it takes any of `frame N`, `stamp CELL` and `box WIDTH HEIGHT ACROSS DOWN RRGGBB`, in that order. A box may have `outline THICKNESS RRGGBB` straight after it. The frame is 0 if it's left out.

```sh
cc -O2 -iquote out hosts/c/dump.c out/libscanline.a -Wl,-z,now -o out/dump
out/dump 1366 767 rgb888 bars > out/bars.ppm
out/dump 853 481 xrgb8888 grid 32 2 > out/grid.ppm
out/dump 1921 1081 rgb565 hramp 000000 ffffff > out/ramp.ppm
out/dump 853 481 rgb888 grid 32 2 frame 100 stamp 2 box 40 30 9 7 ff0000 > out/marked.ppm
out/dump 1920 1080 rgb888 bars frame 160 box 64 64 8 4 ff0000 outline 4 000000 > out/outlined.ppm
```

## Time for a line
These are medians on a Xeon, in the slowest format and with the buffer in the cache. The library has code for three kinds of x86-64 processor, and the Xeon was made to run each, as test/support/build.sh shows. They aren't guarantees, so build hosts/c/timing/bench.c like dump.c and run it on your own bench.

| Pattern | Width | AVX-512 | AVX2 | Older | Standard blanking at 60 Hz |
|-|-|-|-|-|-|
| Bars, grid or vertical ramp | 1920 | 0.09 µs | 0.10 µs | 0.16 µs | 1.9 µs |
| Bars, grid or vertical ramp | 3840 | 0.14 µs | 0.14 µs | 0.22 µs | 0.9 µs |
| Horizontal ramp | 1920 | 0.13 µs | 0.30 µs | 0.87 µs | 1.9 µs |
| Horizontal ramp | 3840 | 0.23 µs | 0.55 µs | **1.6 µs** | 0.9 µs |
| Horizontal ramp | 1921 | 0.54 µs | 0.85 µs | **2.1 µs** | 1.9 µs |
| Horizontal ramp | 3839 | **1.0 µs** | **1.6 µs** | **3.9 µs** | 0.9 µs |

**The times in bold don't fit the blanking.** A horizontal ramp whose width is odd or over 16,384 takes a slower method. At 3840 on an older processor, only RGB888 misses, and the other formats take up to 0.83 µs.

Where a horizontal ramp doesn't fit the blanking, fill it once and reuse the line, since its rows are all the same.

Marking adds these times, which depend on the marks and not on the line's width. Each is the lowest median of nine runs, with a different frame and row on every line. The Xeon was shared, and a typical run took about 1.5 times as long.

| Marks | AVX-512 | AVX2 | Older |
|-|-|-|-|
| A stamp with cells of 1 pixel | 0.14 µs | 0.14 µs | 0.17 µs |
| A stamp with cells of 8 pixels | 0.24 µs | 0.24 µs | 0.30 µs |
| A stamp with cells of 21 pixels | 0.39 µs | 0.40 µs | 0.35 µs |
| A stamp with cells of 40 pixels | 0.27 µs | 0.29 µs | 0.43 µs |
| A box 64 pixels wide | 0.04 µs | 0.02 µs | 0.05 µs |
| A box 1024 pixels wide | 0.08 µs | 0.10 µs | 0.12 µs |
| That stamp of 8 and box of 64 together | 0.25 µs | 0.23 µs | 0.31 µs |

An outline adds to the box's time. These were measured the same way on a quieter day, on the rows where the outline has two sides.

| A box 64 pixels wide | AVX-512 | AVX2 | Older |
|-|-|-|-|
| With no outline | 0.02 µs | 0.02 µs | 0.03 µs |
| With an outline 4 pixels thick | 0.04 µs | 0.04 µs | 0.05 µs |
| With an outline 64 pixels thick | 0.05 µs | 0.05 µs | 0.06 µs |

No stamp that fits a width of 3840 took much over 0.5 µs. **Filling and marking share the blanking,** so at 3840 a horizontal ramp with a stamp can miss it even with AVX2. There too, fill the ramp once, and mark a copy for each row.

A grid with very wide lines, or a buffer that isn't aligned to 64 bytes, can take about twice as long as the table says. A call may read back and change what it has written. So the buffer has to be readable, and cached if time matters, and the controller mustn't fetch it until the call returns.

The library is about 90 KB of code, and a call to fill or mark takes under 2 KB of stack, or 2.5 KB inside `scanline_TRY`, if you link with `-Wl,-z,now`, as above. Without that, Linux's dynamic linker looks up `memset` and `memmove` during the first calls that need them. Those calls took about 3.5 KB on the Xeon, and may take more on another processor.

hosts/c/timing/soak.c times whole frames of every pattern and format, from 1366x768 to 7680x4320, in two alternating buffers. Its 6.5 million lines take about 1.5 s on that Xeon.

## Warming up
A line can take over 1 µs if the code or the buffer that it needs hasn't been used lately. So **just before scanout starts, draw one whole frame of each thing that you'll show, from the bottom row up, and end with the one that you'll show first.** This draws one such frame, with its marks.

```c
// Takes the buffers that scanout uses in turn, and NULL for the marks if you have none. Returns
// false if a call is refused.
static bool warm_up(const scanline_MutableBytes *lines, int32_t line_count,
                    const scanline_Resolution *resolution, scanline_Format format,
                    const scanline_Pattern *pattern, const scanline_Marks *marks) {
  // Going upward leaves the rows that scanout needs first as the freshest.
  for (int32_t row = resolution->height - 1; row >= 0; row--) {
    scanline_MutableBytes line = lines[row % line_count];
    scanline_NothingOrProblem result = scanline_fill(line, row, resolution, format, pattern);
    if (result.kind == scanline_NothingOrProblem_ok && marks != NULL) {
      result = scanline_mark(line, row, resolution, format, 0, marks);
    }

    if (result.kind == scanline_NothingOrProblem_failed) return false;
  }

  return true;
}
```

In example.c, it goes above `main`, and this goes just before the loop. If you mark your lines, set up `marks` first, and pass `&marks` in place of `NULL`.

```c
if (!warm_up(&line, 1, &resolution, scanline_Format_xrgb8888, &pattern, NULL)) return 1;
```

Here's the slowest line of the first frame after that, for a grid with spacing 64 and line width 2, at 3840x2160 in RGB888, where the blanking is 0.9 µs. Each time is that row's median over 100 new processes on the Xeon, in a typical run, with the rows drawn back to back and the clock read for each. They aren't guarantees either, so build hosts/c/tests/first_frame.c like dump.c, and run `out/first_frame 100` on your own bench. It times every pattern and format.

| Each row is | AVX-512 | AVX2 | Older |
|-|-|-|-|
| Filled | 0.29 µs | 0.30 µs | 0.32 µs |
| Filled, and marked with the example's stamp, box and outline | 0.70 µs | 0.68 µs | 0.74 µs |

**A warm-up wears off,** so do all your other setting up first, and warm up again after a pause or before you switch patterns. On the Xeon, which was shared, a wait of 1 ms after warming up was enough for that grid's row 0 to take over 1 µs. For the same reason, the box's first row can be slow in any later frame. In the second frame it took about 0.85 µs to fill and mark, and about 1.5 µs with the rows paced as at 60 Hz.

## What's proved
For every resolution, format and pattern, before any marks (the claims are on `fill` in scanline.stet, and in proved.stet):
- Nothing is written past the line, or past the buffer. A call is refused in just the cases above, and then names the right problem and writes nothing. Any other call fills the whole line.
- The bars cover the line in the order above, and their widths differ by at most one pixel. A line of fewer than eight pixels leaves some out.
- A grid is white on the first and last row and column and on its other lines, and black everywhere else.
- Filling a line never allocates, frees or panics, and always ends.
- A ramp of two or more pixels, across or down, starts on its start color and ends on its end color. No channel steps backward, and swapping the colors gives the mirror image.
- Each channel of a ramp has the level that's nearest to the straight line between its ends, or the higher level at a tie. So a channel's bands of one level differ in width by at most one pixel, apart from the first and last, which may be narrower.
- In `rgb565`, a ramp's two ends are the nearest colors that the format has, and the straight line runs between those. So a pixel in between isn't always the nearest to a line between the colors that you gave.
- A ramp between two grays has red equal to blue in every pixel, and is tinted no more than the table above says.
- The fast code for bars, grids and horizontal ramps writes the same bytes as a plain loop over the pixels.

For every resolution, format, frame number and choice of marks (the claims are on `mark`, and in proved.stet):
- A call is refused in just the cases above, and then names the first problem and writes nothing. Any other call draws the row's marks and changes no other pixel. It never changes the frame's first or last row or column, or anything past the line.
- Every row but the first and last has the whole stamp, with its own frame and row. Two stamps only look alike if their frames and their rows are the same modulo 65,536, and only one cell changes from a frame to the next.
- The box bounces as described above, whichever frame you ask for. It's always whole and clear of the stamp, and from one frame to the next it moves by exactly its steps.
- The outline covers every pixel outside the box that's within `thickness` columns and rows of it, except on the frame's edges and the stamp. A thickness of 0 draws none, and only a negative one is refused.
- An outline never changes a pixel of the box or the stamp, or where the box is.
- The box and the outline each have the format's nearest color to the one that you gave.
- Marking a line never allocates, frees or panics, and always ends.

The proofs are about the Stet code, and assume that the buffer really has the size that you give. Three mistakes are outside them, and are checked on every call: an unknown format, an unknown pattern kind, and a buffer that overlaps another argument. Each aborts the program, unless the call is inside `scanline_TRY`.

## What's only tested
The scripts in test/ test the built library from C. On x86-64, they run the first six of these on the code for older processors, and on the code for AVX2 and for AVX-512 if the machine has them.
- Frames at awkward resolutions, and a random ramp at each length up to 16,500 against a plain loop.
- Random marks on lines of random bytes, against a plain model.
- That a bad code or an overlap stops a call before any write, the answers of `describe` and `pixel_size`, and that problems, formats and patterns keep their codes.
- How much stack a call takes.
- That no format takes over ten times as long as another to fill.
- That after the warm-up above, no row of the first frame both misses the blanking and takes 1.5 times as long as the second frame's slowest. That's by medians at 3840x2160, for each pattern and format, with and without marks, in one buffer or two.
- That some ramp reaches each limit in the table of tints, and that dump.c scales each `rgb565` level to the nearest of 0 to 255, as the proof of those limits does.
- That the library imports no allocator, and that dump.c writes the right pictures.

slow/widest.sh fills and marks a line of 2,147,483,647 pixels. slow/blanking.sh checks that the grid's first frame above fits the blanking, on a machine as fast as the Xeon. Nothing checks the other times, or the code's size.

# Scanline
A library for C programs that fills a display's scanlines with test patterns, one line at a time: color bars, grids and ramps, at any resolution. It keeps no state and uses no heap.

## Using it
Save this as example.c.

```c
#include "scanline.h"
#include <stdio.h>

int main(void) {
  static uint8_t buffer[1366 * 4];
  scanline_MutableBytes line = {.data = buffer, .size = sizeof buffer};
  scanline_Resolution resolution = {.width = 1366, .height = 768};
  scanline_Pattern pattern = {
    .kind = scanline_Pattern_horizontal_ramp,
    .horizontal_ramp = {.start = {0, 0, 0}, .end = {.red = 255, .green = 255, .blue = 255}},
  };

  for (int32_t row = 0; row < resolution.height; row++) {
    scanline_NothingOrProblem result =
      scanline_fill(line, row, &resolution, scanline_Format_xrgb8888, &pattern);
    if (result.kind == scanline_NothingOrProblem_failed) {
      scanline_Str why = scanline_describe(result.failed);
      fprintf(stderr, "%.*s\n", (int)why.size, why.data);
      return 1;
    }

    // Hand the line to the controller here.
  }

  printf("blue goes from %d to %d\n", buffer[0], buffer[1365 * 4]);  // blue goes from 0 to 255
}
```

```sh
stet release scanline.stet --lib c -o out
cc -O2 -iquote out example.c out/libscanline.a -Wl,-z,now -o out/example && out/example
```

| Pattern | What it draws |
|-|-|
| `bars` | White, yellow, cyan, green, magenta, red, blue and black, from the left |
| `grid`, with `spacing` and `line_width` | White lines on black. One starts at each multiple of the spacing, and one more ends at each far edge |
| `horizontal_ramp`, with `start` and `end` | A ramp from the first column to the last |
| `vertical_ramp`, with `start` and `end` | A ramp from the first row to the last |

| Format | A pixel's bytes |
|-|-|
| `rgb565` | A little-endian 16-bit word, with red in its top 5 bits and blue in its bottom 5 |
| `rgb888` | Blue, green, red |
| `xrgb8888` | Blue, green, red, zero |

Colors always have 8 bits a channel, and `rgb565` shows the nearest that it has. A line takes the width times `scanline_pixel_size(format)` bytes.

A call is refused with `bad_resolution` or `bad_grid` for a number below 1, with `bad_row` for a row outside the frame, and with `short_buffer` if the whole line doesn't fit. A format or a pattern kind that isn't in the header aborts the program before anything is written, unless the call is inside `scanline_TRY`. So does a buffer that overlaps the resolution or the pattern.

## Dumping frames
hosts/c/dump.c is a small caller that writes a frame as a PPM picture.

```sh
cc -O2 -iquote out hosts/c/dump.c out/libscanline.a -Wl,-z,now -o out/dump
out/dump 1366 767 rgb888 bars > out/bars.ppm
out/dump 853 481 xrgb8888 grid 32 2 > out/grid.ppm
out/dump 1921 1081 rgb565 hramp 000000 ffffff > out/ramp.ppm
```

## Time for a line
These are medians on a Xeon, in the slowest format and with the buffer in the cache. The library has code for three kinds of x86-64 processor, and the Xeon was made to run each, as test/hosts.sh shows. They aren't guarantees, so build hosts/c/bench.c like dump.c and run it on your own bench.

| Pattern | Width | AVX-512 | AVX2 | Older | Standard blanking at 60 Hz |
|-|-|-|-|-|-|
| Bars, grid or vertical ramp | 1920 | 0.09 µs | 0.10 µs | 0.16 µs | 1.9 µs |
| Bars, grid or vertical ramp | 3840 | 0.14 µs | 0.14 µs | 0.22 µs | 0.9 µs |
| Horizontal ramp | 1920 | 0.13 µs | 0.30 µs | 0.87 µs | 1.9 µs |
| Horizontal ramp | 3840 | 0.23 µs | 0.55 µs | **1.6 µs** | 0.9 µs |
| Horizontal ramp | 1921 | 0.54 µs | 0.85 µs | **2.1 µs** | 1.9 µs |
| Horizontal ramp | 3839 | **1.0 µs** | **1.6 µs** | **3.9 µs** | 0.9 µs |

**The times in bold don't fit the blanking.** A horizontal ramp whose width is odd or over 16,384 takes a slower method. At 3840 on an older processor, only RGB888 misses, and the other formats take up to 0.83 µs.

Where a horizontal ramp doesn't fit the blanking, fill it once and reuse the line, since its rows are all the same.

Fill a line of each pattern before scanout starts, since a pattern's first call can take over 1 µs. A grid with very wide lines, or a buffer that isn't aligned to 64 bytes, can take about twice as long as the table says. A call may read back and change what it has written. So the buffer has to be readable, and cached if time matters, and the controller mustn't fetch it until the call returns.

The library is about 80 KB of code, and a call takes under 2 KB of stack, or 2.5 KB inside `scanline_TRY`, if you link with `-Wl,-z,now`, as above. Without that, Linux's dynamic linker looks up `memset` and `memmove` during the first calls that need them. Those calls took about 3.5 KB on the Xeon, and may take more on another processor.

hosts/c/soak.c times whole frames of every pattern and format, from 1366x768 to 7680x4320, in two alternating buffers. Its 6.5 million lines take about 1.5 s on that Xeon.

## What's proved
For every resolution, format and pattern (the claims are on `fill` in scanline.stet, and in proved.stet):
- Nothing is written past the line, or past the buffer. A call is refused in just the cases above, and then names the right problem and writes nothing. Any other call fills the whole line.
- The bars cover the line in the order above, and their widths differ by at most one pixel.
- A grid is white on the first and last row and column and on its other lines, and black everywhere else.
- Filling a line never allocates, frees or panics, and always ends.
- A ramp of two or more pixels, across or down, starts on its start color and ends on its end color, or in `rgb565` the nearest to each. No channel steps backward.
- Each channel of a ramp has the level that's nearest to the straight line between those ends, or the higher of two. So its bands differ in width by at most one pixel, apart from the two at the ends, which may be narrower. Swapping the colors gives the mirror image.
- The fast code for bars, grids and horizontal ramps writes the same bytes as a plain loop over the pixels.

The proofs are about the Stet code, and assume that the buffer really has the size that you give. The codes for the format and the pattern, and that the buffer doesn't overlap the other arguments, are checked on every call.

## What's only tested
test/hosts.sh tests the built library from C. On x86-64, it runs the first four of these on the code for older processors, and on the code for AVX2 and for AVX-512 if the machine has them.
- Frames at awkward resolutions, and a random ramp at each length up to 16,500 against a plain loop.
- That a bad code or an overlap stops a call before any write, and the answers of `describe` and `pixel_size`.
- How much stack a call takes.
- That no format takes over ten times as long as another.
- That the library imports no allocator, and that dump.c writes the right pictures.

slow/widest.sh checks a line of 2,147,483,647 pixels. Nothing checks the times themselves, or the code's size.

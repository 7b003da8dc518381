# Notes
## Open questions
SPEC.md leaves these open. Each has the answer that the library gives today.
- **Which pixel formats does the controller take?** RGB565, RGB888 and XRGB8888, each a little-endian word with blue in its lowest bits.
- **What is "exactly its start color" in RGB565,** which lacks most 8-bit colors? The nearest color that the format has. Black, white and the bars' colors are exact in every format.
- **What if the spacing doesn't put a grid line on the last row or column?** One is added there, at its full width. So the last cell may be smaller than the others, and the last two lines may touch. At width 1366 with a spacing of 4, a grid of 1-pixel lines has a 2-pixel right edge, which could be taken for a fault in the panel. Leaving out the line before the edge would avoid that, but make the last cell larger.
- **Should a gray ramp stay neutral in RGB565?** It doesn't. Each channel is straight in its own levels, and green has twice as many, so a band is tinted by up to 6 parts in 255. Moving green with the others would show only half of its levels.
- **Which level does a ramp's pixel get when it's exactly halfway between two?** The higher. So swapping the colors mirrors the ramp, but a rising and a falling channel may step one pixel apart.
- **Which bars?** The usual eight, at full intensity. A line of fewer than eight pixels leaves some out.
- **How long is the blanking interval?** No limit is promised. README.md has measured times. With AVX2, every pattern fits the standard blanking of 3840x2160 at 60 Hz. A horizontal ramp misses it at an odd width near 3840, or in RGB888 on a processor without AVX2. If the bench needs those, the caller has to fill the line once and reuse it.

## Rules that must always hold
1. Nothing is ever written past the buffer length that I gave.
2. A ramp's first pixel is exactly its start color and its last is exactly its end color, for any length of two or more.
3. No channel of a ramp ever steps backward.
4. Color bars cover the line, and their widths differ by at most one pixel.
5. Grid lines always fall on the first and last row and column.
6. Filling a line never allocates or frees memory, and always returns.
7. A line is either filled completely, or refused and left as it was.
8. No band of a ramp starts a column or a row early or late: each pixel has the level that's nearest to the straight line, or the higher of two.

## Other rules
- A ramp of one pixel has its start color.
- A ramp is straight in the format's levels, with no gamma and no dithering.
- Bar number `n`, counting from 0, starts in column `n * width / 8`, rounded up.
- A grid whose lines are at least as wide as its spacing is solid white, and isn't refused.
- A call that has several problems names the first of `bad_resolution`, `bad_row`, `bad_grid` and `short_buffer`.

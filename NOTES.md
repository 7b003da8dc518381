# Notes
## Open questions
None.

## Rules that must always hold
The rules of bars, grids and ramps are about the line before it's marked.

1. Nothing is ever written past the buffer length that I gave.
2. A ramp's first pixel is exactly its start color and its last is exactly its end color, for any length of two or more.
3. No channel of a ramp ever steps backward.
4. Color bars cover the line, and their widths differ by at most one pixel.
5. Grid lines always fall on the first and last row and column.
6. Filling or marking a line never allocates or frees memory, and always returns.
7. A line is either filled or marked completely, or refused and left as it was.
8. No band of a ramp starts a column or a row early or late: each pixel has the level that's nearest to the straight line, or the higher of two.
9. Marking changes only the marks' own pixels, and never the frame's first or last row or column, or anything past the line.
10. In every frame the box is whole and clear of the stamp, and from one frame to the next it moves by exactly its steps.
11. Every stamp shows its own frame and row.
12. An outline never changes a pixel of the box, or where the box is.
13. Without an outline, a line gets just the stamp and the box.
14. No ramp between two grays is tinted more than README.md says.

## Other rules
- A ramp of one pixel has its start color.
- A ramp is straight in the format's levels, with no gamma and no dithering.
- Bar number `n`, counting from 0, starts in column `n * width / 8`, rounded up. A line of fewer than eight pixels leaves some bars out.
- The line at a grid's far edge has its full width wherever the spacing falls. So the last cell may be smaller than the others, and the last two lines may touch.
- A grid whose lines are at least as wide as its spacing is solid white, and isn't refused.
- A call to fill that has several problems names the first of `bad_resolution`, `bad_row`, `bad_grid` and `short_buffer`.
- A problem keeps its code in C when others are added.
- To dump.c, a size below 1, a negative frame, step or thickness, or an outline without a box, is bad usage, and it exits with 2. Marks that don't fit the frame are a refusal: it prints the reason, writes no picture and exits with 1.

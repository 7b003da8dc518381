# Notes
## Open questions
None.

## Rules that must always hold
The rules of bars, grids and ramps are about the line before it's marked.

1. A call changes only the bytes that it's meant to, and never any past the line or past the buffer length that I gave. Filling writes the whole line. Marking writes all of the marks' own pixels and no others, and never the frame's first or last row or column. A call that's refused writes nothing.
2. Filling or marking a line never allocates or frees memory, and always returns.
3. Color bars cover the line, and their widths differ by at most one pixel.
4. Grid lines always fall on the first and last row and column.
5. A ramp of two or more pixels starts exactly on its start color and ends exactly on its end color, and no channel ever steps backward. Each pixel has the level that's nearest to the straight line, or the higher of two, so no band starts a column or a row early or late.
6. No ramp between two grays is tinted more than README.md says.
7. Every stamp shows its own frame and row.
8. In every frame the box is whole and clear of the stamp, and from one frame to the next it moves by exactly its steps. An outline never changes a pixel of the box, or where the box is.

## Other rules
- A ramp of one pixel has its start color.
- A ramp is straight in the format's levels, with no gamma and no dithering.
- Bar number `n`, counting from 0, starts in column `n * width / 8`, rounded up.
- The line at a grid's far edge has its full width wherever the spacing falls. So the last cell may be smaller than the others, and the last two lines may touch.
- A grid whose lines are at least as wide as its spacing is solid white, and isn't refused.
- A problem keeps its code in C when others are added.
- To dump.c, a size below 1, a negative frame, step or thickness, or an outline without a box, is bad usage, and it exits with 2. Marks that don't fit the frame are a refusal: it prints the reason, writes no picture and exits with 1.

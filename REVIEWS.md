# Reviews
## 2027-01-07, of 75b736c
One small bug: a gray ramp in RGB565 can be tinted more than NOTES.md allows. I found none in bars, grids, marks or dump.c.

### Bug
**A gray ramp in RGB565 is tinted by up to 11 parts in 255, and NOTES.md says up to 6.**
- Input: `dump 1920 1 rgb565 hramp 000000 989898`.
- Right answer: no pixel's channels differ by more than 6, since NOTES.md says that "a gray ramp in RGB565 is tinted by up to 6 parts in 255". An engineer who goes by that would blame the panel for any more.
- What it did: column 1642 is `7b867b` (the word 7C2F), so green is 11 above red and blue.
- Everyday ramps do it too. `101010 ebebeb` has `cec6ce` in column 1600, which is 8 apart, and `000000 808080` has `847d84` in column 1860, which is 7. At this width, 51,408 of the 65,536 pairs of grays exceed 6, and none exceeds 11. Black to white keeps to 6.
- These pixels do keep rules 2 and 8, so the note and those rules disagree.

### For the owner to decide
README.md or NOTES.md already names each of these.
1. **An old program can get an outline, or a refusal, when it's compiled again,** though the ticket says that it gets none. Mine took a `scanline_Marks` from `malloc`, and set every field of the old box to the ticket's case 1. With the library at d478c2d it draws the 3x2 box. Now, where the memory had held bytes of 20 in hex, it also paints the rest of the frame inside its edges, with no warning. Where it had held A5, it's refused with `bad_box`. Also, `scanline_MovingBox b = {3, 2, 2, 1, {255, 0, 0}};` no longer compiles with gcc's `-Wextra -Werror`.
2. **The outline is cut off at the frame's edges and at the stamp.** With `dump 20 12 rgb888 vramp 000000 000000 box 3 2 2 1 ff0000 outline 1 00ff00`, it has no top or left side. A box with a step down of 0 stays at the top, so it never has a top side. An engineer could take that for cropping by the panel.

### What I tried
All of it ran from C, on the library that `stet release` builds. The first three ran on its code for AVX-512, for AVX2 and for older processors.
- A million random calls to fill and mark, from four threads, against a model of my own. They had widths up to 3 million, heights and thicknesses up to `INT32_MAX`, frames up to `INT64_MAX`, rows at each edge of the box and its outline, junk in the unused fields, and buffers that were unaligned or touched a guard page at either end. Every byte matched.
- Calls from a constructor and from a signal handler, in another floating-point mode, and four threads stopping calls inside `scanline_TRY`. All gave the right line, and the first `scanline_TRY` took no heap.
- Times at widths of 1920 and 3840, over grid spacings, line widths, stamp cells, thicknesses and three alignments. They agree with README.md, and no box with an outline took over 0.3 µs. hosts/c/stack.c peaked at 1,984 bytes, or at just 2,048 when it was itself compiled with `-O0`.
- Each pattern, with random marks, at a width of 2,147,483,647 with AVX-512, and of one less on the code for older processors. Every byte matched.
- dump.c with odd, missing and extra words, frames of 1x1 to 3x3, and a full disk. With no outline, or a thickness of 0, twelve marked pictures matched those of d478c2d byte for byte.
- README.md's example as C99, linked statically, with link-time optimization and with sanitizers.

## 2027-01-07, a second review, of 92e81f7
I found no new bug. The tinted gray ramp above is still there, and the two questions above are still open.

### For the owner to decide
**README.md's warm-up can leave one line of a grid's first frame too slow for the blanking.** README.md says to "fill a line of each pattern" before scanout, and not which line. It also says that its times aren't guarantees, so I don't count this as a bug.
- Input: in a new process, warm up with row 0 of a grid with spacing 64 and line width 2, at 3840x2160 in RGB888. Then fill rows 0 to 3, and time each.
- What it did: row 2, the first that isn't solid white, took a median of 1.2 µs with AVX-512 or AVX2, and 1.4 µs on the code for older processors. The blanking is 0.9 µs, and at least 88% of 500 runs missed it on each. The pixels don't depend on this.
- Warming up with row 0 of all four patterns and a marked line brought that to 0.8 or 0.9 µs, and 8% to 29% of runs still missed.
- Warming up with row 5 of the grid brought it to 0.5 µs, and with a whole frame to 0.3 µs. Under 2% of those runs missed. Should README.md ask for a whole frame?

### What I tried
I looked where the first review didn't, from C, on the library that `stet release` builds. All but the last three ran on its code for AVX-512, for AVX2 and for older processors.
- A million horizontal ramps against a model of my own, with colors that random ones seldom give: channels that move equally far, in every mix of rising, falling and still, and every pair of ends for a channel. They covered every width up to 16,400, and more heavily the widths where the method changes. Every pixel matched.
- Every grid spacing and line width at widths up to 200, in each format, which is 4 million lines. Every pixel matched.
- Writes that put back the same byte, which comparing can't see. With a read-only page straight after the line, but inside the buffer, neither filling nor marking wrote to it at any width up to 16,384.
- A process's very first call, made by four threads at once, or on a painted stack. The lines were right, and the stack peaked at 1,984 bytes, or 2,288 inside `scanline_TRY`. A call that was stopped took less.
- Lines filled at a real scanout's pace, and buffers beside unmapped pages. The pages made no difference that I could tell from noise. At that pace, the medians of bars, grids and vertical ramps were up to about three times README.md's, and well inside the blanking. The machine was too noisy to judge the slowest lines.
- 30,000 random fills and marks under valgrind, which can't run the code for AVX-512. None read or wrote a byte outside the line or the marks, or branched on an unset field that it didn't need. No filled line depended on the buffer's old bytes.
- 3,000 dumped frames read back as a camera would, across frames 65,536, 2^31 and 2^32 and up to `INT64_MAX`. Every stamp decoded to its frame and row, and the box was whole and moved by its steps.
- Callers in C++, in a shared object that Python loads, and with `-Os`, `-ffast-math`, `-static-pie` or the gold linker. Also a null buffer of size 0, and README.md's two examples put together. All worked.

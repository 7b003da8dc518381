#!/bin/sh
# Checks that every row of a grid's first frame fits the blanking after README.md's warm-up, with and
# without marks. That depends on the machine, so the gate doesn't run it. Run it from the package's
# folder.
set -eu

stet build --lib c scanline.stet -o dist/c
cc -O2 -iquote dist/c hosts/c/tests/first_frame.c dist/c/libscanline.a -Wl,-z,now -o dist/first_frame
dist/first_frame 100 > dist/first_frame.txt || { cat dist/first_frame.txt >&2; exit 1; }

# The sixth word is the median of the first frame's slowest row, in nanoseconds.
awk '$1 == "grid" && $2 == "rgb888" { print; if ($6 < 900) fitting++ } END { exit fitting != 4 }' \
  dist/first_frame.txt

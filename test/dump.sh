#!/bin/sh
# Tests the pictures that dump.c writes, and what it does with bad arguments.
. test/support/pictures.sh

# Checks that dump exits with some status, writes no picture, and prints an error that matches a
# pattern.
expect_error() {
  expected=$1
  pattern=$2
  shift 2
  status=0
  dump "$@" > "$work/frame.ppm" 2> "$work/error.txt" || status=$?
  test "$status" = "$expected" || fail "dump $*: exited with $status"
  test ! -s "$work/frame.ppm" || fail "dump $*: wrote a picture"
  case $(cat "$work/error.txt") in
    $pattern) ;;
    *) fail "dump $*: printed $(cat "$work/error.txt")" ;;
  esac
}

expect_usage() { expect_error 2 "usage: dump *" "$@"; }

expect_full_device() {
  status=0
  dump "$@" > /dev/full 2> "$work/error.txt" || status=$?
  test "$status" = 1 || fail "dump $* > /dev/full: exited with $status"
  head -n 1 "$work/error.txt" | grep -q "^dump: can't write the frame" ||
    fail "dump $* > /dev/full: printed $(cat "$work/error.txt")"
}

# Checks a large frame against the pixels on standard input.
expect_pixels() {
  pixels_of "$@" > "$work/got.txt"
  cmp - "$work/got.txt" || fail "dump $*: the pixels are wrong"
}

# Prints each level from 0 to the argument as the nearest of 00 to ff.
scaled_levels() {
  seq 0 "$1" | awk -v top="$1" '{ printf "%02x\n", int($1 * 255 / top + 0.5) }'
}

# Patterns

for format in rgb565 rgb888 xrgb8888; do
  expect_frame "ffffff ffffff ffff00 00ffff 00ff00 ff00ff ff0000 0000ff 000000" 9 1 $format bars
  expect_frame "ffffff ffffff ffffff ffffff 000000 ffffff ffffff ffffff ffffff" 3 3 $format grid 7 1
  expect_frame "ff0000 ff0000 0000ff 0000ff" 2 2 $format vramp ff0000 0000ff
done

expect_frame "ffffff ffff00 00ff00 ff00ff 0000ff" 5 1 rgb888 bars
expect_frame "ffffff ffff00 00ffff 00ff00 ff00ff ff0000 0000ff" 7 1 rgb565 bars
expect_frame "ff8000 809601 00ab01" 3 1 rgb888 hramp FF8000 00aB01
expect_frame "000000 555555 aaaaaa ffffff" 4 1 rgb888 hramp 000000 ffffff
expect_frame "0000ff 5255ad adaa52 ffff00" 4 1 rgb565 hramp 0000ff ffff00

grid="853 481 rgb888 grid 32 2"
test "$(dump $grid | cksum)" = "1188457994 1230894" || fail "dump $grid: the checksum has changed"

# Gray ramps

expect_column 1642 7b867b 1920 1 rgb565 hramp 000000 989898
expect_column 1600 cec6ce 1920 1 rgb565 hramp 101010 ebebeb
expect_column 712 635d63 1920 1 rgb565 hramp 000000 ffffff
expect_column 1207 635d63 1920 1 rgb565 hramp ffffff 000000
expect_frame "5a555a 847984 a5a2a5 cec6ce efebef" 5 1 rgb565 hramp 575757 ebebeb
expect_frame "5a555a 847984 a5a2a5 cec6ce efebef" 1 5 rgb565 vramp 575757 ebebeb
expect_frame "$(yes 949a94 | head -n 1920 | xargs)" 1920 1 rgb565 hramp 989898 989898

expect_tint 8 1920 1 rgb565 hramp 101010 ebebeb
expect_tint 0 1920 1 rgb888 hramp 101010 ebebeb
expect_tint 0 1920 1 xrgb8888 hramp 101010 ebebeb

# The limits on a tint are proved on dump's scale, where each level is the nearest of 0 to 255.
expect_frame "$(scaled_levels 31 | sed 's/.*/&00&/' | xargs)" 32 1 rgb565 hramp 000000 ff00ff
expect_frame "$(scaled_levels 63 | sed 's/.*/00&00/' | xargs)" 64 1 rgb565 hramp 000000 00ff00

# Marks

expect_frame "000000 000000 000000 000000 000000 ff0000 000000 000000 000000 000000 000000 000000" \
  4 3 rgb565 vramp 000000 000000 box 1 1 1 0 ff0000
expect_frame "000000 000000 000000 000000 000000 000000 ff0000 000000 000000 000000 000000 000000" \
  4 3 rgb565 vramp 000000 000000 frame 9223372036854775807 box 1 1 1 0 ff0000

# A frame's number alone draws nothing.
pixels_of $grid > "$work/grid.txt"
expect_pixels $grid frame 100 < "$work/grid.txt"

# The marked picture is the plain one with a box, and a stamp on each inner row. In Gray code, frame
# 100 is 1010110.
marked="$grid frame 100 stamp 2 box 40 30 9 7 ff0000"
awk '{
  row = NR - 1
  cells = "10" "0000000001010110"
  for (bit = 32768; bit >= 1; bit /= 2) cells = cells int(row / bit) % 2
  for (x = 0; x < NF; x++) {
    pixel = $(x + 1)
    if (row >= 1 && row <= 479 && x >= 1 && x <= 68) {
      pixel = substr(cells, int((x + 1) / 2), 1) == "1" ? "ffffff" : "000000"
    }
    if (row >= 197 && row <= 226 && x >= 645 && x <= 684) pixel = "ff0000"
    printf "%s ", pixel
  }
  print ""
}' "$work/grid.txt" > "$work/marked.txt"
expect_pixels $marked < "$work/marked.txt"

# The outlined picture is the marked one, with yellow round the box.
awk '{
  row = NR - 1
  for (x = 0; x < NF; x++) {
    pixel = $(x + 1)
    if (row >= 194 && row <= 229 && x >= 642 && x <= 687 && pixel != "ff0000") pixel = "ffff00"
    printf "%s ", pixel
  }
  print ""
}' "$work/marked.txt" > "$work/outlined.txt"
expect_pixels $marked outline 3 ffff00 < "$work/outlined.txt"
expect_pixels $marked outline 0 ffff00 < "$work/marked.txt"

# An outline that doesn't fit is cut off, and not refused.
expect_frame "000000 000000 000000 000000 000000 ff0000 ffff00 000000 000000 000000 000000 000000" \
  4 3 rgb565 vramp 000000 000000 box 1 1 1 0 ff0000 outline 2147483647 ffff00

# Marks that don't fit

bad_stamp="dump: a stamp's cell width must be at least 1, and it must fit inside the frame's edges"
bad_box="dump: a box's size must be at least 1 and its steps and outline thickness at least 0, with room for a step"
expect_error 1 "$bad_stamp" 35 8 rgb888 bars stamp 1
expect_error 1 "$bad_box" 12 5 rgb888 bars box 3 2 8 1 ff0000
expect_error 1 "$bad_box" 12 5 rgb888 bars box 3 2 8 1 ff0000 outline 1 ffff00
dump 36 8 rgb888 bars frame 0 stamp 1 > /dev/null  # This one only just fits.

# A full device

# A small picture isn't written until the end, and a large one is written on the way.
expect_full_device 4 4 rgb888 bars
expect_full_device 1920 1080 rgb888 bars

# Bad usage

expect_usage
expect_usage 0 4 rgb888 bars
expect_usage 4 2147483648 rgb888 bars
expect_usage 4 4 yuv bars
expect_usage 4 4 rgb888 grid 4
expect_usage 4 4 rgb888 grid 0 1
expect_usage 4 4 rgb888 grid 4 0
expect_usage 4 4 rgb888 hramp 000000 white
expect_usage 4 4 rgb888 hramp 0xffff 000000
expect_usage 4 4 rgb888 dramp 000000 ffffff

expect_usage 36 8 rgb888 bars 1
expect_usage 36 8 rgb888 bars frame
expect_usage 36 8 rgb888 bars frame ""
expect_usage 36 8 rgb888 bars frame -1
expect_usage 36 8 rgb888 bars frame 9223372036854775808
expect_usage 36 8 rgb888 bars frame 1 frame 2
expect_usage 36 8 rgb888 bars stamp 0
expect_usage 36 8 rgb888 bars stamp 1 frame 2
expect_usage 40 8 rgb888 bars box 1 1 0 0 ff0000 stamp 1
expect_usage 36 8 rgb888 bars box 1 1 0 0
expect_usage 36 8 rgb888 bars box 0 1 0 0 ff0000
expect_usage 36 8 rgb888 bars box 1 1 -1 0 ff0000
expect_usage 36 8 rgb888 bars box 1 1 0 2147483648 ff0000

expect_usage 853 481 rgb888 bars outline 3 ffff00
expect_usage 853 481 rgb888 bars frame 10 box 40 30 9 7 ff0000 outline -1 ffff00
expect_usage 36 8 rgb888 bars stamp 1 outline 0 ffff00
expect_usage 36 8 rgb888 bars outline 1 ffff00 box 1 1 0 0 ff0000
expect_usage 36 8 rgb888 bars box 1 1 0 0 ff0000 outline 1
expect_usage 36 8 rgb888 bars box 1 1 0 0 ff0000 outline 0 yellow
expect_usage 36 8 rgb888 bars box 1 1 0 0 ff0000 outline 2147483648 ffff00
expect_usage 36 8 rgb888 bars box 1 1 0 0 ff0000 outline 1 ffff00 outline 1 ffff00

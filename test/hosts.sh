#!/bin/sh
# Builds the library and the C programs that call it, and tests them. It runs in the package's folder.
set -eu

stet build --lib c scanline.stet -o dist/c

# Takes a program, a build's folder in dist/, and any more arguments for cc.
compile() {
  name=$1
  library=dist/$2
  shift 2
  cc -O2 -Wall -Wextra -Werror -iquote "$library" "hosts/c/$name.c" "$@" \
    "$library/libscanline.a" -Wl,-z,now -o "dist/${name##*/}"
}

check_build() {
  for program in check ramps marks stack pace first_frame; do compile tests/$program "$@"; done
  dist/check
  dist/ramps 1
  dist/marks
  dist/stack
  dist/pace
  dist/first_frame 11 > dist/first_frame.txt || { cat dist/first_frame.txt >&2; exit 1; }
}

check_build c

# On x86-64, the vector code has a copy for AVX-512, one for AVX2 and one for older processors.
if [ "$(uname -m)" = x86_64 ]; then
  stet build --lib c scanline.stet --no-avx512 -o dist/avx2
  check_build avx2
  check_build c hosts/c/support/no_avx2.c -Wl,--wrap=scanline_stet_set_processor_level
fi

compile dump c
compile tests/wide c
compile timing/bench c  # Times vary by machine, so these two are only run by hand.
compile timing/soak c

dist/wide 16777259  # slow/widest.sh goes up to the limit.

# The warm-up that README.md gives to copy is the one that first_frame.c times.
warm_up_in() { sed -n '/^static bool warm_up(/,/^}/p' "$1"; }
test "$(warm_up_in README.md)" = "$(warm_up_in hosts/c/warm_up.h)" ||
  { echo "README.md's warm_up isn't the one in hosts/c/warm_up.h" >&2; exit 1; }

# The claims cover the library's own code. This covers the runtime that's linked with it.
nm -u dist/c/libscanline.a > dist/imports
if grep -E 'alloc|free|memalign|mmap|brk' dist/imports; then
  echo "the library imports an allocator" >&2
  exit 1
fi

# Checks a small frame's header, and its pixels as RRGGBB.
expect_frame() {
  pixels=$1
  shift
  dist/dump "$@" > dist/frame.ppm
  test "$(head -n 3 dist/frame.ppm | xargs)" = "P6 $1 $2 255"
  got=$(tail -n +4 dist/frame.ppm | od -An -v -tx1 | tr -d ' \n' | fold -w 6 | xargs)
  test "$got" = "$pixels" || { echo "dump $*: got $got" >&2; exit 1; }
}

expect_exit() {
  expected=$1
  shift
  status=0
  dist/dump "$@" > /dev/null 2>&1 || status=$?
  test "$status" = "$expected" || { echo "dump $*: exited with $status" >&2; exit 1; }
}

for format in rgb565 rgb888 xrgb8888; do
  expect_frame "ffffff ffffff ffff00 00ffff 00ff00 ff00ff ff0000 0000ff 000000" 9 1 $format bars
  expect_frame "ffffff ffffff ffffff ffffff 000000 ffffff ffffff ffffff ffffff" 3 3 $format grid 7 1
  expect_frame "ff0000 ff0000 0000ff 0000ff" 2 2 $format vramp ff0000 0000ff
done

expect_frame "000000 555555 aaaaaa ffffff" 4 1 rgb888 hramp 000000 ffffff
expect_frame "0000ff 5255ad adaa52 ffff00" 4 1 rgb565 hramp 0000ff ffff00

expect_exit 2
expect_exit 2 0 4 rgb888 bars
expect_exit 2 4 2147483648 rgb888 bars
expect_exit 2 4 4 yuv bars
expect_exit 2 4 4 rgb888 grid 4
expect_exit 2 4 4 rgb888 hramp 000000 white

# Marks

expect_frame "000000 000000 000000 000000 000000 ff0000 000000 000000 000000 000000 000000 000000" \
  4 3 rgb565 vramp 000000 000000 box 1 1 1 0 ff0000
expect_frame "000000 000000 000000 000000 000000 000000 ff0000 000000 000000 000000 000000 000000" \
  4 3 rgb565 vramp 000000 000000 frame 9223372036854775807 box 1 1 1 0 ff0000

# Prints a picture's pixels as RRGGBB, a row to a line.
rows_of() {
  tail -n +4 "$1" | od -An -v -tx1 -w"$(($2 * 3))" | sed -E 's/ (..) (..) (..)/\1\2\3 /g'
}

# The plain picture's checksum is from before there were marks.
dist/dump 853 481 rgb888 grid 32 2 > dist/plain.ppm
test "$(cksum < dist/plain.ppm)" = "1188457994 1230894"
dist/dump 853 481 rgb888 grid 32 2 frame 100 | cmp - dist/plain.ppm

# The marked picture is the plain one with a box, and a stamp on each inner row. In Gray code, frame
# 100 is 1010110.
dist/dump 853 481 rgb888 grid 32 2 frame 100 stamp 2 box 40 30 9 7 ff0000 > dist/marked.ppm
rows_of dist/plain.ppm 853 | awk '{
  row = NR - 1
  cells = "10" "0000000001010110"
  for (bit = 32768; bit >= 1; bit /= 2) cells = cells int(row / bit) % 2
  for (x = 0; x < NF; x++) {
    pixel = $(x + 1)
    if (row >= 1 && row <= 479 && x >= 1 && x <= 68) {
      pixel = substr(cells, int((x + 1) / 2), 1) == "1" ? "ffffff" : "000000"
    }
    if (row >= 197 && row <= 226 && x >= 645 && x <= 684) pixel = "ff0000"
    printf "%s ", pixel
  }
  print ""
}' > dist/expected.txt
rows_of dist/marked.ppm 853 | cmp - dist/expected.txt

# Checks that dump prints a reason and no picture.
expect_refusal() {
  reason=$1
  shift
  expect_exit 1 "$@"
  got=$(dist/dump "$@" 2>&1) || true
  test "$got" = "dump: $reason" || { echo "dump $*: printed $got" >&2; exit 1; }
}

expect_refusal "a stamp's cell width must be at least 1, and it must fit inside the frame's edges" \
  35 8 rgb888 bars stamp 1
expect_refusal "a box's size must be at least 1 and its steps and outline thickness at least 0, with room for a step" \
  12 5 rgb888 bars box 3 2 8 1 ff0000

expect_exit 0 36 8 rgb888 bars frame 0 stamp 1
expect_exit 2 36 8 rgb888 bars 1
expect_exit 2 36 8 rgb888 bars frame
expect_exit 2 36 8 rgb888 bars frame ""
expect_exit 2 36 8 rgb888 bars frame -1
expect_exit 2 36 8 rgb888 bars frame 9223372036854775808
expect_exit 2 36 8 rgb888 bars frame 1 frame 2
expect_exit 2 36 8 rgb888 bars stamp 0
expect_exit 2 36 8 rgb888 bars stamp 1 frame 2
expect_exit 2 40 8 rgb888 bars box 1 1 0 0 ff0000 stamp 1
expect_exit 2 36 8 rgb888 bars box 1 1 0 0
expect_exit 2 36 8 rgb888 bars box 0 1 0 0 ff0000
expect_exit 2 36 8 rgb888 bars box 1 1 -1 0 ff0000
expect_exit 2 36 8 rgb888 bars box 1 1 0 2147483648 ff0000

# Outlines

# The outlined picture is the marked one, with yellow round the box.
marked="853 481 rgb888 grid 32 2 frame 100 stamp 2 box 40 30 9 7 ff0000"
dist/dump $marked outline 3 ffff00 > dist/outlined.ppm
rows_of dist/marked.ppm 853 | awk '{
  row = NR - 1
  for (x = 0; x < NF; x++) {
    pixel = $(x + 1)
    if (row >= 194 && row <= 229 && x >= 642 && x <= 687 && pixel != "ff0000") pixel = "ffff00"
    printf "%s ", pixel
  }
  print ""
}' > dist/expected.txt
rows_of dist/outlined.ppm 853 | cmp - dist/expected.txt
dist/dump $marked outline 0 ffff00 | cmp - dist/marked.ppm

# An outline that doesn't fit is cut off, and not refused.
expect_frame "000000 000000 000000 000000 000000 ff0000 ffff00 000000 000000 000000 000000 000000" \
  4 3 rgb565 vramp 000000 000000 box 1 1 1 0 ff0000 outline 2147483647 ffff00

expect_exit 1 12 5 rgb888 bars box 3 2 8 1 ff0000 outline 1 ffff00
expect_exit 2 853 481 rgb888 bars outline 3 ffff00
expect_exit 2 853 481 rgb888 bars frame 10 box 40 30 9 7 ff0000 outline -1 ffff00
expect_exit 2 36 8 rgb888 bars stamp 1 outline 0 ffff00
expect_exit 2 36 8 rgb888 bars outline 1 ffff00 box 1 1 0 0 ff0000
expect_exit 2 36 8 rgb888 bars box 1 1 0 0 ff0000 outline 1
expect_exit 2 36 8 rgb888 bars box 1 1 0 0 ff0000 outline 0 yellow
expect_exit 2 36 8 rgb888 bars box 1 1 0 0 ff0000 outline 2147483648 ffff00
expect_exit 2 36 8 rgb888 bars box 1 1 0 0 ff0000 outline 1 ffff00 outline 1 ffff00

# Tints

# Checks a frame's greatest tint. A pixel's tint is its highest channel less its lowest.
expect_tint() {
  tint=$1
  shift
  dist/dump "$@" > dist/frame.ppm
  got=$(tail -n +4 dist/frame.ppm | od -An -v -tu1 -w3 | awk '{
    for (a = 1; a <= 3; a++) for (b = 1; b <= 3; b++) if ($a - $b > tint) tint = $a - $b
  } END { print tint + 0 }')
  test "$got" = "$tint" || { echo "dump $*: the tint is $got, not $tint" >&2; exit 1; }
}

# Checks one pixel of a line, as RRGGBB.
expect_column() {
  column=$1
  pixel=$2
  shift 2
  dist/dump "$@" > dist/frame.ppm
  got=$(rows_of dist/frame.ppm "$1" | cut -d ' ' -f $((column + 1)))
  test "$got" = "$pixel" || { echo "dump $*: column $column is $got" >&2; exit 1; }
}

expect_column 1642 7b867b 1920 1 rgb565 hramp 000000 989898
expect_column 1600 cec6ce 1920 1 rgb565 hramp 101010 ebebeb
expect_column 712 635d63 1920 1 rgb565 hramp 000000 ffffff
expect_column 1207 635d63 1920 1 rgb565 hramp ffffff 000000
expect_frame "5a555a 847984 a5a2a5 cec6ce efebef" 5 1 rgb565 hramp 575757 ebebeb
expect_frame "5a555a 847984 a5a2a5 cec6ce efebef" 1 5 rgb565 vramp 575757 ebebeb
expect_frame "$(yes 949a94 | head -n 1920 | xargs)" 1920 1 rgb565 hramp 989898 989898

# Prints the limit that README.md's table gives for some ends and a format.
stated_tint() {
  if [ "$2" = rgb565 ]; then field=3; else field=4; fi
  grep "^| $1" README.md | cut -d '|' -f $field | xargs
}

# These ramps reach the limits that proved.stet proves, so README.md can't give any others.
for format in rgb565 rgb888 xrgb8888; do
  expect_tint "$(stated_tint "Any two grays" $format)" 1920 1 $format hramp 000000 989898
  expect_tint "$(stated_tint "Any two grays" $format)" 5 1 $format hramp 575757 ebebeb
  expect_tint "$(stated_tint "Any two grays" $format)" 1 5 $format vramp 575757 ebebeb
  expect_tint "$(stated_tint "Black and white" $format)" 1920 1 $format hramp 000000 ffffff
  expect_tint "$(stated_tint "Black and white" $format)" 1920 1 $format hramp ffffff 000000
  expect_tint "$(stated_tint "One gray and itself" $format)" 1920 1 $format hramp 989898 989898
done

expect_tint 8 1920 1 rgb565 hramp 101010 ebebeb
expect_tint 0 1920 1 rgb888 hramp 101010 ebebeb
expect_tint 0 1920 1 xrgb8888 hramp 101010 ebebeb

# The limits are on dump's scale, where each level is the nearest of 0 to 255.
scaled_levels() {
  seq 0 "$1" | awk -v top="$1" '{ printf "%02x\n", int($1 * 255 / top + 0.5) }'
}

expect_frame "$(scaled_levels 31 | sed 's/.*/&00&/' | xargs)" 32 1 rgb565 hramp 000000 ff00ff
expect_frame "$(scaled_levels 63 | sed 's/.*/00&00/' | xargs)" 64 1 rgb565 hramp 000000 00ff00

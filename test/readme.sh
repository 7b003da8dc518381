#!/bin/sh
# Tests what README.md gives to copy or to rely on.
. test/support/pictures.sh

warm_up_in() { sed -n '/^static bool warm_up(/,/^}/p' "$1"; }

# Prints the limit that README.md's table gives for some ends and a format.
stated_tint() {
  if [ "$2" = rgb565 ]; then field=3; else field=4; fi
  grep "^| $1" README.md | cut -d '|' -f $field | xargs
}

# The warm-up that README.md gives to copy is the one that first_frame.c times.
test "$(warm_up_in README.md)" = "$(warm_up_in hosts/c/warm_up.h)" ||
  fail "README.md's warm_up isn't the one in hosts/c/warm_up.h"

# These ramps reach the limits that proved.stet proves, so README.md can't give any others.
for format in rgb565 rgb888 xrgb8888; do
  expect_tint "$(stated_tint "Any two grays" $format)" 1920 1 $format hramp 000000 989898
  expect_tint "$(stated_tint "Any two grays" $format)" 5 1 $format hramp 575757 ebebeb
  expect_tint "$(stated_tint "Any two grays" $format)" 1 5 $format vramp 575757 ebebeb
  expect_tint "$(stated_tint "Black and white" $format)" 1920 1 $format hramp 000000 ffffff
  expect_tint "$(stated_tint "Black and white" $format)" 1920 1 $format hramp ffffff 000000
  expect_tint "$(stated_tint "One gray and itself" $format)" 1920 1 $format hramp 989898 989898
done

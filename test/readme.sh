#!/bin/sh
# Tests what README.md gives to copy or to rely on.
. test/support/pictures.sh

# Prints README.md's block of C that starts with some text.
block() {
  awk -v start="$1" '
    /^```/ { is_first = $0 == "```c"; is_wanted = 0; next }
    is_first { is_first = 0; is_wanted = index($0, start) == 1 }
    is_wanted { print; was_found = 1 }
    END { exit !was_found }' README.md || fail "README.md has no block that starts with $1"
}

# Adds standard input to example.c, just before the line that has some text.
add_before() {
  cat > "$work/addition.c"
  test -s "$work/addition.c" || fail "there's nothing to add before $1"
  awk -v text="$1" '
    NR == FNR { addition = addition $0 "\n"; next }
    index($0, text) { printf "%s", addition; places++ }
    { print }
    END { exit places != 1 }' "$work/addition.c" "$work/example.c" > "$work/joined.c" ||
    fail "example.c doesn't have just one line with $1"
  mv "$work/joined.c" "$work/example.c"
}

run_example() {
  compile "$work/example.c"
  got=$("$work/example")
  test "$got" = "blue goes from 0 to 255" || fail "example.c printed $got"
}

warm_up_in() { sed -n '/^static bool warm_up(/,/^}/p' "$1"; }

# Prints the limit that README.md's table gives for some ends and a format.
stated_tint() {
  if [ "$2" = rgb565 ]; then field=3; else field=4; fi
  grep "^| $1" README.md | cut -d '|' -f $field | xargs
}

# The example runs as it's shown, and with the marking and the warm-up added where README.md says.
block '#include' > "$work/example.c"
run_example

block 'int64_t frame' | add_before '// Hand the line'
run_example

block '// Takes the buffers' | add_before 'int main'
block 'if (!warm_up' | add_before 'for (int32_t row = 0'
run_example

# So it does with the marks moved above the warm-up, and passed to it.
block '#include' > "$work/example.c"
block '// Takes the buffers' | add_before 'int main'
block 'int64_t frame' | sed '/^$/,$d' | add_before 'for (int32_t row = 0'
block 'if (!warm_up' | sed 's/NULL/\&marks/' | add_before 'for (int32_t row = 0'
block 'int64_t frame' | sed '1,/^$/d' | add_before '// Hand the line'
run_example

# The warm-up that README.md gives to copy is the one that first_frame.c times.
test "$(warm_up_in README.md)" = "$(warm_up_in hosts/c/warm_up.h)" ||
  fail "README.md's warm_up isn't the one in hosts/c/warm_up.h"

# These ramps reach the limits that proved.stet proves, so README.md can't give any others.
for format in rgb565 rgb888 xrgb8888; do
  expect_tint "$(stated_tint "Any two grays" $format)" 1920 1 $format hramp 000000 989898
  expect_tint "$(stated_tint "Any two grays" $format)" 5 1 $format hramp 575757 ebebeb
  expect_tint "$(stated_tint "Any two grays" $format)" 1 5 $format vramp 575757 ebebeb
  expect_tint "$(stated_tint "Black and white" $format)" 1920 1 $format hramp 000000 ffffff
  expect_tint "$(stated_tint "Black and white" $format)" 1920 1 $format hramp ffffff 000000
  expect_tint "$(stated_tint "One gray and itself" $format)" 1920 1 $format hramp 989898 989898
done

#!/bin/sh
# Compares the built library's times with each other, which hardly depends on the machine.
. test/support/build.sh

for processor in $processors; do
  build_library $processor
  run_c_test pace
  run_c_test first_frame 11 > "$work/first_frame.txt" || fail "$(cat "$work/first_frame.txt")"
done

# These only print times, so they're run by hand.
build_library
compile hosts/c/timing/bench.c
compile hosts/c/timing/soak.c

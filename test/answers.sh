#!/bin/sh
# Tests the lines that the built library writes, and the calls that it refuses, from C.
. test/support/build.sh

for processor in $processors; do
  build_library $processor
  run_c_test check
  run_c_test ramps 1
  run_c_test marks
done

build_library
run_c_test warming_up
run_c_test wide 16777259  # slow/widest.sh goes up to the limit.

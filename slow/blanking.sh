#!/bin/sh
# Checks that every row of a grid's first frame fits the blanking after README.md's warm-up, with and
# without marks. That depends on the machine, so the gate doesn't run it. Run it from the package's
# folder.
. test/support/build.sh

build_library
run_c_test first_frame 100 grid rgb888

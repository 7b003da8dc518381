#!/bin/sh
# Checks the widest line that a resolution can have. It needs 8 GiB of memory and about three minutes.
# Run it from the package's folder.
. test/support/build.sh

build_library
run_c_test wide 2147483647

#!/bin/sh
# Tests that the built library uses no heap, and keeps within its stack.
. test/support/build.sh

# The claims cover the library's own code. This covers the runtime that's linked with it.
build_library
nm -u "$work/library/libscanline.a" > "$work/imports"
if grep -E 'alloc|free|memalign|mmap|brk' "$work/imports"; then
  fail "the library imports an allocator"
fi

for processor in $processors; do
  build_library $processor
  run_c_test stack
done

// Makes the library run its code for an x86-64 processor without AVX2. No flag of `stet build` does
// that, so this stands between the library's runtime and the function that it tells what the
// processor has. Link it with -Wl,--wrap=scanline_stet_set_processor_level.
#include <stdbool.h>
#include <stdint.h>
#include <stdio.h>
#include <stdlib.h>

void __real_scanline_stet_set_processor_level(uint64_t features);

static bool was_told;

void __wrap_scanline_stet_set_processor_level(uint64_t features) {
  (void)features;
  was_told = true;
  __real_scanline_stet_set_processor_level(0);
}

// If a later runtime chooses its code another way, a test mustn't pass without running this one.
__attribute__((destructor)) static void check_was_told(void) {
  if (was_told) return;
  fputs("no_avx2.c: the library didn't call scanline_stet_set_processor_level\n", stderr);
  _Exit(1);
}

// What the tests of the library's answers share.
#pragma once
#include "common.h"

#include <stdio.h>
#include <stdlib.h>
#include <sys/mman.h>
#include <unistd.h>

#define CHECK(condition) ((condition) ? (void)0 : fail_check(#condition, __FILE__, __LINE__))

// Each test defines this, to say on standard error which case it had reached.
static void print_case(void);

static inline _Noreturn void fail_check(const char *condition, const char *file, int line) {
  fprintf(stderr, "%s:%d: %s is false ", file, line, condition);
  print_case();
  exit(1);
}

// Returns the end of at least `size` bytes of memory. The page after them can't be read or written,
// so touching one byte too many is a crash.
static inline uint8_t *guarded_end(size_t size) {
  size_t page_size = (size_t)sysconf(_SC_PAGESIZE);
  size_t usable = (size + page_size - 1) / page_size * page_size;
  uint8_t *memory = mmap(NULL, usable + page_size, PROT_READ | PROT_WRITE, MAP_PRIVATE | MAP_ANONYMOUS, -1, 0);
  CHECK(memory != MAP_FAILED && mprotect(memory + usable, page_size, PROT_NONE) == 0);
  return memory + usable;
}

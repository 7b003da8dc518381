// Times each row of the first two frames after warming up, in many new processes, and prints each
// frame's slowest row by its median. It fails if warming up leaves a row of the first frame too slow.
// The first argument is how many processes to take the medians over. If a pattern and a format follow,
// it also fails unless every row of their first frames fits the blanking, which depends on the machine.
#include "../support/timing.h"
#include "../warm_up.h"

#include <stdio.h>
#include <stdlib.h>
#include <string.h>
#include <sys/wait.h>
#include <unistd.h>

enum { width = 3840, height = 2160, blanking_ns = 900, frames = 2, max_processes = 400 };

static const struct { const char *name; scanline_Pattern pattern; } patterns[] = {
  {"bars", {.kind = scanline_Pattern_bars}},
  {"grid", {.kind = scanline_Pattern_grid, .grid = {.spacing = 64, .line_width = 2}}},
  {"hramp", {.kind = scanline_Pattern_horizontal_ramp, .horizontal_ramp = {{255, 0, 10}, {0, 255, 250}}}},
  // Its first row is black, which is painted another way than the colors that follow.
  {"vramp", {.kind = scanline_Pattern_vertical_ramp, .vertical_ramp = {{0, 0, 0}, {255, 128, 10}}}},
};

// These are the marks of README.md's example.
static const scanline_Marks marks = {
  .stamp = {.is_some = true, .value = {.cell_width = 4}},
  .box = {.is_some = true, .value = {
    .width = 64, .height = 64, .step_across = 8, .step_down = 4, .color = {.red = 255},
    .outline = {.thickness = 4, .color = {0, 0, 0}},
  }},
};

typedef struct {
  scanline_Pattern pattern;
  scanline_Format format;
  bool is_marked;
  int32_t line_count;  // How many buffers take turns.
} Scene;

typedef struct { int64_t ns[frames][height]; } Times;

typedef struct { int row; double ns; } Slowest;

// What each new process does. It reads a scene, and writes its times.
static int scan_out(void) {
  static _Alignas(64) uint8_t buffers[2][width * 4];
  static Times times;
  scanline_MutableBytes lines[] = {{buffers[0], sizeof *buffers}, {buffers[1], sizeof *buffers}};
  scanline_Resolution resolution = {.width = width, .height = height};
  Scene scene;
  if (fread(&scene, sizeof scene, 1, stdin) != 1) abort();

  // The first use of the clock, and of the memory for the times, mustn't count against the library.
  for (int frame = 0; frame < frames; frame++) {
    for (int row = 0; row < height; row++) times.ns[frame][row] = now_ns();
  }

  if (!warm_up(lines, scene.line_count, &resolution, scene.format, &scene.pattern, scene.is_marked ? &marks : NULL)) abort();

  for (int frame = 0; frame < frames; frame++) {
    for (int row = 0; row < height; row++) {
      scanline_MutableBytes line = lines[row % scene.line_count];
      int64_t start = now_ns();
      if (!is_ok(scanline_fill(line, row, &resolution, scene.format, &scene.pattern))) abort();
      if (scene.is_marked
          && !is_ok(scanline_mark(line, row, &resolution, scene.format, frame, &marks))) abort();
      times.ns[frame][row] = now_ns() - start;
    }
  }

  return fwrite(&times, sizeof times, 1, stdout) != 1;
}

// Runs this program again, since a process that was only forked would start out partly warm.
static void time_new_process(const char *program, const Scene *scene, Times *times) {
  int input[2], output[2], status;
  if (pipe(input) != 0 || pipe(output) != 0) abort();
  if (write(input[1], scene, sizeof *scene) != sizeof *scene) abort();

  pid_t child = fork();
  if (child < 0) abort();
  if (child == 0) {
    if (dup2(input[0], STDIN_FILENO) >= 0 && dup2(output[1], STDOUT_FILENO) >= 0) execlp(program, program, "child", (char *)NULL);
    abort();
  }

  close(input[0]);
  close(input[1]);
  close(output[1]);
  FILE *results = fdopen(output[0], "r");
  if (results == NULL || fread(times, sizeof *times, 1, results) != 1) abort();
  if (waitpid(child, &status, 0) != child || status != 0) abort();
  fclose(results);
}

static Slowest slowest_row(const Times *runs, int processes, int frame) {
  Slowest slowest = {0};
  for (int row = 0; row < height; row++) {
    double times[max_processes];
    for (int i = 0; i < processes; i++) times[i] = (double)runs[i].ns[frame][row];
    double ns = median(times, (size_t)processes);
    if (ns > slowest.ns) slowest = (Slowest){.row = row, .ns = ns};
  }

  return slowest;
}

// A slow machine or a slow pattern misses the blanking in every frame, which no warm-up can mend.
// So unless it must fit, a row is only too slow if it also takes half as long again as any in the
// second frame.
static bool is_in_time(const char *program, int processes, const char *pattern_name, Scene scene, bool must_fit) {
  static Times runs[max_processes];
  for (int i = 0; i < processes; i++) time_new_process(program, &scene, &runs[i]);

  Slowest first = slowest_row(runs, processes, 0), second = slowest_row(runs, processes, 1);
  bool fits = first.ns < blanking_ns, is_cold = !fits && 2 * first.ns >= 3 * second.ns;

  // With few processes, noise alone can make some row look that cold, so a large sample decides.
  if (is_cold && processes < max_processes) return is_in_time(program, max_processes, pattern_name, scene, must_fit);

  bool is_too_slow = must_fit ? !fits : is_cold;
  printf("%-6s%-9s%-7s%-12s%5d ns in row %4d, then %5d ns in row %4d%s\n", pattern_name, layouts[scene.format].name,
         scene.is_marked ? "marked" : "plain", scene.line_count == 1 ? "one buffer" : "two buffers",
         (int)first.ns, first.row, (int)second.ns, second.row, is_too_slow ? ": too slow" : "");
  return !is_too_slow;
}

static _Noreturn void usage(void) {
  fprintf(stderr,
          "usage: first_frame PROCESSES [PATTERN FORMAT]\n"
          "  PROCESSES  from 1 to %d\n"
          "  PATTERN    bars | grid | hramp | vramp\n"
          "  FORMAT     rgb565 | rgb888 | xrgb8888\n",
          max_processes);
  exit(2);
}

int main(int argc, char **argv) {
  if (argc == 2 && strcmp(argv[1], "child") == 0) return scan_out();

  int processes = argc == 2 || argc == 4 ? atoi(argv[1]) : 0;
  if (processes < 1 || processes > max_processes) usage();

  bool are_all_in_time = true, was_named = false;
  for (size_t p = 0; p < COUNT(patterns); p++) {
    for (scanline_Format format = 0; format < format_count; format++) {
      bool must_fit = argc == 4 && strcmp(argv[2], patterns[p].name) == 0 && strcmp(argv[3], layouts[format].name) == 0;
      was_named |= must_fit;
      for (int is_marked = 0; is_marked < 2; is_marked++) {
        for (int32_t line_count = 1; line_count <= 2; line_count++) {
          Scene scene = {patterns[p].pattern, format, is_marked, line_count};
          are_all_in_time &= is_in_time(argv[0], processes, patterns[p].name, scene, must_fit);
        }
      }
    }
  }

  // A misspelled name mustn't pass for a frame that fits.
  if (argc == 4 && !was_named) usage();
  return !are_all_in_time;
}

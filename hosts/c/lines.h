// Counts how many drawn notes go wrong as a task gets easier, for the tables in README.md.
#ifndef LINES_H
#define LINES_H
#include <stdbool.h>
#include <stdio.h>
#include "simulated_pan.h"

enum { NOTES = 100, STEPS = 4 };

typedef struct { const char *name, *unit; bool (*passes)(double); double steps[STEPS]; } Line;

// Prints a row for each line, or for just the one whose index is given. Returns the exit code.
static inline int print_limits(const Line *lines, size_t count, const char *only) {
  for (size_t i = 0; i < count; i++) {
    if (only && (size_t)atoi(only) != i) continue;
    printf("| %s |", lines[i].name);
    for (int step = 0; step < STEPS; step++) {
      int wrong = 0;
      for (uint64_t seed = 0; seed < NOTES; seed++) {
        reseed(seed);
        wrong += !lines[i].passes(lines[i].steps[step]);
      }
      printf(" %g%s: %d |", lines[i].steps[step], lines[i].unit, wrong);
    }
    puts("");
  }
  return 0;
}

#endif

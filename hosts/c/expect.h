// Ends a test program at the first check that fails.
#ifndef EXPECT_H
#define EXPECT_H
#include <stdio.h>
#include <stdlib.h>

#define EXPECT(condition) \
  do { \
    if (!(condition)) { \
      printf("FAILED at line %d: %s\n", __LINE__, #condition); \
      exit(1); \
    } \
  } while (0)

#endif

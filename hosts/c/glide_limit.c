// Measures how many gliding notes get a wrong table, and prints the rows of the table in README.md.
#include <stdio.h>
#include "simulated_pan.h"
#include "steelpan.h"

enum { NOTES = 100, RATE = 8000, ONSET = RATE / 2, PARTIALS = 3, MAX_ROWS = 64 };

static const steelpan_Target TARGETS[PARTIALS] = {
    {.ratio = 1, .tolerance_cents = 50},
    {.ratio = 2, .tolerance_cents = 50},
    {.ratio = 3, .tolerance_cents = 50},
};
static const int GLIDE_CENTS[] = {0, 10, 20, 40};

typedef struct { double least_hiss, most_hiss; bool has_twin; } Column;

static const Column COLUMNS[] = {{1, 10, false}, {30, 300, false}, {1, 10, true}};

// `off` has a target that's missing or over 2 cents off, and `miscounted` too many tones or too few.
typedef struct { int off, miscounted; } Counts;

static bool is_near(const steelpan_Row *row, Mode mode) {
  return row->tone.is_some && fabs(1200 * log2(row->tone.value.frequency_hz / mode.hz)) <= 2;
}

static void try_a_note(Column column, int cents, Counts *counts) {
  double pitch_hz = between(65, 1100), hiss = between(column.least_hiss, column.most_hiss);
  size_t size = ONSET + (size_t)(between(1, 3) * RATE), count = PARTIALS;
  Mode modes[PARTIALS + 1];
  for (int i = 0; i < PARTIALS; i++) {
    modes[i].hz = pitch_hz * (i + 1) * between(0.997, 1.003);
    modes[i].amplitude = between(i == 0 ? 3000 : 300, 9000);
    modes[i].decay = between(1, 4) * (i + 1);
    modes[i].phase = TAU * uniform();
  }
  modes[PARTIALS] = column.has_twin ? random_twin(modes[1]) : modes[1];
  count += column.has_twin;

  int32_t *samples = record_glide(modes, count, (Glide){cents, 2}, RATE, size, ONSET, hiss);
  int32_t *leftover = zeroed(size, sizeof *leftover);
  steelpan_Note note = {.pitch_hz = pitch_hz, .targets = {TARGETS, PARTIALS}};
  steelpan_Row table[MAX_ROWS] = {0};
  steelpan_analyze(&(steelpan_Recording){{samples, size}, RATE, 24}, &note, (steelpan_MutableRowSlice){table, MAX_ROWS},
                   (steelpan_MutableI32Slice){leftover, size});
  free(samples);
  free(leftover);

  size_t tones = 0;
  for (int i = 0; i < MAX_ROWS; i++) tones += table[i].kind == steelpan_Kind_partial || table[i].kind == steelpan_Kind_extra;
  bool has_octave = is_near(&table[1], modes[1]) || is_near(&table[1], modes[PARTIALS]);
  counts->off += !(is_near(&table[0], modes[0]) && has_octave && is_near(&table[2], modes[2]));
  counts->miscounted += tones != count;
}

int main(void) {
  for (size_t row = 0; row < COUNT(GLIDE_CENTS); row++) {
    printf("| %d cents |", GLIDE_CENTS[row]);
    for (size_t column = 0; column < COUNT(COLUMNS); column++) {
      Counts counts = {0};
      for (uint64_t seed = 0; seed < NOTES; seed++) {
        reseed(seed);
        try_a_note(COLUMNS[column], GLIDE_CENTS[row], &counts);
      }
      printf(" %d and %d |", counts.off, counts.miscounted);
    }
    puts("");
  }
}

// Measures how many gliding notes get a wrong table, and prints the rows of the table in README.md.
#include "drawn.h"

enum { ONSET = LOW_RATE / 2 };

static const int GLIDE_CENTS[] = {0, 10, 20, 40};

typedef struct { double least_hiss, most_hiss; bool has_twin; } Column;

static const Column COLUMNS[] = {{1, 10, false}, {30, 300, false}, {1, 10, true}};

// `off` has a target that's missing or over 2 cents off, and `miscounted` too many tones or too few.
typedef struct { int off, miscounted; } Counts;

static void try_a_note(Column column, int cents, Counts *counts) {
  DrawnNote note = {.pitch_hz = between(65, 1100)};
  note.hiss = between(column.least_hiss, column.most_hiss);
  size_t size = ONSET + (size_t)(between(1, 3) * LOW_RATE);
  draw_partials(&note);
  Mode twin = column.has_twin ? random_twin(note.modes[OCTAVE]) : note.modes[OCTAVE];
  if (column.has_twin) note.modes[note.count++] = twin;

  int32_t *samples = record_glide(note.modes, note.count, (Glide){cents, 2}, LOW_RATE, size, ONSET, note.hiss);
  Analysis analysis = analyze_once(recording_of(samples, size, LOW_RATE, 24), note_at(note.pitch_hz), DRAWN_ROWS);
  bool has_octave = has_partial(&analysis, &note, OCTAVE) || is_at(analysis.table[OCTAVE], twin.hz, SLACK_CENTS);
  counts->off += !(has_partial(&analysis, &note, FUNDAMENTAL) && has_octave && has_partial(&analysis, &note, TWELFTH));
  counts->miscounted += count_tones(rows_of(&analysis)) != (int)note.count;
}

int main(void) {
  for (size_t row = 0; row < COUNT(GLIDE_CENTS); row++) {
    printf("| %d cents |", GLIDE_CENTS[row]);
    for (size_t column = 0; column < COUNT(COLUMNS); column++) {
      Counts counts = {0};
      for (uint64_t seed = 0; seed < NOTES_PER_STEP; seed++) {
        reseed(seed);
        try_a_note(COLUMNS[column], GLIDE_CENTS[row], &counts);
      }
      printf(" %d and %d |", counts.off, counts.miscounted);
    }
    puts("");
  }
}

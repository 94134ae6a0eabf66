// Draws and analyzes notes of three partials, for the programs that try hazards on them.
#ifndef TAKES_H
#define TAKES_H
#include "checks.h"

enum { RATE = 16000, MAX_MODES = 8, DRAWN_ROWS = 64 };

// The first modes are the targets' partials. Times are in seconds, and `lead` comes before the strike.
typedef struct { double pitch_hz, lead, seconds, hiss; Mode modes[MAX_MODES]; size_t count; } Take;

static inline Take random_take(void) {
  Take take = {.lead = 0.1, .count = PARTIALS};
  take.pitch_hz = between(65, 1100);
  take.seconds = between(1, 4);
  take.hiss = between(1, 10);
  for (int i = 0; i < PARTIALS; i++) {
    Mode *mode = &take.modes[i];
    mode->hz = take.pitch_hz * (i + 1) * between(0.997, 1.003);
    mode->amplitude = between(i == 0 ? 3000 : 300, 9000);
    mode->decay = between(1, 4) * (i + 1);
    mode->phase = TAU * uniform();
  }
  return take;
}

// Makes a mode rise from nothing to its amplitude before it fades, as one does that another drives.
static inline void swell(Take *take, size_t index) {
  Mode *mode = &take->modes[index];
  double fast = mode->decay * between(1.02, 5), peak = log(fast / mode->decay) / (fast - mode->decay);
  mode->amplitude /= exp(-mode->decay * peak) - exp(-fast * peak);
  take->modes[take->count++] = (Mode){mode->hz, -mode->amplitude, fast, mode->phase};
}

static inline size_t onset_of(const Take *take) { return (size_t)(take->lead * RATE); }
static inline size_t size_of(const Take *take) { return onset_of(take) + (size_t)(take->seconds * RATE); }

static inline int32_t *samples_of(const Take *take) {
  return record_strike(take->modes, take->count, RATE, size_of(take), onset_of(take), take->hiss);
}

// Frees the samples.
static inline Analysis analyze_drawn(const Take *take, int32_t *samples) {
  Recording recording = recording_of(samples, size_of(take), RATE, 24);
  Analysis analysis = analyze(recording, note_at(take->pitch_hz), DRAWN_ROWS);
  discard(recording);
  return analysis;
}

// The target has its partial, to within 2 cents.
static inline bool has_partial(const Analysis *analysis, const Take *take, int target) {
  const steelpan_Row *row = &analysis->table[target];
  return row->kind == steelpan_Kind_partial &&
         fabs(1200 * log2(row->tone.value.frequency_hz / take->modes[target].hz)) <= 2;
}

static inline bool has_tuning(const Analysis *analysis, const Take *take) {
  return has_partial(analysis, take, 0) && has_partial(analysis, take, 1) && has_partial(analysis, take, 2);
}

typedef struct { const char *name; bool (*passes)(void); } Hazard;

// The arguments are how many seeds to try, and the first of them. Returns the exit code.
static inline int try_hazards(const Hazard *hazards, size_t count, int argc, char **argv) {
  int seeds = argc > 1 ? atoi(argv[1]) : 100, first = argc > 2 ? atoi(argv[2]) : 0, failures = 0;
  for (size_t i = 0; i < count; i++) {
    for (int seed = first; seed < first + seeds; seed++) {
      reseed((uint64_t)seed);
      if (!hazards[i].passes()) failures++, printf("FAILED: %s, at seed %d\n", hazards[i].name, seed);
    }
  }

  printf("%d of %d takes failed.\n", failures, (int)count * seeds);
  return failures > 0;
}

#endif

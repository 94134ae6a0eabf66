// For a test whose sound is given in full, at 44.1 kHz and 16 bits, with faint hiss.
#ifndef CASES_H
#define CASES_H
#include "checks.h"

// Ends the program if the check fails.
#define EXPECT(condition) \
  do { \
    if (!(condition)) { \
      printf("FAILED at line %d: %s\n", __LINE__, #condition); \
      exit(1); \
    } \
  } while (0)

// The hiss is an RMS level, and a hand adds this much to a decay.
enum { RATE = 44100, HISS = 3, HAND = 40 };

static const Mode THE_D[] = {{293.7, 9000, 2.5, 0}, {587.5, 5000, 3.5, 1}, {881, 1500, 6, 2}};
static const steelpan_Note D4 = {.pitch_hz = 293.66, .targets = {HARMONICS, PARTIALS}};

// The D's tuning, to a tenth of a cent and exactly.
static const double D_CENTS[] = {0.2, 0.5, 0};
static inline double exact_cents_of_d(int target) { return cents_from(D4.pitch_hz * (target + 1), THE_D[target].hz); }

static inline Recording record_case(Session session) { return record(session, HISS, 16); }

static inline TakeAnalysis hear_case(Call call, Session session, steelpan_Note note) {
  return hear(call, record_case(session), note);
}

// A case has to hold for any hiss. A program that tries several draws of it takes their count as its argument.
static inline int count_draws(int argc, char **argv) { return argc > 1 ? atoi(argv[1]) : 10; }

// Returns the first strike's row of this kind and frequency.
static inline steelpan_Row row_at(const TakeAnalysis *take, steelpan_Kind kind, double hz, double slack_cents) {
  for (int64_t i = 0; i < take->strikes[0].rows; i++) {
    if (is_tone(take->tables[0][i], kind, hz, slack_cents)) return take->tables[0][i];
  }
  printf("FAILED: no row of kind %d is at %g Hz\n", (int)kind, hz);
  exit(1);
}

static inline bool begins_at(steelpan_Strike strike, double seconds) {
  return fabs((double)strike.onset / RATE - seconds) <= 0.002;
}

// It's accepted, and has all of its rows.
static inline bool is_strike(steelpan_Strike strike, double onset, steelpan_Ending ending) {
  return !strike.refusal.is_some && strike.omitted == 0 && strike.ending == ending && begins_at(strike, onset);
}

static inline bool is_one_strike(const TakeAnalysis *take, double onset) {
  return take->summary.strikes == 1 && is_strike(take->strikes[0], onset, steelpan_Ending_take_ended);
}

static inline bool is_left_over(Recording recording, int64_t from, int64_t to) {
  return memcmp(recording.samples + from, recording.leftover + from, (size_t)(to - from) * sizeof(int32_t)) == 0;
}

static inline bool has_partials_of_d(const steelpan_Row *table, double slack_cents) {
  bool is_right = true;
  for (int i = 0; i < PARTIALS; i++) is_right &= is_partial(table[i], D_CENTS[i], slack_cents);
  return is_right;
}

// This many strikes are accepted, and each has the D's partials, which don't beat.
static inline bool has_verdicts_of_d(const TakeAnalysis *take, int strikes, double slack_cents) {
  bool is_right = take->summary.accepted == strikes;
  for (int i = 0; i < PARTIALS; i++) is_right &= is_verdict(take->verdicts[i], strikes, 0, always(D_CENTS[i]), slack_cents);
  return is_right;
}

#endif

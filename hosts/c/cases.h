// Checks cases that are given in full, at 44.1 kHz and 16 bits. Each has to hold for every draw of the hiss.
#ifndef CASES_H
#define CASES_H
#include "calls.h"
#include "expect.h"

enum { RATE = 44100, HAND = 40 };

static const Mode THE_D[] = {{293.7, 9000, 2.5, 0}, {587.5, 5000, 3.5, 1}, {881, 1500, 6, 2}};
static const double D_CENTS[] = {0.2, 0.5, 0};
static const steelpan_Note D4 = {.pitch_hz = 293.66, .targets = {HARMONICS, 3}};

// A program's argument is how many draws to try.
static inline int count_draws(int argc, char **argv) { return argc > 1 ? atoi(argv[1]) : 10; }

static inline Recording record_case(Session session) { return record(session, 3, 16); }

static inline TakeAnalysis hear_case(Call call, Session session, steelpan_Note note) {
  return hear(call, record_case(session), note);
}

static inline bool is_in_tune(double cents, double wanted) { return fabs(cents - wanted) <= 0.5; }

static inline bool is_partial(steelpan_Row row, double cents) {
  return row.kind == steelpan_Kind_partial && is_in_tune(row.cents.value, cents);
}

static inline bool has_partials_of_d(const steelpan_Row *table) {
  return is_partial(table[0], D_CENTS[0]) && is_partial(table[1], D_CENTS[1]) && is_partial(table[2], D_CENTS[2]);
}

static inline bool beats_at(steelpan_Row row, double rate_hz) {
  return row.beat.is_some && fabs(row.beat.value.rate_hz - rate_hz) <= 0.1;
}

// Returns the first strike's row of this kind and frequency.
static inline steelpan_Row row_at(const TakeAnalysis *take, steelpan_Kind kind, double hz) {
  for (int64_t i = 0; i < take->strikes[0].rows; i++) {
    steelpan_Row row = take->tables[0][i];
    if (row.kind == kind && is_in_tune(1200 * log2(row.tone.value.frequency_hz / hz), 0)) return row;
  }
  printf("FAILED: no row of kind %d is at %g Hz\n", (int)kind, hz);
  exit(1);
}

// It's accepted, and has all of its rows.
static inline bool is_strike(steelpan_Strike strike, double onset, steelpan_Ending ending) {
  return !strike.refusal.is_some && strike.omitted == 0 && strike.ending == ending &&
         fabs((double)strike.onset / RATE - onset) <= 0.002;
}

static inline bool is_one_strike(const TakeAnalysis *take, double onset) {
  return take->summary.strikes == 1 && is_strike(take->strikes[0], onset, steelpan_Ending_take_ended);
}

static inline bool is_verdict(steelpan_Verdict verdict, int heard, int beating, double cents) {
  steelpan_Spread spread = verdict.cents.value;
  return verdict.heard == heard && verdict.beating == beating && is_in_tune(spread.median, cents) &&
         is_in_tune(spread.lowest, cents) && is_in_tune(spread.highest, cents);
}

// This many strikes are accepted, and each has the D's partials, which don't beat.
static inline bool has_verdicts_of_d(const TakeAnalysis *take, int strikes) {
  bool is_right = take->summary.strikes == strikes && take->summary.accepted == strikes;
  for (int i = 0; i < 3; i++) is_right &= is_verdict(take->verdicts[i], strikes, 0, D_CENTS[i]);
  return is_right;
}

#endif

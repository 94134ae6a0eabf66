// Checks parts of an answer. Each test gives its own tolerance, as a `slack`.
#ifndef CHECKS_H
#define CHECKS_H
#include "calls.h"

static inline double cents_from(double reference_hz, double hz) { return 1200 * log2(hz / reference_hz); }

// The row has a tone of this frequency.
static inline bool is_at(steelpan_Row row, double hz, double slack_cents) {
  return row.tone.is_some && fabs(cents_from(hz, row.tone.value.frequency_hz)) <= slack_cents;
}

static inline bool is_tone(steelpan_Row row, steelpan_Kind kind, double hz, double slack_cents) {
  return row.kind == kind && is_at(row, hz, slack_cents);
}

// The row is a partial that's this far from its target.
static inline bool is_partial(steelpan_Row row, double cents, double slack_cents) {
  return row.kind == steelpan_Kind_partial && row.cents.is_some && fabs(row.cents.value - cents) <= slack_cents;
}

static inline bool has_strength(steelpan_Row row, double amplitude, double slack_share) {
  return fabs(row.tone.value.amplitude / amplitude - 1) <= slack_share;
}

static inline bool beats_at(steelpan_Row row, double rate_hz, double slack_hz) {
  return row.beat.is_some && fabs(row.beat.value.rate_hz - rate_hz) <= slack_hz;
}

static inline bool is_same_tone(steelpan_Tone a, steelpan_Tone b) {
  bool is_same_glide = a.glide.is_some == b.glide.is_some &&
                       (!a.glide.is_some || (a.glide.value.hz == b.glide.value.hz && a.glide.value.decay == b.glide.value.decay));
  return a.rank == b.rank && a.frequency_hz == b.frequency_hz && a.amplitude == b.amplitude && a.decay == b.decay &&
         a.phase == b.phase && a.snr_db == b.snr_db && a.predates_strike == b.predates_strike && is_same_glide;
}

static inline int count_rows(steelpan_RowSlice rows, steelpan_Kind kind) {
  int count = 0;
  for (size_t i = 0; i < rows.size; i++) count += rows.data[i].kind == kind;
  return count;
}

// Counts the rows that can take a target, beat, clash or be a neighbor's.
static inline int count_tones(steelpan_RowSlice rows) {
  return count_rows(rows, steelpan_Kind_partial) + count_rows(rows, steelpan_Kind_extra);
}

// These are the cents of a partial that's the same in every strike.
static inline steelpan_Spread always(double cents) { return (steelpan_Spread){cents, cents, cents}; }

static inline bool is_verdict(steelpan_Verdict verdict, int heard, int beating, steelpan_Spread cents, double slack_cents) {
  steelpan_Spread found = verdict.cents.value;
  return verdict.heard == heard && verdict.beating == beating && verdict.cents.is_some &&
         fabs(found.median - cents.median) <= slack_cents && fabs(found.lowest - cents.lowest) <= slack_cents &&
         fabs(found.highest - cents.highest) <= slack_cents;
}

static inline bool is_best(const TakeAnalysis *take, int index) {
  return take->summary.best.is_some && take->summary.best.value == index;
}

#endif

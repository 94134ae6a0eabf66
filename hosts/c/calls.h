// Makes the library's calls for the tests, and checks that each answer adds back up to its recording.
#ifndef CALLS_H
#define CALLS_H
#include <stdio.h>
#include <string.h>
#include "simulated_pan.h"
#include "steelpan.h"

// A note's first rows are those of its partials.
enum { FUNDAMENTAL, OCTAVE, TWELFTH, PARTIALS };
enum { MAX_TARGETS = 4, MAX_ROWS = 128, MAX_STRIKES = 24, ROWS_PER_STRIKE = 32 };

static const steelpan_Target HARMONICS[MAX_TARGETS] = {
    {.ratio = 1, .tolerance_cents = 50},
    {.ratio = 2, .tolerance_cents = 50},
    {.ratio = 3, .tolerance_cents = 50},
    {.ratio = 4, .tolerance_cents = 50},
};

static inline steelpan_Note note_at(double pitch_hz) {
  return (steelpan_Note){.pitch_hz = pitch_hz, .targets = {HARMONICS, PARTIALS}};
}

// `leftover` is that of the latest call on these samples.
typedef struct { int32_t *samples, *leftover; size_t size; int rate, bits; } Recording;

// The recording owns the samples, and `discard` frees them.
static inline Recording recording_of(int32_t *samples, size_t size, int rate, int bits) {
  return (Recording){samples, zeroed(size, sizeof *samples), size, rate, bits};
}

// Ends the session, with hiss of this RMS level.
static inline Recording record(Session session, double hiss, int bits) {
  return recording_of(record_session(session, hiss), session.size, session.rate, bits);
}

static inline void discard(Recording recording) { free(recording.samples), free(recording.leftover); }

// Discards the recording, and returns a longer one.
static inline Recording with_zeros_after(Recording recording, size_t zeros) {
  int32_t *samples = zeroed(recording.size + zeros, sizeof *samples);
  memcpy(samples, recording.samples, recording.size * sizeof *samples);
  discard(recording);
  return recording_of(samples, recording.size + zeros, recording.rate, recording.bits);
}

static inline void fail(const char *why) { printf("FAILED: %s\n", why), exit(1); }

// Frees the resynthesis.
static inline void check_resynthesis(Recording recording, int32_t *rebuilt) {
  for (size_t at = 0; at < recording.size; at++) {
    if (rebuilt[at] + recording.leftover[at] != recording.samples[at]) fail("the answer doesn't add back up");
  }
  free(rebuilt);
}

// This is the bare call, for a test of a refusal.
static inline steelpan_SummaryOrRefusal call_for_strike(Recording recording, steelpan_Note note, size_t room,
                                                        steelpan_Row *table) {
  return steelpan_analyze(&(steelpan_Recording){{recording.samples, recording.size}, recording.rate, recording.bits}, &note,
                          (steelpan_MutableRowSlice){table, room},
                          (steelpan_MutableI32Slice){recording.leftover, recording.size});
}

// The answer for one strike. A refusal has no rows.
typedef struct { bool is_accepted; steelpan_Summary summary; steelpan_Row table[MAX_ROWS]; } Analysis;

static inline steelpan_RowSlice rows_of(const Analysis *analysis) {
  return (steelpan_RowSlice){analysis->table, (size_t)analysis->summary.rows};
}

// Calls `steelpan_analyze`, with room for this many rows.
static inline Analysis analyze(Recording recording, steelpan_Note note, size_t room) {
  Analysis out = {0};
  steelpan_SummaryOrRefusal result = call_for_strike(recording, note, room, out.table);
  if (result.kind != steelpan_SummaryOrRefusal_ok) return out;
  out.is_accepted = true, out.summary = result.ok;

  int32_t *rebuilt = zeroed(recording.size, sizeof *rebuilt);
  steelpan_resynthesize(rows_of(&out), recording.rate, out.summary.onset, (steelpan_MutableI32Slice){rebuilt, recording.size});
  check_resynthesis(recording, rebuilt);
  return out;
}

// Does the same, and discards the recording.
static inline Analysis analyze_once(Recording recording, steelpan_Note note, size_t room) {
  Analysis out = analyze(recording, note, room);
  discard(recording);
  return out;
}

// The answer for a take.
typedef struct {
  steelpan_TakeSummary summary;
  steelpan_Strike strikes[MAX_STRIKES];
  steelpan_Row tables[MAX_STRIKES][ROWS_PER_STRIKE];
  steelpan_Verdict verdicts[MAX_TARGETS];
} TakeAnalysis;

static inline steelpan_RowSlice rows_of_strike(const TakeAnalysis *take, int index) {
  return (steelpan_RowSlice){take->tables[index], (size_t)take->strikes[index].rows};
}

// This is the bare call, for a test of a refusal.
static inline steelpan_TakeSummaryOrRefusal call_for_take(Recording recording, steelpan_Note note, size_t room,
                                                          TakeAnalysis *out) {
  return steelpan_analyze_take(&(steelpan_Recording){{recording.samples, recording.size}, recording.rate, recording.bits},
                               &note, (steelpan_MutableStrikeSlice){out->strikes, room},
                               (steelpan_MutableRowSlice){(steelpan_Row *)out->tables, room * ROWS_PER_STRIKE},
                               (steelpan_MutableVerdictSlice){out->verdicts, MAX_TARGETS},
                               (steelpan_MutableI32Slice){recording.leftover, recording.size});
}

// Calls `steelpan_analyze_take`, with room for this many strikes. Ends the program if the take is
// refused, or if its strikes overlap.
static inline TakeAnalysis analyze_take(Recording recording, steelpan_Note note, size_t room) {
  TakeAnalysis out = {0};
  steelpan_TakeSummaryOrRefusal result = call_for_take(recording, note, room, &out);
  if (result.kind != steelpan_TakeSummaryOrRefusal_ok) fail("the take was refused");
  out.summary = result.ok;
  for (int64_t i = 1; i < out.summary.strikes; i++) {
    if (out.strikes[i - 1].end > out.strikes[i].onset) fail("two strikes overlap");
  }

  int32_t *rebuilt = zeroed(recording.size, sizeof *rebuilt);
  steelpan_resynthesize_take((steelpan_StrikeSlice){out.strikes, (size_t)out.summary.strikes},
                             (steelpan_RowSlice){(steelpan_Row *)out.tables, room * ROWS_PER_STRIKE}, recording.rate,
                             (steelpan_MutableI32Slice){rebuilt, recording.size});
  check_resynthesis(recording, rebuilt);
  return out;
}

// Gives the answer for one strike as a take's only strike, with no verdicts. A refusal has no strike.
static inline TakeAnalysis analyze_as_lone_strike(Recording recording, steelpan_Note note) {
  Analysis alone = analyze(recording, note, ROWS_PER_STRIKE);
  if (!alone.is_accepted) return (TakeAnalysis){0};

  steelpan_Summary summary = alone.summary;
  TakeAnalysis out = {.summary = {.strikes = 1, .accepted = 1}};
  out.strikes[0] = (steelpan_Strike){.onset = summary.onset, .end = (int64_t)recording.size, .ending = steelpan_Ending_take_ended,
                                     .rows = summary.rows, .omitted = summary.omitted, .explained = summary.explained};
  for (int64_t i = 0; i < summary.rows; i++) out.tables[0][i] = alone.table[i];
  return out;
}

typedef enum { ONE_STRIKE, TAKE } Call;

// Makes either call, so that one check can serve for both. Discards the recording.
static inline TakeAnalysis hear(Call call, Recording recording, steelpan_Note note) {
  TakeAnalysis out = call == TAKE ? analyze_take(recording, note, MAX_STRIKES) : analyze_as_lone_strike(recording, note);
  discard(recording);
  return out;
}

#endif

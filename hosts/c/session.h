// Simulates a take of several strikes, and analyzes it, for the programs that try `analyze_take`.
#ifndef SESSION_H
#define SESSION_H
#include <stdio.h>
#include "simulated_pan.h"
#include "steelpan.h"

// A take is built up one event at a time, in order. Times are in seconds.
typedef struct { int rate; size_t size; double *sound; } Session;

static inline size_t sample_at(Session session, double time) { return (size_t)lround(time * session.rate); }

static inline Session new_session(int rate, double seconds) {
  size_t size = (size_t)lround(seconds * rate);
  return (Session){rate, size, zeroed(size, sizeof(double))};
}

// Each mode starts `glide_cents` sharp, and settles as its energy fades.
static inline void strike_gliding(Session session, double time, const Mode *modes, size_t count, double force,
                                  double glide_cents) {
  size_t onset = sample_at(session, time);
  double sharpness = exp2(glide_cents / 1200) - 1;
  for (size_t i = 0; i < count; i++) {
    Mode mode = modes[i];
    for (size_t at = onset; at < session.size; at++) {
      double t = (double)(at - onset) / session.rate;
      if (mode.decay * t > 20) break;
      double cycles = mode.hz * (t - sharpness * expm1(-2 * mode.decay * t) / (2 * mode.decay));
      session.sound[at] += force * mode.amplitude * exp(-mode.decay * t) * cos(TAU * cycles + mode.phase);
    }
  }
}

static inline void strike(Session session, double time, const Mode *modes, size_t count, double force) {
  strike_gliding(session, time, modes, count, force, 0);
}

// From then on, all that's in the take so far fades faster by `decay`.
static inline void damp(Session session, double time, double decay) {
  for (size_t at = sample_at(session, time); at < session.size; at++) {
    session.sound[at] *= exp(-decay * ((double)at / session.rate - time));
  }
}

static inline void knock(Session session, double time, double level, double decay) {
  for (size_t at = sample_at(session, time); at < session.size; at++) {
    session.sound[at] += level * gaussian() * exp(-decay * ((double)at / session.rate - time));
  }
}

// A steady tone is switched on at `from`, and off at `to`.
static inline void sound_steadily(Session session, double hz, double amplitude, double from, double to) {
  for (size_t at = sample_at(session, from); at < sample_at(session, to) && at < session.size; at++) {
    session.sound[at] += amplitude * cos(TAU * hz * (double)at / session.rate);
  }
}

// Adds all that's in the take once more, this much later and at this share of its level.
static inline void echo(Session session, double delay, double share) {
  size_t lag = sample_at(session, delay);
  for (size_t at = session.size; at-- > lag;) session.sound[at] += share * session.sound[at - lag];
}

static inline void cut(Session session, double level) {
  for (size_t at = 0; at < session.size; at++) session.sound[at] = fmin(fmax(session.sound[at], -level), level);
}

// Ends the session, and returns its samples with hiss of this RMS level. The caller frees them.
static inline int32_t *record_session(Session session, double hiss) {
  int32_t *samples = zeroed(session.size, sizeof *samples);
  for (size_t at = 0; at < session.size; at++) samples[at] = (int32_t)lround(session.sound[at] + hiss * gaussian());
  free(session.sound);
  return samples;
}

enum { MAX_STRIKES = 24, ROWS_PER_STRIKE = 32, MAX_TARGETS = 4 };

static const steelpan_Target HARMONICS[MAX_TARGETS] = {
    {.ratio = 1, .tolerance_cents = 50},
    {.ratio = 2, .tolerance_cents = 50},
    {.ratio = 3, .tolerance_cents = 50},
    {.ratio = 4, .tolerance_cents = 50},
};

typedef struct {
  steelpan_TakeSummary summary;
  steelpan_Strike strikes[MAX_STRIKES];
  steelpan_Row tables[MAX_STRIKES][ROWS_PER_STRIKE];
  steelpan_Verdict verdicts[MAX_TARGETS];
} Judgment;

static inline steelpan_TakeSummaryOrRefusal call_for_take(const steelpan_Recording *recording,
                                                          const steelpan_Note *note, size_t room, Judgment *out,
                                                          int32_t *leftover) {
  return steelpan_analyze_take(recording, note, (steelpan_MutableStrikeSlice){out->strikes, room},
                               (steelpan_MutableRowSlice){(steelpan_Row *)out->tables, room * ROWS_PER_STRIKE},
                               (steelpan_MutableVerdictSlice){out->verdicts, MAX_TARGETS},
                               (steelpan_MutableI32Slice){leftover, recording->samples.size});
}

// Ends the program if the take is refused, if its strikes overlap, or if it doesn't add back up.
static inline Judgment judge(const steelpan_Recording *recording, const steelpan_Note *note, size_t room,
                             int32_t *leftover) {
  Judgment out = {0};
  steelpan_TakeSummaryOrRefusal result = call_for_take(recording, note, room, &out, leftover);
  if (result.kind != steelpan_TakeSummaryOrRefusal_ok) puts("FAILED: the take was refused"), exit(1);
  out.summary = result.ok;

  size_t size = recording->samples.size;
  int32_t *rebuilt = zeroed(size, sizeof *rebuilt);
  steelpan_resynthesize_take((steelpan_StrikeSlice){out.strikes, (size_t)out.summary.strikes},
                             (steelpan_RowSlice){(steelpan_Row *)out.tables, room * ROWS_PER_STRIKE},
                             recording->sample_rate, (steelpan_MutableI32Slice){rebuilt, size});
  bool is_whole = true;
  for (size_t at = 0; at < size; at++) is_whole &= rebuilt[at] + leftover[at] == recording->samples.data[at];
  for (int64_t i = 1; i < out.summary.strikes; i++) is_whole &= out.strikes[i - 1].end <= out.strikes[i].onset;
  if (!is_whole) puts("FAILED: the take doesn't add back up"), exit(1);
  free(rebuilt);
  return out;
}

// Does the same with the call for one strike, whose answer becomes a take's only strike, with no verdicts.
static inline Judgment judge_alone(const steelpan_Recording *recording, const steelpan_Note *note, int32_t *leftover) {
  Judgment out = {.summary = {.strikes = 1, .accepted = 1}};
  size_t size = recording->samples.size;
  steelpan_SummaryOrRefusal result = steelpan_analyze(
      recording, note, (steelpan_MutableRowSlice){out.tables[0], ROWS_PER_STRIKE}, (steelpan_MutableI32Slice){leftover, size});
  if (result.kind != steelpan_SummaryOrRefusal_ok) return (Judgment){0};
  out.strikes[0] = (steelpan_Strike){.onset = result.ok.onset, .end = (int64_t)size, .ending = steelpan_Ending_take_ended,
                                     .rows = result.ok.rows, .omitted = result.ok.omitted, .explained = result.ok.explained};

  int32_t *rebuilt = zeroed(size, sizeof *rebuilt);
  steelpan_resynthesize((steelpan_RowSlice){out.tables[0], (size_t)result.ok.rows}, recording->sample_rate,
                        result.ok.onset, (steelpan_MutableI32Slice){rebuilt, size});
  for (size_t at = 0; at < size; at++) {
    if (rebuilt[at] + leftover[at] != recording->samples.data[at]) puts("FAILED: the strike doesn't add back up"), exit(1);
  }
  free(rebuilt);
  return out;
}

typedef enum { ONE_STRIKE, TAKE } Call;

// Ends the session with hiss of this RMS level, and makes either call on it.
static inline Judgment hear(Call call, Session session, double hiss, int bits, const steelpan_Note *note) {
  int32_t *samples = record_session(session, hiss), *leftover = zeroed(session.size, sizeof *leftover);
  steelpan_Recording recording = {{samples, session.size}, session.rate, bits};
  Judgment out = call == TAKE ? judge(&recording, note, MAX_STRIKES, leftover) : judge_alone(&recording, note, leftover);
  free(samples);
  free(leftover);
  return out;
}

static inline int count_rows(const Judgment *take, int strike, steelpan_Kind kind) {
  int count = 0;
  for (int64_t row = 0; row < take->strikes[strike].rows; row++) count += take->tables[strike][row].kind == kind;
  return count;
}

#endif

// For a test that draws its sounds from a seed. It has three parts: lone notes, takes, and two ways to
// run a test on many seeds. README.md lists seeds and counts, so keep the order in which numbers are drawn.
#ifndef DRAWN_H
#define DRAWN_H
#include <pthread.h>
#include "checks.h"

// ---- A note of three partials, struck once ----

enum { LOW_RATE = 8000, RATE = 16000, HIGH_RATE = 44100, MAX_MODES = 8, DRAWN_ROWS = 64 };

// A tone that's found has to be this near to the one that was played.
static const double SLACK_CENTS = 2;

// The first modes are the targets' partials. Times are in seconds, and `lead` comes before the strike.
typedef struct { double pitch_hz, lead, seconds, hiss; Mode modes[MAX_MODES]; size_t count; } DrawnNote;

static inline void draw_partials(DrawnNote *note) {
  for (int i = 0; i < PARTIALS; i++) {
    Mode *mode = &note->modes[note->count++];
    mode->hz = note->pitch_hz * (i + 1) * between(0.997, 1.003);
    mode->amplitude = between(i == 0 ? 3000 : 300, 9000);
    mode->decay = between(1, 4) * (i + 1);
    mode->phase = TAU * uniform();
  }
}

static inline DrawnNote random_note(void) {
  DrawnNote note = {.lead = 0.1};
  note.pitch_hz = between(65, 1100);
  note.seconds = between(1, 4);
  note.hiss = between(1, 10);
  draw_partials(&note);
  return note;
}

// Makes a mode rise from nothing to its amplitude before it fades, as one does that another drives.
static inline void swell(DrawnNote *note, size_t index) {
  Mode *mode = &note->modes[index];
  double fast = mode->decay * between(1.02, 5), peak = log(fast / mode->decay) / (fast - mode->decay);
  mode->amplitude /= exp(-mode->decay * peak) - exp(-fast * peak);
  note->modes[note->count++] = (Mode){mode->hz, -mode->amplitude, fast, mode->phase};
}

static inline size_t onset_of(const DrawnNote *note) { return (size_t)(note->lead * RATE); }
static inline size_t size_of(const DrawnNote *note) { return onset_of(note) + (size_t)(note->seconds * RATE); }

static inline int32_t *samples_of(const DrawnNote *note) {
  return record_strike(note->modes, note->count, RATE, size_of(note), onset_of(note), note->hiss);
}

// Frees the samples.
static inline Analysis analyze_drawn(const DrawnNote *note, int32_t *samples) {
  return analyze_once(recording_of(samples, size_of(note), RATE, 24), note_at(note->pitch_hz), DRAWN_ROWS);
}

// The target has its partial.
static inline bool has_partial(const Analysis *analysis, const DrawnNote *note, int target) {
  return is_tone(analysis->table[target], steelpan_Kind_partial, note->modes[target].hz, SLACK_CENTS);
}

static inline bool has_tuning(const Analysis *analysis, const DrawnNote *note) {
  return has_partial(analysis, note, 0) && has_partial(analysis, note, 1) && has_partial(analysis, note, 2);
}

// ---- A take of such a note ----

enum { MAX_BLOWS = 5 };

// Times are in seconds from the take's start. A blow with no hand has a `damping` of 0.
typedef struct { double time, force, hand, damping; } Blow;

// The `note` gives the tones and the hiss, and not the times.
typedef struct { DrawnNote note; int rate, blow_count; double glide_cents, seconds; Blow blows[MAX_BLOWS]; } Plan;

// Its strikes are 0.8 to 2 s apart, and have no hands.
static inline Plan random_plan(int rate, int blows) {
  Plan plan = {.note = random_note(), .rate = rate, .blow_count = blows};
  plan.seconds = between(0.3, 1);
  for (int i = 0; i < blows; i++) {
    plan.blows[i] = (Blow){.time = plan.seconds, .force = between(0.7, 1.4)};
    plan.seconds += between(0.8, 2);
  }
  return plan;
}

// It has five strikes, whose gaps are in this range, and rings on for 0.5 s more.
static inline Plan plan_with_gaps(int rate, double shortest, double longest) {
  Plan plan = random_plan(rate, MAX_BLOWS);
  for (int i = 1; i < MAX_BLOWS; i++) plan.blows[i].time = plan.blows[i - 1].time + between(shortest, longest);
  plan.seconds = plan.blows[MAX_BLOWS - 1].time + between(shortest, longest) + 0.5;
  return plan;
}

static inline void fade_slowly(Plan *plan) {
  for (int i = 0; i < PARTIALS; i++) plan->note.modes[i].decay = between(0.5, 1.2) * (1 + 0.5 * i);
}

// Takes the octave out of the note. Returns a faint tone in its place, which isn't the note's.
static inline Mode stranger_for_octave(Plan *plan, bool fades) {
  Mode octave = plan->note.modes[1];
  plan->note.modes[1].amplitude = 0;
  return (Mode){octave.hz, between(100, 300), fades ? between(0.3, 1.5) : 1e-9, octave.phase};
}

static inline double next_time(const Plan *plan, int index) {
  return index + 1 < plan->blow_count ? plan->blows[index + 1].time : plan->seconds;
}

// The hand comes 0.4 to 1.2 s after the blow, and at least `gap` before the next.
static inline void add_hand(Plan *plan, int index, double damping, double gap) {
  Blow *blow = &plan->blows[index];
  blow->hand = fmin(blow->time + between(0.4, 1.2), next_time(plan, index) - gap);
  blow->damping = damping;
}

static inline Session play(const Plan *plan) {
  Session session = new_session(plan->rate, plan->seconds);
  for (int i = 0; i < plan->blow_count; i++) {
    Blow blow = plan->blows[i];
    strike_gliding(session, blow.time, plan->note.modes, plan->note.count, blow.force, plan->glide_cents);
    if (blow.damping > 0) damp(session, blow.hand, blow.damping);
  }
  return session;
}

static inline Recording record_plan(const Plan *plan, Session session) { return record(session, plan->note.hiss, 24); }

static inline TakeAnalysis hear_plan(Call call, const Plan *plan, Session session) {
  return hear(call, record_plan(plan, session), note_at(plan->note.pitch_hz));
}

static inline Call either_call(void) { return uniform() < 0.5 ? ONE_STRIKE : TAKE; }

// Each blow is a strike, with the right onset, end and reason for ending, and there's no other.
static inline bool has_spans(const TakeAnalysis *take, const Plan *plan) {
  if (take->summary.strikes != plan->blow_count) return false;
  for (int i = 0; i < plan->blow_count; i++) {
    Blow blow = plan->blows[i];
    steelpan_Strike strike = take->strikes[i];
    steelpan_Ending ending = i + 1 < plan->blow_count ? steelpan_Ending_struck_again : steelpan_Ending_take_ended;
    if (strike.ending != (blow.damping > 0 ? steelpan_Ending_damped : ending)) return false;
    if (fabs((double)strike.onset / plan->rate - blow.time) > 0.002) return false;

    double lateness = (double)strike.end / plan->rate - (blow.damping > 0 ? blow.hand : next_time(plan, i));
    if (lateness < -0.1 || lateness > 0.01) return false;
  }
  return true;
}

// This many strikes have each partial, and none of them beats.
static inline bool has_verdict(const TakeAnalysis *take, const Plan *plan, int strikes) {
  for (int i = 0; i < PARTIALS; i++) {
    steelpan_Verdict verdict = take->verdicts[i];
    double cents = cents_from(plan->note.pitch_hz * (i + 1), plan->note.modes[i].hz);
    if (verdict.heard != strikes || verdict.beating > 0) return false;
    if (verdict.cents.value.lowest < cents - SLACK_CENTS || verdict.cents.value.highest > cents + SLACK_CENTS) return false;
  }
  return take->summary.accepted == strikes;
}

// Each partial that was played is there, each other is missing, and nothing beats.
static inline bool has_own_tones(const TakeAnalysis *take, const Plan *plan) {
  for (int i = 0; i < plan->blow_count; i++) {
    for (int row = 0; row < take->strikes[i].rows; row++) {
      steelpan_Row found = take->tables[i][row];
      if (found.beat.is_some) return false;
      if (row >= PARTIALS) continue;

      Mode played = plan->note.modes[row];
      if (found.tone.is_some != (played.amplitude > 0)) return false;
      if (found.tone.is_some && !is_at(found, played.hz, SLACK_CENTS)) return false;
    }
  }
  return take->summary.accepted >= 3;
}

// In each strike, each tone that was played is one partial or extra, and there's no other.
static inline bool has_just_what_was_played(const TakeAnalysis *take, const Plan *plan) {
  for (int i = 0; i < take->summary.strikes; i++) {
    int played = 0;
    for (size_t mode = 0; mode < plan->note.count; mode++) {
      // A swell's second term has a negative amplitude.
      if (plan->note.modes[mode].amplitude <= 0) continue;

      bool is_heard = false;
      for (int64_t at = 0; at < take->strikes[i].rows; at++) {
        steelpan_Row row = take->tables[i][at];
        is_heard |= (row.kind == steelpan_Kind_partial || row.kind == steelpan_Kind_extra) &&
                    is_at(row, plan->note.modes[mode].hz, SLACK_CENTS);
      }
      if (!is_heard) return false;
      played++;
    }
    if (count_tones(rows_of_strike(take, i)) != played) return false;
  }
  return true;
}

static inline bool finds_strikes(const Plan *plan, Session session) {
  TakeAnalysis take = hear_plan(TAKE, plan, session);
  return has_spans(&take, plan);
}

static inline bool hears_just_the_note(Call call, const Plan *plan, Session session) {
  TakeAnalysis take = hear_plan(call, plan, session);
  return has_spans(&take, plan) && has_just_what_was_played(&take, plan);
}

// ---- Trying many seeds ----

// A hazard has to pass on every seed.
typedef struct { const char *name; bool (*passes)(void); } Hazard;

// The arguments are how many seeds to try, and the first of them. Returns the exit code.
static inline int try_hazards(const Hazard *hazards, size_t count, int argc, char **argv) {
  int seeds = argc > 1 ? atoi(argv[1]) : 100, first = argc > 2 ? atoi(argv[2]) : 0, failures = 0;
  for (size_t i = 0; i < count; i++) {
    for (int seed = first; seed < first + seeds; seed++) {
      reseed((uint64_t)seed);
      if (!hazards[i].passes()) failures++, printf("FAILED: %s, at seed %d\n", hazards[i].name, seed);
    }
  }

  printf("%d of %d draws failed.\n", failures, (int)count * seeds);
  return failures > 0;
}

enum { NOTES_PER_STEP = 100, STEPS = 4 };

// A line is a row of a table in README.md. It counts the notes that go wrong as a task gets easier.
typedef struct { const char *name, *unit; bool (*passes)(double); double steps[STEPS]; } Line;

typedef struct { const Line *line; pthread_t thread; int wrong[STEPS]; } Tally;

static inline void *count_wrong_notes(void *argument) {
  Tally *tally = argument;
  for (int step = 0; step < STEPS; step++) {
    for (uint64_t seed = 0; seed < NOTES_PER_STEP; seed++) {
      reseed(seed);
      tally->wrong[step] += !tally->line->passes(tally->line->steps[step]);
    }
  }
  return NULL;
}

// Measures the lines side by side, and prints their rows. If an index is given, it does just that one.
// Returns the exit code.
static inline int print_limits(const Line *lines, size_t count, const char *only) {
  if (only) {
    if ((size_t)atoi(only) >= count) fail("the table has no such row");
    lines += atoi(only), count = 1;
  }

  Tally *tallies = zeroed(count, sizeof *tallies);
  for (size_t i = 0; i < count; i++) {
    tallies[i].line = &lines[i];
    if (pthread_create(&tallies[i].thread, NULL, count_wrong_notes, &tallies[i]) != 0) fail("no thread could be started");
  }

  for (size_t i = 0; i < count; i++) {
    pthread_join(tallies[i].thread, NULL);
    printf("| %s |", lines[i].name);
    for (int step = 0; step < STEPS; step++) printf(" %g%s: %d |", lines[i].steps[step], lines[i].unit, tallies[i].wrong[step]);
    puts("");
  }
  free(tallies);
  return 0;
}

#endif

// Draws takes of a note with three partials, and checks what the library makes of them.
#ifndef DRAWN_SESSION_H
#define DRAWN_SESSION_H
#include "takes.h"

enum { MAX_BLOWS = 5 };

// Times are in seconds from the take's start. A blow with no hand has a `damping` of 0.
typedef struct { double time, force, hand, damping; } Blow;

// The `note` gives the tones and the hiss, and not the times.
typedef struct { Take note; int rate, blow_count; double glide_cents, seconds; Blow blows[MAX_BLOWS]; } Plan;

// Its strikes are 0.8 to 2 s apart, and have no hands.
static inline Plan random_plan(int rate, int blows) {
  Plan plan = {.note = random_take(), .rate = rate, .blow_count = blows};
  plan.seconds = between(0.3, 1);
  for (int i = 0; i < blows; i++) {
    plan.blows[i] = (Blow){.time = plan.seconds, .force = between(0.7, 1.4)};
    plan.seconds += between(0.8, 2);
  }
  return plan;
}

// It has five strikes, whose gaps are in this range, and rings on for 0.5 s more.
static inline Plan plan_with_gaps(int rate, double shortest, double longest) {
  Plan plan = random_plan(rate, MAX_BLOWS);
  for (int i = 1; i < MAX_BLOWS; i++) plan.blows[i].time = plan.blows[i - 1].time + between(shortest, longest);
  plan.seconds = plan.blows[MAX_BLOWS - 1].time + between(shortest, longest) + 0.5;
  return plan;
}

static inline void fade_slowly(Plan *plan) {
  for (int i = 0; i < PARTIALS; i++) plan->note.modes[i].decay = between(0.5, 1.2) * (1 + 0.5 * i);
}

// Takes the octave out of the note. Returns a faint tone in its place, which isn't the note's.
static inline Mode stranger_for_octave(Plan *plan, bool fades) {
  Mode octave = plan->note.modes[1];
  plan->note.modes[1].amplitude = 0;
  return (Mode){octave.hz, between(100, 300), fades ? between(0.3, 1.5) : 1e-9, octave.phase};
}

static inline double next_time(const Plan *plan, int index) {
  return index + 1 < plan->blow_count ? plan->blows[index + 1].time : plan->seconds;
}

// The hand comes 0.4 to 1.2 s after the blow, and at least `gap` before the next.
static inline void add_hand(Plan *plan, int index, double damping, double gap) {
  Blow *blow = &plan->blows[index];
  blow->hand = fmin(blow->time + between(0.4, 1.2), next_time(plan, index) - gap);
  blow->damping = damping;
}

static inline Session play(const Plan *plan) {
  Session session = new_session(plan->rate, plan->seconds);
  for (int i = 0; i < plan->blow_count; i++) {
    Blow blow = plan->blows[i];
    strike_gliding(session, blow.time, plan->note.modes, plan->note.count, blow.force, plan->glide_cents);
    if (blow.damping > 0) damp(session, blow.hand, blow.damping);
  }
  return session;
}

static inline Recording record_plan(const Plan *plan, Session session) { return record(session, plan->note.hiss, 24); }

static inline TakeAnalysis hear_plan(Call call, const Plan *plan, Session session) {
  return hear(call, record_plan(plan, session), note_at(plan->note.pitch_hz));
}

// Each blow is a strike, with the right onset, end and reason for ending, and there's no other.
static inline bool has_spans(const TakeAnalysis *take, const Plan *plan) {
  if (take->summary.strikes != plan->blow_count) return false;
  for (int i = 0; i < plan->blow_count; i++) {
    Blow blow = plan->blows[i];
    steelpan_Strike strike = take->strikes[i];
    steelpan_Ending ending = i + 1 < plan->blow_count ? steelpan_Ending_struck_again : steelpan_Ending_take_ended;
    if (strike.ending != (blow.damping > 0 ? steelpan_Ending_damped : ending)) return false;
    if (fabs((double)strike.onset / plan->rate - blow.time) > 0.002) return false;

    double lateness = (double)strike.end / plan->rate - (blow.damping > 0 ? blow.hand : next_time(plan, i));
    if (lateness < -0.1 || lateness > 0.01) return false;
  }
  return true;
}

// This many strikes have each partial, to within 2 cents, and none of them beats.
static inline bool has_verdict(const TakeAnalysis *take, const Plan *plan, int strikes) {
  for (int i = 0; i < PARTIALS; i++) {
    steelpan_Verdict verdict = take->verdicts[i];
    double cents = 1200 * log2(plan->note.modes[i].hz / (plan->note.pitch_hz * (i + 1)));
    if (verdict.heard != strikes || verdict.beating > 0) return false;
    if (verdict.cents.value.lowest < cents - 2 || verdict.cents.value.highest > cents + 2) return false;
  }
  return take->summary.accepted == strikes;
}

// Each partial that was played is there to within 2 cents, each other is missing, and nothing beats.
static inline bool has_own_tones(const TakeAnalysis *take, const Plan *plan) {
  for (int i = 0; i < plan->blow_count; i++) {
    for (int row = 0; row < take->strikes[i].rows; row++) {
      steelpan_Row found = take->tables[i][row];
      if (found.beat.is_some) return false;
      if (row >= PARTIALS) continue;

      Mode played = plan->note.modes[row];
      if (found.tone.is_some != (played.amplitude > 0)) return false;
      if (found.tone.is_some && fabs(1200 * log2(found.tone.value.frequency_hz / played.hz)) > 2) return false;
    }
  }
  return take->summary.accepted >= 3;
}

static inline Call either_call(void) { return uniform() < 0.5 ? ONE_STRIKE : TAKE; }

// In each strike, each tone that was played is one partial or extra, to within 2 cents, and there's no other.
static inline bool has_just_what_was_played(const TakeAnalysis *take, const Plan *plan) {
  for (int i = 0; i < take->summary.strikes; i++) {
    int played = 0;
    for (size_t mode = 0; mode < plan->note.count; mode++) {
      // A swell's second term has a negative amplitude.
      if (plan->note.modes[mode].amplitude <= 0) continue;

      bool is_heard = false;
      for (int64_t at = 0; at < take->strikes[i].rows; at++) {
        steelpan_Row row = take->tables[i][at];
        is_heard |= (row.kind == steelpan_Kind_partial || row.kind == steelpan_Kind_extra) &&
                    fabs(1200 * log2(row.tone.value.frequency_hz / plan->note.modes[mode].hz)) <= 2;
      }
      if (!is_heard) return false;
      played++;
    }
    if (count_rows(rows_of_strike(take, i), steelpan_Kind_partial) + count_rows(rows_of_strike(take, i), steelpan_Kind_extra) != played) return false;
  }
  return true;
}

#endif

// Draws takes that each have one hazard, which mustn't change where their strikes are found. The
// arguments are how many seeds to try, and the first of them.
#include "drawn.h"

static int random_rate(void) {
  const int rates[] = {LOW_RATE, RATE, HIGH_RATE};
  return rates[(int)(3 * uniform())];
}

static Plan plan_with_hands(void) {
  Plan plan = random_plan(random_rate(), 3);
  for (int i = 0; i < plan.blow_count; i++) add_hand(&plan, i, between(20, 200), 0.15);
  return plan;
}

static bool judges_the_note(const Plan *plan) {
  TakeAnalysis take = hear_plan(TAKE, plan, play(plan));
  return has_spans(&take, plan) && has_verdict(&take, plan, plan->blow_count);
}

static bool judges_a_note_that_is_struck_again(void) {
  Plan plan = random_plan(random_rate(), 3);
  for (int i = 0; i < plan.blow_count; i++) plan.blows[i].force = 0.8 + 0.3 * i;
  return judges_the_note(&plan);
}

static bool judges_a_note_that_is_damped(void) {
  Plan plan = plan_with_hands();
  return judges_the_note(&plan);
}

// The fundamental beats almost to silence, or the octave swells, or the note glides.
static void enliven(Plan *plan) {
  double kind = uniform();
  Mode first = plan->note.modes[0];
  if (kind < 0.4) {
    double hz = first.hz + between(0.3, 30), amplitude = first.amplitude * between(0.7, 1);
    plan->note.modes[plan->note.count++] = (Mode){hz, amplitude, first.decay, TAU * uniform()};
  } else if (kind < 0.7) {
    swell(&plan->note, 1);
  } else {
    plan->glide_cents = between(5, 60);
  }
}

// It may be trimmed to its strike, or ring on until it's gone, with no hiss.
static bool keeps_a_free_note_whole(void) {
  Plan plan = random_plan(RATE, 1);
  enliven(&plan);
  if (uniform() < 0.3) plan.blows[0].time = 0;
  if (uniform() < 0.3) plan.seconds += 4, plan.note.hiss = 0;
  return finds_strikes(&plan, play(&plan));
}

static bool finds_the_hands_on_a_lively_note(void) {
  Plan plan = plan_with_hands();
  enliven(&plan);
  return finds_strikes(&plan, play(&plan));
}

// It comes 0.15 to 0.3 s after a strike, or before one.
static bool passes_over_a_knock(void) {
  Plan plan = random_plan(RATE, 2);
  Session session = play(&plan);
  double time = plan.blows[uniform() < 0.5].time, gap = between(0.15, 0.3), level = between(300, 10000);
  time += uniform() < 0.5 ? gap : -gap;
  knock(session, time, level, between(30, 500));
  return finds_strikes(&plan, session);
}

static bool hears_through_a_buzz(void) {
  Plan plan = plan_with_hands();
  Recording recording = record_plan(&plan, play(&plan));
  add_hum(recording.samples, recording.size, plan.rate, (Mains){.hz = 50, .drift = 0.005}, 1, 6, between(10, 100));
  TakeAnalysis take = hear(TAKE, recording, note_at(plan.note.pitch_hz));
  return has_spans(&take, &plan);
}

// The note has no octave, and hum is where that would be. Each hand may come just before a strike.
static bool takes_no_hum_for_a_partial(void) {
  Plan plan = plan_with_hands();
  plan.note.modes[1].amplitude = 0;
  Recording recording = record_plan(&plan, play(&plan));
  add_hum(recording.samples, recording.size, plan.rate, (Mains){.hz = plan.note.modes[1].hz}, 1, 1, between(10, 100));
  TakeAnalysis take = hear(TAKE, recording, note_at(plan.note.pitch_hz));
  return has_spans(&take, &plan) && take.verdicts[0].heard == plan.blow_count && take.verdicts[1].heard == 0;
}

static bool finds_no_strike_in_hum(void) {
  Plan plan = random_plan(RATE, 0);
  Recording recording = record_plan(&plan, play(&plan));
  int harmonics = uniform() < 0.5 ? 1 : 6;
  add_hum(recording.samples, recording.size, RATE, (Mains){.hz = 60, .drift = 0.01}, 1, harmonics, between(1, 300));
  return hear(TAKE, recording, note_at(plan.note.pitch_hz)).summary.strikes == 0;
}

// The cut is a little above all that the first and last strikes can reach.
static bool refuses_just_the_clipped_strike(void) {
  Plan plan = plan_with_hands();
  plan.blows[1].force = between(5, 15);
  Session session = play(&plan);
  cut(session, 1.5 * (plan.note.modes[0].amplitude + plan.note.modes[1].amplitude + plan.note.modes[2].amplitude));
  TakeAnalysis take = hear(TAKE, record(session, 0, 24), note_at(plan.note.pitch_hz));
  return has_spans(&take, &plan) && has_verdict(&take, &plan, 2) &&
         take.strikes[1].refusal.value.kind == steelpan_Refusal_clipped;
}

static const Hazard HAZARDS[] = {
    {"another strike", judges_a_note_that_is_struck_again},
    {"a hand", judges_a_note_that_is_damped},
    {"a free note", keeps_a_free_note_whole},
    {"a hand on a lively note", finds_the_hands_on_a_lively_note},
    {"a knock", passes_over_a_knock},
    {"a buzz", hears_through_a_buzz},
    {"hum for a partial", takes_no_hum_for_a_partial},
    {"hum alone", finds_no_strike_in_hum},
    {"a clipped strike", refuses_just_the_clipped_strike},
};

int main(int argc, char **argv) { return try_hazards(HAZARDS, COUNT(HAZARDS), argc, argv); }

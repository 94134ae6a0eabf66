// Draws notes that glide, and have a partial that's split into two tones of like strength. The
// arguments are how many seeds to try, and the first of them. With `limits`, it
// prints rows of a table in README.md instead.
#include "drawn.h"

// Its one strike rings freely. The twin is 2 to 10 Hz from its partial.
static Plan split_plan(double glide_cents) {
  Plan plan = random_plan(RATE, 1);
  plan.seconds += 0.5;
  plan.glide_cents = glide_cents;
  Mode twin = plan.note.modes[(int)(PARTIALS * uniform())];
  twin.hz += fmax(between(2, 10), twin.decay / 3) * (uniform() < 0.5 ? 1 : -1);
  twin.amplitude *= between(0.5, 2);
  twin.decay *= between(0.8, 1.25);
  twin.phase = TAU * uniform();
  plan.note.modes[plan.note.count++] = twin;
  return plan;
}

static bool keeps_both_pitches(double glide_cents) {
  Plan plan = split_plan(glide_cents);
  return hears_just_the_note(ONE_STRIKE, &plan, play(&plan));
}

static bool keeps_both_pitches_of_any_glide(void) { return keeps_both_pitches(between(10, 40)); }

// The note is a tenor's, so it glides by many Hz. Its octave is its loudest partial, and is split
// into two tones that start together, so the whole note beats deeply.
static Plan beating_plan(double glide_cents) {
  Plan plan = random_plan(RATE, 1);
  plan.seconds = plan.blows[0].time + 1;
  plan.glide_cents = glide_cents;
  double scale = between(440, 1100) / plan.note.pitch_hz, strength = between(2000, 6000);
  plan.note.pitch_hz *= scale;
  for (int i = 0; i < PARTIALS; i++) {
    plan.note.modes[i].hz *= scale;
    plan.note.modes[i].amplitude = strength * (i == 1 ? 1 : between(0.3, 0.7));
  }

  Mode twin = plan.note.modes[1];
  twin.hz += between(2, 10) * (uniform() < 0.5 ? 1 : -1);
  twin.amplitude *= between(0.7, 1.4);
  plan.note.modes[plan.note.count++] = twin;
  return plan;
}

static bool is_one_strike(double glide_cents) {
  Plan plan = beating_plan(glide_cents);
  return finds_strikes(&plan, play(&plan));
}

static bool is_ended_by_a_hand(double glide_cents) {
  Plan plan = beating_plan(glide_cents);
  add_hand(&plan, 0, 40, 0.4);
  return finds_strikes(&plan, play(&plan));
}

static bool is_one_strike_with_any_glide(void) { return is_one_strike(between(5, 40)); }
static bool is_ended_by_a_hand_with_any_glide(void) { return is_ended_by_a_hand(between(5, 40)); }

static const Hazard HAZARDS[] = {
    {"both settled pitches", keeps_both_pitches_of_any_glide},
    {"a free note", is_one_strike_with_any_glide},
    {"a hand", is_ended_by_a_hand_with_any_glide},
};

static const Line LINES[] = {
    {"Wrong tones", " cents", keeps_both_pitches, {80, 40, 20, 10}},
    {"A false hand or strike", " cents", is_one_strike, {80, 40, 20, 10}},
    {"A real hand that's missed or misplaced", " cents", is_ended_by_a_hand, {80, 40, 20, 10}},
};

int main(int argc, char **argv) {
  if (argc > 1 && strcmp(argv[1], "limits") == 0) return print_limits(LINES, COUNT(LINES), argv[2]);
  return try_hazards(HAZARDS, COUNT(HAZARDS), argc, argv);
}

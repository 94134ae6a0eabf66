// Draws notes that glide, and have a partial that's split into two tones of like strength. The
// arguments are how many seeds to try, and the first of them.
#include "drawn_session.h"

// Its one strike rings freely. The twin is 2 to 10 Hz from its partial.
static Plan split_plan(double glide_cents) {
  Plan plan = random_plan(RATE, 1);
  plan.seconds += 0.5;
  plan.glide_cents = glide_cents;
  Mode twin = plan.note.modes[(int)(PARTIALS * uniform())];
  twin.hz += fmax(between(2, 10), twin.decay / 3) * (uniform() < 0.5 ? 1 : -1);
  twin.amplitude *= between(0.5, 2);
  twin.decay *= between(0.8, 1.25);
  twin.phase = TAU * uniform();
  plan.note.modes[plan.note.count++] = twin;
  return plan;
}

static bool keeps_both_pitches(double glide_cents) {
  Plan plan = split_plan(glide_cents);
  Judgment take = hear_plan(ONE_STRIKE, &plan, play(&plan));
  return has_spans(&take, &plan) && has_just_what_was_played(&take, &plan);
}

static bool keeps_both_pitches_of_any_glide(void) { return keeps_both_pitches(between(10, 40)); }

static const Hazard HAZARDS[] = {
    {"both settled pitches", keeps_both_pitches_of_any_glide},
};

int main(int argc, char **argv) { return try_hazards(HAZARDS, COUNT(HAZARDS), argc, argv); }

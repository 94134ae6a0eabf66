// Draws notes that are struck around another tone that starts or stops, such as a tuner's reference.
// The arguments are how many seeds to try, and the first of them.
#include "drawn_session.h"

// Its one strike is late enough for another tone to come and go before it.
static Plan late_plan(void) {
  Plan plan = random_plan(RATE, 1);
  plan.blows[0].time += 1.2, plan.seconds += 1.2;
  return plan;
}

// It's within 10 cents of one of the partials, and may be louder than the whole note.
static Mode random_reference(const Plan *plan) {
  double hz = plan->note.modes[(int)(PARTIALS * uniform())].hz;
  hz *= between(0.994, 1.006);
  return (Mode){hz, between(300, 9000), 0, 0};
}

// It sounds from the recording's start, or for 0.3 to 0.7 s.
static double random_start(double end) { return uniform() < 0.5 ? 0 : end - between(0.3, 0.7); }

static bool hears_just_the_note(Call call, const Plan *plan, Session session) {
  Judgment take = hear_plan(call, plan, session);
  return has_spans(&take, plan) && has_just_what_was_played(&take, plan);
}

static bool forgets_a_reference(Call call, double gap) {
  Plan plan = late_plan();
  Mode reference = random_reference(&plan);
  Session session = play(&plan);
  double end = plan.blows[0].time - gap;
  sound_steadily(session, reference.hz, reference.amplitude, random_start(end), end);
  return hears_just_the_note(call, &plan, session);
}

// Another pan is ringing as the recording starts, with under a third of the fundamental's strength.
static bool forgets_a_damped_pan(double gap) {
  Plan plan = late_plan();
  Mode pan = random_reference(&plan);
  pan.amplitude = plan.note.modes[0].amplitude * between(0.05, 0.33);
  pan.decay = between(0.3, 1.5);
  Session session = new_session(plan.rate, plan.seconds);
  strike(session, 0, &pan, 1, 1);
  damp(session, plan.blows[0].time - gap, 40);
  strike(session, plan.blows[0].time, plan.note.modes, PARTIALS, 1);
  return hears_just_the_note(ONE_STRIKE, &plan, session);
}

// The note has no octave, and the mains are where that would be. They outlast the reference.
static bool still_knows_the_hum(Call call, double gap) {
  Plan plan = late_plan();
  plan.seconds = plan.blows[0].time + 0.8;
  Mode mains = stranger_for_octave(&plan, false), twelfth = plan.note.modes[2];
  Session session = play(&plan);
  sound_steadily(session, mains.hz, mains.amplitude, 0, plan.seconds);
  sound_steadily(session, twelfth.hz, between(300, 3000), 0, plan.blows[0].time - gap);
  return hears_just_the_note(call, &plan, session);
}

static bool forgets_any_reference(void) { return forgets_a_reference(ONE_STRIKE, between(0.1, 0.5)); }
static bool forgets_any_damped_pan(void) { return forgets_a_damped_pan(between(0.1, 0.5)); }
static bool still_knows_any_hum(void) { return still_knows_the_hum(ONE_STRIKE, between(0.1, 0.5)); }

static const Hazard HAZARDS[] = {
    {"a reference before the strike", forgets_any_reference},
    {"a damped pan before the strike", forgets_any_damped_pan},
    {"hum that outlasts a reference", still_knows_any_hum},
};

int main(int argc, char **argv) { return try_hazards(HAZARDS, COUNT(HAZARDS), argc, argv); }

// Draws notes that are struck around another tone that starts or stops, such as a tuner's reference.
// The arguments are how many seeds to try, and the first of them. With `limits`, it
// prints rows of a table in README.md instead.
#include "drawn.h"

// Its one strike is late enough for another tone to come and go before it.
static Plan late_plan(void) {
  Plan plan = random_plan(RATE, 1);
  plan.blows[0].time += 1.2, plan.seconds += 1.2;
  return plan;
}

// It's within 10 cents of one of the partials, and may be louder than the whole note.
static Mode random_reference(const Plan *plan) {
  double hz = plan->note.modes[(int)(PARTIALS * uniform())].hz;
  hz *= between(0.994, 1.006);
  return (Mode){hz, between(300, 9000), 0, 0};
}

// It sounds from the recording's start, or for 0.3 to 0.7 s.
static double random_start(double end) { return uniform() < 0.5 ? 0 : end - between(0.3, 0.7); }

static bool forgets_a_reference(Call call, double gap) {
  Plan plan = late_plan();
  Mode reference = random_reference(&plan);
  Session session = play(&plan);
  double end = plan.blows[0].time - gap;
  sound_steadily(session, reference.hz, reference.amplitude, random_start(end), end);
  return hears_just_the_note(call, &plan, session);
}

// Another pan is ringing as the recording starts, with under a third of the fundamental's strength.
static bool forgets_a_damped_pan(double gap) {
  Plan plan = late_plan();
  Mode pan = random_reference(&plan);
  pan.amplitude = plan.note.modes[0].amplitude * between(0.05, 0.33);
  pan.decay = between(0.3, 1.5);
  Session session = new_session(plan.rate, plan.seconds);
  strike(session, 0, &pan, 1, 1);
  damp(session, plan.blows[0].time - gap, 40);
  strike(session, plan.blows[0].time, plan.note.modes, PARTIALS, 1);
  return hears_just_the_note(ONE_STRIKE, &plan, session);
}

// The note has no octave, and the mains are where that would be. They outlast the reference.
static bool still_knows_the_hum(Call call, double gap) {
  Plan plan = late_plan();
  plan.seconds = plan.blows[0].time + 0.8;
  Mode mains = stranger_for_octave(&plan, false), twelfth = plan.note.modes[2];
  Session session = play(&plan);
  sound_steadily(session, mains.hz, mains.amplitude, 0, plan.seconds);
  sound_steadily(session, twelfth.hz, between(300, 3000), 0, plan.blows[0].time - gap);
  return hears_just_the_note(call, &plan, session);
}

// It's this many Hz from one of the partials.
static double hz_beside(const Plan *plan, double distance) {
  double hz = plan->note.modes[(int)(PARTIALS * uniform())].hz;
  return hz + (uniform() < 0.5 ? distance : -distance);
}

// The reference is switched off this long after the strike.
static bool rings_through_a_stop(double delay, double distance) {
  Plan plan = late_plan();
  plan.seconds += 0.5;
  Session session = play(&plan);
  double hz = hz_beside(&plan, distance);
  sound_steadily(session, hz, between(1000, 5000), 0, plan.blows[0].time + delay);
  return hears_just_the_note(TAKE, &plan, session);
}

// A beep of this length comes 0.3 to 0.6 s after the first of two strikes, which a hand may have stopped.
static bool passes_over_a_beep(double seconds, double distance) {
  Plan plan = random_plan(RATE, 2);
  double start = plan.blows[0].time + between(0.3, 0.6);
  if (uniform() < 0.5) add_hand(&plan, 0, 40, 0), start = plan.blows[0].hand + between(0.2, 0.5);
  plan.blows[1].time = start + seconds + between(0.2, 0.6);
  plan.seconds = plan.blows[1].time + 1;
  Session session = play(&plan);
  double hz = hz_beside(&plan, distance);
  sound_steadily(session, hz, between(1000, 5000), start, start + seconds);
  return hears_just_the_note(TAKE, &plan, session);
}

// A hand stops a tuning fork, or a reference fades out, between two strikes.
static bool passes_over_a_fade_out(void) {
  Plan plan = random_plan(RATE, 2);
  plan.blows[1].time += 0.4, plan.seconds += 0.4;
  Session session = play(&plan), fork = new_session(plan.rate, plan.seconds);
  double hz = hz_beside(&plan, between(10, 30)), end = plan.blows[1].time - between(0.3, 0.6);
  sound_steadily(fork, hz, between(1000, 3000), 0, plan.seconds);
  damp(fork, end, between(40, 1000));
  for (size_t at = 0; at < session.size; at++) session.sound[at] += fork.sound[at];
  free(fork.sound);
  return hears_just_the_note(TAKE, &plan, session);
}

// The room echoes the reference too.
static bool passes_over_an_echoing_beep(void) {
  Plan plan = random_plan(RATE, 2);
  double start = plan.blows[0].time + between(0.45, 0.7), end = start + between(0.4, 1);
  plan.blows[1].time = end + between(0.3, 0.6);
  plan.seconds = plan.blows[1].time + 1;
  Session session = play(&plan);
  double hz = hz_beside(&plan, between(3, 30)), strength = between(1000, 5000), delay = between(0.02, 0.1);
  sound_steadily(session, hz, strength, uniform() < 0.5 ? 0 : start, end);
  echo(session, delay, 0.2);
  return hears_just_the_note(TAKE, &plan, session);
}

static bool forgets_any_reference(void) {
  Call call = either_call();
  return forgets_a_reference(call, between(0.1, 0.5));
}

static bool forgets_any_damped_pan(void) { return forgets_a_damped_pan(between(0.1, 0.5)); }

static bool still_knows_any_hum(void) {
  Call call = either_call();
  return still_knows_the_hum(call, between(0.1, 0.5));
}

static bool rings_through_any_stop(void) {
  double delay = between(0.1, 1);
  return rings_through_a_stop(delay, between(3, 30));
}

static bool passes_over_any_beep(void) {
  double seconds = between(0.1, 1.5);
  return passes_over_a_beep(seconds, between(0.1, 30));
}

static const Hazard HAZARDS[] = {
    {"a reference before the strike", forgets_any_reference},
    {"a damped pan before the strike", forgets_any_damped_pan},
    {"hum that outlasts a reference", still_knows_any_hum},
    {"a reference that stops as the note rings", rings_through_any_stop},
    {"a beep", passes_over_any_beep},
    {"a reference that fades out", passes_over_a_fade_out},
    {"a reference with an echo", passes_over_an_echoing_beep},
};

static bool forgets_a_reference_before(double ms) { return forgets_a_reference(either_call(), ms / 1000); }
static bool forgets_a_pan_before(double ms) { return forgets_a_damped_pan(ms / 1000); }
static bool rings_through_a_stop_after(double ms) { return rings_through_a_stop(ms / 1000, between(3, 30)); }
static bool rings_through_a_stop_beside(double hz) { return rings_through_a_stop(between(0.3, 1), hz); }
static bool passes_over_a_beep_of(double ms) { return passes_over_a_beep(ms / 1000, between(3, 30)); }
static bool passes_over_a_beep_beside(double hz) { return passes_over_a_beep(between(0.1, 1.5), hz); }

static const Line LINES[] = {
    {"Switched off before the strike", " ms", forgets_a_reference_before, {10, 30, 50, 100}},
    {"Another pan, damped before the strike", " ms", forgets_a_pan_before, {30, 50, 70, 100}},
    {"Switched off after the strike", " ms", rings_through_a_stop_after, {20, 50, 100, 200}},
    {"Switched off as the note rings, beside a partial", " Hz", rings_through_a_stop_beside, {0.1, 0.3, 1, 3}},
    {"A short beep", " ms", passes_over_a_beep_of, {30, 50, 100, 200}},
    {"A beep beside a partial", " Hz", passes_over_a_beep_beside, {0.1, 0.3, 1, 3}},
};

int main(int argc, char **argv) {
  if (argc > 1 && strcmp(argv[1], "limits") == 0) return print_limits(LINES, COUNT(LINES), argv[2]);
  return try_hazards(HAZARDS, COUNT(HAZARDS), argc, argv);
}

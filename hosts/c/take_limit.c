// Measures where strikes and hands can no longer be told from ringing, or the note's own tones from
// others, and prints the rows of the tables in README.md. An argument picks just one of them,
// counting from 0.
#include "drawn.h"

// Its one strike is at 0.3 s.
static Plan short_plan(double seconds) {
  Plan plan = random_plan(LOW_RATE, 1);
  plan.blows[0] = (Blow){.time = 0.3, .force = 1};
  plan.seconds = seconds;
  return plan;
}

// Returns the note's RMS level, this long after it's struck.
static double level_at(const Plan *plan, double time) {
  double power = 0;
  for (int i = 0; i < PARTIALS; i++) power += pow(plan->note.modes[i].amplitude * exp(-plan->note.modes[i].decay * time), 2);
  return sqrt(power / 2);
}

static bool finds_a_soft_strike(double percent) {
  Plan plan = short_plan(1.2);
  plan.blows[plan.blow_count++] = (Blow){.time = 0.8, .force = percent / 100 * level_at(&plan, 0.5) / level_at(&plan, 0)};
  return finds_strikes(&plan, play(&plan));
}

static bool finds_a_quick_strike(double ms) {
  Plan plan = short_plan(0.8);
  plan.blows[plan.blow_count++] = (Blow){.time = 0.3 + ms / 1000, .force = 1};
  return finds_strikes(&plan, play(&plan));
}

static Plan damped_plan(double after, double damping) {
  Plan plan = short_plan(0.6 + after);
  plan.blows[0].hand = 0.3 + after;
  plan.blows[0].damping = damping;
  return plan;
}

static bool finds_a_light_hand(double damping) {
  Plan plan = damped_plan(0.5, damping);
  return finds_strikes(&plan, play(&plan));
}

static bool finds_a_quick_hand(double ms) {
  Plan plan = damped_plan(ms / 1000, 40);
  return finds_strikes(&plan, play(&plan));
}

static bool finds_a_hand_in_hiss(double ratio) {
  Plan plan = damped_plan(0.7, 40);
  plan.note.hiss = level_at(&plan, 0.7) / ratio;
  return finds_strikes(&plan, play(&plan));
}

static bool finds_a_strike_after_a_hand(double ms) {
  Plan plan = damped_plan(0.5, 40);
  plan.blows[plan.blow_count++] = (Blow){.time = 0.8 + ms / 1000, .force = 1};
  plan.seconds = 1.4;
  return finds_strikes(&plan, play(&plan));
}

static bool finds_a_strike_after_a_knock(double ms) {
  Plan plan = short_plan(1.4);
  plan.blows[plan.blow_count++] = (Blow){.time = 1, .force = 1};
  Session session = play(&plan);
  knock(session, 1 - ms / 1000, 3000, 150);
  return finds_strikes(&plan, session);
}

static bool keeps_a_beating_glide_whole(double cents) {
  Plan plan = short_plan(1.1);
  Mode twin = plan.note.modes[0];
  twin.hz += between(0.5, 30);
  twin.amplitude *= 0.95;
  twin.phase = TAU * uniform();
  plan.note.modes[plan.note.count++] = twin;
  plan.glide_cents = cents;
  return finds_strikes(&plan, play(&plan));
}

static bool has_right_tones(const Plan *plan, Session session) {
  TakeAnalysis take = hear_plan(TAKE, plan, session);
  return has_spans(&take, plan) && has_own_tones(&take, plan);
}

static bool passes_over_an_earlier_tone(double ms) {
  Plan plan = plan_with_gaps(LOW_RATE, 0.3, 0.5);
  plan.seconds += ms / 1000 - plan.blows[0].time;
  for (int i = MAX_BLOWS - 1; i >= 0; i--) plan.blows[i].time += ms / 1000 - plan.blows[0].time;
  Mode stranger = stranger_for_octave(&plan, true);
  Session session = play(&plan);
  strike(session, 0, &stranger, 1, 1);
  return has_right_tones(&plan, session);
}

// It starts this long after the second strike.
static bool passes_over_a_later_tone(double ms, bool fades) {
  Plan plan = plan_with_gaps(LOW_RATE, 0.3, 0.5);
  Mode stranger = stranger_for_octave(&plan, fades);
  Session session = play(&plan);
  strike(session, plan.blows[1].time + ms / 1000, &stranger, 1, 1);
  return has_right_tones(&plan, session);
}

static bool passes_over_a_pan_before(double ms) { return passes_over_a_later_tone(-ms, true); }
static bool passes_over_a_pan_after(double ms) { return passes_over_a_later_tone(ms, true); }
static bool passes_over_mains_before(double ms) { return passes_over_a_later_tone(-ms, false); }
static bool passes_over_mains_after(double ms) { return passes_over_a_later_tone(ms, false); }

// A strike may leave it under the noise, so this only asks that it's never hum.
static bool keeps_a_faint_partial(double ratio) {
  Plan plan = plan_with_gaps(LOW_RATE, 0.3, 0.5);
  fade_slowly(&plan);
  plan.note.modes[2].amplitude = ratio * plan.note.hiss;
  TakeAnalysis take = hear_plan(TAKE, &plan, play(&plan));
  if (!has_spans(&take, &plan)) return false;

  for (int i = 0; i < plan.blow_count; i++) {
    if (count_rows(rows_of_strike(&take, i), steelpan_Kind_hum) > 0) return false;
  }
  return true;
}

static bool keeps_a_glide_in_tune(double ms) {
  Plan plan = plan_with_gaps(LOW_RATE, ms / 1000, 1.1 * ms / 1000);
  plan.glide_cents = 20;
  return has_right_tones(&plan, play(&plan));
}

static const Line LINES[] = {
    {"A soft strike, beside what's ringing", "%", finds_a_soft_strike, {15, 25, 35, 50}},
    {"A strike after another", " ms", finds_a_quick_strike, {40, 60, 100, 200}},
    {"A strike after a hand", " ms", finds_a_strike_after_a_hand, {20, 40, 60, 100}},
    {"A strike after a knock", " ms", finds_a_strike_after_a_knock, {20, 40, 60, 100}},
    {"A light hand", "/s", finds_a_light_hand, {4, 6, 10, 20}},
    {"A hand after its strike", " ms", finds_a_quick_hand, {40, 60, 100, 200}},
    {"A hand on a faint note, beside the hiss", "×", finds_a_hand_in_hiss, {1, 2, 4, 8}},
    {"A free note that beats and glides", " cents", keeps_a_beating_glide_whole, {80, 40, 20, 0}},
    {"A fading tone that's heard before the first strike", " ms", passes_over_an_earlier_tone, {100, 150, 200, 300}},
    {"A fading tone that starts before a later strike", " ms", passes_over_a_pan_before, {20, 50, 100, 200}},
    {"A fading tone that starts after a strike", " ms", passes_over_a_pan_after, {20, 50, 100, 200}},
    {"A steady tone that starts before a later strike", " ms", passes_over_mains_before, {20, 50, 100, 200}},
    {"A steady tone that starts after a strike", " ms", passes_over_mains_after, {20, 50, 100, 200}},
    {"A faint partial that fades slowly, beside the hiss", "×", keeps_a_faint_partial, {1, 2, 4, 8}},
    {"A glide of 20 cents, between strikes", " ms", keeps_a_glide_in_tune, {200, 300, 500, 1000}},
};

int main(int argc, char **argv) { return print_limits(LINES, COUNT(LINES), argc > 1 ? argv[1] : NULL); }

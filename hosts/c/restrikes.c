// Draws takes whose note is struck while it still rings. Each accepted strike has to have all of the
// note's partials, and no other. The arguments are how many seeds to try, and the first of them.
#include "drawn.h"

// Finding strikes, hands and clipping has its own limits and tests. A take where that goes wrong is
// only counted, and the run fails if a fifth of them are.
static int judged, set_aside;

static bool is_set_aside(bool is_found) {
  judged++, set_aside += !is_found;
  return !is_found;
}

static bool hears_the_note(const Plan *plan, Session session) {
  TakeAnalysis take = hear_plan(TAKE, plan, session);
  return is_set_aside(has_spans(&take, plan)) || has_own_tones(&take, plan);
}

static Plan quick_plan(void) {
  Plan plan = plan_with_gaps(LOW_RATE, 0.3, 0.5);
  if (uniform() < 0.5) fade_slowly(&plan);
  return plan;
}

// One strike is too short, or is stopped by a hand just before the next, or neither.
static void interrupt(Plan *plan) {
  int index = (int)(3 * uniform());
  double kind = uniform();
  if (kind < 0.35) plan->blows[index].time = plan->blows[index + 1].time - between(0.08, 0.1);
  if (kind > 0.65) add_hand(plan, index, between(20, 60), between(0.08, 0.15));
}

static bool keeps_the_partials(void) {
  Plan plan = quick_plan();
  interrupt(&plan);
  return hears_the_note(&plan, play(&plan));
}

// Just the first strike is cut, at half of its peak.
static bool keeps_them_after_a_clipped_strike(void) {
  Plan plan = quick_plan();
  plan.blows[0].force = 2, plan.note.hiss = 0;
  Session session = play(&plan);
  double peak = 0;
  size_t second = sample_at(session, plan.blows[1].time);
  for (size_t at = 0; at < second; at++) peak = fmax(peak, fabs(session.sound[at]));
  cut((Session){session.rate, second, session.sound}, peak / 2);
  TakeAnalysis take = hear_plan(TAKE, &plan, session);
  return is_set_aside(has_spans(&take, &plan) && take.strikes[0].refusal.is_some) || has_own_tones(&take, &plan);
}

static bool keeps_a_partial_that_swells(void) {
  Plan plan = plan_with_gaps(LOW_RATE, 0.3, 0.5);
  swell(&plan.note, 1);
  return hears_the_note(&plan, play(&plan));
}

static bool keeps_a_beat(void) {
  Plan plan = quick_plan();
  Mode twin = plan.note.modes[0];
  plan.note.modes[plan.note.count++] = (Mode){twin.hz + between(3, 6), twin.amplitude / 2, twin.decay, 0};
  TakeAnalysis take = hear_plan(TAKE, &plan, play(&plan));
  if (is_set_aside(has_spans(&take, &plan))) return true;

  // A strike can leave one of the two too faint to beat, but neither is hum.
  for (int i = 0; i < plan.blow_count; i++) {
    steelpan_Row one = take.tables[i][0], other = take.tables[i][PARTIALS];
    if (one.kind != steelpan_Kind_partial || other.kind != steelpan_Kind_extra) return false;
    double depth = other.tone.value.amplitude / one.tone.value.amplitude;
    if (0.12 < depth && depth < 8 && !one.beat.is_some) return false;
  }
  return true;
}

static bool keeps_a_glide_in_tune(void) {
  Plan plan = plan_with_gaps(LOW_RATE, 0.5, 1);
  plan.glide_cents = between(5, 30);
  return hears_the_note(&plan, play(&plan));
}

static bool takes_no_earlier_tone_for_a_partial(void) {
  Plan plan = quick_plan();
  interrupt(&plan);
  Mode stranger = stranger_for_octave(&plan, uniform() < 0.5);
  Session session = play(&plan);
  strike(session, 0, &stranger, 1, 1);
  return hears_the_note(&plan, session);
}

// It's the mains, or another pan. It starts in the middle half of one strike.
static bool takes_no_later_tone_for_a_partial(void) {
  Plan plan = quick_plan();
  int index = (int)(MAX_BLOWS * uniform());
  double time = plan.blows[index].time + between(0.25, 0.75) * (next_time(&plan, index) - plan.blows[index].time);
  Mode stranger = stranger_for_octave(&plan, uniform() < 0.5);
  Session session = play(&plan);
  strike(session, time, &stranger, 1, 1);
  return hears_the_note(&plan, session);
}

static const Hazard HAZARDS[] = {
    {"quick strikes", keeps_the_partials},
    {"a clipped strike", keeps_them_after_a_clipped_strike},
    {"a swell", keeps_a_partial_that_swells},
    {"a beat", keeps_a_beat},
    {"a glide", keeps_a_glide_in_tune},
    {"an earlier tone", takes_no_earlier_tone_for_a_partial},
    {"a later tone", takes_no_later_tone_for_a_partial},
};

int main(int argc, char **argv) {
  int code = try_hazards(HAZARDS, COUNT(HAZARDS), argc, argv);
  printf("In %d of them, a strike, a hand or clipping wasn't found.\n", set_aside);
  return code || 5 * set_aside > judged;
}

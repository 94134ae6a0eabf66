// Draws notes that are heard with an echo, which mustn't change the tones that the tuner is told of.
// The arguments are how many seeds to try, and the first of them. With `limits`, it
// prints rows of a table in README.md instead.
#include "drawn.h"

typedef struct { double delay, share; } Echo;

static Echo random_echo(void) {
  double delay = between(0.02, 0.1);
  return (Echo){delay, between(0.1, 0.3)};
}

static Plan lone_plan(void) {
  Plan plan = random_plan(RATE, 1);
  plan.seconds += 0.3;
  return plan;
}

static bool hears_past_an_echo(Call call, const Plan *plan, Session session, Echo wall) {
  echo(session, wall.delay, wall.share);
  return hears_just_the_note(call, plan, session);
}

static bool hears_through(const Plan *plan, Echo wall) {
  Call call = either_call();
  return hears_past_an_echo(call, plan, play(plan), wall);
}

static bool adds_no_tone(Echo wall) {
  Plan plan = lone_plan();
  return hears_through(&plan, wall);
}

static bool keeps_a_twin_and_a_neighbor(void) {
  Plan plan = lone_plan();
  Mode twin = plan.note.modes[1], neighbor = plan.note.modes[0];
  twin.hz += between(2, 10), twin.amplitude *= between(0.2, 1), twin.decay *= between(0.7, 1.4);
  neighbor.hz *= 1.059, neighbor.amplitude = between(100, 1000), neighbor.decay = between(0.8, 2);
  plan.note.modes[plan.note.count++] = twin;
  plan.note.modes[plan.note.count++] = neighbor;
  return hears_through(&plan, random_echo());
}

static bool keeps_a_brief_tone(double decay) {
  Plan plan = lone_plan();
  plan.note.modes[plan.note.count++] = (Mode){plan.note.pitch_hz * 4.3 + 300, between(2000, 9000), decay, 0};
  return hears_through(&plan, random_echo());
}

static bool keeps_a_swell(void) {
  Plan plan = lone_plan();
  swell(&plan.note, 1);
  return hears_through(&plan, random_echo());
}

static bool keeps_a_glide(double cents) {
  Plan plan = lone_plan();
  plan.glide_cents = cents;
  return hears_through(&plan, random_echo());
}

// The mallet's knock echoes too.
static bool hears_past_a_knock(void) {
  Plan plan = lone_plan();
  Session session = play(&plan);
  knock(session, plan.blows[0].time, between(300, 3000), 200);
  return hears_past_an_echo(ONE_STRIKE, &plan, session, random_echo());
}

// A real wall gives each partial its own share and phase.
static bool hears_past_an_uneven_wall(void) {
  Plan plan = lone_plan();
  Session session = play(&plan);
  double time = plan.blows[0].time + between(0.02, 0.1);
  for (int i = 0; i < PARTIALS; i++) {
    Mode mode = plan.note.modes[i];
    mode.phase = TAU * uniform();
    strike(session, time, &mode, 1, plan.blows[0].force * between(0.1, 0.3));
  }
  return hears_just_the_note(ONE_STRIKE, &plan, session);
}

// Each strike comes while the last still rings, or after a hand.
static bool judges_a_take(void) {
  Plan plan = plan_with_gaps(LOW_RATE, 0.6, 1.2);
  plan.blow_count = 3, plan.seconds = plan.blows[3].time;
  if (uniform() < 0.5) add_hand(&plan, 1, 40, 0.3);
  return hears_past_an_echo(TAKE, &plan, play(&plan), random_echo());
}

static bool adds_no_tone_at_any_delay(void) { return adds_no_tone(random_echo()); }
static bool keeps_any_brief_tone(void) { return keeps_a_brief_tone(between(12, 40)); }
static bool keeps_any_glide(void) { return keeps_a_glide(between(5, 30)); }

static const Hazard HAZARDS[] = {
    {"a plain note", adds_no_tone_at_any_delay},
    {"a twin and a neighbor", keeps_a_twin_and_a_neighbor},
    {"a brief tone", keeps_any_brief_tone},
    {"a swell", keeps_a_swell},
    {"a glide", keeps_any_glide},
    {"a knock", hears_past_a_knock},
    {"an uneven wall", hears_past_an_uneven_wall},
    {"a take", judges_a_take},
};

static bool adds_no_tone_after(double ms) { return adds_no_tone((Echo){ms / 1000, between(0.1, 0.3)}); }
static bool adds_no_tone_at(double percent) { return adds_no_tone((Echo){between(0.02, 0.1), percent / 100}); }

static bool finds_a_hand_after(double ms) {
  Plan plan = lone_plan();
  plan.blows[0].hand = plan.blows[0].time + ms / 1000, plan.blows[0].damping = 40;
  plan.seconds = plan.blows[0].hand + 0.4;
  Session session = play(&plan);
  Echo wall = random_echo();
  echo(session, wall.delay, wall.share);
  return finds_strikes(&plan, session);
}

static const Line LINES[] = {
    {"An early echo", " ms", adds_no_tone_after, {12, 15, 20, 30}},
    {"A late echo", " ms", adds_no_tone_after, {150, 120, 110, 100}},
    {"A faint echo", "%", adds_no_tone_at, {2, 3, 5, 10}},
    {"A loud echo", "%", adds_no_tone_at, {80, 60, 45, 30}},
    {"An echo of a note with a brief tone", "/s", keeps_a_brief_tone, {90, 60, 40, 20}},
    {"An echo of a glide", " cents", keeps_a_glide, {40, 20, 10, 5}},
    {"An echo, and a hand after the strike", " ms", finds_a_hand_after, {100, 200, 300, 400}},
};

int main(int argc, char **argv) {
  if (argc > 1 && strcmp(argv[1], "limits") == 0) return print_limits(LINES, COUNT(LINES), argv[2]);
  return try_hazards(HAZARDS, COUNT(HAZARDS), argc, argv);
}

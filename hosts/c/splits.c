// Draws takes whose octave is split into two tones of like strength, and follows one of them. The
// arguments are how many seeds to try, and the first of them.
#include "drawn.h"

enum { TWIN = PARTIALS };

// Both tones are within the octave's tolerance.
static void split_the_octave(Plan *plan) {
  Mode octave = plan->note.modes[OCTAVE];
  double gap = fmin(octave.decay / TAU + between(1, 5), 0.02 * octave.hz);
  plan->note.modes[plan->note.count++] = (Mode){octave.hz + gap, octave.amplitude, octave.decay, TAU * uniform()};
}

// Each blow gives the twin another strength, from half to twice the other tone's.
static Session play_unevenly(Plan plan) {
  Session session = new_session(plan.rate, plan.seconds);
  for (int i = 0; i < plan.blow_count; i++) {
    Blow blow = plan.blows[i];
    plan.note.modes[TWIN].amplitude = plan.note.modes[OCTAVE].amplitude * between(0.5, 2);
    strike_gliding(session, blow.time, plan.note.modes, plan.note.count, blow.force, plan.glide_cents);
    if (blow.damping > 0) damp(session, blow.hand, blow.damping);
  }
  return session;
}

static TakeAnalysis analyze_following(const Plan *plan, Recording recording, steelpan_F64OrNone follow_hz) {
  steelpan_Target targets[PARTIALS];
  memcpy(targets, HARMONICS, sizeof targets);
  targets[OCTAVE].follow_hz = follow_hz;
  steelpan_Note note = {.pitch_hz = plan->note.pitch_hz, .targets = {targets, PARTIALS}};
  return analyze_take(recording, note, MAX_STRIKES);
}

static steelpan_F64OrNone either_tone(const Plan *plan) {
  return (steelpan_F64OrNone){.is_some = true, .value = plan->note.modes[uniform() < 0.5 ? OCTAVE : TWIN].hz};
}

static bool keeps_to_one_tone(void) {
  Plan plan = random_plan(LOW_RATE, 3);
  split_the_octave(&plan);
  for (int i = 0; i < plan.blow_count - 1; i++) add_hand(&plan, i, 40, 0.3);
  Recording recording = record_plan(&plan, play_unevenly(plan));
  steelpan_F64OrNone follow_hz = either_tone(&plan);
  steelpan_Verdict verdict = analyze_following(&plan, recording, follow_hz).verdicts[OCTAVE];
  discard(recording);

  double cents = cents_from(2 * plan.note.pitch_hz, follow_hz.value);
  return verdict.heard == 3 && verdict.cents.value.lowest > cents - 0.5 && verdict.cents.value.highest < cents + 0.5;
}

static bool has_tone(const steelpan_Row *table, int64_t rows, steelpan_Tone tone) {
  for (int64_t row = 0; row < rows; row++) {
    if (table[row].tone.is_some && is_same_tone(table[row].tone.value, tone)) return true;
  }
  return false;
}

static bool is_same_strike(const TakeAnalysis *one, const TakeAnalysis *other, int index) {
  steelpan_Strike a = one->strikes[index], b = other->strikes[index];
  if (a.onset != b.onset || a.end != b.end || a.ending != b.ending || a.rows != b.rows) return false;
  if (a.refusal.is_some != b.refusal.is_some) return false;
  if (a.refusal.is_some) return a.refusal.value.kind == b.refusal.value.kind;
  for (int64_t row = 0; row < a.rows; row++) {
    steelpan_ToneOrNone tone = one->tables[index][row].tone;
    if (tone.is_some && !has_tone(other->tables[index], b.rows, tone.value)) return false;
  }
  return a.omitted == 0 && b.omitted == 0;
}

// Each of these strikes is fitted with what the last one left ringing. Some takes glide, and some
// have a strike that's too short or clipped. The mains are in all of them.
static bool changes_no_fit(void) {
  Plan plan = plan_with_gaps(LOW_RATE, 0.3, 0.8);
  split_the_octave(&plan);
  if (uniform() < 0.3) plan.glide_cents = between(5, 30);
  if (uniform() < 0.3) plan.blows[1].time = plan.blows[2].time - 0.09;
  Session session = play_unevenly(plan);
  Recording recording = record_plan(&plan, session);
  add_hum(recording.samples, recording.size, plan.rate, (Mains){.hz = 60}, 1, 2, 50);
  if (uniform() < 0.3) recording.samples[sample_at(session, plan.blows[3].time + 0.005)] = (1 << 23) - 1;

  TakeAnalysis plain = analyze_following(&plan, recording, (steelpan_F64OrNone){0});
  TakeAnalysis following = analyze_following(&plan, recording, either_tone(&plan));
  discard(recording);
  bool is_same = plain.summary.strikes == following.summary.strikes;
  for (int i = 0; is_same && i < plain.summary.strikes; i++) is_same = is_same_strike(&plain, &following, i);
  return is_same;
}

static const Hazard HAZARDS[] = {
    {"the verdict on one tone", keeps_to_one_tone},
    {"the same fit", changes_no_fit},
};

int main(int argc, char **argv) { return try_hazards(HAZARDS, COUNT(HAZARDS), argc, argv); }

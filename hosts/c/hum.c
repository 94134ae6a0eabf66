// Draws notes that are struck over something that's already sounding. The arguments are how many
// seeds to try, and the first of them.
#include "drawn.h"

static DrawnNote note_with_a_lead(void) {
  DrawnNote note = random_note();
  note.lead = between(0.3, 2);
  note.seconds = between(0.5, 3);
  return note;
}

// Returns mains that have this harmonic at `hz`. They're steady, or they drift or wobble.
static Mains random_mains(double hz, int harmonic) {
  Mains mains = {.hz = hz / harmonic};
  double kind = uniform(), share = between(3e-5, 5e-4) * (uniform() < 0.5 ? 1 : -1);
  if (kind < 0.4) mains.drift = mains.hz * share;
  if (kind > 0.7) mains.wobble = mains.hz * share;
  return mains;
}

// Takes the octave out of the note, and returns it.
static Mode drop_octave(DrawnNote *note) {
  Mode octave = note->modes[1];
  note->modes[1].amplitude = 0;
  return octave;
}

static bool has_no_octave(const Analysis *analysis, const DrawnNote *note) {
  return has_partial(analysis, note, 0) && has_partial(analysis, note, 2) && count_tones(rows_of(analysis)) == 2;
}

static bool takes_no_hum_for_a_partial(void) {
  DrawnNote note = note_with_a_lead();
  Mode octave = drop_octave(&note);
  Mains mains = random_mains(octave.hz * between(0.985, 1.015), 2);
  int32_t *samples = samples_of(&note);
  add_hum(samples, size_of(&note), RATE, mains, 2, 2, note.hiss * between(0.5, 50));
  Analysis analysis = analyze_drawn(&note, samples);
  return has_no_octave(&analysis, &note);
}

static bool takes_no_ringing_neighbor_for_a_partial(void) {
  DrawnNote note = note_with_a_lead();
  Mode neighbor = drop_octave(&note);
  neighbor.amplitude = between(100, 600);
  neighbor.decay = between(0.3, 1.5);
  int32_t *samples = samples_of(&note);
  add_ringing(samples, size_of(&note), RATE, &neighbor, 1);
  Analysis analysis = analyze_drawn(&note, samples);
  return has_no_octave(&analysis, &note);
}

static bool hears_through_a_buzz(void) {
  DrawnNote note = note_with_a_lead();
  Mains mains = random_mains(uniform() < 0.5 ? 50 : 60, 1);
  int32_t *samples = samples_of(&note);
  add_hum(samples, size_of(&note), RATE, mains, 1, 12, between(20, 200));
  Analysis analysis = analyze_drawn(&note, samples);
  return has_tuning(&analysis, &note) && count_tones(rows_of(&analysis)) == PARTIALS;
}

// The hum is steady, so it's still listed. It may be louder than the octave.
static bool keeps_a_partial_beside_hum(void) {
  DrawnNote note = note_with_a_lead();
  note.seconds = between(1.2, 3);
  double hum = between(50, 500), hz = note.modes[1].hz + between(0.3, 6) * (uniform() < 0.5 ? 1 : -1);
  note.modes[1].amplitude = hum * between(0.3, 10);
  int32_t *samples = samples_of(&note);
  add_hum(samples, size_of(&note), RATE, (Mains){.hz = hz}, 1, 1, hum);
  Analysis analysis = analyze_drawn(&note, samples);
  return has_tuning(&analysis, &note) && analysis.summary.rows == 4 && analysis.table[3].kind == steelpan_Kind_hum;
}

static bool keeps_a_note_that_is_struck_again(void) {
  DrawnNote note = note_with_a_lead(), earlier = note;
  double share = between(0.02, 0.25);
  for (int i = 0; i < PARTIALS; i++) earlier.modes[i].amplitude *= share;
  int32_t *samples = samples_of(&note);
  add_ringing(samples, size_of(&note), RATE, earlier.modes, PARTIALS);
  Analysis analysis = analyze_drawn(&note, samples);
  return has_tuning(&analysis, &note) && count_tones(rows_of(&analysis)) == PARTIALS;
}

static const Hazard HAZARDS[] = {
    {"hum for a partial", takes_no_hum_for_a_partial},
    {"a ringing neighbor", takes_no_ringing_neighbor_for_a_partial},
    {"a buzz", hears_through_a_buzz},
    {"a partial beside hum", keeps_a_partial_beside_hum},
    {"a second strike", keeps_a_note_that_is_struck_again},
};

int main(int argc, char **argv) { return try_hazards(HAZARDS, COUNT(HAZARDS), argc, argv); }

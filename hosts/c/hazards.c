// Draws notes that each have one hazard of a real take, which mustn't change what the tuner is told.
// The arguments are how many seeds to try, and the first of them.
#include "drawn.h"

// There's no other tone, and each partial's strength and decay are right to 10%.
static bool has_just_the_partials(const Analysis *analysis, const DrawnNote *note) {
  bool is_right = analysis->summary.rows == PARTIALS && has_tuning(analysis, note);
  for (int i = 0; is_right && i < PARTIALS; i++) {
    steelpan_Tone tone = analysis->table[i].tone.value;
    is_right = fabs(tone.amplitude / note->modes[i].amplitude - 1) < 0.1 && fabs(tone.decay / note->modes[i].decay - 1) < 0.1;
  }
  return is_right;
}

static bool keeps_a_swelling_partial(void) {
  DrawnNote note = random_note();
  note.modes[1].decay = between(0.7, 8);
  swell(&note, 1);
  Analysis analysis = analyze_drawn(&note, samples_of(&note));
  return has_tuning(&analysis, &note) && analysis.summary.explained > 0.999;
}

// The pan or its stand gives a thump, which is too low or too brief to be a tone.
static bool hears_past_a_thump(void) {
  DrawnNote note = random_note();
  Mode thump = {.hz = between(5, note.pitch_hz * 0.7)};
  thump.amplitude = between(1000, 15000);
  thump.decay = fmin(fmax(thump.hz * between(0.5, 2), 10), between(110, 300));
  thump.phase = TAU * uniform();
  note.modes[note.count++] = thump;
  Analysis analysis = analyze_drawn(&note, samples_of(&note));
  return has_just_the_partials(&analysis, &note);
}

static bool has_onset(const Analysis *analysis, const DrawnNote *note) {
  return labs(analysis->summary.onset - (long)onset_of(note)) <= RATE / 500;
}

// Something is heard before the strike: a click, a tick or a rustle, or just the hiss, as it follows
// the zeros that a recorder starts with.
static bool waits_for_the_strike(void) {
  DrawnNote note = random_note();
  note.lead = between(0.6, 3);
  int32_t *samples = samples_of(&note);
  double gap = between(0.03, 0.5), kind = uniform();
  size_t start = onset_of(&note) - (size_t)(gap * RATE);
  if (kind < 0.25) {
    for (size_t at = 0; at < start; at++) samples[at] = 0;
  } else if (kind < 0.5) {
    samples[start] += (int32_t)between(300, 30000);
  } else {
    double level = note.modes[0].amplitude * between(0.003, 0.3), fade = between(4 / gap, 500);
    for (size_t at = start; at < size_of(&note); at++) {
      samples[at] += (int32_t)lround(level * gaussian() * exp(-fade * (double)(at - start) / RATE));
    }
  }

  Analysis analysis = analyze_drawn(&note, samples);
  return has_onset(&analysis, &note) && has_just_the_partials(&analysis, &note);
}

// The recording has little or nothing before the strike, whose sound then grows, as its octave
// swells or its fundamental beats.
static bool begins_with_a_trimmed_strike(void) {
  DrawnNote note = random_note();
  note.lead = uniform() < 0.5 ? 0 : between(0.0005, 0.02);
  if (uniform() < 0.5) {
    note.modes[1].amplitude = note.modes[0].amplitude * between(1, 4);
    swell(&note, 1);
  } else {
    Mode first = note.modes[0];
    double gap = (first.decay / TAU + 0.3) * between(1.5, 6), phase = first.phase + TAU * (0.35 + 0.3 * uniform());
    note.modes[note.count++] = (Mode){first.hz + gap, first.amplitude * between(0.6, 0.95), first.decay, phase};
  }

  Analysis analysis = analyze_drawn(&note, samples_of(&note));
  return has_onset(&analysis, &note) && has_tuning(&analysis, &note);
}

// Returns the energy of the modes that have this frequency, up to some time.
static double energy_at(const DrawnNote *note, double hz, double seconds) {
  double energy = 0;
  for (double time = 0; time < seconds; time += 0.001) {
    double level = 0;
    for (size_t i = 0; i < note->count; i++) {
      if (note->modes[i].hz == hz) level += note->modes[i].amplitude * exp(-note->modes[i].decay * time);
    }
    energy += level * level;
  }
  return energy;
}

// A neighbor swells near the octave. The target gets whichever of the two has 3 times the energy.
static bool gives_a_target_the_louder_tone(void) {
  DrawnNote note = random_note();
  Mode octave = note.modes[1];
  note.modes[note.count++] = (Mode){octave.hz * 1.02, octave.amplitude * between(0.1, 1), between(0.7, 2), 0};
  swell(&note, PARTIALS);
  double ratio = energy_at(&note, octave.hz, note.seconds) / energy_at(&note, octave.hz * 1.02, note.seconds);
  if (ratio > 1.0 / 3 && ratio < 3) return true;

  Analysis analysis = analyze_drawn(&note, samples_of(&note));
  if (ratio < 1) note.modes[1].hz *= 1.02;
  return has_tuning(&analysis, &note);
}

// Two like notes are 2 Hz apart, and their octaves swell. Each pair of partials is as rough as its
// share of the sound and its rate make it, to within 10%.
static bool weighs_a_clash_by_its_sound(void) {
  DrawnNote low = random_note();
  swell(&low, 1);
  DrawnNote high = low;
  for (size_t i = 0; i < high.count; i++) high.modes[i].hz *= 1 + 2 / low.modes[0].hz;
  high.pitch_hz += 2;

  Analysis first = analyze_drawn(&low, samples_of(&low)), second = analyze_drawn(&high, samples_of(&high));
  steelpan_Clash clashes[PARTIALS];
  steelpan_Comparison comparison = steelpan_compare((steelpan_RowSlice){first.table, (size_t)first.summary.rows},
                                                    (steelpan_RowSlice){second.table, (size_t)second.summary.rows},
                                                    (steelpan_MutableClashSlice){clashes, PARTIALS});
  double whole = 0;
  for (int i = 0; i < PARTIALS; i++) whole += energy_at(&low, low.modes[i].hz, 1);
  bool is_right = comparison.clashes == PARTIALS && comparison.omitted == 0;
  for (int i = 0; is_right && i < PARTIALS; i++) {
    int64_t row = clashes[i].first_row;
    if (row >= PARTIALS || clashes[i].second_row != row) return false;
    double hz = low.modes[row].hz, speed = (high.modes[row].hz - hz) / (19 + 0.021 * hz);
    is_right = fabs(clashes[i].roughness / (energy_at(&low, hz, 1) / whole * speed * exp(1 - speed)) - 1) < 0.1;
  }
  return is_right;
}

static Glide random_glide(void) {
  double cents = between(5, 50);
  return (Glide){uniform() < 0.7 ? cents : -cents, between(1, 4)};
}

static bool gives_the_pitch_that_a_glide_settles_at(void) {
  DrawnNote note = random_note();
  Analysis analysis = analyze_drawn(
      &note, record_glide(note.modes, note.count, random_glide(), RATE, size_of(&note), onset_of(&note), note.hiss));
  return has_tuning(&analysis, &note) && count_tones(rows_of(&analysis)) == PARTIALS && analysis.summary.explained > 0.999;
}

// The octave has a twin, and neither glides.
static bool keeps_a_steady_pair(void) {
  DrawnNote note = random_note();
  Mode octave = note.modes[1], twin = random_twin(octave);
  note.modes[note.count++] = twin;
  Analysis analysis = analyze_drawn(&note, samples_of(&note));
  steelpan_Row extra = {0};
  for (int64_t i = 0; i < analysis.summary.rows; i++) {
    if (analysis.table[i].kind == steelpan_Kind_extra) extra = analysis.table[i];
  }

  double one = analysis.table[1].tone.value.frequency_hz, other = extra.tone.value.frequency_hz;
  double slack = fabs(twin.hz - octave.hz) / 10;
  return count_tones(rows_of(&analysis)) == PARTIALS + 1 && fabs(fmin(one, other) - fmin(octave.hz, twin.hz)) < slack &&
         fabs(fmax(one, other) - fmax(octave.hz, twin.hz)) < slack;
}

static const Hazard HAZARDS[] = {
    {"a swelling partial", keeps_a_swelling_partial},
    {"a thump", hears_past_a_thump},
    {"a sound before the strike", waits_for_the_strike},
    {"a trimmed recording", begins_with_a_trimmed_strike},
    {"a swelling neighbor", gives_a_target_the_louder_tone},
    {"a swelling clash", weighs_a_clash_by_its_sound},
    {"a glide", gives_the_pitch_that_a_glide_settles_at},
    {"a steady pair", keeps_a_steady_pair},
};

int main(int argc, char **argv) { return try_hazards(HAZARDS, COUNT(HAZARDS), argc, argv); }

// Tests targets that follow a frequency from C, at 44.1 kHz and 16 bits.
#include <string.h>
#include "expect.h"
#include "session.h"

enum { RATE = 44100, MAX_SIZE = 6 * RATE, HISS = 3, HAND = 40, OCTAVE = 1 };

static const Mode SPLIT_D[] = {{293.7, 9000, 2.5, 0}, {587.5, 5000, 3.5, 1}, {591, 1500, 3, 0}, {881, 1500, 6, 2}};
static const steelpan_Note D4 = {.pitch_hz = 293.66, .targets = {HARMONICS, 3}};

// These are of the latest recording and the latest call.
static int32_t samples[MAX_SIZE], leftover[MAX_SIZE];
static steelpan_Recording recording = {{samples, 0}, RATE, 16};
static steelpan_Row table[ROWS_PER_STRIKE];

static void record(Session session) {
  int32_t *recorded = record_session(session, HISS);
  memcpy(samples, recorded, session.size * sizeof *samples);
  recording.samples.size = session.size;
  free(recorded);
}

static void record_one_strike(const Mode *modes, size_t count) {
  Session session = new_session(RATE, 2.5);
  strike(session, 0.5, modes, count, 1);
  record(session);
}

// Returns the D with its octave following this frequency. Its targets last until the next call.
static steelpan_Target targets[MAX_TARGETS];
static steelpan_Note d_following(double hz) {
  memcpy(targets, HARMONICS, sizeof targets);
  targets[OCTAVE].follow_hz = (steelpan_F64OrNone){.is_some = true, .value = hz};
  return (steelpan_Note){.pitch_hz = D4.pitch_hz, .targets = {targets, 3}};
}

static steelpan_SummaryOrRefusal call(steelpan_Note note, size_t room) {
  return steelpan_analyze(&recording, &note, (steelpan_MutableRowSlice){table, room},
                          (steelpan_MutableI32Slice){leftover, recording.samples.size});
}

// Fills the table, and checks that the results add back up to the recording.
static steelpan_Summary analyze(steelpan_Note note, size_t room) {
  static int32_t rebuilt[MAX_SIZE];
  steelpan_SummaryOrRefusal result = call(note, room);
  EXPECT(result.kind == steelpan_SummaryOrRefusal_ok);
  steelpan_resynthesize((steelpan_RowSlice){table, (size_t)result.ok.rows}, RATE, result.ok.onset,
                        (steelpan_MutableI32Slice){rebuilt, recording.samples.size});
  for (size_t at = 0; at < recording.samples.size; at++) EXPECT(rebuilt[at] + leftover[at] == samples[at]);
  return result.ok;
}

static bool is_tone(steelpan_Row row, steelpan_Kind kind, double hz) {
  return row.kind == kind && fabs(1200 * log2(row.tone.value.frequency_hz / hz)) <= 0.1;
}

static bool is_partial(steelpan_Row row, double hz, double cents) {
  return is_tone(row, steelpan_Kind_partial, hz) && row.cents.is_some && fabs(row.cents.value - cents) <= 0.1;
}

static bool is_extra(steelpan_Row row, double hz) { return is_tone(row, steelpan_Kind_extra, hz) && !row.cents.is_some; }

static bool beats_at(steelpan_Row row, double rate_hz) {
  return row.beat.is_some && fabs(row.beat.value.rate_hz - rate_hz) <= 0.05;
}

static void test_the_fainter_tone(void) {
  record_one_strike(SPLIT_D, COUNT(SPLIT_D));
  for (size_t room = 3; room <= 5; room++) {
    steelpan_Summary summary = analyze(d_following(591), room);
    EXPECT(summary.rows == (room == 3 ? 3 : 4) && summary.omitted == 4 - summary.rows);
    EXPECT(is_partial(table[0], 293.7, 0.2) && is_partial(table[2], 881, 0));
    EXPECT(is_partial(table[OCTAVE], 591, 10.8) && beats_at(table[OCTAVE], 3.5));
    EXPECT(fabs(table[OCTAVE].tone.value.amplitude / 1500 - 1) <= 0.02);
    if (room > 3) EXPECT(is_extra(table[3], 587.5) && beats_at(table[3], 3.5));
  }

  analyze(D4, COUNT(table));
  EXPECT(is_partial(table[OCTAVE], 587.5, 0.5));
}

static void test_the_nearer_tone(double follow_hz, double hz, double cents) {
  record_one_strike(SPLIT_D, COUNT(SPLIT_D));
  analyze(d_following(follow_hz), COUNT(table));
  EXPECT(is_partial(table[OCTAVE], hz, cents));
}

static void test_the_tolerance(void) {
  record_one_strike(SPLIT_D, COUNT(SPLIT_D));
  steelpan_Note note = d_following(590.5);
  targets[OCTAVE].tolerance_cents = 10;
  targets[3].follow_hz = (steelpan_F64OrNone){.is_some = true, .value = 1175};
  note.targets.size = 4;
  EXPECT(analyze(note, COUNT(table)).rows == 5);
  EXPECT(is_partial(table[OCTAVE], 587.5, 0.5) && table[3].kind == steelpan_Kind_missing && is_extra(table[4], 591));
}

static void test_a_neighbor_that_outweighs_the_octave(void) {
  const Mode modes[] = {{293.7, 9000, 2.5, 0}, {593, 3000, 3.5, 1}, {587.33, 2500, 1.2, 0}};
  record_one_strike(modes, COUNT(modes));
  steelpan_Note note = d_following(593);
  note.neighbors = (steelpan_NeighborSlice){&(steelpan_Neighbor){.pitch_hz = 587.33, .tolerance_cents = 30}, 1};
  EXPECT(analyze(note, COUNT(table)).rows == 4);
  EXPECT(is_partial(table[OCTAVE], 593, 16.7) && !table[OCTAVE].neighbor.is_some);
  EXPECT(table[2].kind == steelpan_Kind_missing && is_extra(table[3], 587.33));
  EXPECT(table[3].neighbor.is_some && table[3].neighbor.value.index == 0 && table[3].neighbor.value.harmonic == 1);

  note.targets = D4.targets;
  analyze(note, COUNT(table));
  EXPECT(is_partial(table[OCTAVE], 587.33, 0));
}

static void test_a_glide_is_where_it_settles(void) {
  Session session = new_session(RATE, 2.5);
  for (size_t i = 0; i < COUNT(SPLIT_D); i++) strike_gliding(session, 0.5, &SPLIT_D[i], 1, 1, i == 1 ? 20 : 0);
  record(session);
  analyze(d_following(594), COUNT(table));
  EXPECT(is_partial(table[OCTAVE], 591, 10.8) && !table[OCTAVE].tone.value.glide.is_some);

  analyze(d_following(588), COUNT(table));
  steelpan_Tone tone = table[OCTAVE].tone.value;
  EXPECT(is_partial(table[OCTAVE], 587.5, 0.5));
  EXPECT(tone.glide.is_some && fabs(tone.frequency_hz + tone.glide.value.hz - 594.3) <= 0.1);
}

static void expect_verdict_on_octave(steelpan_Note note, double median, double lowest, double highest) {
  Judgment take = judge(&recording, &note, MAX_STRIKES, leftover);
  steelpan_Verdict verdict = take.verdicts[OCTAVE];
  steelpan_Spread cents = verdict.cents.value;
  EXPECT(verdict.heard == 3 && verdict.beating == 3 && take.summary.best.is_some && take.summary.best.value == 2);
  EXPECT(fabs(cents.median - median) <= 0.1 && fabs(cents.lowest - lowest) <= 0.1 && fabs(cents.highest - highest) <= 0.1);
}

static void test_a_take_whose_stronger_tone_changes(void) {
  const Mode exchanged[] = {SPLIT_D[0], {587.5, 1500, 3.5, 1}, {591, 5000, 3, 0}, SPLIT_D[3]};
  Session session = new_session(RATE, 5.5);
  strike(session, 0.5, SPLIT_D, COUNT(SPLIT_D), 1);
  damp(session, 1.5, HAND);
  strike(session, 2, exchanged, COUNT(exchanged), 1);
  damp(session, 3, HAND);
  strike(session, 3.5, SPLIT_D, COUNT(SPLIT_D), 1);
  record(session);
  expect_verdict_on_octave(d_following(591), 10.8, 10.8, 10.8);
  expect_verdict_on_octave(d_following(587.5), 0.5, 0.5, 0.5);
  expect_verdict_on_octave(D4, 0.5, 0.5, 10.8);
}

static bool blames_the_octave(steelpan_Refusal refusal) {
  return refusal.kind == steelpan_Refusal_bad_target && refusal.bad_target == OCTAVE;
}

static void test_a_bad_frequency(double hz) {
  record_one_strike(SPLIT_D, COUNT(SPLIT_D));
  steelpan_Note note = d_following(hz);
  steelpan_SummaryOrRefusal alone = call(note, COUNT(table));
  EXPECT(alone.kind == steelpan_SummaryOrRefusal_failed && blames_the_octave(alone.failed));
  steelpan_TakeSummaryOrRefusal take = call_for_take(&recording, &note, MAX_STRIKES, &(Judgment){0}, leftover);
  EXPECT(take.kind == steelpan_TakeSummaryOrRefusal_failed && blames_the_octave(take.failed));
}

// A program may still give just a ratio and a tolerance, by position.
#pragma GCC diagnostic ignored "-Wmissing-field-initializers"
static void test_targets_without_field_names(void) {
  record_one_strike(SPLIT_D, COUNT(SPLIT_D));
  const steelpan_Target plain[] = {{1, 50}, {2, 50}};
  analyze((steelpan_Note){.pitch_hz = D4.pitch_hz, .targets = {plain, COUNT(plain)}}, COUNT(table));
  EXPECT(is_partial(table[0], 293.7, 0.2) && is_partial(table[OCTAVE], 587.5, 0.5));
}

int main(void) {
  test_the_fainter_tone();
  test_the_nearer_tone(575, 587.5, 0.5);
  test_the_nearer_tone(589.2, 587.5, 0.5);
  test_the_nearer_tone(589.3, 591, 10.8);
  test_the_nearer_tone(600, 591, 10.8);
  test_the_tolerance();
  test_a_neighbor_that_outweighs_the_octave();
  test_a_glide_is_where_it_settles();
  test_a_take_whose_stronger_tone_changes();
  const double bad[] = {610, 0, -591, INFINITY, NAN};
  for (size_t i = 0; i < COUNT(bad); i++) test_a_bad_frequency(bad[i]);
  test_targets_without_field_names();
  puts("The C tests of following passed.");
}

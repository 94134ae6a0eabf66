// Tests targets that follow a frequency from C, at 44.1 kHz and 16 bits.
#include "cases.h"

static const double SLACK_CENTS = 0.1, SLACK_HZ = 0.05;

static const Mode SPLIT_D[] = {{293.7, 9000, 2.5, 0}, {587.5, 5000, 3.5, 1}, {591, 1500, 3, 0}, {881, 1500, 6, 2}};

static Recording record_one_strike(const Mode *modes, size_t count) {
  Session session = new_session(RATE, 2.5);
  strike(session, 0.5, modes, count, 1);
  return record_case(session);
}

// Returns the D with its octave following this frequency. Its targets last until the next call.
static steelpan_Target targets[MAX_TARGETS];
static steelpan_Note d_following(double hz) {
  memcpy(targets, HARMONICS, sizeof targets);
  targets[OCTAVE].follow_hz = (steelpan_F64OrNone){.is_some = true, .value = hz};
  return (steelpan_Note){.pitch_hz = D4.pitch_hz, .targets = {targets, 3}};
}

// The row's target has taken the tone at this frequency.
static bool is_taken(steelpan_Row row, double hz, double cents) {
  return is_at(row, hz, SLACK_CENTS) && is_partial(row, cents, SLACK_CENTS);
}

static bool is_extra(steelpan_Row row, double hz) {
  return is_tone(row, steelpan_Kind_extra, hz, SLACK_CENTS) && !row.cents.is_some;
}

static void test_the_fainter_tone(void) {
  Recording recording = record_one_strike(SPLIT_D, COUNT(SPLIT_D));
  for (size_t room = 3; room <= 5; room++) {
    Analysis following = analyze(recording, d_following(591), room);
    const steelpan_Row *table = following.table;
    EXPECT(following.summary.rows == (room == 3 ? 3 : 4) && following.summary.omitted == 4 - following.summary.rows);
    EXPECT(is_taken(table[0], 293.7, 0.2) && is_taken(table[2], 881, 0));
    EXPECT(is_taken(table[OCTAVE], 591, 10.8) && beats_at(table[OCTAVE], 3.5, SLACK_HZ));
    EXPECT(has_strength(table[OCTAVE], 1500, 0.02));
    if (room > 3) EXPECT(is_extra(table[3], 587.5) && beats_at(table[3], 3.5, SLACK_HZ));
  }

  EXPECT(is_taken(analyze(recording, D4, ROWS_PER_STRIKE).table[OCTAVE], 587.5, 0.5));
  discard(recording);
}

static void test_the_nearer_tone(double follow_hz, double hz, double cents) {
  Recording recording = record_one_strike(SPLIT_D, COUNT(SPLIT_D));
  EXPECT(is_taken(analyze(recording, d_following(follow_hz), ROWS_PER_STRIKE).table[OCTAVE], hz, cents));
  discard(recording);
}

static void test_the_tolerance(void) {
  Recording recording = record_one_strike(SPLIT_D, COUNT(SPLIT_D));
  steelpan_Note note = d_following(590.5);
  targets[OCTAVE].tolerance_cents = 10;
  targets[3].follow_hz = (steelpan_F64OrNone){.is_some = true, .value = 1175};
  note.targets.size = 4;
  Analysis following = analyze(recording, note, ROWS_PER_STRIKE);
  const steelpan_Row *table = following.table;
  EXPECT(following.summary.rows == 5);
  EXPECT(is_taken(table[OCTAVE], 587.5, 0.5) && table[3].kind == steelpan_Kind_missing && is_extra(table[4], 591));
  discard(recording);
}

static void test_a_neighbor_that_outweighs_the_octave(void) {
  const Mode modes[] = {{293.7, 9000, 2.5, 0}, {593, 3000, 3.5, 1}, {587.33, 2500, 1.2, 0}};
  Recording recording = record_one_strike(modes, COUNT(modes));
  steelpan_Note note = d_following(593);
  note.neighbors = (steelpan_NeighborSlice){&(steelpan_Neighbor){.pitch_hz = 587.33, .tolerance_cents = 30}, 1};
  Analysis following = analyze(recording, note, ROWS_PER_STRIKE);
  const steelpan_Row *table = following.table;
  EXPECT(following.summary.rows == 4);
  EXPECT(is_taken(table[OCTAVE], 593, 16.7) && !table[OCTAVE].neighbor.is_some);
  EXPECT(table[2].kind == steelpan_Kind_missing && is_extra(table[3], 587.33));
  EXPECT(table[3].neighbor.is_some && table[3].neighbor.value.index == 0 && table[3].neighbor.value.harmonic == 1);

  note.targets = D4.targets;
  EXPECT(is_taken(analyze(recording, note, ROWS_PER_STRIKE).table[OCTAVE], 587.33, 0));
  discard(recording);
}

static void test_a_glide_is_where_it_settles(void) {
  Session session = new_session(RATE, 2.5);
  for (size_t i = 0; i < COUNT(SPLIT_D); i++) strike_gliding(session, 0.5, &SPLIT_D[i], 1, 1, i == 1 ? 20 : 0);
  Recording recording = record_case(session);
  steelpan_Row steady = analyze(recording, d_following(594), ROWS_PER_STRIKE).table[OCTAVE];
  EXPECT(is_taken(steady, 591, 10.8) && !steady.tone.value.glide.is_some);

  steelpan_Row gliding = analyze(recording, d_following(588), ROWS_PER_STRIKE).table[OCTAVE];
  steelpan_Tone tone = gliding.tone.value;
  EXPECT(is_taken(gliding, 587.5, 0.5));
  EXPECT(tone.glide.is_some && fabs(tone.frequency_hz + tone.glide.value.hz - 594.3) <= 0.1);
  discard(recording);
}

static void expect_verdict_on_octave(Recording recording, steelpan_Note note, steelpan_Spread cents) {
  TakeAnalysis take = analyze_take(recording, note, MAX_STRIKES);
  EXPECT(is_verdict(take.verdicts[OCTAVE], 3, 3, cents, SLACK_CENTS) && is_best(&take, 2));
}

static void test_a_take_whose_stronger_tone_changes(void) {
  const Mode exchanged[] = {SPLIT_D[0], {587.5, 1500, 3.5, 1}, {591, 5000, 3, 0}, SPLIT_D[3]};
  Session session = new_session(RATE, 5.5);
  strike(session, 0.5, SPLIT_D, COUNT(SPLIT_D), 1);
  damp(session, 1.5, HAND);
  strike(session, 2, exchanged, COUNT(exchanged), 1);
  damp(session, 3, HAND);
  strike(session, 3.5, SPLIT_D, COUNT(SPLIT_D), 1);
  Recording recording = record_case(session);
  expect_verdict_on_octave(recording, d_following(591), always(10.8));
  expect_verdict_on_octave(recording, d_following(587.5), always(0.5));
  expect_verdict_on_octave(recording, D4, (steelpan_Spread){.median = 0.5, .lowest = 0.5, .highest = 10.8});
  discard(recording);
}

static bool blames_the_octave(steelpan_Refusal refusal) {
  return refusal.kind == steelpan_Refusal_bad_target && refusal.bad_target == OCTAVE;
}

static void test_a_bad_frequency(double hz) {
  Recording recording = record_one_strike(SPLIT_D, COUNT(SPLIT_D));
  steelpan_Note note = d_following(hz);
  steelpan_SummaryOrRefusal alone = call_for_strike(recording, note, ROWS_PER_STRIKE, (steelpan_Row[ROWS_PER_STRIKE]){0});
  EXPECT(alone.kind == steelpan_SummaryOrRefusal_failed && blames_the_octave(alone.failed));
  steelpan_TakeSummaryOrRefusal take = call_for_take(recording, note, MAX_STRIKES, &(TakeAnalysis){0});
  EXPECT(take.kind == steelpan_TakeSummaryOrRefusal_failed && blames_the_octave(take.failed));
  discard(recording);
}

// A program may still give just a ratio and a tolerance, by position.
#pragma GCC diagnostic ignored "-Wmissing-field-initializers"
static void test_targets_without_field_names(void) {
  Recording recording = record_one_strike(SPLIT_D, COUNT(SPLIT_D));
  const steelpan_Target plain[] = {{1, 50}, {2, 50}};
  steelpan_Note note = {.pitch_hz = D4.pitch_hz, .targets = {plain, COUNT(plain)}};
  Analysis analysis = analyze(recording, note, ROWS_PER_STRIKE);
  EXPECT(is_taken(analysis.table[0], 293.7, 0.2) && is_taken(analysis.table[OCTAVE], 587.5, 0.5));
  discard(recording);
}

int main(void) {
  test_the_fainter_tone();
  test_the_nearer_tone(575, 587.5, 0.5);
  test_the_nearer_tone(589.2, 587.5, 0.5);
  test_the_nearer_tone(589.3, 591, 10.8);
  test_the_nearer_tone(600, 591, 10.8);
  test_the_tolerance();
  test_a_neighbor_that_outweighs_the_octave();
  test_a_glide_is_where_it_settles();
  test_a_take_whose_stronger_tone_changes();
  const double bad[] = {610, 0, -591, INFINITY, NAN};
  for (size_t i = 0; i < COUNT(bad); i++) test_a_bad_frequency(bad[i]);
  test_targets_without_field_names();
  puts("The C tests of following passed.");
}

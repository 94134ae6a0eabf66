// Tests takes of several strikes from C, at 44.1 kHz and 16 bits.
#include <time.h>
#include "cases.h"

static const double SLACK_CENTS = 0.1;

static const Mode SLOW_D[] = {{293.7, 9000, 1, 0}, {587.5, 5000, 1.5, 1}, {881, 1500, 2.5, 2}};

static void expect_span(steelpan_Strike strike, double onset, double stop, steelpan_Ending ending) {
  EXPECT(begins_at(strike, onset) && strike.ending == ending);
  double end = (double)strike.end / RATE;
  EXPECT(ending == steelpan_Ending_take_ended ? fabs(end - stop) < 0.0001 : stop - 0.1 <= end && end <= stop + 0.01);
}

static void expect_strength(steelpan_Row row, double amplitude) { EXPECT(has_strength(row, amplitude, 0.02)); }

static void expect_just(const Mode *d, const TakeAnalysis *take, int index) {
  EXPECT(!take->strikes[index].refusal.is_some && take->strikes[index].rows == 3);
  EXPECT(take->strikes[index].explained > 0.999);
  for (int i = 0; i < 3; i++) {
    steelpan_Row row = take->tables[index][i];
    EXPECT(is_partial(row, exact_cents_of_d(i), SLACK_CENTS) && !row.beat.is_some);
    EXPECT(fabs(row.tone.value.decay / d[i].decay - 1) <= 0.02);
  }
}

static void expect_just_the_d(const TakeAnalysis *take, int index) { expect_just(THE_D, take, index); }

static void expect_verdict(steelpan_Verdict verdict, int heard, steelpan_Spread cents) {
  EXPECT(is_verdict(verdict, heard, 0, cents, SLACK_CENTS));
}

static void expect_verdict_on_d(const TakeAnalysis *take, int heard) {
  EXPECT(take->summary.accepted == heard);
  for (int i = 0; i < 3; i++) expect_verdict(take->verdicts[i], heard, always(exact_cents_of_d(i)));
}

static void expect_missing(steelpan_Verdict verdict) {
  EXPECT(verdict.heard == 0 && verdict.beating == 0 && !verdict.cents.is_some);
}

static Session three_strikes(void) {
  const double forces[] = {1, 0.8, 1.3};
  Session session = new_session(RATE, 4.5);
  for (int i = 0; i < 3; i++) strike(session, 0.5 + i, THE_D, 3, forces[i]);
  return session;
}

static void test_three_strikes(void) {
  const double strengths[] = {9000, 7007, 11480};
  TakeAnalysis take = hear_case(TAKE, three_strikes(), D4);
  EXPECT(take.summary.strikes == 3 && take.summary.omitted == 0 && is_best(&take, 2));
  expect_span(take.strikes[0], 0.5, 1.5, steelpan_Ending_struck_again);
  expect_span(take.strikes[1], 1.5, 2.5, steelpan_Ending_struck_again);
  expect_span(take.strikes[2], 2.5, 4.5, steelpan_Ending_take_ended);
  for (int i = 0; i < 3; i++) expect_just_the_d(&take, i), expect_strength(take.tables[i][0], strengths[i]);
  expect_verdict_on_d(&take, 3);
}

static void test_a_hand(bool has_twin) {
  Session session = new_session(RATE, 2.5);
  strike(session, 0.5, THE_D, 3, 1);
  strike(session, 0.5, &(Mode){590.5, 4000, 5, 0}, has_twin, 1);
  damp(session, 1.1, HAND);
  TakeAnalysis take = hear_case(TAKE, session, D4);
  EXPECT(take.summary.strikes == 1 && take.strikes[0].rows == 3 + has_twin);
  expect_span(take.strikes[0], 0.5, 1.1, steelpan_Ending_damped);
  for (int i = 0; i < 3; i++) expect_strength(take.tables[0][i], THE_D[i].amplitude);
  EXPECT(take.verdicts[1].heard == 1 && take.verdicts[1].beating == has_twin);
  if (!has_twin) {
    expect_just_the_d(&take, 0);
    return;
  }

  steelpan_Row twin = take.tables[0][3];
  EXPECT(twin.kind == steelpan_Kind_extra && fabs(twin.tone.value.frequency_hz - 590.5) < 0.005);
  EXPECT(twin.beat.is_some && fabs(twin.beat.value.rate_hz - 3) < 0.05 && fabs(twin.beat.value.with_hz - 587.5) < 0.05);
}

static void test_a_free_note(double onset, Mode other, double glide_cents) {
  Session session = new_session(RATE, 2.5);
  strike_gliding(session, onset, THE_D, 3, 1, glide_cents);
  strike(session, onset, &other, other.amplitude != 0, 1);
  Recording recording = record_case(session);
  TakeAnalysis take = analyze_take(recording, D4, MAX_STRIKES);
  EXPECT(take.summary.strikes == 1);
  expect_span(take.strikes[0], onset, 2.5, steelpan_Ending_take_ended);

  Analysis alone = analyze(recording, D4, ROWS_PER_STRIKE);
  discard(recording);
  EXPECT(alone.is_accepted && alone.summary.onset == take.strikes[0].onset);
  EXPECT(alone.summary.rows == take.strikes[0].rows && alone.summary.explained == take.strikes[0].explained);
  for (int64_t i = 0; i < alone.summary.rows; i++) {
    steelpan_Tone one = alone.table[i].tone.value, same = take.tables[0][i].tone.value;
    EXPECT(alone.table[i].kind == take.tables[0][i].kind && one.frequency_hz == same.frequency_hz);
    EXPECT(one.amplitude == same.amplitude && one.decay == same.decay);
  }
}

static void test_strikes_that_differ(void) {
  const double cents[] = {12, 4, 8, 30}, hands[] = {1.5, 2.7, 4.4, 6};
  Session session = new_session(RATE, 6.5);
  for (int i = 0; i < 4; i++) {
    Mode modes[] = {THE_D[0], THE_D[1], THE_D[2]};
    modes[1].hz = 587.32 * exp2(cents[i] / 1200);
    strike(session, 0.5 + 1.5 * i, modes, i == 0 || i == 3 ? 2 : 3, 1);
    damp(session, hands[i], HAND);
  }

  TakeAnalysis take = hear_case(TAKE, session, (steelpan_Note){.pitch_hz = D4.pitch_hz, .targets = {HARMONICS, 4}});
  EXPECT(take.summary.strikes == 4 && take.summary.accepted == 4 && is_best(&take, 2));
  for (int i = 0; i < 4; i++) expect_span(take.strikes[i], 0.5 + 1.5 * i, hands[i], steelpan_Ending_damped);
  expect_verdict(take.verdicts[1], 4, (steelpan_Spread){.median = 10, .lowest = 4, .highest = 30});
  expect_verdict(take.verdicts[2], 2, always(0));
  expect_missing(take.verdicts[3]);
}

static void test_bad_strikes(void) {
  Session session = new_session(RATE, 5.05);
  for (int i = 0; i < 4; i++) strike(session, 0.5 + 1.5 * i, THE_D, 3, i == 1 ? 3 : 1);
  cut(session, 26000);
  Recording recording = record_case(session);
  TakeAnalysis take = analyze_take(recording, D4, MAX_STRIKES);
  EXPECT(take.summary.strikes == 4);
  for (int i = 0; i < 3; i++) expect_span(take.strikes[i], 0.5 + 1.5 * i, 2 + 1.5 * i, steelpan_Ending_struck_again);
  expect_span(take.strikes[3], 5, 5.05, steelpan_Ending_take_ended);

  steelpan_RefusalOrNone second = take.strikes[1].refusal, fourth = take.strikes[3].refusal;
  EXPECT(second.is_some && second.value.kind == steelpan_Refusal_clipped && take.strikes[1].rows == 0);
  EXPECT(2 * RATE <= second.value.clipped && second.value.clipped <= 2.2 * RATE);
  EXPECT(fourth.is_some && fourth.value.kind == steelpan_Refusal_too_short && take.strikes[3].rows == 0);
  expect_just_the_d(&take, 0), expect_just_the_d(&take, 2);
  expect_verdict_on_d(&take, 2);
  EXPECT(is_left_over(recording, take.strikes[1].onset, take.strikes[2].onset));
  discard(recording);
}

static void test_little_room(void) {
  Recording recording = record_case(three_strikes());
  TakeAnalysis whole = analyze_take(recording, D4, MAX_STRIKES), part = analyze_take(recording, D4, 2);
  EXPECT(part.summary.strikes == 2 && part.summary.omitted == 1 && part.summary.accepted == 3 && is_best(&part, 2));
  for (int i = 0; i < 2; i++) {
    steelpan_Strike one = part.strikes[i], same = whole.strikes[i];
    EXPECT(one.onset == same.onset && one.end == same.end && one.ending == same.ending && one.explained == same.explained);
    expect_just_the_d(&part, i);
  }

  for (int i = 0; i < 3; i++) {
    steelpan_Verdict one = part.verdicts[i], same = whole.verdicts[i];
    EXPECT(one.heard == same.heard && one.beating == same.beating);
    EXPECT(memcmp(&one.cents.value, &same.cents.value, sizeof(steelpan_Spread)) == 0);
  }

  EXPECT(is_left_over(recording, whole.strikes[2].onset, (int64_t)recording.size));

  TakeAnalysis before;
  size_t bytes = recording.size * sizeof(int32_t);
  int32_t *leftover_before = zeroed(1, bytes);
  memcpy(&before, &part, sizeof part), memcpy(leftover_before, recording.leftover, bytes);
  steelpan_TakeSummaryOrRefusal result = call_for_take(recording, note_at(0), 2, &part);
  EXPECT(result.kind == steelpan_TakeSummaryOrRefusal_failed && result.failed.kind == steelpan_Refusal_bad_pitch);
  EXPECT(memcmp(&before, &part, sizeof part) == 0 && memcmp(leftover_before, recording.leftover, bytes) == 0);
  free(leftover_before);
  discard(recording);
}

static void test_a_low_note(int strikes, double hum, double hiss) {
  Session session = new_session(RATE, 2.9);
  for (int i = 0; i < strikes; i++) strike(session, 0.5 + 0.8 * i, &(Mode){61, 9000, 3, 0}, 1, 1);
  for (size_t at = 0; at < session.size; at++) session.sound[at] += hum * cos(TAU * 120 * (double)at / RATE);
  Recording recording = record(session, hiss, 16);
  TakeAnalysis take = analyze_take(recording, note_at(61), MAX_STRIKES);
  EXPECT(take.summary.strikes == strikes && take.summary.accepted == strikes && take.verdicts[0].heard == strikes);
  expect_missing(take.verdicts[1]), expect_missing(take.verdicts[2]);
  for (int i = 0; i < strikes; i++) {
    EXPECT(begins_at(take.strikes[i], 0.5 + 0.8 * i));
    EXPECT(take.tables[i][1].kind == steelpan_Kind_missing && take.tables[i][2].kind == steelpan_Kind_missing);
  }

  if (strikes == 0) {
    expect_missing(take.verdicts[0]);
    EXPECT(!take.summary.best.is_some && is_left_over(recording, 0, (int64_t)recording.size));
  }
  discard(recording);
}

static void test_a_long_take(void) {
  Session session = new_session(RATE, 30);
  for (int i = 0; i < 20; i++) strike(session, 0.5 + 1.5 * i, THE_D, 3, 1);
  Recording recording = with_zeros_after(record_case(session), RATE);

  clock_t start = clock();
  TakeAnalysis take = hear(TAKE, recording, D4);
  double seconds = (double)(clock() - start) / CLOCKS_PER_SEC;
  printf("20 strikes took %.1f s.\n", seconds);
  EXPECT(seconds < 10 && take.summary.strikes == 20);
  expect_span(take.strikes[19], 29, 30, steelpan_Ending_take_ended);
  expect_verdict_on_d(&take, 20);
}

static void expect_strengths(const steelpan_Row *table, double fundamental, double octave, double twelfth) {
  expect_strength(table[0], fundamental), expect_strength(table[1], octave), expect_strength(table[2], twelfth);
}

static void expect_row(steelpan_Row row, steelpan_Kind kind, double hz) { EXPECT(is_tone(row, kind, hz, SLACK_CENTS)); }

static void test_a_partial_that_comes_out_softer(void) {
  Session session = new_session(RATE, 3);
  strike(session, 0.5, SLOW_D, 3, 1), strike(session, 1.05, SLOW_D, 3, 1);
  Recording recording = record_case(session);
  TakeAnalysis take = analyze_take(recording, D4, MAX_STRIKES);
  expect_just(SLOW_D, &take, 0), expect_just(SLOW_D, &take, 1);
  expect_strengths(take.tables[1], 4092, 6730, 1145);
  expect_verdict_on_d(&take, 2);
  EXPECT(is_best(&take, 1));

  TakeAnalysis part = analyze_take(recording, D4, 1);
  discard(recording);
  expect_verdict_on_d(&part, 2);
  EXPECT(part.summary.strikes == 1 && is_best(&part, 1));
}

static void test_a_pair_that_comes_out_softer(void) {
  const Mode modes[] = {SLOW_D[0], SLOW_D[1], SLOW_D[2], {591, 1500, 2, 0}};
  Session session = new_session(RATE, 3);
  strike(session, 0.5, modes, 4, 1), strike(session, 1.02, modes, 4, 0.8);
  TakeAnalysis take = hear_case(TAKE, session, D4);
  for (int i = 0; i < 2; i++) {
    steelpan_Row octave = take.tables[i][1];
    expect_row(octave, steelpan_Kind_partial, 587.5), expect_row(take.tables[i][3], steelpan_Kind_extra, 591);
    EXPECT(octave.beat.is_some && fabs(octave.beat.value.rate_hz - 3.5) < 0.05);
  }

  expect_strength(take.tables[1][1], 1708), expect_strength(take.tables[1][3], 1086);
  EXPECT(is_verdict(take.verdicts[1], 2, 2, always(0.5), SLACK_CENTS));
}

static void test_a_soft_strike_after_a_clipped_one(void) {
  Session session = new_session(RATE, 3);
  strike(session, 0.5, SLOW_D, 3, 2), strike(session, 1.05, SLOW_D, 3, 0.7);
  cut(session, 26000);
  TakeAnalysis take = hear_case(TAKE, session, D4);
  EXPECT(take.strikes[0].refusal.is_some && take.strikes[0].refusal.value.kind == steelpan_Refusal_clipped);
  expect_just(SLOW_D, &take, 1);
  expect_strengths(take.tables[1], 4454, 7290, 404);
  expect_verdict_on_d(&take, 1);
}

static void test_ten_quick_strikes(void) {
  Session session = new_session(RATE, 5);
  for (int i = 0; i < 10; i++) strike(session, 0.5 + 0.35 * i, SLOW_D, 3, 1);
  TakeAnalysis take = hear_case(TAKE, session, D4);
  for (int i = 0; i < 10; i++) expect_just(SLOW_D, &take, i);
  expect_strength(take.tables[3][0], 7903);
  expect_verdict_on_d(&take, 10);
}

static void test_a_tone_from_before_the_first_strike(void) {
  Session session = new_session(RATE, 3);
  strike(session, 0, &(Mode){881, 400, 0.5, 0}, 1, 1);
  strike(session, 0.5, SLOW_D, 2, 1), strike(session, 1.05, SLOW_D, 2, 1);
  TakeAnalysis take = hear_case(TAKE, session, D4);
  EXPECT(take.summary.strikes == 2 && take.verdicts[0].heard == 2 && take.verdicts[1].heard == 2);
  for (int i = 0; i < 2; i++) expect_row(take.tables[i][3], steelpan_Kind_hum, 881);
  expect_missing(take.verdicts[2]);
}

static void test_hum_that_comes_on(double time) {
  const Mode low = {61, 9000, 1, 0};
  const double strengths[] = {9000, 9000, 3541};
  Session session = new_session(RATE, 4);
  strike(session, 0.5, &low, 1, 1), damp(session, 1.1, HAND);
  strike(session, 2, &low, 1, 1), strike(session, 2.5, &low, 1, 1);
  for (size_t at = sample_at(session, time); at < session.size; at++) {
    session.sound[at] += 200 * cos(TAU * 120 * ((double)at / RATE - time));
  }

  TakeAnalysis take = hear_case(TAKE, session, note_at(61));
  EXPECT(take.summary.strikes == 3 && is_best(&take, 2));
  expect_verdict(take.verdicts[0], 3, always(0));
  expect_missing(take.verdicts[1]), expect_missing(take.verdicts[2]);
  for (int i = 0; i < 3; i++) expect_strength(take.tables[i][0], strengths[i]);
  for (int i = time <= 2 ? 1 : 2; i < 3; i++) expect_row(take.tables[i][3], steelpan_Kind_hum, 120);
}

static void test_a_glide_that_is_struck_again(void) {
  Session session = new_session(RATE, 4.5);
  for (int i = 0; i < 3; i++) strike_gliding(session, 0.5 + i, THE_D, 3, 1, 20);
  TakeAnalysis take = hear_case(TAKE, session, D4);
  expect_verdict_on_d(&take, 3);
  for (int i = 0; i < 3; i++) {
    for (int64_t row = 0; row < take.strikes[i].rows; row++) EXPECT(!take.tables[i][row].beat.is_some);
  }
}

static void test_one_strike_over_a_ringing_note(void) {
  const Mode modes[] = {{293.7, 3000, 1, 0}, {587.5, 9000, 6, 1}};
  Session session = new_session(RATE, 3);
  strike(session, 0.5, modes, 2, 1), strike(session, 1.05, modes, 2, 1);
  Recording whole = record_case(session), trimmed = whole;
  size_t start = sample_at(session, 0.65);
  trimmed.samples += start, trimmed.size -= start;

  Analysis alone = analyze(trimmed, D4, ROWS_PER_STRIKE);
  discard(whole);
  const steelpan_Row *table = alone.table;
  EXPECT(alone.is_accepted && alone.summary.rows == 4);
  EXPECT(table[0].kind == steelpan_Kind_missing && table[2].kind == steelpan_Kind_missing);
  expect_row(table[1], steelpan_Kind_partial, 587.5), expect_strength(table[1], 9238);
  expect_row(table[3], steelpan_Kind_hum, 293.7), expect_strength(table[3], 1364);
}

int main(void) {
  test_three_strikes();
  test_a_hand(false);
  test_a_hand(true);
  test_a_free_note(0.5, (Mode){295.7, 8500, 2.5, 0}, 0);
  test_a_free_note(0.5, (Mode){587.5, -5000, 12, 1}, 0);
  test_a_free_note(0.5, (Mode){0}, 40);
  test_a_free_note(0, (Mode){0}, 0);
  test_strikes_that_differ();
  test_bad_strikes();
  test_little_room();
  test_a_low_note(3, 200, HISS);
  test_a_low_note(0, 200, HISS);
  test_a_low_note(0, 0, HISS);
  test_a_low_note(0, 0, 0);
  test_a_long_take();
  test_a_partial_that_comes_out_softer();
  test_a_pair_that_comes_out_softer();
  test_a_soft_strike_after_a_clipped_one();
  test_ten_quick_strikes();
  test_a_tone_from_before_the_first_strike();
  test_hum_that_comes_on(1.4);
  test_hum_that_comes_on(0);
  test_hum_that_comes_on(2.2);
  test_a_glide_that_is_struck_again();
  test_one_strike_over_a_ringing_note();
  puts("The C tests of takes passed.");
}

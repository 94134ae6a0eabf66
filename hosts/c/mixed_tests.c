// Tests cases where several things meet, such as an echo and a cut, or a glide and a hand.
#include "cases.h"

static const double SLACK_CENTS = 0.2, SLACK_HZ = 0.1;

static Session one_d(double seconds) {
  Session session = new_session(RATE, seconds);
  strike(session, 0.5, THE_D, COUNT(THE_D), 1);
  return session;
}

static bool is_at_hz(steelpan_Row row, steelpan_Kind kind, double hz) {
  return row.kind == kind && fabs(row.tone.value.frequency_hz - hz) <= SLACK_HZ;
}

// Exactly one row is of this kind, and it's at this frequency. Returns that row.
static steelpan_Row expect_only(steelpan_RowSlice rows, steelpan_Kind kind, double hz) {
  EXPECT(count_rows(rows, kind) == 1);
  const steelpan_Row *row = rows.data;
  while (row->kind != kind) row++;
  EXPECT(is_at_hz(*row, kind, hz));
  return *row;
}

static void test_following_through_an_echo(void) {
  Session session = one_d(2.5);
  strike(session, 0.5, &(Mode){591, 1500, 3, 0}, 1, 1);
  echo(session, 0.03, 0.3);
  steelpan_Target targets[] = {HARMONICS[FUNDAMENTAL], HARMONICS[OCTAVE], HARMONICS[TWELFTH]};
  targets[OCTAVE].follow_hz = (steelpan_F64OrNone){.is_some = true, .value = 591};
  steelpan_Note note = {.pitch_hz = D4.pitch_hz, .targets = {targets, PARTIALS}};
  Recording recording = record_case(session);

  Analysis alone = analyze(recording, note, MAX_ROWS);
  steelpan_Row octave = alone.table[OCTAVE], extra = expect_only(rows_of(&alone), steelpan_Kind_extra, 587.5);
  EXPECT(is_at_hz(octave, steelpan_Kind_partial, 591) && is_partial(octave, 10.8, SLACK_CENTS));
  EXPECT(beats_at(octave, 3.5, SLACK_HZ) && beats_at(extra, 3.5, SLACK_HZ));
  EXPECT(is_verdict(hear(TAKE, recording, note).verdicts[OCTAVE], 1, 1, always(10.8), SLACK_CENTS));
}

static void test_an_echo_that_zeros_cut_short(void) {
  Session session = one_d(1.3);
  echo(session, 0.05, 0.3);
  Recording recording = record_case(session);
  Analysis plain = analyze(recording, D4, MAX_ROWS);
  recording = with_zeros_after(recording, RATE);

  Analysis padded = analyze(recording, D4, MAX_ROWS);
  EXPECT(padded.summary.rows == PARTIALS && plain.summary.rows == PARTIALS && has_partials_of_d(padded.table, SLACK_CENTS));
  EXPECT(padded.summary.onset == plain.summary.onset && padded.summary.explained == plain.summary.explained);
  for (int i = 0; i < PARTIALS; i++) {
    steelpan_Row one = padded.table[i], same = plain.table[i];
    EXPECT(one.kind == same.kind && one.cents.value == same.cents.value && is_same_tone(one.tone.value, same.tone.value));
    EXPECT(!one.beat.is_some && !same.beat.is_some);
  }

  TakeAnalysis take = hear(TAKE, recording, D4);
  EXPECT(is_one_strike(&take, 0.5) && fabs((double)take.strikes[0].end / RATE - 1.3) < 0.0001);
}

static void test_a_clipped_strike_with_an_echo(void) {
  Session session = new_session(RATE, 5.5);
  for (int i = 0; i < 3; i++) strike(session, 0.5 + 1.5 * i, THE_D, COUNT(THE_D), i == 1 ? 3 : 1);
  echo(session, 0.03, 0.3);
  cut(session, 20000);
  TakeAnalysis take = hear_case(TAKE, session, D4);
  EXPECT(take.summary.strikes == 3 && is_best(&take, 2) && has_verdicts_of_d(&take, 2, SLACK_CENTS));
  for (int i = 0; i < 3; i++) EXPECT(begins_at(take.strikes[i], 0.5 + 1.5 * i));
  EXPECT(take.strikes[1].refusal.is_some && take.strikes[1].refusal.value.kind == steelpan_Refusal_clipped);
}

static void expect_just_the_octaves_clash(steelpan_RowSlice first, steelpan_RowSlice second) {
  steelpan_Clash clash;
  steelpan_Comparison comparison = steelpan_compare(first, second, (steelpan_MutableClashSlice){&clash, 1});
  EXPECT(comparison.clashes == 1 && comparison.omitted == 0);
  EXPECT(clash.first_row == OCTAVE && clash.second_row == OCTAVE && fabs(clash.beat.rate_hz - 6) <= SLACK_HZ);
}

static void test_comparing_a_take_with_a_strike_over_hum(void) {
  Session echoed = one_d(2.5), sharp = new_session(RATE, 2.5);
  echo(echoed, 0.03, 0.3);
  sound_steadily(echoed, 120, 200, 0, 2.5);
  strike(sharp, 0.5, (Mode[]){{293.7, 8000, 2.5, 0}, {593.5, 5000, 3.5, 1}}, 2, 1);
  sound_steadily(sharp, 123, 200, 0, 2.5);

  TakeAnalysis take = hear_case(TAKE, echoed, D4);
  Analysis alone = analyze_once(record_case(sharp), D4, MAX_ROWS);
  steelpan_RowSlice one = rows_of_strike(&take, 0), other = rows_of(&alone);
  EXPECT(is_one_strike(&take, 0.5));
  expect_only(one, steelpan_Kind_hum, 120), expect_only(other, steelpan_Kind_hum, 123);
  expect_just_the_octaves_clash(one, other), expect_just_the_octaves_clash(other, one);
}

static void test_a_take_with_no_targets(void) {
  Session session = one_d(5);
  damp(session, 1.3, HAND);
  strike(session, 2, THE_D, COUNT(THE_D), 1), strike(session, 4, THE_D, COUNT(THE_D), 1);
  TakeAnalysis take = hear_case(TAKE, session, (steelpan_Note){.pitch_hz = D4.pitch_hz});
  EXPECT(take.summary.strikes == 3 && take.summary.accepted == 3 && is_best(&take, 1));
  EXPECT(is_strike(take.strikes[0], 0.5, steelpan_Ending_damped));
  EXPECT(is_strike(take.strikes[1], 2, steelpan_Ending_struck_again));
  EXPECT(is_strike(take.strikes[2], 4, steelpan_Ending_take_ended));
  for (int i = 0; i < 3; i++) {
    EXPECT(take.strikes[i].rows == 3);
    for (int row = 0; row < 3; row++) EXPECT(is_at_hz(take.tables[i][row], steelpan_Kind_extra, THE_D[row].hz));
  }
}

static void test_a_switch_with_no_room_for_strikes(void) {
  Session session = one_d(5);
  strike(session, 3, THE_D, COUNT(THE_D), 1);
  sound_steadily(session, 440, 1000, 0, 1.5);
  Recording recording = record_case(session);
  TakeAnalysis take = analyze_take(recording, D4, 0);
  EXPECT(take.summary.strikes == 0 && take.summary.omitted == 2 && is_best(&take, 0));
  EXPECT(has_verdicts_of_d(&take, 2, SLACK_CENTS) && is_left_over(recording, 0, (int64_t)recording.size));
  discard(recording);
}

static void test_a_flat_glide_and_a_hand(void) {
  const steelpan_Glide glides[] = {{-3.4, 5}, {-6.7, 7}, {-10.1, 12}};
  Session session = new_session(RATE, 4);
  strike_gliding(session, 0.5, THE_D, COUNT(THE_D), 1, -20);
  damp(session, 1.5, HAND);
  strike_gliding(session, 2, THE_D, COUNT(THE_D), 1, -20);
  TakeAnalysis take = hear_case(TAKE, session, D4);
  EXPECT(take.summary.strikes == 2 && take.summary.accepted == 2);
  EXPECT(is_strike(take.strikes[0], 0.5, steelpan_Ending_damped) && is_strike(take.strikes[1], 2, steelpan_Ending_take_ended));
  for (int i = 0; i < 2; i++) {
    EXPECT(take.strikes[i].rows == PARTIALS && has_partials_of_d(take.tables[i], SLACK_CENTS));
    for (int row = 0; row < PARTIALS; row++) {
      steelpan_GlideOrNone glide = take.tables[i][row].tone.value.glide;
      EXPECT(glide.is_some && !take.tables[i][row].beat.is_some);
      EXPECT(fabs(glide.value.hz / glides[row].hz - 1) <= 0.02 && fabs(glide.value.decay / glides[row].decay - 1) <= 0.02);
    }
  }
}

int main(int argc, char **argv) {
  for (int draw = 0; draw < count_draws(argc, argv); draw++) {
    test_following_through_an_echo();
    test_an_echo_that_zeros_cut_short();
    test_a_clipped_strike_with_an_echo();
    test_comparing_a_take_with_a_strike_over_hum();
    test_a_take_with_no_targets();
    test_a_switch_with_no_room_for_strikes();
    test_a_flat_glide_and_a_hand();
  }
  puts("The mixed cases passed.");
}

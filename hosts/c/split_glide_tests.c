// Tests a note whose octave is split in two, and glides.
#include "cases.h"

static const double SLACK_CENTS = 0.5, SLACK_HZ = 0.1;

static const Mode SPLIT_A[] = {{880, 1500, 3.5, 0}, {1760, 2500, 6, 1}, {1765, 3000, 6, 1}, {2640, 1500, 5, 2}};
static const steelpan_Note A5 = {.pitch_hz = 880, .targets = {HARMONICS, 3}};

static Session one_strike(double glide_cents) {
  Session session = new_session(RATE, 2.5);
  strike_gliding(session, 0.5, SPLIT_A, COUNT(SPLIT_A), 1, glide_cents);
  return session;
}

static void test_both_settled_pitches(Call call, double glide_cents) {
  TakeAnalysis take = hear_case(call, one_strike(glide_cents), A5);
  steelpan_Row *table = take.tables[0];
  EXPECT(is_one_strike(&take, 0.5));
  EXPECT(is_partial(table[0], 0, SLACK_CENTS) && is_partial(table[TWELFTH], 0, SLACK_CENTS));
  EXPECT(is_partial(table[OCTAVE], 4.9, SLACK_CENTS));
  EXPECT(count_rows(rows_of_strike(&take, 0), steelpan_Kind_extra) == 1);
  EXPECT(beats_at(table[OCTAVE], 5, SLACK_HZ));
  EXPECT(beats_at(row_at(&take, steelpan_Kind_extra, 1760, SLACK_CENTS), 5, SLACK_HZ));
}

static void test_only_a_hand_ends_it(bool has_hand) {
  Session session = one_strike(10);
  if (has_hand) damp(session, 1.1, HAND);
  TakeAnalysis take = hear_case(TAKE, session, A5);
  EXPECT(take.summary.strikes == 1 && is_verdict(take.verdicts[OCTAVE], 1, 1, always(4.9), SLACK_CENTS));
  EXPECT(is_strike(take.strikes[0], 0.5, has_hand ? steelpan_Ending_damped : steelpan_Ending_take_ended));
  EXPECT(!has_hand || (RATE <= take.strikes[0].end && take.strikes[0].end <= 1.11 * RATE));
}

static void test_following_the_lower_tone(void) {
  Session session = new_session(RATE, 6.5);
  for (int i = 0; i < 3; i++) strike_gliding(session, 0.5 + 2 * i, SPLIT_A, COUNT(SPLIT_A), 1, 10);
  steelpan_Target targets[] = {HARMONICS[0], HARMONICS[OCTAVE], HARMONICS[TWELFTH]};
  targets[OCTAVE].follow_hz = (steelpan_F64OrNone){.is_some = true, .value = 1760};
  TakeAnalysis take = hear_case(TAKE, session, (steelpan_Note){.pitch_hz = 880, .targets = {targets, 3}});
  EXPECT(take.summary.strikes == 3 && is_verdict(take.verdicts[OCTAVE], 3, 3, always(0), SLACK_CENTS));
  for (int i = 0; i < 3; i++) {
    EXPECT(is_strike(take.strikes[i], 0.5 + 2 * i, i < 2 ? steelpan_Ending_struck_again : steelpan_Ending_take_ended));
  }
}

int main(int argc, char **argv) {
  for (int draw = 0; draw < count_draws(argc, argv); draw++) {
    test_only_a_hand_ends_it(false);
    test_only_a_hand_ends_it(true);
    test_following_the_lower_tone();
    for (Call call = ONE_STRIKE; call <= TAKE; call++) {
      test_both_settled_pitches(call, 15);
      test_both_settled_pitches(call, 20);
      test_both_settled_pitches(call, 30);
    }
  }
  puts("The cases of a split glide passed.");
}

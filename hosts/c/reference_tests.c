// Tests a note that's struck around other tones that start and stop, such as a tuner's reference.
#include "cases.h"

static const double SLACK_CENTS = 0.5;

static void expect_the_twelfth(const TakeAnalysis *take, double strength) {
  EXPECT(has_partials_of_d(take->tables[0], SLACK_CENTS) && count_rows(rows_of_strike(take, 0), steelpan_Kind_hum) == 0);
  EXPECT(has_strength(take->tables[0][TWELFTH], strength, 0.02));
}

static void test_a_reference_that_was_switched_off(Call call, double strength) {
  Session session = new_session(RATE, 3.5);
  sound_steadily(session, 881, strength, 0, 1.2);
  strike(session, 1.5, THE_D, COUNT(THE_D), 1);
  TakeAnalysis take = hear_case(call, session, D4);
  EXPECT(is_one_strike(&take, 1.5) && (call == ONE_STRIKE || has_verdicts_of_d(&take, 1, SLACK_CENTS)));
  expect_the_twelfth(&take, 1500);
}

static void test_a_pan_that_was_damped(void) {
  Session session = new_session(RATE, 3.5);
  strike(session, 0, &(Mode){883, 2000, 0.5, 0}, 1, 1);
  damp(session, 1.2, HAND);
  strike(session, 1.5, (Mode[]){THE_D[0], THE_D[OCTAVE], {881, 500, 6, 2}}, 3, 1);
  TakeAnalysis take = hear_case(ONE_STRIKE, session, D4);
  EXPECT(is_one_strike(&take, 1.5));
  expect_the_twelfth(&take, 500);
}

static void test_a_reference_is_no_twelfth(Call call, bool is_switched_off) {
  Session session = new_session(RATE, 3.5);
  sound_steadily(session, 881, 2000, 0, is_switched_off ? 1.2 : 3.5);
  strike(session, 1.5, THE_D, 2, 1);
  TakeAnalysis take = hear_case(call, session, D4);
  EXPECT(is_one_strike(&take, 1.5) && take.tables[0][TWELFTH].kind == steelpan_Kind_missing);
  EXPECT(count_rows(rows_of_strike(&take, 0), steelpan_Kind_hum) == !is_switched_off);
  if (!is_switched_off) EXPECT(row_at(&take, steelpan_Kind_hum, 881, SLACK_CENTS).tone.value.predates_strike);
}

static void test_a_tone_that_stops_as_the_note_rings(void) {
  Session session = new_session(RATE, 6);
  strike(session, 0.5, THE_D, COUNT(THE_D), 1);
  sound_steadily(session, 440, 1000, 0, 1.5);
  TakeAnalysis take = hear_case(TAKE, session, D4);
  EXPECT(is_one_strike(&take, 0.5) && has_verdicts_of_d(&take, 1, SLACK_CENTS));
  EXPECT(count_rows(rows_of_strike(&take, 0), steelpan_Kind_extra) == 0);
}

static void test_a_beep_between_strikes(void) {
  Session session = new_session(RATE, 6);
  strike(session, 0.5, THE_D, COUNT(THE_D), 1);
  damp(session, 1.5, HAND);
  sound_steadily(session, 587.32, 2000, 2, 2.6);
  strike(session, 3, THE_D, COUNT(THE_D), 1);
  TakeAnalysis take = hear_case(TAKE, session, D4);
  EXPECT(take.summary.strikes == 2 && has_verdicts_of_d(&take, 2, SLACK_CENTS) && is_best(&take, 1));
  EXPECT(is_strike(take.strikes[0], 0.5, steelpan_Ending_damped) && is_strike(take.strikes[1], 3, steelpan_Ending_take_ended));
}

int main(int argc, char **argv) {
  for (int draw = 0; draw < count_draws(argc, argv); draw++) {
    for (Call call = ONE_STRIKE; call <= TAKE; call++) {
      test_a_reference_that_was_switched_off(call, 2000);
      test_a_reference_that_was_switched_off(call, 1000);
      test_a_reference_is_no_twelfth(call, false);
      test_a_reference_is_no_twelfth(call, true);
    }
    test_a_pan_that_was_damped();
    test_a_tone_that_stops_as_the_note_rings();
    test_a_beep_between_strikes();
  }
  puts("The cases of a reference tone passed.");
}

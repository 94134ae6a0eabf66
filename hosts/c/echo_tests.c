// Tests a note that's heard with an echo.
#include "cases.h"

static const double SLACK_CENTS = 0.5, SLACK_HZ = 0.1;

static const steelpan_Neighbor NEIGHBORS[] = {{277.18, 30}, {311.13, 30}};
static const steelpan_Note D_AMONG_NEIGHBORS = {.pitch_hz = 293.66, .targets = {HARMONICS, 3}, .neighbors = {NEIGHBORS, 2}};

// Returns the D, and these other tones with it.
static Session d_with(const Mode *others, size_t count) {
  Session session = new_session(RATE, 2.5);
  strike(session, 0.5, THE_D, COUNT(THE_D), 1);
  strike(session, 0.5, others, count, 1);
  return session;
}

static TakeAnalysis hear_the_d(Call call, Session session, int extras) {
  TakeAnalysis take = hear_case(call, session, D_AMONG_NEIGHBORS);
  EXPECT(is_one_strike(&take, 0.5) && has_partials_of_d(take.tables[0], SLACK_CENTS));
  EXPECT(count_rows(rows_of_strike(&take, 0), steelpan_Kind_extra) == extras);
  for (int i = 0; i < 3; i++) EXPECT(!take.tables[0][i].neighbor.is_some);
  return take;
}

static void test_an_echo_adds_nothing(Call call, double delay, double share) {
  Session session = d_with(NULL, 0);
  echo(session, delay, share);
  TakeAnalysis take = hear_the_d(call, session, 0);
  for (int64_t i = 0; i < take.strikes[0].rows; i++) {
    EXPECT(!take.tables[0][i].beat.is_some && !take.tables[0][i].neighbor.is_some);
  }
}

static void test_three_strikes(void) {
  Session session = new_session(RATE, 5.5);
  for (int i = 0; i < 3; i++) strike(session, 0.5 + 1.5 * i, THE_D, COUNT(THE_D), 1);
  echo(session, 0.03, 0.3);
  TakeAnalysis take = hear_case(TAKE, session, D_AMONG_NEIGHBORS);
  EXPECT(take.summary.strikes == 3 && has_verdicts_of_d(&take, 3, SLACK_CENTS));
}

static void test_a_real_pair_and_neighbor(Call call) {
  Session session = d_with((Mode[]){{591, 1500, 3, 0}, {311.13, 600, 1.2, 0}}, 2);
  echo(session, 0.03, 0.3);
  TakeAnalysis take = hear_the_d(call, session, 2);
  EXPECT(beats_at(take.tables[0][OCTAVE], 3.5, SLACK_HZ));
  EXPECT(!row_at(&take, steelpan_Kind_extra, 591, SLACK_CENTS).neighbor.is_some);
  steelpan_Row neighbor = row_at(&take, steelpan_Kind_extra, 311.13, SLACK_CENTS);
  EXPECT(neighbor.neighbor.is_some && neighbor.neighbor.value.index == 1 && neighbor.neighbor.value.harmonic == 1);
}

static void test_a_brief_twin_is_no_echo(Call call) {
  TakeAnalysis take = hear_the_d(call, d_with(&(Mode){888, 1500, 12, 0}, 1), 1);
  EXPECT(beats_at(take.tables[0][TWELFTH], 7, SLACK_HZ));
  EXPECT(beats_at(row_at(&take, steelpan_Kind_extra, 888, SLACK_CENTS), 7, SLACK_HZ));
}

int main(int argc, char **argv) {
  for (int draw = 0; draw < count_draws(argc, argv); draw++) {
    for (Call call = ONE_STRIKE; call <= TAKE; call++) {
      test_an_echo_adds_nothing(call, 0.03, 0.3);
      test_an_echo_adds_nothing(call, 0.03, 0.1);
      test_an_echo_adds_nothing(call, 0.05, 0.3);
      test_an_echo_adds_nothing(call, 0.08, 0.3);
      test_a_real_pair_and_neighbor(call);
      test_a_brief_twin_is_no_echo(call);
    }
    test_three_strikes();
  }
  puts("The cases of an echo passed.");
}

// Tests a note whose octave is split in two, and glides.
#include "cases.h"

static const Mode SPLIT_A[] = {{880, 1500, 3.5, 0}, {1760, 2500, 6, 1}, {1765, 3000, 6, 1}, {2640, 1500, 5, 2}};
static const steelpan_Note A5 = {.pitch_hz = 880, .targets = {HARMONICS, 3}};

static Session one_strike(double glide_cents) {
  Session session = new_session(RATE, 2.5);
  strike_gliding(session, 0.5, SPLIT_A, COUNT(SPLIT_A), 1, glide_cents);
  return session;
}

static void test_both_settled_pitches(Call call, double glide_cents) {
  Judgment take = hear_case(call, one_strike(glide_cents), A5);
  steelpan_Row *table = take.tables[0];
  EXPECT(is_one_strike(&take, 0.5));
  EXPECT(is_partial(table[0], 0) && is_partial(table[OCTAVE], 4.9) && is_partial(table[TWELFTH], 0));
  EXPECT(count_rows(&take, 0, steelpan_Kind_extra) == 1);
  EXPECT(beats_at(table[OCTAVE], 5) && beats_at(row_at(&take, steelpan_Kind_extra, 1760), 5));
}

int main(void) {
  for (int draw = 0; draw < DRAWS; draw++) {
    for (Call call = ONE_STRIKE; call <= TAKE; call++) {
      test_both_settled_pitches(call, 15);
      test_both_settled_pitches(call, 20);
      test_both_settled_pitches(call, 30);
    }
  }
  puts("The cases of a split glide passed.");
}

// Tries the fit on many random strikes and noises. The arguments are how many of each to try, and
// the first seed. With no seed, it draws the sequence that the fit was tuned on.
#include "drawn.h"

enum { TRIAL_RATE = 22050, MAX_TONES = 16 };

// With no targets, each tone has a row. Frees the samples.
static Analysis find_tones(int32_t *samples, size_t size) {
  return analyze_once(recording_of(samples, size, TRIAL_RATE, 24), (steelpan_Note){.pitch_hz = 440}, DRAWN_ROWS);
}

// Makes up a note from bass to tenor. Higher modes fade faster, and some are split in two.
static size_t random_modes(Mode *modes) {
  size_t count = 0;
  double pitch = between(65, 1100);
  for (int order = 1; order <= MAX_TONES / 2; order++) {
    double hz = pitch * (order + (order <= 3 ? 0.02 : 0.6) * (uniform() - 0.5));
    Mode mode = {hz, between(200, 3000), fmin(between(1, 5) * pow(order, 0.8), hz / 50), TAU * uniform()};
    modes[count++] = mode;
    if (uniform() <= 0.4) modes[count++] = random_twin(mode);
  }
  return count;
}

// The frequency has to be right to a tenth of the width of the tone's spectral line.
static bool has_mode(steelpan_RowSlice rows, Mode mode) {
  for (size_t i = 0; i < rows.size; i++) {
    steelpan_Tone tone = rows.data[i].tone.value;
    if (fabs(tone.frequency_hz - mode.hz) < 0.2 * mode.decay / TAU && fabs(tone.amplitude / mode.amplitude - 1) < 0.2 &&
        fabs(tone.decay / mode.decay - 1) < 0.2)
      return true;
  }
  return false;
}

static bool finds_just(const Mode *modes, size_t count, size_t size, size_t onset, double noise) {
  Analysis analysis = find_tones(record_strike(modes, count, TRIAL_RATE, size, onset, noise), size);
  bool is_right = analysis.is_accepted && analysis.summary.rows == (int64_t)count;
  for (size_t i = 0; i < count; i++) is_right = is_right && has_mode(rows_of(&analysis), modes[i]);
  return is_right;
}

static bool finds_just_what_was_played(void) {
  Mode modes[MAX_TONES];
  size_t count = random_modes(modes), size = (size_t)(between(1, 3) * TRIAL_RATE), onset = (size_t)(3000 * uniform());
  return finds_just(modes, count, size, onset, between(0.3, 3));
}

// A long run found this note. Each tone of its pair near 2,177 Hz is loud noise to the other, and
// both were lost.
static const Mode EVEN_PAIR[] = {
    {437.215, 868.3, 3.00, 0.693}, {438.953, 323.4, 2.29, 2.356}, {873.572, 553.4, 3.20, 2.637},
    {874.870, 219.7, 1.73, 3.720}, {1310.991, 168.0, 7.61, 0.357}, {1313.406, 564.9, 9.54, 2.418},
    {1677.152, 318.4, 14.87, 3.715}, {2174.547, 560.0, 17.02, 5.316}, {2180.457, 501.1, 11.64, 0.776},
    {2484.272, 224.5, 9.53, 0.440}, {2490.625, 462.0, 10.29, 1.432}, {3180.949, 1070.2, 6.53, 2.375},
    {3374.243, 1536.5, 9.05, 3.361},
};

// The noise is anything from hiss to rumble, and from a knock to nearly steady.
static bool finds_nothing_in_noise(void) {
  size_t size = (size_t)(between(0.2, 3) * TRIAL_RATE);
  int32_t *samples = zeroed(size, sizeof *samples);
  double memory = 1 - between(0.005, 1), fade = between(0.1, 300), noise = 0;
  for (size_t at = 0; at < size; at++) {
    noise = memory * noise + gaussian();
    samples[at] = (int32_t)lround(3 * gaussian() + (at < 500 ? 0 : 1000 * noise * exp(-fade * (at - 500) / TRIAL_RATE)));
  }

  Analysis analysis = find_tones(samples, size);
  return analysis.is_accepted && analysis.summary.rows == 0;
}

int main(int argc, char **argv) {
  int trials = argc > 1 ? atoi(argv[1]) : 150, first = argc > 2 ? atoi(argv[2]) : 0, failures = 0;
  for (int trial = first; trial < first + trials; trial++) {
    if (argc > 2) reseed((uint64_t)trial);
    if (!finds_just_what_was_played()) failures++, printf("FAILED: strike %d\n", trial);
    if (!finds_nothing_in_noise()) failures++, printf("FAILED: noise %d\n", trial);
  }

  if (!finds_just(EVEN_PAIR, COUNT(EVEN_PAIR), 60415, 1671, 1)) failures++, puts("FAILED: the even pair");
  printf("%d of %d trials failed.\n", failures, 2 * trials + 1);
  return failures > 0;
}

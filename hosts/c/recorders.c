// Tries the fit at every common sample rate and depth, and under loud hiss. The arguments are how
// many seeds to try, and the first of them.
#include "drawn.h"

enum { ROOM = 32 };

static const int RATES[] = {8000, 11025, 16000, 22050, 32000, 44100, 48000, 88200, 96000, 192000};

// How one strike is recorded. `noise` is the RMS level of the hiss and the rounding together.
typedef struct { int rate, bits; double full_scale, hiss, noise, seconds, pitch_hz; size_t onset; } Setup;

static Setup random_setup(int least_bits, double loudest_hiss) {
  Setup setup = {.rate = RATES[(size_t)(COUNT(RATES) * uniform())]};
  setup.bits = least_bits + (int)((25 - least_bits) * uniform());
  setup.full_scale = 1 << (setup.bits - 1);
  setup.hiss = between(0.5, loudest_hiss * setup.full_scale);
  setup.noise = sqrt(setup.hiss * setup.hiss + 1.0 / 12);
  setup.seconds = between(1, 3);
  setup.pitch_hz = between(65, 1100);
  return setup;
}

// Returns a partial that's within 20 cents of its target, with an amplitude of 1.
static Mode random_partial(Setup setup, int order) {
  Mode mode = {.hz = setup.pitch_hz * order * between(0.99, 1.01), .amplitude = 1};
  mode.decay = fmin(between(1, 5) * order, mode.hz / 50);
  mode.phase = TAU * uniform();
  return mode;
}

// Returns the tone's energy, over what noise alone would give a tone.
static double snr(Setup setup, Mode mode) {
  double samples = setup.rate * -expm1(-2 * mode.decay * setup.seconds) / (2 * mode.decay);
  return pow(mode.amplitude / setup.noise, 2) * samples / 4;
}

// The noise counts as no more than 100 dB below the whole strike.
static void limit_dynamic_range(Setup *setup, const Mode *modes, size_t count) {
  double whole = 0;
  for (size_t i = 0; i < count; i++) whole += snr(*setup, modes[i]);
  setup->noise *= sqrt(fmax(whole / 1e10, 1));
}

// Draws the onset too.
static Analysis analyze_modes(Setup *setup, const Mode *modes, size_t count) {
  setup->onset = (size_t)(0.2 * setup->rate * uniform());
  size_t size = setup->onset + (size_t)(setup->seconds * setup->rate);
  int32_t *samples = record_strike(modes, count, setup->rate, size, setup->onset, setup->hiss);
  return analyze_once(recording_of(samples, size, setup->rate, setup->bits), note_at(setup->pitch_hz), ROOM);
}

// No fit can beat the Cramer-Rao bound. For a lone tone, that's a standard error of about
// `width / sqrt(snr)` in its decay and angular frequency, and `sqrt(2 / snr)` of its amplitude.
static bool is_within(double errors, Setup setup, const Analysis *analysis, int row, Mode mode) {
  steelpan_Tone tone = analysis->table[row].tone.value;
  double slack = errors / sqrt(snr(setup, mode));
  double width = sqrt(2 * mode.decay * mode.decay + 6 / (setup.seconds * setup.seconds));
  double onset_error = ((double)analysis->summary.onset - (double)setup.onset) / setup.rate;
  double amplitude = mode.amplitude * exp(-mode.decay * onset_error);
  return analysis->table[row].tone.is_some && TAU * fabs(tone.frequency_hz - mode.hz) < slack * width &&
         fabs(tone.decay - mode.decay) < slack * width && fabs(tone.amplitude / amplitude - 1) < slack * sqrt(2);
}

// The fundamental is loud. Each other partial is either well above the noise or well below the mark.
static bool tells_partials_from_hiss(void) {
  Setup setup = random_setup(8, 0.03);
  Mode modes[PARTIALS] = {random_partial(setup, 1)};
  modes[0].amplitude = between(0.15, 0.4) * setup.full_scale;
  limit_dynamic_range(&setup, modes, 1);
  for (int i = 1; i < PARTIALS; i++) {
    modes[i] = random_partial(setup, i + 1);
    double wanted = uniform() < 0.3 ? between(0.01, 2) : between(300, 1e6);  // Up to 3 dB, or from 25.
    modes[i].amplitude = fmin(sqrt(wanted / snr(setup, modes[i])), 0.15 * setup.full_scale);
    if (wanted > 2) modes[i].amplitude = fmax(modes[i].amplitude, 2);  // Under one step, it isn't a tone.
  }

  Analysis analysis = analyze_modes(&setup, modes, PARTIALS);
  bool is_right = analysis.summary.rows == PARTIALS;
  for (int i = 0; is_right && i < PARTIALS; i++) {
    steelpan_Kind kind = analysis.table[i].kind;
    is_right = snr(setup, modes[i]) <= 2 ? kind == steelpan_Kind_missing
                                        : kind == steelpan_Kind_partial && is_within(6, setup, &analysis, i, modes[i]);
  }
  return is_right;
}

// The octave is split in two. Each twin blurs the other, so they get a wider margin.
static bool separates_a_pair_under_hiss(void) {
  Setup setup = random_setup(8, 0.005);
  Mode modes[3] = {random_partial(setup, 1)};
  modes[0].amplitude = between(0.15, 0.4) * setup.full_scale;
  modes[1] = random_partial(setup, 2);
  modes[1].amplitude = between(0.1, 0.25) * setup.full_scale;
  modes[2] = random_twin(modes[1]);
  limit_dynamic_range(&setup, modes, COUNT(modes));

  Analysis analysis = analyze_modes(&setup, modes, COUNT(modes));
  const steelpan_Row *table = analysis.table;
  if (analysis.summary.rows != 4 || table[2].kind != steelpan_Kind_missing || table[3].kind != steelpan_Kind_extra) return false;

  bool in_order = (table[1].tone.value.frequency_hz < table[3].tone.value.frequency_hz) == (modes[1].hz < modes[2].hz);
  return is_within(6, setup, &analysis, 0, modes[0]) && is_within(60, setup, &analysis, in_order ? 1 : 3, modes[1]) &&
         is_within(60, setup, &analysis, in_order ? 3 : 1, modes[2]);
}

int main(int argc, char **argv) {
  int seeds = argc > 1 ? atoi(argv[1]) : 100, first = argc > 2 ? atoi(argv[2]) : 0, failures = 0;
  for (int seed = first; seed < first + seeds; seed++) {
    reseed((uint64_t)seed);
    if (!tells_partials_from_hiss()) failures++, printf("FAILED: the partials of seed %d\n", seed);
    if (!separates_a_pair_under_hiss()) failures++, printf("FAILED: the pair of seed %d\n", seed);
  }

  printf("%d of %d recordings failed.\n", failures, 2 * seeds);
  return failures > 0;
}

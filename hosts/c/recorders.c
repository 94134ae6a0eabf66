// Tries the fit at every common sample rate and depth, and under loud hiss. The arguments are how
// many seeds to try, and the first of them.
#include <stdio.h>
#include "simulated_pan.h"
#include "steelpan.h"

enum { PARTIALS = 3, MAX_ROWS = 32 };

static const int RATES[] = {8000, 11025, 16000, 22050, 32000, 44100, 48000, 88200, 96000, 192000};
static const steelpan_Target TARGETS[PARTIALS] = {
    {.ratio = 1, .tolerance_cents = 50},
    {.ratio = 2, .tolerance_cents = 50},
    {.ratio = 3, .tolerance_cents = 50},
};

// One recording of a note. `noise` is the RMS level of the hiss and the rounding together.
typedef struct { int rate, bits; double full_scale, hiss, noise, seconds, pitch_hz; } Take;

static Take random_take(int least_bits, double loudest_hiss) {
  Take take = {.rate = RATES[(size_t)(COUNT(RATES) * uniform())]};
  take.bits = least_bits + (int)((25 - least_bits) * uniform());
  take.full_scale = 1 << (take.bits - 1);
  take.hiss = between(0.5, loudest_hiss * take.full_scale);
  take.noise = sqrt(take.hiss * take.hiss + 1.0 / 12);
  take.seconds = between(1, 3);
  take.pitch_hz = between(65, 1100);
  return take;
}

// Returns a partial that's within 20 cents of its target, with an amplitude of 1.
static Mode random_partial(Take take, int order) {
  Mode mode = {.hz = take.pitch_hz * order * between(0.99, 1.01), .amplitude = 1};
  mode.decay = fmin(between(1, 5) * order, mode.hz / 50);
  mode.phase = TAU * uniform();
  return mode;
}

// Returns the tone's energy, over what noise alone would give a tone.
static double snr(Take take, Mode mode) {
  double samples = take.rate * -expm1(-2 * mode.decay * take.seconds) / (2 * mode.decay);
  return pow(mode.amplitude / take.noise, 2) * samples / 4;
}

// The noise counts as no more than 100 dB below the whole strike.
static void limit_dynamic_range(Take *take, const Mode *modes, size_t count) {
  double whole = 0;
  for (size_t i = 0; i < count; i++) whole += snr(*take, modes[i]);
  take->noise *= sqrt(fmax(whole / 1e10, 1));
}

typedef struct { steelpan_Row table[MAX_ROWS]; int64_t rows; double onset_error; } Analysis;

// A refusal has no rows.
static Analysis analyze(Take take, const Mode *modes, size_t count) {
  size_t onset = (size_t)(0.2 * take.rate * uniform()), size = onset + (size_t)(take.seconds * take.rate);
  int32_t *samples = record_strike(modes, count, take.rate, size, onset, take.hiss);
  int32_t *leftover = zeroed(size, sizeof *leftover);
  steelpan_Note note = {.pitch_hz = take.pitch_hz, .targets = {TARGETS, PARTIALS}};
  Analysis analysis = {0};
  steelpan_SummaryOrRefusal result =
      steelpan_analyze(&(steelpan_Recording){{samples, size}, take.rate, take.bits}, &note,
                       (steelpan_MutableRowSlice){analysis.table, MAX_ROWS}, (steelpan_MutableI32Slice){leftover, size});
  if (result.kind == steelpan_SummaryOrRefusal_ok) {
    analysis.rows = result.ok.rows;
    analysis.onset_error = ((double)result.ok.onset - (double)onset) / take.rate;
  }
  free(samples);
  free(leftover);
  return analysis;
}

// No fit can beat the Cramer-Rao bound. For a lone tone, that's a standard error of about
// `width / sqrt(snr)` in its decay and angular frequency, and `sqrt(2 / snr)` of its amplitude.
static bool is_within(double errors, Take take, const Analysis *analysis, int row, Mode mode) {
  steelpan_Tone tone = analysis->table[row].tone.value;
  double slack = errors / sqrt(snr(take, mode));
  double width = sqrt(2 * mode.decay * mode.decay + 6 / (take.seconds * take.seconds));
  double amplitude = mode.amplitude * exp(-mode.decay * analysis->onset_error);
  return analysis->table[row].tone.is_some && TAU * fabs(tone.frequency_hz - mode.hz) < slack * width &&
         fabs(tone.decay - mode.decay) < slack * width && fabs(tone.amplitude / amplitude - 1) < slack * sqrt(2);
}

// The fundamental is loud. Each other partial is either well above the noise or well below the mark.
static bool tells_partials_from_hiss(void) {
  Take take = random_take(8, 0.03);
  Mode modes[PARTIALS] = {random_partial(take, 1)};
  modes[0].amplitude = between(0.15, 0.4) * take.full_scale;
  limit_dynamic_range(&take, modes, 1);
  for (int i = 1; i < PARTIALS; i++) {
    modes[i] = random_partial(take, i + 1);
    double wanted = uniform() < 0.3 ? between(0.01, 2) : between(300, 1e6);  // Up to 3 dB, or from 25.
    modes[i].amplitude = fmin(sqrt(wanted / snr(take, modes[i])), 0.15 * take.full_scale);
    if (wanted > 2) modes[i].amplitude = fmax(modes[i].amplitude, 2);  // Under one step, it isn't a tone.
  }

  Analysis analysis = analyze(take, modes, PARTIALS);
  bool is_right = analysis.rows == PARTIALS;
  for (int i = 0; is_right && i < PARTIALS; i++) {
    steelpan_Kind kind = analysis.table[i].kind;
    is_right = snr(take, modes[i]) <= 2 ? kind == steelpan_Kind_missing
                                        : kind == steelpan_Kind_partial && is_within(6, take, &analysis, i, modes[i]);
  }
  return is_right;
}

// The octave is split in two. Each twin blurs the other, so they get a wider margin.
static bool separates_a_pair_under_hiss(void) {
  Take take = random_take(8, 0.005);
  Mode modes[3] = {random_partial(take, 1)};
  modes[0].amplitude = between(0.15, 0.4) * take.full_scale;
  modes[1] = random_partial(take, 2);
  modes[1].amplitude = between(0.1, 0.25) * take.full_scale;
  modes[2] = random_twin(modes[1]);
  limit_dynamic_range(&take, modes, COUNT(modes));

  Analysis analysis = analyze(take, modes, COUNT(modes));
  const steelpan_Row *table = analysis.table;
  if (analysis.rows != 4 || table[2].kind != steelpan_Kind_missing || table[3].kind != steelpan_Kind_extra) return false;

  bool in_order = (table[1].tone.value.frequency_hz < table[3].tone.value.frequency_hz) == (modes[1].hz < modes[2].hz);
  return is_within(6, take, &analysis, 0, modes[0]) && is_within(60, take, &analysis, in_order ? 1 : 3, modes[1]) &&
         is_within(60, take, &analysis, in_order ? 3 : 1, modes[2]);
}

int main(int argc, char **argv) {
  int seeds = argc > 1 ? atoi(argv[1]) : 100, first = argc > 2 ? atoi(argv[2]) : 0, failures = 0;
  for (int seed = first; seed < first + seeds; seed++) {
    reseed((uint64_t)seed);
    if (!tells_partials_from_hiss()) failures++, printf("FAILED: the partials of seed %d\n", seed);
    if (!separates_a_pair_under_hiss()) failures++, printf("FAILED: the pair of seed %d\n", seed);
  }

  printf("%d of %d recordings failed.\n", failures, 2 * seeds);
  return failures > 0;
}

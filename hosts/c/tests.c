// Tests the built library from C, at the sample rates and lengths of real recordings.
#include <time.h>
#include "cases.h"

// A D with no twelfth, whose octave is a close pair. The order is that of the table.
static const Mode MODES[] = {{293.9, 9000, 2, 0}, {587.0, 7000, 3, 1}, {588.1, 2500, 4, 2}, {1530, 900, 25, 3}};

// Discards the recording.
static Analysis analyze_accepted(Recording recording, steelpan_Note note) {
  Analysis analysis = analyze_once(recording, note, MAX_ROWS);
  EXPECT(analysis.is_accepted);
  return analysis;
}

static steelpan_Refusal refusal_of(Recording recording, steelpan_Note note, steelpan_Row *table) {
  steelpan_SummaryOrRefusal result = call_for_strike(recording, note, MAX_ROWS, table);
  EXPECT(result.kind == steelpan_SummaryOrRefusal_failed);
  return result.failed;
}

static void expect_mode(const steelpan_Row *row, steelpan_Kind kind, Mode mode) {
  EXPECT(row->kind == kind && row->tone.is_some);
  EXPECT(fabs(row->tone.value.frequency_hz - mode.hz) < 0.02);
  EXPECT(fabs(row->tone.value.amplitude / mode.amplitude - 1) < 0.01);
  EXPECT(fabs(row->tone.value.decay / mode.decay - 1) < 0.01);
}

static void test_a_strike(int rate, int bits, size_t seconds) {
  double gain = 1 << (bits - 16);
  Mode modes[COUNT(MODES)];
  memcpy(modes, MODES, sizeof modes);
  for (size_t i = 0; i < COUNT(modes); i++) modes[i].amplitude *= gain;

  size_t size = seconds * (size_t)rate;
  int32_t *samples = record_strike(modes, COUNT(modes), rate, size, 5000, 4 * gain);
  Analysis analysis = analyze_accepted(recording_of(samples, size, rate, bits), D4);
  steelpan_Summary summary = analysis.summary;
  const steelpan_Row *table = analysis.table;
  EXPECT(summary.rows == 5 && summary.omitted == 0 && summary.onset == 5000 && summary.explained > 0.999);
  expect_mode(&table[0], steelpan_Kind_partial, modes[0]);
  expect_mode(&table[1], steelpan_Kind_partial, modes[1]);
  EXPECT(table[2].kind == steelpan_Kind_missing && !table[2].tone.is_some);
  expect_mode(&table[3], steelpan_Kind_extra, modes[2]);
  expect_mode(&table[4], steelpan_Kind_extra, modes[3]);
  EXPECT(table[0].cents.is_some && fabs(table[0].cents.value - 1.414) < 0.01);
}

static void test_a_clipped_strike(void) {
  enum { SIZE = 24000 };
  Recording recording = recording_of(record_strike(MODES, COUNT(MODES), 48000, SIZE, 0, 4), SIZE, 48000, 16);
  recording.samples[321] = 32767;
  steelpan_Row table[MAX_ROWS] = {0};
  steelpan_Refusal refusal = refusal_of(recording, D4, table);
  EXPECT(refusal.kind == steelpan_Refusal_clipped && refusal.clipped == 321);
  EXPECT(!table[0].tone.is_some);
  for (size_t at = 0; at < SIZE; at++) EXPECT(recording.leftover[at] == 0);
  discard(recording);
}

// A note of up to two tones. An unused one has no amplitude.
typedef struct { Mode modes[2]; } Strike;

static Strike loud_d(double gain) { return (Strike){{{293.66, 36000 * gain, 2.5, 0}, {587.9, 12000 * gain, 3.5, 1}}}; }

static steelpan_Note note_of(Strike strike) { return note_at(strike.modes[0].hz); }

// The refusal has to name a sample that was cut, and leave both buffers alone.
static void expect_cut_refused(Strike strike, int rate, int bits, double noise, double low, double high) {
  size_t onset = (size_t)rate / 10, size = onset + 2 * (size_t)rate;
  int32_t *samples = record_cut_strike(strike.modes, COUNT(strike.modes), rate, size, onset, noise, low, high);
  Recording recording = recording_of(samples, size, rate, bits);
  for (size_t at = 0; at < size; at++) recording.leftover[at] = 7;
  steelpan_Row table[MAX_ROWS] = {{.kind = steelpan_Kind_hum}}, before[MAX_ROWS];
  memcpy(before, table, sizeof table);

  steelpan_Refusal refusal = refusal_of(recording, note_of(strike), table);
  EXPECT(refusal.kind == steelpan_Refusal_clipped);
  double uncut = sound_at(strike.modes, COUNT(strike.modes), ((double)refusal.clipped - (double)onset) / rate);
  EXPECT(uncut < low || uncut > high);
  EXPECT(memcmp(table, before, sizeof table) == 0);
  for (size_t at = 0; at < size; at++) EXPECT(recording.leftover[at] == 7);
  discard(recording);
}

static void test_cuts_under_hiss(void) {
  expect_cut_refused(loud_d(1), 44100, 16, 3, -26000, 26000);
  expect_cut_refused(loud_d(1), 44100, 16, 0.5, -26000, 26000);
  expect_cut_refused(loud_d(1), 44100, 16, 20, -26000, 26000);
  expect_cut_refused(loud_d(0.5), 44100, 16, 3, -INFINITY, 13000);
  expect_cut_refused(loud_d(0.5), 44100, 16, 3, -13000, INFINITY);
  expect_cut_refused(loud_d(200), 96000, 24, 600, -5200000, 5200000);
  expect_cut_refused((Strike){{{65.41, 30000, 3, 0}}}, 44100, 16, 3, -20000, 20000);
  expect_cut_refused((Strike){{{1396.9, 30000, 10, 0}}}, 44100, 16, 3, -20000, 20000);
}

// Each tone that's played has to be its target's partial, and the other targets missing.
static void expect_uncut_accepted(Strike strike, int rate) {
  size_t onset = (size_t)rate / 10, size = onset + 2 * (size_t)rate;
  int32_t *samples = record_strike(strike.modes, COUNT(strike.modes), rate, size, onset, 3);
  Analysis analysis = analyze_accepted(recording_of(samples, size, rate, 16), note_of(strike));
  const steelpan_Row *table = analysis.table;
  EXPECT(analysis.summary.rows == 3);
  for (size_t i = 0; i < 3; i++) {
    if (i < COUNT(strike.modes) && strike.modes[i].amplitude > 0) {
      EXPECT(table[i].kind == steelpan_Kind_partial);
      EXPECT(fabs(table[i].tone.value.frequency_hz - strike.modes[i].hz) < 0.005);
    } else {
      EXPECT(table[i].kind == steelpan_Kind_missing);
    }
  }
}

static void test_uncut_strikes(void) {
  expect_uncut_accepted(loud_d(0.5), 44100);
  expect_uncut_accepted((Strike){{{55, 300, 1, 0}}}, 192000);
  expect_uncut_accepted((Strike){{{55, 30000, 1, 0}}}, 192000);
  expect_uncut_accepted((Strike){{{220, 20000, 2, 0}, {440, 5000, 2, TAU / 2}}}, 44100);  // Its tops are broad.
  expect_uncut_accepted(loud_d(0), 44100);                                                 // This is just hiss.
}

// The recordings below have half a second before the strike.
enum { LEAD = RATE / 2 };

static size_t size_with(double seconds) { return LEAD + (size_t)lround(seconds * RATE); }

// Frees the samples.
static Analysis analyze_case(int32_t *samples, size_t size, steelpan_Note note) {
  return analyze_accepted(recording_of(samples, size, RATE, 16), note);
}

static void expect_just_a_fundamental(const Analysis *analysis, double hz) {
  const steelpan_Row *table = analysis->table;
  EXPECT(table[0].kind == steelpan_Kind_partial && fabs(table[0].tone.value.frequency_hz - hz) < 0.005);
  EXPECT(table[1].kind == steelpan_Kind_missing && table[2].kind == steelpan_Kind_missing);
}

static void test_a_note_that_starts_on_its_peak(double hiss) {
  Strike strike = {{{55, 300, 1, 0}}};
  size_t size = size_with(2);
  Analysis analysis = analyze_case(record_strike(strike.modes, 1, RATE, size, LEAD, hiss), size, note_of(strike));
  expect_just_a_fundamental(&analysis, 55);
  EXPECT(analysis.summary.rows == 3);
  expect_cut_refused(strike, RATE, 16, 0, -200, 200);
}

// The D rings for `seconds`, and then the recording has a second of zeros.
static int32_t *record_gated_d(double seconds) {
  int32_t *samples = record_strike(THE_D, COUNT(THE_D), RATE, size_with(seconds + 1), LEAD, HISS);
  memset(samples + size_with(seconds), 0, RATE * sizeof *samples);
  return samples;
}

static void test_zeros_that_cut_the_ringing(void) {
  Analysis analysis = analyze_case(record_gated_d(0.5), size_with(1.5), D4);
  EXPECT(analysis.summary.rows == 3 && analysis.summary.explained > 0.9999);
  for (size_t i = 0; i < 3; i++) {
    expect_mode(&analysis.table[i], steelpan_Kind_partial, THE_D[i]);
    EXPECT(!analysis.table[i].beat.is_some);
  }

  Recording brief = recording_of(record_gated_d(0.05), size_with(1.05), RATE, 16);
  EXPECT(refusal_of(brief, D4, analysis.table).kind == steelpan_Refusal_too_short);
  discard(brief);
}

static void test_zeros_that_cut_nothing(void) {
  Strike brief = {{{1396.9, 300, 80, 0}}};
  size_t size = size_with(2);
  Analysis faded = analyze_case(record_strike(brief.modes, 1, RATE, size, LEAD, 0), size, note_of(brief));
  EXPECT(faded.summary.rows == 3 && faded.table[1].kind == steelpan_Kind_missing && faded.table[2].kind == steelpan_Kind_missing);
  EXPECT(faded.table[0].kind == steelpan_Kind_partial && fabs(faded.table[0].tone.value.frequency_hz - 1396.9) < 0.05);

  Analysis silent = analyze_case(zeroed(2 * RATE, sizeof(int32_t)), 2 * RATE, D4);
  EXPECT(silent.summary.rows == 3);
  for (size_t i = 0; i < 3; i++) EXPECT(silent.table[i].kind == steelpan_Kind_missing);
}

static void expect_no_extra(const Analysis *analysis) {
  EXPECT(analysis->summary.omitted == 0);
  EXPECT(count_rows(rows_of(analysis), steelpan_Kind_extra) == 0);
}

// The partials are those of the D, to within `cents`, and nothing beats.
static void expect_plain_d(const Analysis *analysis, double cents) {
  for (size_t i = 0; i < 3; i++) {
    EXPECT(analysis->table[i].kind == steelpan_Kind_partial);
    EXPECT(fabs(analysis->table[i].cents.value - exact_cents_of_d((int)i)) < cents);
  }
  for (int64_t i = 0; i < analysis->summary.rows; i++) EXPECT(!analysis->table[i].beat.is_some);
  expect_no_extra(analysis);
}

static void test_a_glide(double cents) {
  size_t size = size_with(2);
  Analysis analysis = analyze_case(record_glide(THE_D, 3, (Glide){cents, 2}, RATE, size, LEAD, HISS), size, D4);
  expect_plain_d(&analysis, 2);
  EXPECT(analysis.summary.explained > 0.9999);
}

static Analysis analyze_d_with(Mode other, steelpan_Note note) {
  Mode modes[] = {THE_D[0], THE_D[1], THE_D[2], other};
  return analyze_case(record_strike(modes, COUNT(modes), RATE, size_with(2), LEAD, HISS), size_with(2), note);
}

static void test_a_pair_that_is_no_glide(size_t row, Mode twin) {
  Analysis analysis = analyze_d_with(twin, D4);
  EXPECT(analysis.summary.rows == 4);
  expect_mode(&analysis.table[row], steelpan_Kind_partial, THE_D[row]);
  expect_mode(&analysis.table[3], steelpan_Kind_extra, twin);
  EXPECT(fabs(analysis.table[row].beat.value.rate_hz - (twin.hz - THE_D[row].hz)) < 0.05);
}

static void test_hum_near_an_octave(double seconds, double strength, double drift, double hiss) {
  Strike strike = {{{61, 9000, 3, 0}}};
  size_t size = size_with(seconds);
  int32_t *samples = record_strike(strike.modes, 1, RATE, size, LEAD, hiss);
  add_hum(samples, size, RATE, (Mains){60, drift, 0}, 2, 2, strength);
  Analysis analysis = analyze_case(samples, size, note_of(strike));
  expect_just_a_fundamental(&analysis, 61);
  expect_no_extra(&analysis);
}

static void test_a_drifting_buzz(double seconds) {
  size_t size = size_with(seconds);
  int32_t *samples = record_strike(THE_D, 3, RATE, size, LEAD, HISS);
  add_hum(samples, size, RATE, (Mains){60, 0.02, 0}, 1, 40, 100);
  clock_t start = clock();
  Analysis analysis = analyze_case(samples, size, D4);
  EXPECT(clock() - start < 10 * CLOCKS_PER_SEC);
  expect_plain_d(&analysis, 0.1);
}

static Analysis analyze_d_over(const Mode *ringing, size_t count, steelpan_Note note) {
  int32_t *samples = record_strike(THE_D, 3, RATE, size_with(2), LEAD, HISS);
  add_ringing(samples, size_with(2), RATE, ringing, count);
  return analyze_case(samples, size_with(2), note);
}

static void test_a_note_struck_again(void) {
  Mode softer[] = {THE_D[0], THE_D[1], THE_D[2]};
  for (size_t i = 0; i < 3; i++) softer[i].amplitude /= 10;
  Analysis analysis = analyze_d_over(softer, 3, D4);
  expect_plain_d(&analysis, 0.1);
  EXPECT(analysis.summary.rows == 3);
}

static void test_a_neighbor(void) {
  Mode a = {440, 600, 1.2, 0};
  steelpan_Neighbor neighbor = {440, 30};
  steelpan_Note note = {.pitch_hz = D4.pitch_hz, .targets = D4.targets, .neighbors = {&neighbor, 1}};
  Analysis started = analyze_d_with(a, note);
  expect_mode(&started.table[3], steelpan_Kind_extra, a);
  EXPECT(started.table[3].neighbor.is_some);

  Analysis ringing = analyze_d_over(&a, 1, note);
  expect_plain_d(&ringing, 0.1);
  for (int64_t i = 0; i < ringing.summary.rows; i++) EXPECT(!ringing.table[i].neighbor.is_some);
}

static void test_a_damaged_row(void) {
  steelpan_Row row = {.kind = steelpan_Kind_extra, .tone = {true, {.frequency_hz = 440, .amplitude = NAN}}};
  int32_t out[4] = {0};
  steelpan_Heap heap = {0};
  EXPECT(steelpan_TRY(&heap, steelpan_resynthesize((steelpan_RowSlice){&row, 1}, 48000, 0,
                                                   (steelpan_MutableI32Slice){out, 4})) != steelpan_RETURNED);
  steelpan_free_heap(&heap);
}

int main(void) {
  test_a_strike(44100, 16, 2);
  test_a_strike(96000, 24, 4);
  test_a_strike(192000, 24, 30);
  test_a_clipped_strike();
  test_uncut_strikes();
  test_cuts_under_hiss();
  test_a_note_that_starts_on_its_peak(0);
  test_a_note_that_starts_on_its_peak(0.2);
  test_zeros_that_cut_nothing();
  test_zeros_that_cut_the_ringing();
  test_a_pair_that_is_no_glide(1, (Mode){590.5, 4000, 5, 0});
  test_a_pair_that_is_no_glide(2, (Mode){888, 1500, 12, 0});
  test_a_glide(40);
  test_a_glide(30);
  test_a_glide(-30);
  test_a_note_struck_again();
  test_hum_near_an_octave(0.8, 200, 0, 3);
  test_hum_near_an_octave(4, 200, 0.02, 3);
  test_hum_near_an_octave(1.2, 4, 0, 20);
  test_a_drifting_buzz(3);
  test_a_drifting_buzz(10);
  test_a_neighbor();

  // With this hiss, the drift of a high harmonic passed for a new tone.
  reseed(11), test_a_drifting_buzz(3);
  reseed(42), test_a_drifting_buzz(3);
  test_a_damaged_row();
  puts("The C tests passed.");
}

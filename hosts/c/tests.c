// Tests the built library from C, at the sample rates and lengths of real recordings.
#include <stdio.h>
#include <string.h>
#include "simulated_pan.h"
#include "steelpan.h"

#define EXPECT(condition) \
  do { \
    if (!(condition)) { \
      printf("FAILED at line %d: %s\n", __LINE__, #condition); \
      exit(1); \
    } \
  } while (0)

enum { ROWS = 32 };

static const steelpan_Target TARGETS[] = {{1, 50}, {2, 50}, {3, 50}};
static const steelpan_Note D4 = {.pitch_hz = 293.66, .targets = {TARGETS, COUNT(TARGETS)}};

// A D with no twelfth, whose octave is a close pair. The order is that of the table.
static const Mode MODES[] = {{293.9, 9000, 2, 0}, {587.0, 7000, 3, 1}, {588.1, 2500, 4, 2}, {1530, 900, 25, 3}};

// Analyzes a recording, and checks that the results add back up to it.
static steelpan_Summary analyze(const steelpan_Recording *recording, steelpan_Row *table) {
  size_t size = recording->samples.size;
  int32_t *leftover = zeroed(size, sizeof *leftover), *rebuilt = zeroed(size, sizeof *rebuilt);
  steelpan_SummaryOrRefusal result = steelpan_analyze(recording, &D4, (steelpan_MutableRowSlice){table, ROWS},
                                                      (steelpan_MutableI32Slice){leftover, size});
  EXPECT(result.kind == steelpan_SummaryOrRefusal_ok);

  steelpan_resynthesize((steelpan_RowSlice){table, (size_t)result.ok.rows}, recording->sample_rate, result.ok.onset,
                        (steelpan_MutableI32Slice){rebuilt, size});
  for (size_t at = 0; at < size; at++) EXPECT(rebuilt[at] + leftover[at] == recording->samples.data[at]);
  free(leftover);
  free(rebuilt);
  return result.ok;
}

static void expect_mode(const steelpan_Row *row, steelpan_Kind kind, Mode mode) {
  EXPECT(row->kind == kind && row->tone.is_some);
  EXPECT(fabs(row->tone.value.frequency_hz - mode.hz) < 0.02);
  EXPECT(fabs(row->tone.value.amplitude / mode.amplitude - 1) < 0.01);
  EXPECT(fabs(row->tone.value.decay / mode.decay - 1) < 0.01);
}

static void test_a_strike(int rate, int bits, size_t seconds) {
  double gain = 1 << (bits - 16);
  Mode modes[COUNT(MODES)];
  memcpy(modes, MODES, sizeof modes);
  for (size_t i = 0; i < COUNT(modes); i++) modes[i].amplitude *= gain;

  size_t size = seconds * (size_t)rate;
  int32_t *samples = record_strike(modes, COUNT(modes), rate, size, 5000, 4 * gain);
  steelpan_Row table[ROWS] = {0};
  steelpan_Summary summary = analyze(&(steelpan_Recording){{samples, size}, rate, bits}, table);
  EXPECT(summary.rows == 5 && summary.omitted == 0 && summary.onset == 5000 && summary.explained > 0.999);
  expect_mode(&table[0], steelpan_Kind_partial, modes[0]);
  expect_mode(&table[1], steelpan_Kind_partial, modes[1]);
  EXPECT(table[2].kind == steelpan_Kind_missing && !table[2].tone.is_some);
  expect_mode(&table[3], steelpan_Kind_extra, modes[2]);
  expect_mode(&table[4], steelpan_Kind_extra, modes[3]);
  EXPECT(table[0].cents.is_some && fabs(table[0].cents.value - 1.414) < 0.01);
  free(samples);
}

static void test_a_clipped_strike(void) {
  enum { SIZE = 24000 };
  static int32_t leftover[SIZE];
  int32_t *samples = record_strike(MODES, COUNT(MODES), 48000, SIZE, 0, 4);
  samples[321] = 32767;
  steelpan_Row table[ROWS] = {0};
  steelpan_SummaryOrRefusal result =
      steelpan_analyze(&(steelpan_Recording){{samples, SIZE}, 48000, 16}, &D4, (steelpan_MutableRowSlice){table, ROWS},
                       (steelpan_MutableI32Slice){leftover, SIZE});
  EXPECT(result.kind == steelpan_SummaryOrRefusal_failed);
  EXPECT(result.failed.kind == steelpan_Refusal_clipped && result.failed.clipped == 321);
  EXPECT(!table[0].tone.is_some);
  for (size_t at = 0; at < SIZE; at++) EXPECT(leftover[at] == 0);
  free(samples);
}

static void test_a_damaged_row(void) {
  steelpan_Row row = {.kind = steelpan_Kind_extra, .tone = {true, {.frequency_hz = 440, .amplitude = NAN}}};
  int32_t out[4] = {0};
  steelpan_Heap heap = {0};
  EXPECT(steelpan_TRY(&heap, steelpan_resynthesize((steelpan_RowSlice){&row, 1}, 48000, 0,
                                                   (steelpan_MutableI32Slice){out, 4})) != steelpan_RETURNED);
  steelpan_free_heap(&heap);
}

int main(void) {
  test_a_strike(44100, 16, 2);
  test_a_strike(96000, 24, 4);
  test_a_strike(192000, 24, 30);
  test_a_clipped_strike();
  test_a_damaged_row();
  puts("The C tests passed.");
}

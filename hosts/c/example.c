// Analyzes one strike of a D, and prints how its partials are tuned.
#include <math.h>
#include <stdio.h>
#include "steelpan.h"

enum { RATE = 48000, SIZE = 2 * RATE, ONSET = RATE / 2, TARGETS = 3, ROWS = 32 };

static double tone(double hz, double strength, double decay, double time) {
  return strength * exp(-decay * time) * sin(6.283185307179586 * hz * time);
}

int main(void) {
  // This stands in for a microphone. The octave is sharp and split in two, and there's no twelfth.
  static int32_t samples[SIZE], leftover[SIZE];
  for (int at = ONSET; at < SIZE; at++) {
    double time = (double)(at - ONSET) / RATE;
    samples[at] = lround(tone(293.7, 9000, 2.5, time) + tone(590, 5000, 3.5, time) + tone(593, 2000, 3, time));
  }

  steelpan_Recording recording = {.samples = {samples, SIZE}, .sample_rate = RATE, .bits = 16};
  steelpan_Target targets[TARGETS] = {
      {.ratio = 1, .tolerance_cents = 50},
      {.ratio = 2, .tolerance_cents = 50},
      {.ratio = 3, .tolerance_cents = 50},
  };
  steelpan_Note note = {.pitch_hz = 293.66, .targets = {targets, TARGETS}};
  steelpan_Row table[ROWS] = {0};  // A new table has to be zeroed.

  steelpan_SummaryOrRefusal result = steelpan_analyze(
      &recording, &note, (steelpan_MutableRowSlice){table, ROWS}, (steelpan_MutableI32Slice){leftover, SIZE});
  if (result.kind == steelpan_SummaryOrRefusal_failed) {
    puts(result.failed.kind == steelpan_Refusal_clipped ? "Clipped: strike more softly" : "Refused");
    return 1;
  }

  for (int i = 0; i < TARGETS; i++) {  // The first rows are the targets'.
    steelpan_Row row = table[i];
    printf("%g x the pitch: ", targets[i].ratio);
    if (row.kind == steelpan_Kind_missing) printf("missing");
    else printf("%.1f Hz, %+.1f cents", row.tone.value.frequency_hz, row.cents.value);
    if (row.beat.is_some) printf(", beats %.1f times a second", row.beat.value.rate_hz);
    printf("\n");
  }
}

// A small tuning program. It analyzes the same D on two simulated pans, and shows why they sound
// rough together. Then it judges the second pan from a take of several strikes.
#include <stdio.h>
#include "simulated_pan.h"
#include "steelpan.h"

enum { RATE = 48000, SIZE = 3 * RATE, MAX_ROWS = 16, MAX_CLASHES = 3 };

static const steelpan_Target TARGETS[] = {
    {.ratio = 1, .tolerance_cents = 50},
    {.ratio = 2, .tolerance_cents = 50},
    {.ratio = 3, .tolerance_cents = 50},
};
static const steelpan_Neighbor NEIGHBORS[] = {
    {.pitch_hz = 392.00, .tolerance_cents = 20},
    {.pitch_hz = 440.00, .tolerance_cents = 20},
};
static const char *const NEIGHBOR_NAMES[] = {"G4", "A4"};
static const steelpan_Note D4 = {
    .pitch_hz = 293.66,
    .targets = {TARGETS, COUNT(TARGETS)},
    .neighbors = {NEIGHBORS, COUNT(NEIGHBORS)},
};

static const char *const KIND_NAMES[] = {
    [steelpan_Kind_missing] = "missing",   [steelpan_Kind_partial] = "partial", [steelpan_Kind_extra] = "extra",
    [steelpan_Kind_envelope] = "envelope", [steelpan_Kind_hum] = "hum",
};

static void print_row(const steelpan_Row *row) {
  const steelpan_Tone *tone = &row->tone.value;
  if (!row->tone.is_some) {
    printf("  %s\n", KIND_NAMES[row->kind]);
    return;
  }

  printf("  %-8s %7.2f Hz  strength %5.0f  decay %4.1f/s", KIND_NAMES[row->kind], tone->frequency_hz, tone->amplitude,
         tone->decay);
  if (row->cents.is_some) printf("  %+5.1f cents", row->cents.value);
  if (row->beat.is_some) printf("  beats %.1f/s", row->beat.value.rate_hz);
  if (row->neighbor.is_some) printf("  likely %s", NEIGHBOR_NAMES[row->neighbor.value.index]);
  printf("\n");
}

// Records a strike, prints its table, and returns the rows that were filled.
static steelpan_RowSlice examine(const char *name, const Mode *modes, size_t count, steelpan_Row *table) {
  static int32_t leftover[SIZE];
  int32_t *samples = record_strike(modes, count, RATE, SIZE, RATE / 10, 5);
  steelpan_Recording recording = {.samples = {samples, SIZE}, .sample_rate = RATE, .bits = 16};
  steelpan_SummaryOrRefusal result = steelpan_analyze(&recording, &D4, (steelpan_MutableRowSlice){table, MAX_ROWS},
                                                      (steelpan_MutableI32Slice){leftover, SIZE});
  free(samples);
  if (result.kind == steelpan_SummaryOrRefusal_failed) {
    bool is_clipped = result.failed.kind == steelpan_Refusal_clipped;
    fprintf(stderr, "%s: %s\n", name, is_clipped ? "clipped, so strike more softly" : "refused");
    exit(1);
  }

  printf("%s (%.2f%% explained)\n", name, 100 * result.ok.explained);
  for (int64_t i = 0; i < result.ok.rows; i++) print_row(&table[i]);
  return (steelpan_RowSlice){table, (size_t)result.ok.rows};
}

static const char *const ENDING_NAMES[] = {
    [steelpan_Ending_struck_again] = "struck again",
    [steelpan_Ending_damped] = "damped",
    [steelpan_Ending_take_ended] = "the take ended",
};

static void print_strike(const steelpan_Strike *strike) {
  printf("  %.2f to %.2f s, %s: ", (double)strike->onset / RATE, (double)strike->end / RATE,
         ENDING_NAMES[strike->ending]);
  if (!strike->refusal.is_some) printf("%.2f%% explained\n", 100 * strike->explained);
  else puts(strike->refusal.value.kind == steelpan_Refusal_clipped ? "clipped" : "too short");
}

static void print_verdict(double ratio, const steelpan_Verdict *verdict) {
  const steelpan_Spread *cents = &verdict->cents.value;
  if (!verdict->cents.is_some) printf("  %g x the pitch: missing\n", ratio);
  else printf("  %g x the pitch: %+5.1f cents (%+.1f to %+.1f), heard in %d, beats in %d\n", ratio, cents->median,
              cents->lowest, cents->highest, (int)verdict->heard, (int)verdict->beating);
}

// The tuner strikes four times, once too hard, and stops the note twice with a hand.
static void examine_take(const Mode *modes, size_t count) {
  enum { STRIKES = 8, TAKE_SIZE = 7 * RATE };
  Session session = new_session(RATE, 7);
  strike(session, 0.5, modes, count, 0.8);
  damp(session, 1.7, 40);
  strike(session, 2.2, modes, count, 3);
  damp(session, 3, 40);
  strike(session, 3.5, modes, count, 0.6);
  strike(session, 5, modes, count, 1);
  cut(session, 26000);
  int32_t *samples = record_session(session, 5);

  static int32_t leftover[TAKE_SIZE];
  static steelpan_Row table[STRIKES * MAX_ROWS];
  steelpan_Strike strikes[STRIKES] = {0};
  steelpan_Verdict verdicts[COUNT(TARGETS)] = {0};
  steelpan_Recording recording = {.samples = {samples, TAKE_SIZE}, .sample_rate = RATE, .bits = 16};
  steelpan_TakeSummaryOrRefusal result = steelpan_analyze_take(
      &recording, &D4, (steelpan_MutableStrikeSlice){strikes, STRIKES}, (steelpan_MutableRowSlice){table, COUNT(table)},
      (steelpan_MutableVerdictSlice){verdicts, COUNT(verdicts)}, (steelpan_MutableI32Slice){leftover, TAKE_SIZE});
  free(samples);
  if (result.kind == steelpan_TakeSummaryOrRefusal_failed) fputs("The take was refused\n", stderr), exit(1);

  printf("A take of the second pan\n");
  for (int64_t i = 0; i < result.ok.strikes; i++) print_strike(&strikes[i]);
  printf("Verdict of %d accepted strikes\n", (int)result.ok.accepted);
  for (size_t i = 0; i < COUNT(TARGETS); i++) print_verdict(TARGETS[i].ratio, &verdicts[i]);

  // The best strike may be one that there was no room for.
  if (!result.ok.best.is_some || result.ok.best.value >= result.ok.strikes) return;
  const steelpan_Strike *best = &strikes[result.ok.best.value];
  printf("The best is the one at %.2f s\n", (double)best->onset / RATE);
  for (int64_t i = 0; i < best->rows; i++) print_row(&table[best->first_row + i]);
}

int main(void) {
  // The first pan's octave swells after the strike. The second's is sharp and split in two, it has
  // no twelfth, and it sets its A ringing.
  const Mode sweet[] = {{293.70, 9000, 2.1, 0}, {587.40, 5000, 3, 1}, {587.40, -5000, 18, 1}, {881.20, 1500, 5, 2}};
  const Mode sour[] = {{293.55, 8000, 2.4, 1}, {593.10, 6000, 3.2, 2}, {594.40, 3500, 3.8, 0}, {440.30, 350, 1.2, 0}};

  steelpan_Row first_table[MAX_ROWS] = {0}, second_table[MAX_ROWS] = {0};
  steelpan_RowSlice first = examine("First pan", sweet, COUNT(sweet), first_table);
  steelpan_RowSlice second = examine("Second pan", sour, COUNT(sour), second_table);

  steelpan_Clash clashes[MAX_CLASHES];
  steelpan_Comparison comparison = steelpan_compare(first, second, (steelpan_MutableClashSlice){clashes, MAX_CLASHES});
  printf("Together\n");
  for (int64_t i = 0; i < comparison.clashes; i++) {
    const steelpan_Clash *clash = &clashes[i];
    printf("  %.2f Hz against %.2f Hz beats %.1f/s, with roughness %.2f\n",
           first.data[clash->first_row].tone.value.frequency_hz, clash->beat.with_hz, clash->beat.rate_hz,
           clash->roughness);
  }

  examine_take(sour, COUNT(sour));
}

// Measures how many cut strikes are refused, and prints the rows of the table in README.md.
#include "drawn.h"

enum { NOTES = 1000, ONSET = HIGH_RATE / 10, SIZE = ONSET + HIGH_RATE, CUT = 16000 };

// The hiss's RMS level is that of the cut, divided by `hiss_divisor`.
typedef struct { int over_db, hiss_divisor; } Overload;

static const Overload OVERLOADS[] = {{1, 10000}, {1, 2000}, {3, 10000}, {3, 700},
                                     {6, 10000}, {6, 300},  {20, 10000}, {20, 200}};
static const double HIGH_PASS_HZ[] = {0, 2, 20};

// Makes up a note of two tones, whose loudest sample is 1.
static void random_sound(double *sound) {
  Mode modes[2] = {{.hz = between(65, 1400), .amplitude = 1}};
  modes[0].decay = between(1, 10);
  modes[0].phase = TAU * uniform();
  modes[1].hz = modes[0].hz * between(1.98, 2.02);
  modes[1].amplitude = between(0.1, 1);
  modes[1].decay = modes[0].decay * between(1, 2);
  modes[1].phase = TAU * uniform();

  double loudest = 0;
  for (int at = 0; at < SIZE; at++) {
    sound[at] = sound_at(modes, COUNT(modes), (double)(at - ONSET) / HIGH_RATE);
    loudest = fmax(loudest, fabs(sound[at]));
  }
  for (int at = 0; at < SIZE; at++) sound[at] /= loudest;
}

// The sound is cut on both sides, tilted by a one-pole high-pass filter, and then given its hiss.
static bool is_refused(const double *sound, const double *hiss, Overload overload, double high_pass_hz) {
  static int32_t samples[SIZE], leftover[SIZE];
  double gain = CUT * pow(10, overload.over_db / 20.0), follow = -expm1(-TAU * high_pass_hz / HIGH_RATE), drift = 0;
  for (int at = 0; at < SIZE; at++) {
    double cut = fmin(fmax(gain * sound[at], -CUT), CUT);
    drift += follow * (cut - drift);
    samples[at] = (int32_t)lround(cut - drift + hiss[at] * CUT / overload.hiss_divisor);
  }

  // With so low a target, a strike that passes as unclipped is too short, which saves fitting it.
  steelpan_Note note = {.pitch_hz = 1, .targets = {HARMONICS, 1}};
  Recording recording = {.samples = samples, .leftover = leftover, .size = SIZE, .rate = HIGH_RATE, .bits = 16};
  steelpan_SummaryOrRefusal result = call_for_strike(recording, note, 1, &(steelpan_Row){0});
  return result.kind == steelpan_SummaryOrRefusal_failed && result.failed.kind == steelpan_Refusal_clipped;
}

int main(void) {
  static double sound[SIZE], hiss[SIZE];
  int refused[COUNT(OVERLOADS)][COUNT(HIGH_PASS_HZ)] = {0};
  for (int note = 0; note < NOTES; note++) {
    random_sound(sound);
    for (int at = 0; at < SIZE; at++) hiss[at] = gaussian();
    for (size_t row = 0; row < COUNT(OVERLOADS); row++) {
      for (size_t column = 0; column < COUNT(HIGH_PASS_HZ); column++) {
        refused[row][column] += is_refused(sound, hiss, OVERLOADS[row], HIGH_PASS_HZ[column]);
      }
    }
  }

  for (size_t row = 0; row < COUNT(OVERLOADS); row++) {
    printf("| %d dB | 1/%d |", OVERLOADS[row].over_db, OVERLOADS[row].hiss_divisor);
    for (size_t column = 0; column < COUNT(HIGH_PASS_HZ); column++) printf(" %d |", refused[row][column]);
    puts("");
  }
}

// Stands in for a pan and a microphone, in the demo and the tests. It shares no code with the library.
// The record_ functions make a lone strike in one step, and a Session makes any other sound.
#ifndef SIMULATED_PAN_H
#define SIMULATED_PAN_H
#include <math.h>
#include <stdint.h>
#include <stdlib.h>

#define COUNT(array) (sizeof(array) / sizeof((array)[0]))

static const double TAU = 6.283185307179586;

typedef struct { double hz, amplitude, decay, phase; } Mode;

// Each thread has a sequence of its own.
static _Thread_local uint64_t random_state = 1;

// Starts another sequence. The seed is scrambled, or nearby seeds would draw related numbers.
static inline void reseed(uint64_t seed) {
  seed = (seed + 1) * 0x9e3779b97f4a7c15u;
  seed = (seed ^ (seed >> 30)) * 0xbf58476d1ce4e5b9u;
  random_state = seed ^ (seed >> 27);
}

// Returns a number between 0 and 1. The sequence is the same on every run.
static inline double uniform(void) {
  random_state = random_state * 6364136223846793005u + 1442695040888963407u;
  return ((double)(random_state >> 11) + 0.5) / 9007199254740992.0;
}

// Small numbers are drawn as often as large ones.
static inline double between(double low, double high) { return low * pow(high / low, uniform()); }

static inline double gaussian(void) {
  double radius = sqrt(-2 * log(uniform()));
  return radius * cos(TAU * uniform());
}

// Returns a mode beside this one, which is far enough off to be heard as a second tone.
static inline Mode random_twin(Mode mode) {
  double decay = mode.decay * between(0.5, 1.5);
  double gap = (fmax(decay, mode.decay) / TAU + 0.3) * between(1, 6);
  return (Mode){mode.hz + (uniform() < 0.5 ? gap : -gap), mode.amplitude * between(0.2, 1), decay, TAU * uniform()};
}

static inline void *zeroed(size_t count, size_t size) {
  void *memory = calloc(count, size);
  if (!memory) abort();
  return memory;
}

static inline double sound_at(const Mode *modes, size_t count, double time) {
  double value = 0;
  for (size_t i = 0; time >= 0 && i < count; i++) {
    value += modes[i].amplitude * exp(-modes[i].decay * time) * cos(TAU * modes[i].hz * time + modes[i].phase);
  }
  return value;
}

// Returns `size` samples with a strike at `onset`, which the microphone cuts flat at `low` and
// `high`. The recorder then adds hiss whose RMS level is `noise`. The caller frees them.
static inline int32_t *record_cut_strike(const Mode *modes, size_t count, int rate, size_t size, size_t onset,
                                         double noise, double low, double high) {
  int32_t *samples = zeroed(size, sizeof *samples);
  for (size_t at = 0; at < size; at++) {
    double value = sound_at(modes, count, ((double)at - (double)onset) / rate);
    samples[at] = (int32_t)lround(fmin(fmax(value, low), high) + noise * gaussian());
  }
  return samples;
}

static inline int32_t *record_strike(const Mode *modes, size_t count, int rate, size_t size, size_t onset,
                                     double noise) {
  return record_cut_strike(modes, count, rate, size, onset, noise, -INFINITY, INFINITY);
}

// A glide starts `cents` sharp, and settles at `speed` times its mode's decay. At 2, it follows the
// mode's energy.
typedef struct { double cents, speed; } Glide;

static inline int32_t *record_glide(const Mode *modes, size_t count, Glide glide, int rate, size_t size, size_t onset,
                                    double noise) {
  int32_t *samples = zeroed(size, sizeof *samples);
  double sharpness = exp2(glide.cents / 1200) - 1;
  for (size_t at = 0; at < size; at++) {
    double time = ((double)at - (double)onset) / rate, value = noise * gaussian();
    for (size_t i = 0; time >= 0 && i < count; i++) {
      Mode mode = modes[i];
      double settling = glide.speed * mode.decay;
      mode.phase -= TAU * mode.hz * sharpness * expm1(-settling * time) / settling;
      value += sound_at(&mode, 1, time);
    }
    samples[at] = (int32_t)lround(value);
  }
  return samples;
}

// The mains are at `hz` as the recording starts, and rise by `drift` in each second. They also swing
// by `wobble` Hz to either side, every three seconds.
typedef struct { double hz, drift, wobble; } Mains;

static inline double hum_at(Mains mains, int harmonic, double time) {
  double cycles = mains.hz * time + mains.drift * time * time / 2 + mains.wobble * 3 / TAU * sin(TAU * time / 3);
  return cos(TAU * harmonic * cycles);
}

// Adds harmonics `first` to `last`. The first has this amplitude, and the others less in proportion.
static inline void add_hum(int32_t *samples, size_t size, int rate, Mains mains, int first, int last, double amplitude) {
  for (size_t at = 0; at < size; at++) {
    double value = 0;
    for (int harmonic = first; harmonic <= last; harmonic++) {
      value += amplitude * first / harmonic * hum_at(mains, harmonic, (double)at / rate);
    }
    samples[at] += (int32_t)lround(value);
  }
}

// Adds tones that were struck at the recording's start.
static inline void add_ringing(int32_t *samples, size_t size, int rate, const Mode *modes, size_t count) {
  for (size_t at = 0; at < size; at++) samples[at] += (int32_t)lround(sound_at(modes, count, (double)at / rate));
}

// A sound is built up one event at a time, in order. Times are in seconds.
typedef struct { int rate; size_t size; double *sound; } Session;

static inline size_t sample_at(Session session, double time) { return (size_t)lround(time * session.rate); }

static inline Session new_session(int rate, double seconds) {
  size_t size = (size_t)lround(seconds * rate);
  return (Session){rate, size, zeroed(size, sizeof(double))};
}

// Each mode starts `glide_cents` sharp, and settles as its energy fades.
static inline void strike_gliding(Session session, double time, const Mode *modes, size_t count, double force,
                                  double glide_cents) {
  size_t onset = sample_at(session, time);
  double sharpness = exp2(glide_cents / 1200) - 1;
  for (size_t i = 0; i < count; i++) {
    Mode mode = modes[i];
    for (size_t at = onset; at < session.size; at++) {
      double t = (double)(at - onset) / session.rate;
      if (mode.decay * t > 20) break;
      double cycles = mode.hz * (t - sharpness * expm1(-2 * mode.decay * t) / (2 * mode.decay));
      session.sound[at] += force * mode.amplitude * exp(-mode.decay * t) * cos(TAU * cycles + mode.phase);
    }
  }
}

static inline void strike(Session session, double time, const Mode *modes, size_t count, double force) {
  strike_gliding(session, time, modes, count, force, 0);
}

// From then on, all that's in the session so far fades faster by `decay`.
static inline void damp(Session session, double time, double decay) {
  for (size_t at = sample_at(session, time); at < session.size; at++) {
    session.sound[at] *= exp(-decay * ((double)at / session.rate - time));
  }
}

static inline void knock(Session session, double time, double level, double decay) {
  for (size_t at = sample_at(session, time); at < session.size; at++) {
    session.sound[at] += level * gaussian() * exp(-decay * ((double)at / session.rate - time));
  }
}

// A steady tone is switched on at `from`, and off at `to`.
static inline void sound_steadily(Session session, double hz, double amplitude, double from, double to) {
  for (size_t at = sample_at(session, from); at < sample_at(session, to) && at < session.size; at++) {
    session.sound[at] += amplitude * cos(TAU * hz * (double)at / session.rate);
  }
}

// Adds all that's in the session once more, this much later and at this share of its level.
static inline void echo(Session session, double delay, double share) {
  size_t lag = sample_at(session, delay);
  for (size_t at = session.size; at-- > lag;) session.sound[at] += share * session.sound[at - lag];
}

static inline void cut(Session session, double level) {
  for (size_t at = 0; at < session.size; at++) session.sound[at] = fmin(fmax(session.sound[at], -level), level);
}

// Ends the session, and returns its samples with hiss of this RMS level. The caller frees them.
static inline int32_t *record_session(Session session, double hiss) {
  int32_t *samples = zeroed(session.size, sizeof *samples);
  for (size_t at = 0; at < session.size; at++) samples[at] = (int32_t)lround(session.sound[at] + hiss * gaussian());
  free(session.sound);
  return samples;
}

#endif

import math { pi, tau }
import random { Rng }
import ./onset { find_onset }
import ./studio { Played, rate, rounded, sound }

test "a sample at full scale is clipping, at any depth" {
  (bits, highest) = each((8, i32(127)), (16, i32(32_767)), (24, i32(8_388_607)))
  expect find_clipping([0, highest - 1, 1 - highest, 0], bits) is none
  expect find_clipping([0, 5, each(highest, highest + 1, -highest, -highest - 1), 0], bits) == 2
}

test "clipping is found after the level has been turned down" {
  loud = sound(
    [Played { hz: 440.0, amplitude: 60_000.0, decay: 4.0, phase: -1.5 }],
    noise: 3.0,
    lead: 100,
  )
  (low, high) = each((-32_768.0, 32_767.0), (-1e9, 32_767.0), (-32_768.0, 1e9))
  expect find_clipping(rounded(loud.map(value => 0.4 * value.clamp(low, high))), 16) is not none
}

test "a quiet, low note that rests on its peak isn't clipped, even if it was widened" {
  quiet = rounded(sound([
    Played { hz: 30.0, amplitude: each(5.0, 40.0, 300.0), decay: 0.1, phase: -1.5 },
  ]))
  expect find_clipping(quiet, 16) is none
  expect find_clipping(quiet.map(sample => sample * 256), 24) is none
}

fn cut_at(level: F64, values: [F64], hiss: F64) -> List<i32> {
  var rng = random.new(1)
  rounded(values.map(value => value.clamp(-level, level) + hiss * rng.normal()))
}

test "a cut is found at 8 bits, where it's too gentle to have steep edges" {
  strike = sound([Played { hz: 55.0, amplitude: 170.0, decay: 2.0, phase: -1.5 }], lead: 100)
  samples = cut_at(100.0, strike, hiss: each(0.0, 0.2))
  expect find_flat_top(samples) is none
  expect find_clipping(samples, 8) is some(at) and strike[at].abs() > 100.0
}

test "a cut that lasts to the end is found, even if every step is a large one" {
  strike = sound([Played { hz: 400.0, amplitude: 20_000.0, decay: 0.3, phase: -1.52 }], lead: 100)
  samples = cut_at(3000.0, strike, hiss: each(0.0, 3.0))
  expect find_flat_top(samples) is none
  expect find_clipping(samples, 16) is some(at) and strike[at].abs() > 3000.0
}

test "under hiss, it takes two flat peaks, each of 3 samples" {
  (first, second, is_clipped) = each((3, 3, true), (9, 2, false), (2, 9, false), (9, 0, false))
  flat: List<i32> = [9000, 9002, 8999, 9001, 8998, 9000, 9003, 8999, 9001]
  var samples: List<i32> = [0]
  for length in [first, second] {
    samples.extend(flat[..length])
    samples.extend([0, -9000, 0])
  }

  expect (find_clipping(samples, 16) is not none) == is_clipped
}

test "a clean strike whose partials add up to flat tops isn't clipped" {
  hz = each(55.0, 110.0, 293.66)
  square = [1.0, 3.0, 5.0, 7.0].map(ratio => Played {
    hz: hz * ratio,
    amplitude: 20_000.0 / ratio,
    decay: 2.0,
    phase: -pi / 2.0,
  })

  flattest = [(1.0, 15_000.0), (2.0, -6000.0), (3.0, 1000.0)].map(((ratio, amplitude)) => Played {
    hz: hz * ratio,
    amplitude,
    decay: 2.0,
  })

  strike = sound(each(square, flattest), noise: each(3.0, 20.0), lead: 100)
  expect find_clipping(rounded(strike), 16) is none
}

test "a steady test tone isn't clipped, even if each cycle has the same samples" {
  tone = Played {
    hz: each(100.0, 320.0, 1000.0, 2000.0),
    amplitude: 20_000.0,
    decay: 0.0,
    phase: each(0.0, 0.1, pi / 8.0, pi / 4.0),
  }

  expect find_clipping(rounded(sound([tone], 0.2, noise: each(0.0, 3.0))), 16) is none
}

test "the silence around a thump isn't a cut" {
  thump = Played { hz: 0.0, amplitude: each(20_000.0, -20_000.0), decay: 100.0 }
  expect find_clipping(rounded(sound([thump], noise: 1.0, lead: 800)), 16) is none
}

// Small numbers are drawn as often as large ones.
fn draw(edit rng: Rng, low: F64, high: F64) -> F64 { low * (high / low).pow(rng.float()) }

// Returns a strike from bass to tenor, at any sample rate, whose loudest sample is about 1.
fn draw_strike(edit rng: Rng) -> List<F64> {
  sample_rate = draw(edit rng, 8000.0, 192_000.0)
  hz = draw(edit rng, 55.0, min(1500.0, sample_rate / 20.0))
  decay = draw(edit rng, 0.5, hz / 20.0)
  phase = tau * rng.float()
  var tones: List<Played> = [Played { hz, amplitude: 1.0, decay, phase }]
  if rng.chance(0.3) {
    // This octave makes the tops broad, or dents them.
    amplitude = draw(edit rng, 0.2, 0.35)
    tones.push(Played { hz: 2.0 * hz, amplitude, decay, phase: 2.0 * phase + pi })
  } else {
    // These are a twin, which beats, an octave and a twelfth.
    for ratio in [1.0, 2.0, 3.0] {
      if rng.chance(0.5) { continue }
      tones.push(Played {
        hz: hz * ratio * draw(edit rng, 0.99, 1.01),
        amplitude: draw(edit rng, 0.05, 0.8),
        decay: decay * draw(edit rng, 1.0, 2.0),
        phase: tau * rng.float(),
      })
    }
  }

  seconds = draw(edit rng, 20.0, 100.0) / hz
  strike =
    sound(tones, seconds, lead: 500 * rng.below(2), sample_rate: sample_rate.to_int_clamped())
  loudest = strike.map(value => value.abs()).max() else panic("a strike has samples")
  strike.map(value => value / loudest)
}

// Adds hiss and an offset. Some recordings are then widened, as from 16 bits to 24.
fn record(edit rng: Rng, values: [F64], hiss: F64) -> List<i32> {
  offset = draw(edit rng, 0.1, 1000.0)
  samples = rounded(values.map(value => value + offset + hiss * rng.normal()))
  can_widen = samples.all(sample => sample.abs() < 32_767)
  if can_widen and rng.chance(0.3) { samples.map(sample => sample * 256) } else { samples }
}

// Counts the peaks that stay above `level` for 3 samples or more, and that were recorded whole.
fn count_peaks_above(values: [F64], level: F64) -> Int {
  var peaks = 0, length = 0
  for at, value in values {
    if value <= level and 3 <= length < at { peaks += 1 }
    length = if value > level { length + 1 } else { 0 }
  }

  peaks
}

// The cuts are those that README.md says are found.
fn expect_cut_is_named(seed: u64) {
  var rng = random.new(seed)
  level = draw(edit rng, 300.0, 8e6)
  hiss = if rng.chance(0.2) { 0.0 } else { level * draw(edit rng, 1e-5, 5e-4) }
  shape = draw_strike(edit rng)
  top = shape.max() else panic("a strike has samples")
  gain = level / top * draw(edit rng, 1.413, 30.0)  // From 3 dB over the cut to 30.
  uncut = shape.map(value => value * gain)
  if count_peaks_above(uncut, level) < 3 { return }

  // The other side is cut at the same level or at another, or else it's left whole.
  floor = -[level, level * draw(edit rng, 1.0, 2.0), 1e9][rng.below(3)]
  cut = uncut.map(value => value.clamp(floor, level))
  if cut.any(value => value < -8e6) { return }

  side = if rng.chance(0.5) { 1.0 } else { -1.0 }
  samples = record(edit rng, cut.map(value => side * value), hiss)

  // With just a few levels left, it looks like a faint note that was widened.
  if Set.of(samples).size < 10 { return }

  found = find_clipping(samples, 24)
  slack = 1.0 + 4.0 * hiss
  expect found is some(at) and (uncut[at] > level - slack or uncut[at] < floor + slack)
}

test "any strike that's cut flat is clipped, at a peak that was cut" (seed: u64) {
  expect_cut_is_named(seed)
}

// A run of 500,000 found these.
test "a strike that starts on a flat peak, and is cut on its other side, is refused at the cut" {
  expect_cut_is_named(each(103_738, 150_971, 397_844, 406_674, 407_015, 436_417, 464_348))
}

test "a cut that's exactly flat is refused at its first sample, on whichever side that is" {
  side = each(1.0, -1.0)
  strike = sound([Played { hz: 220.0, amplitude: side * 20_000.0, decay: 2.0, phase: -1.5 }])
  floor = each(9000.0, 1e9)
  samples = rounded(strike.map(value => side * (side * value).clamp(-floor, 9000.0)))
  expect find_clipping(samples, 16) == 3
}

fn draw_clean_recording(seed: u64) -> List<i32> {
  var rng = random.new(seed)
  loudness = draw(edit rng, 3.0, 8e6)
  hiss = if rng.chance(0.2) { 0.0 } else { draw(edit rng, 0.1, 1000.0) }
  record(edit rng, draw_strike(edit rng).map(value => value * loudness), hiss)
}

test "no clean strike is clipped" (seed: u64) {
  expect find_clipping(draw_clean_recording(seed), 24) is none
}

test "none of 2,000 clean strikes is clipped" {
  set_time_limit(120s)
  seeds = List.filled_by(2000, seed => u64(seed))
  expect seeds.filter(seed => find_clipping(draw_clean_recording(seed), 24) is not none) == []
}

// A run of 40,000 found these.
test "a clean strike that starts on a broad top isn't clipped" {
  expect find_clipping(draw_clean_recording(each(2797, 2957, 3592, 31_100, 35_095)), 24) is none
}

// Returns a low note that jumps from silence to its highest or lowest peak, or to just beside that.
fn draw_start_on_peak(edit rng: Rng, amplitude: F64) -> List<F64> {
  hz = draw(edit rng, 55.0, 220.0)
  beside = if rng.chance(0.5) { 0.0 } else { 0.2 * (rng.float() - 0.5) }
  phase = pi * F64(rng.below(2)) + beside
  tone = Played { hz, amplitude, decay: draw(edit rng, 0.5, hz / 4.0), phase }
  sound([tone], 10.0 / hz, lead: 500, sample_rate: [44_100, 96_000][rng.below(2)])
}

test "no clean note that starts on its peak is clipped" (seed: u64) {
  var rng = random.new(seed)
  strike = draw_start_on_peak(edit rng, draw(edit rng, 20.0, 30_000.0))
  expect find_clipping(record(edit rng, strike, hiss: 0.2 * F64(rng.below(2))), 24) is none
}

// Each cut is of 12 steps or more, since README.md says that one of 10 can pass for rounding.
test "a note that starts on its peak is clipped, even if only that peak was cut" (seed: u64) {
  var rng = random.new(seed)
  strike = draw_start_on_peak(edit rng, draw(edit rng, 310.0, 30_000.0))
  level = strike[500].abs() * draw(edit rng, 0.7, 0.96)
  expect find_clipping(cut_at(level, strike, hiss: 0.0), 16) is some(at)
    and strike[at].abs() > level - 1.0
}

test "a lone flat top takes 4 samples, and edges of over 16 steps in all" {
  (length, before, after, is_clipped) =
    each((4, 8, 9, true), (4, 16, 1, true), (4, 1, 16, true), (9, 8, 8, false), (3, 50, 50, false))

  scale = each(1, -1, 256)
  levels = [0, 1, 100 - before].list() + List.filled(length, 100) + [100 - after, 0]
  found = find_clipping(levels.map(level => i32(level * scale)), 24)
  expect found == if is_clipped { some(3) } else { none }
}

test "a flat top isn't a cut if the sound stays within 8 steps of it for half as long again" {
  (after, is_clipped) =
    each(([99, 92, 0].list(), false), ([99, 91, 0].list(), true), ([99].list(), true))

  scale = each(1, -1, 256)
  levels = [0, 100, 100, 100, 100].list() + after
  expect (find_clipping(levels.map(level => i32(level * scale)), 24) is not none) == is_clipped
}

test "silence isn't clipped, and has no onset" {
  silence = List.filled(each(0, 1, 500), i32(7))
  expect find_clipping(silence, 16) is none
  expect find_onset(silence, rate) == 0
}

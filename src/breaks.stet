// Finds the moments at which a sound stops doing what it was doing.
//
// Each sample of a freely ringing note is a fixed mixture of earlier ones, however its tones beat
// or swell. So the mixture is learned from the recent past and tried on the next few milliseconds.
// A strike, a hand and a knock each make it miss.
import math
import ./equations { Equations }
import ./recording { find_onset_in, rounding_power }

// `surprise` is the power of the sound that wasn't predicted.
pub data Break { at: Size, surprise: F64 }

// Predictions reach this far ahead, in seconds. Just after a break, there's less to learn from.
const shortest_reach = 0.004
const longest_reach = 0.025

// A prediction needs this many times its reach of the past: half for its lags, and half to learn
// on.
const reaches_of_past = 6

// A miss has this many times the power of the one before it.
const min_leap = 2.0

// It also has this share of the sound's power, which is more than a glide leaves.
const min_share = 0.001

// Returns the breaks in order. The first sample isn't one.
pub fn find_breaks(samples: [i32], sample_rate: Int) -> List<Break> {
  require sample_rate > 0

  (shortest, longest) =
    (samples_in(shortest_reach, sample_rate), samples_in(longest_reach, sample_rate))
  var breaks = List<Break>(), since = 0, now = reaches_of_past * shortest, usual = 0.0
  while now < samples.size {
    reach = min((now - since) / reaches_of_past, longest)
    start = now - reaches_of_past * reach
    sound = centered(samples[start..min(now + reach, samples.size)], now - start)
    misses = misses_in(sound, reach)
    learned = reaches_of_past / 2 * reach
    surprise = power(misses[learned..])
    expected = max(max(usual, power(misses[..learned])), rounding_power)
    if surprise > min_leap * expected and surprise > min_share * power(sound[..now - start]) {
      // It may have begun too late in the last reach to be noticed there.
      since = now - reach + (find_onset_in(misses[learned - reach..]) else reach)
      breaks.push(Break { at: since, surprise })
      (now, usual) = (since + reaches_of_past * shortest, 0.0)
    } else {
      (now, usual) = (now + reach, surprise)
    }
  }

  breaks
}

// Returns the samples without the offset that the first `known` of them have.
fn centered(samples: [i32], known: Size) -> List<F64> {
  offset = samples[..known].sum(sample => F64(sample)) / F64(known)
  samples.map(sample => F64(sample) - offset)
}

// Each tone takes two lags. The rest average out the hiss.
const lag_count = 32
const max_examples = 600

// Returns what's left of the second half of the past, and of the reach after it, once each sample
// is predicted from those that are 1 to 3 reaches before it.
fn misses_in(sound: [F64], reach: Size) -> List<F64> {
  first = reaches_of_past / 2 * reach
  lags = scattered(lag_count, first - reach).map(offset => reach + offset)
  examples = scattered(max_examples, first).map(offset => first + offset)
  basis = lags.map(lag => examples.map(at => sound[at - lag]))
  wanted = examples.map(at => sound[at])
  equations = Equations {
    products: List.filled_by(
      basis.size,
      row => basis[..row + 1].map(other => math.dot(basis[row], other)),
    ),
    matches: basis.map(vector => math.dot(vector, wanted)),
  }

  // Silence has no solution, and predicts silence.
  var misses = copy sound[first..]
  solution = equations.damped(0, 1e-7).solve() else return misses
  for index, lag in lags {
    earlier = sound[first - lag..sound.size - lag]
    for at in 0..misses.size { misses[at] -= solution.weights[index] * earlier[at] }
  }

  misses
}

// Returns up to `count` different numbers below `size`. Evenly spaced ones would confuse some tones
// with others, so each is somewhere else in its own part of the range.
fn scattered(count: Int, size: Size) -> List<Int> {
  parts = min(count, size)
  List.filled_by(parts, part => {
    (low, high) = (part * size / parts, (part + 1) * size / parts)
    low + (part * part * 7919 % 1009) * (high - low) / 1009
  })
}

pub fn power(sound: [F64]) -> F64 { math.dot(sound, sound) / F64(sound.size) }

// At a very low sample rate, a time is stretched to hold enough samples to learn from.
pub fn samples_in(seconds: F64, sample_rate: Int) -> Size {
  (seconds * F64(max(sample_rate, 4000))).to_int_clamped(1, 1 << 48)
}

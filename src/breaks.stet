// Finds the moments at which a sound stops doing what it was doing.
//
// Each sample of a freely ringing note is a fixed mixture of earlier ones, however its tones beat
// or swell. So the mixture is learned from the recent past and tried on the next few milliseconds.
// A strike, a hand and a knock each make it miss.
import math { tau }
import ./equations { Equations }
import ./measures { level_spacing, power, rounding_power }
import ./onset { find_onset_in }
import ./timing { samples_in }

// `surprise` is the power of the sound that wasn't predicted, and `before` that of all the sound
// just before it. The sound rang freely up to `calm_until`, which is earlier if it had a jolt.
pub data Break { at: Size, surprise: F64, before: F64, calm_until: Size }

// Whether the whole sound got far louder.
pub fn Break.is_leap(self) -> Bool { @surprise > leap_ratio * @before }

// Predictions reach this far ahead, in seconds. Just after a break, there's less to learn from.
const shortest_reach = 0.004
const longest_reach = 0.025

// A prediction needs this many times its reach of the past: half for its lags, and half to learn
// on.
const reaches_of_past = 6

// A miss has this many times the power of the steady noise, which varies little.
const noise_ratio = 2.0

// It has this many times that of any other error before it, such as a glide's, which varies more.
const error_ratio = 6.0

// A miss also has this share of the sound's power. A prediction with a shorter reach has learned
// less, and needs a much larger share.
const min_share = 0.003

// A sound that's fainter than this many steps comes and goes by rounding alone.
const min_steps = 2.0

const leap_ratio = 8.0

// Just after a break, a miss can be too faint for another, and still have this many times the usual
// power, as an echo's does. A mixture that's learned across such a jolt may predict wildly, so the
// one from before it is kept as a check.
const jolt_ratio = 30.0

type Jolt { at: Size, mixture: Mixture }

// Returns the breaks in a note of this pitch, in order. The first sample isn't one.
pub fn find_breaks(samples: [i32], sample_rate: Int, pitch_hz: F64) -> List<Break> {
  require sample_rate > 0

  (shortest, longest) =
    (samples_in(shortest_reach, sample_rate), samples_in(longest_reach, sample_rate))

  step = F64(level_spacing(samples) else return [])
  band = without_noise(samples, sample_rate, pitch_hz)
  var breaks = List<Break>(), since = 0, now = reaches_of_past * shortest
  var last_miss = 0.0, noise = F64.infinity(), jolt: Jolt? = none
  while now < samples.size {
    reach = min((now - since) / reaches_of_past, longest)
    (past, learned) = (reaches_of_past * reach, reaches_of_past / 2 * reach)
    sound = band[now - past..].first_items(past + 2 * reach)
    mixture = Mixture.of(sound, reach)
    misses = mixture.misses_in(sound, past - learned)
    if jolt is some(earlier) and now - earlier.at > past { jolt = none }
    miss = power(misses[learned..].first_items(reach))
    usual = max(max(last_miss, power(misses[..learned])), rounding_power * step * step)
    if reach == longest { noise = min(noise, usual) }
    (before, level) = (power(sound[past - learned..past]), power(sound[past..].first_items(reach)))
    share = min_share * min((F64(longest) / F64(reach)).powi(3), 100.0)
    is_surprising = miss > max(noise_ratio * usual, error_ratio * (usual - noise_ratio * noise))
      and miss > share * max(before, level)
      and max(before, level).sqrt() > min_steps * step

    // The shortest reaches are too short to follow a low note, so only a leap counts there.
    if is_surprising and (reach >= 2 * shortest or level > leap_ratio * before) {
      // It may have begun too late in the last reach to be noticed there.
      rise = find_onset_in(misses[learned - reach..].first_items(2 * reach)) else reach
      var surprise = power(misses[learned - reach + rise..].first_items(reach))
      since = now - reach + rise
      if jolt is some(earlier) {
        surprise = min(
          surprise,
          power(earlier.mixture.misses_in(sound, past - reach + rise).first_items(reach)),
        )
      }

      breaks.push(Break {
        at: since,
        surprise,
        before,
        calm_until: min(jolt?.at else since, since),
      })

      (now, last_miss, jolt) = (since + reaches_of_past * shortest, 0.0, none)
    } else {
      if jolt is none and reach < longest and miss > jolt_ratio * usual {
        jolt = Jolt { at: now, mixture }
      }

      (now, last_miss) = (now + reach, miss)
    }
  }

  breaks
}

// Turns down the rumble below the note and the hiss above it, which would hide a hand.
fn without_noise(samples: [i32], sample_rate: Int, pitch_hz: F64) -> List<F64> {
  low = (-tau * min(pitch_hz / 2.0, 200.0) / F64(sample_rate)).exp()
  high = (-tau * max(4.0 * pitch_hz, 2000.0) / F64(sample_rate)).exp()
  var sound = samples.map(sample => F64(sample - Int(samples[0])))
  for _ in 0..2 {
    var slow = 0.0, fast = 0.0
    for edit value in sound {
      slow = value + low * (slow - value)
      fast = value + high * (fast - value)
      value = fast - slow
    }
  }

  sound
}

// Each tone takes two lags. The rest average out the hiss.
const lag_count = 32
const max_examples = 600

// Predicts a sample from those that are these `lags` before it.
type Mixture { lags: List<Int>, weights: List<F64> }

// Learns to predict the second half of the past, with lags of 1 to 3 reaches.
fn Mixture.of(sound: [F64], reach: Size) -> Mixture {
  first = reaches_of_past / 2 * reach
  lags = scattered(lag_count, first - reach).map(offset => reach + offset)
  examples = scattered(max_examples, first).map(offset => first + offset)
  basis = lags.map(lag => examples.map(at => sound[at - lag]))
  wanted = examples.map(at => sound[at])
  equations = Equations {
    products: List.filled_by(
      basis.size,
      row => basis[..row + 1].map(other => math.dot(basis[row], other)),
    ),
    matches: basis.map(vector => math.dot(vector, wanted)),
  }

  // Silence has no solution, and predicts silence.
  Mixture { lags, weights: equations.damped(0, 1e-7).solve()?.weights else [] }
}

// Returns what's left of the sound from `first` on, once each sample is predicted.
fn Mixture.misses_in(self, sound: [F64], first: Size) -> List<F64> {
  var misses = copy sound[first..]
  for index, weight in @weights {
    earlier = sound[first - @lags[index]..sound.size - @lags[index]]
    for at in 0..misses.size { misses[at] -= weight * earlier[at] }
  }

  misses
}

// Returns up to `count` different numbers below `size`. Evenly spaced ones would confuse some tones
// with others, so each is somewhere else in its own part of the range.
fn scattered(count: Int, size: Size) -> List<Int> {
  parts = min(count, size)
  List.filled_by(parts, part => {
    (low, high) = (part * size / parts, (part + 1) * size / parts)
    low + (part * part * 7919 % 1009) * (high - low) / 1009
  })
}

// Plain measures of a sound, which need no fit: its power, its offset, and the steps between its
// levels.

import math
import ./timing { Run }

pub fn power(sound: [F64]) -> F64 { math.dot(sound, sound) / F64(sound.size) }

// The power of the noise that rounding to integers adds.
pub const rounding_power = 1.0 / 12.0

// A recorder may add one constant to all of its samples, which isn't part of the sound.
pub fn offset_of(samples: [i32]) -> F64 {
  F64(samples.sum(sample => Int(sample))) / F64(samples.size)
}

pub fn without_offset(samples: [i32]) -> List<F64> {
  offset = offset_of(samples)
  samples.map(sample => F64(sample) - offset)
}

pub fn remove_offset(edit sound: [F64]) {
  offset = math.sum(sound) / F64(sound.size)
  for edit value in sound { value -= offset }
}

// Returns how the sound differs from what was predicted. The offset is measured just in the part
// that the prediction was `fitted` to, since elsewhere they may really differ.
pub fn difference(sound: [F64], predicted: [F64], fitted: Run) -> List<F64> {
  Run { start, end } = fitted
  offset = (sound[start..end].sum() - predicted[start..end].sum()) / F64(fitted.length())
  List.filled_by(sound.size, at => sound[at] - offset - predicted[at])
}

// Returns the least distance between two of the levels that the samples take. A deep cut may have
// only large steps from one sample to the next, so those can't be relied on unless one of them
// is 1.
pub fn level_spacing(samples: [i32]) -> Int? {
  if smallest_step(samples) == 1 { 1 } else { smallest_step(samples.sorted()) }
}

// This is more than 1 if the samples were widened, as from 16 bits to 24.
pub fn smallest_step(samples: [i32]) -> Int? {
  claim if result is some(unit) {
    unit > 0 and any at in 1..samples.size { step(samples[at - 1], samples[at]) == unit }
  }

  claim every at in 1..samples.size {
    samples[at - 1] == samples[at]
      or (result is some(unit) and unit <= step(samples[at - 1], samples[at]))
  }

  var smallest: Int? = none
  for at in 1..samples.size {
    size = step(samples[at - 1], samples[at])
    if size > 0 { smallest = min(size, smallest else size) }
  }

  smallest
}

pub fn step(from: i32, to: i32) -> Int {
  claim result == max(from, to) - min(from, to)

  (Int(to) - Int(from)).abs()
}

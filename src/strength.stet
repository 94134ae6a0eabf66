// Measures how strong a pitch is in a short sound, with no fit to go wrong.
import math { tau }
import ./wave { Pole }

// A pitch is listened to for this many cycles at a time, so that a glide doesn't leave it.
const cycles_per_window = 12.0

// Returns the amplitude that the sound has near this frequency.
pub fn strength_at(frequency: F64, sound: [F64], cycles_at_a_time: F64 = cycles_per_window) -> F64 {
  cycles = frequency * F64(sound.size) / tau
  count = (cycles / cycles_at_a_time).to_int_clamped(1, sound.size)
  size = sound.size / count
  hann = List.filled_by(size, at => 1.0 - (tau * (F64(at) + 0.5) / F64(size)).cos())
  powers = List.filled_by(count, index => {
    windowed = List.filled_by(size, at => sound[index * size + at] * hann[at])
    Pole { frequency, decay: 0.0 }.moments(windowed)[0].power()
  })

  2.0 * (powers.sum() / F64(count)).sqrt() / F64(size)
}

// Does the same for as narrow a band as the whole sound can tell apart.
pub fn strength_just_at(frequency: F64, sound: [F64]) -> F64 {
  strength_at(frequency, sound, F64.infinity())
}

// Returns about the most that noise of this power makes `strength_just_at` err by.
pub fn strength_error(power: F64, length: Size) -> F64 { 3.0 * (6.0 * power / F64(length)).sqrt() }

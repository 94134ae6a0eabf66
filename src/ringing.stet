// What counts as a ringing tone: how clear it has to be, and how fast or slowly it may fade. The
// fit and the table both go by this.
import math { pi }
import ./survey { cell_width }
import ./wave { Pole, Wave }

// `snr_db` compares the energy that only this wave explains with what noise would give it.
// `predates_strike` is as in a Tone.
pub data Found { wave: Wave, snr_db: F64, predates_strike: Bool = false }

// Noise alone comes this high less than once in a thousand recordings.
pub const min_snr_db = 15.0

// Returns decibels as a ratio of energies.
pub fn snr_of(snr_db: F64) -> F64 { 10.0.pow(snr_db / 10.0) }

// Returns the standard error of a tone's angular frequency, and of its decay, if it was heard for
// this `time`. The answer is per sample or per second, as the time is in samples or seconds.
pub fn pole_error(snr_db: F64, time: F64) -> F64 { (6.0 / snr_of(snr_db)).sqrt() / time }

// Returns how far its decay may be from what was measured.
pub fn decay_doubt(snr_db: F64, time: F64) -> F64 { 3.0 * pole_error(snr_db, time) }

// Per second. Anything that dies faster is heard as part of the knock.
pub const max_decay = 100.0

// Per second. This is 60 dB in 30 s, which is far longer than any pan rings.
pub const max_hum_decay = 0.23

// A wave needs this many cells below it, to measure the noise in. That also rules out a thump,
// which dies within a few cycles.
const min_cells = 8.0

// The wave was heard for `length` samples, and may decay by `fastest` in each.
pub fn is_ringing(pole: Pole, length: Size, fastest: F64) -> Bool {
  cell = cell_width(pole.decay, length)
  pole.decay <= fastest and min_cells * cell <= pole.frequency <= pi - cell
}

// Returns those that ring, of the waves that were found in `length` samples.
pub fn only_ringing(found: [Found], length: Size, sample_rate: Int) -> List<Found> {
  claim every kept in result {
    any each in found { identical(kept, each) }
  }

  found.filter(each => is_ringing(each.wave.pole, length, max_decay / F64(sample_rate)))
}

// A thump dies within a few cycles.
pub fn has_cycles(pole: Pole) -> Bool { pole.frequency > 2.0 * min_cells * pole.decay }

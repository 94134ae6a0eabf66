// Times and stretches of a recording. A fixed time is written in seconds, and is turned into
// samples here. The two exceptions are the shortest strike and the shortest lead, whose claims need
// an exact fraction of the sample rate.

// The mallet is on the steel for this long, and the note isn't yet ringing freely.
pub const attack_time = 0.01

// Less than this tells nothing about a sound.
pub const glimpse = 0.02

// This is more samples than any recording has, and leaves room to add and multiply.
const max_length = 1 << 48

// Returns how many samples to listen to for this time. At a very low sample rate, it's stretched to
// hold enough of them to learn from.
pub fn samples_in(seconds: F64, sample_rate: Int) -> Size {
  claim result >= 1

  (seconds * F64(max(sample_rate, 4000))).to_int_clamped(1, max_length)
}

// Returns the most samples that take no longer than this, at any rate.
pub fn samples_within(seconds: F64, sample_rate: Int) -> Size {
  (seconds * F64(sample_rate)).to_int_clamped(0, max_length)
}

// Returns the fewest samples that take at least this long, at any rate.
pub fn samples_covering(seconds: F64, sample_rate: Int) -> Size {
  (seconds * F64(sample_rate)).ceil().to_int_clamped(0, max_length)
}

// The samples from `start` up to `end`.
pub data Run { start: Int, end: Int }

pub fn Run.length(self) -> Int { @end - @start }

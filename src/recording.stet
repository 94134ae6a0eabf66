// A recording as the caller gives it, and where its sound ends.
import ./measures { level_spacing, step }
import ./timing { samples_within }

// One channel of sound: a strike, or a take of them. Samples are signed and keep their own scale,
// so at 16 bits they run from -32,768 to 32,767.
pub data Recording {
  samples: [i32],
  // Samples per second.
  sample_rate: Int,
  // From 8 to 24.
  bits: Int,
}

pub type Bits = Int where 8 <= it <= 24

// Returns the recording without any zeros that cut its ringing short, as a noise gate's do.
pub fn Recording.before_cutoff(self) -> Recording {
  // Only zeros at the end are dropped, and then all of them.
  claim result.sample_rate == @sample_rate and result.bits == @bits
  claim result.samples.size <= @samples.size and result.samples == @samples[..result.samples.size]
  claim every at in result.samples.size..@samples.size { @samples[at] == 0 }
  claim result.samples.size == @samples.size or (result.samples.last() is some(last) and last != 0)

  last = @samples.find_last_where(sample => sample != 0) else return self
  sound = @samples[..last + 1]
  if sound.size == @samples.size or has_faded(sound, @sample_rate) { return self }
  Recording { ..self, samples: sound }
}

// A sound that fades to zeros by itself spends this many seconds within one step of them. One
// that's only crossing zero doesn't, even at 55 Hz, if its amplitude is 5 steps or more.
const fade_time = 0.002

fn has_faded(sound: [i32], sample_rate: Int) -> Bool {
  spacing = level_spacing(sound) else return false
  ending = sound.last_items(max(samples_within(fade_time, sample_rate), 1))
  ending.all(sample => step(sample, 0) <= spacing)
}

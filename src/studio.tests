// Makes recordings whose tones are known. It shares no code with the library.
import math { tau }
import random
import ./tone { Tone }

pub data Played { hz: F64, amplitude: F64, decay: F64, phase: F64 = 0.0 }

pub const rate = 8000

// Returns a strike that follows `lead` samples of silence, with white noise of the given RMS level.
pub fn sound(
  tones: [Played],
  seconds: F64 = 1.0,
  noise: F64 = 0.0,
  lead: Size = 0,
  seed: u64 = 1,
  sample_rate: Int = rate,
) -> List<F64> {
  var rng = random.new(seed), out = List<F64>()
  for at in -lead..(seconds * F64(sample_rate)).to_int_clamped() {
    time = F64(at) / F64(sample_rate)
    struck = if at < 0 {
      0.0
    } else {
      tones.sum(
        tone => tone.amplitude * (-tone.decay * time).exp()
          * (tau * tone.hz * time + tone.phase).cos()
      )
    }

    out.push(struck + noise * rng.normal())
  }

  out
}

pub fn rounded(values: [F64]) -> List<i32> {
  values.map(value => i32(value.round().to_int_clamped()))
}

// Returns what a perfect fit would, if the tones are listed strongest first.
pub fn tones_of(played: [Played]) -> List<Tone> {
  List.filled_by(played.size, rank => {
    Played { hz, amplitude, decay, phase } = played[rank]
    Tone { rank, frequency_hz: hz, amplitude, decay, phase, snr_db: 40.0 }
  })
}

// Makes recordings whose tones are known. It shares no code with the library.
import math { tau }
import random
import ./tone { Glide, Tone }

// It starts `glide_cents` sharp, and settles as its energy fades.
pub data Played { hz: F64, amplitude: F64, decay: F64, phase: F64 = 0.0, glide_cents: F64 = 0.0 }

fn Played.glide_hz(self) -> F64 { @hz * (2.0.pow(@glide_cents / 1200.0) - 1.0) }

fn Played.cycles(self, time: F64) -> F64 {
  if @glide_cents == 0.0 { return @hz * time }
  @hz * time + @glide_hz() * (1.0 - (-2.0 * @decay * time).exp()) / (2.0 * @decay)
}

pub const rate = 8000

// Returns a strike that follows `lead` samples of silence, with white noise of the given RMS level.
pub fn sound(
  tones: [Played],
  seconds: F64 = 1.0,
  noise: F64 = 0.0,
  lead: Size = 0,
  seed: u64 = 1,
  sample_rate: Int = rate,
) -> List<F64> {
  var rng = random.new(seed), out = List<F64>()
  for at in -lead..(seconds * F64(sample_rate)).to_int_clamped() {
    time = F64(at) / F64(sample_rate)
    struck = if at < 0 {
      0.0
    } else {
      tones.sum(
        tone => tone.amplitude * (-tone.decay * time).exp()
          * (tau * tone.cycles(time) + tone.phase).cos()
      )
    }

    out.push(struck + noise * rng.normal())
  }

  out
}

pub fn rounded(values: [F64]) -> List<i32> {
  values.map(value => i32(value.round().to_int_clamped()))
}

// Returns what a perfect fit would, if the tones are listed strongest first.
pub fn tones_of(played: [Played]) -> List<Tone> {
  List.filled_by(played.size, rank => {
    Played { hz, amplitude, decay, phase, glide_cents } = played[rank]
    glide = if glide_cents == 0.0 {
      none
    } else {
      some(Glide { hz: played[rank].glide_hz(), decay: 2.0 * decay })
    }

    Tone { rank, frequency_hz: hz, amplitude, decay, phase, snr_db: 40.0, glide }
  })
}

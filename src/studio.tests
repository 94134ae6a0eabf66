// Makes recordings whose tones are known. It shares no code with the library.
import math { tau }
import random
import ./tone { Glide, Tone }

// It starts `glide_cents` sharp, and settles as its energy fades.
pub data Played { hz: F64, amplitude: F64, decay: F64, phase: F64 = 0.0, glide_cents: F64 = 0.0 }

fn Played.glide_hz(self) -> F64 { @hz * (2.0.pow(@glide_cents / 1200.0) - 1.0) }

fn Played.cycles(self, time: F64) -> F64 {
  if @glide_cents == 0.0 { return @hz * time }
  @hz * time + @glide_hz() * (1.0 - (-2.0 * @decay * time).exp()) / (2.0 * @decay)
}

pub const rate = 8000

// Returns a strike that follows `lead` samples of silence, with white noise of the given RMS level.
pub fn sound(
  tones: [Played],
  seconds: F64 = 1.0,
  noise: F64 = 0.0,
  lead: Size = 0,
  seed: u64 = 1,
  sample_rate: Int = rate,
) -> List<F64> {
  var rng = random.new(seed), out = List<F64>()
  for at in -lead..(seconds * F64(sample_rate)).to_int_clamped() {
    time = F64(at) / F64(sample_rate)
    struck = if at < 0 {
      0.0
    } else {
      tones.sum(
        tone => tone.amplitude * (-tone.decay * time).exp()
          * (tau * tone.cycles(time) + tone.phase).cos()
      )
    }

    out.push(struck + noise * rng.normal())
  }

  out
}

pub fn rounded(values: [F64]) -> List<i32> {
  values.map(value => i32(value.round().to_int_clamped()))
}

// Returns what a perfect fit would, if the tones are listed strongest first.
pub fn tones_of(played: [Played]) -> List<Tone> {
  List.filled_by(played.size, rank => {
    Played { hz, amplitude, decay, phase, glide_cents } = played[rank]
    glide = if glide_cents == 0.0 {
      none
    } else {
      some(Glide { hz: played[rank].glide_hz(), decay: 2.0 * decay })
    }

    Tone { rank, frequency_hz: hz, amplitude, decay, phase, snr_db: 40.0, glide }
  })
}

// A take is built up from its hiss, one event at a time. Times are in seconds.
pub type Session { struck: List<F64>, other: List<F64> }

pub fn Session.new(seconds: F64, noise: F64 = 3.0) -> Session {
  Session { struck: sound([], seconds), other: sound([], seconds, noise) }
}

pub fn sample_at(time: F64) -> Size { (time * F64(rate)).round().to_int_clamped(0, 1 << 40) }

pub fn Session.strike(take self, time: F64, tones: [Played], force: F64 = 1.0) -> Session {
  for at, value in sound(tones, F64(@struck.size) / F64(rate) - time) {
    @struck[sample_at(time) + at] += force * value
  }

  self
}

// From then on, all that was struck so far fades faster by `decay`.
pub fn Session.damp(take self, time: F64, decay: F64 = 40.0) -> Session {
  for at in sample_at(time)..@struck.size {
    @struck[at] *= (-decay * (F64(at) / F64(rate) - time)).exp()
  }

  self
}

// Adds all that was struck once more, this much later and at this share of its level.
pub fn Session.echo(take self, delay: F64, share: F64) -> Session {
  for at in reverse sample_at(delay)..@struck.size {
    @struck[at] += share * @struck[at - sample_at(delay)]
  }

  self
}

pub fn Session.knock(take self, time: F64, level: F64 = 3000.0, decay: F64 = 150.0) -> Session {
  for at, value in sound([], F64(@other.size) / F64(rate) - time, level, seed: 2) {
    @other[sample_at(time) + at] += value * (-decay * F64(at) / F64(rate)).exp()
  }

  self
}

pub fn Session.hum(take self, hz: F64, amplitude: F64) -> Session {
  for at in 0..@other.size {
    @other[at] += amplitude * (tau * hz * F64(at) / F64(rate)).cos()
  }

  self
}

// A steady tone is switched on at `from`, and off at `to`.
pub fn Session.beep(take self, hz: F64, amplitude: F64, from: F64, to: F64) -> Session {
  for at in sample_at(from)..sample_at(to) {
    @other[at] += amplitude * (tau * hz * F64(at) / F64(rate)).cos()
  }

  self
}

pub fn Session.samples(self) -> List<i32> {
  rounded(List.filled_by(@struck.size, at => @struck[at] + @other[at]))
}

pub const the_d: List<Played> = [
  Played { hz: 293.7, amplitude: 9000.0, decay: 2.5 },
  Played { hz: 587.5, amplitude: 5000.0, decay: 3.5, phase: 1.0 },
  Played { hz: 881.0, amplitude: 1500.0, decay: 6.0, phase: 2.0 },
]

pub const the_slow_d: List<Played> = [
  Played { hz: 293.7, amplitude: 9000.0, decay: 1.0 },
  Played { hz: 587.5, amplitude: 5000.0, decay: 1.5, phase: 1.0 },
  Played { hz: 881.0, amplitude: 1500.0, decay: 2.5, phase: 2.0 },
]

// The D as it beats almost to silence, as its octave swells, and as it glides.
pub fn lively_ds() -> List<List<Played>> {
  [
    the_d + [Played { hz: 295.7, amplitude: 8500.0, decay: 2.5 }],
    the_d + [Played { hz: 587.5, amplitude: -5000.0, decay: 12.0, phase: 1.0 }],
    the_d.map(tone => Played { ..tone, glide_cents: 40.0 }),
  ]
}

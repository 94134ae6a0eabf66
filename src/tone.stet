// Tones in a tuner's units: fitting them to a strike, and playing them back as integers.
import math { tau }
import ./complex { Complex }
import ./echo { find_waves_after_echo }
import ./group { Group }
import ./past { Past }
import ./ringing { Found, min_snr_db }
import ./timing { attack_time, samples_within }
import ./wave { Bend, Pole, Wave, sum_at }

// At t seconds after the onset, a tone's value is
// `amplitude * exp(-decay * t) * cos(2 * pi * frequency_hz * t + phase)`. A glide adds
// `2 * pi * glide.hz * (1 - exp(-glide.decay * t)) / glide.decay` to that angle.
pub data Tone {
  // Its place among the strike's tones, where 0 has the most energy. No two tones share one.
  rank: Int,
  // If the tone glides, this is where it settles.
  frequency_hz: F64,
  // On the scale of the samples.
  amplitude: F64,
  // Per second. The tone takes `6.91 / decay` seconds to fade by 60 dB.
  decay: F64,
  // In radians.
  phase: F64,
  // How far it stands above the noise near it.
  snr_db: F64,
  // None if its pitch is steady.
  glide: Glide? = none,
  // Whether it was already sounding before the strike, which made it no louder. In a take, it's
  // whether no strike at all started it or made it louder.
  predates_strike: Bool = false,
}
  where frequency_hz > 0.0
    and amplitude > 0.0
    and decay >= 0.0
    and (frequency_hz + amplitude + decay + phase).is_finite()

// At t seconds after the onset, a gliding tone is `hz * exp(-decay * t)` above its frequency.
pub data Glide {
  // It's negative if the tone starts flat.
  hz: F64,
  // Per second.
  decay: F64,
} where decay > 0.0 and (hz + decay).is_finite()

// Returns the tones of a strike that begins with the first sample, in order of rank. `lead` is the
// sound before it.
pub fn fit_tones(strike: [i32], sample_rate: Int, lead: [i32] = []) -> List<Tone> {
  require sample_rate > 0, strike.size > samples_within(attack_time, sample_rate)
  claim every rank, tone in result { tone.rank == rank and tone.snr_db >= min_snr_db }
  claim every tone in result { not (12 * lead.size < sample_rate and tone.predates_strike) }

  fit_tones_after(Past.of(lead, sample_rate), strike, sample_rate)
}

// Does the same for a strike whose past is known. The fit may `skip` its first samples, but the
// tones are still described from the onset.
pub fn fit_tones_after(past: Past, strike: [i32], sample_rate: Int, skip: Size = 0) -> List<Tone> {
  require sample_rate > 0, strike.size - skip > samples_within(attack_time, sample_rate)
  claim every rank, tone in result { tone.rank == rank and tone.snr_db >= min_snr_db }
  claim every tone in result { not (past.is_blank() and tone.predates_strike) }

  (rate, attack) = (F64(sample_rate), samples_within(attack_time, sample_rate))
  ringing = strike[attack..]
  signal = ringing.map(sample => F64(sample))
  late = find_waves_after_echo(signal[skip..], sample_rate, past.from(skip))
  found = carried_back(late.found, skip + late.skip, signal)
  var tones = List<Tone>()
  for rank, each in found.sorted_by(each => -each.wave.energy(ringing.size)) {
    Wave { pole, amplitude, bend } = each.wave.from(-F64(attack))
    tones.push(Tone {
      rank,
      frequency_hz: pole.frequency * rate / tau,
      amplitude: amplitude.size(),
      decay: pole.decay * rate,
      phase: amplitude.angle(),
      snr_db: each.snr_db,
      glide: bend.map(glide => Glide {
        hz: glide.frequency * rate / tau,
        decay: glide.decay * rate,
      }),
      predates_strike: each.predates_strike,
    })
  }

  tones
}

// Returns the waves that were found after `skip` samples of the signal, as they were at its start.
// A brief one would grow too much by then to be trusted, so its amplitude is measured there.
fn carried_back(found: [Found], skip: Size, signal: [F64]) -> List<Found> {
  claim result.size == found.size and every index, each in result {
    identical(each.snr_db, found[index].snr_db)
      and each.predates_strike == found[index].predates_strike
  }

  var all = found.map(each => Found { ..each, wave: each.wave.from(-F64(skip)) })
  is_brief = all.map(each => is_too_brief(each.wave, F64(skip)))
  if not is_brief.has(true) { return all }

  var rest = copy signal, brief = List<Int>()
  for index, each in all {
    if is_brief[index] { brief.push(index) } else { each.wave.subtract_from(edit rest) }
  }

  group = Group.at(brief.map(index => all[index].wave.pole), rest) else return all
  for at, index in brief { all[index].wave = group.waves[at] }
  all
}

// A glide can only be measured as a steady wave, so it's trusted for many more nepers.
fn is_too_brief(wave: Wave, time: F64) -> Bool {
  bend = wave.bend else return wave.pole.decay * time > 1.0
  max(wave.pole.decay, bend.decay) * time > 10.0
}

// In seconds. A beat's silence doesn't last this long.
const max_beat_silence = 0.05

// Returns how many of the last samples of `lead` the tones were already ringing in. Their time
// starts where it ends. `offset` is the recorder's.
pub fn ringing_before(tones: [Tone], lead: [i32], offset: F64, sample_rate: Int) -> Size {
  claim result <= lead.size

  waves = tones.map(tone => tone.wave(F64(sample_rate)))
  silence = samples_within(max_beat_silence, sample_rate)
  var longest: Size = 0, explained = 0.0, most_explained = 0.0
  for back in 1..=lead.size {
    heard = F64(lead[lead.size - back]) - offset
    explained += heard.powi(2) - (heard - sum_at(waves, -F64(back)).re).powi(2)
    if explained > most_explained { (longest, most_explained) = (back, explained) }

    if back - longest > silence { break }
  }

  longest
}

// Playback stops at this level, which is 128 times that of the loudest recording. That leaves room
// in 32 bits for the difference between the two.
pub const max_level = 1 << 30

// Returns `length` samples: silence up to the onset, and then the sum of the tones, rounded once.
pub fn play(tones: [Tone], sample_rate: Int, onset: Size, length: Size) -> List<i32> {
  require sample_rate > 0
  claim result.size == length
  claim every sample in result { -max_level <= sample <= max_level }

  var sound = List.filled(length, 0.0)
  for tone in tones {
    tone.wave(F64(sample_rate)).add_to(edit sound[min(onset, length)..])
  }

  sound.map(value => i32(value.round().to_int_clamped(-max_level, max_level)))
}

pub fn Tone.wave(self, rate: F64) -> Wave {
  Wave {
    pole: Pole { frequency: tau * @frequency_hz / rate, decay: @decay / rate },
    amplitude: Complex { im: @phase }.exp().scaled(@amplitude),
    bend: @glide.map(glide => Bend { frequency: tau * glide.hz / rate, decay: glide.decay / rate }),
  }
}

// Returns how far `hz` is above `reference_hz`, in hundredths of a semitone.
pub fn cents_from(reference_hz: F64, hz: F64) -> F64 { 1200.0 * (hz / reference_hz).log2() }

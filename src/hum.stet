// Uses the sound before a strike to tell which of its waves were already sounding. Time is counted
// in samples, from the start of the signal that the strike's waves are fitted to.
import ./complex { Complex }
import ./group { Group }
import ./ringing { Found, decay_doubt, max_hum_decay, pole_error, snr_of }
import ./survey { cell_width }
import ./wave { Pole, Wave, gap_between, sum_at }

// A tone that was heard for `span` samples before the strike.
pub type Standing {
  // The waves that were heard within a cell of it. Hum that drifts takes several, and only their
  // sum means much.
  terms: List<Wave>,
  // The tone as one wave, with the slowest decay that it may have.
  wave: Wave,
  span: Size,
  // The energy that noise would give a wave near it.
  noise: F64,
  // The standard error of its frequency, and of its decay.
  pole_error: F64,
  sample_rate: F64,
  // Whether it's known that no strike of a take started it or made it louder.
  pub readonly is_foreign: Bool,
}

// `found` has the waves of `span` samples, which end `gap` samples before the strike's signal.
// Those that predate an earlier strike too are foreign.
pub fn standing_tones(found: [Found], span: Size, gap: Size, sample_rate: F64) -> List<Standing> {
  now = F64(span + gap)
  waves = found.map(each => each.wave)
  found.filter_map(each => {
    Found { wave, snr_db, .. } = each
    if found.any(other => other.snr_db > snr_db and is_one_tone(wave, other.wave, span)) {
      return none
    }

    own = waves.filter(other => is_one_tone(wave, other, span))
    terms =
      waves.filter(other => own.has(other) or gap_between(wave, other) < cell_width(0.0, span))
    some(Standing {
      terms: terms.map(term => term.from(now)),
      wave: Wave {
        ..wave.from(now),
        amplitude: sum_at(own, now),
        pole: Pole { ..wave.pole, decay: sure_decay(each, waves, span, sample_rate) },
      },
      span,
      noise: wave.energy(span) / snr_of(snr_db),
      pole_error: pole_error(snr_db, F64(span)),
      sample_rate,
      is_foreign: each.predates_strike,
    })
  })
}

// Returns the slowest decay that the tone of the found wave may have, or 0 if it may be steady.
// That tone is made of some of the `waves`.
pub fn sure_decay(found: Found, waves: [Wave], span: Size, sample_rate: F64) -> F64 {
  own = waves.filter(other => is_one_tone(found.wave, other, span))
  fade = (sum_at(own, 0.0).size() / sum_at(own, F64(span)).size()).ln()
  least_decay = fade / F64(span) - decay_doubt(found.snr_db, F64(span))
  if least_decay * sample_rate > max_hum_decay { least_decay } else { 0.0 }
}

pub fn Standing.frequency(self) -> F64 { @wave.pole.frequency }

// Returns the same tone, with its time counted from `time`.
pub fn Standing.from(self, time: F64) -> Standing {
  Standing { ..self, terms: @terms.map(term => term.from(time)), wave: @wave.from(time) }
}

// One of them dies, or the signal ends, before they've drifted a radian apart.
fn is_one_tone(a: Wave, b: Wave, length: Size) -> Bool {
  gap_between(a, b) < max(a.pole.decay, b.pole.decay) + 1.0 / F64(length)
}

// A wave has 98% of its energy in this time.
fn life_of(decay: F64, length: Size) -> F64 { min(2.0 / decay, F64(length)) }

// As a share of the frequency, in each second. For the mains, that's 0.12 Hz.
const max_drift = 0.002

// Whether the wave is at this tone's pitch, or where that may have drifted to in the wave's life.
pub fn Standing.is_near(self, wave: Wave, length: Size) -> Bool {
  time = F64(@span) / 2.0 + life_of(wave.pole.decay + @wave.pole.decay, length)
  drift = max_drift * @wave.pole.frequency * time / @sample_rate

  // The waves that imitate a drift lie up to two cells of the whole strike to either side of it.
  width = wave.pole.decay + 2.0 * cell_width(0.0, length)
  gap_between(wave, @wave) < width + 4.0 * @pole_error + drift
}

// Waves that are near each other add up to a smooth sound, so a few moments of it are enough.
const moments = 32

fn moments_in(time: F64) -> List<F64> {
  List.filled_by(moments, at => time * (F64(at) + 0.5) / F64(moments))
}

// The start of the strike is heard through a wave that decays by this much per second. That's too
// brief for the mains to drift in, and long enough to keep their harmonics apart.
const opening_decay = 12.0

fn Standing.opening(self) -> Pole {
  frequency = @wave.pole.frequency + (@wave.bend?.frequency else 0.0)
  Pole { frequency, decay: opening_decay / @sample_rate }
}

fn Standing.opening_time(self) -> F64 { 4.0 / @opening().decay }

// Returns the amplitude that the waves give that opening wave.
fn Standing.opening_of(self, waves: [Wave]) -> Complex {
  window = Wave { pole: @opening(), amplitude: Complex { re: 1.0 } }
  var shared = Complex {}, own = 0.0
  for time in moments_in(@opening_time()) {
    shared = shared.plus(sum_at(waves, time).times(window.at(time).conjugate()))
    own += window.at(time).power()
  }

  shared.scaled(1.0 / own)
}

// Returns how far the waves and the residual start from where this tone left off.
fn Standing.jump_to(self, waves: [Wave], residual: [F64]) -> F64 {
  rest = Group.at([@opening()], residual).map(group => group.waves[0].amplitude) else Complex {}
  @opening_of(waves).plus(rest).minus(@opening_of(@terms)).size()
}

// Noise makes a jump of about this size.
fn Standing.jump_error(self) -> F64 {
  (@noise * (4.0 * @opening().decay + 8.0 / F64(@span))).sqrt()
}

// A tone that fades is a pan's, and not that of the mains.
fn Standing.may_drift(self) -> Bool { @wave.pole.decay == 0.0 }

// Returns the share of the tone that a drift can make it jump by. A high one's phase slips furthest
// from where it was heard. The upper limit keeps this clear of what a second tone would do.
fn Standing.drift_jump(self) -> F64 {
  time = F64(@span) / 2.0 + 1.0 / @opening().decay
  slip = max_drift * @wave.pole.frequency / @sample_rate * time * time / 4.0
  (if @may_drift() { slip } else { 0.0 }).clamp(0.2, 0.6)
}

// Whether the waves and the residual carry on from this tone, with no break at the strike.
fn Standing.runs_into(self, waves: [Wave], residual: [F64]) -> Bool {
  @jump_to(waves, residual) < @drift_jump() * @opening_of(@terms).size() + 3.0 * @jump_error()
}

pub fn level_of(waves: [Wave], time: F64) -> F64 {
  (moments_in(time).sum(moment => sum_at(waves, moment).power()) / F64(moments)).sqrt()
}

// Returns how many times louder the waves surely are than this tone would have been, over the life
// of any one of them.
fn Standing.gain_of(self, waves: [Wave], length: Size) -> F64 {
  gains = waves.map(wave => {
    life = life_of(wave.pole.decay, length)
    doubt = 8.0 * (@noise / min(life, F64(@span))).sqrt()
    level_of(waves, life) / (level_of([@wave], life) + doubt)
  })

  gains.max() else 0.0
}

// This is 1 dB.
const max_gain = 1.12

// A tone that runs on unbroken gets 6 dB, since it may beat, or drift too far to be fitted well.
const max_unbroken_gain = 2.0

fn Standing.is_outdone_by(self, waves: [Wave], residual: [F64]) -> Bool {
  allowed = if @runs_into(waves, residual) { max_unbroken_gain } else { max_gain }
  @gain_of(waves, residual.size) > allowed
}

// A loud tone at this one's pitch takes up some of its drift, and leaves waves of up to this share
// of its own level.
const max_spill = 0.03

// Returns those of the waves that are this tone, if the strike made it no louder.
fn Standing.hum_among(self, waves: [Wave], residual: [F64]) -> List<Wave> {
  near = waves.filter(wave => @is_near(wave, residual.size))
  var hum = @without_new_tones(near, residual)
  while @is_outdone_by(hum, residual) {
    hum = all_but_one(hum).min_by(rest => @gain_of(rest, residual.size))
      else panic("silence isn't louder")
  }

  struck = near.filter(wave => not hum.has(wave))
  if struck.is_empty() { return hum }

  time = @opening_time()
  limit = if @may_drift() { max_spill * level_of(struck, time) } else { 0.0 }
  spill = near.filter(wave => level_of([wave], time) < limit)

  // If this tone was struck again, it has just been taken out, and the rest are other tones.
  is_still_there = @jump_to(hum, residual) <= @opening_of(@terms).size() / 2.0 + 3.0 * @jump_error()
  if is_still_there { hum + spill } else { spill }
}

// The strike may have started a tone right beside this one, or several. That makes a jump, which is
// mostly gone without them.
fn Standing.without_new_tones(self, waves: [Wave], residual: [F64]) -> List<Wave> {
  jump = @jump_to(waves, residual)
  if jump <= 2.0 * @jump_error() { return waves }

  // A small jump only counts if this tone has kept its pitch.
  is_small = @runs_into(waves, residual)
  (all_but_one(waves) + waves.map(wave => [wave].list()))
      .filter(
        rest => not is_small or rest.all(wave => gap_between(wave, @wave) < 4.0 * @pole_error)
      )
      .filter(rest => @jump_to(rest, residual) < jump / 3.0)
      .min_by(rest => @jump_to(rest, residual))
    else waves
}

fn all_but_one(waves: [Wave]) -> List<List<Wave>> {
  List.filled_by(waves.size, index => waves[..index] + waves[index + 1..])
}

// Returns the waves that were already sounding, and that the strike made no louder.
pub fn find_hum(waves: [Wave], standing: [Standing], residual: [F64]) -> List<Wave> {
  claim if standing.is_empty() { result.is_empty() }

  standing.flat_map(tone => tone.hum_among(waves, residual))
}

// Whether all of the waves are one standing tone, running on unbroken.
pub fn is_just_hum(waves: [Wave], standing: [Standing], residual: [F64]) -> Bool {
  standing.any(
    tone => waves.all(wave => tone.is_near(wave, residual.size))
      and tone.runs_into(waves, residual)
      and tone.gain_of(waves, residual.size) <= max_unbroken_gain
  )
}

// Tells when a break in a take is another tone starting or stopping, such as a tuner's reference.
// Time is counted in samples.
import math { tau }
import ./breaks { power, samples_in }
import ./glide { is_lone }
import ./group { Group }
import ./recording { find_cut }
import ./rows { max_hum_decay }
import ./search { find_main_waves }
import ./strength { strength_at, strength_just_at }
import ./tone { max_decay }
import ./wave { Pole, Wave }

// `added` is what it adds to the sound from then on. One that `is_new` has started a tone where
// nothing was sounding. One that `fades` has stopped another pan's.
pub data Switch { at: Size, added: Wave, is_new: Bool = false, fades: Bool = false }

// In Hz. A switch's frequency is known at least this well.
const width = 1.0

pub fn Switch.is_at(self, frequency: F64, sample_rate: Int) -> Bool {
  (frequency - @added.pole.frequency).abs() * F64(sample_rate) / tau < width
}

// How the sound changes `at` a break.
pub data Change {
  at: Size,
  // The sound before it, the waves that were fitted to that, and what they left of it. Their time
  // starts at the break.
  before: [F64],
  waves: List<Wave>,
  unexplained: [F64],
  // How the sound after it differs from those waves.
  after: [F64],
  sample_rate: Int,
}

// Before a new tone, the sound near its pitch had at most this share of its strength.
const max_old_share = 0.25

// In seconds. It takes this long to know a tone again.
const glimpse = 0.02

// Returns the switch that the change is, if any. The `samples` run from it to the next change
// that's about as large.
pub fn Change.as_switch(self, last: Switch?, samples: [i32]) -> Switch? {
  if steady_tone(@after[..samples.size], samples, @sample_rate) is some(added) {
    old_strength = strength_at(added.pole.frequency, @before)
    return Switch { at: @at, added, is_new: old_strength < max_old_share * added.amplitude.size() }
  }

  // A short beep beside a partial is predicted too poorly for that, but its start tells what it is.
  if last is some(earlier) {
    added = earlier.added.from(F64(@at - earlier.at)).negated()
    if is_all_of(added, @after.first_items(samples_in(glimpse, @sample_rate))) {
      return Switch { at: @at, added }
    }
  }

  wave = try (@lone_stop(samples.size) else @lone_stop(@after.size))
  Switch {
    at: @at,
    added: wave.negated(),
    fades: wave.pole.decay * F64(@sample_rate) >= max_hum_decay,
  }
}

// Returns the wave that has stopped, if that's the whole change in the second half of this time. So
// it may have faded out, or had an echo. It has no other close beside it, or it might only be
// beating.
fn Change.lone_stop(self, time: Size) -> Wave? {
  (late, noise) = (@after[time / 2..time], 2.0 * power(@unexplained))
  if power(late) < 2.0 * noise { return none }
  @waves.first_where(
    wave => is_lone(wave, @waves, @before.size)
      and is_all_of(wave.from(F64(time / 2)).negated(), late, noise)
  )
}

// A switch accounts for all but this share of how the sound changes.
const max_other_change = 0.03

fn is_all_of(wave: Wave, sound: [F64], noise: F64 = 0.0) -> Bool {
  var rest = copy sound
  wave.subtract_from(edit rest)
  power(rest) < max_other_change * power(sound) + noise
}

// The power of a steady tone varies by less than this share, even if it's low and brief.
const max_unsteady_share = 0.1

// Returns the one steady tone that the sound is, apart from its very start and end. It came from
// these `samples`. A tone that stops differs from what was predicted by just that too.
pub fn steady_tone(sound: [F64], samples: [i32], sample_rate: Int) -> Wave? {
  (rate, moment) = (F64(sample_rate), samples_in(glimpse, sample_rate))
  if sound.size < 2 * moment + moment / 4 { return none }

  start = moment / 2
  middle = sound[start..sound.size - moment / 4]
  (early, late) = (power(middle[..middle.size / 2]), power(middle[middle.size / 2..]))
  if not ((early - late).abs() < max_unsteady_share * early) { return none }

  loudest = try find_main_waves(middle, max_decay / rate).max_by(wave => wave.energy(middle.size))
  tone = (try Group.at([Pole { ..loudest.pole, decay: 0.0 }], middle)).waves[0]
  var rest = copy middle
  tone.subtract_from(edit rest)

  // It strays from one level by less than it would if it faded as slowly as a pan can.
  stray = tone.amplitude.size() * max_hum_decay * F64(middle.size) / rate / 2.0
  is_level = rest.chunks(middle.size.ceil_div(4))
    .all(piece => strength_just_at(tone.pole.frequency, piece) < stray)
  if not (is_level and is_all_of(tone, middle)) { return none }

  // A strike that's clipped can keep one level too.
  if find_cut(samples) is none { tone.from(-F64(start)) } else { none }
}

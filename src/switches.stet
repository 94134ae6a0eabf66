// Tells when a break in a take is another tone starting or stopping, such as a tuner's reference.
// Time is counted in samples.
import math { tau }
import ./clipping { find_cut }
import ./clusters { is_lone, overlap }
import ./group { Group }
import ./measures { power }
import ./ringing { max_hum_decay }
import ./search { outline_of }
import ./strength { strength_at, strength_error, strength_just_at }
import ./timing { glimpse, samples_in }
import ./wave { Pole, Wave, sum_of }

// `added` is what it adds to the sound, with its time counted from `at`. With an echo or a fade,
// that only holds from `end`. One that `is_new` has started a tone where nothing was sounding. One
// that `fades` has stopped another pan's.
pub data Switch { at: Size, end: Size, added: Wave, is_new: Bool = false, fades: Bool = false }

// In Hz. A switch's frequency is known at least this well.
const width = 1.0

pub fn Switch.is_at(self, frequency: F64, sample_rate: Int) -> Bool {
  (frequency - @added.pole.frequency).abs() * F64(sample_rate) / tau < width
}

// How the sound changes `at` a break.
pub data Change {
  at: Size,
  // The sound before it, the waves that were fitted to that, and what they left of it. The waves'
  // time starts at the break.
  before: [F64],
  waves: List<Wave>,
  unexplained: [F64],
  // How the sound after it differs from those waves.
  after: [F64],
  sample_rate: Int,
}

// Before a new tone, the sound near its pitch had at most this share of its strength.
const max_old_share = 0.25

// Returns the switch that the change is, if any. The `samples` are those that it's heard in. The
// next change that's about as large comes after `near` of them, and may be a beep's end.
pub fn Change.as_switch(self, last: Switch?, samples: [i32], near: Size) -> Switch? {
  // A beep beside a partial is predicted poorly, but its start tells what its end would do.
  if last is some(earlier) {
    added = earlier.added.from(F64(@at - earlier.at)).negated()
    if is_all_of(added, @opening()) { return Switch { at: @at, end: @at, added } }
  }

  if @within(samples) is some(switch) { return switch }
  if near < samples.size { @within(samples[..near]) } else { none }
}

fn Change.opening(self) -> [F64] { @after.first_items(samples_in(glimpse, @sample_rate)) }

fn Change.within(self, samples: [i32]) -> Switch? {
  switch = try @one_tone_in(samples)
  if @spares_others(switch.added, samples.size) { switch } else { none }
}

fn Change.one_tone_in(self, samples: [i32]) -> Switch? {
  if steady_tone(@after[..samples.size], samples, @sample_rate) is some(added) {
    return @steady_switch(added, 0)
  }

  // By the second half, any echo has come, and any fade is over.
  half = samples.size / 2
  late = @after[half..samples.size]
  if steady_tone(late, samples[half..], @sample_rate)?.from(-F64(half)) is some(added)
      and @opens_as(added) {
    return @steady_switch(added, half)
  }

  // A tone that has another close beside it may only be beating.
  if power(late) < 2.0 * @noise() { return none }
  stopped = try @waves.first_where(
    wave => is_lone(wave, @waves, @before.size)
      and is_all_of(wave.from(F64(half)).negated(), late, @noise())
  )
  fades = stopped.pole.decay * F64(@sample_rate) >= max_hum_decay
  Switch { at: @at, end: @at + half, added: stopped.negated(), fades }
}

// Returns about the most power that the change would have if nothing had happened.
fn Change.noise(self) -> F64 { 2.0 * power(@unexplained) }

// Before its echo has come, a tone differs by at most this share of its power.
const max_echo_change = 0.25

// A strike whose loudest partial beats slowly can be like that too. But its other partials have
// more than this share.
const max_impurity = 0.001

// Whether the change begins as this tone would without its echo.
fn Change.opens_as(self, tone: Wave) -> Bool {
  opening = @opening()
  settled = opening[opening.size / 4..]
  pure = Group.at([tone.pole], settled) else return false
  power_without(tone, opening) < max_echo_change * power(opening)
    and power_without(pure.waves[0], settled) < max_impurity * power(settled) + @noise()
}

// A hand changes little but the loudest tone, if that outweighs the rest. And it may have been
// steady for a while, as it swelled, beat or was clipped. But the next loudest stops too.
fn Change.spares_others(self, added: Wave, time: Size) -> Bool {
  half = time / 2
  other = @waves
      .filter(wave => not overlap(wave, added, half))
      .map(wave => wave.from(F64(half)))
      .max_by(wave => wave.energy(half))
    else return true
  var rest = copy @after[half..time]
  added.from(F64(half)).subtract_from(edit rest)
  alone = sum_of([other], rest.size)
  strength_just_at(other.pole.frequency, rest)
    < strength_just_at(other.pole.frequency, alone) / 2.0 + strength_error(@noise(), rest.size)
}

fn Change.steady_switch(self, added: Wave, time: Size) -> Switch {
  // A faint tone's start may be noticed late.
  earlier = @before[..@before.size.ceil_div(2)]
  is_new = strength_at(added.pole.frequency, earlier) < max_old_share * added.amplitude.size()
  Switch { at: @at, end: @at + time, added, is_new }
}

// A switch accounts for all but this share of how the sound changes.
const max_other_change = 0.03

fn is_all_of(wave: Wave, sound: [F64], noise: F64 = 0.0) -> Bool {
  power_without(wave, sound) < max_other_change * power(sound) + noise
}

fn power_without(wave: Wave, sound: [F64]) -> F64 {
  var rest = copy sound
  wave.subtract_from(edit rest)
  power(rest)
}

// The power of a steady tone varies by less than this share, even if it's low and brief.
const max_unsteady_share = 0.1

// Returns the one steady tone that the sound is, apart from its very start and end. It came from
// these `samples`. A tone that stops differs from what was predicted by just that too.
pub fn steady_tone(sound: [F64], samples: [i32], sample_rate: Int) -> Wave? {
  (rate, moment) = (F64(sample_rate), samples_in(glimpse, sample_rate))
  if sound.size < 2 * moment + moment / 4 { return none }

  start = moment / 2
  middle = sound[start..sound.size - moment / 4]
  (early, late) = (power(middle[..middle.size / 2]), power(middle[middle.size / 2..]))
  if not ((early - late).abs() < max_unsteady_share * early) { return none }

  loudest = try outline_of(middle, sample_rate).max_by(wave => wave.energy(middle.size))
  tone = (try Group.at([Pole { ..loudest.pole, decay: 0.0 }], middle)).waves[0]
  var rest = copy middle
  tone.subtract_from(edit rest)

  // It strays from one level by less than it would if it faded as slowly as a pan can.
  stray = tone.amplitude.size() * max_hum_decay * F64(middle.size) / rate / 2.0
  is_level = rest.chunks(middle.size.ceil_div(4))
    .all(piece => strength_just_at(tone.pole.frequency, piece) < stray)
  if not (is_level and is_all_of(tone, middle)) { return none }

  // A strike that's clipped can keep one level too.
  if find_cut(samples) is none { tone.from(-F64(start)) } else { none }
}

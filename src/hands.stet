// Tells when a break in a take is a hand stopping the note. Time is counted in samples.
import ./clusters { is_lone }
import ./forecast { Forecast }
import ./ringing { has_cycles, max_hum_decay }
import ./strength { strength_at }
import ./timing { samples_in }
import ./wave { Pole, Wave, sum_of }

// `is_targeted` tells which poles are at the pitch of one of the note's targets.
pub fn is_hand(forecast: Forecast, is_targeted: fn(Pole) -> Bool) -> Bool {
  rate = F64(forecast.sample_rate)
  fading = forecast.waves.filter(wave => wave.pole.decay * rate >= max_hum_decay)

  // A hand doesn't stop hum, which can hide what it does. But a swell's wave can look like hum. So
  // the sound is judged both with the steady waves and without them.
  stops_note(forecast, fading, forecast.predicted, is_targeted)
    or stops_note(forecast, fading, sum_of(fading, forecast.new.size), is_targeted)
}

// What became of a wave after the break. The strengths are those of the later half of the time that
// it's judged by.
type Fate { wave: Wave, expected: F64, heard: F64, is_stopped: Bool }

// A hand stops tones that have at least this share of the power of all that fade.
const min_stopped_share = 0.25

// A hand makes nothing louder. A strike that cancels one tone adds more than this to the others.
const max_gained_share = 0.02

// A tone that nothing has touched is within this share of its predicted strength.
const max_spared_change = 0.1

// With less of the power than this, it may only be the noise.
const min_spared_share = 0.002

// The sound is taken to be what was `predicted`, plus what's new in the forecast.
fn stops_note(
  forecast: Forecast,
  fading: [Wave],
  predicted: [F64],
  is_targeted: fn(Pole) -> Bool,
) -> Bool {
  fates = fates_of(fading, predicted, forecast)
  whole = expected_power(fates)
  stopped = fates.filter(fate => fate.is_stopped)
  spared = fates.filter(fate => is_targeted(fate.wave.pole) and fate.is_spared())
  gained = fates.sum(fate => max(fate.heard - fate.expected, 0.0).powi(2))

  // Close tones that glide can beat away sooner than was predicted, but the other partials ring on.
  may_be_beat = expected_power(spared) > min_spared_share * whole
    and not stopped.any(fate => is_lone(fate.wave, fading, forecast.at))
  expected_power(stopped) > min_stopped_share * whole
    and gained < max_gained_share * whole
    and not may_be_beat
}

fn expected_power(fates: [Fate]) -> F64 { fates.sum(fate => fate.expected.powi(2)) }

fn Fate.is_spared(self) -> Bool { (@heard - @expected).abs() < max_spared_change * @expected }

// Per second. A hand makes a tone fade at least this much faster than it was.
const min_damping = 5.0

// In seconds. A hand is judged by how much it has done within this time, in two halves.
const damping_time = 0.12

// The middle of the later half comes this many halves after the break.
const halves_to_later = 1.5

// By then, a stopped tone has under this share of its predicted strength, however short a half is.
const max_kept_share = 0.75

// A strike against the ringing can make a tone softer too, but then it falls no further. So the
// share that's left has to fall by this ratio from one half to the next, unless it's down to very
// little.
const max_later_ratio = 0.8
const very_little = 0.2

fn fates_of(waves: [Wave], predicted: [F64], forecast: Forecast) -> List<Fate> {
  Forecast { at, new, sample_rate, .. } = forecast
  sound = List.filled_by(new.size, index => predicted[index] + new[index])
  half = min(samples_in(damping_time, sample_rate), sound.size - at) / 2
  (middle, end) = (at + half, at + 2 * half)

  // These are the shares that the lightest hand would leave.
  damping = min_damping / F64(sample_rate)
  kept = min((-damping * halves_to_later * F64(half)).exp(), max_kept_share)
  kept_to_end = (-damping * F64(sound.size - at + half)).exp()

  waves.filter(wave => has_cycles(wave.pole)).map(wave => {
    frequency = wave.pole.frequency
    heard = strength_at(frequency, sound[middle..end])
    expected = strength_at(frequency, predicted[middle..end])
    early_share =
      strength_at(frequency, sound[at..middle]) / strength_at(frequency, predicted[at..middle])
    is_falling = heard < min(max(very_little, max_later_ratio * early_share), kept) * expected

    // A poor fit can expect too much, and a tone that beats comes back.
    before = strength_at(frequency, sound[..at].last_items(2 * half))
    is_gone = strength_at(frequency, sound.last_items(half)) < kept_to_end * before
    Fate { wave, expected, heard, is_stopped: is_falling and is_gone }
  })
}

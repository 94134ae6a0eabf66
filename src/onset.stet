// Finds where a sound begins, from how its power rises.
import ./measures { offset_of, rounding_power }
import ./timing { Run, samples_covering, samples_within }

// A strike has at least this many times the power of what came before it.
const onset_power_ratio = 2.0

// The loudest sample of steady noise can lower the cost of a split by about half of this.
const onset_evidence = 50.0

// In seconds. No more is looked at after the peak, or the fade would be the largest change.
const time_after_peak = 0.05

// Returns the sample at which the strike begins, or 0 if nothing quieter comes before it.
pub fn find_onset(samples: [i32], sample_rate: Int) -> Size {
  require sample_rate > 0

  offset = offset_of(samples)
  peak = samples.find_max_by(sample => (F64(sample) - offset).abs()) else return 0
  energies = Energies.of(samples.size, at => F64(samples[at]) - offset)

  opening = Run {
    start: 0,
    end: min(peak + samples_within(time_after_peak, sample_rate), samples.size),
  }

  var first = find_rise(energies, opening, latest: peak) else 0

  // That may be a tone that has since stopped, such as a tuner's reference.
  while find_rise_after_stop(energies, first, sample_rate) is some(later) { first = later }

  // Or it may only be a tick, or the start of the recorder's hiss.
  leap = find_last_leap(energies, first, sample_rate) else return first
  find_rise(energies, leap, latest: leap.end) else first
}

// Returns where a sound that has no offset gets louder, if it does.
pub fn find_onset_in(sound: [F64]) -> Size? {
  claim if result is some(at) { at < sound.size }

  energies = Energies.of(sound.size, at => sound[at])
  find_rise(energies, Run { start: 0, end: sound.size }, latest: sound.size)
}

// `sums[n]` is the energy of a sound's first n samples.
type Energies { sums: List<F64> }

fn Energies.of(length: Size, value_at: fn(Int) -> F64) -> Energies {
  var sums: List<F64> = [0.0]
  for at in 0..length { sums.push(sums[at] + value_at(at).powi(2)) }
  Energies { sums }
}

fn Energies.length(self) -> Int { @sums.size - 1 }

fn Energies.total(self, run: Run) -> F64 { @sums[run.end] - @sums[run.start] }

fn Energies.power(self, run: Run) -> F64 { @total(run) / F64(run.length()) + rounding_power }

// Returns the split that best explains the run as a stretch of steady power and a louder one.
fn find_rise(energies: Energies, run: Run, latest: Int) -> Size? {
  var rise: Size? = none, least_cost = F64(run.length()) * energies.power(run).ln() - onset_evidence
  for split in run.start + 1..min(latest + 1, run.end) {
    before = energies.power(Run { ..run, end: split })
    after = energies.power(Run { ..run, start: split })
    cost = F64(split - run.start) * before.ln() + F64(run.end - split) * after.ln()
    if cost < least_cost and after > onset_power_ratio * before {
      (rise, least_cost) = (split, cost)
    }
  }

  rise
}

// A leap is measured from one window to the next. Each has this many seconds, which is a cycle of
// the lowest note. The power of a tone that swells, or comes out of a beat's silence, grows by at
// most 14 times in that time.
const leap_window = 0.02
const leap_power_ratio = 30.0

// A sound that comes before the strike has at most this share of the strike's energy.
const max_prelude_share = 0.1

// Returns the two windows around the last leap in power that only a faint sound leads up to. That
// sound begins at `first`.
fn find_last_leap(energies: Energies, first: Size, sample_rate: Int) -> Run? {
  window = samples_covering(leap_window, sample_rate)
  sound = Run { start: first, end: energies.length() }
  var leap: Run? = none
  for at in first + 1..sound.end - window {
    prelude = energies.total(Run { ..sound, end: at })
    if prelude > max_prelude_share * energies.total(Run { ..sound, start: at }) { break }

    if leaps_at(energies, at, window) {
      leap = Run { start: max(at - window, 0), end: at + window }
    }
  }

  leap
}

fn leaps_at(energies: Energies, at: Int, window: Int) -> Bool {
  before = Run { start: max(at - window, 0), end: at }
  energies.power(Run { start: at, end: at + window }) > leap_power_ratio * energies.power(before)
}

// A tone lasts for this many windows or more, and a hand stops it within as many.
const tone_windows = 5

// Until it stops, it keeps this share of its greatest power.
const min_held_power = 0.125

// The two halves of a steady one differ in power by at most this share.
const max_steady_change = 0.1

// Returns where the next sound begins, if the one at `first` is a tone that stopped before then. It
// has to be steady, or have less energy than the next, or else it's a strike that a hand stopped.
fn find_rise_after_stop(energies: Energies, first: Size, sample_rate: Int) -> Size? {
  (window, length) = (samples_covering(leap_window, sample_rate), energies.length())
  var leap = first + tone_windows * window
  while leap + 2 * window <= length and not leaps_at(energies, leap, window) { leap += 1 }
  if leap + 2 * window > length { return none }

  powers = List.filled_by((leap - first) / window, index => {
    start = first + index * window
    energies.power(Run { start, end: start + window })
  })

  held = try powers.max()
  last = try powers.find_last_where(power => power >= min_held_power * held)
  quiet = min(first + (last + 1 + tone_windows) * window, leap)
  left = energies.power(Run { start: quiet - window, end: quiet })
  if last + 1 < tone_windows or leap_power_ratio * left > powers[last] { return none }

  (early, late) = (powers[..last / 2].sum(), powers[last / 2..last / 2 * 2].sum())
  is_fainter = energies.total(Run { start: first, end: leap })
    < energies.total(Run { start: leap, end: length })
  if not (is_fainter or (early - late).abs() < max_steady_change * early) { return none }
  find_rise(energies, Run { start: leap - window, end: leap + 2 * window }, latest: length)
}

// What can be told from a recording's samples alone: where its sound ends, whether it's clipped,
// and when it was struck.
import ./timing { Run, samples_covering, samples_within }

// One channel of sound: a strike, or a take of them. Samples are signed and keep their own scale,
// so at 16 bits they run from -32,768 to 32,767.
pub data Recording {
  samples: [i32],
  // Samples per second.
  sample_rate: Int,
  // From 8 to 24.
  bits: Int,
}

pub type Bits = Int where 8 <= it <= 24

// Returns the recording without any zeros that cut its ringing short, as a noise gate's do.
pub fn Recording.before_cutoff(self) -> Recording {
  // Only zeros at the end are dropped, and then all of them.
  claim result.sample_rate == @sample_rate and result.bits == @bits
  claim result.samples.size <= @samples.size and result.samples == @samples[..result.samples.size]
  claim every at in result.samples.size..@samples.size { @samples[at] == 0 }
  claim result.samples.size == @samples.size or (result.samples.last() is some(last) and last != 0)

  last = @samples.find_last_where(sample => sample != 0) else return self
  sound = @samples[..last + 1]
  if sound.size == @samples.size or has_faded(sound, @sample_rate) { return self }
  Recording { ..self, samples: sound }
}

// A sound that fades to zeros by itself spends this many seconds within one step of them. One
// that's only crossing zero doesn't, even at 55 Hz, if its amplitude is 5 steps or more.
const fade_time = 0.002

fn has_faded(sound: [i32], sample_rate: Int) -> Bool {
  spacing = level_spacing(sound) else return false
  ending = sound.last_items(max(samples_within(fade_time, sample_rate), 1))
  ending.all(sample => step(sample, 0) <= spacing)
}

pub spec fn is_full_scale(sample: i32, bits: Int) -> Bool {
  8 <= bits <= 24 and Int(sample).abs() + 1 >= 1 << (bits - 1)
}

pub spec fn reaches_full_scale(recording: Recording) -> Bool {
  any sample in recording.samples { is_full_scale(sample, recording.bits) }
}

// Whether the highest or lowest peak is exactly flat for 4 samples or more, has steep edges, and
// doesn't then stay within 8 steps of that level for half as long again.
pub spec fn has_flat_top(samples: [i32]) -> Bool {
  any end in 0..samples.size {
    any start in 0..end { is_flat_top(samples, start, end) }
  }
}

spec fn is_flat_top(samples: [i32], start: Int, end: Int) -> Bool {
  if not (0 < start and start + 4 <= end < samples.size) { return false }

  level = samples[start]
  after = end + (end - start) / 2
  (rise, fall) = (step(samples[start - 1], level), step(level, samples[end]))
  (every at in start..end { samples[at] == level })
    and (samples.max() == level or samples.min() == level)
    and rise > 0
    and fall > 0
    and smallest_step(samples) is some(unit)
    and rise + fall > 16 * unit
    and not (after <= samples.size
      and every at in end..after { step(samples[at], level) <= 8 * unit })
}

// Whether the sample is in the highest or the lowest twentieth of the recording's range.
pub spec fn is_near_extreme(samples: [i32], at: Int) -> Bool {
  0 <= at < samples.size
    and samples.max() is some(highest)
    and samples.min() is some(lowest)
    and 20 * min(step(samples[at], highest), step(samples[at], lowest)) <= highest - lowest
}

// Returns a sample at which the recording is clipped.
pub fn find_clipping(samples: [i32], bits: Bits) -> Int? {
  claim if has_flat_top(samples) { result is not none }
  claim if result is some(at) {
    0 <= at < samples.size and (is_full_scale(samples[at], bits) or is_near_extreme(samples, at))
  }

  highest = (1 << (bits - 1)) - 1

  // Some recorders stop at -highest, one step short of the lowest value.
  samples.find_where(sample => sample >= highest or sample <= -highest) else find_cut(samples)
}

// Finds clipping below full scale.
pub fn find_cut(samples: [i32]) -> Int? {
  claim if has_flat_top(samples) { result is not none }
  claim if result is some(at) { is_near_extreme(samples, at) }

  spacing = try level_spacing(samples)
  mean = samples.sum(sample => Int(sample)) / samples.size
  high = find_pile_up(try samples.max(), samples, mean, spacing)
  low = find_pile_up(try samples.min(), samples, mean, spacing)
  flat = find_flat_top(samples) else return high else low

  // A strike that starts on a peak can be exactly flat there, though only its other side was cut.
  (same_side, other_side) = if samples[flat] > mean { (high, low) } else { (low, high) }
  if same_side is none { other_side else flat } else { flat }
}

const flat_top_length = 4
const flat_top_edge_steps = 16

// Finds clipping that was turned down afterward, and so is no longer at full scale. A quiet, low
// note also rests on its peak for several samples. It may jump there from silence, but it leaves
// gently.
fn find_flat_top(samples: [i32]) -> Int? {
  claim if result is some(start) {
    any end in 0..samples.size { is_flat_top(samples, start, end) }
  } else {
    not has_flat_top(samples)
  }

  highest = try samples.max()
  lowest = try samples.min()
  unit = try smallest_step(samples)

  var start = 0
  for end in 1..samples.size {
    invariant 0 <= start < end and every at in start..end { samples[at] == samples[start] }
    invariant start == 0 or samples[start - 1] != samples[start]
    invariant every to in 0..end {
      every from in 0..to { not is_flat_top(samples, from, to) }
    }

    level = samples[start]
    if samples[end] == level { continue }

    // A run at the very start is silence before the strike.
    is_flat_peak =
      start > 0 and end - start >= flat_top_length and (level == highest or level == lowest)
    is_steep = is_flat_peak
      and step(samples[start - 1], level) + step(level, samples[end]) > flat_top_edge_steps * unit
    if is_steep and not lingers(samples, Run { start, end }, unit) { return start }
    start = end
  }

  none
}

// A top that only rounding has flattened falls by less than this in half its own length, even if an
// octave has made it broad.
const lingering_steps = 8

fn lingers(samples: [i32], top: Run, unit: Int) -> Bool {
  (level, end) = (samples[top.start], top.end + top.length() / 2)
  end <= samples.size
    and samples[top.end..end].all(sample => step(sample, level) <= lingering_steps * unit)
}

// A zone is the levels near an extreme, and its rim is the outermost fifth of them.
const rims_per_zone = 5

// Of a zone's samples, a sine's peak has 45% in the rim, and a peak with no curve at its tip 67%.
const piled_up_percent = 80

// The two samples on either side of a clean peak can be equal, so two don't show that it's flat.
const min_flat_length = 3

// Finds clipping that has hiss on it, by the samples that a cut piles up in the rim of some zone.
// Zones of all heights are tried, so the hiss needn't be measured.
fn find_pile_up(extreme: i32, samples: [i32], mean: Int, spacing: Int) -> Int? {
  require spacing > 0
  claim if result is some(at) {
    0 <= at < samples.size and 20 * step(samples[at], extreme) <= (extreme - mean).abs()
  }

  // A zone stays well away from the mean, where any silence piles up.
  tallest_zone = (extreme - mean).abs() / 4
  var rim_levels = tallest_zone / rims_per_zone / spacing
  var peaks: List<Run> = [Run { start: 0, end: samples.size }]
  while rim_levels > 0 {
    invariant rims_per_zone * rim_levels * spacing <= tallest_zone

    rim = rim_levels * spacing
    peaks = runs_near(samples, peaks, extreme, rims_per_zone * rim)

    // The silence before and after a thump that only goes one way isn't a peak.
    peaks.retain(peak => peak.start > 0 and peak.end < samples.size)
    tops = runs_near(samples, peaks, extreme, rim)
    flats = tops.filter(top => top.length() >= min_flat_length)

    // A clean strike's partials can add up to a flat peak, but it fades before the next one.
    first = try flats.first()
    last = try flats.last()
    has_two_flat_peaks = peaks.any(peak => first.start < peak.start <= last.start)
    if has_two_flat_peaks and 100 * total_length(tops) >= piled_up_percent * total_length(peaks) {
      // A shorter one may be a peak that only came close to the cut.
      Run { start, end } = try flats.max_by(flat => flat.length())
      return start + try samples[start..end].find_min_by(sample => step(sample, extreme))
    }

    rim_levels = rim_levels * 4 / 5
  }

  none
}

fn total_length(runs: [Run]) -> Int { runs.sum(run => run.length()) }

spec fn is_near(samples: [i32], run: Run, level: i32, distance: Int) -> Bool {
  every at in run.start..run.end {
    0 <= at < samples.size and step(samples[at], level) < distance
  }
}

// Returns the parts of `runs` whose samples are less than `distance` from `level`.
fn runs_near(samples: [i32], runs: [Run], level: i32, distance: Int) -> List<Run> {
  claim every run in result { is_near(samples, run, level, distance) }

  var near = List<Run>()
  for run in runs {
    var start = run.start
    for end in run.start..=run.end {
      if end < run.end and step(samples[end], level) < distance { continue }
      if end > start { near.push(Run { start, end }) }
      start = end + 1
    }
  }

  near
}

// Returns the least distance between two of the levels that the samples take. A deep cut may have
// only large steps from one sample to the next, so those can't be relied on unless one of them
// is 1.
pub fn level_spacing(samples: [i32]) -> Int? {
  if smallest_step(samples) == 1 { 1 } else { smallest_step(samples.sorted()) }
}

// This is more than 1 if the samples were widened, as from 16 bits to 24.
fn smallest_step(samples: [i32]) -> Int? {
  claim if result is some(unit) {
    unit > 0 and any at in 1..samples.size { step(samples[at - 1], samples[at]) == unit }
  }

  claim every at in 1..samples.size {
    samples[at - 1] == samples[at]
      or (result is some(unit) and unit <= step(samples[at - 1], samples[at]))
  }

  var smallest: Int? = none
  for at in 1..samples.size {
    size = step(samples[at - 1], samples[at])
    if size > 0 { smallest = min(size, smallest else size) }
  }

  smallest
}

fn step(from: i32, to: i32) -> Int {
  claim result == max(from, to) - min(from, to)

  (Int(to) - Int(from)).abs()
}

// A strike has at least this many times the power of what came before it.
const onset_power_ratio = 2.0

// The loudest sample of steady noise can lower the cost of a split by about half of this.
const onset_evidence = 50.0

// In seconds. No more is looked at after the peak, or the fade would be the largest change.
const time_after_peak = 0.05

// Returns the sample at which the strike begins, or 0 if nothing quieter comes before it.
pub fn find_onset(samples: [i32], sample_rate: Int) -> Size {
  require sample_rate > 0

  mean = F64(samples.sum(sample => Int(sample))) / F64(samples.size)
  peak = samples.find_max_by(sample => (F64(sample) - mean).abs()) else return 0
  energies = Energies.of(samples.size, at => F64(samples[at]) - mean)

  opening = Run {
    start: 0,
    end: min(peak + samples_within(time_after_peak, sample_rate), samples.size),
  }

  var first = find_rise(energies, opening, latest: peak) else 0

  // That may be a tone that has since stopped, such as a tuner's reference.
  while find_rise_after_stop(energies, first, sample_rate) is some(later) { first = later }

  // Or it may only be a tick, or the start of the recorder's hiss.
  leap = find_last_leap(energies, first, sample_rate) else return first
  find_rise(energies, leap, latest: leap.end) else first
}

// Returns where a sound that has no offset gets louder, if it does.
pub fn find_onset_in(sound: [F64]) -> Size? {
  claim if result is some(at) { at < sound.size }

  energies = Energies.of(sound.size, at => sound[at])
  find_rise(energies, Run { start: 0, end: sound.size }, latest: sound.size)
}

// `sums[n]` is the energy of a sound's first n samples.
type Energies { sums: List<F64> }

fn Energies.of(length: Size, value_at: fn(Int) -> F64) -> Energies {
  var sums: List<F64> = [0.0]
  for at in 0..length { sums.push(sums[at] + value_at(at).powi(2)) }
  Energies { sums }
}

fn Energies.length(self) -> Int { @sums.size - 1 }

fn Energies.total(self, run: Run) -> F64 { @sums[run.end] - @sums[run.start] }

fn Energies.power(self, run: Run) -> F64 { @total(run) / F64(run.length()) + rounding_power }

// Returns the split that best explains the run as a stretch of steady power and a louder one.
fn find_rise(energies: Energies, run: Run, latest: Int) -> Size? {
  var rise: Size? = none, least_cost = F64(run.length()) * energies.power(run).ln() - onset_evidence
  for split in run.start + 1..min(latest + 1, run.end) {
    before = energies.power(Run { ..run, end: split })
    after = energies.power(Run { ..run, start: split })
    cost = F64(split - run.start) * before.ln() + F64(run.end - split) * after.ln()
    if cost < least_cost and after > onset_power_ratio * before {
      (rise, least_cost) = (split, cost)
    }
  }

  rise
}

// A leap is measured from one window to the next. Each has this many seconds, which is a cycle of
// the lowest note. The power of a tone that swells, or comes out of a beat's silence, grows by at
// most 14 times in that time.
const leap_window = 0.02
const leap_power_ratio = 30.0

// A sound that comes before the strike has at most this share of the strike's energy.
const max_prelude_share = 0.1

// Returns the two windows around the last leap in power that only a faint sound leads up to. That
// sound begins at `first`.
fn find_last_leap(energies: Energies, first: Size, sample_rate: Int) -> Run? {
  window = samples_covering(leap_window, sample_rate)
  sound = Run { start: first, end: energies.length() }
  var leap: Run? = none
  for at in first + 1..sound.end - window {
    prelude = energies.total(Run { ..sound, end: at })
    if prelude > max_prelude_share * energies.total(Run { ..sound, start: at }) { break }

    if leaps_at(energies, at, window) {
      leap = Run { start: max(at - window, 0), end: at + window }
    }
  }

  leap
}

fn leaps_at(energies: Energies, at: Int, window: Int) -> Bool {
  before = Run { start: max(at - window, 0), end: at }
  energies.power(Run { start: at, end: at + window }) > leap_power_ratio * energies.power(before)
}

// A tone lasts for this many windows or more, and a hand stops it within as many.
const tone_windows = 5

// Until it stops, it keeps this share of its greatest power.
const min_held_power = 0.125

// The two halves of a steady one differ in power by at most this share.
const max_steady_change = 0.1

// Returns where the next sound begins, if the one at `first` is a tone that stopped before then. It
// has to be steady, or have less energy than the next, or else it's a strike that a hand stopped.
fn find_rise_after_stop(energies: Energies, first: Size, sample_rate: Int) -> Size? {
  (window, length) = (samples_covering(leap_window, sample_rate), energies.length())
  var leap = first + tone_windows * window
  while leap + 2 * window <= length and not leaps_at(energies, leap, window) { leap += 1 }
  if leap + 2 * window > length { return none }

  powers = List.filled_by((leap - first) / window, index => {
    start = first + index * window
    energies.power(Run { start, end: start + window })
  })

  held = try powers.max()
  last = try powers.find_last_where(power => power >= min_held_power * held)
  quiet = min(first + (last + 1 + tone_windows) * window, leap)
  left = energies.power(Run { start: quiet - window, end: quiet })
  if last + 1 < tone_windows or leap_power_ratio * left > powers[last] { return none }

  (early, late) = (powers[..last / 2].sum(), powers[last / 2..last / 2 * 2].sum())
  is_fainter = energies.total(Run { start: first, end: leap })
    < energies.total(Run { start: leap, end: length })
  if not (is_fainter or (early - late).abs() < max_steady_change * early) { return none }
  find_rise(energies, Run { start: leap - window, end: leap + 2 * window }, latest: length)
}

// The power of the noise that rounding to integers adds.
pub const rounding_power = 1.0 / 12.0

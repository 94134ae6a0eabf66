// Tells from a recording's samples whether it's clipped, at full scale or below it.
import ./measures { level_spacing, smallest_step, step }
import ./recording { Bits, Recording }
import ./timing { Run }

pub spec fn is_full_scale(sample: i32, bits: Int) -> Bool {
  8 <= bits <= 24 and Int(sample).abs() + 1 >= 1 << (bits - 1)
}

pub spec fn reaches_full_scale(recording: Recording) -> Bool {
  any sample in recording.samples { is_full_scale(sample, recording.bits) }
}

// Whether the highest or lowest peak is exactly flat for 4 samples or more, has steep edges, and
// doesn't then stay within 8 steps of that level for half as long again.
pub spec fn has_flat_top(samples: [i32]) -> Bool {
  any end in 0..samples.size {
    any start in 0..end { is_flat_top(samples, start, end) }
  }
}

spec fn is_flat_top(samples: [i32], start: Int, end: Int) -> Bool {
  if not (0 < start and start + 4 <= end < samples.size) { return false }

  level = samples[start]
  after = end + (end - start) / 2
  (rise, fall) = (step(samples[start - 1], level), step(level, samples[end]))
  (every at in start..end { samples[at] == level })
    and (samples.max() == level or samples.min() == level)
    and rise > 0
    and fall > 0
    and smallest_step(samples) is some(unit)
    and rise + fall > 16 * unit
    and not (after <= samples.size
      and every at in end..after { step(samples[at], level) <= 8 * unit })
}

// Whether the sample is in the highest or the lowest twentieth of the recording's range.
pub spec fn is_near_extreme(samples: [i32], at: Int) -> Bool {
  0 <= at < samples.size
    and samples.max() is some(highest)
    and samples.min() is some(lowest)
    and 20 * min(step(samples[at], highest), step(samples[at], lowest)) <= highest - lowest
}

// Returns a sample at which the recording is clipped.
pub fn find_clipping(samples: [i32], bits: Bits) -> Int? {
  claim if has_flat_top(samples) { result is not none }
  claim if result is some(at) {
    0 <= at < samples.size and (is_full_scale(samples[at], bits) or is_near_extreme(samples, at))
  }

  highest = (1 << (bits - 1)) - 1

  // Some recorders stop at -highest, one step short of the lowest value.
  samples.find_where(sample => sample >= highest or sample <= -highest) else find_cut(samples)
}

// Finds clipping below full scale.
pub fn find_cut(samples: [i32]) -> Int? {
  claim if has_flat_top(samples) { result is not none }
  claim if result is some(at) { is_near_extreme(samples, at) }

  spacing = try level_spacing(samples)
  mean = samples.sum(sample => Int(sample)) / samples.size
  high = find_pile_up(try samples.max(), samples, mean, spacing)
  low = find_pile_up(try samples.min(), samples, mean, spacing)
  flat = find_flat_top(samples) else return high else low

  // A strike that starts on a peak can be exactly flat there, though only its other side was cut.
  (same_side, other_side) = if samples[flat] > mean { (high, low) } else { (low, high) }
  if same_side is none { other_side else flat } else { flat }
}

const flat_top_length = 4
const flat_top_edge_steps = 16

// Finds clipping that was turned down afterward, and so is no longer at full scale. A quiet, low
// note also rests on its peak for several samples. It may jump there from silence, but it leaves
// gently.
fn find_flat_top(samples: [i32]) -> Int? {
  claim if result is some(start) {
    any end in 0..samples.size { is_flat_top(samples, start, end) }
  } else {
    not has_flat_top(samples)
  }

  highest = try samples.max()
  lowest = try samples.min()
  unit = try smallest_step(samples)

  var start = 0
  for end in 1..samples.size {
    invariant 0 <= start < end and every at in start..end { samples[at] == samples[start] }
    invariant start == 0 or samples[start - 1] != samples[start]
    invariant every to in 0..end {
      every from in 0..to { not is_flat_top(samples, from, to) }
    }

    level = samples[start]
    if samples[end] == level { continue }

    // A run at the very start is silence before the strike.
    is_flat_peak =
      start > 0 and end - start >= flat_top_length and (level == highest or level == lowest)
    is_steep = is_flat_peak
      and step(samples[start - 1], level) + step(level, samples[end]) > flat_top_edge_steps * unit
    if is_steep and not lingers(samples, Run { start, end }, unit) { return start }
    start = end
  }

  none
}

// A top that only rounding has flattened falls by less than this in half its own length, even if an
// octave has made it broad.
const lingering_steps = 8

fn lingers(samples: [i32], top: Run, unit: Int) -> Bool {
  (level, end) = (samples[top.start], top.end + top.length() / 2)
  end <= samples.size
    and samples[top.end..end].all(sample => step(sample, level) <= lingering_steps * unit)
}

// A zone is the levels near an extreme, and its rim is the outermost fifth of them.
const rims_per_zone = 5

// Of a zone's samples, a sine's peak has 45% in the rim, and a peak with no curve at its tip 67%.
const piled_up_percent = 80

// The two samples on either side of a clean peak can be equal, so two don't show that it's flat.
const min_flat_length = 3

// Finds clipping that has hiss on it, by the samples that a cut piles up in the rim of some zone.
// Zones of all heights are tried, so the hiss needn't be measured.
fn find_pile_up(extreme: i32, samples: [i32], mean: Int, spacing: Int) -> Int? {
  require spacing > 0
  claim if result is some(at) {
    0 <= at < samples.size and 20 * step(samples[at], extreme) <= (extreme - mean).abs()
  }

  // A zone stays well away from the mean, where any silence piles up.
  tallest_zone = (extreme - mean).abs() / 4
  var rim_levels = tallest_zone / rims_per_zone / spacing
  var peaks: List<Run> = [Run { start: 0, end: samples.size }]
  while rim_levels > 0 {
    invariant rims_per_zone * rim_levels * spacing <= tallest_zone

    rim = rim_levels * spacing
    peaks = runs_near(samples, peaks, extreme, rims_per_zone * rim)

    // The silence before and after a thump that only goes one way isn't a peak.
    peaks.retain(peak => peak.start > 0 and peak.end < samples.size)
    tops = runs_near(samples, peaks, extreme, rim)
    flats = tops.filter(top => top.length() >= min_flat_length)

    // A clean strike's partials can add up to a flat peak, but it fades before the next one.
    first = try flats.first()
    last = try flats.last()
    has_two_flat_peaks = peaks.any(peak => first.start < peak.start <= last.start)
    if has_two_flat_peaks and 100 * total_length(tops) >= piled_up_percent * total_length(peaks) {
      // A shorter one may be a peak that only came close to the cut.
      Run { start, end } = try flats.max_by(flat => flat.length())
      return start + try samples[start..end].find_min_by(sample => step(sample, extreme))
    }

    rim_levels = rim_levels * 4 / 5
  }

  none
}

fn total_length(runs: [Run]) -> Int { runs.sum(run => run.length()) }

spec fn is_near(samples: [i32], run: Run, level: i32, distance: Int) -> Bool {
  every at in run.start..run.end {
    0 <= at < samples.size and step(samples[at], level) < distance
  }
}

// Returns the parts of `runs` whose samples are less than `distance` from `level`.
fn runs_near(samples: [i32], runs: [Run], level: i32, distance: Int) -> List<Run> {
  claim every run in result { is_near(samples, run, level, distance) }

  var near = List<Run>()
  for run in runs {
    var start = run.start
    for end in run.start..=run.end {
      if end < run.end and step(samples[end], level) < distance { continue }
      if end > start { near.push(Run { start, end }) }
      start = end + 1
    }
  }

  near
}

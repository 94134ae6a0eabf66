// Tells tones that aren't a strike's by how their level changes. Unlike the waves that are fitted
// to them, that isn't thrown by a drift in pitch.
import math
import ./band { Band, chance }
import ./measures { power }
import ./ringing { max_hum_decay }
import ./wave { Wave }

// The level of the mains may vary by this share of itself.
const max_flutter = 0.005

// Whether one level fits the band about as well as its waves do.
pub fn is_steady(waves: [Wave], band: Band) -> Bool {
  allowed = chance * band.noise + max_flutter.powi(2) * band.left_by([])
  levels = band.levels()
  band.left_by([]) - explained_by(1.0, levels) <= band.loudness_error(waves) + allowed
}

// Whether the band is so clear that any fade but hum's would stand above its noise.
pub fn would_show_fade(band: Band, sample_rate: F64) -> Bool {
  fade = max_hum_decay * F64(band.span()) / sample_rate
  band.left_by([]) * fade * fade / 12.0 > 3.0 * chance * band.noise
}

// In seconds. A fading tone that starts any sooner after the attack is the strike's.
const min_delay = 0.05

// Before a late tone, there's at most this share of its power. A swell has more.
const max_early_power = 0.02

// A late tone leaves at most this share of what the waves explain. A knock on top of them leaves
// more.
const max_unexplained = 0.25

// Whether silence, and then a tone that starts all at once, fit the band as well as its waves do.
// They can fit a tone that swells from the strike, but can only imitate such a one.
pub fn starts_late(waves: [Wave], band: Band, sample_rate: F64) -> Bool {
  levels = band.levels()
  start = find_step(levels)
  if not (0 < start < levels.size - 2) { return false }

  // The tone may have started partway through either of the values at the step.
  (before, step, after) = (levels[..start - 1], levels[start - 1..=start], levels[start + 1..])
  kept = fade_in(after)
  decay = -kept.ln() * sample_rate * F64(levels.size) / F64(band.span())
  is_mains = decay < max_hum_decay and would_show_fade(band, sample_rate)
  if band.time(start) < min_delay * sample_rate and not is_mains { return false }

  (whole, rival) = (band.left_by([]), band.loudness_error(waves))
  error = whole - math.dot(step, step) - explained_by(kept, after)
  math.dot(before, before) <= max_early_power * power(after) * F64(before.size)
    and error < rival + chance * band.noise
    and error < max_unexplained * (whole - rival)
}

// Returns where one level should start, to explain the most.
fn find_step(levels: [F64]) -> Size {
  var sum = 0.0, most = 0.0, best: Size = 0
  for start, level in reverse levels {
    sum += level
    explained = sum * sum / F64(levels.size - start)
    if explained >= most { (most, best) = (explained, start) }
  }

  best
}

// Returns the share that each level keeps of the one before it.
fn fade_in(levels: [F64]) -> F64 {
  half = levels.size / 2
  (early, late) = (levels[..half].sum(), levels[half..2 * half].sum())
  if late < early { (late / early).pow(1.0 / F64(half)) } else { 1.0 }
}

// Returns the energy that's explained by the best levels that each keep this share of the last.
fn explained_by(share: F64, levels: [F64]) -> F64 {
  shape = List.filled_by(levels.size, at => share.pow(F64(at)))
  math.dot(shape, levels).powi(2) / math.dot(shape, shape)
}

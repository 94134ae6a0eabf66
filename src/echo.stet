// Fits a strike after its echo has arrived. An echo makes each tone jump to another strength, which
// decaying waves can only imitate, as false tones. From then on, the same tones ring freely again.
import math { tau }
import ./measures { difference, power }
import ./past { Past }
import ./ringing { Found, min_snr_db, only_ringing }
import ./search { find_waves }
import ./strength { strength_error, strength_just_at }
import ./timing { Run, samples_in }
import ./wave { sum_of }

// The waves that were found after `skip` samples of a signal. Their time starts there.
pub data Late { skip: Size, found: List<Found> }

// Returns the waves that ring, after the last echo if there's any.
pub fn find_waves_after_echo(signal: [F64], sample_rate: Int, past: Past) -> Late {
  require signal.size > 0
  claim every found in result.found { found.snr_db >= min_snr_db }
  claim every found in result.found { not (past.is_blank() and found.predates_strike) }

  var found = find_waves(signal, sample_rate, :strike, past)
  sound = signal.first_items(samples_in(excerpt, sample_rate))
  skip = find_echo(found, sound, sample_rate, past) else 0
  if skip > 0 {
    found = find_waves(signal[skip..], sample_rate, :strike_after_echo, past.from(skip))
  }

  Late { skip, found: only_ringing(found, signal.size - skip, sample_rate) }
}

// These are in seconds. An echo is looked for this far into the signal, a moment at a time.
const latest_echo = 0.11
const moment = 0.02

// It's judged by this much of the signal, of which this much has to come after it.
const excerpt = 0.4
const min_rest = 0.1

// The tones that are listened to have this share of the loudest one's strength in the first two
// moments. One that starts any later isn't an echo.
const min_opening_share = 0.3

// An echo makes one of them jump by this share of the loudest. A fit across that misses it by at
// least a fifth as much.
const min_jump = 0.02
const min_miss = min_jump / 5.0

// Rounding to integers can't make it miss by this much, on the scale of the samples.
const max_rounding_miss = 1.0

// A fit from after the last jump misses it by at most this share of that.
const max_late_miss = 0.25

// Each takes another fit to find.
const max_echoes = 3

// Returns how much of the sound to skip, if it has an echo. The waves were `found` in all of it.
fn find_echo(found: [Found], sound: [F64], sample_rate: Int, past: Past) -> Size? {
  step = samples_in(moment, sample_rate)
  opening = sound.first_items(2 * step)
  own = found.filter(each => not each.predates_strike).map(each => each.wave.pole.frequency)
  loudest = try own.map(pitch => strength_just_at(pitch, opening)).max()
  pitches = own.filter(pitch => strength_just_at(pitch, opening) >= min_opening_share * loudest)

  whole = left_by(found, sound, 0)
  first = try pitches
    .filter_map(pitch => find_miss(whole, pitch, 0, sample_rate))
    .max_by(miss => miss.strength)
  if first.strength < max(min_miss * loudest, max_rounding_miss) { return none }

  // A sound that's fitted poorly throughout is missed about as much long afterward.
  afterward = whole[min(2 * samples_in(latest_echo, sample_rate), whole.size)..].chunks(step)
  if afterward.any(
    piece => piece.size == step and 2.0 * strength_just_at(first.pitch, piece) > first.strength
  ) {
    return none
  }

  // The worst miss may be at a false tone's pitch, beside the real one.
  tone = try pitches
    .filter(pitch => (pitch - first.pitch).abs() * F64(step) < tau)
    .max_by(pitch => strength_just_at(pitch, opening))

  var skip = first.end
  for _ in 0..max_echoes {
    if sound.size - skip < samples_in(min_rest, sample_rate) { return none }

    later = find_waves(copy sound[skip..], sample_rate, :strike_after_echo, past.from(skip))

    // An echo leaves something ringing.
    if later.is_empty() { return none }

    left = left_by(later, sound, skip)
    if find_miss(left, first.pitch, skip, sample_rate) is some(next)
        and next.strength > max_late_miss * first.strength {
      // Either another echo has come, or the sound is just fitted poorly.
      if skip >= samples_in(latest_echo, sample_rate) { return none }
      skip = next.end
      continue
    }

    // Carried back, those waves are too strong or too weak until the jump.
    powers = left[..skip].chunks(step / 2).map(piece => power(piece))
    most = try powers.max()
    last = try powers.find_last_where(each => each >= most / 4.0)
    jump = strength_just_at(tone, left[..(last + 1) * (step / 2)])
    return if jump > min_jump * loudest { skip } else { none }
  }

  none
}

// Returns what's left of the sound by waves that were fitted to it after `skip` samples.
fn left_by(found: [Found], sound: [F64], skip: Size) -> List<F64> {
  predicted = sum_of(found.map(each => each.wave.from(-F64(skip))), sound.size)
  difference(sound, predicted, fitted: Run { start: skip, end: sound.size })
}

// A fit misses the tone at this pitch by this strength, in some moments that are over by `end`.
data Miss { pitch: F64, strength: F64, end: Size }

// Returns the worst miss from `start` on that may be an echo's. A knock's doesn't stand out at any
// one pitch.
fn find_miss(left: [F64], pitch: F64, start: Size, sample_rate: Int) -> Miss? {
  step = samples_in(moment, sample_rate)
  hop = step.ceil_div(4)

  // A fit that starts later than that is still checked for a moment.
  end = min(max(samples_in(latest_echo, sample_rate), start + step), left.size - step)
  misses = List.filled_by(max((end - start).ceil_div(hop), 0), index => {
    piece = left[start + index * hop..].first_items(step)
    strength = strength_just_at(pitch, piece)
    if strength > strength_error(power(piece), step) { strength } else { 0.0 }
  })

  strength = try misses.max()
  last = try misses.find_last_where(miss => miss > strength / 2.0)
  Miss { pitch, strength, end: start + last * hop + 5 * step / 4 }
}

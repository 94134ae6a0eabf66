// How two close tones beat against each other.
import ./tone { Tone }

pub data Beat {
  // The other tone's frequency.
  with_hz: F64,
  // Beats per second.
  rate_hz: F64,
  // The weaker tone's amplitude over the stronger's, when they're most alike. At 1, the sound
  // swells from silence.
  depth: F64,
}

// This makes a swing of 1.7 dB, which is about the least that's noticed.
const min_depth = 0.1

// A pair is listened to until it has faded by this many nepers, which is 30 dB.
const audible_fade = 3.454

// Returns the rate at which two tones sound roughest, after Plomp and Levelt. At twice that, they
// begin to be heard apart.
pub fn roughest_rate(a: Tone, b: Tone) -> F64 { 19.0 + 0.021 * min(a.frequency_hz, b.frequency_hz) }

// The beat is that of these two tones, and is neither too fast nor too shallow to hear.
pub spec fn is_beat_of(beat: Beat, own: Tone, other: Tone) -> Bool {
  identical(beat.with_hz, other.frequency_hz)
    and identical(beat.rate_hz, (own.frequency_hz - other.frequency_hz).abs())
    and beat.rate_hz != 0.0
    and not (beat.rate_hz > 2.0 * (19.0 + 0.021 * min(own.frequency_hz, other.frequency_hz)))
    and beat.depth >= 0.1
}

// Returns the beat, if it can be heard. The other tone's amplitude is multiplied by `gain`.
pub fn find_beat(own: Tone, other: Tone, gain: F64 = 1.0) -> Beat? {
  claim if result is some(beat) { is_beat_of(beat, own, other) }

  rate_hz = (own.frequency_hz - other.frequency_hz).abs()
  if rate_hz == 0.0 or rate_hz > 2.0 * roughest_rate(own, other) { return none }

  // Nothing is heard as a beat until half of one has gone by. Levels are in nepers.
  lead = (own.amplitude / (gain * other.amplitude)).ln()
  first = 0.5 / rate_hz
  last = ((audible_fade + min(lead, 0.0)) / own.decay).max_ignoring_nan(
    (audible_fade - max(lead, 0.0)) / other.decay
  )
  if not (first <= last) { return none }

  closing = own.decay - other.decay
  closest = if closing == 0.0 { first } else { (lead / closing).clamp(first, last) }
  depth = (-(lead - closing * closest).abs()).exp()
  if depth >= min_depth { Beat { with_hz: other.frequency_hz, rate_hz, depth } } else { none }
}

// A tone doesn't beat with itself, so it may be among the others.
pub fn deepest_beat(own: Tone, others: [Tone]) -> Beat? {
  others.filter_map(other => find_beat(own, other)).max_by(beat => beat.depth)
}

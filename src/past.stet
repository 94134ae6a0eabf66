// What was already sounding when a note was struck. In a take, that's handed on from each strike to
// the next, to tell the note's own tones from *foreign* ones, which no strike started or made
// louder. Time is counted in samples, from the end of the strike's attack.
import ./band { Band }
import ./clusters { clusters_of, overlap }
import ./hum { Standing, find_hum, standing_tones, sure_decay }
import ./level { is_steady, starts_late, would_show_fade }
import ./measures { power }
import ./onset { find_onset }
import ./ringing { Found, only_ringing }
import ./search { find_waves }
import ./strength { strength_error, strength_just_at }
import ./switches { Switch }
import ./timing { attack_time, samples_in, samples_within }
import ./tone { Tone }
import ./wave { Wave }

// A strike is either a recording's only one, or one of a take's, where more can be told of its
// tones.
pub type Setting = alone | in_take

pub data Past {
  // The tones that are foreign, or may be.
  standing: List<Standing> = [],
  // What's left of the take's earlier strikes.
  remnants: List<Wave> = [],
  setting: Setting = :alone,
}

// With such a past, nothing is foreign.
pub spec fn Past.is_blank(self) -> Bool { @standing.is_empty() and @setting is :alone }

// Returns the past of a lone strike. All that's in its `lead` is foreign.
pub fn Past.of(lead: [i32], sample_rate: Int) -> Past {
  require sample_rate > 0
  claim if 12 * lead.size < sample_rate { result.is_blank() }

  sound = telling_part(lead, sample_rate) else return Past {}
  Sounding { found, stopped } = sounding_in(sound, sample_rate)
  var standing = foreign_tones(found, sound.size, sample_rate)

  // What a hand hasn't quite stopped is still there, and so may be a tone right beside it.
  if not stopped.is_empty() {
    ending = sound.last_items(shortest_lead(sample_rate))
    left = sounding_in(ending, sample_rate).found
      .filter(each => stopped.any(wave => overlap(wave, each.wave, ending.size)))
    standing.append(foreign_tones(left, ending.size, sample_rate))
  }

  Past { standing }
}

// They were found in `span` samples, which end an attack's length before the strike.
fn foreign_tones(found: [Found], span: Size, sample_rate: Int) -> List<Standing> {
  foreign = found.map(each => Found { ..each, predates_strike: true })
  standing_tones(foreign, span, 2 * samples_within(attack_time, sample_rate), F64(sample_rate))
}

// The waves that were `found` in a lead and are still sounding at its end, and the rest.
data Sounding { found: List<Found>, stopped: List<Wave> }

// In seconds. That's judged by this much of the lead's end.
const last_moment = 0.05

// A tone that has stopped has at most this share of its loudest strength left.
const max_stopped_share = 0.25

// A stop is no decaying wave, so its fit is off by at least this share of what's left. A tone that
// only fades, or beats, is fitted far better.
const min_stopped_error = 0.1

fn sounding_in(sound: [F64], sample_rate: Int, known: Past = Past {}) -> Sounding {
  all = only_ringing(find_waves(sound, sample_rate, :lead, known), sound.size, sample_rate)
  moment = min(samples_in(last_moment, sample_rate), sound.size)
  var error = copy sound.last_items(moment)
  for each in all {
    each.wave.from(F64(sound.size - moment)).subtract_from(edit error)
  }

  doubt = strength_error(power(error), moment)
  stopped = all.map(each => each.wave).filter(wave => {
    frequency = wave.pole.frequency
    left = strength_just_at(frequency, sound.last_items(moment))
    strength_just_at(frequency, error) > min_stopped_error * left + doubt
      and sound.chunks(moment).any(
        piece => piece.size == moment
          and left < max_stopped_share * strength_just_at(frequency, piece)
      )
  })

  Sounding { found: all.filter(each => not stopped.has(each.wave)), stopped }
}

// Returns the past of a take's first strike.
pub fn Past.of_take(lead: [i32], sample_rate: Int) -> Past {
  Past { ..Past.of(lead, sample_rate), setting: :in_take }
}

// In seconds. It takes this long to find a buzz.
pub const good_lead = 0.3

// Returns the past of the next strike, which comes `elapsed` samples after this one. `lead` is the
// sound before it, apart from a last `gap` in which a hand stopped the note. `tones` are this
// strike's, and it has none if it was refused.
pub fn Past.next(
  self,
  tones: [Tone],
  elapsed: Size,
  lead: [i32],
  gap: Size,
  sample_rate: Int,
) -> Past {
  (rate, attack) = (F64(sample_rate), samples_within(attack_time, sample_rate))
  unchanged = @from(elapsed)

  // A glide beats against its remnants, and can swell as if another note were struck.
  is_one_sound = tones.any(tone => tone.glide is not none and not tone.predates_strike)
  sound = telling_part(lead, sample_rate, is_one_sound) else return unchanged
  (span, pause) = (sound.size, 2 * attack + gap)

  // A tone that only seemed steady isn't handed on, or one poor fit would lose it for good.
  var known = @from(elapsed - pause - span)
  known.standing.retain(tone => tone.is_foreign)

  // The lead is judged as this strike is. But it may begin too late to show a foreign tone's start.
  found = sounding_in(sound, sample_rate, known).found.map(each => Found {
    ..each,
    predates_strike: each.predates_strike or is_among_foreign(each.wave, span, tones, rate),
  })

  // The mains can be fitted as a steady wave among brief ones, or as fading ones that cancel.
  own = found.filter(each => not each.predates_strike).map(each => each.wave)
  suspects = found.filter(
    each => each.predates_strike
      or sure_decay(each, [each.wave], span, rate) == 0.0
      or sure_decay(each, own, span, rate) == 0.0
  )

  // A short lead can miss a tone that's still there.
  missed = unchanged.standing.filter(
    tone => F64(span) < good_lead * rate and not found.any(each => tone.is_near(each.wave, span))
  )

  Past {
    standing: standing_tones(suspects, span, pause, rate) + missed,
    remnants: if gap > 0 { [] } else { own.map(wave => wave.from(F64(span + pause))) },
    setting: :in_take,
  }
}

// Returns the past without the tones that were switched off.
pub fn Past.without(take self, switches: [Switch], sample_rate: Int) -> Past {
  @standing.retain(tone => not switches.any(switch => switch.is_at(tone.frequency(), sample_rate)))
  self
}

// Returns the same past, with its time counted from `time`.
pub fn Past.from(self, time: Int) -> Past {
  claim result.is_blank() == @is_blank()

  Past {
    ..self,
    standing: @standing.map(tone => tone.from(F64(time))),
    remnants: @remnants.map(wave => wave.from(F64(time))),
  }
}

// Whether some of the tones are at the wave's pitch, and all of those are foreign.
fn is_among_foreign(wave: Wave, span: Size, tones: [Tone], rate: F64) -> Bool {
  near = tones.filter(tone => overlap(tone.wave(rate), wave, span))
  not near.is_empty() and near.all(tone => tone.predates_strike)
}

// A lead of under a twelfth of a second tells too little. A claim depends on that exact length, so
// it isn't rounded to a number of seconds.
fn shortest_lead(sample_rate: Int) -> Int { max(256, sample_rate.ceil_div(12)) }

// Returns the part of the lead's last second that tells what was sounding at its end.
fn telling_part(lead: [i32], sample_rate: Int, is_one_sound: Bool = false) -> List<F64>? {
  require sample_rate > 0
  claim if 12 * lead.size < sample_rate { result is none }

  // The onset may have been placed a little late.
  attack = samples_within(attack_time, sample_rate)
  recent = lead[..max(lead.size - attack, 0)].last_items(sample_rate)
  shortest = shortest_lead(sample_rate)
  if recent.size < shortest { return none }

  // Another note may have been struck in that time.
  start = if is_one_sound { 0 } else { find_onset(recent, sample_rate) }
  since = if start > 0 and recent.size - start - attack >= shortest {
    recent[start + attack..]
  } else {
    recent
  }

  since.map(sample => F64(sample))
}

// Returns those of the strike's waves that are foreign. `band_of` gives the sound around some of
// them.
pub fn Past.foreign_among(
  self,
  waves: [Wave],
  residual: [F64],
  sample_rate: Int,
  band_of: fn([Wave]) -> Band,
) -> List<Wave> {
  claim if @is_blank() { result.is_empty() }

  if @setting is :alone { return find_hum(waves, @standing, residual) }

  rate = F64(sample_rate)
  var foreign = List<Wave>()
  for tone in @standing {
    no_louder = find_hum(waves, [tone], residual)
    if no_louder.is_empty() { continue }
    if tone.is_foreign or is_steady(no_louder, band_of(no_louder)) { foreign.extend(no_louder) }
  }

  // The mains may have come on too late to be heard well before the strike, or at all. In a strike
  // of a second or more, their decay is enough to give them away.
  (length, seconds) = (residual.size, F64(residual.size) / rate)
  for cluster in clusters_of(waves, length) {
    band = band_of(cluster)
    may_be_mains = (seconds < 1.0 and would_show_fade(band, rate))
      or @standing.any(tone => tone.is_foreign and tone.is_near(cluster[0], length))
    if may_be_mains and is_steady(cluster, band) { foreign.extend(cluster) }
  }

  // The waves that imitate a sudden start may lie several cells apart, or beside another tone.
  for cluster in clusters_of(waves, length) + clusters_of(waves, length.ceil_div(4)) {
    if starts_late(cluster, band_of(cluster), rate) { foreign.extend(cluster) }
  }

  foreign
}

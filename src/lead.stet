// Listens to a strike's *lead*, which is the sound just before it. Time is counted in samples.
import ./hum { Standing, standing_tones, sure_decay }
import ./measures { power }
import ./onset { find_onset }
import ./past { Past }
import ./ringing { Found, only_ringing }
import ./search { find_waves }
import ./strength { strength_error, strength_just_at }
import ./timing { attack_time, samples_in, samples_within }
import ./wave { Wave }

// A lead of under a twelfth of a second tells too little. A claim depends on that exact length, so
// it isn't rounded to a number of seconds.
pub fn shortest_lead(sample_rate: Int) -> Int { max(256, sample_rate.ceil_div(12)) }

// Returns the part of the lead's last second that tells what was sounding at its end.
pub fn telling_part(lead: [i32], sample_rate: Int, is_one_sound: Bool = false) -> List<F64>? {
  require sample_rate > 0
  claim if 12 * lead.size < sample_rate { result is none }

  // The onset may have been placed a little late.
  attack = samples_within(attack_time, sample_rate)
  recent = lead[..max(lead.size - attack, 0)].last_items(sample_rate)
  shortest = shortest_lead(sample_rate)
  if recent.size < shortest { return none }

  // Another note may have been struck in that time.
  start = if is_one_sound { 0 } else { find_onset(recent, sample_rate) }
  since = if start > 0 and recent.size - start - attack >= shortest {
    recent[start + attack..]
  } else {
    recent
  }

  since.map(sample => F64(sample))
}

pub data Lead {
  // The waves that are still sounding at its end, and those that have stopped.
  found: List<Found>,
  stopped: List<Wave>,
  // They were heard in `span` samples. After those, a hand may have taken a `gap` to stop the note.
  span: Size,
  gap: Size,
  sample_rate: Int,
}

// The `sound` is a lead's telling part, and `known` is what was sounding as that began.
pub fn Lead.hear(sound: [F64], sample_rate: Int, gap: Size = 0, known: Past = Past {}) -> Lead {
  all = only_ringing(find_waves(sound, sample_rate, :lead, known), sound.size, sample_rate)
  stopped = stopped_among(all.map(each => each.wave), sound, sample_rate)
  found = all.filter(each => not stopped.has(each.wave))
  Lead { found, stopped, span: sound.size, gap, sample_rate }
}

// Returns the time from the end of a lead's telling part to the end of the strike's attack.
pub fn pause_for(gap: Size, sample_rate: Int) -> Size {
  2 * samples_within(attack_time, sample_rate) + gap
}

// In seconds. Whether a tone has stopped is judged by this much of the lead's end.
const last_moment = 0.05

// A tone that has stopped has at most this share of its loudest strength left.
const max_stopped_share = 0.25

// A stop is no decaying wave, so its fit is off by at least this share of what's left. A tone that
// only fades, or beats, is fitted far better.
const min_stopped_error = 0.1

fn stopped_among(waves: [Wave], sound: [F64], sample_rate: Int) -> List<Wave> {
  moment = min(samples_in(last_moment, sample_rate), sound.size)
  var error = copy sound.last_items(moment)
  for wave in waves {
    wave.from(F64(sound.size - moment)).subtract_from(edit error)
  }

  doubt = strength_error(power(error), moment)
  waves.filter(wave => {
    frequency = wave.pole.frequency
    left = strength_just_at(frequency, sound.last_items(moment))
    strength_just_at(frequency, error) > min_stopped_error * left + doubt
      and sound.chunks(moment).any(
        piece => piece.size == moment
          and left < max_stopped_share * strength_just_at(frequency, piece)
      )
  })
}

// Returns the same lead, with more of its waves known to be foreign.
pub fn Lead.with_foreign(take self, is_foreign: fn(Wave) -> Bool) -> Lead {
  for edit each in @found {
    each.predates_strike = each.predates_strike or is_foreign(each.wave)
  }

  self
}

pub fn Lead.all_foreign(take self) -> Lead { @with_foreign(_ => true) }

fn Lead.own_waves(self) -> List<Wave> {
  @found.filter(each => not each.predates_strike).map(each => each.wave)
}

// Returns the tones that are foreign, or so steady that they may be.
pub fn Lead.standing(self) -> List<Standing> {
  (own, rate) = (@own_waves(), F64(@sample_rate))

  // The mains can be fitted as a steady wave among brief ones, or as fading ones that cancel.
  suspects = @found.filter(
    each => each.predates_strike
      or sure_decay(each, [each.wave], @span, rate) == 0.0
      or sure_decay(each, own, @span, rate) == 0.0
  )

  standing_tones(suspects, @span, pause_for(@gap, @sample_rate), rate)
}

// Returns what's left of the note's own tones by the strike. A hand leaves nothing.
pub fn Lead.remnants(self) -> List<Wave> {
  if @gap > 0 { return [] }

  @own_waves().map(wave => wave.from(F64(@span + pause_for(@gap, @sample_rate))))
}

// In seconds. It takes this long to find a buzz.
pub const good_lead = 0.3

// A short lead can miss a tone that's still there.
pub fn Lead.may_have_missed(self, tone: Standing) -> Bool {
  F64(@span) < good_lead * F64(@sample_rate)
    and not @found.any(each => tone.is_near(each.wave, @span))
}

// What was already sounding when a note was struck. In a take, that's handed on from each strike to
// the next, to tell the note's own tones from *foreign* ones, which no strike started or made
// louder. Time is counted in samples, from the end of the strike's attack.
import ./band { Band }
import ./clusters { clusters_of, overlap }
import ./hum { Standing, find_hum }
import ./lead { Lead, pause_for, shortest_lead, telling_part }
import ./level { is_steady, starts_late, would_show_fade }
import ./tone { Tone }
import ./wave { Wave }

// A strike is either a recording's only one, or one of a take's, where more can be told of its
// tones.
pub type Setting = alone | in_take

pub data Past {
  // The tones that are foreign, or may be.
  standing: List<Standing> = [],
  // What's left of the take's earlier strikes.
  remnants: List<Wave> = [],
  setting: Setting = :alone,
}

// With such a past, nothing is foreign.
pub spec fn Past.is_blank(self) -> Bool { @standing.is_empty() and @setting is :alone }

// Returns the past of a lone strike. All that's in its `lead`, the sound before it, is foreign.
pub fn Past.of(lead: [i32], sample_rate: Int) -> Past {
  require sample_rate > 0
  claim if 12 * lead.size < sample_rate { result.is_blank() }

  sound = telling_part(lead, sample_rate) else return Past {}
  heard = Lead.hear(sound, sample_rate)
  var standing = heard.all_foreign().standing()

  // What a hand hasn't quite stopped is still there, and so may be a tone right beside it.
  if not heard.stopped.is_empty() {
    var ending = Lead.hear(sound.last_items(shortest_lead(sample_rate)), sample_rate)
    ending.found.retain(each => heard.stopped.any(wave => overlap(wave, each.wave, ending.span)))
    standing.append(ending.all_foreign().standing())
  }

  Past { standing }
}

// Returns the past of a take's first strike.
pub fn Past.of_take(lead: [i32], sample_rate: Int) -> Past {
  Past { ..Past.of(lead, sample_rate), setting: :in_take }
}

// Returns the past of the next strike, which comes `elapsed` samples after this one. `lead` is the
// sound before it, apart from a last `gap` in which a hand stopped the note. `tones` are this
// strike's, and it has none if it was refused.
pub fn Past.next(
  self,
  tones: [Tone],
  elapsed: Size,
  lead: [i32],
  gap: Size,
  sample_rate: Int,
) -> Past {
  carried_on = @from(elapsed)
  sound = telling_part(lead, sample_rate, is_one_sound: has_own_glide(tones)) else return carried_on
  known = @from(elapsed - pause_for(gap, sample_rate) - sound.size).surely_foreign()

  // The lead is judged as this strike was. But it may begin too late to show a foreign tone's
  // start.
  heard = Lead.hear(sound, sample_rate, gap, known)
    .with_foreign(wave => is_among_foreign(wave, sound.size, tones, F64(sample_rate)))

  Past {
    standing: heard.standing() + carried_on.standing.filter(tone => heard.may_have_missed(tone)),
    remnants: heard.remnants(),
    setting: :in_take,
  }
}

// A glide beats against its remnants, and can swell as if another note were struck.
fn has_own_glide(tones: [Tone]) -> Bool {
  tones.any(tone => tone.glide is not none and not tone.predates_strike)
}

// A tone that only seemed steady isn't handed on, or one poor fit would lose it for good.
fn Past.surely_foreign(take self) -> Past {
  @standing.retain(tone => tone.is_foreign)
  self
}

// Whether some of the tones are at the wave's pitch, and all of those are foreign.
fn is_among_foreign(wave: Wave, span: Size, tones: [Tone], rate: F64) -> Bool {
  near = tones.filter(tone => overlap(tone.wave(rate), wave, span))
  not near.is_empty() and near.all(tone => tone.predates_strike)
}

// Returns the same past, with its time counted from `time`.
pub fn Past.from(self, time: Int) -> Past {
  claim result.is_blank() == @is_blank()

  Past {
    ..self,
    standing: @standing.map(tone => tone.from(F64(time))),
    remnants: @remnants.map(wave => wave.from(F64(time))),
  }
}

// Returns those of the strike's waves that are foreign. `band_of` gives the sound around some of
// them.
pub fn Past.foreign_among(
  self,
  waves: [Wave],
  residual: [F64],
  sample_rate: Int,
  band_of: fn([Wave]) -> Band,
) -> List<Wave> {
  claim if @is_blank() { result.is_empty() }

  if @setting is :alone { return find_hum(waves, @standing, residual) }

  rate = F64(sample_rate)
  var foreign = List<Wave>()
  for tone in @standing {
    no_louder = find_hum(waves, [tone], residual)
    if no_louder.is_empty() { continue }
    if tone.is_foreign or is_steady(no_louder, band_of(no_louder)) { foreign.extend(no_louder) }
  }

  // The mains may have come on too late to be heard well before the strike, or at all. In a strike
  // of a second or more, their decay is enough to give them away.
  (length, seconds) = (residual.size, F64(residual.size) / rate)
  for cluster in clusters_of(waves, length) {
    band = band_of(cluster)
    may_be_mains = (seconds < 1.0 and would_show_fade(band, rate))
      or @standing.any(tone => tone.is_foreign and tone.is_near(cluster[0], length))
    if may_be_mains and is_steady(cluster, band) { foreign.extend(cluster) }
  }

  // The waves that imitate a sudden start may lie several cells apart, or beside another tone.
  for cluster in clusters_of(waves, length) + clusters_of(waves, length.ceil_div(4)) {
    if starts_late(cluster, band_of(cluster), rate) { foreign.extend(cluster) }
  }

  foreign
}

// What a take's fits do about *passing* tones, which are switched on or off.
//
// A tone that only comes on needs nothing, since a fit takes it for hum. Any other
// switch *disturbs* the run of samples that it's in, which a fit would take for many tones. Then
// only a part with no switch at all is fitted, and the tones that were switched are left out of the
// past and the table.
import ./past { Past }
import ./request { Note, is_long_enough }
import ./ringing { decay_doubt, max_hum_decay, min_snr_db }
import ./switches { Switch }
import ./timing { Run, samples_in }
import ./tone { Tone, fit_tones_after }

// All of a take's switches, in order.
pub data Passing { switches: List<Switch>, sample_rate: Int }

pub fn Passing.disturbs(self, run: Run) -> Bool { @within(run).any(switch => not switch.is_new) }

fn Passing.within(self, run: Run) -> List<Switch> {
  @switches.filter(switch => run.start < switch.at < run.end)
}

// No switch disturbs the sound from `start` on, and `past` has only the tones that last until then.
pub data Undisturbed { start: Int, past: Past }

// Returns the end of the run from one strike to the next. `past` is that of the earlier one.
pub fn Passing.undisturbed_end(self, run: Run, take past: Past) -> Undisturbed {
  if not @disturbs(run) { return Undisturbed { start: run.start, past } }

  switches = @within(run)
  Undisturbed { start: switches[switches.size - 1].end, past: @forget(switches, past) }
}

// A strike's tones, and how long they were listened to.
pub data Tones { tones: List<Tone>, seconds: F64 }

// Fits the strike that rings for this run of the take's samples.
pub fn Passing.fit_around(self, samples: [i32], strike: Run, note: Note, past: Past) -> Tones {
  claim every rank, tone in result.tones { tone.rank == rank and tone.snr_db >= min_snr_db }

  if not @disturbs(strike) { return @fit(samples, strike.start, strike, past) }

  switches = @within(strike)
  part = @best_part(strike, switches, note)

  // A steady tone is told by its switch, which is surer than the past if it's beside a partial. One
  // that fades is left to the past, if it's still sounding in the part.
  known = @forget(switches.filter(switch => switch.at <= part.start or not switch.fades), past)
  Tones { tones, seconds } = @fit(samples, strike.start, part, known)
  Tones { tones: @lasting(tones, switches, seconds), seconds }
}

fn Passing.fit(self, samples: [i32], onset: Int, part: Run, past: Past) -> Tones {
  claim every rank, tone in result.tones { tone.rank == rank and tone.snr_db >= min_snr_db }

  Tones {
    tones: fit_tones_after(past, samples[onset..part.end], @sample_rate, skip: part.start - onset),
    seconds: F64(part.length()) / F64(@sample_rate),
  }
}

// These are in seconds. A part ends this long before a switch, which is noticed a little late.
const switch_margin = 0.01

// This much of a strike is enough to fit it well.
const good_part = 0.3

// A part that starts any later may have lost a partial.
const latest_part = 0.6

// Returns the first part between the switches that's long enough, or else the longest. If none can
// be fitted, it returns the whole strike.
fn Passing.best_part(self, strike: Run, switches: [Switch], note: Note) -> Run {
  margin = samples_in(switch_margin, @sample_rate)
  parts = List
    .filled_by(switches.size + 1, index => Run {
      start: switches.get(index - 1)?.end else strike.start,
      end: switches.get(index).map(switch => max(switch.at - margin, 0)) else strike.end,
    })
    .filter(
      part => part.start - strike.start < samples_in(latest_part, @sample_rate)
        and is_long_enough(part.length(), @sample_rate, note)
    )
  parts.first_where(part => part.length() >= samples_in(good_part, @sample_rate))
    else parts.max_by(part => part.length())
    else strike
}

// Returns the past without the tones that were switched.
fn Passing.forget(self, switches: [Switch], take past: Past) -> Past {
  past.standing.retain(tone => not @is_switched(tone.frequency(), switches))
  past
}

// A row is played through the whole strike, so hum that doesn't last stays in the leftover.
fn Passing.lasting(self, tones: [Tone], switches: [Switch], seconds: F64) -> List<Tone> {
  proved require every tone in tones { tone.snr_db >= 15.0 }
  claim every rank, tone in result { tone.rank == rank and tone.snr_db >= 15.0 }

  var kept = List<Tone>()
  for tone in tones {
    may_be_hum =
      tone.predates_strike or tone.decay - decay_doubt(tone.snr_db, seconds) < max_hum_decay
    is_passing = may_be_hum and @is_switched(tone.wave(F64(@sample_rate)).pole.frequency, switches)
    if not is_passing { kept.push(Tone { ..tone, rank: kept.size }) }
  }

  kept
}

fn Passing.is_switched(self, frequency: F64, switches: [Switch]) -> Bool {
  switches.any(switch => switch.is_at(frequency, @sample_rate))
}

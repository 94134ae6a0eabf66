import ./studio { Played, Session, rate, rounded, sample_at, sound }
import ./tone { fit_tones }

const note = Played { hz: 700.0, amplitude: 9000.0, decay: 3.0 }
const earlier = Played { hz: 440.0, amplitude: 500.0, decay: 1.0 }

// Returns the frequencies of the tones that came with a strike, which follows `lead` samples. The
// others began after `silence`.
fn new_tones(
  ringing: [Played],
  struck: [Played],
  lead: Size = 4000,
  silence: Size = 0,
) -> List<F64> {
  seconds = 1.0 + F64(lead - silence) / F64(rate)
  (before, strike) = (sound(ringing, seconds, lead: silence), sound(struck, noise: 3.0, lead: lead))
  samples = rounded(List.filled_by(strike.size, at => before[at] + strike[at]))
  fit_tones(samples[lead..], rate, samples[..lead])
    .filter(tone => not tone.predates_strike)
    .map(tone => tone.frequency_hz.round())
}

test "a tone predates the strike unless that makes it over 1 dB louder" {
  (gain, is_hum) = each((0.4, true), (1.0, true), (1.08, true), (1.3, false), (9.0, false))
  change = Played { ..earlier, amplitude: (gain - 1.0) * 500.0 * (-0.5).exp() }
  expect new_tones([earlier], [note, change])
    == if is_hum { [700.0].list() } else { [700.0, 440.0] }
}

test "a fainter tone that the strike starts right beside it doesn't" {
  beside = Played {
    hz: 441.0,
    amplitude: each(20.0, 200.0),
    decay: 3.0,
    phase: each(0.0, 2.0, 4.0),
  }

  expect new_tones([earlier], [note, beside]) == [700.0, 441.0]
}

test "both tones of a pair that was beating do" {
  twin = Played { ..earlier, hz: 441.0, amplitude: 300.0, phase: each(0.0, 2.0, 4.0) }
  expect new_tones([earlier, twin], [note]) == [700.0]
}

test "so does a note that was struck shortly before, even if it glides" {
  neighbor = Played { ..earlier, glide_cents: each(0.0, 20.0) }
  expect new_tones([neighbor], [note], lead: 12_000, silence: 8000) == [700.0]
}

test "it takes a tenth of a second to tell" {
  expect new_tones([earlier], [note], lead: 800) == [700.0]
  expect new_tones([earlier], [note], lead: each(0, 700)) == [700.0, 440.0]
}

// Returns the frequencies of the tones that predate a strike at 1 s.
fn old_tones(session: Session) -> List<F64> {
  samples = session.samples()
  fit_tones(samples[sample_at(1.0)..], rate, samples[..sample_at(1.0)])
    .filter(tone => tone.predates_strike)
    .map(tone => tone.frequency_hz.round())
}

test "a tone that has stopped makes nothing predate the strike, but the mains still do" {
  session = Session(2.0).hum(120.0, 50.0).beep(440.0, 2000.0, each(0.0, 0.4), each(0.6, 0.93))
  expect old_tones(session.strike(1.0, [note, earlier])) == [120.0]
}

test "what a hand hasn't quite stopped does predate it" {
  pan = Played { ..earlier, amplitude: 5000.0 }
  expect old_tones(Session(2.0).strike(0.0, [pan]).damp(0.89).strike(1.0, [note])) == [440.0]
}

test "a pair that has beaten into silence just before the strike hasn't stopped" {
  pair = [earlier, Played { ..earlier, hz: 442.0, phase: 3.6 }].list()
  expect old_tones(Session(2.0).strike(0.0, pair).strike(1.0, [note])).sorted() == [440.0, 442.0]
}

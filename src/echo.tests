import ./studio { Played, Session, lively_ds, rate, sample_at, the_d }
import ./tone { fit_tones }

// Returns how many seconds are skipped, beyond the attack of a strike at the very start.
fn skipped(session: Session) -> F64 {
  signal = session.samples()[sample_at(0.01)..].map(sample => F64(sample))
  F64(find_waves_after_echo(signal, rate, Past {}).skip) / F64(rate)
}

fn frequencies_in(session: Session) -> List<F64> {
  fit_tones(session.samples(), rate).map(tone => tone.frequency_hz.round_to(1)).sorted()
}

test "the fit starts soon after an echo" {
  delay = each(0.02, 0.05, 0.1)
  seconds = skipped(Session(1.0).strike(0.0, the_d).echo(delay, each(0.05, 0.3)))
  expect delay - 0.01 < seconds < delay + 0.03
}

test "nothing is skipped for a beat, a swell, a glide or a knock" {
  expect skipped(Session(1.0).strike(0.0, lively_ds()[each(0..3)])) == 0.0
  expect skipped(Session(1.0).strike(0.0, the_d).knock(each(0.0, 0.05))) == 0.0
}

test "another tone that starts late is no echo" {
  other = [Played { hz: 440.0, amplitude: each(300.0, 9000.0), decay: 1.0 }]
  expect skipped(Session(1.0).strike(0.0, the_d).strike(0.09, other)) == 0.0
}

test "the echoes of two walls add no tone" {
  (one, other) = each((0.3, 0.15), (0.15, 0.3))
  session = Session(1.0).strike(0.0, the_d).strike(0.03, the_d, one).strike(0.09, the_d, other)
  expect frequencies_in(session) == [293.7, 587.5, 881.0]
}

test "a brief tone keeps about its strength, though it's fitted from its echo" {
  brief = Played { hz: 1500.0, amplitude: 4000.0, decay: 45.0 }
  session = Session(1.0).strike(0.0, the_d + [brief]).echo(0.1, 0.3)
  expect fit_tones(session.samples(), rate).first_where(tone => tone.decay > 40.0) is some(tone)
    and tone.frequency_hz.is_near(1500.0, 0.1)
    and tone.amplitude.is_near(4000.0, 400.0)
}

test "a strike that's too short to fit after its echo is fitted whole" {
  expect skipped(Session(each(0.1, 0.15)).strike(0.0, the_d).echo(0.06, 0.3)) == 0.0
}

test "a glide's echo is a second term at the pitch that it settles at" {
  gliding = the_d.map(tone => Played { ..tone, glide_cents: 15.0 })
  tones = frequencies_in(Session(1.5).strike(0.0, gliding).echo(each(0.03, 0.08), 0.2))
  expect tones == [293.7, 293.7, 587.5, 587.5, 881.0, 881.0]
}

test "an echo is found even if false tones imitate it closely" {
  tones = [
    Played { hz: 473.6, amplitude: 6572.0, decay: 2.76 },
    Played { hz: 949.0, amplitude: 516.0, decay: 6.35 },
  ]

  session =
    Session(1.2).strike(0.0, tones).echo(each(0.0625, 0.0636, 0.0645, 0.073), each(0.1, 0.3))
  expect frequencies_in(session) == [473.6, 949.0]
}

test "a brief tone that's rounded away to nothing has no echo" {
  (amplitude, decay) = (each(30.0, 135.0, 400.0), each(40.0, 80.0) / F64(rate))
  signal = List.filled_by(rate, at => {
    (amplitude * (-decay * F64(at)).exp() * (0.199 * F64(at)).sin()).round()
  })

  late = find_waves_after_echo(signal, rate, Past {})
  expect late.skip == 0 and not late.found.is_empty()
}

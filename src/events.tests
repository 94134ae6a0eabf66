import ./request { Target }
import ./studio { Played, Session, lively_ds, rate, sample_at, the_d }

const targets = [Target { ratio: 2.0, tolerance_cents: 50.0 }]
const note = Note { pitch_hz: 293.66, targets }

// Times are rounded to a hundredth of a second.
fn events_in(session: Session) -> List<Text> {
  find_events(session.samples(), rate, note).events
    .map(event => "{event.cause} {(F64(event.at) / F64(rate)).round_to(2)}")
}

test "silence, hiss and hum have no strikes, however short they are" {
  session = Session(each(0.0, 0.001, 0.05, 0.3, 3.0), each(0.0, 3.0))
  expect events_in(session.hum(each(60.0, 587.0), each(0.0, 2.0, 200.0))).is_empty()
}

test "hum that follows a recorder's first zeros isn't a strike" {
  samples = List.filled(3000, i32(0)) + Session(2.0).hum(120.0, each(3.0, 200.0)).samples()
  expect find_events(samples, rate, note).events.is_empty()
}

test "a note that beats, swells or glides is one strike, even at the very start" {
  time = each(0.0, 0.01, 0.5)
  expect events_in(Session(2.5).strike(time, lively_ds()[each(0..3)])) == ["strike {time}"]
}

test "a second strike is found, even if it's soft, quick or last" {
  (time, force) = each((1.5, 1.0), (0.9, 0.15), (0.56, 1.0), (1.95, 1.0), (1.99, 1.0))
  session = Session(2.0).hum(120.0, 200.0).strike(0.5, the_d).strike(time, the_d, force)
  expect events_in(session) == ["strike 0.5", "strike {time}"]
}

test "a knock isn't a strike, before a note or as it rings" {
  time = each(0.0, 0.2, 0.7, 1.5)
  ringing = Session(2.0).strike(0.5, the_d)
  session = each(
    ringing.knock(time, 8000.0),
    ringing.knock(time, decay: 20.0),
    ringing.strike(time, [Played { hz: 60.0, amplitude: 8000.0, decay: 30.0 }]),
    ringing.strike(time, [Played { hz: 1000.0, amplitude: 8000.0, decay: 60.0 }]),
  )

  expect events_in(session) == ["strike 0.5"]
}

test "a brief tone is a strike if it's a target's" {
  brief = [Played { hz: 587.0, amplitude: 8000.0, decay: 60.0 }]
  expect events_in(Session(1.0).strike(0.5, brief)) == ["strike 0.5"]
}

test "a take's first sound isn't a strike if it's faint beside the next" {
  (force, strikes) = each((0.1, 1), (0.3, 2))
  expect events_in(Session(2.0).strike(0.0, the_d, force).strike(1.0, the_d)).size == strikes
}

test "a hand is found, whether it's light or heavy, and whatever the note is doing" {
  session = Session(2.0).hum(120.0, 200.0).strike(0.5, ([the_d].list() + lively_ds())[each(0..4)])
  time = each(0.6, 1.1)
  events = find_events(session.damp(time, each(15.0, 40.0, 1000.0)).samples(), rate, note).events

  // A strike ends 50 ms before its hand is noticed.
  expect events is [_, Event { at, cause: :hand }] and 0 <= at - sample_at(time) < sample_at(0.04)
}

test "a hand that slaps is still a hand" {
  session = Session(2.0).strike(0.5, the_d).damp(1.1).knock(1.1)
  expect events_in(session) == ["strike 0.5", "hand 1.1"]
}

test "a hand that's lifted doesn't strike the note" {
  session = Session(2.0).strike(0.5, the_d).damp(1.0).damp(each(1.05, 1.1), -40.0)
  expect events_in(session) == ["strike 0.5", "hand 1"]
}

test "a strike against the ringing isn't a hand" {
  tone = [Played { hz: 200.0, amplitude: 9000.0, decay: 1.0 }]
  session = Session(2.0).strike(0.5, tone).strike(1.0, tone, -0.4)
  expect events_in(session) == ["strike 0.5", "strike 1"]
}

test "a note that fades by itself isn't damped, even if it fades fast or into zeros" {
  tone = Played { hz: 587.0, amplitude: 9000.0, decay: each(6.0, 20.0, 45.0) }
  scale = each(1, 256)
  samples =
    Session(2.5, each(0.0, 3.0)).strike(0.5, [tone]).samples().map(level => i32(level * scale))
  expect find_events(samples, rate, note).events.map(event => event.cause) == [:strike]
}

test "a note that beats into silence just after its onset is a strike" {
  pair = [
    Played { hz: 290.0, amplitude: 6000.0, decay: 3.0 },
    Played { hz: 298.0, amplitude: 6000.0, decay: 3.0, phase: each(1.5, 1.63, 1.75, 2.25) },
  ]

  expect events_in(Session(1.5).strike(0.5, pair)) == ["strike 0.5"]
}

test "hum before the first strike isn't one, even if a soft note then comes at its pitch" {
  session = Session(2.5).hum(290.0, 400.0).strike(0.5, the_d, 0.1).strike(1.5, the_d, 0.1)
  expect events_in(session) == ["strike 0.5", "strike 1.5"]
}

test "a gate that closes on a note is a hand" {
  var samples = Session(2.0).strike(0.3, the_d).strike(1.5, the_d).samples()
  for at in sample_at(1.0)..sample_at(1.5) { samples[at] = 0 }
  expect find_events(samples, rate, note).events.map(event => event.cause)
    == [:strike, :hand, :strike]
}

fn switches_in(session: Session) -> List<F64> {
  find_events(session.samples(), rate, note).switches
    .map(switch => (F64(switch.at) / F64(rate)).round_to(2))
}

test "a steady tone that starts or stops is neither a strike nor a hand" {
  (from, to) = each((0.0, 0.2), (0.0, 1.2), (0.1, 0.3), (0.9, 1.0), (0.9, 1.7))
  session = Session(2.0).strike(0.5, the_d).beep(each(300.0, 440.0, 881.0), 3000.0, from, to)
  expect events_in(session) == ["strike 0.5"]
  expect switches_in(session) == [from, to].filter(time => time > 0.0)
}

test "a strike or a hand is still found just after such a tone stops" {
  ringing = Session(2.0).strike(0.5, the_d).beep(440.0, 3000.0, 0.0, 1.0)
  expect events_in(ringing.strike(1.1, the_d)) == ["strike 0.5", "strike 1.1"]
  expect events_in(ringing.damp(1.25)) == ["strike 0.5", "hand 1.25"]
}

test "another pan that's stopped dead isn't a strike" {
  pan = [Played { hz: 440.0, amplitude: 1500.0, decay: 0.5 }]
  session = Session(2.0).strike(0.0, pan).damp(1.0, 1000.0).strike(0.5, the_d)
  expect events_in(session) == ["strike 0.5"]
}

test "a lone tone that fades as slowly as a pan can is a strike, and not a switch" {
  slow = [Played { hz: 587.0, amplitude: 3000.0, decay: 0.5 }]
  expect events_in(Session(2.0).strike(0.5, slow).strike(1.0, slow)) == ["strike 0.5", "strike 1"]
}

test "an echo is neither a strike nor a hand, and doesn't hide its strike" {
  (delay, share, hz) = each((0.0733, 0.1, 362.7), (0.0459, 0.24, 70.9), (0.0622, 0.17, 102.5))
  tones = the_d.map(tone => Played { ..tone, hz: tone.hz * hz / 293.7 })
  expect events_in(Session(1.5).strike(0.5, tones).echo(delay, share)) == ["strike 0.5"]
}

import ./neighbors { Neighbor }
import ./request { Target }
import ./rows { Kind }
import ./studio { Played, Session, rate, sample_at, the_d, the_slow_d }

const targets = [
  Target { ratio: 1.0, tolerance_cents: 50.0 },
  Target { ratio: 2.0, tolerance_cents: 50.0 },
  Target { ratio: 3.0, tolerance_cents: 50.0 },
]

fn strikes_in(samples: [i32], pitch_hz: F64 = 293.66) -> List<Heard> {
  hear_take(Recording { samples, sample_rate: rate, bits: 16 }, Note { pitch_hz, targets }, 16)
}

fn Heard.has_just_partials(self) -> Bool {
  @rows.map(row => row.kind) == [:partial, :partial, :partial]
}

test "each strike ends just before what stops it, and has its own table" {
  session = Session(3.0).strike(0.5, the_d).strike(1.2, the_d).damp(1.8).strike(2.2, the_d)
  strikes = strikes_in(session.samples())
  expect strikes.map(strike => strike.span.onset) == [4000, 9600, 17_600]
  expect strikes.map(strike => strike.span.ending) == [:struck_again, :damped, :take_ended]
  expect strikes[0].span.end == sample_at(1.19) and strikes[2].span.end == sample_at(3.0)
  expect sample_at(1.74) < strikes[1].span.end < sample_at(1.78)
  expect strikes.all(strike => strike.has_just_partials())
}

test "a clipped strike doesn't spoil the next, and is named by its place in the take" {
  cut = each(26_000, 32_767)
  session = Session(2.5, 0.0).strike(0.3, the_d).strike(1.0, the_d, 3.0).strike(1.9, the_d)
  strikes = strikes_in(session.samples().map(sample => i32(Int(sample).clamp(-cut, cut))))
  expect strikes.size == 3 and strikes[0].has_just_partials() and strikes[2].has_just_partials()
  expect strikes[1].refusal is some(:clipped(at)) and sample_at(1.0) <= at < sample_at(1.2)
  expect strikes[1].rows.is_empty()
}

test "a strike is too short if it's soon struck again or damped, or the take soon ends" {
  session = Session(2.0).strike(0.3, the_d).strike(0.37, the_d).strike(1.0, the_d).damp(1.08)
  strikes = strikes_in(session.strike(1.95, the_d).samples())
  expect strikes.map(strike => strike.refusal) == [:too_short, none, :too_short, :too_short]
}

test "hum is told by the sound before each strike, even just after a hand" {
  low = [Played { hz: 61.0, amplitude: 9000.0, decay: 3.0 }]
  hand = each(0.95, 1.15, 1.24)
  session = Session(2.9).hum(120.0, 200.0).strike(0.5, low).damp(hand).strike(1.3, low)
  strikes = strikes_in(session.strike(2.1, low).samples(), 61.0)
  expect strikes.size == 3
  for strike in strikes {
    expect strike.rows.map(row => row.kind) == [:partial, :missing, :missing, :hum]
  }
}

test "a loud knock before the first strike isn't its onset" {
  session = Session(2.0).knock(0.3, 7000.0, 10.0).strike(1.0, the_d, 0.5)
  expect strikes_in(session.samples()).map(strike => strike.span.onset) == [sample_at(1.0)]
}

test "a soft strike just after a hand isn't taken for what the hand stopped" {
  session = Session(2.0).strike(0.3, the_d).damp(0.8).strike(1.0, the_d, 0.1)
  expect strikes_in(session.samples()) is [_, soft]
    and soft.rows[..3].all(row => row.kind is :partial)
}

fn Heard.kinds(self) -> List<Kind> { @rows.map(row => row.kind) }

test "a partial is the note's own, however soft a later strike leaves it" {
  // The second strike leaves a seventh of the fundamental that was ringing.
  session = Session(2.0).strike(0.3, the_slow_d).strike(0.85, the_slow_d, 0.5)
  expect strikes_in(session.strike(1.2, the_slow_d).samples()) is [first, second, third]
    and [first, second, third].all(strike => strike.has_just_partials())
}

test "a tone that just an earlier strike started still takes a target, beats and is a neighbor's" {
  (twin, a) = (
    Played { hz: 296.7, amplitude: 3000.0, decay: 1.0 },
    Played { hz: 440.0, amplitude: 300.0, decay: 1.0 },
  )

  session = Session(2.0).strike(0.3, the_slow_d + [twin, a]).strike(0.8, the_slow_d[..2])
  note = Note {
    pitch_hz: 293.66,
    targets,
    neighbors: [Neighbor { pitch_hz: 440.0, tolerance_cents: 30.0 }],
  }

  strikes =
    hear_take(Recording { samples: session.samples(), sample_rate: rate, bits: 16 }, note, 16)
  expect strikes is [_, second] and second.kinds() == [:partial, :partial, :partial, :extra, :extra]
  expect strikes[1].rows[0].beat is not none and strikes[1].rows[4].neighbor is not none
}

test "a tone from before the first strike stays hum past a short strike or a hand" {
  var session = Session(2.5).strike(0.5, the_slow_d[..2])
  session = if each(true, false) {
    session.damp(0.88)
  } else {
    session.strike(0.92, the_slow_d[..2])
  }

  session = session.strike(1.0, the_slow_d[..2]).strike(1.55, the_slow_d[..2])
  samples = session.strike(0.0, [Played { hz: 881.0, amplitude: 400.0, decay: 0.5 }]).samples()
  strikes = strikes_in(samples).filter(strike => strike.is_accepted())
  expect strikes.size == 3
  for strike in strikes {
    // What a hand hasn't quite stopped is an envelope term.
    expect strike.kinds().filter(kind => kind is not :envelope)
      == [:partial, :partial, :missing, :hum]
  }
}

test "such a tone is the note's own once a strike has made it louder" {
  earlier = [Played { hz: 293.7, amplitude: 1000.0, decay: 1.0 }]
  session = Session(2.0).strike(0.0, earlier).strike(0.5, the_slow_d).strike(1.05, the_slow_d, 0.55)
  expect strikes_in(session.samples()) is [_, second] and second.has_just_partials()
}

test "the mains are hum whenever they come on" {
  mains = [Played { hz: 880.0, amplitude: 200.0, decay: 0.0 }]
  session = Session(1.8).strike(each(0.0, 0.28, 0.31, 0.55, 0.79, 0.81, 1.1), mains)
  strikes = strikes_in(session.strike(0.3, the_d[..2]).strike(0.8, the_d[..2]).samples())
  expect strikes.size == 2
  for strike in strikes { expect strike.kinds()[..3] == [:partial, :partial, :missing] }
}

test "so is another pan that starts during a strike, even long before the next" {
  other = [Played { hz: 880.0, amplitude: 100.0, decay: 0.5 }]
  session = Session(3.0).strike(0.3, the_slow_d[..2]).strike(0.6, other)
  strikes = strikes_in(session.strike(each(1.0, 2.2), the_slow_d[..2]).samples())
  expect strikes.size == 2
  for strike in strikes { expect strike.kinds()[..3] == [:partial, :partial, :missing] }
}

test "what's left of a glide is an envelope term, through six quick strikes" {
  set_time_limit(120s)

  gliding = [Played { ..the_slow_d[0], glide_cents: 20.0 }]
  var session = Session(3.0)
  for index in 0..6 { session = session.strike(0.5 + 0.35 * F64(index), gliding) }
  strikes = strikes_in(session.samples())
  expect strikes.size == 6
  for strike in strikes {
    expect strike.rows[0].cents is some(cents) and cents.is_near(0.24, 0.1)
    expect strike.rows[3..].all(row => row.kind is :envelope)
  }
}

test "nothing is left of a glide that each strike stops" {
  gliding = [Played { ..the_slow_d[0], glide_cents: 20.0 }]
  session = Session(2.0).strike(0.3, gliding).damp(0.8, 1e4).strike(0.8, gliding)
  expect strikes_in(session.samples()) is [_, second]
    and second.kinds() == [:partial, :missing, :missing]
}

test "a neighbor that was gliding before the first strike stays hum" {
  neighbor = [Played { hz: 880.0, amplitude: 170.0, decay: 0.35, glide_cents: each(8.0, 16.0) }]
  session = Session(3.2).strike(0.0, neighbor).strike(0.35, the_d[..2]).strike(1.2, the_d[..2])
  strikes = strikes_in(session.samples())
  expect strikes.size == 2
  for strike in strikes { expect strike.kinds()[..3] == [:partial, :partial, :missing] }
}

test "a strike rings on through a tone that stops, which has no row and takes no target" {
  (from, to) = each((0.0, 0.65), (0.0, 1.2), (0.9, 1.3))
  session = Session(2.0).strike(0.5, the_d[..2]).beep(881.0, 2000.0, from, to)
  expect strikes_in(session.samples()) is [only]
    and only.span == Span { onset: sample_at(0.5), end: sample_at(2.0), ending: :take_ended }
    and only.kinds() == [:partial, :partial, :missing]
    and only.rows[0].tone is some(tone)
    and tone.amplitude.is_near(9000.0, 10.0)
}

test "a reference that has stopped doesn't make a later, softer strike hum" {
  session = Session(2.5).beep(293.66, 6000.0, 0.0, 0.9).strike(0.3, the_slow_d)
  expect strikes_in(session.strike(1.45, the_slow_d, 0.15).samples()) is [_, second]
    and second.has_just_partials()
}

test "another pan that fades so slowly that its start is a switch is still hum" {
  other = [Played { hz: 880.0, amplitude: 600.0, decay: 0.28 }]
  session = Session(2.0).strike(0.3, the_d[..2]).strike(0.7, other).strike(1.1, the_d[..2])
  expect strikes_in(session.samples()) is [first, second]
    and [first, second].all(strike => strike.kinds()[..3] == [:partial, :partial, :missing])
}

test "a strike is fitted near its onset, however long a run of beeps goes on" {
  var session = Session(4.0).strike(0.3, the_d)
  for index in 0..8 {
    session = session.beep(440.0, 3000.0, 0.55 + 0.3 * F64(index), 0.65 + 0.3 * F64(index))
  }

  expect strikes_in(session.samples()) is [only] and only.has_just_partials()
}

import ./request { Target }
import ./studio { Played, Session, rate, sample_at, the_d }

const targets = [
  Target { ratio: 1.0, tolerance_cents: 50.0 },
  Target { ratio: 2.0, tolerance_cents: 50.0 },
  Target { ratio: 3.0, tolerance_cents: 50.0 },
]

fn strikes_in(samples: [i32], pitch_hz: F64 = 293.66) -> List<Heard> {
  hear_take(Recording { samples, sample_rate: rate, bits: 16 }, Note { pitch_hz, targets }, 16)
}

fn Heard.has_just_partials(self) -> Bool {
  @rows.map(row => row.kind) == [:partial, :partial, :partial]
}

test "each strike ends just before what stops it, and has its own table" {
  session = Session(3.0).strike(0.5, the_d).strike(1.2, the_d).damp(1.8).strike(2.2, the_d)
  strikes = strikes_in(session.samples())
  expect strikes.map(strike => strike.span.onset) == [4000, 9600, 17_600]
  expect strikes.map(strike => strike.span.ending) == [:struck_again, :damped, :take_ended]
  expect strikes[0].span.end == sample_at(1.19) and strikes[2].span.end == sample_at(3.0)
  expect sample_at(1.74) < strikes[1].span.end < sample_at(1.78)
  expect strikes.all(strike => strike.has_just_partials())
}

test "a clipped strike doesn't spoil the next, and is named by its place in the take" {
  cut = each(26_000, 32_767)
  session = Session(2.5, 0.0).strike(0.3, the_d).strike(1.0, the_d, 3.0).strike(1.9, the_d)
  strikes = strikes_in(session.samples().map(sample => i32(Int(sample).clamp(-cut, cut))))
  expect strikes.size == 3 and strikes[0].has_just_partials() and strikes[2].has_just_partials()
  expect strikes[1].refusal is some(:clipped(at)) and sample_at(1.0) <= at < sample_at(1.2)
  expect strikes[1].rows.is_empty()
}

test "a strike is too short if it's soon struck again or damped, or the take soon ends" {
  session = Session(2.0).strike(0.3, the_d).strike(0.37, the_d).strike(1.0, the_d).damp(1.08)
  strikes = strikes_in(session.strike(1.95, the_d).samples())
  expect strikes.map(strike => strike.refusal) == [:too_short, none, :too_short, :too_short]
}

test "hum is told by the sound before each strike, even just after a hand" {
  low = [Played { hz: 61.0, amplitude: 9000.0, decay: 3.0 }]
  hand = each(0.95, 1.15, 1.24)
  session = Session(2.9).hum(120.0, 200.0).strike(0.5, low).damp(hand).strike(1.3, low)
  strikes = strikes_in(session.strike(2.1, low).samples(), 61.0)
  expect strikes.size == 3
  for strike in strikes {
    expect strike.rows.map(row => row.kind) == [:partial, :missing, :missing, :hum]
  }
}

test "a loud knock before the first strike isn't its onset" {
  session = Session(2.0).knock(0.3, 7000.0, 10.0).strike(1.0, the_d, 0.5)
  expect strikes_in(session.samples()).map(strike => strike.span.onset) == [sample_at(1.0)]
}

test "a soft strike just after a hand isn't taken for what the hand stopped" {
  session = Session(2.0).strike(0.3, the_d).damp(0.8).strike(1.0, the_d, 0.1)
  expect strikes_in(session.samples()) is [_, soft]
    and soft.rows[..3].all(row => row.kind is :partial)
}

import ./neighbors { Neighbor }
import ./request { Target }

fn tone(rank: Int, frequency_hz: F64, decay: F64, snr_db: F64 = 40.0) -> Tone {
  Tone { rank, frequency_hz, amplitude: 1000.0, decay, phase: 0.0, snr_db }
}

// Two targets on an A, for a pair that may be there.
const pair = [
  Target { ratio: 1.0, tolerance_cents: 50.0 },
  Target { ratio: 1.01, tolerance_cents: 50.0 },
]

fn kinds(tones: [Tone], seconds: F64 = 2.0) -> List<Kind> {
  tabulate(tones, Note { pitch_hz: 440.0, targets: pair }, seconds).map(row => row.kind)
}

test "a term that only shapes a tone isn't taken for a second partial" {
  expect kinds([tone(0, 440.0, 2.0, 50.0), tone(1, 441.0, 6.4)]) == [:partial, :missing, :envelope]
  expect kinds([tone(0, 440.0, 2.0, 50.0), tone(1, 441.0, 6.2)]) == [:partial, :partial]
}

test "the clearer of two terms is the partial, even if it has less energy" {
  rows = tabulate(
    [tone(0, 440.3, 9.0, 20.0), tone(1, 440.0, 3.0)],
    Note { pitch_hz: 440.0, targets: pair },
    2.0,
  )
  expect rows[0].tone?.rank == 1 and rows[2].kind is :envelope
}

test "a faint tone that lingers beside a brief one is a tone of its own" {
  expect kinds([tone(0, 440.0, 9.0, 60.0), tone(1, 441.0, 1.0)]) == [:partial, :partial]
}

test "hum isn't taken for a partial, and doesn't hide one" {
  expect kinds([tone(0, 440.0, 0.0)]) == [:missing, :missing, :hum]
  expect kinds([tone(0, 440.0, 0.0, 60.0), tone(1, 440.1, 3.0)]) == [:partial, :missing, :hum]
}

test "a tone that predates the strike is hum, however it fades and however short the strike" {
  earlier = Tone { ..tone(0, 440.0, 3.0, 60.0), predates_strike: true }
  expect kinds([earlier, tone(1, 440.1, 3.0)], seconds: 0.5) == [:partial, :missing, :hum]
}

test "a tone isn't called hum if it fades slowly, or is too faint or too short to tell" {
  expect kinds([tone(0, 440.0, 0.3)]) == [:partial, :missing]
  expect kinds([tone(0, 440.0, 0.0, 16.0)]) == [:partial, :missing]
  expect kinds([tone(0, 440.0, 0.0, 90.0)], seconds: 0.5) == [:partial, :missing]
}

test "a target that follows hum or an envelope term takes the nearest real tone" {
  tones = [tone(0, 440.0, 2.0, 60.0), tone(1, 440.9, 6.0), tone(2, 437.0, 0.0), tone(3, 446.0, 2.0)]
  targets = [Target { ..pair[0], follow_hz: each(440.9, 437.0) }]
  rows = tabulate(tones, Note { pitch_hz: 440.0, targets }, 2.0)
  expect rows.map(row => row.kind) == [:partial, :envelope, :hum, :extra]
  expect rows[0].tone?.rank == 0
}

// Returns the neighbor of each row, for an A with one wide target, beside a low A and a B flat.
fn neighbors_of(tones: [Tone]) -> List<Int?> {
  targets = [Target { ratio: 1.0, tolerance_cents: 150.0 }]
  neighbors = [220.0, 466.16].map(pitch_hz => Neighbor { pitch_hz, tolerance_cents: 20.0 })
  tabulate(tones, Note { pitch_hz: 440.0, targets, neighbors }, 2.0).map(row => row.neighbor?.index)
}

test "an extra tone is flagged with its neighbor, but a partial that they share isn't" {
  expect neighbors_of([tone(0, 440.5, 2.0), tone(1, 442.0, 2.0), tone(2, 466.0, 2.0)])
    == [none, 0, 1]
}

test "a partial is flagged if it's more likely to be a neighbor's" {
  expect neighbors_of([tone(0, 466.0, 2.0)]) == [1]
}

test "hum isn't blamed on a neighbor" { expect neighbors_of([tone(0, 220.0, 0.0)]) == [none, none] }

test "a pair's tones beat with each other, and not with an envelope term or hum" {
  tones = [
    tone(0, 440.0, 2.0, 60.0),
    tone(1, 440.9, 6.0),
    tone(2, 880.0, 2.0),
    tone(3, 883.0, 2.0),
    tone(4, 437.0, 0.0),
  ]
  rows = tabulate(tones, Note { pitch_hz: 440.0, targets: pair[..1] }, 2.0)
  expect rows.map(row => row.beat?.with_hz) == [none, none, 883.0, 880.0, none]
}

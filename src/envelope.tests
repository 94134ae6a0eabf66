import ./rows { Kind }

fn row(kind: Kind, frequency_hz: F64, amplitude: F64, snr_db: F64, phase: F64 = 0.0) -> Row {
  Row { kind, tone: Tone { rank: 0, frequency_hz, amplitude, decay: 2.0, phase, snr_db } }
}

fn strengths(table: [Row]) -> List<F64> {
  as_heard(table).map(each => (each.tone?.amplitude else 0.0).round())
}

test "an envelope term counts toward the nearest tone that's clearer than it" {
  table = [
    row(:partial, 880.0, 700.0, 70.0),
    row(:extra, 440.0, 50.0, 20.0),
    row(:partial, 440.0, 1000.0, 60.0),
    row(:envelope, 440.0, 900.0, 50.0, math.pi),
    row(:hum, 440.0, 300.0, 80.0),
    Row { kind: :missing },
  ]

  expect strengths(table) == [700.0, 50.0, 100.0, 900.0, 300.0, 0.0]
  expect loudest_first(table, 2.0)[..3] == [0, 2, 1]
}

test "a tone that can't be weighed is left as it is" {
  amplitude = each(1000.0, 1e200)
  table = [row(:partial, 440.0, amplitude, 60.0), row(:envelope, 440.0, amplitude, 50.0, math.pi)]
  expect strengths(table) == [amplitude, amplitude]
}

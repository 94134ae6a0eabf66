import random

fn row(frequency_hz: F64, amplitude: F64 = 1000.0, decay: F64 = 2.0) -> Row {
  Row {
    kind: :partial,
    tone: Tone { rank: 0, frequency_hz, amplitude, decay, phase: 0.0, snr_db: 40.0 },
  }
}

test "two notes that are in tune don't clash" {
  expect find_clashes([row(440.0), row(880.0)], [row(440.05), row(880.1)]).is_empty()
}

test "the roughest clash comes first, whatever the recordings' levels" {
  gain = each(1.0, 256.0, 0.01)
  second = [Row { kind: :missing }, row(441.0, 1000.0 * gain), row(889.0, 1000.0 * gain)]
  clashes = find_clashes([row(440.0), row(880.0)], second)
  expect clashes.map(clash => (clash.first_row, clash.second_row, clash.beat.rate_hz))
    == [(1, 2, 9.0), (0, 1, 1.0)]
  expect clashes[0].roughness.is_near(0.2567, 0.0001) and clashes[0].beat.depth > 0.999
}

test "two lone, like tones at the roughest rate have a roughness of 1" {
  decay = each(0.0, 5.0)
  expect find_clashes([row(1000.0, 10.0, decay)], [row(1040.0, 70.0, decay)])[0].roughness
    .is_near(1.0, 1e-9)
}

test "hum, envelope terms and empty tables don't clash" {
  expect find_clashes([row(440.0)], [Row { ..row(445.0), kind: each(:hum, :envelope) }]).is_empty()
  expect find_clashes([], [row(440.0)]).is_empty()
}

// The tones are near enough for many pairs to beat.
fn draw_table(seed: u64, gain: F64 = 1.0) -> List<Row> {
  var rng = random.new(seed)
  List.filled_by(
    rng.below(6),
    _ => row(400.0 + F64(rng.below(100)), gain * 30.0.pow(rng.float()), F64(rng.below(10))),
  )
}

test "any two notes clash alike, whichever comes first or was recorded louder" (a: u64, b: u64) {
  clashes = find_clashes(draw_table(a), draw_table(b))
  swapped = find_clashes(draw_table(b, gain: 256.0), draw_table(a))
  expect clashes.size == swapped.size
  for clash in clashes {
    expect 0.0 < clash.roughness <= 1.0
    expect swapped.any(
      other => (other.first_row, other.second_row) == (clash.second_row, clash.first_row)
        and other.roughness.is_near(clash.roughness, 1e-9)
        and other.beat.depth.is_near(clash.beat.depth, 1e-9)
    )
  }
}

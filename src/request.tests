import ./studio { Played, rate, rounded, sound }

const octave = [
  Target { ratio: 1.0, tolerance_cents: 50.0 },
  Target { ratio: 2.0, tolerance_cents: 50.0 },
]

fn strike(seconds: F64 = 0.2) -> List<i32> {
  rounded(sound([Played { hz: 440.0, amplitude: 9000.0, decay: 3.0 }], seconds, lead: 500))
}

fn onset_of(samples: [i32], pitch_hz: F64 = 440.0, targets: [Target] = octave) -> Size {
  accept(Recording { samples, sample_rate: rate, bits: 16 }, Note { pitch_hz, targets })
}

fn not_positive() -> F64 { each(0.0, -1.0, F64.nan(), F64.infinity()) }

test "a clean strike is accepted, with or without targets" {
  expect onset_of(strike(), targets: octave[..each(0, 2)]) == 500
}

test "an impossible format is refused" {
  (sample_rate, bits) = each((0, 16), (-8000, 16), (8000, 7), (8000, 25))
  expect accept(
    Recording { samples: strike(), sample_rate, bits },
    Note { pitch_hz: 440.0, targets: [] },
  ) fails :bad_format
}

test "an impossible pitch is refused" { expect onset_of(strike(), not_positive()) fails :bad_pitch }

test "an impossible target is refused" {
  bad = not_positive()
  expect onset_of(strike(), targets: [
    octave[0],
    Target { ..octave[1], ratio: bad },
  ]) fails :bad_target(1)
  expect onset_of(strike(), targets: [
    Target { ..octave[0], tolerance_cents: bad },
  ]) fails :bad_target(0)
}

fn octave_following(follow_hz: F64) -> List<Target> {
  [octave[0], Target { ..octave[1], follow_hz }]
}

test "a target can't follow an impossible frequency" {
  expect onset_of(strike(), targets: octave_following(not_positive())) fails :bad_target(1)
}

test "a target can only follow a frequency within its own tolerance" {
  expect onset_of(strike(), targets: octave_following(each(855.0, 905.7))) succeeds
  expect onset_of(strike(), targets: octave_following(each(854.9, 905.8, 440.0))) fails :bad_target(
    1
  )
}

test "a target that's too high for the sample rate is refused" {
  expect onset_of(strike(), 1800.0) succeeds
  expect onset_of(strike(), 1801.0) fails :bad_target(1)
}

test "one clipped sample is refused" {
  var samples = strike()
  samples[777] = -32_768
  expect onset_of(samples) fails :clipped(777)
}

test "a strike that's too short is refused, however much silence comes before it" {
  expect onset_of(strike(0.1), 201.0) succeeds
  expect onset_of(strike(0.1), 199.0) fails :too_short
  expect onset_of(strike(0.099)) fails :too_short
  expect onset_of([]) fails :too_short
}

test "an impossible neighbor is refused" {
  bad = not_positive()
  (pitch_hz, tolerance_cents) = each((bad, 20.0), (330.0, bad))
  neighbors = [
    Neighbor { pitch_hz: 660.0, tolerance_cents: 20.0 },
    Neighbor { pitch_hz, tolerance_cents },
  ]
  recording = Recording { samples: strike(), sample_rate: rate, bits: 16 }
  expect accept(recording, Note {
    pitch_hz: 440.0,
    targets: octave,
    neighbors,
  }) fails :bad_neighbor(1)
}

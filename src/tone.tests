import ./studio { Played, rate, rounded, sound, tones_of }

const note = [
  Played { hz: 440.0, amplitude: 3000.0, decay: 2.0, phase: -2.0 },
  Played { hz: 1320.5, amplitude: 6000.0, decay: 40.0, phase: 1.0 },
  Played { hz: 880.3, amplitude: 500.0, decay: 5.0, phase: 0.5 },
]

test "tones are ranked by energy, and described as they were at the onset" {
  tones = fit_tones(rounded(sound(note, noise: 2.0)), rate)
  expect tones.size == 3
  for rank, tone in tones {
    played = note[rank]
    expect tone.rank == rank and tone.frequency_hz.is_near(played.hz, 0.01)
    expect (tone.amplitude / played.amplitude - 1.0).abs() < 0.002
    expect (tone.decay / played.decay - 1.0).abs() < 0.002
    expect (tone.phase - played.phase).abs() < 0.002
  }
}

test "a slow attack makes no extra tones" {
  sudden = sound(note, noise: 2.0)
  gradual = List.filled_by(sudden.size, at => sudden[at] * min(F64(at) / 40.0, 1.0))
  expect fit_tones(rounded(gradual), rate).size == 3
}

test "playback is the tones' formula, rounded, after the onset" {
  expect play(tones_of(note), rate, 100, 100 + rate) == rounded(sound(note, lead: 100))
}

test "playback that ends before the onset is silent" {
  expect play(tones_of(note), rate, 100, 3) == [0, 0, 0]
}

test "playback that's too loud for 32 bits stops at its limit" {
  loud = tones_of([Played { hz: 4000.0, amplitude: 1e12, decay: 0.0 }])
  expect play(loud, rate, 0, 2) == [1_073_741_824, -1_073_741_824]
}

test "an octave is 1,200 cents, and a pure fifth is 702" {
  expect cents_from(440.0, 220.0) == -1200.0
  expect cents_from(440.0, 660.0).round() == 702.0
}

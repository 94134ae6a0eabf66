import ./studio { Played, rate, rounded, sound, tones_of }

const note = [
  Played { hz: 440.0, amplitude: 3000.0, decay: 2.0, phase: -2.0 },
  Played { hz: 1320.5, amplitude: 6000.0, decay: 40.0, phase: 1.0 },
  Played { hz: 880.3, amplitude: 500.0, decay: 5.0, phase: 0.5 },
]

test "tones are ranked by energy, and described as they were at the onset" {
  tones = fit_tones(rounded(sound(note, noise: 2.0)), rate)
  expect tones.size == 3
  for rank, tone in tones {
    played = note[rank]
    expect tone.rank == rank and tone.frequency_hz.is_near(played.hz, 0.01)
    expect (tone.amplitude / played.amplitude - 1.0).abs() < 0.002
    expect (tone.decay / played.decay - 1.0).abs() < 0.002
    expect (tone.phase - played.phase).abs() < 0.002
  }
}

test "a slow attack makes no extra tones" {
  sudden = sound(note, noise: 2.0)
  gradual = List.filled_by(sudden.size, at => sudden[at] * min(F64(at) / 40.0, 1.0))
  expect fit_tones(rounded(gradual), rate).size == 3
}

test "a tone's height above the noise is measured to within 2 dB, on average" {
  // Its energy is 1e9, and this noise would give it 2e4. That's 47 dB.
  tone = Played { hz: 500.0, amplitude: 1000.0, decay: 2.0 }
  heights = List.filled_by(20, seed => {
    fit_tones(rounded(sound([tone], seconds: 2.0, noise: 100.0, seed: u64(seed))), rate)[0].snr_db
  })

  expect 45.0 < heights.sum() / 20.0 < 49.0
}

test "a tone has an amplitude of at least one step" {
  (amplitude, count) = each((1.2, 1), (0.8, 0))
  faint = sound([Played { hz: 500.0, amplitude, decay: 1.0 }], noise: 0.5)
  expect fit_tones(rounded(faint), rate).size == count
}

test "a tone decays by at most 100 per second" {
  (decay, count) = each((95.0, 1), (105.0, 0))
  brief = sound([Played { hz: 1500.0, amplitude: 9000.0, decay }], noise: 2.0)
  expect fit_tones(rounded(brief), rate).size == count
}

test "however low the noise, a tone has to be within 85 dB of the whole strike" {
  (below_db, count) = each((83.0, 2), (87.0, 1))
  loud = Played { hz: 440.0, amplitude: 4e6, decay: 2.0 }
  faint = Played { hz: 1500.0, amplitude: 4e6 / 10.0.pow(below_db / 20.0), decay: 2.0 }
  expect fit_tones(rounded(sound([loud, faint], noise: 1.0)), rate).size == count
}

test "playback is the tones' formula, rounded, after the onset" {
  expect play(tones_of(note), rate, 100, 100 + rate) == rounded(sound(note, lead: 100))
}

test "a gliding tone is played by its formula too" {
  gliding = note.map(tone => Played { ..tone, glide_cents: each(40.0, -30.0) })
  expect play(tones_of(gliding), rate, 100, 100 + rate) == rounded(sound(gliding, lead: 100))
}

test "playback that ends before the onset is silent" {
  expect play(tones_of(note), rate, 100, 3) == [0, 0, 0]
}

test "playback that's too loud for 32 bits stops at its limit" {
  loud = tones_of([Played { hz: 4000.0, amplitude: 1e12, decay: 0.0 }])
  expect play(loud, rate, 0, 2) == [1_073_741_824, -1_073_741_824]
}

test "an octave is 1,200 cents, and a pure fifth is 702" {
  expect cents_from(440.0, 220.0) == -1200.0
  expect cents_from(440.0, 660.0).round() == 702.0
}

test "tones were ringing back to where they began, and not in the hiss before that" {
  struck = Played { hz: 440.0, amplitude: 1000.0, decay: 2.0 }
  lead = rounded(sound([struck], seconds: 0.1, noise: 3.0, lead: each(0, 5, 3000)))

  // That's a whole number of cycles.
  later = Tone { ..tones_of([struck])[0], amplitude: 1000.0 * (-0.2).exp() }
  expect ringing_before([later], lead, 0.0, rate) == 800
  expect ringing_before([], lead, 0.0, rate) == 0
}

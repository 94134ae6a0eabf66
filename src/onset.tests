import ./studio { Played, Session, rate, rounded, sample_at, sound, the_d }

test "the onset is found to within 3 ms, in quiet or in noise" {
  lead = each(0, 40, 3000)
  tone = Played { hz: each(70.0, 900.0), amplitude: 2000.0, decay: 3.0, phase: each(0.0, 1.57) }
  samples = rounded(sound([tone], seconds: 0.3, noise: each(0.0, 300.0), lead))
  expect (find_onset(samples, rate) - lead).abs() <= 24
}

test "a recorder's offset doesn't hide the onset" {
  strike = sound([Played { hz: 440.0, amplitude: 200.0, decay: 3.0 }], noise: 2.0, lead: 1000)
  expect find_onset(rounded(strike.map(value => value + 5000.0)), rate) == 1000
}

test "noise that happens to peak at its very end has no onset" {
  expect find_onset(rounded(sound([], noise: 100.0) + [450.0]), rate) == 0
}

test "an onset takes twice the power" {
  (power, is_strike) = each((2.3, true), (1.7, false))
  tone = Played { hz: 2400.0, amplitude: 1000.0, decay: 0.0 }
  louder = Played { ..tone, amplitude: 1000.0 * power.sqrt() }
  samples =
    rounded(sound([tone], 0.1, sample_rate: 48_000) + sound([louder], 0.1, sample_rate: 48_000))

  // The quiet part's last sample is near its peak, and so is as loud as what follows.
  expect find_onset(samples, 48_000) == if is_strike { 4799 } else { 0 }
}

test "a sound before the strike is passed over, unless it's long or the strike is hardly louder" {
  // The first two have 1/12 and 1/8 of the strike's energy. The others are 1/36 and 1/25 as loud.
  (level, length, gap, is_passed) =
    each((500, 666, 400, true), (707, 500, 400, false), (167, 800, 0, true), (200, 800, 0, false))

  square = [(0, 80_000), (level, length), (0, gap), (1000, 2000)].flat_map(
    ((height, size)) => List.filled_by(size, at => i32(height * (at % 2 * 2 - 1)))
  )

  expect find_onset(square, rate) == 80_000 + if is_passed { length + gap } else { 0 }
}

test "a steady tone that has stopped is passed over, however loud it was" {
  (from, to) = each((0.0, 1.2), (0.3, 1.45), (1.0, 1.1))
  session = Session(2.5).beep(each(65.0, 881.0), 12_000.0, from, to).strike(1.5, the_d, 0.3)
  expect find_onset(session.samples(), rate) == sample_at(1.5)
}

test "a tone that a hand has stopped is passed over only if it had less energy than the strike" {
  (strength, onset) = each((3000.0, 1.5), (9000.0, 0.2))
  pan = [Played { hz: 883.0, amplitude: strength, decay: 0.5 }]
  session = Session(2.5).strike(0.2, pan).damp(1.2).strike(1.5, the_d)
  expect find_onset(session.samples(), rate) == sample_at(onset)
}

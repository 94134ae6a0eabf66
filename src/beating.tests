fn tone(frequency_hz: F64, amplitude: F64, decay: F64) -> Tone {
  Tone { rank: 0, frequency_hz, amplitude, decay, phase: 0.0, snr_db: 40.0 }
}

test "a pair beats at its difference, as deeply as its amplitudes are alike" {
  decay = each(0.0, 2.0)
  beat = find_beat(tone(440.0, 1000.0, decay), tone(437.0, 250.0, decay)) else panic("no beat")
  expect beat.with_hz == 437.0 and beat.rate_hz == 3.0 and beat.depth.is_near(0.25, 1e-9)
}

test "a weak tone that outlasts a strong one beats fully as they cross" {
  expect find_beat(tone(440.0, 1000.0, 6.0), tone(443.0, 80.0, 1.0)) is some(beat)
    and beat.depth > 0.999
}

test "there's no beat that's too shallow, too slow or too fast to hear" {
  other = each(
    tone(443.0, 90.0, 2.0),
    tone(440.0, 1000.0, 2.0),
    tone(440.2, 1000.0, 2.0),
    tone(497.0, 1000.0, 2.0),
  )
  expect find_beat(tone(440.0, 1000.0, 2.0), other) is none
}

test "tones beat until they're 38 Hz plus 4.2% apart" {
  (hz, limit) = each((100.0, 42.2), (1000.0, 80.0))
  expect find_beat(tone(hz, 1000.0, 2.0), tone(hz + limit - 0.1, 1000.0, 2.0)) is not none
  expect find_beat(tone(hz, 1000.0, 2.0), tone(hz + limit + 0.1, 1000.0, 2.0)) is none
}

test "a gain makes up for a quiet recording" {
  expect find_beat(tone(440.0, 1000.0, 2.0), tone(443.0, 5.0, 2.0), 100.0) is some(beat)
    and beat.depth.is_near(0.5, 1e-9)
}

test "the deepest of several beats is chosen" {
  tones = [tone(440.0, 1000.0, 2.0), tone(441.0, 300.0, 2.0), tone(435.0, 600.0, 2.0)]
  expect deepest_beat(tones[0], tones)?.with_hz == 435.0
}

// Listens to the pair a millisecond at a time.
fn plain_depth(a: Tone, b: Tone) -> F64 {
  var time = 0.5 / (a.frequency_hz - b.frequency_hz).abs(), depth = 0.0
  loop {
    (x, y) = (a.amplitude * (-a.decay * time).exp(), b.amplitude * (-b.decay * time).exp())
    if max(x, y) < max(a.amplitude, b.amplitude) / 31.62 { return depth }
    depth = max(depth, min(x, y) / max(x, y))
    time += 0.001
  }
}

test "the depth is what listening would find, from either tone" {
  a = tone(440.0, 1000.0, each(1.0, 4.0, 12.0))
  b = tone(each(440.3, 442.0, 460.0), each(8.0, 150.0, 900.0), each(1.0, 3.0, 20.0))
  expected = plain_depth(a, b)
  for beat in [find_beat(a, b), find_beat(b, a)] {
    expect if beat is some(heard) { heard.depth.is_near(expected, 0.02) } else { expected < 0.1 }
  }
}

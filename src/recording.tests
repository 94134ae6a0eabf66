import ./studio { Played, rate, rounded, sound }

test "a sample at full scale is clipping, at any depth" {
  (bits, highest) = each((8, i32(127)), (16, i32(32_767)), (24, i32(8_388_607)))
  expect find_clipping([0, highest - 1, 1 - highest, 0], bits) is none
  expect find_clipping([0, 5, each(highest, highest + 1, -highest, -highest - 1), 0], bits) == 2
}

test "clipping is found after the level has been turned down" {
  loud = sound(
    [Played { hz: 440.0, amplitude: 60_000.0, decay: 4.0, phase: -1.5 }],
    noise: 3.0,
    lead: 100,
  )
  (low, high) = each((-32_768.0, 32_767.0), (-1e9, 32_767.0), (-32_768.0, 1e9))
  expect find_clipping(rounded(loud.map(value => 0.4 * value.clamp(low, high))), 16) is not none
}

test "a quiet, low note that rests on its peak isn't clipped, even if it was widened" {
  quiet = rounded(sound([
    Played { hz: 30.0, amplitude: each(5.0, 40.0, 300.0), decay: 0.1, phase: -1.5 },
  ]))
  expect find_clipping(quiet, 16) is none
  expect find_clipping(quiet.map(sample => sample * 256), 24) is none
}

test "silence isn't clipped, and has no onset" {
  silence = List.filled(each(0, 1, 500), i32(7))
  expect find_clipping(silence, 16) is none
  expect find_onset(silence, rate) == 0
}

test "the onset is found to within 3 ms, in quiet or in noise" {
  lead = each(0, 40, 3000)
  tone = Played { hz: each(70.0, 900.0), amplitude: 2000.0, decay: 3.0, phase: each(0.0, 1.57) }
  samples = rounded(sound([tone], seconds: 0.3, noise: each(0.0, 300.0), lead))
  expect (find_onset(samples, rate) - lead).abs() <= 24
}

test "a recorder's offset doesn't hide the onset" {
  strike = sound([Played { hz: 440.0, amplitude: 200.0, decay: 3.0 }], noise: 2.0, lead: 1000)
  expect find_onset(rounded(strike.map(value => value + 5000.0)), rate) == 1000
}

test "noise that happens to peak at its very end has no onset" {
  expect find_onset(rounded(sound([], noise: 100.0) + [450.0]), rate) == 0
}

import math { tau }
import ./ringing { only_ringing }
import ./studio { Played, rate, rounded, sound }

fn tones_in(signal: [F64]) -> List<Played> {
  found = find_waves(rounded(signal).map(sample => F64(sample)), rate, :strike)
  only_ringing(found, signal.size, rate)
    .map(each => Played {
      hz: each.wave.pole.frequency * F64(rate) / tau,
      amplitude: each.wave.amplitude.power().sqrt(),
      decay: each.wave.pole.decay * F64(rate),
    })
    .sorted_by(tone => tone.hz)
}

// Expects just these tones, with amplitudes and decays that are within `share` of the truth.
fn expect_tones(signal: [F64], played: [Played], hz: F64, share: F64) {
  found = tones_in(signal)
  expect found.size == played.size
  for index, tone in played {
    expect (found[index].hz - tone.hz).abs() < hz
    expect (found[index].amplitude / tone.amplitude - 1.0).abs() < share
    expect (found[index].decay / tone.decay - 1.0).abs() < share
  }
}

const note = [
  Played { hz: 293.7, amplitude: 9000.0, decay: 2.5 },
  Played { hz: 587.9, amplitude: 5000.0, decay: 4.0, phase: 1.0 },
  Played { hz: 880.2, amplitude: 300.0, decay: 9.0, phase: 2.0 },
  Played { hz: 1533.0, amplitude: 2000.0, decay: 45.0, phase: 3.0 },
]

test "a note's tones are found, and no others, with or without noise" {
  expect_tones(sound(note, noise: each(0.0, 5.0)), note, hz: 0.05, share: 0.01)
}

test "a close pair is separated, whatever its phases" {
  pair = [
    Played { hz: 440.0, amplitude: 4000.0, decay: 2.0 },
    Played {
      hz: 440.0 + each(0.5, 1.0, 4.0),
      amplitude: each(400.0, 4000.0),
      decay: 3.0,
      phase: each(0.0, 1.5, 3.1),
    },
  ]

  expect_tones(sound(pair, seconds: 1.5, noise: 2.0), pair, hz: 0.02, share: 0.03)
}

test "a pair of like tones is separated, even if they begin by canceling" {
  pair = [
    Played { hz: 440.0, amplitude: 3300.0, decay: 1.95 },
    Played { hz: 440.67, amplitude: 3370.0, decay: 2.06, phase: 2.5 + 0.05 * F64(each(0..25)) },
  ]

  expect_tones(sound(pair, seconds: each(1.0, 1.7), noise: 3.0), pair, hz: 0.02, share: 0.03)
}

test "a cluster of three is separated" {
  cluster = [
    Played { hz: 522.0, amplitude: 1000.0, decay: 3.0 },
    Played { hz: 523.5, amplitude: 4000.0, decay: 2.0, phase: 2.0 },
    Played { hz: 525.5, amplitude: 2000.0, decay: 4.0, phase: 4.0 },
  ]

  expect_tones(sound(cluster, noise: 2.0), cluster, hz: 0.02, share: 0.03)
}

test "a tone is found 60 dB below its neighbor" {
  pair = [
    Played { hz: 440.0, amplitude: 20_000.0, decay: 3.0 },
    Played { hz: 446.0, amplitude: 20.0, decay: 2.0 },
  ]
  expect_tones(sound(pair, noise: 1.0), pair, hz: 0.02, share: 0.05)
}

test "a tone is kept if it's well above the noise, and dropped if it isn't" {
  // These are 21 and 9 dB above it.
  tones = [
    Played { hz: 500.0, amplitude: 50.0, decay: 2.0 },
    Played { hz: 900.0, amplitude: 12.5, decay: 2.0 },
  ]
  expect_tones(sound(tones, noise: 100.0, seed: each(1, 2, 3)), tones[..1], hz: 0.2, share: 0.5)
}

test "silence, hiss, rumble and a knock have no tones" {
  hiss = sound([], noise: 300.0, seed: each(1, 2, 3))
  var rumble = copy hiss
  for at in 1..rumble.size { rumble[at] += 0.99 * rumble[at - 1] }
  knock = List.filled_by(hiss.size, at => hiss[at] * (0.01 + 20.0 * (-F64(at) / 100.0).exp()))
  for signal in [sound([]), hiss, rumble, knock] { expect tones_in(signal).is_empty() }
}

test "rounding a pure tone, or an offset, makes no other tones" {
  tone = Played { hz: each(400.0, 440.0, 1000.0), amplitude: each(30.0, 20_000.0), decay: 8.0 }
  expect_tones(
    sound([tone], seconds: 1.5).map(value => value + 700.0),
    [tone],
    hz: 0.02,
    share: 0.01,
  )
}

test "a tone that swells before it fades isn't lost" {
  var signal = sound(note[..2], noise: each(1.0, 3.0, 30.0), seed: each(1, 2, 3))
  for at in 0..signal.size {
    time = F64(at) / F64(rate)
    signal[at] += 20_000.0 * time * (-6.0 * time).exp() * (tau * 881.5 * time).sin()
  }

  expect tones_in(signal).any(tone => tone.hz.is_near(881.5, 0.2))
}

test "a bass pan's many brief tones don't hide each other" {
  crowd = List.filled_by(20, at => Played {
    hz: 100.3 * F64(at + 1),
    amplitude: 1000.0,
    decay: min(5.0 + 2.0 * F64(at), 30.0),
    phase: F64(at * at),
  })

  expect_tones(sound(crowd, noise: 3.0), crowd, hz: 0.05, share: 0.01)
}

test "a fading band of noise isn't fitted away and taken for tones" {
  var band = sound([], seconds: 1.5, noise: 1000.0, seed: u64(each(0..60)))
  for at in 1..band.size { band[at] += 0.88 * band[at - 1] }
  hiss = sound([], seconds: 1.5, noise: 3.0, seed: 99)
  expect tones_in(List.filled_by(band.size, at => hiss[at] + band[at] * (-F64(at) / 500.0).exp()))
    .is_empty()
}

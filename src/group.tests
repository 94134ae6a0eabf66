import math { tau }
import ./studio { Played, rate, sound }

fn pole_of(hz: F64, decay: F64) -> Pole {
  Pole { frequency: tau * hz / F64(rate), decay: decay / F64(rate) }
}

fn fitted(poles: [Pole], signal: [F64]) -> Group {
  Group.fit(poles, signal, 0.01, 1e-4) else panic("no fit")
}

fn is_played(wave: Wave, tone: Played) -> Bool {
  expected = Complex { im: tone.phase }.exp().scaled(tone.amplitude)
  (wave.pole.frequency * F64(rate) / tau - tone.hz).abs() < 1e-4
    and (wave.pole.decay * F64(rate) - tone.decay).abs() < 1e-3
    and wave.amplitude.minus(expected).power() < 0.01
}

test "one wave is found from a rough guess" {
  tone = Played {
    hz: each(31.0, 440.0, 3900.0),
    amplitude: 1000.0,
    decay: each(0.0, 3.0, 20.0),
    phase: 2.0,
  }

  expect is_played(fitted([pole_of(tone.hz + 0.4, 6.0)], sound([tone])).waves[0], tone)
}

test "a pair that's closer than one bin of a spectrum is separated" {
  low = Played { hz: 440.0, amplitude: 1000.0, decay: 2.0, phase: each(0.0, 1.5, 3.0) }
  high = Played { hz: 440.6, amplitude: 600.0, decay: 3.0 }
  group = fitted([pole_of(439.7, 1.5), pole_of(441.0, 1.5)], sound([low, high]))
  expect is_played(group.waves[0], low) and is_played(group.waves[1], high)
}

test "two waves with one pole can't be told apart" {
  signal = sound([Played { hz: 440.0, amplitude: 1000.0, decay: 2.0 }])
  expect Group.at([pole_of(440.0, 2.0), pole_of(440.0, 2.0)], signal) is none
}

test "the halves of a tone that was split in two have almost no energy of their own" {
  signal = sound([
    Played { hz: 440.0, amplitude: 1000.0, decay: 2.0 },
    Played { hz: 500.0, amplitude: 100.0, decay: 2.0 },
  ])
  group = Group.at([pole_of(439.99, 2.0), pole_of(440.01, 2.0), pole_of(500.0, 2.0)], signal)
    else panic("no fit")
  expect group.own_energy(each(0, 1)) is some(half) and half < 1e-5 * group.explained
  expect group.own_energy(2) is some(whole) and whole > 0.99 * group.waves[2].energy(signal.size)
}

test "silence, and a group of no waves, explain nothing" {
  expect fitted([pole_of(440.0, 2.0)], sound([])).explained == 0.0
  expect fitted([], sound([], noise: 1.0)).explained == 0.0
}

test "a fit can start from waves that cancel too much, and ends with ones that don't" {
  swell = [
    Played { hz: 440.0, amplitude: 90_000.0, decay: 2.0 },
    Played { hz: 440.0, amplitude: -90_000.0, decay: 2.1 },
  ]

  signal = sound(swell)
  group = fitted([pole_of(440.0, 2.0), pole_of(440.0, 2.1)], signal)
  expect group.explained > 0.999 * signal.sum(value => value * value)
  expect group.waves.sum(wave => wave.energy(signal.size)) <= 30.0 * group.explained
}

import math { tau }
import ./studio { Played, rate, sound }

fn wave_of(tone: Played) -> Wave {
  pole = Pole { frequency: tau * tone.hz / F64(rate), decay: tone.decay / F64(rate) }
  sharpness = 2.0.pow(tone.glide_cents / 1200.0) - 1.0
  Wave {
    pole,
    amplitude: Complex { im: tone.phase }.exp().scaled(tone.amplitude),
    bend: Bend { frequency: sharpness * pole.frequency, decay: 2.0 * pole.decay },
  }
}

const sharp = Played { hz: 440.0, amplitude: 1000.0, decay: 3.0, phase: 1.0, glide_cents: 30.0 }

test "a band has the energy of its sound, whether that's in a wave or in the residual" {
  signal = sound([sharp])
  known = Wave { ..wave_of(sharp), amplitude: wave_of(sharp).amplitude.scaled(each(0.0, 1.0)) }
  var residual = copy signal
  known.subtract_from(edit residual)
  band = Band.around([known], residual, noise: 1.0)
  energy = signal.sum(value => value * value)
  expect (band.left_by([]) / energy).is_near(1.0, 0.03)
  expect band.left_by([wave_of(sharp)]) < 1e-3 * energy
}

test "a glide is found from a guess, whether it starts sharp or flat" {
  played = wave_of(Played { ..sharp, hz: each(65.0, 3000.0), glide_cents: each(-40.0, 5.0, 40.0) })
  band = Band.around([played], List.filled(rate, 0.0), noise: 1e-3)
  guess = band.likeliest(band.guesses([]), []) else panic("no guess")
  fit = band.fit([guess])
  expect fit.misfit < 1e-9 * band.left_by([])
  expect (fit.waves[0].pole.frequency / played.pole.frequency).is_near(1.0, 1e-7)
}

test "the wrong pitch leaves a large misfit, but no error in loudness" {
  band = Band.around([wave_of(sharp)], List.filled(rate, 0.0), noise: 1.0)
  steady = Wave { ..wave_of(sharp), bend: none }
  expect band.left_by([steady]) > band.left_by([])
  expect band.loudness_error([steady]) < 1e-9
}

test "silence has no guess" {
  band = Band.around(
    [wave_of(Played { ..sharp, amplitude: 0.0 })],
    List.filled(each(1, 300), 0.0),
    noise: 1.0,
  )
  expect band.guesses([]).is_empty() and band.likeliest([wave_of(sharp)], []) is none
}

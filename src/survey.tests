import ./studio { Played, rate, sound }

fn survey_of(signal: [F64]) -> Survey {
  Survey.of(signal, 100.0 / F64(rate), fourier_for(signal.size))
}

fn mean_noise(survey: Survey, decay: F64) -> F64 {
  List
      .filled_by(20, at => survey.noise_at(Pole {
        frequency: 0.5 + 0.1 * F64(at),
        decay: decay / F64(rate),
      }))
      .sum()
    / 20.0
}

test "white noise is measured at its level, and has no peaks" {
  survey = survey_of(sound([], noise: 10.0, seed: each(1, 2, 3)))
  expect 150.0 < mean_noise(survey, each(0.0, 10.0, 100.0)) < 350.0  // Its true level is 200.
  expect survey.peaks(30.0).is_empty()
}

test "a knock is louder to a brief tone than to a long one" {
  survey = survey_of(sound([], seconds: 0.02, noise: 1000.0) + sound([], noise: 1.0))
  expect mean_noise(survey, 100.0) > 10.0 * mean_noise(survey, 0.0)
  expect survey.peaks(30.0).is_empty()
}

test "the strongest peak is at the tone, with nearly all of its energy" {
  signal =
    sound([Played { hz: 700.3, amplitude: 500.0, decay: each(0.0, 3.0, 12.0, 60.0) }], noise: 1.0)
  peak = survey_of(signal).peaks(30.0)[0]
  expect (peak.pole.frequency - tau * 700.3 / F64(rate)).abs()
    < cell_width(peak.pole.decay, signal.size) / 2.0
  expect 0.7 < peak.energy / signal.sum(value => value * value) < 1.05
}

test "silence has no peaks" {
  expect survey_of(List.filled(each(1, 300), 0.0)).peaks(1.0).is_empty()
}

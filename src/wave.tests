import random

fn any_pole() -> Pole {
  Pole { frequency: each(0.0, 1e-7, 0.3, 3.0), decay: each(0.0, 0.002, 0.1) }
}

fn any_length() -> Size { each(0, 1, 256, 777) }

// Returns the sum of `weight(n) * exp(exponent * n)`, a term at a time.
fn plain_sum(pole: Pole, length: Size, weight: fn(Int) -> F64) -> Complex {
  var re = 0.0, im = 0.0
  for time in 0..length {
    size = weight(time) * (-pole.decay * F64(time)).exp()
    re += size * (pole.frequency * F64(time)).cos()
    im += size * (pole.frequency * F64(time)).sin()
  }

  Complex { re, im }
}

fn agree(a: Complex, b: Complex) -> Bool {
  a.minus(b).power().sqrt() <= 1e-9 * (1.0 + b.power().sqrt())
}

test "a wave is played as its formula says, and has the energy of those samples" {
  (pole, length) = (any_pole(), any_length())
  wave = Wave { pole, amplitude: Complex { re: 3.0, im: -4.0 } }
  var signal = List.filled(length, 0.0)
  wave.add_to(edit signal)
  for time, value in signal {
    angle = pole.frequency * F64(time)
    expected = (-pole.decay * F64(time)).exp() * (3.0 * angle.cos() + 4.0 * angle.sin())
    expect (value - expected).abs() < 1e-11
  }

  expect (wave.energy(length) - signal.sum(value => value * value)).abs() < 1e-8
  wave.subtract_from(edit signal)
  expect signal.all(value => value == 0.0)
}

test "a wave is the same sound from any other time" {
  bend = each(none, some(Bend { frequency: -0.01, decay: 0.004 }))
  wave = Wave { pole: any_pole(), amplitude: Complex { re: 3.0, im: -4.0 }, bend }
  start = each(-80.0, 300.0)
  expect agree(wave.from(start).at(50.0), wave.at(start + 50.0))
}

test "the moments are the plain sums" {
  var rng = random.new(5)
  (pole, signal) = (any_pole(), List.filled_by(any_length(), _ => rng.normal()))
  for order, moment in pole.moments(signal) {
    expect agree(moment, plain_sum(pole, signal.size, time => signal[time] * F64(time).powi(order)))
  }
}

test "the power sums are the plain sums" {
  (pole, length) = (any_pole(), any_length())
  for order, sum in power_sums(pole.exponent(), length) {
    expect agree(sum, plain_sum(pole, length, time => F64(time).powi(order)))
  }
}

test "reading a piece once gives exactly what two dot products do" {
  one = Pole { frequency: 0.3, decay: 0.001 }.first_block()
  other = Pole { frequency: 1.7, decay: 0.02 }.first_block()
  piece = List.filled_by(each(100, block_size), at => 9000.0 * F64(at * at).sin())
  expect dots(one, other, piece) == (one.dot(piece), other.dot(piece))
}

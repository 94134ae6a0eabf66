import math { tau }

fn plain_power(signal: [F64], size: Size, bin: Int) -> F64 {
  var re = 0.0, im = 0.0
  for at, value in signal {
    angle = tau * F64(at * bin) / F64(size)
    re += value * angle.cos()
    im += value * angle.sin()
  }

  re * re + im * im
}

test "the powers are those of the plain transform" (samples: List<i8>) {
  signal = samples.map(sample => F64(sample))
  size = size_for(signal.size) * each(1, 4)
  powers = Fourier.new(size * each(1, 2)).powers(signal, size)
  expect powers.size == size / 2
  for bin, power in powers { expect (power - plain_power(signal, size, bin)).abs() < 1e-4 }
}

test size_for {
  0    => 2
  1024 => 1024
  1025 => 2048
}

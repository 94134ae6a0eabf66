// The fast Fourier transform of real signals.
import math { pi }
import ./complex { Complex }

// The roots of unity for transforms of up to some size. The butterflies that span `half` items use
// those in `half..2 * half`, which go halfway around the circle.
pub type Fourier { cosines: List<F64>, sines: List<F64> }

// Returns the smallest size of transform that holds `length` samples.
pub fn size_for(length: Int) -> Size {
  var size: Size = 2
  while size < length { size *= 2 }
  size
}

pub fn Fourier.new(max_size: Size) -> Fourier {
  require max_size == size_for(max_size)

  var cosines = List.filled(max_size, 0.0), sines = List.filled(max_size, 0.0)
  half = max_size / 2
  for at in 0..half {
    angle = -pi * F64(at) / F64(half)
    (cosines[half + at], sines[half + at]) = (angle.cos(), angle.sin())
  }

  for at in reverse 1..half { (cosines[at], sines[at]) = (cosines[2 * at], sines[2 * at]) }
  Fourier { cosines, sines }
}

// Pads the signal with zeros to `size`, and returns the squared magnitude of each bin below half
// the sample rate.
pub fn Fourier.powers(self, signal: [F64], size: Size) -> List<F64> {
  require size == size_for(size), signal.size <= size <= @cosines.size

  // The even and the odd samples go through one complex transform of half the size.
  half = size / 2
  var re = List.filled(half, 0.0), im = List.filled(half, 0.0)
  for at, value in signal {
    if at % 2 == 0 { re[at / 2] = value } else { im[at / 2] = value }
  }

  @transform(edit re, edit im)
  bits = u64(half).trailing_zeros()
  List.filled_by(half, bin => {
    (up, down) = (reversed_bits(bin, bits), reversed_bits((half - bin) % half, bits))
    rising = Complex { re: re[up], im: im[up] }
    falling = Complex { re: re[down], im: -im[down] }
    turn = Complex { re: @sines[half + bin], im: -@cosines[half + bin] }
    rising.plus(falling).plus(rising.minus(falling).times(turn)).power() / 4.0
  })
}

fn reversed_bits(index: Int, bits: Int) -> Int {
  if bits == 0 { 0 } else { Int(u64(index).reverse_bits() >> (64 - bits)) }
}

// Leaves each bin at the index that has its bits reversed.
simd fn Fourier.transform(self, edit re: [F64], edit im: [F64]) {
  var half = re.size / 2
  while half >= 1 {
    (cosines, sines) = (@cosines[half..2 * half], @sines[half..2 * half])
    for start in 0..re.size by 2 * half {
      (middle, end) = (start + half, start + 2 * half)
      butterflies(
        edit re[start..middle],
        edit im[start..middle],
        edit re[middle..end],
        edit im[middle..end],
        cosines,
        sines,
      )
    }

    half /= 2
  }
}

inline fn butterflies(
  edit low_re: [F64],
  edit low_im: [F64],
  edit high_re: [F64],
  edit high_im: [F64],
  cosines: [F64],
  sines: [F64],
) {
  require low_re.size == cosines.size, low_im.size == cosines.size, sines.size == cosines.size
  require high_re.size == cosines.size, high_im.size == cosines.size

  for at in 0..cosines.size {
    (re, im) = (low_re[at] - high_re[at], low_im[at] - high_im[at])
    low_re[at] += high_re[at]
    low_im[at] += high_im[at]
    high_re[at] = re * cosines[at] - im * sines[at]
    high_im[at] = re * sines[at] + im * cosines[at]
  }
}

// Decaying sine waves, and the loops that play them and measure them against a signal. Time is
// counted in samples.
import math
import ./complex { Complex }

// A wave's frequency, in radians per sample, and its decay, in nepers per sample.
pub data Pole { frequency: F64, decay: F64 }

// At time n, its value is the real part of `amplitude * exp(pole.exponent() * n)`, turned by the
// phase that any bend has added. The pole has the frequency that it settles at.
pub data Wave { pole: Pole, amplitude: Complex, bend: Bend? = none }

// A glide in these units. At time n, it adds `frequency * exp(-decay * n)` to a wave's frequency.
pub data Bend { frequency: F64, decay: F64 }

pub fn Bend.phase_at(self, time: F64) -> F64 { -@frequency * (-@decay * time).expm1() / @decay }

// Returns the complex number whose real part is the wave's value.
pub fn Wave.at(self, time: F64) -> Complex {
  turn = Complex { im: @bend?.phase_at(time) else 0.0 }
  @amplitude.times(@pole.exponent().scaled(time).plus(turn).exp())
}

pub fn sum_at(waves: [Wave], time: F64) -> Complex {
  var sum = Complex {}
  for wave in waves { sum = sum.plus(wave.at(time)) }
  sum
}

// These are the ends of the range of frequencies that it passes through.
pub fn Wave.lowest(self) -> F64 { @pole.frequency + min(@bend?.frequency else 0.0, 0.0) }
pub fn Wave.highest(self) -> F64 { @pole.frequency + max(@bend?.frequency else 0.0, 0.0) }

// Returns how far apart their ranges are. It's negative if they overlap.
pub fn gap_between(a: Wave, b: Wave) -> F64 {
  max(a.lowest() - b.highest(), b.lowest() - a.highest())
}

// Returns the same sound, with its time counted from `time`.
pub fn Wave.from(self, time: F64) -> Wave {
  bend = @bend.map(bend => Bend { ..bend, frequency: bend.frequency * (-bend.decay * time).exp() })
  Wave { pole: @pole, amplitude: @at(time), bend }
}

pub fn Pole.exponent(self) -> Complex { Complex { re: -@decay, im: @frequency } }

fn Pole.at(self, time: Int) -> Complex { @exponent().scaled(F64(time)).exp() }

// A wave that has faded by this many nepers is below a billionth of a step, even at 24 bits.
const faded = 37.0

// Returns how many of the first `length` samples the wave still matters in.
fn Pole.span(self, length: Size) -> Int {
  if @decay * F64(length) > faded { (faded / @decay).to_int_clamped(0, length) } else { length }
}

// Every block of a wave is its first block times a complex number. So the loops below only need a
// table of that block, which makes them vector code and keeps rounding errors from building up.
const block_size = 256

type Block { re: [F64; block_size], im: [F64; block_size] }

fn Pole.first_block(self) -> Block {
  var block = Block { re: [0.0; block_size], im: [0.0; block_size] }, value = Complex { re: 1.0 }
  step = @at(1)
  for time in 0..block_size {
    (block.re[time], block.im[time]) = (value.re, value.im)
    value = value.times(step)
  }

  block
}

pub simd fn Wave.add_to(self, edit signal: [F64]) {
  span = @pole.span(signal.size)
  if @bend is not none {
    for time in 0..span { signal[time] += @at(F64(time)).re }
    return
  }

  block = @pole.first_block()
  for start in 0..span by block_size {
    amplitude = @amplitude.times(@pole.at(start))
    edit piece = signal[start..min(start + block_size, span)]
    for time in 0..piece.size {
      piece[time] += amplitude.re * block.re[time] - amplitude.im * block.im[time]
    }
  }
}

pub fn sum_of(waves: [Wave], length: Size) -> List<F64> {
  var sound = List.filled(length, 0.0)
  for wave in waves { wave.add_to(edit sound) }
  sound
}

pub fn Wave.negated(self) -> Wave { Wave { ..self, amplitude: @amplitude.scaled(-1.0) } }

pub fn Wave.subtract_from(self, edit signal: [F64]) { @negated().add_to(edit signal) }

// A bend changes this too little to count.
pub fn Wave.energy(self, length: Size) -> F64 {
  steady = power_sums(Complex { re: -2.0 * @pole.decay }, length)[0].re * @amplitude.power()
  ripple = power_sums(@pole.exponent().scaled(2.0), length)[0].times(@amplitude.times(@amplitude))
  (steady + ripple.re) / 2.0
}

// Returns the sums of `signal[n] * exp(exponent * n)`, and of the same terms times n.
pub simd fn Pole.moments(self, signal: [F64]) -> [Complex; 2] {
  block = @first_block()
  var ramped = copy block
  for time in 0..block_size {
    ramped.re[time] *= F64(time)
    ramped.im[time] *= F64(time)
  }

  var sums = [Complex {}; 2]
  span = @span(signal.size)
  for start in 0..span by block_size {
    piece = signal[start..min(start + block_size, span)]
    ((plain, sloped), turn) = (dots(block, ramped, piece), @at(start))
    sums[0] = sums[0].plus(plain.times(turn))
    sums[1] = sums[1].plus(sloped.plus(plain.scaled(F64(start))).times(turn))
  }

  sums
}

const lanes = 32

// Returns both blocks' dot products with the piece. A whole piece is read just once.
inline fn dots(one: Block, other: Block, piece: [F64]) -> (Complex, Complex) {
  if piece.size != block_size { return (one.dot(piece), other.dot(piece)) }

  var sums = [[0.0; lanes]; 4]
  for start in 0..block_size by lanes {
    for lane in 0..lanes {
      (at, value) = (start + lane, piece[start + lane])
      sums[0][lane] += one.re[at] * value
      sums[1][lane] += one.im[at] * value
      sums[2][lane] += other.re[at] * value
      sums[3][lane] += other.im[at] * value
    }
  }

  (
    Complex { re: total(sums[0]), im: total(sums[1]) },
    Complex { re: total(sums[2]), im: total(sums[3]) },
  )
}

// The order is that of `math.dot`, so a whole piece gives the same bits either way.
inline fn total(row: [F64; lanes]) -> F64 {
  var eight = [0.0; 8]
  for k in 0..8 {
    eight[k] = (row[k] + row[k + 16]) + (row[k + 8] + row[k + 24])
  }

  ((eight[0] + eight[4]) + (eight[2] + eight[6])) + ((eight[1] + eight[5]) + (eight[3] + eight[7]))
}

inline fn Block.dot(self, piece: [F64]) -> Complex {
  Complex { re: math.dot(@re[..piece.size], piece), im: math.dot(@im[..piece.size], piece) }
}

// Returns the sums of `exp(exponent * n)` times 1, n and n squared, for n in `0..length`. They're
// built by doubling, since their closed forms lose every digit for two poles that nearly meet.
pub fn power_sums(exponent: Complex, length: Size) -> [Complex; 3] {
  var sums = [Complex {}; 3], done = 0
  for bit in reverse 0..u64(length).bit_width() {
    sums = joined(sums, sums, exponent, done)
    done *= 2
    if ((length >> bit) & 1) == 1 {
      sums = joined(sums, [Complex { re: 1.0 }, Complex {}, Complex {}], exponent, done)
      done += 1
    }
  }

  sums
}

// Returns the power sums of a stretch of `offset` samples and another that follows it.
fn joined(
  first: [Complex; 3],
  second: [Complex; 3],
  exponent: Complex,
  offset: Int,
) -> [Complex; 3] {
  shift = F64(offset)
  turn = exponent.scaled(shift).exp()
  linear = second[1].plus(second[0].scaled(shift))
  square = second[2].plus(second[1].plus(linear).scaled(shift))
  [
    first[0].plus(second[0].times(turn)),
    first[1].plus(linear.times(turn)),
    first[2].plus(square.times(turn)),
  ]
}

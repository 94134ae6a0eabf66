// Fits waves that may glide. A glide has no closed forms like those that make a Group fast, so
// these fits work on just the narrow band that the waves are in, which takes few values.
import math { pi }
import ./complex { Complex }
import ./equations { Equations }
import ./group { least_damping, max_cancellation, most_damping }
import ./survey { cell_width }
import ./wave { Bend, Pole, Wave, sum_at }

// Each value is the sound near `center` in one stride of samples, as `Wave.at` would give it.
// `noise` is the energy that noise alone would give a wave here.
pub type Band { center: F64, stride: Size, values: List<Complex>, pub readonly noise: F64 }

// `misfit` is the energy that the waves leave in the band, and a little more for an unusual bend.
pub data Fit { waves: List<Wave>, misfit: F64 }

// A fit with a few more numbers than another can explain this many times the band's noise by
// chance.
pub const chance = 6.0

// A band lasts until its slowest wave has faded by this many nepers.
const band_fade = 8.0
const min_values = 64

// The waves may cover just a part of a glide, so a band is wider by this share of its frequency.
const margin = 0.03

// Returns the sum of the waves, and of the residual around them.
pub fn Band.around(waves: [Wave], residual: [F64], noise: F64) -> Band {
  require waves.size > 0

  var low = pi, high = 0.0, slowest = F64.infinity(), fastest = 0.0
  for wave in waves {
    (low, high) = (min(low, wave.lowest()), max(high, wave.highest()))
    (slowest, fastest) = (min(slowest, wave.pole.decay), max(fastest, wave.pole.decay))
  }

  span = (band_fade / slowest).to_int_clamped(1, residual.size)
  width = high - low + margin * high + 2.0 * cell_width(fastest, residual.size)
  stride = (pi / width).to_int_clamped(1, max(span / min_values, 1))
  var band = Band { center: (low + high) / 2.0, stride, values: [], noise }

  // The residual is only averaged over each stride, so a fit is more exact the less that holds.
  angles = List.filled_by(stride, at => band.center * (band.time(0) - F64(at)))
  (cosines, sines) = (angles.map(angle => angle.cos()), angles.map(angle => angle.sin()))
  for index in 0..span / stride {
    piece = residual[index * stride..(index + 1) * stride]
    rest = Complex { re: math.dot(cosines, piece), im: math.dot(sines, piece) }
    band.values.push(sum_at(waves, band.time(index)).plus(rest.scaled(2.0 / F64(stride))))
  }

  band
}

// Returns how many samples the band covers.
pub fn Band.span(self) -> Size { @values.size * @stride }

pub fn Band.time(self, index: Int) -> F64 { (F64(index) + 0.5) * F64(@stride) - 0.5 }

fn Band.sound_of(self, waves: [Wave]) -> List<Complex> {
  List.filled_by(@values.size, index => sum_at(waves, @time(index)))
}

fn Band.without(self, waves: [Wave]) -> List<Complex> {
  List.filled_by(@values.size, index => @values[index].minus(sum_at(waves, @time(index))))
}

// Returns the energy that these waves leave in the band.
pub fn Band.left_by(self, waves: [Wave]) -> F64 {
  @without(waves).sum(value => value.power()) * F64(@stride) / 2.0
}

// Returns what they would leave if their sum had the right phase throughout.
pub fn Band.loudness_error(self, waves: [Wave]) -> F64 {
  errors = math.sum_of_pairs(
    @values,
    @sound_of(waves),
    (heard, fitted) => (heard.size() - fitted.size()).powi(2),
  )
  errors * F64(@stride) / 2.0
}

// Returns the band's amplitudes, on a scale where the sum of their squares is its energy.
pub fn Band.levels(self) -> List<F64> {
  @values.map(value => (value.power() * F64(@stride) / 2.0).sqrt())
}

// A pan's pitch follows its energy, so a bend usually decays twice as fast as its wave.
fn Band.usual_settling(self, decay: F64) -> F64 { max(2.0 * decay, 1.0 / F64(@span())) }

// Returns how far a bend is from that, in nepers. It only sways the fit of a faint glide.
fn Band.surprise(self, wave: Wave) -> F64 {
  bend = wave.bend else return 0.0
  (bend.decay / @usual_settling(wave.pole.decay)).ln()
}

fn Band.judge(self, take waves: List<Wave>) -> Fit {
  misfit = @left_by(waves) + @noise * waves.sum(wave => @surprise(wave).powi(2))
  Fit { waves, misfit }
}

// A wave that's outside the band would be mistaken for one inside it.
fn Band.holds(self, wave: Wave) -> Bool {
  max(wave.highest() - @center, @center - wave.lowest()) * F64(@stride) < pi
}

const max_steps = 200

// What a fit may do to each wave's pole, and to the speed at which it settles. Gliding waves that
// start with the same ones can share them.
pub type Poles = free | kept | shared

// Returns the best waves near these, by Levenberg-Marquardt steps. A steady one stays steady.
pub fn Band.fit(self, waves: [Wave], poles: Poles = :free, steps: Int = max_steps) -> Fit {
  var best = @judge(waves), equations = @equations_for(waves, poles), damping = 1e-4
  for _ in 0..steps {
    if damping > most_damping { break }

    if @stepped(best.waves, equations.damped(0, damping), poles) is some(next)
        and next.misfit < best.misfit {
      // A step that was held back says little about how much more there is to gain.
      is_stalled = best.misfit - next.misfit < @noise / 100.0 and damping < 1e-6
      best = next
      if is_stalled { break }
      (equations, damping) = (@equations_for(best.waves, poles), max(damping / 10.0, least_damping))
    } else {
      damping *= 30.0
    }
  }

  best
}

fn Band.stepped(self, waves: [Wave], equations: Equations, poles: Poles) -> Fit? {
  var next = moved(waves, (try equations.solve()).weights)
  if poles is :shared { next = next.map(wave => with_pole_of(next[0], wave)) }
  cancels = next.sum(wave => wave.energy(@span())) > max_cancellation * @left_by([])
  if cancels or not next.all(wave => @holds(wave)) { none } else { @judge(next) }
}

fn with_pole_of(model: Wave, wave: Wave) -> Wave {
  bend = wave.bend.map(own => Bend { ..own, decay: model.bend?.decay else own.decay })
  Wave { ..wave, pole: model.pole, bend }
}

// Returns how the logarithm of the wave's value changes with each of its parameters, in the order
// that `moved` takes them.
fn slopes(wave: Wave, time: F64) -> List<Complex> {
  steady: List<Complex> = [
    Complex { re: 1.0 },
    Complex { im: 1.0 },
    Complex { re: -time },
    Complex { im: time },
  ]
  bend = wave.bend else return steady
  per_frequency = Bend { ..bend, frequency: 1.0 }.phase_at(time)
  per_decay = bend.frequency * (time * (-bend.decay * time).exp() - per_frequency)
  steady + [Complex { im: per_frequency }, Complex { im: per_decay }]
}

// Those of its decay, its frequency and its bend's decay.
const pole_slopes = [2, 3, 5]

fn moved(waves: [Wave], steps: [F64]) -> List<Wave> {
  var next = List<Wave>(), done = 0
  for wave in waves {
    step = steps[done..]
    next.push(Wave {
      amplitude: wave.amplitude.times(Complex { re: step[0], im: step[1] }.exp()),
      pole: Pole {
        decay: max(wave.pole.decay + step[2], 0.0),
        frequency: (wave.pole.frequency + step[3]).clamp(0.0, pi),
      },
      bend: wave.bend.map(bend => Bend {
        frequency: bend.frequency + step[4],
        decay: bend.decay * step[5].exp(),
      }),
    })

    done += slopes(wave, 0.0).size
  }

  next
}

fn Band.equations_for(self, waves: [Wave], poles: Poles) -> Equations {
  var basis = List<List<F64>>(), surprises = List<(Int, F64)>(), kept = List<Int>()
  for wave in waves {
    first = basis.size
    basis.grow_by(slopes(wave, 0.0).size, [])
    for index, value in @sound_of([wave]) {
      for offset, slope in slopes(wave, @time(index)) {
        change = value.times(slope)
        basis[first + offset].extend([change.re, change.im])
      }
    }

    // A pole that's shared moves with the first wave's.
    if poles is :kept or (poles is :shared and first > 0) {
      for offset in pole_slopes.filter(offset => first + offset < basis.size) {
        kept.push(first + offset)
        if poles is :shared {
          basis[offset] =
            List.filled_by(basis[offset].size, at => basis[offset][at] + basis[first + offset][at])
        }
      }
    }

    if wave.bend is not none { surprises.push((basis.size - 1, @surprise(wave))) }
  }

  left = @without(waves).flat_map(value => [value.re, value.im].list())
  var matches = basis.map(vector => math.dot(vector, left))
  var products =
    List.filled_by(basis.size, row => basis[..row + 1].map(other => math.dot(basis[row], other)))
  weight = 2.0 * @noise / F64(@stride)
  for (row, surprise) in surprises {
    products[row][row] += weight
    matches[row] -= weight * surprise
  }

  // Damping a parameter this much holds it still.
  for row in kept { products[row][row] *= 1e12 }

  Equations { products, matches }
}

// Returns rough guesses at a gliding wave for what the others leave, from how fast its phase turns.
pub fn Band.guesses(self, others: [Wave]) -> List<Wave> {
  left = @without(others)
  back = Complex { im: -@center * F64(@stride) }.exp()
  turns = List.filled_by(left.size - 1, at => left[at + 1].times(left[at].conjugate()).times(back))

  // Weighing by the fourth power of the amplitude keeps the tail's noise out of the decay.
  moment = List.filled_by(turns.size, at => @time(at) * turns[at].power()).sum()
  decay = turns.sum(turn => turn.power()) / moment / 4.0
  [0.25, 0.5, 1.0, 2.0, 4.0].filter_map(
    speed => @guess(turns, decay, speed * @usual_settling(decay))
  )
}

// Fits the frequency and the bend to the angles of the turns, by weighted least squares.
fn Band.guess(self, turns: [Complex], decay: F64, settling: F64) -> Wave? {
  var equations = Equations { products: [[0.0], [0.0, 0.0]], matches: [0.0, 0.0] }
  for at, turn in turns {
    basis = [1.0, (-settling * F64((at + 1) * @stride)).exp()]
    for row, value in basis {
      equations.matches[row] += turn.size() * value * turn.angle() / F64(@stride)
      for column in 0..=row {
        equations.products[row][column] += turn.size() * value * basis[column]
      }
    }
  }

  weights = (try equations.solve()).weights
  Wave {
    pole: Pole { frequency: @center + weights[0], decay },
    amplitude: Complex { re: 1.0 },
    bend: Bend { frequency: weights[1], decay: settling },
  }
}

// Returns the guess that explains the most of what the others leave, at its best amplitude.
pub fn Band.likeliest(self, guesses: [Wave], others: [Wave]) -> Wave? {
  left = @without(others)
  var likeliest: Wave? = none, most_explained = 0.0
  for guess in guesses.filter(guess => @holds(guess)) {
    var shared = Complex {}, own = 0.0
    for index, value in @sound_of([guess]) {
      shared = shared.plus(left[index].times(value.conjugate()))
      own += value.power()
    }

    if shared.power() / own > most_explained {
      most_explained = shared.power() / own
      likeliest = Wave { ..guess, amplitude: guess.amplitude.times(shared.scaled(1.0 / own)) }
    }
  }

  likeliest
}

// Returns a steady wave that's like this one while it's loud.
pub fn Band.steadied(self, wave: Wave) -> Wave {
  bend = wave.bend else return wave
  loud = 2.0 / @usual_settling(wave.pole.decay)
  frequency = wave.pole.frequency + bend.phase_at(loud) / loud
  Wave { pole: Pole { ..wave.pole, frequency }, amplitude: wave.amplitude }
}

// Returns the same sound, as a wave that a fit can make glide.
pub fn Band.bendable(self, wave: Wave) -> Wave {
  unbent = Bend { frequency: 0.0, decay: @usual_settling(wave.pole.decay) }
  Wave { ..wave, bend: wave.bend else unbent }
}

// Fits a few neighboring waves to a signal together, which is what separates a close pair.
//
// The method is variable projection. Amplitudes are always solved exactly for the current poles,
// and the poles move by Levenberg-Marquardt steps.
import math { pi }
import ./complex { Complex }
import ./equations { Equations }
import ./wave { Pole, Wave, power_sums }

// The basis has two vectors for each wave's amplitude, and after all of those, two for each wave's
// slope, which is the wave times the time. Moving a pole a little adds some of its slope.
pub type Group {
  pub readonly waves: List<Wave>,
  // The energy that subtracting the waves takes out of the signal.
  pub readonly explained: F64,
  // The same with their slopes added, which predicts what moving the poles can achieve.
  reachable: F64,
  equations: Equations,
}

// Returns the best waves that have these poles, or none if they can't be told apart.
pub fn Group.at(poles: [Pole], signal: [F64]) -> Group? {
  equations = equations_for(poles, signal)
  solution = try equations.only(List.filled_by(2 * poles.size, index => index)).solve()
  waves = List.filled_by(poles.size, index => Wave {
    pole: poles[index],
    amplitude: pair_at(solution.weights, index),
  })

  with_slopes = try equations.damped(2 * poles.size, least_damping).solve()
  Group { waves, explained: solution.explained, reachable: with_slopes.explained, equations }
}

// Without a limit on a fit, two waves that nearly cancel would grow without end to imitate a
// swelling tone.
pub const max_cancellation = 30.0

// Whether the waves are so near that limit that it may have stopped their fit.
pub fn Group.nearly_cancels(self, length: Size) -> Bool { @cancels(max_cancellation / 2.0, length) }

fn Group.cancels(self, ratio: F64, length: Size) -> Bool {
  @waves.sum(wave => wave.energy(length)) > ratio * @explained
}

const max_spreads = 8

// Returns a group to start a fit from. A swelling tone's waves are at the limit, and can be over it
// once the signal or their neighbors change. Then the two largest are moved apart.
fn Group.start(poles: [Pole], signal: [F64]) -> Group? {
  var group = try Group.at(poles, signal)
  for _ in 0..max_spreads {
    if not group.cancels(max_cancellation, signal.size) { return group }

    var spread = group.waves.map(wave => wave.pole)
    [a, b, ..] = List
        .filled_by(spread.size, index => index)
        .sorted_by(index => -group.waves[index].energy(signal.size))
      else return none
    (spread[a], spread[b]) = (away_from(spread[a], spread[b]), away_from(spread[b], spread[a]))
    group = try Group.at(spread, signal)
  }

  none
}

fn away_from(pole: Pole, other: Pole) -> Pole {
  Pole {
    frequency: (pole.frequency + (pole.frequency - other.frequency) / 4.0).clamp(0.0, pi),
    decay: max(pole.decay + (pole.decay - other.decay) / 4.0, 0.0),
  }
}

fn pair_at(weights: [F64], index: Int) -> Complex {
  Complex { re: weights[2 * index], im: weights[2 * index + 1] }
}

fn equations_for(poles: [Pole], signal: [F64]) -> Equations {
  size = 4 * poles.size
  var products = List.filled_by(size, _ => List.filled(size, 0.0)), matches = List.filled(size, 0.0)
  for index, pole in poles {
    for order, moment in pole.moments(signal) {
      row = 2 * (order * poles.size + index)
      (matches[row], matches[row + 1]) = (moment.re, -moment.im)
    }

    for other_index, other in poles {
      sums = power_sums(pole.exponent().plus(other.exponent()), signal.size)
      differences = power_sums(pole.exponent().plus(other.exponent().conjugate()), signal.size)
      for (order, other_order) in [(0, 0), (1, 0), (1, 1)] {
        (row, column) =
          (2 * (order * poles.size + index), 2 * (other_order * poles.size + other_index))
        (sum, difference) = (sums[order + other_order], differences[order + other_order])
        products[row][column] = (difference.re + sum.re) / 2.0
        products[row][column + 1] = (difference.im - sum.im) / 2.0
        products[row + 1][column] = -(difference.im + sum.im) / 2.0
        products[row + 1][column + 1] = (difference.re - sum.re) / 2.0
      }
    }
  }

  Equations { products, matches }
}

const max_steps = 60
pub const least_damping = 1e-9
pub const most_damping = 1e3

// Returns the best waves near these poles. It stops when a step gains less energy than `tolerance`.
pub fn Group.fit(poles: [Pole], signal: [F64], max_decay: F64, tolerance: F64) -> Group? {
  var best = try Group.start(poles, signal), damping = 1e-4
  for _ in 0..max_steps {
    if damping > most_damping or best.reachable - best.explained < tolerance { break }

    if best.stepped(signal, damping, max_decay) is some(next) and next.explained > best.explained {
      is_stalled = next.explained - best.explained < tolerance
      best = next
      if is_stalled { break }
      damping = max(damping / 10.0, least_damping)
    } else {
      damping *= 30.0
    }
  }

  best
}

fn Group.stepped(self, signal: [F64], damping: F64, max_decay: F64) -> Group? {
  solution = try @equations.damped(2 * @waves.size, damping).solve()
  var poles = List<Pole>()
  for index, wave in @waves {
    slope = pair_at(solution.weights, @waves.size + index)
    shift = slope.times(wave.amplitude.conjugate()).scaled(1.0 / wave.amplitude.power())
    if not shift.power().is_finite() { return none }
    poles.push(Pole {
      frequency: (wave.pole.frequency + shift.im).clamp(0.0, pi),
      decay: (wave.pole.decay - shift.re).clamp(0.0, max_decay),
    })
  }

  next = try Group.at(poles, signal)
  if next.cancels(max_cancellation, signal.size) { none } else { next }
}

// Returns the energy that only this wave explains, even if the others move to make up for it.
// Returns none if the others can't be told apart.
pub fn Group.own_energy(self, index: Int) -> F64? {
  others = List.filled_by(4 * @waves.size, row => row).filter(row => row / 2 % @waves.size != index)
  @reachable
    - (try @equations.damped(2 * @waves.size, least_damping).only(others).solve()).explained
}

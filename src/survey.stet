// Looks over a signal for peaks that may be tones, and measures the noise around them.
//
// A tone stands out best through a window that decays as it does, so there's a spectrum for each
// of several decays. Each has its own noise floor. That matters for a mallet's knock, which is far
// louder to a brief tone than its average over the recording would suggest.
import math { pi, tau }
import ./fourier { Fourier, size_for }
import ./measures { rounding_power }
import ./wave { Pole }

// Each bin has the energy that a wave of its frequency and this decay would explain.
type Spectrum { decay: F64, bins_per_cell: F64, energies: List<F64> }

// The spectra go from the fastest decay to none at all.
pub type Survey { spectra: List<Spectrum> }

// `noise` is the energy that the noise near the peak would give a wave, on average.
pub data Peak { pole: Pole, energy: F64, noise: F64 }

// Returns the width of a *cell*, in radians per sample. Noise is independent from one to the next.
pub fn cell_width(decay: F64, length: Size) -> F64 { tau / F64(length) + 2.0 * decay }

// Returns a transform that's large enough for every spectrum of a signal of this length.
pub fn fourier_for(length: Size) -> Fourier { Fourier(size_for(2 * length)) }

// A tone between two of the decays loses at most half a decibel.
const decay_ratio = 4.0

pub fn Survey.of(signal: [F64], max_decay: F64, fourier: Fourier) -> Survey {
  require signal.size > 0

  var spectra = List<Spectrum>(), decay = max_decay
  while decay * F64(signal.size) > 2.0 {
    spectra.push(Spectrum.of(signal, decay, fourier))
    decay /= decay_ratio
  }

  spectra.push(Spectrum.of(signal, 0.0, fourier))
  Survey { spectra }
}

// A window is cut off where it has fallen to this, so fast decays need only small transforms.
const window_end = 0.001

fn Spectrum.of(signal: [F64], decay: F64, fourier: Fourier) -> Spectrum {
  var windowed = List<F64>(), weight = 1.0, window_energy = 0.0
  step = (-decay).exp()
  for value in signal {
    if weight < window_end { break }
    windowed.push(value * weight)
    window_energy += weight * weight
    weight *= step
  }

  cells = tau / cell_width(decay, signal.size)
  size = size_for(max(windowed.size, (2.0 * cells).to_int_clamped(0, 2 * signal.size)))
  var energies = fourier.powers(windowed, size)
  for edit energy in energies { energy *= 2.0 / window_energy }
  Spectrum { decay, bins_per_cell: F64(size) / cells, energies }
}

// The noise is judged from this many cells on each side.
const side_cells = 25

// The louder side counts, so that the edge of a band of noise isn't taken for a tone.
fn Spectrum.noise_at(self, bin: Int) -> F64 {
  // The energies of noise are exponentially distributed, so their median is ln 2 times their mean.
  measured = max(@side_median(bin, -1), @side_median(bin, 1)) / 2.0.ln()
  max(measured, 2.0 * rounding_power)
}

fn Spectrum.side_median(self, bin: Int, direction: Int) -> F64 {
  var side = List<F64>()
  for cell in 1..=side_cells {
    offset = (F64(cell) * @bins_per_cell).to_int_clamped(0, @energies.size)
    side.push(@energies.get(bin + direction * offset) else break)
  }

  // At either end of the spectrum, one side is empty and the other decides.
  if side.is_empty() { 0.0 } else { side.sorted()[side.size / 2] }
}

// Returns the energy that noise alone would give a wave with this pole, on average. Between two
// spectra it's interpolated, since a knock's grows in proportion to the decay.
pub fn Survey.noise_at(self, pole: Pole) -> F64 {
  index = @spectra.find_where(spectrum => spectrum.decay <= pole.decay)
    else panic("the last has no decay")
  slower = @spectra[index]
  faster = @spectra.get(index - 1) else return slower.noise_near(pole.frequency)
  share = (pole.decay - slower.decay) / (faster.decay - slower.decay)
  share * faster.noise_near(pole.frequency) + (1.0 - share) * slower.noise_near(pole.frequency)
}

fn Spectrum.noise_near(self, frequency: F64) -> F64 {
  @noise_at((frequency / pi * F64(@energies.size)).to_int_clamped(0, @energies.size))
}

// Returns the peaks that have `min_ratio` times the energy of the noise, strongest first. A tone
// usually has one in each spectrum. The noise counts as `max_noise` at most.
pub fn Survey.peaks(self, min_ratio: F64, max_noise: F64 = F64.infinity()) -> List<Peak> {
  @spectra
    .flat_map(spectrum => spectrum.peaks(min_ratio, max_noise))
    .sorted_by(peak => -peak.energy)
}

// A peak is the highest bin for many cells around, which leaves out the ripples on a tone's skirts.
fn Spectrum.peaks(self, min_ratio: F64, max_noise: F64) -> List<Peak> {
  reach = (F64(side_cells) * @bins_per_cell / 2.0).to_int_clamped(1, @energies.size)
  var peaks = List<Peak>()
  for start in 0..@energies.size by reach {
    stretch = @energies[start..].first_items(reach)
    bin = start + (stretch.find_max_by(energy => energy) else panic("a stretch isn't empty"))
    energy = @energies[bin]
    if @energies[max(bin - reach, 0)..].first_items(2 * reach).any(other => other > energy) {
      continue
    }

    noise = min(@noise_at(bin), max_noise)
    pole = Pole { frequency: pi * F64(bin) / F64(@energies.size), decay: @decay }
    if energy > min_ratio * noise { peaks.push(Peak { pole, energy, noise }) }
  }

  peaks
}

// Recognizes a glide, which steady waves can only imitate, as a cluster of brief ones.
import ./band { Band, Fit, chance }
import ./ringing { min_snr_db, snr_of }
import ./wave { Bend, Pole, Wave }

pub fn has_glide(waves: [Wave]) -> Bool { waves.any(wave => wave.bend is not none) }

// Each tone that's tried makes the fit much slower.
const max_tones = 3

// Several gliding tones can imitate much, such as a pair that swells, so they have to do far
// better.
const clear_lead = 10.0

// The tones of a split partial start about equally far off.
fn glide_together(waves: [Wave]) -> Bool {
  first = waves[0].bend?.frequency else 0.0
  waves[1..].all(
    wave => wave.bend is some(bend) and (bend.frequency - first).abs() < first.abs() / 3.0
  )
}

// As a ratio of energies.
const min_snr = snr_of(min_snr_db)

// Returns the tones that a cluster stands for, if it has a glide or is imitating one. It's
// imitating one if those tones fit as well as twice as many steady ones do. `slack` is energy in
// the band that no tone needs to explain. If the `note_glides` elsewhere, a split partial that
// glides too is no surprise, and three steady waves may be imitating it.
pub fn resolve(
  cluster: [Wave],
  band: Band,
  max_decay: F64,
  slack: F64 = 0.0,
  note_glides: Bool = false,
) -> List<Wave>? {
  imitated = if note_glides and cluster.size == 3 { 2 } else { cluster.size / 2 }
  most = if has_glide(cluster) { cluster.size } else { imitated }
  fit = try fewest_tones(cluster, band, min(most, max_tones), slack)
  if not has_glide(cluster) {
    rivals = cluster.sorted_by(wave => -wave.energy(band.span())).first_items(2 * fit.waves.size)
    steady = band.fit(rivals).misfit
    is_likely = fit.waves.size == 1 or (note_glides and glide_together(fit.waves))

    // A second steady wave has two more numbers than a bend.
    allowed = if is_likely { steady + chance * band.noise } else { steady / clear_lead }
    if fit.misfit > allowed { return none }
  }

  tones = without_needless_bends(fit, band)
  if not tones.all(tone => settles(tone, band.span(), max_decay)) { return none }
  if has_glide(cluster) or has_glide(tones) { tones } else { none }
}

// An echo was struck later, so it has this many times as far to glide.
const echo_bends = [1.15, 1.5, 2.5]

// Returns one gliding tone and its echo, if they fit as well as the cluster does, and better than
// the tone alone. The two settle at one pitch, and fade alike.
pub fn resolve_echoed(cluster: [Wave], band: Band, max_decay: F64) -> List<Wave>? {
  known = cluster.filter(wave => wave.bend is not none)
  alone = band.fit([try band.likeliest(band.guesses([]) + known, [])])
  tone = alone.waves[0]
  pairs = echo_bends.filter_map(ratio => {
    later = Wave {
      ..tone,
      bend: tone.bend.map(bend => Bend { ..bend, frequency: ratio * bend.frequency }),
    }

    band.likeliest([later], [tone]).map(echo => [tone, echo].list())
  })

  fit = try pairs.map(pair => band.fit(pair, :shared)).min_by(fit => fit.misfit)
  margin = min_snr * band.noise
  is_best = fit.misfit < min(band.left_by(cluster) + margin, alone.misfit - margin)
  if is_best and settles(fit.waves[0], band.span(), max_decay) { fit.waves } else { none }
}

// Tones may leave this share of the band's loudness unexplained, beyond what the cluster does.
const max_unexplained = 0.01

// Another tone has to cut that error by this ratio.
const min_gain = 3.0

// Tones are counted by the band's loudness. A second one makes that beat or swell, but a glide
// doesn't, even if it has another shape than a Bend's and so leaves a large misfit.
fn fewest_tones(cluster: [Wave], band: Band, most: Int, slack: F64) -> Fit? {
  // Half of what the cluster leaves is in the loudness, and half is in the phase.
  floor = (band.left_by(cluster) + slack) / 2.0
  var waves = List<Wave>(), best: Fit? = none, least_error = band.left_by([])
  for _ in 0..most {
    var fit = with_one_more(waves, cluster, band) else break
    if fit.waves.size == 2 and fit.misfit > 2.0 * floor + min_snr * band.noise {
      if as_split(cluster, band) is some(split) and split.misfit < fit.misfit {
        fit = band.fit(split.waves)
      }
    }

    waves = fit.waves
    error = band.loudness_error(waves)
    if min_gain * error < least_error { (best, least_error) = (fit, error) }
    if least_error < floor + min_snr * band.noise { break }
  }

  if least_error <= floor + max_unexplained * band.left_by([]) { best } else { none }
}

// The next tone may be a guess from the sound, one of the cluster's, or the first tone's twin.
fn with_one_more(waves: [Wave], cluster: [Wave], band: Band) -> Fit? {
  known = cluster.filter(wave => not waves.is_empty() or wave.bend is not none)
  [band.guesses(waves), known, waves.first_items(1).flat_map(twins_of)]
    .filter_map(guesses => band.likeliest(guesses, waves))
    .map(guess => band.fit(waves + [guess]))
    .min_by(fit => fit.misfit)
}

// A twin is tried in each stretch of this many places.
const twins_per_try = 4

// Each start gets this many steps, and only one that has done better by then goes on.
const trial_steps = 12

// One tone fits a pair of like tones so badly that its glide is no start for theirs. So this starts
// again with both: the cluster's two most lasting waves, or twins of a rough guess at their sum.
fn as_split(cluster: [Wave], band: Band) -> Fit? {
  late = F64(band.span()) / 3.0
  lasting = cluster.sorted_by(wave => -wave.at(late).size())[..2].map(wave => band.bendable(wave))
  one = try band.likeliest(band.guesses([]).flat_map(twins_of), [])
  pairs = twins_of(one)
    .chunks(twins_per_try)
    .filter_map(twins => band.likeliest(twins, [one]).map(twin => [one, twin].list()))
  (pairs + [lasting]).map(pair => band.fit(pair, steps: trial_steps)).min_by(fit => fit.misfit)
}

const twins_per_side = 12

// Returns copies of the wave on either side of it, half a cell apart.
fn twins_of(wave: Wave) -> List<Wave> {
  List.filled_by(2 * twins_per_side, at => {
    shift = (F64(at - twins_per_side) + 0.5) * wave.pole.decay
    Wave { ..wave, pole: Pole { ..wave.pole, frequency: wave.pole.frequency + shift } }
  })
}

// Like a wave, a bend has to explain something that's above the noise.
fn without_needless_bends(take fit: Fit, band: Band) -> List<Wave> {
  for index in reverse 0..fit.waves.size {
    var waves = copy fit.waves
    waves[index] = band.steadied(waves[index])
    steady = band.fit(waves)
    if steady.misfit < fit.misfit + min_snr * band.noise { fit = steady }
  }

  fit.waves
}

// A pitch that hardly slows down while it's heard is wandering, and where it would end is a guess.
// One that settles faster than any tone's energy fades is part of the attack.
fn settles(wave: Wave, length: Size, max_decay: F64) -> Bool {
  bend = wave.bend else return true
  max(wave.pole.decay / 8.0, 0.3 / F64(length)) < bend.decay <= 2.0 * max_decay
}

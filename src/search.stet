// Finds all the waves in a signal that stand above its noise.
//
// Each round surveys what's still unexplained, tries a new wave at each peak, looks for glides
// among the waves, and drops those that have turned out not to be needed. Waves are always fitted
// together with their neighbors.
import math { pi }
import ./band { Band }
import ./clusters { clusters_of }
import ./complex { Complex }
import ./fourier { Fourier }
import ./glide { has_glide, resolve, resolve_echoed }
import ./group { Group }
import ./hum { Standing, is_just_hum }
import ./measures { remove_offset }
import ./past { Past }
import ./remnants { resolve_over }
import ./ringing { Found, is_ringing, max_decay, min_snr_db }
import ./survey { Peak, Survey, cell_width, fourier_for }
import ./wave { Pole, Wave }

// Tones that haven't been found yet raise the measured noise, so a peak with just this many times
// its energy is worth a try.
const trial_ratio = 12.0

// A crowd of tones looks like noise to each of them. So a peak is also tried if it holds this share
// of all that's unexplained.
const trial_share = 0.01

// The noise counts as no more than this far below the whole signal, since the fit has errors too.
const dynamic_range = 1e10

// Each round finds two more waves in a cluster, so this only ends the search for a sound that isn't
// made of decaying sine waves, and would take any number of them.
const max_rounds = 5

// What a search is for. A peak is only tried if it has `min_peak_share` of the signal's energy. Hum
// that's known gets just a rough fit, unless the search `traces_hum`. One that `expects_echo` tries
// each glide as a glide and its echo.
pub table Goal      | min_peak_share: F64 | traces_hum: Bool | expects_echo: Bool {
  // All of a strike's tones.
  strike            | 0.0                 | false            | false
  // The same, in a signal that starts after the strike's echo has come.
  strike_after_echo | 0.0                 | false            | true
  // All that's sounding before a strike, and what it will do next.
  lead              | 0.0                 | true             | false
  // Just the loud waves. That's much quicker for a sound with no end of faint ones, as a clipped
  // one is.
  outline           | 1e-4                | false            | false
}

type Search {
  goal: Goal,
  // The signal without the waves.
  residual: List<F64>,
  // A Group only fits steady waves, so those that glide are kept apart, with any remnants of
  // theirs.
  waves: List<Wave> = [],
  glides: List<Wave> = [],
  standing: [Standing],
  max_decay: F64,
  least_noise: F64,
  least_peak: F64,
  fourier: Fourier,
}

// Returns just the waves that make up most of the signal.
pub fn outline_of(take signal: List<F64>, sample_rate: Int) -> List<Wave> {
  find_waves(signal, sample_rate, :outline).map(found => found.wave)
}

// Returns the waves in no particular order. They include clear ones that don't ring, such as a
// thump's, which `only_ringing` leaves out.
pub fn find_waves(
  take signal: List<F64>,
  sample_rate: Int,
  goal: Goal,
  past: Past = Past {},
) -> List<Found> {
  require signal.size > 0
  claim every found in result { found.snr_db >= min_snr_db }
  claim every found in result { not (past.is_blank() and found.predates_strike) }

  remove_offset(edit signal)
  energy = math.dot(signal, signal)
  (least_noise, least_peak) = (energy / dynamic_range, goal.min_peak_share * energy)
  fourier = fourier_for(signal.size)
  var search = Search {
    goal,
    residual: signal,
    standing: past.standing,
    max_decay: max_decay / F64(sample_rate),
    least_noise,
    least_peak,
    fourier,
  }

  var survey = search.survey()
  for _ in 0..max_rounds {
    (before, glides_before) = (search.waves.size, search.glides.size)
    max_noise = trial_share * math.dot(search.residual, search.residual) / trial_ratio
    survey = search.grow(survey, max_noise)

    // Until a tone's twin is found, that counts as noise, and could get the tone dropped. So new
    // waves get a second pass before they're judged. It only tries peaks that stand out, or it
    // could fit away a narrow band of noise.
    if search.waves.size > before { survey = search.grow(survey, F64.infinity()) }

    // This comes before the pruning, since the part of a wide glide that's left looks like noise.
    if search.resolve_glides(survey) { survey = search.survey() }
    if search.prune(survey) { survey = search.survey() }
    if search.waves.size <= before and search.glides.size <= glides_before { break }
  }

  // What a dropped wave explained is noise again, which can take another wave below the mark.
  search.refit_all(survey)
  if search.set_apart(past.remnants, survey) { survey = search.survey() }
  while search.prune(survey) { survey = search.survey() }
  steady = List.filled_by(search.waves.size, index => search.found(index, survey))
  gliding = search.glides.filter_map(wave => search.found_glide(wave, survey))
  hum = past.foreign_among(
    search.waves + search.glides,
    search.residual,
    sample_rate,
    waves => search.band_of(waves, survey),
  )
  (steady + gliding).map(found => Found { ..found, predates_strike: hum.has(found.wave) })
}

fn Search.band_of(self, waves: [Wave], survey: Survey) -> Band {
  Band.around(waves, @residual, @noise_near(waves, survey))
}

fn Search.noise_near(self, cluster: [Wave], survey: Survey) -> F64 {
  cluster.map(wave => @noise_at(wave.pole, survey)).min() else panic("a cluster has a wave")
}

fn Search.found(self, index: Int, survey: Survey) -> Found {
  claim result.snr_db >= min_snr_db

  snr_db = @snr_db(index, survey)
  if not (snr_db >= min_snr_db) { panic("pruning left a wave that's in the noise") }
  Found { wave: @waves[index], snr_db }
}

// A gliding wave is judged by all of its energy.
fn Search.found_glide(self, wave: Wave, survey: Survey) -> Found? {
  claim if result is some(found) { found.snr_db >= min_snr_db }

  snr_db = 10.0 * (wave.energy(@residual.size) / @noise_at(wave.pole, survey)).log10()
  if snr_db >= min_snr_db and wave.amplitude.power() >= 1.0 { Found { wave, snr_db } } else { none }
}

fn Search.survey(edit self) -> Survey {
  remove_offset(edit @residual)
  Survey.of(@residual, @max_decay, @fourier)
}

fn Search.noise_at(self, pole: Pole, survey: Survey) -> F64 {
  max(survey.noise_at(pole), @least_noise)
}

// Tries each of the survey's peaks, and returns a survey of what's left.
fn Search.grow(edit self, survey: Survey, max_noise: F64) -> Survey {
  for peak in survey.peaks(trial_ratio, max_noise) { @try_peak(peak) }
  @refit_all(survey)
  @survey()
}

// Adds a wave near the peak, if that explains more than moving the waves that are there.
fn Search.try_peak(edit self, peak: Peak) {
  noise = max(peak.noise, @least_noise)
  if peak.energy < trial_ratio * noise or peak.energy < @least_peak { return }

  // A stronger peak of the same tone may have explained this one since the survey.
  if (Group.at([peak.pole], @residual)?.explained else 0.0) < peak.energy / 2.0 { return }

  members = @near(peak.pole)
  if @is_more_drift(peak.pole, members) { return }

  before = @lift(members)
  poles = before.map(wave => wave.pole)
  without = @fit(poles, noise)
  needed = (without?.explained else F64.infinity()) + trial_ratio * noise
  if @fit_one_more(poles, peak.pole, noise) is some(added) and added.explained > needed {
    @put_back(added.waves)
  } else {
    @put_back(without?.waves else before)
  }
}

// Hum that drifts would take any number of waves, and most of the time. Unless another tone is
// being fitted with it, it gets this many, and the rest of it stays in the residual.
const max_hum_waves = 2

fn Search.is_more_drift(self, pole: Pole, members: [Int]) -> Bool {
  // The new wave has no amplitude yet, so only its pole counts.
  waves = members.map(member => @waves[member])
  waves.size >= max_hum_waves
    and @needs_only_rough_fit(waves + [Wave { pole, amplitude: Complex {} }])
}

fn Search.needs_only_rough_fit(self, waves: [Wave]) -> Bool {
  not @goal.traces_hum and is_just_hum(waves, @standing, @residual)
}

// A pair of like tones has one peak between them. Two waves that both start there can get stuck
// canceling each other, so then they're started again on either side of the nearest pole.
fn Search.fit_one_more(self, poles: [Pole], new: Pole, noise: F64) -> Group? {
  added = try @fit(poles + [new], noise)
  if poles.is_empty() or not added.nearly_cancels(@residual.size) { return added }

  reach = cell_width(poles[0].decay, @residual.size) / 2.0
  sides = [-reach, reach].map(shift => Pole {
    ..poles[0],
    frequency: (poles[0].frequency + shift).clamp(0.0, pi),
  })

  split = @fit(sides + poles[1..], noise) else return added
  if split.explained > added.explained + noise { split } else { added }
}

// Fits each wave again, now that the others have changed.
fn Search.refit_all(edit self, survey: Survey) {
  // A group that's put back goes at the end of the list, so those that are waiting stay in front.
  var waiting = @waves.size
  while waiting > 0 {
    pole = @waves[0].pole
    members = @near(pole)
    waiting -= members.count(index => index < waiting)
    @refit(members, @noise_at(pole, survey))
  }
}

// Replaces each cluster that's imitating a glide, and fits each one that has a glide again. Returns
// whether there were any.
fn Search.resolve_glides(edit self, survey: Survey) -> Bool {
  var has_changed = false
  for cluster in clusters_of(@glides + @waves, @residual.size) {
    if cluster.size == 1 and not has_glide(cluster) { continue }
    if not has_glide(cluster) and @needs_only_rough_fit(cluster) { continue }

    band = @band_of(cluster, survey)
    note_glides = has_glide(@glides)

    // Two steady waves may be a real pair, or a swell.
    may_be_echoed = @goal.expects_echo and (note_glides or cluster.size > 2)
    echoed = if may_be_echoed { resolve_echoed(cluster, band, @max_decay) } else { none }
    tones = echoed else resolve(cluster, band, @max_decay, note_glides: note_glides) else continue
    @lift_cluster(cluster)
    @put_back(tones)
    has_changed = true
  }

  has_changed
}

// Replaces each cluster that's better told as some of the `remnants`, and new tones on top of them.
// Returns whether there were any.
fn Search.set_apart(edit self, remnants: [Wave], survey: Survey) -> Bool {
  var has_changed = false
  for all in clusters_of(remnants + @glides + @waves, @residual.size) {
    (left, cluster) =
      (all.filter(wave => remnants.has(wave)), all.filter(wave => not remnants.has(wave)))
    if cluster.is_empty() or not has_glide(left) { continue }

    tones =
      resolve_over(left, cluster, @residual, @noise_near(cluster, survey), @max_decay) else continue
    @lift_cluster(cluster)

    // Even those that are steady are too alike for a Group to fit.
    for wave in left + tones {
      wave.subtract_from(edit @residual)
      @glides.push(wave)
    }

    has_changed = true
  }

  has_changed
}

fn Search.lift_cluster(edit self, cluster: [Wave]) {
  @waves.retain(wave => not cluster.has(wave))
  @glides.retain(wave => not cluster.has(wave))
  for wave in cluster { wave.add_to(edit @residual) }
}

// Drops the waves that aren't needed, one at a time, since a wave can be hidden by its own double.
// Returns whether there were any.
fn Search.prune(edit self, survey: Survey) -> Bool {
  before = @waves.size
  var index = 0
  while index < @waves.size {
    if @is_needed(index, survey) {
      index += 1
      continue
    }

    pole = @lift([index])[0].pole
    members = @near(pole)
    index -= members.count(member => member < index)
    @refit(members, @noise_at(pole, survey))
  }

  @waves.size < before
}

// A thump is too low or too brief to be a tone, but left in the residual, it would look like noise
// far above itself. It has to be a clear wave, or a noisy knock would be fitted away.
const min_thump_snr_db = 40.0

fn Search.is_needed(self, index: Int, survey: Survey) -> Bool {
  // Rounding a fading tone makes overtones, but none that's as large as a whole step.
  wave = @waves[index]
  mark = if is_ringing(wave.pole, @residual.size, @max_decay) {
    min_snr_db
  } else {
    min_thump_snr_db
  }

  wave.amplitude.power() >= 1.0 and @snr_db(index, survey) >= mark
}

fn Search.snr_db(self, index: Int, survey: Survey) -> F64 {
  pole = @waves[index].pole
  members = @near(pole)
  var signal = copy @residual
  for member in members { @waves[member].add_to(edit signal) }

  // The nearest wave to its pole is itself. One that can't be told from the rest has no energy of
  // its own.
  group = Group.at(members.map(member => @waves[member].pole), signal)
  10.0 * ((group?.own_energy(0) else 0.0) / @noise_at(pole, survey)).log10()
}

// Waves that are further apart than this many cells hardly affect each other's fit.
const max_distance = 6.0
const max_group_size = 6

// Returns the indexes of the waves to fit together with this pole, nearest first.
fn Search.near(self, pole: Pole) -> List<Int> {
  distances = @waves.map(wave => distance(wave.pole, pole, @residual.size))
  var indexes =
    List.filled_by(@waves.size, index => index).filter(index => distances[index] < max_distance)
  indexes.sort_by(index => distances[index])
  indexes.truncate(max_group_size)
  indexes
}

fn distance(a: Pole, b: Pole, length: Size) -> F64 {
  (a.frequency - b.frequency).hypot(a.decay - b.decay)
    / cell_width((a.decay + b.decay) / 2.0, length)
}

// Waves that were at the limit of what can be told apart may not fit again. They stay as they were.
fn Search.refit(edit self, indexes: [Int], noise: F64) {
  before = @lift(indexes)
  after = @fit(before.map(wave => wave.pole), noise)
  @put_back(after?.waves else before)
}

// Moves these waves back into the residual, and returns them.
fn Search.lift(edit self, indexes: [Int]) -> List<Wave> {
  lifted = indexes.map(index => @waves[index])
  for index in reverse indexes.sorted() { @waves.remove(index).add_to(edit @residual) }
  lifted
}

// A wave may pass the fastest decay as it's fitted, so that it can be recognized and dropped.
fn Search.fit(self, poles: [Pole], noise: F64) -> Group? {
  Group.fit(poles, @residual, 2.0 * @max_decay, tolerance: noise / 100.0)
}

fn Search.put_back(edit self, waves: [Wave]) {
  for wave in waves {
    wave.subtract_from(edit @residual)
    if wave.bend is none { @waves.push(wave) } else { @glides.push(wave) }
  }
}

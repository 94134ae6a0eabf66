// Tells a gliding tone from what's left of earlier strikes. A steady tone and its remnant add up to
// one wave. But each strike's glide has settled by another amount, so there they don't, and they're
// too alike to be found together.
import ./band { Band }
import ./glide { resolve }
import ./wave { Bend, Wave }

// Remnants come from an earlier fit, and may be off by this share of the new sound's energy.
const max_error = 0.001

// Unless they're fewer than the cluster's waves, tones have to cut its misfit by this ratio.
const clear_lead = 10.0

// Returns the tones that a strike added to the `remnants`, if that describes the cluster better.
// A mallet may have stopped the remnants, and then it doesn't.
pub fn resolve_over(
  remnants: [Wave],
  cluster: [Wave],
  residual: [F64],
  noise: F64,
  max_decay: F64,
) -> List<Wave>? {
  new = cluster + remnants.map(wave => wave.negated())
  band = Band.around(new, residual, noise)
  error = max_error * band.left_by([])
  tones = try resolve(new, band, max_decay, slack: error)
  (before, after) = (band.left_by(new), band.left_by(tones))
  is_simpler = tones.size < cluster.size and after < before + error
  if not (is_simpler or after < before / clear_lead) { return none }

  // A tone that's free takes up the remnants' errors, which then grow from strike to strike.
  alike = band.fit(tones.map(tone => like_nearest(tone, remnants)), poles: :kept).waves
  if band.left_by(alike) < after + error / 10.0 { alike } else { tones }
}

// Returns a tone that starts as this one does, but fades and settles as the nearest glide does.
fn like_nearest(tone: Wave, remnants: [Wave]) -> Wave {
  bend = tone.bend else return tone
  model = remnants
      .filter(wave => wave.bend is not none)
      .min_by(wave => (wave.pole.frequency - tone.pole.frequency).abs())
    else return tone
  frequency = tone.pole.frequency + bend.frequency - model.pole.frequency
  Wave { ..tone, pole: model.pole, bend: model.bend.map(known => Bend { ..known, frequency }) }
}

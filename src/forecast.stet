// Carries the tones from before a break on past it, to show what's new there. Time is counted in
// samples, from the forecast's `start`.
import ./measures { difference, without_offset }
import ./search { outline_of }
import ./switches { Change }
import ./timing { Run }
import ./wave { Wave, sum_of }

pub data Forecast {
  // The sample of the take at which it starts.
  start: Int,
  // The `waves` were fitted to this many of its first samples, and the break comes `at` a later
  // one.
  fitted: Size,
  at: Size,
  waves: List<Wave>,
  // What was heard, what the waves would have played, and how the two differ.
  sound: List<F64>,
  predicted: List<F64>,
  new: List<F64>,
  sample_rate: Int,
}

// Fits the `calm` part of a take, and carries it past the break `at` a later sample, up to `end`.
pub fn Forecast.of(samples: [i32], sample_rate: Int, calm: Run, at: Size, end: Int) -> Forecast {
  Run { start, .. } = calm
  waves = outline_of(without_offset(samples[start..calm.end]), sample_rate)
  (sound, predicted) = (without_offset(samples[start..end]), sum_of(waves, end - start))
  new = difference(sound, predicted, fitted: Run { start: 0, end: calm.length() })
  Forecast {
    start,
    fitted: calm.length(),
    at: at - start,
    waves,
    sound,
    predicted,
    new,
    sample_rate,
  }
}

// Returns the same, with its time counted from the break.
pub fn Forecast.change(self) -> Change {
  Change {
    at: @start + @at,
    waves: @waves.map(wave => wave.from(F64(@at))),
    before: @sound[..@fitted],
    unexplained: @new[..@fitted],
    after: @new[@at..],
    sample_rate: @sample_rate,
  }
}

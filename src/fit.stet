// Fits one strike, plays its table, and says how much of the strike that explains.
import ./measures { offset_of }
import ./recording { Recording }
import ./request { Note }
import ./ringing { max_hum_decay }
import ./rows { Row, tabulate }
import ./timing { samples_within }
import ./tone { Tone, fit_tones, play, ringing_before }

// A strike's onset and length, its tones and their whole table. None of them depends on the
// caller's buffers.
pub data FittedStrike { onset: Size, seconds: F64, tones: List<Tone>, rows: List<Row> }

// A sound that grows without end would move its onset back each time.
const max_refits = 3

// In seconds. An onset that's no later than this isn't worth another fit.
const max_onset_error = 0.001

// `rise` is where the recording's power rises. With little before the strike, that may be where the
// note swells or beats. So if its tones were ringing earlier, it's fitted from there.
pub fn fit(recording: Recording, note: Note, rise: Size) -> FittedStrike {
  claim result.onset <= rise

  Recording { samples, sample_rate, .. } = recording
  var onset = rise, tones = fit_tones(samples[rise..], sample_rate, samples[..rise])
  for _ in 0..max_refits {
    // Steady hum was there all along. A fading tone that seems to predate the strike may just show
    // that this onset is late.
    fading = tones.filter(tone => tone.decay >= max_hum_decay)
    earlier = ringing_before(fading, samples[..onset], offset_of(samples), sample_rate)
    if earlier <= samples_within(max_onset_error, sample_rate) { break }
    onset -= earlier
    tones = fit_tones(samples[onset..], sample_rate, samples[..onset])
  }

  seconds = F64(samples.size - onset) / F64(sample_rate)
  rows = tabulate(tones, note, seconds)
  FittedStrike { onset, seconds, tones, rows }
}

pub fn sound_of(rows: [Row], sample_rate: Int, onset: Size, length: Size) -> List<i32> {
  play(rows.filter_map(row => row.tone), sample_rate, onset, length)
}

pub fn explained_share(strike: [i32], leftover: [i32]) -> F64 {
  whole = energy(strike)
  if whole > 0.0 { 1.0 - energy(leftover) / whole } else { 0.0 }
}

// A recorder's offset doesn't count.
fn energy(samples: [i32]) -> F64 {
  offset = offset_of(samples)
  samples.sum(sample => (F64(sample) - offset).powi(2))
}

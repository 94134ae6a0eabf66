// Finds why two notes sound rough together.
import ./beating { Beat, find_beat, roughest_rate }
import ./rows { Row }
import ./tone { Tone }

// A tone of one note that beats against a tone of another.
pub data Clash {
  // The tones' rows in the two tables.
  first_row: Int,
  second_row: Int,
  // As the first tone meets it.
  beat: Beat,
  // From 0 to 1, which is for two lone, like tones that beat at the roughest rate.
  roughness: F64,
}

// Returns the clashes, roughest first. The notes are taken to be struck together and equally
// loudly, whatever the levels that they were recorded at.
pub fn find_clashes(first: [Row], second: [Row]) -> List<Clash> {
  (first_level, second_level) = (level(first), level(second))
  var clashes = List<Clash>()
  for first_row, row in first {
    own = row.ringing_tone() else continue
    for second_row, other_row in second {
      other = other_row.ringing_tone() else continue
      beat = find_beat(own, other, gain: first_level / second_level) else continue
      share = overlap(own, other) / (first_level * second_level)
      speed = beat.rate_hz / roughest_rate(own, other)
      clashes.push(Clash {
        first_row,
        second_row,
        beat,
        roughness: share * speed * (1.0 - speed).exp(),
      })
    }
  }

  clashes.sorted_by(clash => -clash.roughness)
}

fn level(rows: [Row]) -> F64 {
  rows.filter_map(row => row.ringing_tone()).sum(tone => overlap(tone, tone)).sqrt()
}

// Returns the mean product of the two tones' amplitudes, over their first second.
fn overlap(a: Tone, b: Tone) -> F64 {
  decay = a.decay + b.decay
  a.amplitude * b.amplitude * if decay > 0.0 { -(-decay).expm1() / decay } else { 1.0 }
}

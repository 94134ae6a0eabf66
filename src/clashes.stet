// Finds why two notes sound rough together.
import ./beating { Beat, find_beat, is_beat_of, roughest_rate }
import ./rows { Row }
import ./tone { Tone }

// A tone of one note that beats against a tone of another.
pub data Clash {
  // The tones' rows in the two tables.
  first_row: Int,
  second_row: Int,
  // As the first tone meets it.
  beat: Beat,
  // From 0 to 1, which is for two lone, like tones that beat at the roughest rate.
  roughness: F64,
}

// The clash names a partial or an extra of each table, and has the beat of those two.
pub spec fn is_clash_of(clash: Clash, first: [Row], second: [Row]) -> Bool {
  row = first.get(clash.first_row) else return false
  other_row = second.get(clash.second_row) else return false
  row.kind is :partial | :extra
    and other_row.kind is :partial | :extra
    and row.tone is some(own)
    and other_row.tone is some(other)
    and is_beat_of(clash.beat, own, other)
    and beats(row, other_row, level(first) / level(second))
}

// Each pair of rows that beats has a clash.
pub spec fn lists_clashes(clashes: [Clash], first: [Row], second: [Row]) -> Bool {
  covers(clashes, first, second, level(first) / level(second))
}

spec fn covers(clashes: [Clash], first: [Row], second: [Row], gain: F64) -> Bool {
  every a, row in first {
    every b, other_row in second {
      if beats(row, other_row, gain) { has_pair(clashes, a, b) }
    }
  }
}

spec fn beats(row: Row, other_row: Row, gain: F64) -> Bool {
  row.ringing_tone() is some(own)
    and other_row.ringing_tone() is some(other)
    and find_beat(own, other, gain) is not none
}

spec fn has_pair(clashes: [Clash], first_row: Int, second_row: Int) -> Bool {
  any clash in clashes {
    clash.first_row == first_row and clash.second_row == second_row
  }
}

pub spec fn has_no_pair_twice(clashes: [Clash]) -> Bool {
  clashes.all_distinct(clash => (clash.first_row, clash.second_row))
}

pub spec fn is_roughest_first(clashes: [Clash]) -> Bool {
  every later in 0..clashes.size {
    every earlier in 0..later { not (clashes[later].roughness > clashes[earlier].roughness) }
  }
}

// Returns the clashes, roughest first. The notes are taken to be struck together and equally
// loudly, whatever the levels that they were recorded at.
pub fn find_clashes(first: [Row], second: [Row]) -> List<Clash> {
  claim every clash in result { is_clash_of(clash, first, second) }
  claim lists_clashes(result, first, second)
  claim has_no_pair_twice(result)
  claim is_roughest_first(result)

  (first_level, second_level) = (level(first), level(second))
  gain = first_level / second_level
  var clashes = List<Clash>()
  for first_row, row in first {
    own = row.ringing_tone() else continue
    for second_row, other_row in second {
      invariant covers(clashes, first[..first_row], second, gain)
      invariant every done in 0..second_row {
        if beats(row, second[done], gain) { has_pair(clashes, first_row, done) }
      }

      invariant has_no_pair_twice(clashes)
      invariant every clash in clashes {
        (clash.first_row, clash.second_row) < (first_row, second_row)
      }

      other = other_row.ringing_tone() else continue
      beat = find_beat(own, other, gain) else continue
      share = overlap(own, other) / (first_level * second_level)
      speed = beat.rate_hz / roughest_rate(own, other)
      clashes.push(Clash {
        first_row,
        second_row,
        beat,
        roughness: share * speed * (1.0 - speed).exp(),
      })
    }
  }

  clashes.sorted_by(clash => -clash.roughness)
}

fn level(rows: [Row]) -> F64 {
  rows.filter_map(row => row.ringing_tone()).sum(tone => overlap(tone, tone)).sqrt()
}

// Returns the mean product of the two tones' amplitudes, over their first second.
fn overlap(a: Tone, b: Tone) -> F64 {
  decay = a.decay + b.decay
  a.amplitude * b.amplitude * if decay > 0.0 { -(-decay).expm1() / decay } else { 1.0 }
}

// A take's strikes as the caller gets them, and their sound.
import ./fit { sound_of }
import ./request { Refusal }
import ./rows { Row }
import ./take { Ending, Heard }

// One strike of a take. Its places are samples of the whole take.
pub data Strike {
  onset: Size,
  // It rings freely up to this sample, and its rows stop here.
  end: Size,
  ending: Ending,
  // None if it's accepted. Otherwise it's `clipped` or `too_short`, and has no rows.
  refusal: Refusal? = none,
  // Where its rows begin in the table.
  first_row: Size = 0,
  // How many of its rows were filled.
  rows: Size = 0,
  // How many of its tones had no room, and so are still in the leftover.
  omitted: Size = 0,
  // The share of the energy from its onset to its end that its filled rows account for.
  explained: F64 = 0.0,
}

// Fills in each strike, apart from `explained`, and as many of its rows as fit in its `room`.
pub fn list_strikes(heard: [Heard], room: Size, edit strikes: [Strike], edit table: [Row]) {
  for index, each in heard {
    Heard { span, refusal, rows } = each
    (first_row, filled) = (index * room, min(rows.size, room))
    table[first_row..first_row + filled].copy_from(rows[..filled])
    strikes[index] = Strike {
      onset: span.onset,
      end: span.end,
      ending: span.ending,
      refusal,
      first_row,
      rows: filled,
      omitted: rows.size - filled,
    }
  }
}

// Each strike ends no later than the next begins.
pub fn are_in_order(strikes: [Strike]) -> Bool {
  every index, strike in strikes {
    strike.onset <= strike.end and (index == 0 or strikes[index - 1].end <= strike.onset)
  }
}

// Returns `length` samples, with each strike's rows from its onset to its end, and silence
// elsewhere.
pub fn sound_of_take(strikes: [Strike], table: [Row], sample_rate: Int, length: Size) -> List<i32> {
  require sample_rate > 0, "the sample rate isn't positive"
  require are_in_order(strikes), "the strikes overlap, or aren't in order"

  var sound = List.filled(length, i32(0))
  for strike in strikes {
    (onset, end) = (min(strike.onset, length), min(strike.end, length))
    rows = table[strike.first_row..strike.first_row + strike.rows]
    sound[onset..end].copy_from(sound_of(rows, sample_rate, 0, end - onset))
  }

  sound
}

// A take's strikes as the caller gets them, and their sound.
import ./fit { explained_share, sound_of }
import ./recording { Recording }
import ./request { Refusal }
import ./rows { Row }
import ./take { Ending, Heard }

// One strike of a take. Its places are samples of the whole take.
pub data Strike {
  onset: Size,
  // It rings freely up to this sample, and its rows stop here.
  end: Size,
  ending: Ending,
  // None if it's accepted. Otherwise it's `clipped` or `too_short`, and has no rows.
  refusal: Refusal? = none,
  // Where its rows begin in the table.
  first_row: Size = 0,
  // How many of its rows were filled.
  rows: Size = 0,
  // How many of its tones had no room, and so are still in the leftover.
  omitted: Size = 0,
  // The share of the energy from its onset to its end that its filled rows account for.
  explained: F64 = 0.0,
}

// The strike is the one that was heard, with as many of its first rows as fit in its `room`.
pub spec fn is_listing_of(strike: Strike, table: [Row], heard: Heard, room: Size) -> Bool {
  strike.onset == heard.span.onset
    and strike.end == heard.span.end
    and strike.ending == heard.span.ending
    and strike.refusal == heard.refusal
    and strike.rows == min(heard.rows.size, room)
    and strike.omitted == heard.rows.size - strike.rows
    and strike.first_row + strike.rows <= table.size
    and every at in 0..strike.rows { identical(table[strike.first_row + at], heard.rows[at]) }
}

// Fills in each strike, and its share of the table.
pub fn list_strikes(
  heard: [Heard],
  recording: Recording,
  room: Size,
  edit strikes: [Strike],
  edit table: [Row],
) {
  require strikes.size == heard.size
  claim every index, strike in strikes {
    strike.first_row == index * room and is_listing_of(strike, table, heard[index], room)
  }

  var first_row: Size = 0
  for index, each in heard {
    // Each strike's rows come after those of the earlier ones, so they overwrite none.
    invariant first_row == index * room
    invariant every done in 0..index {
      strikes[done].first_row == done * room
        and strikes[done].first_row + strikes[done].rows <= first_row
        and is_listing_of(strikes[done], table, heard[done], room)
    }

    Heard { span, refusal, rows } = each
    filled = min(rows.size, room)
    table[first_row..first_row + filled].copy_from(rows[..filled])
    strikes[index] = Strike {
      onset: span.onset,
      end: span.end,
      ending: span.ending,
      refusal,
      first_row,
      rows: filled,
      omitted: rows.size - filled,
      explained: explained_by(
        rows[..filled],
        recording.samples[span.onset..span.end],
        recording.sample_rate,
      ),
    }

    first_row += room
  }
}

fn explained_by(rows: [Row], strike: [i32], sample_rate: Int) -> F64 {
  sound = sound_of(rows, sample_rate, 0, strike.size)
  explained_share(strike, List.filled_by(strike.size, at => strike[at] - sound[at]))
}

// Returns `length` samples, with each strike's rows from its onset to its end, and silence
// elsewhere.
pub fn sound_of_take(strikes: [Strike], table: [Row], sample_rate: Int, length: Size) -> List<i32> {
  require sample_rate > 0, "the sample rate isn't positive"
  require every index, strike in strikes {
    strike.onset <= strike.end and (index == 0 or strikes[index - 1].end <= strike.onset)
  },
    "the strikes overlap, or aren't in order"
  claim result.size == length
  claim every at, sample in result {
    sample == 0 or any strike in strikes { strike.onset <= at < strike.end }
  }

  var sound = List.filled(length, i32(0))
  for strike in strikes {
    (onset, end) = (min(strike.onset, length), min(strike.end, length))
    rows = table[strike.first_row..strike.first_row + strike.rows]
    sound[onset..end].copy_from(sound_of(rows, sample_rate, 0, end - onset))
  }

  sound
}

// The table that describes a strike.
import math { tau }
import ./assignment { Window, assign, is_preferred, yields_to }
import ./beating { Beat, deepest_beat }
import ./envelope { as_heard, loudest_first }
import ./neighbors { Sympathy, find_sympathy }
import ./request { Note }
import ./ringing { decay_doubt, max_hum_decay }
import ./tone { Tone, cents_from }

pub type Kind =
  // A target that has no tone.
  | missing
  // A target's tone.
  | partial
  // A tone that isn't any target's.
  | extra
  // A term that shapes a clearer tone at nearly its frequency, as when that one swells, or glides
  // over its own echo or what's left of an earlier strike. It isn't heard by itself, so it's never
  // assigned.
  | envelope
  // A tone that isn't the note's, such as that of the mains. No strike started it or made it
  // louder, or else it doesn't fade. It's never assigned.
  | hum

pub data Row {
  kind: Kind,
  // None only if the row is `missing`.
  tone: Tone? = none,
  // How sharp a `partial` is of its target. It's negative if the partial is flat.
  cents: F64? = none,
  // The neighbor that an `extra` is likely to come from. A `partial` has one only if it's clearly
  // nearer to that than to its target.
  neighbor: Sympathy? = none,
  // The deepest beat that a `partial` or an `extra` makes with another.
  beat: Beat? = none,
}

// No tone is in two rows, so none is counted for two targets.
pub spec fn has_no_tone_twice(rows: [Row]) -> Bool {
  every a in 0..rows.size {
    every b in 0..a {
      if rows[a].tone is some(one) and rows[b].tone is some(other) { one.rank != other.rank }
    }
  }
}

// Each tone has a row, and no row has any other tone. After the targets' rows, they're in order of
// rank, so a small table omits the weakest.
pub spec fn lists_tones(rows: [Row], tones: [Tone], note: Note) -> Bool {
  (every tone in tones {
    any row in rows { identical(row.tone, some(tone)) }
  })
    and (every row in rows {
      if row.tone is some(tone) {
        0 <= tone.rank < tones.size and identical(tone, tones[tone.rank])
      }
    })
    and is_in_rank_order(rows, note.targets.size)
}

spec fn is_in_rank_order(rows: [Row], from: Size) -> Bool {
  every later in from..rows.size {
    rows[later].tone is some(weaker) and every earlier in from..later {
      rows[earlier].tone is some(stronger) and stronger.rank < weaker.rank
    }
  }
}

// Each target has a tone that's above the noise and within its tolerance. Or else it's missing, and
// no tone that could have been its own was left over.
pub spec fn answers_targets(rows: [Row], note: Note) -> Bool {
  rows.size >= note.targets.size and every index, target in note.targets {
    if rows[index].tone is some(tone) {
      rows[index].kind is :partial
        and tone.snr_db >= 15.0
        and note.window(target).holds(tone.frequency_hz)
    } else {
      rows[index].kind is :missing and every row in rows[note.targets.size..] {
        if row.kind is not :envelope | :hum and row.tone is some(tone) {
          not note.window(target).holds(tone.frequency_hz)
        }
      }
    }
  }
}

pub proof fn first_rows_answer_targets(first: [Row], rows: [Row], note: Note) {
  require note.targets.size <= first.size <= rows.size, identical(first, rows[..first.size])
  require answers_targets(rows, note)
  claim answers_targets(first, note)
}

// A target that follows a frequency prefers its own tone to each other that's within its tolerance,
// apart from any that it had to yield to another target.
pub spec fn follows_frequencies(rows: [Row], note: Note) -> Bool {
  rows.size >= note.targets.size and every index, target in note.targets {
    every other, row in rows {
      if target.follow_hz is some(follow_hz)
          and could_be(row, note.window(target))
          and row.tone is some(tone) {
        (rows[index].tone is some(own)
            and not is_preferred(tone.frequency_hz, own.frequency_hz, follow_hz))
          or (other < note.targets.size
            and yields_to(
              index,
              follow_hz,
              other,
              note.targets[other].follow_hz,
              tone.frequency_hz,
            ))
      }
    }
  }
}

// A partial's cents are those of its own tone, from its own target. No other row has any.
pub spec fn gives_cents(rows: [Row], note: Note) -> Bool {
  every index, row in rows {
    if note.targets.get(index) is some(target) and row.tone is some(tone) {
      octaves = (tone.frequency_hz / (note.pitch_hz * target.ratio)).log2()
      identical(row.cents, some(1200.0 * octaves))
    } else {
      row.kind is not :partial and row.cents is none
    }
  }
}

// A tone is set aside, as hum or as an envelope term, just when the rules in NOTES.md say so.
pub spec fn classes_tones(rows: [Row], tones: [Tone], seconds: F64) -> Bool {
  every row in rows { has_right_kind(row, tones, seconds) }
}

spec fn has_right_kind(row: Row, tones: [Tone], seconds: F64) -> Bool {
  tone = row.tone else return row.kind is :missing
  if tone.predates_strike or is_surely_steady(tone, seconds) {
    return row.kind is :hum and row.beat is none and row.neighbor is none
  }

  has_clearer_double = any other in tones {
    other.snr_db > tone.snr_db
      and tau * (tone.frequency_hz - other.frequency_hz).abs() < tone.decay
      and not (other.predates_strike or is_surely_steady(other, seconds))
  }

  if has_clearer_double { row.kind is :envelope } else { row.kind is :partial | :extra }
}

spec fn is_surely_steady(tone: Tone, seconds: F64) -> Bool {
  decay_error = (6.0 / 10.0.pow(tone.snr_db / 10.0)).sqrt() / seconds
  seconds >= 1.0 and tone.decay + 3.0 * decay_error < 0.23
}

// Those rules mustn't hide a pan's ordinary tone. One that came with the strike, and fades by 60 dB
// within 30 s, isn't hum. An envelope term has a clearer tone within 16 Hz, if it rings for longer
// than a knock.
pub proof fn ordinary_tone_is_kept(row: Row, tone: Tone, tones: [Tone], seconds: F64) {
  require identical(row.tone, some(tone)), has_right_kind(row, tones, seconds)
  claim if row.kind is :hum { tone.predates_strike or tone.decay < 0.2302 }
  claim if row.kind is :envelope and tone.decay <= 100.0 {
    any other in tones {
      other.snr_db > tone.snr_db and (tone.frequency_hz - other.frequency_hz).abs() < 16.0
    }
  }

  prove every other in tones {
    gap = (tone.frequency_hz - other.frequency_hz).abs()
    if tau * gap < tone.decay <= 100.0 { gap < 16.0 }
  }
}

// Returns a row for each target, in their order, and then one for each other tone, in order of
// rank. `seconds` is the length of the strike.
pub fn tabulate(tones: [Tone], note: Note, seconds: F64) -> List<Row> {
  proved require every rank, tone in tones { tone.rank == rank and tone.snr_db >= 15.0 }
  claim has_no_tone_twice(result) and answers_targets(result, note)
  claim lists_tones(result, tones, note)
  claim classes_tones(result, tones, seconds)
  claim gives_cents(result, note)
  claim follows_frequencies(result, note)

  heard = unassigned_rows(tones, note, seconds)
  chosen = choose(heard, note, seconds)
  var rows = target_rows(heard, chosen, note)
  spec first = rows
  for rank, row in heard {
    // The targets' rows stay as they are.
    invariant rows.size >= first.size
      and every index in 0..first.size { identical(rows[index], first[index]) }
    invariant every index in first.size..rows.size { is_spare(rows[index], heard[..rank], chosen) }
    invariant is_in_rank_order(rows, first.size)

    if not chosen.has(rank) { rows.push(row) }
  }

  prove every index, target in note.targets {
    every later in note.targets.size..rows.size {
      if chosen[index] is none { not could_be(rows[later], note.window(target)) }
    }
  }

  prove every later in note.targets.size..rows.size {
    rows[later].kind is :extra | :envelope | :hum
  }

  rows
}

// Whether the row is one of those that were heard, and no target took it.
spec fn is_spare(row: Row, heard: [Row], chosen: [Int?]) -> Bool {
  row.tone is some(tone)
    and 0 <= tone.rank < heard.size
    and identical(row, heard[tone.rank])
    and not chosen.has(tone.rank)
}

spec fn could_be(row: Row, window: Window) -> Bool {
  row.kind is :partial | :extra and row.tone is some(tone) and window.holds(tone.frequency_hz)
}

// Returns the index of each target's row.
fn choose(heard: [Row], note: Note, seconds: F64) -> List<Int?> {
  claim result.size == note.targets.size
  claim every a in 0..result.size {
    every b in 0..a { result[a] is none or result[a] != result[b] }
  }

  claim every index, target in note.targets {
    if result[index] is some(rank) {
      0 <= rank < heard.size and could_be(heard[rank], note.window(target))
    } else {
      every rank, row in heard {
        if could_be(row, note.window(target)) { result.has(rank) }
      }
    }
  }

  claim every index, target in note.targets {
    every rank, row in heard {
      if target.follow_hz is some(follow_hz)
          and could_be(row, note.window(target))
          and row.tone is some(tone) {
        (result[index] is some(own)
            and heard[own].tone is some(taken)
            and not is_preferred(tone.frequency_hz, taken.frequency_hz, follow_hz))
          or any rival in 0..result.size {
            result[rival] == rank
              and yields_to(
                index,
                follow_hz,
                rival,
                note.targets[rival].follow_hz,
                tone.frequency_hz,
              )
          }
      }
    }
  }

  order = loudest_first(heard, seconds)
  places = assign(order.map(rank => heard[rank].ringing_tone()?.frequency_hz), note.windows())
  chosen = places.map(place => place.map(at => order[at]))
  prove every at, rank in order {
    if places.has(at) { chosen.has(rank) }
  }

  prove every index, target in note.targets {
    every at, rank in order {
      if places[index] is none and could_be(heard[rank], note.window(target)) { places.has(at) }
    }
  }

  // The rule for following holds of each tone by its place in that order, and so by its rank.
  prove every index, target in note.targets {
    every at, rank in order {
      if target.follow_hz is some(follow_hz)
          and could_be(heard[rank], note.window(target))
          and heard[rank].tone is some(tone) {
        hz = tone.frequency_hz
        (chosen[index] is some(own)
            and heard[own].tone is some(taken)
            and not is_preferred(hz, taken.frequency_hz, follow_hz))
          or any rival in 0..places.size {
            places[rival] == at
              and yields_to(index, follow_hz, rival, note.targets[rival].follow_hz, hz)
          }
      }
    }
  }

  chosen
}

fn target_rows(heard: [Row], chosen: [Int?], note: Note) -> List<Row> {
  claim result.size == chosen.size and every index, row in result {
    if chosen[index] is some(rank) {
      row.kind is :partial and 0 <= rank < heard.size and identical(row.tone, heard[rank].tone)
    } else {
      row.kind is :missing and row.tone is none
    }
  }

  claim gives_cents(result, note)

  var rows = List<Row>()
  for index, choice in chosen {
    rows.push(
      if choice is some(rank) {
        heard[rank].assigned_to(note.window(note.targets[index]))
      } else {
        Row { kind: :missing }
      }
    )
  }

  rows
}

// Returns a row for each tone, as if there were no targets.
fn unassigned_rows(tones: [Tone], note: Note, seconds: F64) -> List<Row> {
  claim result.size == tones.size and every rank, row in result {
    identical(row.tone, some(tones[rank])) and row.kind is :extra | :envelope | :hum
  }

  claim classes_tones(result, tones, seconds)

  rows = tones.map(tone => Row { kind: classify(tone, tones, seconds), tone })
  heard = as_heard(rows)
  ringing = heard.filter_map(row => row.ringing_tone())
  List.filled_by(rows.size, rank => {
    tone = heard[rank].ringing_tone() else return rows[rank]
    Row {
      ..rows[rank],
      neighbor: find_sympathy(tone.frequency_hz, note.neighbors),
      beat: deepest_beat(tone, ringing),
    }
  })
}

fn classify(tone: Tone, tones: [Tone], seconds: F64) -> Kind {
  if is_hum(tone, seconds) { return :hum }
  if tones.any(other => shapes(tone, other) and not is_hum(other, seconds)) {
    :envelope
  } else {
    :extra
  }
}

// A tone shapes a clearer one if it dies before the two have drifted a radian apart. Energy would
// be a poor judge of which is which, since terms that cancel each other have plenty.
fn shapes(tone: Tone, other: Tone) -> Bool {
  other.snr_db > tone.snr_db and tau * (tone.frequency_hz - other.frequency_hz).abs() < tone.decay
}

// Going by the decay alone: in under a second, a swelling tone can look steady. A faint tone's
// decay is uncertain, so it gets the benefit of three standard errors.
fn is_hum(tone: Tone, seconds: F64) -> Bool {
  claim result == (tone.predates_strike or is_surely_steady(tone, seconds))

  tone.predates_strike
    or (seconds >= 1.0 and tone.decay + decay_doubt(tone.snr_db, seconds) < max_hum_decay)
}

// Returns the row's tone, if that's heard as a tone of the pan.
pub fn Row.ringing_tone(self) -> Tone? {
  if @kind is :partial | :extra { @tone } else { none }
}

fn Row.assigned_to(self, window: Window) -> Row {
  tone = @tone else panic("only a tone is assigned")
  cents = cents_from(window.center_hz, tone.frequency_hz)
  is_suspect = @neighbor is some(neighbor) and neighbor.is_clearly_nearer_than(cents)
  Row { ..self, kind: :partial, cents, neighbor: if is_suspect { @neighbor } else { none } }
}

// The table that describes a strike.
import ./assignment { Window, assign }
import ./request { Note }
import ./tone { Tone, cents_from }

pub type Kind =
  // A target that has no tone.
  | missing
  // A target's tone.
  | partial
  // A tone that isn't any target's.
  | extra

pub data Row {
  kind: Kind,
  // None only if the row is `missing`.
  tone: Tone? = none,
  // How sharp a `partial` is of its target. It's negative if the partial is flat.
  cents: F64? = none,
}

// Returns a row for each target, in their order, and then one for each other tone, in order of
// rank.
pub fn tabulate(tones: [Tone], note: Note) -> List<Row> {
  windows = note.windows()
  heard = tones.map(tone => Row { kind: :extra, tone })
  chosen = assign(tones.map(tone => some(tone.frequency_hz)), windows)
  var rows = List<Row>()
  for target, window in windows {
    rows.push(
      if chosen[target] is some(rank) {
        heard[rank].assigned_to(window)
      } else {
        Row { kind: :missing }
      }
    )
  }

  for rank, row in heard {
    if not chosen.has(rank) { rows.push(row) }
  }

  rows
}

fn Row.assigned_to(self, window: Window) -> Row {
  Row {
    ..self,
    kind: :partial,
    cents: @tone.map(tone => cents_from(window.center_hz, tone.frequency_hz)),
  }
}

pub fn tones_in(rows: [Row]) -> List<Tone> { rows.filter_map(row => row.tone) }

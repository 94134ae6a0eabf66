// The table that describes a strike.
import math { tau }
import ./assignment { Window, assign }
import ./beating { Beat, deepest_beat }
import ./neighbors { Sympathy, find_sympathy }
import ./request { Note }
import ./tone { Tone, cents_from }

pub type Kind =
  // A target that has no tone.
  | missing
  // A target's tone.
  | partial
  // A tone that isn't any target's.
  | extra
  // A term that shapes a clearer tone at nearly its frequency, as when that one swells or glides.
  // It isn't heard by itself, so it's never assigned.
  | envelope
  // A tone that doesn't fade, such as that of the mains. It's never assigned.
  | hum

pub data Row {
  kind: Kind,
  // None only if the row is `missing`.
  tone: Tone? = none,
  // How sharp a `partial` is of its target. It's negative if the partial is flat.
  cents: F64? = none,
  // The neighbor that an `extra` is likely to come from. A `partial` has one only if it's clearly
  // nearer to that than to its target.
  neighbor: Sympathy? = none,
  // The deepest beat that a `partial` or an `extra` makes with another.
  beat: Beat? = none,
}

// Returns a row for each target, in their order, and then one for each other tone, in order of
// rank. `seconds` is the length of the strike.
pub fn tabulate(tones: [Tone], note: Note, seconds: F64) -> List<Row> {
  windows = note.windows()
  heard = unassigned_rows(tones, note, seconds)
  chosen = assign(heard.map(row => row.ringing_tone()?.frequency_hz), windows)
  var rows = List<Row>()
  for target, window in windows {
    rows.push(
      if chosen[target] is some(rank) {
        heard[rank].assigned_to(window)
      } else {
        Row { kind: :missing }
      }
    )
  }

  for rank, row in heard {
    if not chosen.has(rank) { rows.push(row) }
  }

  rows
}

// Returns a row for each tone, as if there were no targets.
fn unassigned_rows(tones: [Tone], note: Note, seconds: F64) -> List<Row> {
  ringing = tones.filter(tone => classify(tone, tones, seconds) is :extra)
  tones.map(tone => match classify(tone, tones, seconds) {
    :extra => Row {
      kind: :extra,
      tone,
      neighbor: find_sympathy(tone.frequency_hz, note.neighbors),
      beat: deepest_beat(tone, ringing),
    }
    kind => Row { kind, tone }
  })
}

fn classify(tone: Tone, tones: [Tone], seconds: F64) -> Kind {
  if is_hum(tone, seconds) { return :hum }
  if tones.any(other => shapes(tone, other) and not is_hum(other, seconds)) {
    :envelope
  } else {
    :extra
  }
}

// A tone shapes a clearer one if it dies before the two have drifted a radian apart. Energy would
// be a poor judge of which is which, since terms that cancel each other have plenty.
fn shapes(tone: Tone, other: Tone) -> Bool {
  other.snr_db > tone.snr_db and tau * (tone.frequency_hz - other.frequency_hz).abs() < tone.decay
}

// This is 60 dB in 30 s, which is far longer than any pan rings.
const max_hum_decay = 0.23

// In under a second, a swelling tone can look steady. A faint tone's decay is uncertain, so it gets
// the benefit of three standard errors.
fn is_hum(tone: Tone, seconds: F64) -> Bool {
  error = (6.0 / 10.0.pow(tone.snr_db / 10.0)).sqrt() / seconds
  seconds >= 1.0 and tone.decay + 3.0 * error < max_hum_decay
}

// Returns the row's tone, if that's heard as a tone of the pan.
pub fn Row.ringing_tone(self) -> Tone? {
  if @kind is :partial | :extra { @tone } else { none }
}

fn Row.assigned_to(self, window: Window) -> Row {
  tone = @tone else panic("only a tone is assigned")
  cents = cents_from(window.center_hz, tone.frequency_hz)
  is_suspect = @neighbor is some(neighbor) and neighbor.is_clearly_nearer_than(cents)
  Row { ..self, kind: :partial, cents, neighbor: if is_suspect { @neighbor } else { none } }
}

pub fn tones_in(rows: [Row]) -> List<Tone> { rows.filter_map(row => row.tone) }

// What the tuning program says about a strike, and the reasons for refusing to analyze it.
import ./assignment { Window }
import ./clipping { find_clipping, has_flat_top, reaches_full_scale }
import ./neighbors { Neighbor }
import ./onset { find_onset }
import ./recording { Bits, Recording }

// A partial that the tuner wants.
pub data Target {
  // Its frequency over the note's pitch: 1 for the fundamental, 2 for the octave and so on.
  ratio: F64,
  // How far off a tone may be, and still be this partial.
  tolerance_cents: F64,
  // If it's given, the partial is the tone within that tolerance that's nearest to this frequency,
  // however faint. Otherwise it's the strongest.
  follow_hz: F64? = none,
}

// The note that was struck, as it's meant to sound.
pub data Note { pitch_hz: F64, targets: [Target], neighbors: [Neighbor] = [] }

pub type Refusal =
  // The sample rate isn't positive, or the depth isn't from 8 to 24 bits.
  | bad_format
  // The pitch isn't a positive number.
  | bad_pitch
  // The ratio or the tolerance of the target at this index isn't a positive number, or the target
  // is above 45% of the sample rate, where a recorder filters it out. Or it follows a frequency
  // that isn't a positive number, or is outside its tolerance.
  | bad_target(Int)
  // The pitch or the tolerance of the neighbor at this index isn't a positive number.
  | bad_neighbor(Int)
  // The table, or a strike's share of it, has fewer rows than there are targets.
  | table_too_small
  // The leftover buffer isn't the size of the recording.
  | wrong_leftover_size
  // The recording is clipped at this sample.
  | clipped(Int)
  // From its onset, the strike lasts less than 0.1 s, 256 samples or 20 cycles of some target.
  | too_short
  // A take was given fewer verdicts than there are targets.
  | too_few_verdicts

pub fn Note.window(self, target: Target) -> Window {
  Target { ratio, tolerance_cents, follow_hz } = target
  Window { center_hz: @pitch_hz * ratio, tolerance_cents, follow_hz }
}

// The table's claims judge a tone by its target's window, so this says what a window holds.
pub proof fn window_is_the_tolerance(note: Note, target: Target, hz: F64) {
  claim note.window(target).holds(hz)
    == ((1200.0 * (hz / (note.pitch_hz * target.ratio)).log2()).abs() <= target.tolerance_cents)
}

pub fn Note.windows(self) -> List<Window> { @targets.map(target => @window(target)) }

// Whether the request has the fault that a refusal names.
pub spec fn has_fault(recording: Recording, note: Note, fault: Refusal) -> Bool {
  Recording { samples, sample_rate, bits } = recording
  match fault {
    :bad_format => sample_rate <= 0 or bits < 8 or bits > 24
    :bad_pitch => not is_positive(note.pitch_hz)
    :bad_target(index) => note.targets.get(index) is some(target)
      and not (is_positive(target.ratio)
        and is_positive(target.tolerance_cents)
        and note.pitch_hz * target.ratio <= 0.45 * F64(sample_rate)
        and if target.follow_hz is some(hz) { is_positive(hz) and note.window(target).holds(hz) })
    :bad_neighbor(index) => note.neighbors.get(index) is some(neighbor)
      and not (is_positive(neighbor.pitch_hz) and is_positive(neighbor.tolerance_cents))
    :clipped(at) => 8 <= bits <= 24 and find_clipping(samples, bits) == at
    :too_short => sample_rate > 0
      and is_too_short(samples.size - find_onset(samples, sample_rate), sample_rate, note)
    // These are faults of the buffers.
    :table_too_small | :wrong_leftover_size | :too_few_verdicts => false
  }
}

pub spec fn is_too_short(length: Int, sample_rate: Int, note: Note) -> Bool {
  length < 256 or 10 * length < sample_rate or any target in note.targets {
    note.pitch_hz * target.ratio * (F64(length) / F64(sample_rate)) < 20.0
  }
}

// Returns the strike's onset. A target that couldn't have been heard in this recording is refused,
// since calling it missing would blame the pan.
pub fn accept(recording: Recording, note: Note) -> Size fails Refusal {
  claim if reaches_full_scale(recording) or has_flat_top(recording.samples) { fails }
  claim if fails reason { has_fault(recording, note, reason) }
  claim if succeeds {
    every fault: Refusal { not has_fault(recording, note, fault) }
  }

  claim if succeeds {
    result == find_onset(recording.samples, recording.sample_rate)
  }

  Recording { samples, sample_rate, .. } = recording
  depth = accept_note(recording, note)
  if find_clipping(samples, depth) is some(at) { fail :clipped(at) }

  onset = find_onset(samples, sample_rate)
  if not is_long_enough(samples.size - onset, sample_rate, note) { fail :too_short }
  onset
}

// Whether the fault is in the format or the note, and not in the sound.
pub spec fn is_bad_request(fault: Refusal) -> Bool {
  fault is :bad_format | :bad_pitch | :bad_target(_) | :bad_neighbor(_)
}

// Checks the format and the note, and returns the recording's depth.
pub fn accept_note(recording: Recording, note: Note) -> Bits fails Refusal {
  claim if fails reason {
    is_bad_request(reason) and has_fault(recording, note, reason)
  }

  claim if succeeds {
    result == recording.bits and recording.sample_rate > 0 and every fault: Refusal {
      not (is_bad_request(fault) and has_fault(recording, note, fault))
    }
  }

  Recording { sample_rate, bits, .. } = recording
  depth = Bits.of(bits) else fail :bad_format
  if sample_rate <= 0 { fail :bad_format }
  if not is_positive(note.pitch_hz) { fail :bad_pitch }
  for index, target in note.targets {
    is_recorded = note.pitch_hz * target.ratio <= 0.45 * F64(sample_rate)
    if not (is_positive(target.ratio) and is_positive(target.tolerance_cents) and is_recorded) {
      fail :bad_target(index)
    }

    if target.follow_hz is some(hz) and not (is_positive(hz) and note.window(target).holds(hz)) {
      fail :bad_target(index)
    }
  }

  for index, neighbor in note.neighbors {
    if not (is_positive(neighbor.pitch_hz) and is_positive(neighbor.tolerance_cents)) {
      fail :bad_neighbor(index)
    }
  }

  depth
}

pub fn is_long_enough(length: Int, sample_rate: Int, note: Note) -> Bool {
  require sample_rate > 0
  claim result == not is_too_short(length, sample_rate, note)

  seconds = F64(length) / F64(sample_rate)
  length >= max(256, sample_rate.ceil_div(10))
    and not note.windows().any(window => window.center_hz * seconds < 20.0)
}

fn is_positive(value: F64) -> Bool {
  claim result == (0.0 < value < F64.infinity())

  value > 0.0 and value.is_finite()
}

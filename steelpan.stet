// Fits decaying sine waves to a struck steelpan note. The library keeps no state, and C owns every
// buffer.
import ./src/clashes {
  Clash, find_clashes, has_no_pair_twice, is_clash_of, is_roughest_first, lists_clashes,
}
import ./src/envelope { as_heard, differ_only_in_strength }
import ./src/recording { Recording, find_onset, has_flat_top, reaches_full_scale }
import ./src/request { Note, Refusal, accept, has_fault }
import ./src/rows {
  Row, answers_targets, classes_tones, gives_cents, first_rows_answer_targets, has_no_tone_twice,
  lists_tones, max_hum_decay, tabulate,
}
import ./src/tone { Tone, fit_tones, play, ringing_before }

pub data Summary {
  // How many rows of the table were filled.
  rows: Size,
  // How many tones had no room in the table, and so are still in the leftover.
  omitted: Size,
  // The sample at which the strike begins.
  onset: Size,
  // The share of the strike's energy that the table accounts for. Well below 1 means a noisy
  // recording, or a sound that isn't one freely ringing strike. For that, it can even be negative.
  explained: F64,
}

// Fills the table with a row for each target, in their order, and then with as many of the other
// tones as there's room for, strongest first. Fills `leftover` with the sound that the table
// doesn't account for. A new table has to be zeroed. Zeros that cut the ringing short at the
// recording's end count only for the leftover.
export fn analyze(
  recording: Recording,
  note: Note,
  edit table: [Row],
  edit leftover: [i32],
) -> Summary fails Refusal {
  spec kept = recording.before_cutoff()

  claim if reaches_full_scale(recording) or has_flat_top(kept.samples) { fails }

  // A call is refused just when something is wrong with it, and the reason that's given is true.
  claim if succeeds {
    every fault: Refusal { not has_fault(kept, note, fault) }
  }

  claim if fails reason {
    match reason {
      :table_too_small => table.size < note.targets.size
      :wrong_leftover_size => leftover.size != recording.samples.size
      else => has_fault(kept, note, reason)
    }
  }

  claim if fails { identical(table, old table) and leftover == old leftover }

  // The rules are about the whole table, so they cover the tones that there's no room for.
  claim if succeeds {
    rise = find_onset(kept.samples, kept.sample_rate)
    Fit { onset, seconds, tones, rows } = fit(kept, note, rise)
    result.onset == onset
      and onset <= rise
      and result.rows == min(rows.size, table.size)
      and result.omitted == rows.size - result.rows
      and identical(table[..result.rows], rows[..result.rows])
      and identical(table[result.rows..], (old table)[result.rows..])
      and lists_tones(rows, tones, note)
      and has_no_tone_twice(rows)
      and answers_targets(rows, note)
      and classes_tones(rows, tones, seconds)
      and gives_cents(rows, note)
  }

  claim if succeeds {
    result.rows <= table.size
      and has_no_tone_twice(table[..result.rows])
      and answers_targets(table[..result.rows], note)
  }

  // What was already sounding never takes a target, beats or is blamed on a neighbor.
  claim if succeeds {
    every row in table[..result.rows] {
      if row.tone is some(tone) and tone.predates_strike {
        row.kind is :hum and row.beat is none and row.neighbor is none
      }
    }
  }

  claim if succeeds {
    sound = sound_of(table[..result.rows], recording.sample_rate, result.onset, leftover.size)
    leftover.size == recording.samples.size
      and every at, sample in recording.samples { sound[at] + leftover[at] == sample }
  }

  samples = recording.samples
  if table.size < note.targets.size { fail :table_too_small }
  if leftover.size != samples.size { fail :wrong_leftover_size }
  heard = recording.before_cutoff()
  rise = accept(heard, note)

  Fit { onset, rows, .. } = fit(heard, note, rise)
  filled = min(rows.size, table.size)
  table[..filled].copy_from(rows[..filled])
  proof first_rows_answer_targets(table[..filled], rows, note)

  resynthesize(table[..filled], recording.sample_rate, onset, edit leftover)
  for at, sample in samples { leftover[at] = sample - leftover[at] }

  Summary {
    rows: filled,
    omitted: rows.size - filled,
    onset,
    explained: explained_share(heard.samples[onset..], leftover[onset..heard.samples.size]),
  }
}

// A strike's onset and length, its tones and their whole table. None of them depends on the
// caller's buffers.
data Fit { onset: Size, seconds: F64, tones: List<Tone>, rows: List<Row> }

// A sound that grows without end would move its onset back each time.
const max_refits = 3

// `rise` is where the recording's power rises. With little before the strike, that may be where the
// note swells or beats. So if its tones were ringing a millisecond earlier, it's fitted from there.
fn fit(recording: Recording, note: Note, rise: Size) -> Fit {
  Recording { samples, sample_rate, .. } = recording
  var onset = rise, tones = fit_tones(samples[rise..], sample_rate, samples[..rise])
  for _ in 0..max_refits {
    // Steady hum was there all along. A fading tone that seems to predate the strike may just show
    // that this onset is late.
    fading = tones.filter(tone => tone.decay >= max_hum_decay)
    earlier = ringing_before(fading, samples[..onset], mean(samples), sample_rate)
    if earlier <= sample_rate / 1000 { break }
    onset -= earlier
    tones = fit_tones(samples[onset..], sample_rate, samples[..onset])
  }

  seconds = F64(samples.size - onset) / F64(sample_rate)
  rows = tabulate(tones, note, seconds)
  Fit { onset, seconds, tones, rows }
}

// Fills `out` with the sound of these rows. With the rows and the onset from `analyze`, adding its
// leftover gives back the recording. Pass a single row to hear one tone.
export fn resynthesize(rows: [Row], sample_rate: Int, onset: Size, edit out: [i32]) {
  require sample_rate > 0, "the sample rate isn't positive"
  claim out == sound_of(rows, sample_rate, onset, out.size)

  out.copy_from(sound_of(rows, sample_rate, onset, out.size))
}

fn sound_of(rows: [Row], sample_rate: Int, onset: Size, length: Size) -> List<i32> {
  play(rows.filter_map(row => row.tone), sample_rate, onset, length)
}

pub data Comparison {
  // How many clashes were filled in.
  clashes: Size,
  // How many milder ones there was no room for.
  omitted: Size,
}

// Fills `clashes` with the pairs of tones that beat if two analyzed notes are struck together and
// equally loudly, roughest first. Pass just the rows that `analyze` filled.
export fn compare(first: [Row], second: [Row], edit clashes: [Clash]) -> Comparison {
  // The caller gets as many of these as there's room for.
  spec one = as_heard(first)
  spec other = as_heard(second)
  spec all = find_clashes(one, other)

  claim differ_only_in_strength(one, first) and differ_only_in_strength(other, second)
  claim result.clashes == min(all.size, clashes.size)
    and result.omitted == all.size - result.clashes
    and identical(clashes[..result.clashes], all[..result.clashes])
    and identical(clashes[result.clashes..], (old clashes)[result.clashes..])
    and lists_clashes(all, one, other)
    and has_no_pair_twice(all)
    and is_roughest_first(all)
    and every clash in all { is_clash_of(clash, one, other) }

  found = find_clashes(as_heard(first), as_heard(second))
  filled = min(found.size, clashes.size)
  clashes[..filled].copy_from(found[..filled])
  Comparison { clashes: filled, omitted: found.size - filled }
}

fn explained_share(strike: [i32], leftover: [i32]) -> F64 {
  whole = energy(strike)
  if whole > 0.0 { 1.0 - energy(leftover) / whole } else { 0.0 }
}

// A recorder's offset doesn't count.
fn energy(samples: [i32]) -> F64 {
  offset = mean(samples)
  samples.sum(sample => (F64(sample) - offset).powi(2))
}

fn mean(samples: [i32]) -> F64 { samples.sum(sample => F64(sample)) / F64(samples.size) }

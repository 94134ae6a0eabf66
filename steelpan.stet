// Fits decaying sine waves to a struck steelpan note. The library keeps no state, and C owns every
// buffer.
import ./src/clashes {
  Clash, find_clashes, has_no_pair_twice, is_clash_of, is_roughest_first, lists_clashes,
}
import ./src/clipping { has_flat_top, reaches_full_scale }
import ./src/envelope { as_heard, differ_only_in_strength }
import ./src/fit { FittedStrike, explained_share, fit, sound_of }
import ./src/onset { find_onset }
import ./src/recording { Recording }
import ./src/request { Note, Refusal, accept, accept_note, has_fault, is_bad_request }
import ./src/rows {
  Row, answers_targets, classes_tones, gives_cents, first_rows_answer_targets, follows_frequencies,
  has_no_tone_twice, lists_tones,
}
import ./src/strikes { Strike, is_listing_of, list_strikes, sound_of_take }
import ./src/take { hear_take, is_judged }
import ./src/verdict { Verdict, find_best, is_best, is_verdict_on, verdict_on }

pub data Summary {
  // How many rows of the table were filled.
  rows: Size,
  // How many tones had no room in the table, and so are still in the leftover.
  omitted: Size,
  // The sample at which the strike begins.
  onset: Size,
  // The share of the strike's energy that the table accounts for. Well below 1 means a noisy
  // recording, or a sound that isn't one freely ringing strike. For that, it can even be negative.
  explained: F64,
}

// Fills the table with a row for each target, in their order, and then with as many of the other
// tones as there's room for, strongest first. Fills `leftover` with the sound that the table
// doesn't account for. A new table has to be zeroed. Zeros that cut the ringing short at the
// recording's end count only for the leftover.
export fn analyze(
  recording: Recording,
  note: Note,
  edit table: [Row],
  edit leftover: [i32],
) -> Summary fails Refusal {
  spec kept = recording.before_cutoff()

  claim if reaches_full_scale(recording) or has_flat_top(kept.samples) { fails }

  // A call is refused just when something is wrong with it, and the reason that's given is true.
  claim if succeeds {
    every fault: Refusal { not has_fault(kept, note, fault) }
  }

  claim if fails reason {
    match reason {
      :table_too_small => table.size < note.targets.size
      :wrong_leftover_size => leftover.size != recording.samples.size
      else => has_fault(kept, note, reason)
    }
  }

  claim if fails { identical(table, old table) and leftover == old leftover }

  // The rules are about the whole table, so they cover the tones that there's no room for.
  claim if succeeds {
    rise = find_onset(kept.samples, kept.sample_rate)
    FittedStrike { onset, seconds, tones, rows } = fit(kept, note, rise)
    result.onset == onset
      and onset <= rise
      and result.rows == min(rows.size, table.size)
      and result.omitted == rows.size - result.rows
      and identical(table[..result.rows], rows[..result.rows])
      and identical(table[result.rows..], (old table)[result.rows..])
      and lists_tones(rows, tones, note)
      and has_no_tone_twice(rows)
      and answers_targets(rows, note)
      and follows_frequencies(rows, note)
      and classes_tones(rows, tones, seconds)
      and gives_cents(rows, note)
  }

  claim if succeeds {
    result.rows <= table.size
      and has_no_tone_twice(table[..result.rows])
      and answers_targets(table[..result.rows], note)
  }

  // What was already sounding never takes a target, beats or is blamed on a neighbor.
  claim if succeeds {
    every row in table[..result.rows] {
      if row.tone is some(tone) and tone.predates_strike {
        row.kind is :hum and row.beat is none and row.neighbor is none
      }
    }
  }

  claim if succeeds {
    sound = sound_of(table[..result.rows], recording.sample_rate, result.onset, leftover.size)
    leftover.size == recording.samples.size
      and every at, sample in recording.samples { sound[at] + leftover[at] == sample }
  }

  samples = recording.samples
  if table.size < note.targets.size { fail :table_too_small }
  if leftover.size != samples.size { fail :wrong_leftover_size }
  heard = recording.before_cutoff()
  rise = accept(heard, note)

  FittedStrike { onset, rows, .. } = fit(heard, note, rise)
  filled = min(rows.size, table.size)
  table[..filled].copy_from(rows[..filled])
  proof first_rows_answer_targets(table[..filled], rows, note)

  resynthesize(table[..filled], recording.sample_rate, onset, edit leftover)
  for at, sample in samples { leftover[at] = sample - leftover[at] }

  Summary {
    rows: filled,
    omitted: rows.size - filled,
    onset,
    explained: explained_share(heard.samples[onset..], leftover[onset..heard.samples.size]),
  }
}

// Fills `out` with the sound of these rows. With the rows and the onset from `analyze`, adding its
// leftover gives back the recording. Pass a single row to hear one tone.
export fn resynthesize(rows: [Row], sample_rate: Int, onset: Size, edit out: [i32]) {
  require sample_rate > 0, "the sample rate isn't positive"
  claim out == sound_of(rows, sample_rate, onset, out.size)

  out.copy_from(sound_of(rows, sample_rate, onset, out.size))
}

pub data TakeSummary {
  // How many strikes were filled in.
  strikes: Size,
  // How many later ones there was no room for. They're still in the leftover.
  omitted: Size,
  // How many strikes were accepted, omitted ones included.
  accepted: Size,
  // The index of the accepted strike with the fewest missing targets, then the longest, then the
  // earliest. It may be an omitted one. None if no strike was accepted.
  best: Size? = none,
}

// Analyzes a recording of one note that has any number of strikes, which a hand may stop. Fills
// `strikes` with the first of them, and `verdicts` with what all the accepted ones say about each
// target. `table` is shared out evenly: each strike has room for `table.size / strikes.size` rows,
// which are filled as `analyze` fills its table. Fills `leftover` with the sound that those rows
// don't account for. New strikes, rows and verdicts have to be zeroed.
export fn analyze_take(
  recording: Recording,
  note: Note,
  edit strikes: [Strike],
  edit table: [Row],
  edit verdicts: [Verdict],
  edit leftover: [i32],
) -> TakeSummary fails Refusal {
  // Only a bad format, note or buffer refuses a take, and each of them does.
  claim if fails reason {
    match reason {
      :table_too_small => strikes.size > 0 and table.size / strikes.size < note.targets.size
      :too_few_verdicts => verdicts.size < note.targets.size
      :wrong_leftover_size => leftover.size != recording.samples.size
      else => is_bad_request(reason) and has_fault(recording, note, reason)
    }
  }

  claim if succeeds {
    every fault: Refusal {
      not (is_bad_request(fault) and has_fault(recording, note, fault))
    }
  }

  claim if fails {
    identical(strikes, old strikes)
      and identical(table, old table)
      and identical(verdicts, old verdicts)
      and leftover == old leftover
  }

  // What's heard doesn't depend on the room, and the verdict is of all of it.
  claim if succeeds {
    kept = recording.before_cutoff()
    all = hear_take(kept, note, recording.bits)
    (every strike in all { is_judged(strike, kept, note) })
      and result.strikes == min(all.size, strikes.size)
      and result.omitted == all.size - result.strikes
      and result.accepted == all.count(strike => strike.refusal is none)
      and is_best(result.best, all)
      and (every target in 0..note.targets.size {
        identical(verdicts[target], verdict_on(target, all))
          and is_verdict_on(verdicts[target], target, all)
      })
      and every index in 0..result.strikes {
        strikes[index].first_row == index * (table.size / strikes.size)
          and is_listing_of(strikes[index], table, all[index], table.size / strikes.size)
      }
  }

  claim if succeeds {
    result.strikes <= strikes.size and every later in 0..result.strikes {
      strikes[later].onset < strikes[later].end <= recording.samples.size
        and every earlier in 0..later { strikes[earlier].end <= strikes[later].onset }
    }
  }

  claim if succeeds {
    sound = sound_of_take(strikes[..result.strikes], table, recording.sample_rate, leftover.size)
    leftover.size == recording.samples.size
      and every at, sample in recording.samples { sound[at] + leftover[at] == sample }
  }

  samples = recording.samples
  room = if strikes.is_empty() { note.targets.size } else { table.size / strikes.size }
  if room < note.targets.size { fail :table_too_small }
  if verdicts.size < note.targets.size { fail :too_few_verdicts }
  if leftover.size != samples.size { fail :wrong_leftover_size }
  depth = accept_note(recording, note)

  heard = hear_take(recording.before_cutoff(), note, depth)
  for target in 0..note.targets.size { verdicts[target] = verdict_on(target, heard) }
  listed = min(heard.size, strikes.size)
  list_strikes(heard[..listed], recording, room, edit strikes[..listed], edit table)

  resynthesize_take(strikes[..listed], table, recording.sample_rate, edit leftover)
  for at, sample in samples { leftover[at] = sample - leftover[at] }

  TakeSummary {
    strikes: listed,
    omitted: heard.size - listed,
    accepted: heard.count(strike => strike.is_accepted()),
    best: find_best(heard),
  }
}

// Fills `out` with the sound of these strikes. With the filled strikes and the whole table from
// `analyze_take`, adding its leftover gives back the take. Pass a single strike to hear just that.
export fn resynthesize_take(strikes: [Strike], table: [Row], sample_rate: Int, edit out: [i32]) {
  claim out == sound_of_take(strikes, table, sample_rate, out.size)

  out.copy_from(sound_of_take(strikes, table, sample_rate, out.size))
}

pub data Comparison {
  // How many clashes were filled in.
  clashes: Size,
  // How many milder ones there was no room for.
  omitted: Size,
}

// Fills `clashes` with the pairs of tones that beat if two analyzed notes are struck together and
// equally loudly, roughest first. Pass just the rows that `analyze` filled.
export fn compare(first: [Row], second: [Row], edit clashes: [Clash]) -> Comparison {
  // The caller gets as many of these as there's room for.
  spec one = as_heard(first)
  spec other = as_heard(second)
  spec all = find_clashes(one, other)

  claim differ_only_in_strength(one, first) and differ_only_in_strength(other, second)
  claim result.clashes == min(all.size, clashes.size)
    and result.omitted == all.size - result.clashes
    and identical(clashes[..result.clashes], all[..result.clashes])
    and identical(clashes[result.clashes..], (old clashes)[result.clashes..])
    and lists_clashes(all, one, other)
    and has_no_pair_twice(all)
    and is_roughest_first(all)
    and every clash in all { is_clash_of(clash, one, other) }

  found = find_clashes(as_heard(first), as_heard(second))
  filled = min(found.size, clashes.size)
  clashes[..filled].copy_from(found[..filled])
  Comparison { clashes: filled, omitted: found.size - filled }
}

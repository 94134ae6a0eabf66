// How loud a tone really is. One that swells is fitted as large terms that mostly cancel, so it has
// to be weighed together with its envelope terms.
import math { tau }
import ./complex { Complex }
import ./rows { Row }
import ./timing { attack_time }
import ./tone { Tone }

// Returns the rows, with each partial and extra scaled to the energy that it and its envelope terms
// have in their first second.
pub fn as_heard(rows: [Row]) -> List<Row> {
  claim differ_only_in_strength(result, rows)

  voices = voices_of(rows)
  List.filled_by(rows.size, index => {
    row = rows[index]
    Row { ..row, tone: row.tone.map(tone => scaled_to(tone, voices[index])) }
  })
}

pub spec fn differ_only_in_strength(heard: [Row], rows: [Row]) -> Bool {
  heard.size == rows.size and every index, row in rows {
    heard[index].kind == row.kind
      and identical(heard[index].tone?.frequency_hz, row.tone?.frequency_hz)
      and identical(heard[index].tone?.decay, row.tone?.decay)
  }
}

fn scaled_to(tone: Tone, voice: [Tone]) -> Tone {
  claim identical(result.frequency_hz, tone.frequency_hz) and identical(result.decay, tone.decay)

  if voice.size <= 1 { return tone }

  // A caller's own rows may cancel exactly, or be too large to weigh.
  amplitude = tone.amplitude * (energy_of(voice, 0.0, 1.0) / energy_of([tone], 0.0, 1.0)).sqrt()
  if 0.0 < amplitude < 1e100 { Tone { ..tone, amplitude } } else { tone }
}

// Returns the indexes of the rows, by the energy of each one's tone and its envelope terms, with
// the most first. `seconds` is the length of the strike.
pub fn loudest_first(rows: [Row], seconds: F64) -> List<Int> {
  claim result.all_distinct(index => index)
  claim every index in result { 0 <= index < rows.size }
  claim every index in 0..rows.size { result.has(index) }

  // As in a tone's rank, the attack doesn't count.
  energies = voices_of(rows).map(voice => energy_of(voice, attack_time, seconds))
  List.filled_by(rows.size, index => index).sorted_by(index => -energies[index])
}

// Returns the tones that make up each row's sound. An envelope term goes with the nearest partial
// or extra that's clearer than it. Its own row has none, and nor does hum's.
fn voices_of(rows: [Row]) -> List<List<Tone>> {
  var voices = rows.map(row => [row].filter_map(each => each.ringing_tone()))
  for row in rows {
    if row.kind is not :envelope { continue }
    term = row.tone else continue
    shaped = List
        .filled_by(rows.size, index => index)
        .filter(index => voices[index].first() is some(tone) and tone.snr_db > term.snr_db)
        .min_by(index => (voices[index][0].frequency_hz - term.frequency_hz).abs())
      else continue
    voices[shaped].push(term)
  }

  voices
}

// Returns the energy of the tones' sum, between two times.
fn energy_of(tones: [Tone], from: F64, to: F64) -> F64 {
  tones.sum(a => tones.sum(b => shared_energy(a, b, from, to)))
}

fn shared_energy(a: Tone, b: Tone, from: F64, to: F64) -> F64 {
  product = Complex { im: a.phase - b.phase }.exp().scaled(a.amplitude * b.amplitude / 2.0)
  exponent = Complex { re: -a.decay - b.decay, im: tau * (a.frequency_hz - b.frequency_hz) }
  if exponent.power() < 1e-12 { return product.re * (to - from) }

  change = exponent.scaled(to).exp().minus(exponent.scaled(from).exp())
  product.times(change).times(exponent.conjugate()).re / exponent.power()
}

import math { tau }
import random
import ./src/beating { Beat }
import ./src/neighbors { Neighbor }
import ./src/request { Target }
import ./src/studio { Played, Session, lively_ds, rate, rounded, sound, the_d }

const targets = [
  Target { ratio: 1.0, tolerance_cents: 50.0 },
  Target { ratio: 2.0, tolerance_cents: 50.0 },
  Target { ratio: 3.0, tolerance_cents: 50.0 },
]

// An A whose octave is 10 cents sharp. It has no twelfth, and two tones that nobody asked for.
const played = [
  Played { hz: 440.0, amplitude: 5000.0, decay: 2.0 },
  Played { hz: 885.098, amplitude: 9000.0, decay: 4.0, phase: 1.0 },
  Played { hz: 1570.0, amplitude: 300.0, decay: 12.0 },
  Played { hz: 2100.0, amplitude: 900.0, decay: 20.0 },
]

data Analysis { summary: Summary, rows: List<Row>, leftover: List<i32> }

// Every analysis is also checked to add back up to its recording, and to leave spare rows alone.
fn analysis_of(
  samples: [i32],
  room: Size = 16,
  bits: Int = 16,
  note: Note = Note { pitch_hz: 440.0, targets },
) -> Analysis {
  var rows = List.filled(room, Row { kind: :hum }), leftover = List.filled(samples.size, i32(7))
  summary = analyze(Recording { samples, sample_rate: rate, bits }, note, edit rows, edit leftover)
  expect rows[summary.rows..].all(row => row == Row { kind: :hum })
  rows.truncate(summary.rows)

  var rebuilt = List.filled(samples.size, i32(7))
  resynthesize(rows, rate, summary.onset, edit rebuilt)
  expect List.filled_by(samples.size, at => rebuilt[at] + leftover[at]) == samples
  Analysis { summary, rows, leftover }
}

fn Row.hz(self) -> F64 { (@tone?.frequency_hz else 0.0).round() }

test "the targets come first, with their tuning, and then the other tones" {
  Analysis { summary, rows, leftover } = analysis_of(rounded(sound(played, noise: 3.0, lead: 800)))
  expect rows.map(row => row.kind) == [:partial, :partial, :missing, :extra, :extra]
  expect rows.map(row => row.hz()) == [440.0, 885.0, 0.0, 2100.0, 1570.0]
  expect rows.map(row => row.cents.map(cents => cents.round_to(1))) == [0.0, 10.0, none, none, none]
  expect summary.onset == 800 and summary.omitted == 0 and summary.explained > 0.9999
  expect leftover.all(sample => -15 < sample < 15)
}

test "a small table has the same first rows, and leaves the other tones in the leftover" {
  samples = rounded(sound(played, noise: 3.0))
  room = each(3, 4)
  small = analysis_of(samples, room)
  expect small.rows == analysis_of(samples).rows[..room]
  expect small.summary.omitted == 5 - room
  expect small.leftover.any(sample => sample > 250)
}

test "every target is missing from silence or noise, which is all left over" {
  samples = rounded(sound([], noise: each(0.0, 500.0)))
  Analysis { summary, rows, leftover } = analysis_of(samples)
  expect rows == List.filled(3, Row { kind: :missing })
  expect leftover == samples and summary.explained == 0.0
}

test "a refusal leaves the buffers as they were" {
  var samples = rounded(sound(played, seconds: 0.2))
  samples[90] = 32_767
  (room, size, refusal) = each(
    (2, samples.size, Refusal.table_too_small),
    (3, samples.size - 1, Refusal.wrong_leftover_size),
    (3, samples.size + 1, Refusal.wrong_leftover_size),
    (3, samples.size, Refusal.clipped(90)),
  )

  var rows = List.filled(room, Row { kind: :extra }), leftover = List.filled(size, i32(7))
  recording = Recording { samples, sample_rate: rate, bits: 16 }
  expect analyze(
    recording,
    Note { pitch_hz: 440.0, targets },
    edit rows,
    edit leftover,
  ) fails reason and reason == refusal
  expect rows.all(row => row.kind is :extra) and leftover.all(sample => sample == 7)
}

// The loud click makes it a strike that begins at once, and has no flat peak.
fn repeating_sound(cycle: [i16], fade: u8) -> List<i32> {
  ringing =
    List.filled_by(900, at => F64(cycle[at % cycle.size]) * (-F64(at * fade) / 9000.0).exp())
  rounded([100_000.0, -100_000.0].list() + ringing)
}

fn expect_to_add_up_unless_cut_short(samples: [i32]) {
  if Recording { samples, sample_rate: rate, bits: 24 }.before_cutoff().samples.size < rate / 10 {
    expect analysis_of(samples, bits: 24) fails :too_short
  } else {
    _ = analysis_of(samples, bits: 24)
  }
}

test "any repeating sound adds back up to its recording" (cycle: List<i16>, fade: u8) {
  if cycle.is_empty() { return }

  expect_to_add_up_unless_cut_short(repeating_sound(cycle, fade))
}

// Few drawn sounds are cut short, so this gives that check one that is.
test "clicks that stop above one step are cut off there, and so are too short" {
  cycle = List.filled(61, i16(0)) + [i16(2), 362] + List.filled(15, i16(0))
  samples = repeating_sound(cycle, 132)
  expect analysis_of(samples, bits: 24) fails :too_short
  expect_to_add_up_unless_cut_short(samples)
}

test "a swelling octave is one partial, and hum at the twelfth is none" {
  tones = [
    played[0],
    Played { hz: 880.0, amplitude: 6000.0, decay: 3.0 },
    Played { hz: 880.0, amplitude: -6000.0, decay: 15.0 },
    Played { hz: 1320.0, amplitude: 40.0, decay: 0.0 },
  ]

  rows = analysis_of(rounded(sound(tones, seconds: 1.5, noise: 3.0))).rows
  expect rows.map(row => row.kind) == [:partial, :partial, :missing, :envelope, :hum]
  expect rows[1].tone is some(octave) and octave.decay.is_near(3.0, 0.01)
}

test "an octave that swells slowly isn't taken for hum" {
  tones = [
    Played { hz: 216.0, amplitude: 9000.0, decay: 3.0 },
    Played { hz: 432.0, amplitude: 50_000.0, decay: 1.49 },
    Played { hz: 432.0, amplitude: -50_000.0, decay: 1.91 },
  ]

  samples = rounded(sound(tones, seconds: 1.1, noise: 3.0, lead: 800))
  analysis = analysis_of(samples, note: Note { pitch_hz: 216.0, targets })
  expect analysis.rows[1].kind is :partial and analysis.rows[1].hz() == 432.0
  expect analysis.summary.explained > 0.9999
}

test "a thump stays in the leftover, and doesn't hide a faint twelfth" {
  tones = [
    Played { hz: 440.0, amplitude: 9000.0, decay: 4.0 },
    Played { hz: 1320.0, amplitude: 100.0, decay: 15.0, phase: 2.0 },
    Played { hz: 60.0, amplitude: 8000.0, decay: 30.0, phase: -1.5 },
  ]

  analysis = analysis_of(rounded(sound(tones, noise: 3.0, lead: 800)))
  expect analysis.rows.map(row => row.hz()) == [440.0, 0.0, 1320.0]
  expect analysis.leftover.any(sample => sample > 6000)
}

test "a faint tick before the strike isn't taken for its onset" {
  var samples = rounded(sound(played, noise: 3.0, lead: 8000))
  for at in 0..80 {
    samples[7200 + at] += if at % 2 == 0 { 100 } else { -100 }
  }

  analysis = analysis_of(samples)
  expect analysis.summary.onset == 8000
  expect analysis.rows.map(row => row.hz()) == [440.0, 885.0, 0.0, 2100.0, 1570.0]
}

test "a recording that's trimmed to its strike begins at once, even if the note then swells" {
  tones = [
    Played { hz: 439.5, amplitude: 9000.0, decay: 2.0 },
    Played { hz: 440.5, amplitude: 8000.0, decay: 2.0, phase: 3.1 },
    Played { hz: 1320.0, amplitude: 800.0, decay: 40.0, phase: 2.0 },
  ]

  analysis = analysis_of(rounded(sound(tones, noise: 3.0)))
  expect analysis.summary.onset == 0
  expect analysis.rows[2].tone is some(twelfth) and twelfth.amplitude.is_near(800.0, 8.0)
}

test "hum takes a second to tell, and the time before the strike doesn't count" {
  (seconds, kind) = each((0.9, rows.Kind.extra), (1.1, rows.Kind.hum))
  tones = [played[0], Played { hz: 1000.0, amplitude: 40.0, decay: 0.0 }]
  expect analysis_of(rounded(sound(tones, seconds, noise: 3.0, lead: 4000))).rows[3].kind == kind
}

test "a recorder's offset stays in the leftover, and doesn't count as unexplained" {
  analysis = analysis_of(rounded(sound(played, noise: 3.0).map(value => value + 2000.0)))
  expect analysis.summary.explained > 0.9999
  expect analysis.leftover.all(sample => 1985 < sample < 2015)
}

// Returns all that a caller is told, apart from the leftover.
fn answer_to(samples: [i32]) -> Text {
  analysis = analysis_of(samples, bits: 24) catch refusal { return "{refusal}" }
  "{analysis.summary} {analysis.rows}"
}

test "zeros that cut the ringing short change no answer" (seed: u64) {
  set_time_limit(120s)
  var rng = random.new(seed)
  tone = Played {
    hz: 55.0 * 30.0.pow(rng.float()),
    amplitude: 20.0 * 1000.0.pow(rng.float()),
    decay: 5.0 * rng.float(),
    phase: tau * rng.float(),
  }

  // Some are too short or clipped, and some are widened, as from 16 bits to 24.
  (cut, scale) = (tone.amplitude * [0.7, 9.0, 9.0][rng.below(3)], [1, 256][rng.below(2)])
  strike = sound([tone], 0.05 + 0.15 * rng.float(), F64(rng.below(3)), lead: 100, seed)
  var samples =
    rounded(strike.map(value => value.clamp(-cut, cut))).map(level => i32(level * scale))

  // A gate may wait for the sound to cross zero.
  if rng.chance(0.5) {
    samples.truncate(samples.find_last_where(sample => sample.abs() <= scale) else samples.size)
    if samples.size < 200 { return }
  }

  expect answer_to(samples + List.filled(1 + rng.below(2000), i32(0))) == answer_to(samples)
}

test "a note that fades to zeros by itself isn't too short, however soon it does" (seed: u64) {
  set_time_limit(120s)
  var rng = random.new(seed)
  tone = Played {
    hz: 440.0 + 1000.0 * rng.float(),
    amplitude: 20.0 * 20.0.pow(rng.float()),
    decay: 70.0 + 330.0 * rng.float(),
    phase: tau * rng.float(),
  }

  scale = [1, 256][rng.below(2)]
  samples = rounded(sound([tone], 0.15, lead: 100)).map(level => i32(level * scale))
  expect analysis_of(samples, bits: 24) succeeds
}

const blank = Clash {
  first_row: 0,
  second_row: 0,
  beat: Beat { with_hz: 0.0, rate_hz: 0.0, depth: 0.0 },
  roughness: 0.0,
}

test "two pans with one pitch clash at their octaves, which are tuned apart" {
  other = [Played { ..played[0], hz: 440.6 }, Played { ..played[1], hz: 879.0 }]
  first = analysis_of(rounded(sound(played, noise: 3.0))).rows
  second = analysis_of(rounded(sound(other, noise: 3.0))).rows
  (room, filled) = each((1, 1), (5, 2))
  var clashes = List.filled(room, blank)
  expect compare(first, second, edit clashes) == Comparison { clashes: filled, omitted: 2 - filled }
  expect clashes[0].first_row == 1 and clashes[0].second_row == 1
  expect clashes[0].beat.rate_hz.is_near(6.098, 0.01)
}

// Returns a tone that swells to a peak of 1,000 and then fades.
fn swelling(hz: F64) -> List<Played> {
  [Played { hz, amplitude: 6750.0, decay: 2.0 }, Played { hz, amplitude: -6750.0, decay: 3.0 }]
}

test "faint octaves that swell don't outrank loud fundamentals as the roughest clash" {
  tables = [440.0, 442.0].map(hz => {
    tones = [Played { hz, amplitude: 5000.0, decay: 2.0 }].list() + swelling(2.0 * hz)
    analysis_of(rounded(sound(tones, seconds: 2.0, noise: 3.0))).rows
  })

  var clashes = List.filled(2, blank)
  expect compare(tables[0], tables[1], edit clashes).clashes == 2
  expect clashes.map(clash => clash.first_row) == [0, 1]
}

test "a faint tone that swells doesn't take a target from a louder one" {
  tones = [Played { hz: 440.0, amplitude: 3000.0, decay: 2.0 }].list() + swelling(449.0)
  expect analysis_of(rounded(sound(tones, seconds: 2.0, noise: 3.0))).rows[0].hz() == 440.0
}

test "a target follows a faint tone, whose cents are still from the target" {
  faint = Played { hz: 870.0, amplitude: 20.0, decay: 3.0 }
  samples = rounded(sound(played[..2] + [faint], noise: 3.0, lead: 800))
  note = Note { pitch_hz: 440.0, targets: [Target { ..targets[1], follow_hz: 872.0 }] }
  rows = analysis_of(samples, note: note).rows
  expect rows.map(row => (row.kind, row.hz()))
    == [(:partial, 870.0), (:extra, 885.0), (:extra, 440.0)]
  expect rows[0].cents is some(cents) and cents.is_near(-19.8, 0.2)
}

const gliding = Played { hz: 880.0, amplitude: 6000.0, decay: 3.0, phase: 1.0, glide_cents: 40.0 }

test "a glide is one tone, whose start takes no target, is no neighbor's and doesn't clash" {
  note = Note {
    pitch_hz: 880.0,
    targets: [targets[0], Target { ratio: 1.02, tolerance_cents: 25.0 }],
    neighbors: [Neighbor { pitch_hz: 895.0, tolerance_cents: 25.0 }],
  }

  rows = analysis_of(rounded(sound([gliding], noise: 3.0, lead: 800)), note: note).rows
  expect rows.map(row => row.kind) == [:partial, :missing]
  expect rows[0].beat is none and rows[0].neighbor is none
  tone = rows[0].tone else panic("a partial has a tone")
  expect tone.frequency_hz.is_near(880.0, 0.01) and tone.amplitude.is_near(6000.0, 6.0)
  expect tone.glide is some(glide)
    and glide.hz.is_near(20.57, 0.02)
    and glide.decay.is_near(6.0, 0.01)

  steady = Played { ..gliding, glide_cents: 0.0 }
  other = analysis_of(rounded(sound([steady], noise: 3.0))).rows
  var clashes = List.filled(2, blank)
  expect compare(rows, other, edit clashes).clashes == 0
}

test "a gliding partial keeps its twin and their beat, whether or not the twin glides" {
  twin = Played { hz: 883.0, amplitude: 3000.0, decay: 4.0, glide_cents: each(0.0, 40.0) }
  rows = analysis_of(rounded(sound([gliding, twin], noise: 3.0))).rows
  expect rows.map(row => row.hz()) == [0.0, 880.0, 0.0, 883.0]
  expect rows[1].beat is some(beat) and beat.rate_hz.is_near(3.0, 0.01)
}

test "a partial that swells as it glides is one partial" {
  swell = Played { ..gliding, amplitude: -6000.0, decay: 15.0, glide_cents: 0.0 }
  tones = [Played { ..gliding, glide_cents: 10.0 }, swell]
  rows = analysis_of(rounded(sound(tones, noise: 3.0))).rows
  expect rows.map(row => row.kind) == [:missing, :partial, :missing, :envelope]
  expect rows[1].tone is some(tone) and tone.frequency_hz.is_near(880.0, 0.01)
}

test "a glide of another shape has no false tones" {
  // Its pitch has a fast part and a slow one.
  signal = List.filled_by(2 * rate, at => {
    time = F64(at) / F64(rate)
    cycles = 880.0 * time - 0.5 * (-12.0 * time).expm1() - (-4.0 * time).expm1()
    6000.0 * (-3.0 * time).exp() * (tau * cycles).cos()
  })

  rows = analysis_of(rounded(signal)).rows
  expect rows.map(row => row.kind) == [:missing, :partial, :missing]
  expect rows[1].cents is some(cents) and cents.abs() < 2.0
}

test "a click that comes less than 0.1 s before the end is too short a strike" {
  clicks = List.filled_by(900, at => i32(at % 2 * 3 + if at % 102 == 101 { 24 } else { 0 }))
  expect analysis_of(clicks) fails :too_short
}

const d_note = Note { pitch_hz: 293.66, targets }
const spare_strike = Strike { onset: 7, end: 7, ending: :damped }
const spare_verdict = Verdict { heard: 7, beating: 7 }

data Take {
  summary: TakeSummary,
  strikes: List<Strike>,
  table: List<Row>,
  verdicts: List<Verdict>,
  leftover: List<i32>,
}

fn Take.new(samples: Size, strikes: Size, rows: Size, verdicts: Size) -> Take {
  Take {
    summary: TakeSummary { strikes: 0, omitted: 0, accepted: 0 },
    strikes: List.filled(strikes, spare_strike),
    table: List.filled(rows, Row { kind: :hum }),
    verdicts: List.filled(verdicts, spare_verdict),
    leftover: List.filled(samples, i32(7)),
  }
}

fn Take.analyze(edit self, samples: [i32], note: Note = d_note, sample_rate: Int = rate) {
  recording = Recording { samples, sample_rate, bits: 16 }
  @summary =
    analyze_take(recording, note, edit @strikes, edit @table, edit @verdicts, edit @leftover)
}

fn Take.rows_of(self, index: Int) -> [Row] {
  @table[@strikes[index].first_row..][..@strikes[index].rows]
}

// Every take is also checked to add back up, and to leave spare entries alone.
fn take_of(samples: [i32], strikes: Size = 8, rows: Size = 16, sample_rate: Int = rate) -> Take {
  var found = Take(samples.size, strikes, strikes * rows, 4)
  found.analyze(
    samples,
    Note { ..d_note, pitch_hz: 293.66 * F64(sample_rate) / F64(rate) },
    sample_rate,
  )
  expect found.strikes.split_off(found.summary.strikes).all(strike => strike == spare_strike)
  expect found.verdicts.pop() == spare_verdict
  filled = found.table.count(row => row != Row { kind: :hum })
  expect filled == found.strikes.sum(strike => strike.rows)

  var rebuilt = List.filled(samples.size, i32(7))
  resynthesize_take(found.strikes, found.table, sample_rate, edit rebuilt)
  expect List.filled_by(samples.size, at => rebuilt[at] + found.leftover[at]) == samples
  for at, value in rebuilt {
    expect value == 0 or found.strikes.any(strike => strike.onset <= at < strike.end)
  }

  found
}

test "a take of one free strike has the onset, table and leftover that it has alone" {
  samples = Session(1.5).strike(each(0.0, 0.01, 0.5), lively_ds()[each(0..3)]).samples()
  (found, alone) = (take_of(samples), analysis_of(samples, note: d_note))
  expect found.strikes is [strike]
    and strike.onset == alone.summary.onset
    and strike.explained == alone.summary.explained
    and strike.ending is :take_ended
  expect found.rows_of(0) == alone.rows and found.leftover == alone.leftover
}

test "room changes neither the strikes that fit nor the verdict" {
  twin = Played { hz: 590.5, amplitude: 4000.0, decay: 5.0 }
  samples = Session(2.5).strike(0.3, the_d + [twin]).damp(0.9).strike(1.3, the_d).samples()
  room = each(0, 1, 2)
  (small, whole) = (take_of(samples, room, 3), take_of(samples))
  expect small.verdicts == whole.verdicts and whole.verdicts[1].beating == 1
  expect small.summary == TakeSummary { strikes: room, omitted: 2 - room, accepted: 2, best: 1 }
  for index, strike in small.strikes {
    Strike { first_row, rows, omitted, explained, .. } = whole.strikes[index]
    expect Strike { ..strike, first_row, rows, omitted, explained } == whole.strikes[index]
    expect small.rows_of(index) == whole.rows_of(index)[..3] and strike.omitted == rows - 3
  }
}

test "a take that's refused leaves every buffer as it was" {
  samples = Session(0.5).strike(0.1, the_d).samples()
  (before, note, sample_rate, refusal) = each(
    (Take(4000, 2, 5, 3), d_note, rate, Refusal.table_too_small),
    (Take(4000, 2, 6, 2), d_note, rate, Refusal.too_few_verdicts),
    (Take(3999, 2, 6, 3), d_note, rate, Refusal.wrong_leftover_size),
    (Take(4000, 2, 6, 3), d_note, 0, Refusal.bad_format),
    (Take(4000, 2, 6, 3), d_note, 1000, Refusal.bad_target(1)),
  )

  var after = copy before
  expect after.analyze(samples, note, sample_rate) fails reason and reason == refusal
  expect after == before
}

test "any take adds back up, at any rate" (pieces: List<([i16; 3], u8)>, sample_rate: u16) {
  set_time_limit(120s)

  // Each piece is a cycle that repeats as it fades.
  values = pieces.first_items(3).flat_map(((cycle, fade)) => {
    List.filled_by(350, at => F64(cycle[at % 3]) * (-F64(at * fade) / 9000.0).exp())
  })

  _ = take_of(rounded(values), sample_rate: Int(sample_rate) + 1)
}

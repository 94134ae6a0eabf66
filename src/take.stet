// Cuts a take into its strikes, and gives each its whole table. None of this depends on the
// caller's buffers.
import ./clipping { find_clipping, has_flat_top, is_full_scale }
import ./events { Event, Timeline, are_in_sequence, find_events }
import ./fit { fit }
import ./lead { good_lead }
import ./past { Past }
import ./recording { Bits, Recording }
import ./request { Note, Refusal, accept, is_long_enough, is_too_short }
import ./ringing { decay_doubt, max_hum_decay }
import ./rows {
  Row, answers_targets, follows_frequencies, gives_cents, has_no_tone_twice, tabulate,
}
import ./switches { Switch }
import ./timing { Run, samples_in }
import ./tone { Tone, fit_tones_after }

// Why a strike stopped ringing freely.
pub type Ending = struck_again | damped | take_ended

// A strike rings freely from `onset` up to `end`.
pub data Span { onset: Size, end: Size, ending: Ending }

// A strike that's refused has no rows.
pub data Heard { span: Span, refusal: Refusal? = none, rows: List<Row> = [] }

pub fn Heard.is_accepted(self) -> Bool { @refusal is none }

// Each span is inside the take, and ends no later than any after it begins.
pub spec fn never_overlap(spans: [Span], length: Size) -> Bool {
  every later, span in spans {
    span.onset < span.end <= length
      and every earlier in 0..later { spans[earlier].end <= span.onset }
  }
}

// A strike is refused for a fault of its own sound, and then has no rows. Otherwise it has no such
// fault, and its table keeps the rules that a lone strike's does.
pub spec fn is_judged(strike: Heard, recording: Recording, note: Note) -> Bool {
  Heard { span, refusal, rows } = strike
  if not (span.onset < span.end <= recording.samples.size) { return false }

  is_short = is_too_short(span.end - span.onset, recording.sample_rate, note)
  if refusal is some(reason) {
    return rows.is_empty() and match reason {
      :clipped(at) => span.onset - 1 <= at < span.end
      :too_short => is_short
      else => false
    }
  }

  not is_short
    and (every at in span.onset..span.end {
      not is_full_scale(recording.samples[at], recording.bits)
    })
    and not has_flat_top(recording.samples[max(span.onset - 1, 0)..span.end])
    and answers_targets(rows, note)
    and follows_frequencies(rows, note)
    and has_no_tone_twice(rows)
    and gives_cents(rows, note)
}

// Returns the strikes in order.
pub fn hear_take(recording: Recording, note: Note, depth: Bits) -> List<Heard> {
  proved require depth == recording.bits
  claim never_overlap(result.map(strike => strike.span), recording.samples.size)
  claim every strike in result { is_judged(strike, recording, note) }

  Recording { samples, sample_rate, .. } = recording
  Timeline { events, switches } = find_events(samples, sample_rate, note)
  var spans = spans_of(events, samples.size, sample_rate)

  // A strike at the very start has too little before it to be placed well.
  if spans.first() is some(first)
      and ((spans.size == 1 and passing_in(switches, first.onset, first.end).is_empty())
        or first.onset < samples_in(max_disagreement, sample_rate)) {
    spans[0].onset = first_onset(recording, note, spans[0])
  }

  var strikes = List<Heard>(), past = Past {}
  for span in spans {
    past = past_of(recording, span.onset, strikes.last(), past, switches)
    strikes.push(hear(recording, note, depth, span, past, switches))
  }

  strikes
}

// Returns the past of the strike at this onset. `earlier` is that of the previous one.
fn past_of(
  recording: Recording,
  onset: Size,
  previous: Heard?,
  take earlier: Past,
  switches: [Switch],
) -> Past {
  Recording { samples, sample_rate, .. } = recording
  last = previous else return Past.of_take(samples[..onset], sample_rate)
  passing = passing_in(switches, last.span.onset, onset)
  Run { start, end } = find_lead(recording, onset, last, passing)
  tones = last.rows.filter_map(row => row.tone)
  earlier.without(passing, sample_rate)
    .next(tones, onset - last.span.onset, samples[start..end], onset - end, sample_rate)
}

// Returns the switches between two samples, unless they only start new tones, which a fit takes for
// hum.
fn passing_in(switches: [Switch], start: Size, end: Size) -> List<Switch> {
  between = switches.filter(switch => start < switch.at < end)
  if between.all(switch => switch.is_new) { [] } else { between }
}

// In seconds. A hand takes about this long to stop a note, which until then hides faint hum.
const hand_time = 0.1

// Returns the lead, which tells what was already sounding before a strike. It has no strike, hand,
// switch or clipping in it, which its fit would take for many tones.
fn find_lead(recording: Recording, onset: Size, previous: Heard, passing: [Switch]) -> Run {
  Recording { samples, sample_rate, .. } = recording
  Heard { span, refusal, .. } = previous
  var start =
    min((passing.last()?.end else span.onset) + samples_in(strike_margin, sample_rate), onset)
  if refusal is some(:clipped(at)) { start = max(start, after_clipping(samples[..onset], at)) }
  if span.ending is not :damped { return Run { start, end: onset } }

  // If the hand came just before this strike, there's more to hear before the hand.
  hand = span.end + samples_in(hand_margin + hand_time, sample_rate)
  since_hand = Run { start: hand.clamp(start, onset), end: onset }
  enough = min(samples_in(good_lead, sample_rate), span.end - start)
  if onset - since_hand.start >= enough { since_hand } else { Run { start, end: span.end } }
}

// Returns where the samples stop coming near the level of this clipped one, on either side.
fn after_clipping(samples: [i32], clipped: Int) -> Size {
  level = Int(samples[clipped])
  last = samples.find_last_where(sample => 10 * Int(sample).abs() >= 9 * level.abs())
  1 + (last else panic("the clipped sample is at its own level"))
}

// In seconds. A strike ends this long before what stops it, since that's noticed a little late, and
// even a few samples of it would spoil the fit. A hand is the slower to show.
const strike_margin = 0.01
const hand_margin = 0.05

fn spans_of(events: [Event], length: Size, sample_rate: Int) -> List<Span> {
  proved require are_in_sequence(events, length)
  claim never_overlap(result, length)

  var spans = List<Span>()
  for index, event in events {
    invariant index == events.size or every span in spans { span.end <= events[index].at }

    if event.cause is :strike {
      (end, ending) = match events.get(index + 1) {
        some(Event { at, cause: :strike }) =>
          (at - samples_in(strike_margin, sample_rate), Ending.struck_again)
        some(Event { at, cause: :hand }) =>
          (at - samples_in(hand_margin, sample_rate), Ending.damped)
        none => (length, Ending.take_ended)
      }

      spans.push(Span { onset: event.at, end: max(end, event.at + 1), ending })
    }
  }

  spans
}

// In seconds. An onset that's further than this from where the strike was found is a knock's.
const max_disagreement = 0.05

// Returns the onset that `analyze` would give the first strike, if the recording ended with it.
fn first_onset(recording: Recording, note: Note, span: Span) -> Size {
  claim result == span.onset or result < span.end

  alone = Recording { ..recording, samples: recording.samples[..span.end] }
  rise = accept(alone, note) catch _ { return span.onset }
  onset = fit(alone, note, rise).onset
  is_near = (onset - span.onset).abs() <= samples_in(max_disagreement, recording.sample_rate)
  if is_near { onset } else { span.onset }
}

fn hear(
  recording: Recording,
  note: Note,
  depth: Bits,
  span: Span,
  past: Past,
  switches: [Switch],
) -> Heard {
  proved require depth == recording.bits, span.onset < span.end
  claim result.span == span and is_judged(result, recording, note)

  Recording { samples, sample_rate, .. } = recording
  Span { onset, end, .. } = span

  // The sample before the strike shows how steeply it rose, if it's cut from its very first.
  from = max(onset - 1, 0)
  if find_clipping(samples[from..end], depth) is some(at) {
    return Heard { span, refusal: :clipped(from + at) }
  }

  if not is_long_enough(end - onset, sample_rate, note) {
    return Heard { span, refusal: :too_short }
  }

  passing = passing_in(switches, onset, end)
  clear = clear_part(span, passing, sample_rate, note)

  // A steady tone is told by its switch, which is surer than the past if it's beside a partial.
  known = past.without(
    passing.filter(switch => switch.at <= clear.start or not switch.fades),
    sample_rate,
  )
  seconds = F64(clear.end - clear.start) / F64(sample_rate)
  fitted = fit_tones_after(known, samples[onset..clear.end], sample_rate, skip: clear.start - onset)
  tones = without_passing(fitted, passing, seconds, sample_rate)
  Heard { span, rows: tabulate(tones, note, seconds) }
}

// In seconds. This much of a strike is enough to fit it well.
const good_part = 0.3

// A part that starts any later may have lost a partial.
const latest_part = 0.6

// Returns the part of a strike to fit, which has no switch in it. That's the first that's long
// enough, or else the longest.
fn clear_part(span: Span, passing: [Switch], sample_rate: Int, note: Note) -> Run {
  margin = samples_in(strike_margin, sample_rate)
  parts = List
    .filled_by(passing.size + 1, index => Run {
      start: passing.get(index - 1)?.end else span.onset,
      end: passing.get(index).map(switch => max(switch.at - margin, 0)) else span.end,
    })
    .filter(
      part => part.start - span.onset < samples_in(latest_part, sample_rate)
        and is_long_enough(part.end - part.start, sample_rate, note)
    )
  parts.first_where(part => part.end - part.start >= samples_in(good_part, sample_rate))
    else parts.max_by(part => part.end - part.start)
    else Run { start: span.onset, end: span.end }
}

// A row is played through the whole strike, so hum that doesn't last stays in the leftover.
fn without_passing(tones: [Tone], passing: [Switch], seconds: F64, sample_rate: Int) -> List<Tone> {
  proved require every tone in tones { tone.snr_db >= 15.0 }
  claim every rank, tone in result { tone.rank == rank and tone.snr_db >= 15.0 }

  var kept = List<Tone>()
  for tone in tones {
    is_passing = (tone.predates_strike
        or tone.decay - decay_doubt(tone.snr_db, seconds) < max_hum_decay)
      and passing.any(
        switch => switch.is_at(tone.wave(F64(sample_rate)).pole.frequency, sample_rate)
      )
    if not is_passing { kept.push(Tone { ..tone, rank: kept.size }) }
  }

  kept
}

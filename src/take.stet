// Cuts a take into its strikes, and gives each its whole table. None of this depends on the
// caller's buffers.
import ./clipping { find_clipping, has_flat_top, is_full_scale }
import ./events { Event, Timeline, are_in_sequence, find_events }
import ./fit { fit }
import ./lead { good_lead }
import ./passing { Passing, Tones, Undisturbed }
import ./past { Past }
import ./recording { Bits, Recording }
import ./request { Note, Refusal, accept, is_long_enough, is_too_short }
import ./rows {
  Row, answers_targets, follows_frequencies, gives_cents, has_no_tone_twice, tabulate,
}
import ./timing { Run, samples_in }

// Why a strike stopped ringing freely.
pub type Ending = struck_again | damped | take_ended

// A strike rings freely from `onset` up to `end`.
pub data Span { onset: Size, end: Size, ending: Ending }

fn Span.run(self) -> Run { Run { start: @onset, end: @end } }

// A strike that's refused has no rows.
pub data Heard { span: Span, refusal: Refusal? = none, rows: List<Row> = [] }

pub fn Heard.is_accepted(self) -> Bool { @refusal is none }

// Each span is inside the take, and ends no later than any after it begins.
pub spec fn never_overlap(spans: [Span], length: Size) -> Bool {
  every later, span in spans {
    span.onset < span.end <= length
      and every earlier in 0..later { spans[earlier].end <= span.onset }
  }
}

// A strike is refused for a fault of its own sound, and then has no rows. Otherwise it has no such
// fault, and its table keeps the rules that a lone strike's does.
pub spec fn is_judged(strike: Heard, recording: Recording, note: Note) -> Bool {
  Heard { span, refusal, rows } = strike
  if not (span.onset < span.end <= recording.samples.size) { return false }

  is_short = is_too_short(span.end - span.onset, recording.sample_rate, note)
  if refusal is some(reason) {
    return rows.is_empty() and match reason {
      :clipped(at) => span.onset - 1 <= at < span.end
      :too_short => is_short
      else => false
    }
  }

  not is_short
    and (every at in span.onset..span.end {
      not is_full_scale(recording.samples[at], recording.bits)
    })
    and not has_flat_top(recording.samples[max(span.onset - 1, 0)..span.end])
    and answers_targets(rows, note)
    and follows_frequencies(rows, note)
    and has_no_tone_twice(rows)
    and gives_cents(rows, note)
}

// Returns the strikes in order.
pub fn hear_take(recording: Recording, note: Note, depth: Bits) -> List<Heard> {
  proved require depth == recording.bits
  claim never_overlap(result.map(strike => strike.span), recording.samples.size)
  claim every strike in result { is_judged(strike, recording, note) }

  Recording { samples, sample_rate, .. } = recording
  Timeline { events, switches } = find_events(samples, sample_rate, note)
  passing = Passing { switches, sample_rate }
  var spans = spans_of(events, samples.size, sample_rate)
  if takes_onset_from_analyze(spans, passing) {
    spans[0].onset = first_onset(recording, note, spans[0])
  }

  var strikes = List<Heard>(), past = Past {}
  for span in spans {
    past = past_of(recording, span.onset, strikes.last(), past, passing)
    strikes.push(hear(recording, note, depth, span, past, passing))
  }

  strikes
}

// Returns the past of the strike at this onset. `earlier` is that of the previous one.
fn past_of(
  recording: Recording,
  onset: Size,
  previous: Heard?,
  take earlier: Past,
  passing: Passing,
) -> Past {
  Recording { samples, sample_rate, .. } = recording
  last = previous else return Past.of_take(samples[..onset], sample_rate)
  since_last = Run { start: last.span.onset, end: onset }
  Undisturbed { start, past } = passing.undisturbed_end(since_last, earlier)
  lead = find_lead(recording, Run { start, end: onset }, last)
  tones = last.rows.filter_map(row => row.tone)
  past.next(
    tones,
    since_last.length(),
    samples[lead.start..lead.end],
    onset - lead.end,
    sample_rate,
  )
}

// In seconds. A hand takes about this long to stop a note, which until then hides faint hum.
const hand_time = 0.1

// Returns the lead, which tells what was already sounding before a strike. It's in the run
// `between` the last strike or switch and this one. It has none of their attack, and no hand or
// clipping, which its fit would take for many tones.
fn find_lead(recording: Recording, between: Run, previous: Heard) -> Run {
  Recording { samples, sample_rate, .. } = recording
  Heard { span, refusal, .. } = previous
  onset = between.end
  var start = min(between.start + samples_in(strike_margin, sample_rate), onset)
  if refusal is some(:clipped(at)) { start = max(start, after_clipping(samples[..onset], at)) }
  if span.ending is not :damped { return Run { start, end: onset } }

  // If the hand came just before this strike, there's more to hear before the hand.
  hand = span.end + samples_in(hand_margin + hand_time, sample_rate)
  since_hand = Run { start: hand.clamp(start, onset), end: onset }
  enough = min(samples_in(good_lead, sample_rate), span.end - start)
  if onset - since_hand.start >= enough { since_hand } else { Run { start, end: span.end } }
}

// Returns where the samples stop coming near the level of this clipped one, on either side.
fn after_clipping(samples: [i32], clipped: Int) -> Size {
  level = Int(samples[clipped])
  last = samples.find_last_where(sample => 10 * Int(sample).abs() >= 9 * level.abs())
  1 + (last else panic("the clipped sample is at its own level"))
}

// In seconds. A strike ends this long before what stops it, since that's noticed a little late, and
// even a few samples of it would spoil the fit. A hand is the slower to show.
const strike_margin = 0.01
const hand_margin = 0.05

fn spans_of(events: [Event], length: Size, sample_rate: Int) -> List<Span> {
  proved require are_in_sequence(events, length)
  claim never_overlap(result, length)

  var spans = List<Span>()
  for index, event in events {
    invariant index == events.size or every span in spans { span.end <= events[index].at }

    if event.cause is :strike {
      (end, ending) = match events.get(index + 1) {
        some(Event { at, cause: :strike }) =>
          (at - samples_in(strike_margin, sample_rate), Ending.struck_again)
        some(Event { at, cause: :hand }) =>
          (at - samples_in(hand_margin, sample_rate), Ending.damped)
        none => (length, Ending.take_ended)
      }

      spans.push(Span { onset: event.at, end: max(end, event.at + 1), ending })
    }
  }

  spans
}

// In seconds. An onset that's further than this from where the strike was found is a knock's.
const max_disagreement = 0.05

// Whether the first strike's onset is found again, as `analyze` would find it.
fn takes_onset_from_analyze(spans: [Span], passing: Passing) -> Bool {
  first = spans.first() else return false

  // A lone strike has to get the table that `analyze` gives, so it needs the same onset. But
  // `analyze` doesn't allow for a switch.
  is_plain_lone_strike = spans.size == 1 and not passing.disturbs(first.run())

  // A strike at the very start has too little before it for a break to be placed well.
  is_plain_lone_strike or first.onset < samples_in(max_disagreement, passing.sample_rate)
}

// Returns the onset that `analyze` would give the first strike, if the recording ended with it.
fn first_onset(recording: Recording, note: Note, span: Span) -> Size {
  claim result == span.onset or result < span.end

  alone = Recording { ..recording, samples: recording.samples[..span.end] }
  rise = accept(alone, note) catch _ { return span.onset }
  onset = fit(alone, note, rise).onset
  is_near = (onset - span.onset).abs() <= samples_in(max_disagreement, recording.sample_rate)
  if is_near { onset } else { span.onset }
}

fn hear(
  recording: Recording,
  note: Note,
  depth: Bits,
  span: Span,
  past: Past,
  passing: Passing,
) -> Heard {
  proved require depth == recording.bits, span.onset < span.end
  claim result.span == span and is_judged(result, recording, note)

  Recording { samples, sample_rate, .. } = recording
  Span { onset, end, .. } = span

  // The sample before the strike shows how steeply it rose, if it's cut from its very first.
  from = max(onset - 1, 0)
  if find_clipping(samples[from..end], depth) is some(at) {
    return Heard { span, refusal: :clipped(from + at) }
  }

  if not is_long_enough(end - onset, sample_rate, note) {
    return Heard { span, refusal: :too_short }
  }

  Tones { tones, seconds } = passing.fit_around(samples, span.run(), note, past)
  Heard { span, rows: tabulate(tones, note, seconds) }
}

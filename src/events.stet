// Tells what happened at each break in a take, by comparing the sound after it with what the tones
// before it would have done. Time is counted in samples.
import math { tau }
import ./assignment { Window }
import ./breaks { Break, find_breaks }
import ./clipping { find_cut }
import ./clusters { clusters_of, is_lone }
import ./hum { level_of }
import ./measures { difference, power, without_offset }
import ./onset { find_onset_in }
import ./request { Note }
import ./ringing { is_ringing, max_decay, max_hum_decay, min_cells }
import ./search { find_main_waves }
import ./strength { strength_at, strength_error }
import ./switches { Change, Switch, steady_tone }
import ./timing { Run, glimpse, samples_in }
import ./wave { Pole, Wave, sum_of }

pub type Cause = strike | hand

pub data Event { at: Size, cause: Cause }

pub data Timeline { events: List<Event>, switches: List<Switch> }

type Finding = nothing | event(Event) | switch(Switch)

// `windows` are those of the note's targets.
data Listener { samples: [i32], sample_rate: Int, windows: [Window] }

// These times are in seconds. A break is judged by this much of the sound on either side of it.
const hindsight = 0.25
const foresight = 0.2

// A break can be placed this far from where it began.
const slack = 0.005

pub spec fn are_in_sequence(events: [Event], length: Size) -> Bool {
  every later, event in events {
    event.at < length and every earlier in 0..later { events[earlier].at < event.at }
  }
}

// Returns the strikes and the hands, and apart from them the switches, in order. A knock is none of
// those.
pub fn find_events(samples: [i32], sample_rate: Int, note: Note) -> Timeline {
  require sample_rate > 0
  claim are_in_sequence(result.events, samples.size)

  windows = note.windows()
  listener = Listener { samples, sample_rate, windows }
  breaks = find_breaks(samples, sample_rate, note.pitch_hz)
  opening = listener.opening_strike(breaks)
  var events = [opening].filter_map(event => event), switches = List<Switch>()
  for index, this in breaks {
    match listener.judge(events.last(), switches.last(), this, breaks[index + 1..]) {
      :event(event) => events.push(event)
      :switch(switch) => switches.push(switch)
      :nothing => {}
    }
  }

  // What's faint beside the first strike is the tail of some sound from before the take.
  if opening is some(first)
      and events[1..].first_where(event => event.cause is :strike) is some(next)
      and listener.level_after(first.at) < min_strike_share * listener.level_after(next.at) {
    _ = events.remove(0)
  }

  Timeline { events, switches }
}

fn Listener.length(self, seconds: F64) -> Size { samples_in(seconds, @sample_rate) }

fn Listener.sound(self, from: Int, to: Int) -> List<F64> { without_offset(@samples[from..to]) }

fn Listener.level(self, from: Int, to: Int) -> F64 { power(@sound(from, to)).sqrt() }

fn Listener.level_after(self, at: Int) -> F64 {
  @level(at, min(at + @length(foresight), @samples.size))
}

fn Listener.waves_in(self, take sound: List<F64>) -> List<Wave> {
  find_main_waves(sound, max_decay / F64(@sample_rate))
}

// Returns how far to listen after a break. Much more sound than it made would be taken for its own.
fn Listener.horizon(self, at: Int, surprise: F64, breaks: [Break]) -> Int {
  next = breaks.first_where(
    later => later.at > at + @length(glimpse + 2.0 * slack)
      and (later.is_leap() or later.surprise > 4.0 * surprise)
  )

  min(next?.at else @samples.size, at + @length(foresight))
}

// A beep's end makes about as much of a break as its start did, so this stops at that too.
fn Listener.near_horizon(self, at: Int, surprise: F64, breaks: [Break]) -> Int {
  @horizon(at, surprise / 16.0, breaks)
}

// Returns the strike that the take begins with, if it does.
fn Listener.opening_strike(self, breaks: [Break]) -> Event? {
  claim if result is some(event) { event.at < @samples.size }

  if @samples.size < @length(glimpse) { return none }

  onset = find_onset_in(@sound(0, min(2 * @length(glimpse), @samples.size))) else 0
  surprise = @level_after(onset).powi(2)
  (until, near) = (@horizon(onset, surprise, breaks), @near_horizon(onset, surprise, breaks))
  if steady_tone(@sound(onset, near), @samples[onset..near], @sample_rate) is not none {
    return none
  }

  _ = try @new_tones(onset, @sound(onset, until))

  // A later strike at the pitch of hum makes that seem to change, so listen just up to it too.
  if breaks.first_where(later => later.at >= onset + @length(hindsight)) is some(next) {
    _ = try Listener { ..self, samples: @samples[..next.at] }.new_tones(onset, @sound(onset, until))
  }

  Event { at: onset, cause: :strike }
}

// A strike has to ring for this long before its tones are known well enough to tell what changes.
const settling = 0.05

// Judges a break, going by no more than the sound from the `last` event or switch to one of the
// `later` breaks.
fn Listener.judge(self, last: Event?, switch: Switch?, this: Break, later: [Break]) -> Finding {
  require this.at < @samples.size
  claim if result is :event(event) {
    event.at < @samples.size and if last is some(earlier) { earlier.at < event.at }
  }

  (at, until) = (this.at, @horizon(this.at, this.surprise, later))
  if last is some(event) and event.cause is :strike and at < event.at + @length(settling) {
    return :nothing
  }

  var now = at - @length(slack)
  since = max(last.map(event => event.at + @length(slack)) else 0, now - @length(hindsight))
  from = max(since, switch.map(each => each.end + @length(slack)) else 0)
  is_quick = last is some(event) and event.cause is :strike and since > now - @length(hindsight)
  if now - from < @length(slack) { return :nothing }

  // A fit across a jolt would predict badly.
  if this.calm_until - from >= @length(glimpse) { now = min(now, this.calm_until) }

  // A leap at the very end can't be told from a strike, which would spoil the last one's table.
  if this.is_leap() and last is not none and @samples.size - at < 2 * @length(glimpse) {
    return :event(Event { at, cause: :strike })
  }

  if until - at < @length(glimpse) { return :nothing }

  waves = @waves_in(@sound(from, now))
  (sound, predicted) = (@sound(from, until), sum_of(waves, until - from))
  new = difference(sound, predicted, fitted: Run { start: 0, end: now - from })

  change = Change {
    at,
    waves: waves.map(wave => wave.from(F64(at - from))),
    before: sound[..now - from],
    unexplained: new[..now - from],
    after: new[at - from..],
    sample_rate: @sample_rate,
  }

  found =
    change.as_switch(switch, @samples[at..until], @near_horizon(at, this.surprise, later) - at)
  if found is some(steady) and not steady.fades { return :switch(steady) }

  // A hand doesn't stop hum, which can hide what it does. But a swell's wave can look like hum.
  fading = waves.filter(wave => wave.pole.decay * F64(@sample_rate) >= max_hum_decay)
  if @is_hand(fading, predicted, new, at - from)
      or @is_hand(fading, sum_of(fading, new.size), new, at - from) {
    return :event(Event { at, cause: :hand })
  }

  if found is some(other_pan) { return :switch(other_pan) }

  onset = @place(new, at - from)
  share = if is_quick { min_quick_share } else { min_strike_share }

  // A glide can fool either way of predicting the sound, but seldom both.
  if from + onset <= at + @length(slack) and this.surprise < share * share * this.before {
    return :nothing
  }

  if @is_strike(from + onset, new[..onset], new[onset..], share) {
    :event(Event { at: from + onset, cause: :strike })
  } else {
    :nothing
  }
}

// Returns where the `new` sound begins. Few breaks are found just after another, so that may be a
// little after the one at `at`. But then it has to be sudden, as the fit's own errors aren't.
fn Listener.place(self, new: [F64], at: Size) -> Size {
  claim result >= at - @length(slack) and (result == at or result < new.size)

  (now, moment) = (at - @length(slack), @length(glimpse) / 2)
  rise = now + (find_onset_in(new[now..].first_items(@length(settling))) else return at)
  is_sudden = power(new[rise..].first_items(moment)) > 16.0 * power(new[..rise].last_items(moment))
  if rise <= at + @length(slack) or is_sudden { rise } else { at }
}

// Per second. A hand makes a tone fade at least this much faster than it was.
const min_damping = 5.0

// In seconds. A hand is judged by how much it has done within this time.
const damping_time = 0.12

// A hand stops tones that have at least this share of the power of all that fade.
const min_stopped_share = 0.25

// A hand makes nothing louder. A strike that cancels one tone adds more than this to the others.
const max_gained_share = 0.02

// A tone that nothing has touched is within this share of its predicted strength.
const max_spared_change = 0.1

// With less of the power than this, it may only be the noise.
const min_spared_share = 0.002

// The `waves` were fitted to the sound before `at`, and `new` is how it differs from `predicted`.
fn Listener.is_hand(self, waves: [Wave], predicted: [F64], new: [F64], at: Size) -> Bool {
  heard = List.filled_by(new.size, index => predicted[index] + new[index])
  half = min(@length(damping_time), heard.size - at) / 2
  (middle, end) = (at + half, at + 2 * half)
  damping = min_damping / F64(@sample_rate)
  kept = min((-damping * 1.5 * F64(half)).exp(), 0.75)
  kept_to_end = (-damping * F64(heard.size - at + half)).exp()
  var fading = 0.0, stopped = 0.0, gained = 0.0, spared = 0.0, stops_lone_tone = false
  for wave in waves {
    if not has_cycles(wave.pole) { continue }

    frequency = wave.pole.frequency
    (late, expected) =
      (strength_at(frequency, heard[middle..end]), strength_at(frequency, predicted[middle..end]))
    early_share =
      strength_at(frequency, heard[at..middle]) / strength_at(frequency, predicted[at..middle])

    // A strike against the ringing can make a tone softer too, but then it falls no further.
    is_falling = late < min(max(0.2, 0.8 * early_share), kept) * expected

    // A poor fit can expect too much, and a tone that beats comes back.
    before = strength_at(frequency, heard[..at].last_items(2 * half))
    is_gone = strength_at(frequency, heard.last_items(half)) < kept_to_end * before
    if is_falling and is_gone {
      stopped += expected.powi(2)
      if is_lone(wave, waves, at) { stops_lone_tone = true }
    }

    if @is_targeted(wave.pole) and (late - expected).abs() < max_spared_change * expected {
      spared += expected.powi(2)
    }

    fading += expected.powi(2)
    gained += max(late - expected, 0.0).powi(2)
  }

  // Close tones that glide can beat away sooner than was predicted, but the other partials ring on.
  may_be_beat = spared > min_spared_share * fading and not stops_lone_tone
  stopped > min_stopped_share * fading and gained < max_gained_share * fading and not may_be_beat
}

// A strike's tones start with at least this share of the level of the sound before them.
const min_strike_share = 0.2

// They need more just after another strike, whose glide may still be too fast to predict well.
const min_quick_share = 0.6

// The loudest of them is this many times as strong as what was unexplained at its pitch.
const min_tone_leap = 4.0

// It starts with this share of its average strength, or else it's that of a later strike.
const min_opening_share = 0.1

// `unexplained` is what the fit left of the sound before the onset, and `new` of that after it.
fn Listener.is_strike(self, onset: Int, unexplained: [F64], new: [F64], share: F64) -> Bool {
  tones = @new_tones(onset, new) else return false
  ringing = new[@length(slack)..]

  // The fit's own errors start small, though they may grow into tones.
  opening = @length(glimpse) / 2
  fitted = level_of(tones, F64(opening)) / 2.0.sqrt()
  level = min(fitted, power(ringing[..opening]).sqrt())
  if level < share * @level(max(onset - @length(0.1), 0), onset) { return false }

  // A beat's silence can't fill both of these moments.
  (frequency, span) = (tones[0].pole.frequency, @length(settling))
  strength = max(
    strength_at(frequency, ringing.first_items(span / 2)),
    strength_at(frequency, ringing.first_items(span).last_items(span / 2)),
  )

  strength >= min_tone_leap * strength_at(frequency, unexplained.last_items(span))
    and strength >= min_opening_share * strength_at(frequency, ringing)
}

// Returns the tones that ring in a `new` sound, loudest first. Returns none if it has none, or is
// hum.
fn Listener.new_tones(self, onset: Int, new: [F64]) -> List<Wave>? {
  if new.size < @length(glimpse) { return none }

  (start, span) = (onset + @length(slack), new.size - @length(slack))
  waves = @waves_in(new.last_items(span))

  // A swell or a glide takes several waves, and only their sum means much.
  tones = clusters_of(waves.filter(wave => has_cycles(wave.pole)), span)
    .filter(cluster => cluster.any(wave => @rings(wave.pole, span)))
    .flat_map(cluster => cluster.sorted_by(wave => -wave.energy(span)))
  loudest = (try tones.first()).pole
  var rest = copy new.last_items(span)
  for wave in waves { wave.subtract_from(edit rest) }

  // A strike that's badly clipped keeps its level too.
  is_hum = @is_hum(start, loudest, power(rest))
  if is_hum and find_cut(@samples[start..start + span]) is none { none } else { tones }
}

// A thump dies within a few cycles.
fn has_cycles(pole: Pole) -> Bool { pole.frequency > 2.0 * min_cells * pole.decay }

// Per second. A knock can have a pitch too, but it dies quickly, and isn't that of a target.
const max_stray_decay = 20.0

fn Listener.is_targeted(self, pole: Pole) -> Bool {
  @windows.any(window => window.holds(pole.frequency * F64(@sample_rate) / tau))
}

// The wave was found in `span` samples. At a target's pitch, that needn't hold many of its cycles.
fn Listener.rings(self, pole: Pole, span: Size) -> Bool {
  rate = F64(@sample_rate)
  if @is_targeted(pole) {
    pole.decay <= max_decay / rate
  } else {
    is_ringing(pole, span, max_stray_decay / rate)
  }
}

// A tone is listened to for this many seconds, in this many pieces, to tell if it's hum.
const hum_time = 2.0
const hum_piece = 0.1

// Hum keeps the level that it starts with, most of the time. `noise` is the power of the rest.
fn Listener.is_hum(self, onset: Int, tone: Pole, noise: F64) -> Bool {
  (time, piece) = (min(@length(hum_time), @samples.size - onset), @length(hum_piece))
  error = strength_error(noise, min(time, piece))
  if time < 2 * piece {
    // The take ends too soon for that, so a strike's tone has to be sure to fade.
    doubt = error / strength_at(tone.frequency, @sound(onset, onset + time)) / F64(time)
    return (tone.decay - doubt) * F64(@sample_rate) < max_hum_decay
  }

  levels = List.filled_by(time / piece, index => {
    start = onset + index * piece
    strength_at(tone.frequency, @sound(start, start + piece))
  })

  // Its echo may come during the first piece.
  may_be_echo = (levels[1] - levels[0]).abs() < max_echo_share * levels[0]
  keeps_first(levels, error) or (may_be_echo and keeps_first(levels[1..], 0.0))
}

const max_echo_share = 0.4

fn keeps_first(levels: [F64], error: F64) -> Bool {
  kept = levels[1..].count(level => (level - levels[0]).abs() < 0.03 * levels[0] + error)
  2 * kept > levels.size - 1
}

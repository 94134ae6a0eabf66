// Tells what happened at each break in a take, by comparing the sound after it with what the tones
// before it would have done. Time is counted in samples.
import math { tau }
import ./assignment { Window }
import ./breaks { Break, find_breaks }
import ./clipping { find_cut }
import ./clusters { clusters_of }
import ./forecast { Forecast }
import ./hands { is_hand }
import ./hum { level_of }
import ./measures { power, without_offset }
import ./onset { find_onset_in }
import ./request { Note }
import ./ringing { has_cycles, is_ringing, max_decay, max_hum_decay }
import ./search { outline_of }
import ./strength { strength_at, strength_error }
import ./switches { Switch, steady_tone }
import ./timing { Run, glimpse, samples_in }
import ./wave { Pole, Wave }

pub type Cause = strike | hand

pub data Event { at: Size, cause: Cause }

pub data Timeline { events: List<Event>, switches: List<Switch> }

type Finding = nothing | event(Event) | switch(Switch)

// `windows` are those of the note's targets.
data Listener { samples: [i32], sample_rate: Int, windows: [Window] }

// These times are in seconds. A break is judged by this much of the sound on either side of it.
const hindsight = 0.25
const foresight = 0.2

// A break can be placed this far from where it began.
const slack = 0.005

pub spec fn are_in_sequence(events: [Event], length: Size) -> Bool {
  every later, event in events {
    event.at < length and every earlier in 0..later { events[earlier].at < event.at }
  }
}

// Returns the strikes and the hands, and apart from them the switches, in order. A knock is none of
// those.
pub fn find_events(samples: [i32], sample_rate: Int, note: Note) -> Timeline {
  require sample_rate > 0
  claim are_in_sequence(result.events, samples.size)

  windows = note.windows()
  listener = Listener { samples, sample_rate, windows }
  breaks = find_breaks(samples, sample_rate, note.pitch_hz)
  opening = listener.opening_strike(breaks)
  var events = [opening].filter_map(event => event), switches = List<Switch>()
  for index, this in breaks {
    match listener.judge(events.last(), switches.last(), this, breaks[index + 1..]) {
      :event(event) => events.push(event)
      :switch(switch) => switches.push(switch)
      :nothing => {}
    }
  }

  // What's faint beside the first strike is the tail of some sound from before the take.
  if opening is some(first)
      and events[1..].first_where(event => event.cause is :strike) is some(next)
      and listener.level_after(first.at) < min_strike_share * listener.level_after(next.at) {
    _ = events.remove(0)
  }

  Timeline { events, switches }
}

fn Listener.length(self, seconds: F64) -> Size { samples_in(seconds, @sample_rate) }

fn Listener.sound(self, from: Int, to: Int) -> List<F64> { without_offset(@samples[from..to]) }

fn Listener.level(self, from: Int, to: Int) -> F64 { power(@sound(from, to)).sqrt() }

fn Listener.level_after(self, at: Int) -> F64 {
  @level(at, min(at + @length(foresight), @samples.size))
}

// To listen past a much larger break would take its sound for that of this one.
const much_larger = 4.0

// A beep's end makes about as much of a break as its start did, and at least this share.
const about_as_large = 0.25

// Returns how far to listen from `at`: up to the next break that's a leap, or has more surprise
// than this.
fn Listener.horizon(self, at: Int, max_surprise: F64, breaks: [Break]) -> Int {
  next = breaks.first_where(
    later => later.at > at + @length(glimpse + 2.0 * slack)
      and (later.is_leap() or later.surprise > max_surprise)
  )

  min(next?.at else @samples.size, at + @length(foresight))
}

// Returns the strike that the take begins with, if it does.
fn Listener.opening_strike(self, breaks: [Break]) -> Event? {
  claim if result is some(event) { event.at < @samples.size }

  if @samples.size < @length(glimpse) { return none }

  onset = find_onset_in(@sound(0, min(2 * @length(glimpse), @samples.size))) else 0
  surprise = @level_after(onset).powi(2)
  until = @horizon(onset, much_larger * surprise, breaks)
  near = @horizon(onset, about_as_large * surprise, breaks)
  if steady_tone(@sound(onset, near), @samples[onset..near], @sample_rate) is not none {
    return none
  }

  _ = try @new_tones(onset, @sound(onset, until))

  // A later strike at the pitch of hum makes that seem to change, so listen just up to it too.
  if breaks.first_where(later => later.at >= onset + @length(hindsight)) is some(next) {
    _ = try Listener { ..self, samples: @samples[..next.at] }.new_tones(onset, @sound(onset, until))
  }

  Event { at: onset, cause: :strike }
}

// Judges a break, going by no more than the sound from the `last` event or switch to one of the
// `later` breaks.
fn Listener.judge(
  self,
  last: Event?,
  last_switch: Switch?,
  this: Break,
  later: [Break],
) -> Finding {
  require this.at < @samples.size
  claim if result is :event(event) {
    event.at < @samples.size and if last is some(earlier) { earlier.at < event.at }
  }

  calm = @calm_before(this, last, last_switch) else return :nothing
  if last is not none and @is_final_leap(this) {
    return :event(Event { at: this.at, cause: :strike })
  }

  end = @horizon(this.at, much_larger * this.surprise, later)
  if end - this.at < @length(glimpse) { return :nothing }

  forecast = Forecast.of(@samples, @sample_rate, calm, this.at, end)
  near = @horizon(this.at, about_as_large * this.surprise, later)
  switch = forecast.change().as_switch(last_switch, @samples[this.at..end], near - this.at)

  // A steady tone can't be the note's, so its switch settles the matter. A fading tone that stops
  // may be another pan's, or the note's loudest partial under a hand. So then the hand is tried
  // first.
  may_be_hand = switch?.fades else true
  if may_be_hand and is_hand(forecast, pole => @is_targeted(pole)) {
    :event(Event { at: this.at, cause: :hand })
  } else if switch is some(found) {
    :switch(found)
  } else if @find_strike(forecast, this, @least_share(this, last)) is some(at) {
    :event(Event { at, cause: :strike })
  } else {
    :nothing
  }
}

// A strike has to ring for this long before its tones are known well enough to tell what changes.
const settling = 0.05

// Returns the free ringing that leads up to a break. Returns none if there's too little to go by.
fn Listener.calm_before(self, this: Break, last: Event?, last_switch: Switch?) -> Run? {
  if last is some(event) and event.cause is :strike and this.at < event.at + @length(settling) {
    return none
  }

  end = this.at - @length(slack)
  since_event = last.map(event => event.at + @length(slack)) else 0
  since_switch = last_switch.map(switch => switch.end + @length(slack)) else 0
  start = max(end - @length(hindsight), max(since_event, since_switch))
  if end - start < @length(slack) { return none }

  // A fit across a jolt would predict badly.
  can_avoid_jolt = this.calm_until - start >= @length(glimpse)
  Run { start, end: if can_avoid_jolt { min(end, this.calm_until) } else { end } }
}

// A leap at the very end can't be told from a strike, which would spoil the last one's table.
fn Listener.is_final_leap(self, this: Break) -> Bool {
  this.is_leap() and @samples.size - this.at < 2 * @length(glimpse)
}

// Returns the onset of the strike that made this break, if one did. Its tones need this `share` of
// the level before them.
fn Listener.find_strike(self, forecast: Forecast, this: Break, share: F64) -> Size? {
  Forecast { start, at, new, .. } = forecast
  onset = @place(new, at)

  // A glide can fool either way of predicting the sound, but seldom both.
  if onset <= at + @length(slack) and this.surprise < share * share * this.before { return none }

  if @is_strike(start + onset, new[..onset], new[onset..], share) { start + onset } else { none }
}

// A sudden sound has this many times the power of the moment before it.
const sudden_ratio = 16.0

// Returns where the `new` sound begins. Few breaks are found just after another, so that may be a
// little after the one at `at`. But then it has to be sudden, as the fit's own errors aren't.
fn Listener.place(self, new: [F64], at: Size) -> Size {
  claim result >= at - @length(slack) and (result == at or result < new.size)

  (now, moment) = (at - @length(slack), @length(glimpse) / 2)
  rise = now + (find_onset_in(new[now..].first_items(@length(settling))) else return at)
  is_sudden =
    power(new[rise..].first_items(moment)) > sudden_ratio * power(new[..rise].last_items(moment))
  if rise <= at + @length(slack) or is_sudden { rise } else { at }
}

// A strike's tones start with at least this share of the level in this many seconds before them.
const min_strike_share = 0.2
const level_time = 0.1

// They need more just after another strike, whose glide may still be too fast to predict well.
const min_quick_share = 0.6

fn Listener.least_share(self, this: Break, last: Event?) -> F64 {
  is_quick = last is some(event)
    and event.cause is :strike
    and this.at - event.at < @length(hindsight) + 2 * @length(slack)
  if is_quick { min_quick_share } else { min_strike_share }
}

// The loudest of a strike's tones is this many times as strong as what was unexplained at its
// pitch.
const min_tone_leap = 4.0

// It starts with this share of its average strength, or else it's that of a later strike.
const min_opening_share = 0.1

// `unexplained` is what the fit left of the sound before the onset, and `new` of that after it.
fn Listener.is_strike(self, onset: Int, unexplained: [F64], new: [F64], share: F64) -> Bool {
  tones = @new_tones(onset, new) else return false
  ringing = new[@length(slack)..]

  // The fit's own errors start small, though they may grow into tones.
  opening = @length(glimpse) / 2
  fitted = level_of(tones, F64(opening)) / 2.0.sqrt()
  level = min(fitted, power(ringing[..opening]).sqrt())
  if level < share * @level(max(onset - @length(level_time), 0), onset) { return false }

  // A beat's silence can't fill both of these moments.
  (frequency, span) = (tones[0].pole.frequency, @length(settling))
  strength = max(
    strength_at(frequency, ringing.first_items(span / 2)),
    strength_at(frequency, ringing.first_items(span).last_items(span / 2)),
  )

  strength >= min_tone_leap * strength_at(frequency, unexplained.last_items(span))
    and strength >= min_opening_share * strength_at(frequency, ringing)
}

// Returns the tones that ring in a `new` sound, loudest first. Returns none if it has none, or is
// hum.
fn Listener.new_tones(self, onset: Int, new: [F64]) -> List<Wave>? {
  if new.size < @length(glimpse) { return none }

  (start, span) = (onset + @length(slack), new.size - @length(slack))
  waves = outline_of(new.last_items(span), @sample_rate)

  // A swell or a glide takes several waves, and only their sum means much.
  tones = clusters_of(waves.filter(wave => has_cycles(wave.pole)), span)
    .filter(cluster => cluster.any(wave => @rings(wave.pole, span)))
    .flat_map(cluster => cluster.sorted_by(wave => -wave.energy(span)))
  loudest = (try tones.first()).pole
  var rest = copy new.last_items(span)
  for wave in waves { wave.subtract_from(edit rest) }

  // A strike that's badly clipped keeps its level too.
  is_hum = @is_hum(start, loudest, power(rest))
  if is_hum and find_cut(@samples[start..start + span]) is none { none } else { tones }
}

// Per second. A knock can have a pitch too, but it dies quickly, and isn't that of a target.
const max_stray_decay = 20.0

fn Listener.is_targeted(self, pole: Pole) -> Bool {
  @windows.any(window => window.holds(pole.frequency * F64(@sample_rate) / tau))
}

// The wave was found in `span` samples. At a target's pitch, that needn't hold many of its cycles.
fn Listener.rings(self, pole: Pole, span: Size) -> Bool {
  rate = F64(@sample_rate)
  if @is_targeted(pole) {
    pole.decay <= max_decay / rate
  } else {
    is_ringing(pole, span, max_stray_decay / rate)
  }
}

// A tone is listened to for this many seconds, in this many pieces, to tell if it's hum.
const hum_time = 2.0
const hum_piece = 0.1

// Hum keeps the level that it starts with, most of the time. `noise` is the power of the rest.
fn Listener.is_hum(self, onset: Int, tone: Pole, noise: F64) -> Bool {
  (time, piece) = (min(@length(hum_time), @samples.size - onset), @length(hum_piece))
  error = strength_error(noise, min(time, piece))
  if time < 2 * piece {
    // The take ends too soon for that, so a strike's tone has to be sure to fade.
    doubt = error / strength_at(tone.frequency, @sound(onset, onset + time)) / F64(time)
    return (tone.decay - doubt) * F64(@sample_rate) < max_hum_decay
  }

  levels = List.filled_by(time / piece, index => {
    start = onset + index * piece
    strength_at(tone.frequency, @sound(start, start + piece))
  })

  // Its echo may come during the first piece.
  may_be_echo = (levels[1] - levels[0]).abs() < max_echo_share * levels[0]
  keeps_first(levels, error) or (may_be_echo and keeps_first(levels[1..], 0.0))
}

const max_echo_share = 0.4

// A level is kept if it's within this share of the first.
const max_level_change = 0.03

fn keeps_first(levels: [F64], error: F64) -> Bool {
  kept =
    levels[1..].count(level => (level - levels[0]).abs() < max_level_change * levels[0] + error)
  2 * kept > levels.size - 1
}

// Tells what happened at each break in a take, by comparing the sound after it with what the tones
// before it would have done. Time is counted in samples.
import math { tau }
import ./assignment { Window }
import ./breaks { Break, find_breaks, power, samples_in }
import ./glide { clusters_of }
import ./hum { level_of }
import ./recording { find_onset_in }
import ./rows { max_hum_decay }
import ./search { Found, find_all_waves, min_cells }
import ./tone { max_decay }
import ./wave { Pole, Wave }

pub type Cause = strike | hand

pub data Event { at: Size, cause: Cause }

// `windows` are those of the note's targets.
data Listener { samples: [i32], sample_rate: Int, windows: [Window] }

// These times are in seconds. A break is judged by this much of the sound on either side of it.
const hindsight = 0.25
const foresight = 0.12

// A break can be placed this far from where it began.
const slack = 0.005

// Less than this tells nothing about a sound.
const glimpse = 0.02

// Returns the strikes and the hands, in order. A knock is neither.
pub fn find_events(samples: [i32], sample_rate: Int, windows: [Window]) -> List<Event> {
  require sample_rate > 0

  listener = Listener { samples, sample_rate, windows }
  breaks = find_breaks(samples, sample_rate)
  opening = listener.opening_strike(breaks)
  var events = [opening].filter_map(event => event)
  for index, this in breaks {
    // A greater surprise would be taken for this one's doing.
    until = breaks[index + 1..].first_where(later => later.surprise > this.surprise)?.at
    since = events.last().map(event => event.at + 2 * listener.length(slack))
    if listener.judge(since else 0, this.at, until else samples.size) is some(event) {
      events.push(event)
    }
  }

  // What's faint beside the first strike is the tail of some sound from before the take.
  if opening is some(first)
      and events[1..].first_where(event => event.cause is :strike) is some(next)
      and listener.level_after(first.at) < min_strike_share * listener.level_after(next.at) {
    _ = events.remove(0)
  }

  events
}

fn Listener.length(self, seconds: F64) -> Size { samples_in(seconds, @sample_rate) }

// Returns the samples, without their offset.
fn Listener.sound(self, from: Int, to: Int) -> List<F64> {
  offset = @samples[from..to].sum(sample => F64(sample)) / F64(to - from)
  @samples[from..to].map(sample => F64(sample) - offset)
}

fn Listener.level(self, from: Int, to: Int) -> F64 { power(@sound(from, to)).sqrt() }

fn Listener.level_after(self, at: Int) -> F64 {
  @level(at, min(at + @length(foresight), @samples.size))
}

fn Listener.waves_in(self, take sound: List<F64>) -> List<Found> {
  find_all_waves(sound, max_decay / F64(@sample_rate))
}

// Returns the strike that the take begins with, if it does.
fn Listener.opening_strike(self, breaks: [Break]) -> Event? {
  if @samples.size < @length(glimpse) { return none }

  level = @level_after(0)
  until = breaks.first_where(later => later.surprise > level * level)?.at else @samples.size
  @strike_in(@sound(0, min(until, @length(hindsight))), 0, 0)
}

// Judges the break at `at`, going by no more than the sound from `since` to `until`.
fn Listener.judge(self, since: Int, at: Int, until: Int) -> Event? {
  now = at - @length(slack)
  (from, to) = (max(since, now - @length(hindsight)), min(until, at + @length(foresight)))
  if now - from < @length(slack) { return none }

  waves = @waves_in(@sound(from, now)).map(found => found.wave)
  var rest = @sound(from, to)
  for wave in waves { wave.subtract_from(edit rest) }
  offset = rest[..now - from].sum() / F64(now - from)
  new = rest[now - from..].map(value => value - offset)
  expected = waves.map(wave => wave.from(F64(at - from)))
  if @is_hand(expected, new[at - now..]) { return Event { at, cause: :hand } }
  @strike_in(new, now, at)
}

// Per second. A hand makes the tones fade at least this much faster than they were.
const min_damping = 5.0

// Tones that fall to this share of what they'd have been are stopped, however suddenly they fall.
const stopped_share = 0.1

// `new` is how the sound differs from the `expected` waves.
fn Listener.is_hand(self, expected: [Wave], new: [F64]) -> Bool {
  if new.size < @length(glimpse) { return false }

  var predicted = List.filled(new.size, 0.0)
  for wave in expected { wave.add_to(edit predicted) }
  heard = List.filled_by(new.size, at => predicted[at] + new[at])

  // A hand doesn't stop hum.
  fading = expected.filter(wave => wave.pole.decay * F64(@sample_rate) >= max_hum_decay)
  (first, half) = (min(@length(glimpse), new.size / 2), new.size / 2)
  left = share_of(heard[half..], predicted[half..], fading)
  seconds = 0.75 * F64(new.size) / F64(@sample_rate)
  if not (left < (-min_damping * seconds).exp()) { return false }

  // A strike against the ringing makes it softer too, but all at once.
  first_change = share_of(new[..first], predicted[..first], fading)
  left < stopped_share or first_change < 0.6 * share_of(new[half..], predicted[half..], fading)
}

// Returns the level of one sound over that of another, at the pitches of these waves.
fn share_of(sound: [F64], whole: [F64], waves: [Wave]) -> F64 {
  (
    waves.sum(wave => strength_at(wave.pole.frequency, sound).powi(2))
      / waves.sum(wave => strength_at(wave.pole.frequency, whole).powi(2))
  ).sqrt()
}

// A strike's tones start with at least this share of the level of the sound before them.
const min_strike_share = 0.2

// `new` is the sound from `now` on that wasn't there before, with a break at `at`.
fn Listener.strike_in(self, new: [F64], now: Int, at: Int) -> Event? {
  // No break is found just after another, so the strike may come a little later.
  rise = find_onset_in(new.first_items(2 * @length(glimpse))) else at - now
  if new.size - rise < @length(glimpse) { return none }

  start = rise + @length(slack)
  tones = @waves_in(new[start..]).filter(found => @rings(found.wave.pole))
  clearest = try tones.max_by(found => found.snr_db)
  level = level_of(tones.map(found => found.wave), F64(@length(0.01))) / 2.0.sqrt()
  before = if now > 0 { @level(max(now - @length(0.1), 0), now) } else { 0.0 }
  if level < min_strike_share * before { return none }
  if @is_hum(now + start, clearest, new.size - start) { return none }
  Event { at: now + rise, cause: :strike }
}

// Per second. A knock can have a pitch too, but it dies quickly, and isn't that of a target.
const max_stray_decay = 20.0

fn Listener.rings(self, pole: Pole) -> Bool {
  (hz, decay) = (pole.frequency * F64(@sample_rate) / tau, pole.decay * F64(@sample_rate))
  is_aimed_at = decay <= max_decay and @windows.any(window => window.holds(hz))
  pole.frequency > 2.0 * min_cells * pole.decay and (decay <= max_stray_decay or is_aimed_at)
}

// A tone is listened to for this many seconds, in this many pieces, to tell if it's hum.
const hum_time = 2.0
const hum_piece = 0.1

// Hum keeps the level that it starts with, most of the time. The tone was found in `span` samples.
fn Listener.is_hum(self, onset: Int, tone: Found, span: Size) -> Bool {
  (time, piece) = (min(@length(hum_time), @samples.size - onset), @length(hum_piece))
  snr = 10.0.pow(tone.snr_db / 10.0)
  if time < 2 * piece {
    // The take ends too soon for that, so a strike's tone has to be sure to fade.
    least_decay = tone.wave.pole.decay - 3.0 * (6.0 / snr).sqrt() / F64(span)
    return least_decay * F64(@sample_rate) < max_hum_decay
  }

  levels = List.filled_by(time / piece, index => {
    start = onset + index * piece
    strength_at(tone.wave.pole.frequency, @sound(start, start + piece))
  })

  error = (F64(span) / F64(piece) / snr).sqrt()
  kept = levels[1..].count(level => (level / levels[0] - 1.0).abs() < 0.03 + 4.0 * error)
  2 * kept > levels.size - 1
}

// Returns the amplitude that the sound has at this frequency, through a Hann window.
fn strength_at(frequency: F64, sound: [F64]) -> F64 {
  size = F64(sound.size)
  windowed =
    List.filled_by(sound.size, at => sound[at] * (1.0 - (tau * (F64(at) + 0.5) / size).cos()))
  2.0 * Pole { frequency, decay: 0.0 }.moments(windowed)[0].size() / size
}

// Decides which tone is the partial that each target asks for.
import ./tone { cents_from }

// The frequencies that count as a match for a target, and the one among them that it follows.
pub data Window { center_hz: F64, tolerance_cents: F64, follow_hz: F64? = none }

pub fn Window.distance(self, hz: F64) -> F64 { cents_from(@center_hz, hz).abs() }

pub fn Window.holds(self, hz: F64) -> Bool { @distance(hz) <= @tolerance_cents }

// Whether there's a tone at that index, which may be assigned, and which lies in the window.
spec fn fits(pitches: [F64?], tone: Int, window: Window) -> Bool {
  0 <= tone < pitches.size and pitches[tone] is some(hz) and window.holds(hz)
}

// No tone is chosen twice, and each is in its target's window.
pub spec fn is_sound(chosen: [Int?], pitches: [F64?], windows: [Window]) -> Bool {
  chosen.size == windows.size
    and (every target in 0..chosen.size {
      if chosen[target] is some(tone) { fits(pitches, tone, windows[target]) }
    })
    and every a in 0..chosen.size {
      every b in 0..a { chosen[a] is none or chosen[a] != chosen[b] }
    }
}

// A target goes without only if each tone in its window is another target's.
pub spec fn is_complete(chosen: [Int?], pitches: [F64?], windows: [Window]) -> Bool {
  chosen.size == windows.size and every target in 0..chosen.size {
    every tone in 0..pitches.size {
      if chosen[target] is none and fits(pitches, tone, windows[target]) { chosen.has(tone) }
    }
  }
}

// The ratio of the higher frequency to the lower. The smaller it is, the fewer cents are between
// them.
spec fn interval_of(a: F64, b: F64) -> F64 { max(a, b) / min(a, b) }

// Whether `hz` is nearer than `other_hz` to the frequency that's followed, or as near and lower.
pub spec fn is_preferred(hz: F64, other_hz: F64, follow_hz: F64) -> Bool {
  (interval_of(hz, follow_hz), hz) < (interval_of(other_hz, follow_hz), other_hz)
}

// A tuner who names a tone's own frequency means that tone, and no other.
pub proof fn named_tone_is_preferred(hz: F64, other_hz: F64) {
  require 1.0 <= hz <= 1e6, 1.0 <= other_hz <= 1e6, (hz - other_hz).abs() >= 0.001
  claim is_preferred(hz, other_hz, hz)
}

// Whether a rival target comes first for this tone. It has to follow a frequency too, which is
// nearer to the tone, or as near if the rival is the earlier target.
pub spec fn yields_to(target: Int, follow_hz: F64, rival: Int, rival_hz: F64?, hz: F64) -> Bool {
  rival != target
    and rival_hz is some(followed)
    and not ((interval_of(hz, follow_hz), target) < (interval_of(hz, followed), rival))
}

// A target that follows a frequency has the tone in its window that it prefers to all others, apart
// from any that it had to yield.
pub spec fn follows(chosen: [Int?], pitches: [F64?], windows: [Window]) -> Bool {
  chosen.size == windows.size and every target in 0..chosen.size {
    every tone in 0..pitches.size {
      if fits(pitches, tone, windows[target]) { is_settled(chosen, pitches, windows, target, tone) }
    }
  }
}

spec fn is_settled(
  chosen: [Int?],
  pitches: [F64?],
  windows: [Window],
  target: Int,
  tone: Int,
) -> Bool {
  if not (0 <= target < windows.size == chosen.size and 0 <= tone < pitches.size) { return false }
  follow_hz = windows[target].follow_hz else return true
  hz = pitches[tone] else return true
  (chosen[target] is some(own)
      and 0 <= own < pitches.size
      and pitches[own] is some(own_hz)
      and not is_preferred(hz, own_hz, follow_hz))
    or any rival in 0..chosen.size {
      chosen[rival] == tone and yields_to(target, follow_hz, rival, windows[rival].follow_hz, hz)
    }
}

// Returns the index of each target's tone. `pitches` has the tones' frequencies, strongest first,
// with none for a tone that mustn't be assigned. Targets that follow a frequency choose first. Each
// other tone in turn goes to the nearest target that's still free.
pub fn assign(pitches: [F64?], windows: [Window]) -> List<Int?> {
  claim is_sound(result, pitches, windows) and is_complete(result, pitches, windows)
  claim follows(result, pitches, windows)

  var chosen = assign_followed(pitches, windows)
  spec first = chosen
  for tone, pitch in pitches {
    invariant is_sound(chosen, pitches, windows) and is_complete(chosen, pitches[..tone], windows)
    invariant every target, window in windows {
      if window.follow_hz is not none { chosen[target] == first[target] }
    }

    if chosen.has(tone) { continue }
    target = nearest_free(pitch else continue, windows, chosen) else continue
    chosen[target] = tone
  }

  // Two targets that are set on a close pair should get its tones in their own order.
  while find_crossing(chosen, pitches, windows) is some((low, high)) {
    invariant is_sound(chosen, pitches, windows) and is_complete(chosen, pitches, windows)
    invariant every target, window in windows {
      if window.follow_hz is not none { chosen[target] == first[target] }
    }

    chosen.swap(low, high)
  }

  chosen
}

// A tone that a target could take, and its interval from the frequency that the target follows.
data Candidate { target: Int, tone: Int, hz: F64, interval: F64 }

// Gives tones to just the targets that follow a frequency. The closest matches are made first, so
// a tone that two of them want goes to the nearer.
fn assign_followed(pitches: [F64?], windows: [Window]) -> List<Int?> {
  claim is_sound(result, pitches, windows) and follows(result, pitches, windows)

  candidates =
    find_candidates(pitches, windows).sorted_by(each => (each.interval, each.hz, each.target))
  prove every each in candidates { is_candidate(each, pitches, windows) }
  prove has_all(candidates, pitches, windows)
  prove every later in 0..candidates.size {
    every earlier in 0..later { not comes_before(candidates[later], candidates[earlier]) }
  }

  var chosen = List<Int?>.filled(windows.size, none)
  for index, each in candidates {
    invariant every target, choice in chosen {
      if choice is some(tone) {
        any done in 0..index {
          candidates[done].target == target and candidates[done].tone == tone
        }
      }
    }

    invariant every done in 0..index {
      is_settled(chosen, pitches, windows, candidates[done].target, candidates[done].tone)
    }

    prove every earlier in candidates[..index] {
      if earlier.tone == each.tone
          and earlier.target != each.target
          and windows[each.target].follow_hz is some(follow_hz) {
        yields_to(
          each.target,
          follow_hz,
          earlier.target,
          windows[earlier.target].follow_hz,
          each.hz,
        )
      }
    }

    if chosen[each.target] is none and not chosen.has(each.tone) { chosen[each.target] = each.tone }
  }

  chosen
}

spec fn comes_before(a: Candidate, b: Candidate) -> Bool {
  (a.interval, a.hz, a.target) < (b.interval, b.hz, b.target)
}

spec fn is_candidate(each: Candidate, pitches: [F64?], windows: [Window]) -> Bool {
  0 <= each.target < windows.size
    and fits(pitches, each.tone, windows[each.target])
    and identical(pitches[each.tone], some(each.hz))
    and windows[each.target].follow_hz is some(follow_hz)
    and identical(each.interval, interval_of(each.hz, follow_hz))
}

spec fn has_all(candidates: [Candidate], pitches: [F64?], windows: [Window]) -> Bool {
  every target, window in windows {
    every tone in 0..pitches.size {
      if window.follow_hz is not none and fits(pitches, tone, window) {
        any each in candidates { each.target == target and each.tone == tone }
      }
    }
  }
}

fn find_candidates(pitches: [F64?], windows: [Window]) -> List<Candidate> {
  claim every each in result { is_candidate(each, pitches, windows) }
  claim has_all(result, pitches, windows)

  var candidates = List<Candidate>()
  for target, window in windows {
    follow_hz = window.follow_hz else continue
    for tone, pitch in pitches {
      hz = pitch else continue
      if not window.holds(hz) { continue }

      // This ratio grows as the cents do, and unlike a logarithm it keeps a tie exact.
      interval = max(hz, follow_hz) / min(hz, follow_hz)
      candidates.push(Candidate { target, tone, hz, interval })
    }
  }

  candidates
}

fn nearest_free(hz: F64, windows: [Window], chosen: [Int?]) -> Int? {
  claim if result is some(target) {
    0 <= target < windows.size and chosen[target] is none and windows[target].holds(hz)
  }

  claim if result is none {
    every target, window in windows { chosen[target] is not none or not window.holds(hz) }
  }

  var nearest: Int? = none
  for target, window in windows {
    if chosen[target] is not none or not window.holds(hz) { continue }
    if nearest is some(best) and windows[best].distance(hz) <= window.distance(hz) { continue }
    nearest = target
  }

  nearest
}

// Returns two targets that could trade tones, where the lower target has the higher tone. One that
// follows a frequency never trades.
fn find_crossing(chosen: [Int?], pitches: [F64?], windows: [Window]) -> (Int, Int)? {
  claim if result is some((low, high)) {
    0 <= low < windows.size
      and 0 <= high < windows.size
      and windows[low].follow_hz is none
      and windows[high].follow_hz is none
      and chosen[low] is some(higher)
      and fits(pitches, higher, windows[high])
      and chosen[high] is some(lower)
      and fits(pitches, lower, windows[low])
  }

  for low, low_window in windows {
    if low_window.follow_hz is not none { continue }
    higher_hz = pitches[chosen[low] else continue] else continue
    for high, high_window in windows {
      if high_window.follow_hz is not none { continue }
      lower_hz = pitches[chosen[high] else continue] else continue
      is_crossed = low_window.center_hz < high_window.center_hz and lower_hz < higher_hz
      if is_crossed and low_window.holds(lower_hz) and high_window.holds(higher_hz) {
        return (low, high)
      }
    }
  }

  none
}

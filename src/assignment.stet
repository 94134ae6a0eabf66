// Decides which tone is the partial that each target asks for.
import ./tone { cents_from }

// The frequencies that count as a match for a target, and the one among them that it follows.
pub data Window { center_hz: F64, tolerance_cents: F64, follow_hz: F64? = none }

pub fn Window.distance(self, hz: F64) -> F64 { cents_from(@center_hz, hz).abs() }

pub fn Window.holds(self, hz: F64) -> Bool { @distance(hz) <= @tolerance_cents }

// Whether there's a tone at that index, which may be assigned, and which lies in the window.
spec fn fits(pitches: [F64?], tone: Int, window: Window) -> Bool {
  0 <= tone < pitches.size and pitches[tone] is some(hz) and window.holds(hz)
}

// No tone is chosen twice, and each is in its target's window.
pub spec fn is_sound(chosen: [Int?], pitches: [F64?], windows: [Window]) -> Bool {
  chosen.size == windows.size
    and (every target in 0..chosen.size {
      if chosen[target] is some(tone) { fits(pitches, tone, windows[target]) }
    })
    and every a in 0..chosen.size {
      every b in 0..a { chosen[a] is none or chosen[a] != chosen[b] }
    }
}

// A target goes without only if each tone in its window is another target's.
pub spec fn is_complete(chosen: [Int?], pitches: [F64?], windows: [Window]) -> Bool {
  chosen.size == windows.size and every target in 0..chosen.size {
    every tone in 0..pitches.size {
      if chosen[target] is none and fits(pitches, tone, windows[target]) { chosen.has(tone) }
    }
  }
}

// Returns the index of each target's tone. `pitches` has the tones' frequencies, strongest first,
// with none for a tone that mustn't be assigned. Targets that follow a frequency choose first. Each
// other tone in turn goes to the nearest target that's still free.
pub fn assign(pitches: [F64?], windows: [Window]) -> List<Int?> {
  claim is_sound(result, pitches, windows) and is_complete(result, pitches, windows)

  var chosen = assign_followed(pitches, windows)
  for tone, pitch in pitches {
    invariant is_sound(chosen, pitches, windows) and is_complete(chosen, pitches[..tone], windows)

    if chosen.has(tone) { continue }
    target = nearest_free(pitch else continue, windows, chosen) else continue
    chosen[target] = tone
  }

  // Two targets that are set on a close pair should get its tones in their own order.
  while find_crossing(chosen, pitches, windows) is some((low, high)) { chosen.swap(low, high) }

  chosen
}

// A tone that a target could take, and its interval from the frequency that the target follows.
data Candidate { target: Int, tone: Int, hz: F64, interval: F64 }

// Gives tones to just the targets that follow a frequency. The closest matches are made first, so
// a tone that two of them want goes to the nearer.
fn assign_followed(pitches: [F64?], windows: [Window]) -> List<Int?> {
  candidates = find_candidates(pitches, windows)
  var chosen = List<Int?>.filled(windows.size, none)
  for each in candidates.sorted_by(each => (each.interval, each.hz, each.target)) {
    if chosen[each.target] is none and not chosen.has(each.tone) { chosen[each.target] = each.tone }
  }

  chosen
}

fn find_candidates(pitches: [F64?], windows: [Window]) -> List<Candidate> {
  var candidates = List<Candidate>()
  for target, window in windows {
    follow_hz = window.follow_hz else continue
    for tone, pitch in pitches {
      hz = pitch else continue
      if not window.holds(hz) { continue }

      // This ratio grows as the cents do, and unlike a logarithm it keeps a tie exact.
      interval = max(hz, follow_hz) / min(hz, follow_hz)
      candidates.push(Candidate { target, tone, hz, interval })
    }
  }

  candidates
}

fn nearest_free(hz: F64, windows: [Window], chosen: [Int?]) -> Int? {
  claim if result is some(target) {
    0 <= target < windows.size and chosen[target] is none and windows[target].holds(hz)
  }

  claim if result is none {
    every target, window in windows { chosen[target] is not none or not window.holds(hz) }
  }

  var nearest: Int? = none
  for target, window in windows {
    if chosen[target] is not none or not window.holds(hz) { continue }
    if nearest is some(best) and windows[best].distance(hz) <= window.distance(hz) { continue }
    nearest = target
  }

  nearest
}

// Returns two targets that could trade tones, where the lower target has the higher tone. One that
// follows a frequency never trades.
fn find_crossing(chosen: [Int?], pitches: [F64?], windows: [Window]) -> (Int, Int)? {
  claim if result is some((low, high)) {
    0 <= low < windows.size
      and 0 <= high < windows.size
      and chosen[low] is some(higher)
      and fits(pitches, higher, windows[high])
      and chosen[high] is some(lower)
      and fits(pitches, lower, windows[low])
  }

  for low, low_window in windows {
    if low_window.follow_hz is not none { continue }
    higher_hz = pitches[chosen[low] else continue] else continue
    for high, high_window in windows {
      if high_window.follow_hz is not none { continue }
      lower_hz = pitches[chosen[high] else continue] else continue
      is_crossed = low_window.center_hz < high_window.center_hz and lower_hz < higher_hz
      if is_crossed and low_window.holds(lower_hz) and high_window.holds(higher_hz) {
        return (low, high)
      }
    }
  }

  none
}

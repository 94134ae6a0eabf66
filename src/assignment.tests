fn around(centers: [F64]) -> List<Window> {
  centers.map(center_hz => Window { center_hz, tolerance_cents: 50.0 })
}

test "a target takes the strongest tone in its window, even if another is nearer" {
  expect assign([445.0, 440.0], around([440.0])) == [0]
}

test "a target with no tone in its window has none" {
  expect assign([453.0, 427.4, none], around([440.0])) == [none]
  expect assign([each(452.8, 427.5)], around([440.0])) == [0]
}

test "a tone that two targets want goes to the nearer, or in a tie to the first" {
  expect assign([443.0], around([440.0, 444.0])) == [none, 0]
  expect assign([443.0], around([440.0, 440.0])) == [0, none]
}

test "targets on a close pair get its tones in order" {
  expect assign([443.0, 445.0], around([440.0, 444.0])) == [0, 1]
  expect assign([443.0, 445.0], around([444.0, 440.0])) == [1, 0]
}

test "tones aren't put in order if that would take one out of its window" {
  windows = [
    Window { center_hz: 440.0, tolerance_cents: 99.0 },
    Window { center_hz: 444.0, tolerance_cents: 5.0 },
  ]
  expect assign([444.0, 450.0], windows) == [1, 0]
}

type Hz = Int where 420 <= it <= 460

test "no tone is used twice, and none is wasted" (tones: List<Hz>, targets: List<Hz>) {
  chosen = assign(tones.map(hz => some(F64(hz))), around(targets.map(hz => F64(hz))))
  for tone, hz in tones {
    expect chosen.count(each => each == tone) <= 1
    for target, center in targets {
      is_within = F64(max(hz, center)) / F64(min(hz, center)) <= 1.0293022
      if chosen[target] == tone { expect is_within }
      if chosen[target] is none and is_within { expect chosen.has(tone) }
    }
  }
}

fn following(follow_hz: F64, center_hz: F64 = 440.0, tolerance_cents: F64 = 50.0) -> Window {
  Window { center_hz, tolerance_cents, follow_hz }
}

test "a target that follows a frequency takes the nearest tone, however faint" {
  expect assign([440.0, 447.0, none, 444.0], [following(445.0)]) == [3]
}

test "it only takes a tone that's within the tolerance of the target itself" {
  expect assign([453.0, 428.0], [following(452.0)]) == [1]
  expect assign([453.0], [following(452.0)]) == [none]
}

test "nearness is in cents, and in a tie the lower tone is taken" {
  expect assign([430.0, 450.0], [following(440.0)]) == [1]

  // Each is the same interval below and above the frequency that's followed.
  step = F64(each(2..40))
  (low, high) = (step * step, (step + 1.0) * (step + 1.0))
  window = following(step * (step + 1.0), high, 2000.0)
  expect assign([low, high], [window]) == [0] and assign([high, low], [window]) == [1]
}

test "a target that follows comes before one that doesn't, which takes what's left" {
  windows = around([440.0]) + [following(441.0, 444.0)]
  expect assign([440.0], windows) == [none, 0]
  expect assign([440.0, 430.0, 435.0], windows) == [1, 0]
}

test "a target that follows doesn't trade its tone to put a pair in order" {
  expect assign([443.0, 445.0], [following(445.0)].list() + around([444.0])) == [1, 0]
  expect assign([443.0, 445.0], around([440.0]) + [following(443.0, 444.0)]) == [1, 0]
}

test "a tone that two targets follow goes to the nearer, or in a tie to the first" {
  expect assign([443.0], [following(441.0), following(442.0)]) == [none, 0]
  expect assign([443.0, 430.0], [following(441.0), following(442.0)]) == [1, 0]
  expect assign([443.0, 430.0], [following(442.0), following(442.0)]) == [0, 1]
}

test "a target that's alone takes what a plain search finds" (tones: List<Hz>, follow: Hz) {
  // In whole numbers, 428 to 452 Hz are within 50 cents of 440.
  var nearest: Int? = none
  for hz in 428..=452 {
    // Of two tones, the higher is nearer just if their geometric mean is below what's followed.
    if nearest is some(lower) and lower * hz >= follow * follow { break }
    if tones.any(tone => tone == hz) { nearest = hz }
  }

  chosen = assign(tones.map(hz => some(F64(hz))), [following(F64(follow))])
  expect chosen[0].map(tone => Int(tones[tone])) == nearest
}

test "the other targets choose as if those that follow, and their tones, weren't there" (
  tones: List<Hz>,
  targets: List<(Hz, Hz?)>,
) {
  windows = targets.map(((center, follow)) => Window {
    center_hz: F64(center),
    tolerance_cents: 50.0,
    follow_hz: follow.map(hz => F64(hz)),
  })

  var pitches = tones.map(hz => some(F64(hz))), others = List<Int?>()
  for target, choice in assign(pitches, windows) {
    if windows[target].follow_hz is none {
      others.push(choice)
    } else if choice is some(tone) {
      pitches[tone] = none
    }
  }

  expect others == assign(pitches, windows.filter(window => window.follow_hz is none))
}

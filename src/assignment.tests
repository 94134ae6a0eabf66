fn around(centers: [F64]) -> List<Window> {
  centers.map(center_hz => Window { center_hz, tolerance_cents: 50.0 })
}

test "a target takes the strongest tone in its window, even if another is nearer" {
  expect assign([445.0, 440.0], around([440.0])) == [0]
}

test "a target with no tone in its window has none" {
  expect assign([453.0, 427.4, none], around([440.0])) == [none]
  expect assign([each(452.8, 427.5)], around([440.0])) == [0]
}

test "a tone that two targets want goes to the nearer, or in a tie to the first" {
  expect assign([443.0], around([440.0, 444.0])) == [none, 0]
  expect assign([443.0], around([440.0, 440.0])) == [0, none]
}

test "targets on a close pair get its tones in order" {
  expect assign([443.0, 445.0], around([440.0, 444.0])) == [0, 1]
  expect assign([443.0, 445.0], around([444.0, 440.0])) == [1, 0]
}

test "tones aren't put in order if that would take one out of its window" {
  windows = [
    Window { center_hz: 440.0, tolerance_cents: 99.0 },
    Window { center_hz: 444.0, tolerance_cents: 5.0 },
  ]
  expect assign([444.0, 450.0], windows) == [1, 0]
}

type Hz = Int where 420 <= it <= 460

test "no tone is used twice, and none is wasted" (tones: List<Hz>, targets: List<Hz>) {
  chosen = assign(tones.map(hz => some(F64(hz))), around(targets.map(hz => F64(hz))))
  for tone, hz in tones {
    expect chosen.count(each => each == tone) <= 1
    for target, center in targets {
      is_within = F64(max(hz, center)) / F64(min(hz, center)) <= 1.0293022
      if chosen[target] == tone { expect is_within }
      if chosen[target] is none and is_within { expect chosen.has(tone) }
    }
  }
}

import random

fn source(hz: F64, pitches: [F64], tolerance_cents: F64 = 20.0) -> (Int, Int)? {
  find_sympathy(hz, pitches.map(pitch_hz => Neighbor { pitch_hz, tolerance_cents }))
    .map(found => (found.index, found.harmonic))
}

test "a tone is traced to a neighbor's fundamental, octave or twelfth, and no higher" {
  harmonic = each(1, 2, 3)
  expect source(392.5 * F64(harmonic), [293.66, 392.0]) == (1, harmonic)
  expect source(392.0 * 4.0, [293.66, 392.0]) is none
}

test "a tone outside the tolerance isn't traced" {
  expect find_sympathy(445.0, [Neighbor { pitch_hz: 440.0, tolerance_cents: 20.0 }]) is some(found)
    and found.cents.is_near(19.56, 0.01)
  expect source(each(445.2, 434.9), [440.0]) is none
  expect source(440.0, []) is none
}

test "the nearer neighbor is chosen, and of two that share a partial, the lower harmonic" {
  expect source(460.0, [440.0, 466.16], tolerance_cents: 100.0) == (1, 1)
  expect source(881.0, [293.66, 880.0]) == (1, 1)
}

test "a higher harmonic has to be over 10 cents nearer to be chosen" {
  // The second neighbor is 9 cents from the tone, and then 11.
  expect source(880.0, [440.0, 884.59]) == (1, 1)
  expect source(880.0, [440.0, 885.61]) == (0, 2)
}

test "of two neighbors that are almost as near, the nearer is chosen, though it's listed last" {
  expect source(451.8, [466.16, 440.0], tolerance_cents: 60.0) == (1, 1)
}

test "the order of the neighbors doesn't change which is chosen" (seed: u64) {
  var rng = random.new(seed)
  pitches = List.filled_by(4, _ => (900.0 + 30.0 * rng.float()) / F64(1 + rng.below(3)))
  var shuffled = copy pitches
  rng.shuffle(edit shuffled)
  expect source(915.0, shuffled).map(((index, _)) => shuffled[index])
    == source(915.0, pitches).map(((index, _)) => pitches[index])
}

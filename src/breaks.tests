import ./studio { Played, Session, lively_ds, rate, sample_at, the_d }

fn breaks_in(session: Session) -> List<Int> {
  find_breaks(session.samples(), rate, 293.66).map(found => found.at)
}

test "silence, hiss and hum have no breaks" {
  expect find_breaks([], rate, 293.66).is_empty()
  expect breaks_in(Session(1.0, each(0.0, 3.0)).hum(120.0, each(0.0, 200.0))).is_empty()
}

test "a note that beats, swells or glides breaks only where it's struck" {
  expect breaks_in(Session(2.5).strike(0.5, lively_ds()[each(0..3)])) == [sample_at(0.5)]
}

test "a second strike is a break, even if it's soft or quick" {
  (time, force) = each((1.5, 1.0), (0.9, 0.1), (0.55, 1.0))
  session = Session(2.0).strike(0.5, the_d).strike(time, the_d, force)
  expect breaks_in(session) == [sample_at(0.5), sample_at(time)]
}

test "a strike that makes the note quieter is a break" {
  tone = [Played { hz: 200.0, amplitude: 9000.0, decay: 1.0 }]
  expect breaks_in(Session(1.0).strike(0.0, tone).strike(0.5, tone, -0.3)) == [sample_at(0.5)]
}

test "a hand or a knock is a break, to within 5 ms" {
  ringing = Session(2.0).strike(0.0, the_d)
  session = if each(true, false) { ringing.damp(1.1) } else { ringing.knock(1.1) }
  expect breaks_in(session) is [at] and 0 <= at - sample_at(1.1) < sample_at(0.005)
}

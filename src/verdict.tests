import ./beating { Beat }
import ./rows { Row }
import ./take { Span }

fn strike(cents: [F64?], length: Size = 1000, beats: Bool = false) -> Heard {
  beat = if beats { some(Beat { with_hz: 590.0, rate_hz: 3.0, depth: 0.5 }) } else { none }
  Heard {
    span: Span { onset: 50, end: 50 + length, ending: :damped },
    rows: cents.map(each => {
      if each is none { Row { kind: :missing } } else { Row { kind: :partial, cents: each, beat } }
    }),
  }
}

fn refused() -> Heard { Heard { ..strike([], 9000), refusal: :too_short } }

test "a target's verdict is of the accepted strikes that have its partial" {
  strikes = [strike([12.0]), refused(), strike([-4.0], beats: true), strike([none]), strike([8.0])]
  cents = Spread { median: 8.0, lowest: -4.0, highest: 12.0 }
  expect verdict_on(0, strikes) == Verdict { heard: 3, beating: 1, cents }
}

test "the median of an even count is the mean of the middle two" {
  strikes = [12.0, 4.0, 8.0, 30.0].map(cents => strike([0.0, cents]))
  expect verdict_on(1, strikes).cents == Spread { median: 10.0, lowest: 4.0, highest: 30.0 }
}

test "a target that no accepted strike has is missing" {
  strikes = [refused(), strike([1.0, none])]
  expect verdict_on(1, strikes[..each(0..3)]) == Verdict { heard: 0, beating: 0 }
}

test "the best strike has the fewest missing targets, then is the longest, then the earliest" {
  (whole, longer) = (strike([0.0, 0.0]), strike([0.0, 0.0], 2000))
  expect find_best([strike([0.0, none], 5000), whole]) == 1
  expect find_best([whole, longer, whole]) == 1
  expect find_best([refused(), longer, longer]) == 1
  expect find_best([refused(), strike([none, none])]) == 1
  expect find_best([refused()]) is none and find_best([]) is none
}

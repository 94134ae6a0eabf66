// What a take's accepted strikes say together.
import ./take { Heard }

// What the accepted strikes say about one target.
pub data Verdict {
  // How many of them have its partial. If none does, the target is missing.
  heard: Size,
  // In how many of those the partial beats.
  beating: Size,
  // None if the target is missing.
  cents: Spread? = none,
}

// The median of an even count is the mean of the middle two.
pub data Spread { median: F64, lowest: F64, highest: F64 }

// Returns the strike's cents for the target at this index, if it's accepted and has that partial.
fn cents_in(strike: Heard, target: Size) -> F64? {
  if strike.is_accepted() { strike.rows.get(target)?.cents } else { none }
}

pub fn verdict_on(target: Size, strikes: [Heard]) -> Verdict {
  cents = strikes.filter_map(strike => cents_in(strike, target))
  beating = strikes.count(
    strike => cents_in(strike, target) is not none and strike.rows[target].beat is not none
  )
  Verdict { heard: cents.size, beating, cents: spread_of(cents) }
}

fn spread_of(values: [F64]) -> Spread? {
  if values.is_empty() { return none }

  sorted = values.sorted_by(value => value)
  median = (sorted[(sorted.size - 1) / 2] + sorted[sorted.size / 2]) / 2.0
  Spread { median, lowest: sorted[0], highest: sorted[sorted.size - 1] }
}

// Returns the index of the accepted strike with the fewest missing targets, then the longest, then
// the earliest.
pub fn find_best(strikes: [Heard]) -> Size? {
  var best: Size? = none
  for index, strike in strikes {
    if not strike.is_accepted() { continue }
    if best is some(earlier) and not is_better(strike, strikes[earlier]) { continue }
    best = index
  }

  best
}

fn is_better(one: Heard, other: Heard) -> Bool {
  if missing_in(one) != missing_in(other) { return missing_in(one) < missing_in(other) }
  one.span.end - one.span.onset > other.span.end - other.span.onset
}

fn missing_in(strike: Heard) -> Int { strike.rows.count(row => row.kind is :missing) }

// What a take's accepted strikes say together.
import ./take { Heard }

// What the accepted strikes say about one target.
pub data Verdict {
  // How many of them have its partial. If none does, the target is missing.
  heard: Size,
  // In how many of those the partial beats.
  beating: Size,
  // None if the target is missing.
  cents: Spread? = none,
}

// The median of an even count is the mean of the middle two.
pub data Spread { median: F64, lowest: F64, highest: F64 }

// Returns the strike's cents for the target at this index, if it's accepted and has that partial.
fn cents_in(strike: Heard, target: Size) -> F64? {
  if strike.is_accepted() { strike.rows.get(target)?.cents } else { none }
}

// The verdict counts each accepted strike that has the target's partial once, and no other. Its
// lowest and highest cents are the lowest and highest of theirs.
pub spec fn is_verdict_on(verdict: Verdict, target: Size, strikes: [Heard]) -> Bool {
  verdict.heard == strikes.count(strike => has_partial(strike, target))
    and verdict.beating == strikes.count(
      strike => has_partial(strike, target) and strike.rows[target].beat is not none
    )
    and (verdict.cents is none) == (verdict.heard == 0)
    and if verdict.cents is some(spread) {
      gives(strikes, target, spread.lowest)
        and gives(strikes, target, spread.highest)
        and every strike in strikes {
          if has_partial(strike, target) and strike.rows[target].cents is some(cents) {
            not (cents < spread.lowest or cents > spread.highest)
          }
        }
    }
}

spec fn has_partial(strike: Heard, target: Size) -> Bool {
  strike.refusal is none and target < strike.rows.size and strike.rows[target].cents is not none
}

spec fn gives(strikes: [Heard], target: Size, cents: F64) -> Bool {
  any strike in strikes {
    has_partial(strike, target) and identical(strike.rows[target].cents, some(cents))
  }
}

pub fn verdict_on(target: Size, strikes: [Heard]) -> Verdict {
  claim is_verdict_on(result, target, strikes)

  cents = strikes.filter_map(strike => cents_in(strike, target))
  beating = strikes.count(
    strike => cents_in(strike, target) is not none and strike.rows[target].beat is not none
  )
  Verdict { heard: cents.size, beating, cents: spread_of(cents) }
}

fn spread_of(values: [F64]) -> Spread? {
  if values.is_empty() { return none }

  sorted = values.sorted_by(value => value)
  median = (sorted[(sorted.size - 1) / 2] + sorted[sorted.size / 2]) / 2.0
  Spread { median, lowest: sorted[0], highest: sorted[sorted.size - 1] }
}

// There's a best strike if any is accepted. No accepted one has fewer missing targets, none with as
// few is longer, and none that ties is earlier.
pub spec fn is_best(best: Size?, strikes: [Heard]) -> Bool {
  chosen = best else return every strike in strikes { strike.refusal is not none }
  chosen < strikes.size and strikes[chosen].refusal is none and every index, strike in strikes {
    if strike.refusal is none { ranks_first(strikes[chosen], strike, chosen <= index) }
  }
}

spec fn ranks_first(one: Heard, other: Heard, wins_a_tie: Bool) -> Bool {
  fewer =
    other.rows.count(row => row.kind is :missing) - one.rows.count(row => row.kind is :missing)
  longer = (one.span.end - one.span.onset) - (other.span.end - other.span.onset)
  fewer > 0 or (fewer == 0 and (longer > 0 or (longer == 0 and wins_a_tie)))
}

// Returns the index of the accepted strike with the fewest missing targets, then the longest, then
// the earliest.
pub fn find_best(strikes: [Heard]) -> Size? {
  claim is_best(result, strikes)

  var best: Size? = none
  for index, strike in strikes {
    if not strike.is_accepted() { continue }
    if best is some(earlier) and not is_better(strike, strikes[earlier]) { continue }
    best = index
  }

  best
}

fn is_better(one: Heard, other: Heard) -> Bool {
  if missing_in(one) != missing_in(other) { return missing_in(one) < missing_in(other) }
  one.span.end - one.span.onset > other.span.end - other.span.onset
}

fn missing_in(strike: Heard) -> Int { strike.rows.count(row => row.kind is :missing) }

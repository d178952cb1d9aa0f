// Puts quotes in order, with the best first.

import ./quote { Quote }
import ./rules
import ./sizes { ChartSize, Differences, Goal }

// Of two quotes with the same total, the one with fewer millimeters to change ranks first. After
// that it's the one that's let out less, since letting out can show the old stitching, and uses up
// what's spare.
pub fn rank(goal: Goal, quote: Quote) -> (Int, Int, Int) {
  Differences { bust, waist, hip, length } = goal.differences(quote.size, quote.cut)
  to_change = bust.abs() + waist.abs() + hip.abs() + length.abs()
  let_out = max(bust, 0) + max(waist, 0) + max(hip, 0) + max(length, 0)
  (quote.total_cents, to_change, let_out)
}

pub fn sort_best_first(edit quotes: List<Quote>, goal: Goal, chart: ProofOnly<[ChartSize]>) {
  proved require every j in 0..quotes.size {
    every i in 0..j { appears_before(chart, quotes[i].size, quotes[j].size) }
  }

  claim is_permutation(quotes, old quotes)
  claim every j in 0..quotes.size {
    every i in 0..j { rules.ranks_ahead(goal, chart, quotes[i], quotes[j]) }
  }

  quotes.sort_by(quote => rank(goal, quote))
}

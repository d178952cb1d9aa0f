// Chooses the cut to quote a size in.

import ./design { Gown }
import ./labor { Workroom }
import ./quote { Quote, make_quote }
import ./ranking { rank }
import ./rules
import ./seams { Seam, total_room }
import ./sizes { ChartSize, Cut, Goal }

// Quotes a size in each cut that can reach the bride's length, and returns the best of those.
pub fn quote_best_cut(
  goal: Goal,
  size: ChartSize,
  cuts: [Cut?],
  gown: Gown,
  workroom: Workroom,
  search_steps: Size,
) -> Quote {
  proved require every cut in cuts { (cut is none) == (goal.length is none) }
  proved require rules.can_fit_in_some_cut(goal, size, cuts, gown.seams)
  claim result.size == size
    and cuts.has(result.cut)
    and rules.is_sound(goal, gown, workroom, result)
  claim rules.beats_other_cuts(goal, cuts, gown, workroom, search_steps, result)

  in_reach = cuts.filter(cut => missed_mm(goal, cut, gown.seams) <= 0)
  prove every cut in in_reach { rules.can_fit(rules.needs_of(goal, size, cut), gown.seams) }
  prove every j in 0..in_reach.size {
    every i in 0..j { appears_before(cuts, in_reach[i], in_reach[j]) }
  }

  quotes = in_reach.map(cut => make_quote(goal, size, cut, gown, workroom, search_steps))
  best = best_of(goal, quotes)
  proof rules.best_stands_for_all(goal, cuts, gown, workroom, quotes, best)
  prove every cut in cuts {
    if rules.can_fit(rules.needs_of(goal, size, cut), gown.seams) { in_reach.has(cut) }
  }

  best
}

// Picks among the quotes for one size's cuts. If any of their searches was cut short, that cut
// might have cost less.
fn best_of(goal: Goal, quotes: [Quote]) -> Quote {
  proved require not quotes.is_empty()
  claim rules.is_best_of(goal, quotes, result)

  // Cuts within the leeway all need no change, so `rank` doesn't tell which of them is nearer to
  // her length as it comes.
  best = quotes.min_by(quote => {
    (rank(goal, quote), goal.length_difference_ignoring_leeway(quote.cut).abs())
  }) else panic("some cut is in reach")

  Quote { ..best, is_cheapest: quotes.all(quote => quote.is_cheapest) }
}

// Returns how far the seams fall short of bringing a cut to the bride's length, or 0 or less if
// they can do it.
pub fn missed_mm(goal: Goal, cut: Cut?, seams: [Seam]) -> Int {
  claim result == rules.missed_mm(goal, cut, seams)

  difference = goal.length_difference_with_leeway(cut)
  difference.abs() - total_room(seams, :length, difference)
}

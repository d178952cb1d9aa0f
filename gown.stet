// Chooses the size and cut of a wedding gown to order, and plans its alterations.

import ./src/cuts { missed_mm, quote_best_cut }
import ./src/design { BadGown, Gown }
import ./src/labor { Workroom }
import ./src/quote { Quote }
import ./src/ranking { sort_best_first }
import ./src/refusal { Refusal, find_shortfalls }
import ./src/rules
import ./src/sizes { Cut, Goal, Length, Measurements }

pub data Advice {
  // The lowest total comes first, and is the size to order. This is empty if none will do.
  ranked: List<Quote>,
  // These are in the chart's order.
  refused: List<Refusal>,
}

// This many steps take about a tenth of a second.
export const default_search_steps: Size = 50_000_000

// Tries each of the gown's sizes on the bride, and each of its cuts if she gives her `length`.
// `search_steps` limits the search for the cheapest seams to alter in each size and cut. More
// steps never give a size a higher total.
export fn advise(
  bride: Measurements,
  gown: Gown,
  workroom: Workroom,
  search_steps: Size = default_search_steps,
  length: Length? = none,
) -> Advice fails BadGown {
  // The claims can't see the body's `goal` and `cuts`, so these are the same two values for them.
  // They're worked out apart from the code's, so that a slip in either one fails the proof.
  spec wanted = Goal { girths: bride, length, leeway_mm: workroom.length_leeway_mm }
  spec offered = rules.cuts_for(wanted, gown)

  claim terminates
  claim succeeds == (rules.is_well_described(gown) and (length is none or gown.cuts.size > 0))
  claim if succeeds { rules.loses_no_lace(gown) }

  // Each size is ranked if it can be made to fit in some cut, and refused if it can't.
  claim if succeeds {
    is_permutation(
      result.ranked.map(quote => quote.size),
      gown.chart.filter(size => rules.can_fit_in_some_cut(wanted, size, offered, gown.seams)),
    )
  }

  claim if succeeds {
    result.refused.map(refusal => refusal.size)
      == gown.chart.filter(size => not rules.can_fit_in_some_cut(wanted, size, offered, gown.seams))
  }

  // The refusals give the figures for the cut that misses by the least.
  claim if succeeds {
    any at, cut in offered {
      rules.misses_by_least(wanted, offered, gown.seams, at) and every refusal in result.refused {
        needs = rules.needs_of(wanted, refusal.size, cut)
        rules.explains_refusal(needs, cut, gown.seams, refusal.shortfalls)
      }
    }
  }

  // No size is ranked ahead of a lower total.
  claim if succeeds {
    every j in 0..result.ranked.size {
      every i in 0..j { result.ranked[i].total_cents <= result.ranked[j].total_cents }
    }
  }

  // Ties are settled in one way only.
  claim if succeeds {
    every j in 0..result.ranked.size {
      every i in 0..j {
        rules.ranks_ahead(wanted, gown.chart, result.ranked[i], result.ranked[j])
      }
    }
  }

  claim if succeeds {
    every quote in result.ranked {
      offered.has(quote.cut) and rules.is_sound(wanted, gown, workroom, quote)
    }
  }

  // Each size is quoted in its best cut.
  claim if succeeds {
    every quote in result.ranked {
      rules.beats_other_cuts(wanted, offered, gown, workroom, search_steps, quote)
    }
  }

  if gown.find_mistake() is some(mistake) { fail mistake }

  goal = Goal { girths: bride, length, leeway_mm: workroom.length_leeway_mm }
  cuts: List<Cut?> = if length is none { [none] } else { gown.cuts.map(cut => some(cut)) }

  // A cut changes no girth, so the one that misses her length by the least decides whether a size
  // is refused.
  least_miss = cuts.find_min_by(cut => missed_mm(goal, cut, gown.seams)) else fail :no_cuts
  prove cuts == offered and rules.misses_by_least(goal, cuts, gown.seams, least_miss)

  var ranked = List<Quote>(), refused = List<Refusal>()
  for at, size in gown.chart {
    invariant ranked.map(quote => quote.size) == gown.chart[..at].filter(
      each => rules.can_fit_in_some_cut(wanted, each, offered, gown.seams)
    )
    invariant refused.map(refusal => refusal.size) == gown.chart[..at].filter(
      each => not rules.can_fit_in_some_cut(wanted, each, offered, gown.seams)
    )
    invariant every quote in ranked { gown.chart[..at].has(quote.size) }
    invariant every j in 0..ranked.size {
      every i in 0..j { appears_before(gown.chart, ranked[i].size, ranked[j].size) }
    }

    needs = goal.differences(size, cuts[least_miss])
    shortfalls = find_shortfalls(needs, cuts[least_miss], gown.seams)
    proof rules.least_miss_decides(goal, size, cuts, gown.seams, least_miss)
    if shortfalls.is_empty() {
      ranked.push(quote_best_cut(goal, size, cuts, gown, workroom, search_steps))
    } else {
      refused.push(Refusal { size, shortfalls })
    }
  }

  sort_best_first(edit ranked, goal, proof_only(gown.chart))
  Advice { ranked, refused }
}

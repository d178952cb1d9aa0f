// The terms and lemmas that pricing a quote and choosing its cut need for their proofs.

part of rules

// What's paid for a piece of lace follows from how many tasks it has.
pub proof fn paid_for_each_task(gown: Gown, workroom: Workroom, tasks: [Task], at: Int) {
  require 0 <= at < gown.lace.size, every task in tasks { is_priced_right(gown, workroom, task) }

  spec piece = gown.lace[at]
  claim paid_for_lace(tasks, at)
    == lifts(work_of(tasks), at) * cents_for(piece.lift_minutes, workroom.lace_rate)
      + replacements(work_of(tasks), at) * cents_for(piece.replace_minutes, workroom.lace_rate)

  if tasks.size > 0 {
    paid_for_each_task(gown, workroom, tasks[..tasks.size - 1], at)
  }
}

// A cut changes no girth, so a size that fits in any cut fits in the one that misses by the least.
pub proof fn least_miss_decides(goal: Goal, size: ChartSize, cuts: [Cut?], seams: [Seam], at: Int) {
  require misses_by_least(goal, cuts, seams, at)
  claim can_fit_in_some_cut(goal, size, cuts, seams)
    == can_fit(needs_of(goal, size, cuts[at]), seams)
}

// `best` is the first of the best quotes, and is called cheapest just if they all are.
pub spec fn is_best_of(goal: Goal, quotes: [Quote], best: Quote) -> Bool {
  best.is_cheapest == (every quote in quotes { quote.is_cheapest }) and any at, quote in quotes {
    best == Quote { ..quote, is_cheapest: best.is_cheapest } and every i, other in quotes {
      lead = lead_over_cut(goal, quote, other)
      lead > 0 or lead == 0 and at <= i
    }
  }
}

// The best of a size's quotes is as sound as they are, and leads them in the order of the cuts.
pub proof fn best_stands_for_all(
  goal: Goal,
  cuts: [Cut?],
  gown: Gown,
  workroom: Workroom,
  quotes: [Quote],
  best: Quote,
) {
  require is_best_of(goal, quotes, best)
  require every quote in quotes { is_sound(goal, gown, workroom, quote) }
  require every j in 0..quotes.size {
    every i in 0..j { appears_before(cuts, quotes[i].cut, quotes[j].cut) }
  }

  claim is_sound(goal, gown, workroom, best)
  claim any quote in quotes { quote.size == best.size and quote.cut == best.cut }
  claim every quote in quotes {
    lead_over_cut(goal, best, quote) >= 0 and (quote.is_cheapest or not best.is_cheapest)
  }

  claim every quote in quotes {
    lead_over_cut(goal, best, quote) > 0
      or quote.cut == best.cut
      or appears_before(cuts, best.cut, quote.cut)
  }
}

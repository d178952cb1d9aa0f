// Chooses the size and cut of a wedding gown to order, and plans its alterations.

part src/proofs/gown

import ./src/alterations { fit }
import ./src/choice { choose_sections }
import ./src/design { BadGown, Gown }
import ./src/labor { Workroom }
import ./src/rules
import ./src/seams { Seam, Shortfall, find_shortfall, total_room }
import ./src/sizes { ChartSize, Cut, Differences, Goal, Length, Level, Measurements, Surcharge }
import ./src/tasks { Task, to_tasks }
import ./src/work { list_work }

// A size that can be altered to fit, in the cut with the lowest total.
pub data Quote {
  size: ChartSize,
  // This is none if the bride didn't give her length.
  cut: Cut?,
  // These are in the order that they're done.
  tasks: List<Task>,
  // The sum of the tasks' prices.
  price_cents: Int,
  size_surcharge_cents: Surcharge,
  cut_surcharge_cents: Surcharge,
  // The tasks' price plus both surcharges.
  total_cents: Int,
  // This is false if the search ran out of steps in any cut. The tasks still fit the gown, at the
  // price given, but another choice of cut or seams might cost less.
  is_cheapest: Bool,
}

// A size that can't be altered to fit, with each level that rules it out. The length comes last.
pub data Refusal { size: ChartSize, shortfalls: List<Shortfall> }

pub data Advice {
  // The lowest total comes first, and is the size to order. This is empty if none will do.
  ranked: List<Quote>,
  // These are in the chart's order.
  refused: List<Refusal>,
}

// This many steps take about a tenth of a second.
export const default_search_steps: Size = 50_000_000

// Tries each of the gown's sizes on the bride, and each of its cuts if she gives her `length`.
// `search_steps` limits the search for the cheapest seams to alter in each size and cut. More
// steps never give a size a higher total.
export fn advise(
  bride: Measurements,
  gown: Gown,
  workroom: Workroom,
  search_steps: Size = default_search_steps,
  length: Length? = none,
) -> Advice fails BadGown {
  spec wanted = Goal { girths: bride, length, leeway_mm: workroom.length_leeway_mm }
  spec offered = rules.cuts_for(wanted, gown)

  claim terminates
  claim succeeds == (rules.is_well_described(gown) and (length is none or gown.cuts.size > 0))
  claim if succeeds { rules.loses_no_lace(gown) }

  // Each size is ranked if it can be made to fit in some cut, and refused if it can't.
  claim if succeeds {
    is_permutation(
      result.ranked.map(quote => quote.size),
      gown.chart.filter(size => rules.can_fit_in_some_cut(wanted, size, offered, gown.seams)),
    )
  }

  claim if succeeds {
    result.refused.map(refusal => refusal.size)
      == gown.chart.filter(size => not rules.can_fit_in_some_cut(wanted, size, offered, gown.seams))
  }

  // The refusals give the figures for the cut that comes nearest.
  claim if succeeds {
    any at, cut in offered {
      rules.is_nearest_cut(wanted, offered, gown.seams, at) and every refusal in result.refused {
        needs = rules.needs_of(wanted, refusal.size, cut)
        rules.explains_refusal(needs, cut, gown.seams, refusal.shortfalls)
      }
    }
  }

  // No size is ranked ahead of a lower total.
  claim if succeeds {
    every j in 0..result.ranked.size {
      every i in 0..j { result.ranked[i].total_cents <= result.ranked[j].total_cents }
    }
  }

  // Ties are settled in one way only.
  claim if succeeds {
    every j in 0..result.ranked.size {
      every i in 0..j {
        ranks_ahead(wanted, gown.chart, result.ranked[i], result.ranked[j])
      }
    }
  }

  claim if succeeds {
    every quote in result.ranked {
      offered.has(quote.cut) and is_sound(wanted, gown, workroom, quote)
    }
  }

  // Each size is quoted in its best cut.
  claim if succeeds {
    every quote in result.ranked {
      beats_other_cuts(wanted, offered, gown, workroom, search_steps, quote)
    }
  }

  if gown.find_mistake() is some(mistake) { fail mistake }

  goal = Goal { girths: bride, length, leeway_mm: workroom.length_leeway_mm }
  cuts: List<Cut?> = if length is none { [none] } else { gown.cuts.map(cut => some(cut)) }

  // A cut changes no girth, so the one nearest her length decides whether a size is refused.
  nearest = cuts.find_min_by(cut => missed_mm(goal, cut, gown.seams)) else fail :no_cuts
  prove cuts == offered and rules.is_nearest_cut(goal, cuts, gown.seams, nearest)

  var ranked = List<Quote>(), refused = List<Refusal>()
  for at, size in gown.chart {
    invariant ranked.map(quote => quote.size) == gown.chart[..at].filter(
      each => rules.can_fit_in_some_cut(wanted, each, offered, gown.seams)
    )
    invariant refused.map(refusal => refusal.size) == gown.chart[..at].filter(
      each => not rules.can_fit_in_some_cut(wanted, each, offered, gown.seams)
    )
    invariant every quote in ranked { gown.chart[..at].has(quote.size) }
    invariant every j in 0..ranked.size {
      every i in 0..j { appears_before(gown.chart, ranked[i].size, ranked[j].size) }
    }

    shortfalls = find_shortfalls(goal.differences(size, cuts[nearest]), cuts[nearest], gown.seams)
    proof rules.nearest_cut_decides(goal, size, cuts, gown.seams, nearest)
    if shortfalls.is_empty() {
      ranked.push(quote_best_cut(goal, size, cuts, gown, workroom, search_steps))
    } else {
      refused.push(Refusal { size, shortfalls })
    }
  }

  sort_best_first(edit ranked, goal, proof_only(gown.chart))
  Advice { ranked, refused }
}

// All that has to be true of a quote.
spec fn is_sound(goal: Goal, gown: Gown, workroom: Workroom, quote: Quote) -> Bool {
  opaque
  needs = rules.needs_of(goal, quote.size, quote.cut)
  work = rules.work_of(quote.tasks)
  alterations = rules.alterations_of(work)
  rules.stays_within_fabric(gown.seams, alterations)
    and rules.makes_it_fit(needs, alterations)
    and rules.ends_at_her_length(goal, quote.cut, alterations)
    and rules.wastes_no_work(needs, alterations)
    and rules.needs_every_alteration(needs, gown.seams, alterations)
    and rules.shares_in_proportion(needs, gown.seams, alterations)
    and rules.charges_lace_once(gown, alterations, work)
    and rules.opens_seams_once(gown, alterations, work)
    and rules.has_its_fittings(alterations, rules.needs_basting(needs, workroom), work)
    and rules.is_in_order(gown, alterations, work)
    and rules.closes_girths_first(gown.seams, work)
    and rules.alters_nothing_under_lace(gown, work)
    and rules.is_fitted_with_lace_on(gown, alterations, work)
    and rules.tells_what_is_off(gown, quote.tasks)
    and rules.does_lace_together_unless_marked(work)
    and (every task in quote.tasks { rules.is_priced_right(gown, workroom, task) })
    and rules.pays_for_lace_once(gown, workroom, quote.tasks)
    and quote.price_cents == quote.tasks.sum(task => task.price_cents)
    and quote.size_surcharge_cents == quote.size.surcharge_cents
    and quote.cut_surcharge_cents == (quote.cut?.surcharge_cents else 0)
    and quote.total_cents
      == quote.price_cents + quote.size_surcharge_cents + quote.cut_surcharge_cents
}

// This is above 0 if `a` is the better quote, and 0 if they tie. The lower total wins. Then it's
// the fewer millimeters to change, and the fewer to let out or lengthen.
spec fn lead_over(goal: Goal, a: Quote, b: Quote) -> Int {
  if a.total_cents != b.total_cents { return b.total_cents - a.total_cents }

  (first, second) = (rules.needs_of(goal, a.size, a.cut), rules.needs_of(goal, b.size, b.cut))
  more_change = rules.mm_to_change(second) - rules.mm_to_change(first)
  if more_change != 0 { return more_change }

  rules.mm_to_let_out(second) - rules.mm_to_let_out(first)
}

// The same for two cuts of one size, where a tie goes to the one that's nearer her length.
spec fn lead_over_cut(goal: Goal, a: Quote, b: Quote) -> Int {
  lead = lead_over(goal, a, b)
  if lead != 0 { return lead }

  rules.mm_from_her_length(goal, b.cut) - rules.mm_from_her_length(goal, a.cut)
}

// A tie between sizes goes to the earlier place in the chart.
spec fn ranks_ahead(goal: Goal, chart: [ChartSize], a: Quote, b: Quote) -> Bool {
  lead_over(goal, a, b) > 0 or lead_over(goal, a, b) == 0 and appears_before(chart, a.size, b.size)
}

// Of two quotes with the same total, the closer one ranks first. After that it's the one that's let
// out less, since letting out can show the old stitching, and uses up what's spare.
fn rank(goal: Goal, quote: Quote) -> (Int, Int, Int) {
  Differences { bust, waist, hip, length } = goal.differences(quote.size, quote.cut)
  distance = bust.abs() + waist.abs() + hip.abs() + length.abs()
  let_out = max(bust, 0) + max(waist, 0) + max(hip, 0) + max(length, 0)
  (quote.total_cents, distance, let_out)
}

fn sort_best_first(edit quotes: List<Quote>, goal: Goal, chart: ProofOnly<[ChartSize]>) {
  proved require every j in 0..quotes.size {
    every i in 0..j { appears_before(chart, quotes[i].size, quotes[j].size) }
  }

  claim is_permutation(quotes, old quotes)
  claim every j in 0..quotes.size {
    every i in 0..j { ranks_ahead(goal, chart, quotes[i], quotes[j]) }
  }

  quotes.sort_by(quote => rank(goal, quote))
}

// No cut that can be made to fit gets a better quote, and a tie goes to the nearer cut and then
// the earlier. The quote is only called cheapest if the search finished in every one of them.
spec fn beats_other_cuts(
  goal: Goal,
  cuts: [Cut?],
  gown: Gown,
  workroom: Workroom,
  search_steps: Size,
  quote: Quote,
) -> Bool {
  opaque
  every cut in cuts {
    if (cut is none) == (goal.length is none)
        and rules.can_fit(rules.needs_of(goal, quote.size, cut), gown.seams)
        and make_quote(goal, quote.size, cut, gown, workroom, search_steps) returns other {
      lead = lead_over_cut(goal, quote, other)
      (lead > 0 or lead == 0 and (cut == quote.cut or appears_before(cuts, quote.cut, cut)))
        and (other.is_cheapest or not quote.is_cheapest)
    }
  }
}

fn quote_best_cut(
  goal: Goal,
  size: ChartSize,
  cuts: [Cut?],
  gown: Gown,
  workroom: Workroom,
  search_steps: Size,
) -> Quote {
  proved require every cut in cuts { (cut is none) == (goal.length is none) }
  proved require rules.can_fit_in_some_cut(goal, size, cuts, gown.seams)
  claim result.size == size and cuts.has(result.cut) and is_sound(goal, gown, workroom, result)
  claim beats_other_cuts(goal, cuts, gown, workroom, search_steps, result)

  in_reach = cuts.filter(cut => missed_mm(goal, cut, gown.seams) <= 0)
  prove every cut in in_reach { rules.can_fit(rules.needs_of(goal, size, cut), gown.seams) }
  prove every j in 0..in_reach.size {
    every i in 0..j { appears_before(cuts, in_reach[i], in_reach[j]) }
  }

  quotes = in_reach.map(cut => make_quote(goal, size, cut, gown, workroom, search_steps))
  best = best_of(goal, quotes)
  proof best_stands_for_all(goal, cuts, gown, workroom, quotes, best)
  prove every cut in cuts {
    if rules.can_fit(rules.needs_of(goal, size, cut), gown.seams) { in_reach.has(cut) }
  }

  best
}

// `best` is the first of the best quotes, and is called cheapest just if they all are.
spec fn is_best_of(goal: Goal, quotes: [Quote], best: Quote) -> Bool {
  best.is_cheapest == (every quote in quotes { quote.is_cheapest }) and any at, quote in quotes {
    best == Quote { ..quote, is_cheapest: best.is_cheapest } and every i, other in quotes {
      lead = lead_over_cut(goal, quote, other)
      lead > 0 or lead == 0 and at <= i
    }
  }
}

// Picks among the quotes for one size's cuts. If any of their searches was cut short, that cut
// might have cost less.
fn best_of(goal: Goal, quotes: [Quote]) -> Quote {
  proved require not quotes.is_empty()
  claim is_best_of(goal, quotes, result)

  // Cuts within the leeway all need no change, so `rank` doesn't tell the nearer from the others.
  best = quotes.min_by(quote => (rank(goal, quote), goal.length_beyond(quote.cut).abs()))
    else panic("some cut is in reach")
  Quote { ..best, is_cheapest: quotes.all(quote => quote.is_cheapest) }
}

// Returns how far the seams fall short of bringing a cut to the bride's length, or 0 or less if
// they can do it.
fn missed_mm(goal: Goal, cut: Cut?, seams: [Seam]) -> Int {
  claim result == rules.missed_mm(goal, cut, seams)

  difference = goal.length_difference(cut)
  difference.abs() - total_room(seams, :length, difference)
}

fn find_shortfalls(needs: Differences, cut: Cut?, seams: [Seam]) -> List<Shortfall> {
  claim result.is_empty() == rules.can_fit(needs, seams)
  claim rules.explains_refusal(needs, cut, seams, result)

  Level.all.filter_map(level => find_shortfall(seams, level, needs.at(level), cut))
}

fn make_quote(
  goal: Goal,
  size: ChartSize,
  cut: Cut?,
  gown: Gown,
  workroom: Workroom,
  search_steps: Size,
) -> Quote {
  proved require (cut is none) == (goal.length is none)
  proved require rules.can_fit(rules.needs_of(goal, size, cut), gown.seams)
  claim result.size == size and result.cut == cut and is_sound(goal, gown, workroom, result)

  needs = goal.differences(size, cut)
  choice = choose_sections(needs, gown, workroom, search_steps)
  alterations = fit(needs, gown.seams, choice.sections)
  is_basted = [needs.bust, needs.waist, needs.hip].any(mm => mm.abs() > workroom.baste_over_mm)
  tasks = to_tasks(list_work(gown, alterations, is_basted), gown, workroom)
  prove rules.pays_for_lace_once(gown, workroom, tasks) by {
    prove every at, piece in gown.lace {
      rules.paid_for_lace(tasks, at)
        == rules.lifts_needed(gown.seams, alterations, piece) * rules.lace_cents(piece, workroom)
    } by {
      rules.paid_for_each_task(gown, workroom, tasks, at)
    }
  }

  price_cents = tasks.sum(task => Int(task.price_cents))
  cut_surcharge_cents = cut?.surcharge_cents else 0
  Quote {
    size,
    cut,
    tasks,
    price_cents,
    size_surcharge_cents: size.surcharge_cents,
    cut_surcharge_cents,
    total_cents: price_cents + size.surcharge_cents + cut_surcharge_cents,
    is_cheapest: choice.is_cheapest,
  }
}

// Chooses the size of a wedding gown to order, and plans its alterations.

import ./src/alterations { fit }
import ./src/choice { choose_sections }
import ./src/design { BadGown, Gown }
import ./src/labor { Workroom }
import ./src/rules
import ./src/seams { Seam, Shortfall, find_shortfall }
import ./src/sizes { ChartSize, Differences, Level, Measurements, Surcharge }
import ./src/tasks { Task, list_work, to_task }

// A size that can be altered to fit.
pub data Quote {
  size: ChartSize,
  // These are in the order that they're done.
  tasks: List<Task>,
  // The sum of the tasks' prices.
  price_cents: Int,
  size_surcharge_cents: Surcharge,
  // The tasks' price plus the surcharge.
  total_cents: Int,
  // This is false if the search ran out of steps. The tasks still fit the gown, at the price given,
  // but another choice of seams might cost less.
  is_cheapest: Bool,
}

// A size that can't be altered to fit, with each level that rules it out.
pub data Refusal { size: ChartSize, shortfalls: List<Shortfall> }

pub data Advice {
  // The lowest total comes first, and is the size to order. This is empty if none will do.
  ranked: List<Quote>,
  // These are in the chart's order.
  refused: List<Refusal>,
}

// This many steps take about a tenth of a second.
export const default_search_steps: Size = 50_000_000

// Tries each of the gown's sizes on the bride. `search_steps` limits the search for the cheapest
// seams to alter in each size.
export fn advise(
  bride: Measurements,
  gown: Gown,
  workroom: Workroom,
  search_steps: Size = default_search_steps,
) -> Advice fails BadGown {
  claim terminates
  claim succeeds == rules.is_well_described(gown)

  // Each size is ranked if it can be made to fit, and refused if it can't.
  claim if succeeds {
    is_permutation(
      result.ranked.map(quote => quote.size),
      gown.chart.filter(size => rules.can_fit(rules.needs_of(bride, size), gown.seams)),
    )
  }

  claim if succeeds {
    result.refused.map(refusal => refusal.size)
      == gown.chart.filter(size => not rules.can_fit(rules.needs_of(bride, size), gown.seams))
  }

  claim if succeeds {
    every refusal in result.refused {
      rules.explains_refusal(rules.needs_of(bride, refusal.size), gown.seams, refusal.shortfalls)
    }
  }

  // No size is ranked ahead of a lower total.
  claim if succeeds {
    every j in 0..result.ranked.size {
      every i in 0..j { result.ranked[i].total_cents <= result.ranked[j].total_cents }
    }
  }

  // Ties are settled in one way only.
  claim if succeeds {
    every j in 0..result.ranked.size {
      every i in 0..j {
        ranks_ahead(bride, gown.chart, result.ranked[i], result.ranked[j])
      }
    }
  }

  claim if succeeds {
    every quote in result.ranked { is_sound(bride, gown, workroom, quote) }
  }

  if gown.find_mistake() is some(mistake) { fail mistake }

  var ranked = List<Quote>(), refused = List<Refusal>()
  for at, size in gown.chart {
    invariant every quote in ranked { gown.chart[..at].has(quote.size) }
    invariant every j in 0..ranked.size {
      every i in 0..j { appears_before(gown.chart, ranked[i].size, ranked[j].size) }
    }

    shortfalls = find_shortfalls(size.differences(bride), gown.seams)
    if shortfalls.is_empty() {
      ranked.push(make_quote(bride, size, gown, workroom, search_steps))
    } else {
      refused.push(Refusal { size, shortfalls })
    }
  }

  sort_best_first(edit ranked, bride, proof_only(gown.chart))
  Advice { ranked, refused }
}

// All that has to be true of a quote.
spec fn is_sound(bride: Measurements, gown: Gown, workroom: Workroom, quote: Quote) -> Bool {
  needs = rules.needs_of(bride, quote.size)
  work = rules.work_of(quote.tasks)
  alterations = rules.alterations_of(work)
  rules.stays_within_fabric(gown.seams, alterations)
    and rules.makes_it_fit(needs, alterations)
    and rules.wastes_no_work(needs, alterations)
    and rules.needs_every_alteration(needs, gown.seams, alterations)
    and rules.shares_in_proportion(needs, gown.seams, alterations)
    and rules.charges_lace_once(gown, alterations, work)
    and rules.opens_seams_once(gown, alterations, work)
    and rules.has_its_fittings(alterations, rules.needs_basting(needs, workroom), work)
    and rules.is_in_order(work)
    and (every task in quote.tasks { rules.is_priced_right(gown, workroom, task) })
    and rules.pays_for_lace_once(gown, workroom, quote.tasks)
    and quote.price_cents == quote.tasks.sum(task => task.price_cents)
    and quote.size_surcharge_cents == quote.size.surcharge_cents
    and quote.total_cents == quote.price_cents + quote.size_surcharge_cents
}

// The lower total wins. Then it's the fewer millimeters to change, the fewer to let out, and the
// earlier place in the chart.
spec fn ranks_ahead(bride: Measurements, chart: [ChartSize], a: Quote, b: Quote) -> Bool {
  if a.total_cents != b.total_cents { return a.total_cents < b.total_cents }

  (first, second) = (rules.needs_of(bride, a.size), rules.needs_of(bride, b.size))
  more_change = rules.mm_to_change(second) - rules.mm_to_change(first)
  if more_change != 0 { return more_change > 0 }

  more_let_out = rules.mm_to_let_out(second) - rules.mm_to_let_out(first)
  if more_let_out != 0 { return more_let_out > 0 }

  appears_before(chart, a.size, b.size)
}

// Of two sizes with the same total, the closer one ranks first. After that it's the one that's let
// out less, since letting out can show the old stitching, and uses up what's spare.
fn sort_best_first(edit quotes: List<Quote>, bride: Measurements, chart: ProofOnly<[ChartSize]>) {
  proved require every j in 0..quotes.size {
    every i in 0..j { appears_before(chart, quotes[i].size, quotes[j].size) }
  }

  claim is_permutation(quotes, old quotes)
  claim every j in 0..quotes.size {
    every i in 0..j { ranks_ahead(bride, chart, quotes[i], quotes[j]) }
  }

  quotes.sort_by(quote => {
    Differences { bust, waist, hip } = quote.size.differences(bride)
    distance = bust.abs() + waist.abs() + hip.abs()
    let_out = max(bust, 0) + max(waist, 0) + max(hip, 0)
    (quote.total_cents, distance, let_out)
  })
}

fn find_shortfalls(needs: Differences, seams: [Seam]) -> List<Shortfall> {
  claim result.is_empty() == rules.can_fit(needs, seams)
  claim rules.explains_refusal(needs, seams, result)

  Level.all.filter_map(level => find_shortfall(seams, level, needs.at(level)))
}

fn make_quote(
  bride: Measurements,
  size: ChartSize,
  gown: Gown,
  workroom: Workroom,
  search_steps: Size,
) -> Quote {
  proved require rules.can_fit(rules.needs_of(bride, size), gown.seams)
  claim result.size == size and is_sound(bride, gown, workroom, result)

  needs = size.differences(bride)
  choice = choose_sections(needs, gown, workroom, search_steps)
  alterations = fit(needs, gown.seams, choice.sections)
  is_basted = Level.all.any(level => needs.at(level).abs() > workroom.baste_over_mm)
  tasks = list_work(gown, alterations, is_basted).map(work => to_task(work, gown, workroom))
  prove rules.pays_for_lace_once(gown, workroom, tasks) by {
    prove every at, piece in gown.lace {
      rules.paid_for_lace(tasks, at)
        == rules.lifts_needed(gown.seams, alterations, piece) * rules.lace_cents(piece, workroom)
    } by {
      rules.paid_for_each_task(gown, workroom, tasks, at)
    }
  }

  price_cents = tasks.sum(task => Int(task.price_cents))
  Quote {
    size,
    tasks,
    price_cents,
    size_surcharge_cents: size.surcharge_cents,
    total_cents: price_cents + size.surcharge_cents,
    is_cheapest: choice.is_cheapest,
  }
}

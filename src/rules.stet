// The terms in which the claims state the library's promises. They're only for proofs, and they
// call none of the code that they judge. `beats_other_cuts` judges the choice among `make_quote`'s
// quotes, so it calls that to get them.

// What a user is promised, by subject.
part rules/description, rules/reach, rules/ranking
part rules/alterations, rules/tasks, rules/order, rules/prices

// What the library's helpers promise each other, and the lemmas. No promise to a user names these.
part proofs/alterations, proofs/work, proofs/quotes

import ./alterations { Alteration, Change }
import ./design { Gown }
import ./labor { Minutes, Workroom }
import ./lace { Lace, Place }
import ./quote { Quote, make_quote }
import ./refusal { Shortfall }
import ./seams { Seam, Section }
import ./sizes { ChartSize, Cut, Differences, Goal, Level }
import ./tasks { Task }
import ./work { Fitting, Work }

// All that has to be true of a quote.
pub spec fn is_sound(goal: Goal, gown: Gown, workroom: Workroom, quote: Quote) -> Bool {
  opaque
  needs = needs_of(goal, quote.size, quote.cut)
  work = work_of(quote.tasks)
  alterations = alterations_of(work)
  stays_within_fabric(gown.seams, alterations)
    and makes_it_fit(needs, alterations)
    and ends_at_her_length(goal, quote.cut, alterations)
    and wastes_no_work(needs, alterations)
    and needs_every_alteration(needs, gown.seams, alterations)
    and shares_in_proportion(needs, gown.seams, alterations)
    and charges_lace_once(gown, alterations, work)
    and opens_seams_once(gown, alterations, work)
    and has_its_fittings(alterations, needs_basting(needs, workroom), work)
    and is_in_order(gown, alterations, work)
    and closes_girths_first(gown.seams, work)
    and alters_nothing_under_lace(gown, work)
    and is_fitted_with_lace_on(gown, alterations, work)
    and tells_what_is_off(gown, quote.tasks)
    and does_lace_together_unless_marked(work)
    and (every task in quote.tasks { is_priced_right(gown, workroom, task) })
    and pays_for_lace_once(gown, workroom, quote.tasks)
    and quote.price_cents == quote.tasks.sum(task => task.price_cents)
    and quote.size_surcharge_cents == quote.size.surcharge_cents
    and quote.cut_surcharge_cents == (quote.cut?.surcharge_cents else 0)
    and quote.total_cents
      == quote.price_cents + quote.size_surcharge_cents + quote.cut_surcharge_cents
}

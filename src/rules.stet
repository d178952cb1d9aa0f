// The terms in which the claims state the library's promises. They're only for proofs, and they
// call none of the code that they judge. `beats_other_cuts` judges the choice among `make_quote`'s
// quotes, so it calls that to get them.

// What a user is promised, by subject.
part rules/description, rules/reach, rules/ranking
part rules/alterations, rules/tasks, rules/order, rules/prices

// What the library's helpers promise each other, and the lemmas. No promise to a user names these.
part proofs/alterations, proofs/work, proofs/quotes

import ./alterations { Alteration, Change }
import ./design { Gown }
import ./labor { Minutes, Workroom }
import ./lace { Lace, Place }
import ./quote { Quote, make_quote }
import ./refusal { Shortfall }
import ./seams { Seam, Section }
import ./sizes { ChartSize, Cut, Differences, Goal, Level }
import ./tasks { Task }
import ./work { Fitting, Work }

// All that has to be true of a quote.
pub spec fn is_sound(goal: Goal, gown: Gown, workroom: Workroom, quote: Quote) -> Bool {
  opaque
  needs = needs_of(goal, quote.size, quote.cut)
  work = work_of(quote.tasks)
  alterations = alterations_of(work)
  is_altered_right(goal, quote.cut, needs, gown.seams, alterations)
    and lifts_lace_once(gown, alterations, work)
    and opens_seams_once(gown, alterations, work)
    and has_its_fittings(alterations, needs_basting(needs, workroom), work)
    and is_ordered_right(gown, alterations, work)
    and tells_what_is_off(gown, quote.tasks)
    and is_charged_right(gown, workroom, quote)
}

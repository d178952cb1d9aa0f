// Which size comes first, and which cut each size is quoted in.

part of rules

// A tie between sizes goes to the earlier place in the chart.
pub spec fn ranks_ahead(goal: Goal, chart: [ChartSize], a: Quote, b: Quote) -> Bool {
  lead_over(goal, a, b) > 0 or lead_over(goal, a, b) == 0 and appears_before(chart, a.size, b.size)
}

// No cut that can be made to fit gets a better quote, and a tie goes to the nearer cut and then
// the earlier. The quote is only called cheapest if the search finished in every one of them.
pub spec fn beats_other_cuts(
  goal: Goal,
  cuts: [Cut?],
  gown: Gown,
  workroom: Workroom,
  search_steps: Size,
  quote: Quote,
) -> Bool {
  opaque
  every cut in cuts {
    if (cut is none) == (goal.length is none)
        and can_fit(needs_of(goal, quote.size, cut), gown.seams)
        and make_quote(goal, quote.size, cut, gown, workroom, search_steps) returns other {
      lead = lead_over_cut(goal, quote, other)
      (lead > 0 or lead == 0 and (cut == quote.cut or appears_before(cuts, quote.cut, cut)))
        and (other.is_cheapest or not quote.is_cheapest)
    }
  }
}

// This is above 0 if `a` is the better quote, and 0 if they tie. The lower total wins. Then it's
// the fewer millimeters to change, and the fewer to let out or lengthen.
spec fn lead_over(goal: Goal, a: Quote, b: Quote) -> Int {
  if a.total_cents != b.total_cents { return b.total_cents - a.total_cents }

  (first, second) = (needs_of(goal, a.size, a.cut), needs_of(goal, b.size, b.cut))
  more_change = mm_to_change(second) - mm_to_change(first)
  if more_change != 0 { return more_change }

  mm_to_let_out(second) - mm_to_let_out(first)
}

// The same for two cuts of one size, where a tie goes to the one that's nearer her length.
spec fn lead_over_cut(goal: Goal, a: Quote, b: Quote) -> Int {
  lead = lead_over(goal, a, b)
  if lead != 0 { return lead }

  mm_from_her_length(goal, b.cut) - mm_from_her_length(goal, a.cut)
}

// How many millimeters a size has to change in all, whichever the direction.
pub spec fn mm_to_change(needs: Differences) -> Int {
  Level.all.sum(level => max(needed_mm(needs, level), -needed_mm(needs, level)))
}

pub spec fn mm_to_let_out(needs: Differences) -> Int {
  Level.all.sum(level => max(needed_mm(needs, level), 0))
}

// How far a cut is from the bride's length as it comes, even if that's within the leeway.
pub spec fn mm_from_her_length(goal: Goal, cut: Cut?) -> Int {
  if goal.length is some(length) and cut is some(chosen) {
    return max(Int(length) - chosen.fits_mm, Int(chosen.fits_mm) - length)
  }

  0
}

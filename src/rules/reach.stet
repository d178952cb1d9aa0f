// What a bride needs of a size, whether its seams can reach that, and what a refusal says.

part of rules

pub spec fn needs_of(goal: Goal, size: ChartSize, cut: Cut?) -> Differences {
  Differences {
    bust: Int(goal.girths.bust) - size.fits.bust,
    waist: Int(goal.girths.waist) - size.fits.waist,
    hip: Int(goal.girths.hip) - size.fits.hip,
    length: needed_length_mm(goal, cut),
  }
}

pub spec fn needed_length_mm(goal: Goal, cut: Cut?) -> Int {
  if goal.length is some(length) and cut is some(chosen) {
    is_near = Int(length) - goal.leeway_mm <= chosen.fits_mm <= Int(length) + goal.leeway_mm
    if not is_near { return Int(length) - chosen.fits_mm }
  }

  0
}

pub spec fn needed_mm(needs: Differences, level: Level) -> Int {
  match level {
    :bust => needs.bust
    :waist => needs.waist
    :hip => needs.hip
    :length => needs.length
  }
}

// The choices of cut. If the bride gives no length, the only one is to have none.
pub spec fn cuts_for(goal: Goal, gown: Gown) -> [Cut?] {
  if goal.length is none { [none] } else { gown.cuts.map(cut => some(cut)) }
}

pub spec fn section_at(seam: Seam, level: Level) -> Section? {
  match level {
    :bust => seam.bust
    :waist => seam.waist
    :hip => seam.hip
    :length => seam.length
  }
}

// Returns how much of `needed` a seam or a pair could make up, in its direction.
pub spec fn reach_mm(seam: Seam, level: Level, needed: Int) -> Int {
  section = section_at(seam, level) else return 0
  sides = if seam.is_pair { 2 } else { 1 }
  if needed > 0 { return sides * section.spare_mm }
  if section.take_in_limit_mm is some(limit) { sides * limit } else { sides * -needed }
}

pub spec fn reach_at(seams: [Seam], at: Int, level: Level, needed: Int) -> Int {
  seam = seams.get(at) else return 0
  reach_mm(seam, level, needed)
}

pub spec fn can_reach(seams: [Seam], level: Level, needed: Int) -> Bool {
  max(needed, -needed) <= seams.sum(seam => reach_mm(seam, level, needed))
}

pub spec fn can_fit(needs: Differences, seams: [Seam]) -> Bool {
  can_reach(seams, :bust, needed_mm(needs, :bust))
    and can_reach(seams, :waist, needed_mm(needs, :waist))
    and can_reach(seams, :hip, needed_mm(needs, :hip))
    and can_reach(seams, :length, needed_mm(needs, :length))
}

pub spec fn can_fit_in_some_cut(goal: Goal, size: ChartSize, cuts: [Cut?], seams: [Seam]) -> Bool {
  any cut in cuts { can_fit(needs_of(goal, size, cut), seams) }
}

// How far the seams fall short of bringing a cut to the bride's length. It's 0 or less if they
// don't.
pub spec fn missed_mm(goal: Goal, cut: Cut?, seams: [Seam]) -> Int {
  needed = needed_length_mm(goal, cut)
  max(needed, -needed) - seams.sum(seam => reach_mm(seam, :length, needed))
}

// No cut misses by less than the one at `at`, and each earlier one misses by more.
pub spec fn misses_by_least(goal: Goal, cuts: [Cut?], seams: [Seam], at: Int) -> Bool {
  0 <= at < cuts.size and every i, cut in cuts {
    more = missed_mm(goal, cut, seams) - missed_mm(goal, cuts[at], seams)
    more > 0 or more == 0 and i >= at
  }
}

// There's one shortfall, with the right figures, for each level that the seams can't reach.
pub spec fn explains_refusal(
  needs: Differences,
  cut: Cut?,
  seams: [Seam],
  shortfalls: [Shortfall],
) -> Bool {
  shortfalls.map(each => each.level)
      == Level.all.filter(level => not can_reach(seams, level, needed_mm(needs, level)))
    and every each in shortfalls {
      is_true_shortfall(seams, needed_mm(needs, each.level), cut, each)
    }
}

pub spec fn is_true_shortfall(seams: [Seam], needed: Int, cut: Cut?, shortfall: Shortfall) -> Bool {
  shortfall.needed_mm == needed
    and shortfall.cut == (if shortfall.level == :length { cut?.name } else { none })
    and shortfall.available_mm == seams.sum(seam => reach_mm(seam, shortfall.level, needed))
}

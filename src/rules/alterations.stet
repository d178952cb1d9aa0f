// How far each seam is moved.

part of rules

spec fn is_altered_right(
  goal: Goal,
  cut: Cut?,
  needs: Differences,
  seams: [Seam],
  alterations: [Alteration],
) -> Bool {
  stays_within_fabric(seams, alterations)
    and makes_it_fit(needs, alterations)
    and ends_at_her_length(goal, cut, alterations)
    and wastes_no_work(needs, alterations)
    and needs_every_alteration(needs, seams, alterations)
    and shares_in_proportion(needs, seams, alterations)
}

// Each alteration is allowed, and no section's fabric is used twice.
pub spec fn stays_within_fabric(seams: [Seam], alterations: [Alteration]) -> Bool {
  (every alteration in alterations { is_allowed(seams, alteration) })
    and every j in 0..alterations.size {
      every i in 0..j {
        alterations[i].seam != alterations[j].seam or alterations[i].level != alterations[j].level
      }
    }
}

// The alteration is to a section that exists, stays within its fabric, and keeps a pair even.
pub spec fn is_allowed(seams: [Seam], alteration: Alteration) -> Bool {
  seam = seams.get(alteration.seam) else return false
  section = section_at(seam, alteration.level) else return false
  match alteration.change {
    :single(mm) => not seam.is_pair and can_move(section, mm)
    :pair(left, right) => seam.is_pair
      and can_move(section, left)
      and can_move(section, right)
      and -1 <= left - right <= 1
  }
}

pub spec fn can_move(section: Section, mm: Int) -> Bool {
  mm <= section.spare_mm and if section.take_in_limit_mm is some(limit) { -mm <= limit }
}

pub spec fn makes_it_fit(needs: Differences, alterations: [Alteration]) -> Bool {
  every level: Level { added_mm(alterations, level) == needed_mm(needs, level) }
}

pub spec fn added_mm(alterations: [Alteration], level: Level) -> Int {
  alterations.sum(alteration => match alteration.change {
    _ if alteration.level != level => 0
    :single(mm) => mm
    :pair(left, right) => left + right
  })
}

// The finished gown is exactly the bride's length, or its cut is within the leeway and left alone.
pub spec fn ends_at_her_length(goal: Goal, cut: Cut?, alterations: [Alteration]) -> Bool {
  is_left_alone = every each in alterations { each.level != :length }
  length = goal.length else return is_left_alone
  fits_mm = cut?.fits_mm else return false
  if max(Int(length) - fits_mm, Int(fits_mm) - length) <= goal.leeway_mm { return is_left_alone }
  fits_mm + added_mm(alterations, :length) == length
}

// No alteration is for nothing, and none undoes another.
pub spec fn wastes_no_work(needs: Differences, alterations: [Alteration]) -> Bool {
  every each in alterations { is_toward(each.change, needed_mm(needs, each.level)) }
}

// The change moves at least a millimeter, and nothing moves away from what's needed. The left seam
// of a pair has any odd millimeter, so it's only the right one that may stay as it is.
pub spec fn is_toward(change: Change, needed: Int) -> Bool {
  match change {
    :single(mm) => needed > 0 and mm > 0 or needed < 0 and mm < 0
    :pair(left, right) => needed > 0 and left > 0 and left >= right >= 0
      or needed < 0 and left < 0 and left <= right <= 0
  }
}

pub spec fn needs_every_alteration(
  needs: Differences,
  seams: [Seam],
  alterations: [Alteration],
) -> Bool {
  every each in alterations {
    is_needed(seams, alterations, each, needed_mm(needs, each.level))
  }
}

// The other seams that are altered at its level couldn't make up the difference without this one.
pub spec fn is_needed(
  seams: [Seam],
  alterations: [Alteration],
  one: Alteration,
  needed: Int,
) -> Bool {
  altered_reach(seams, alterations, one.level, needed)
      - reach_at(seams, one.seam, one.level, needed)
    < max(needed, -needed)
}

// How much of `needed` the seams that are altered at a level could make up between them.
pub spec fn altered_reach(
  seams: [Seam],
  alterations: [Alteration],
  level: Level,
  needed: Int,
) -> Int {
  alterations.sum(each => {
    if each.level == level { reach_at(seams, each.seam, level, needed) } else { 0 }
  })
}

pub spec fn shares_in_proportion(
  needs: Differences,
  seams: [Seam],
  alterations: [Alteration],
) -> Bool {
  every each in alterations {
    is_in_proportion(seams, alterations, each, needed_mm(needs, each.level))
  }
}

// The seam's part of the difference is its part of the altered seams' reach, rounded up or down.
pub spec fn is_in_proportion(
  seams: [Seam],
  alterations: [Alteration],
  one: Alteration,
  needed: Int,
) -> Bool {
  is_rounded_from(
    moved_mm(one.change),
    max(needed, -needed) * reach_at(seams, one.seam, one.level, needed),
    altered_reach(seams, alterations, one.level, needed),
  )
}

// How far a seam or a pair moves, whichever the direction.
pub spec fn moved_mm(change: Change) -> Int {
  match change {
    :single(mm) => max(mm, -mm)
    :pair(left, right) => max(left + right, -left - right)
  }
}

// `share` is less than 1 away from `dividend / divisor`.
pub spec fn is_rounded_from(share: Int, dividend: Int, divisor: Int) -> Bool {
  (share - 1) * divisor < dividend < (share + 1) * divisor
}

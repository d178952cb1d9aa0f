// The terms and lemmas that choosing the seams and sharing among them need for their proofs.

part of rules

pub spec fn chosen_reach(seams: [Seam], chosen: [(Size, Level)], level: Level, needed: Int) -> Int {
  chosen.sum(each => if each.1 == level { reach_at(seams, each.0, level, needed) } else { 0 })
}

// The chosen sections can make up every difference, with none of them counted twice.
pub spec fn has_enough_room(needs: Differences, seams: [Seam], chosen: [(Size, Level)]) -> Bool {
  chosen.all_distinct(each => each) and every level: Level {
    needed = needed_mm(needs, level)
    max(needed, -needed) <= chosen_reach(seams, chosen, level, needed)
  }
}

// Without any one of the chosen sections, the others at its level would fall short.
pub spec fn needs_every_section(
  needs: Differences,
  seams: [Seam],
  chosen: [(Size, Level)],
) -> Bool {
  every each in chosen {
    (at, level) = each
    needed = needed_mm(needs, level)
    chosen_reach(seams, chosen, level, needed) - reach_at(seams, at, level, needed)
      < max(needed, -needed)
  }
}

pub spec fn has_length_last(alterations: [Alteration]) -> Bool {
  every j in 0..alterations.size {
    every i in 0..j {
      alterations[i].level != :length or alterations[j].level == :length
    }
  }
}

// Shares stay in proportion when another level's shares are listed after them.
pub proof fn levels_share_apart(
  needs: Differences,
  seams: [Seam],
  earlier: [Alteration],
  next: [Alteration],
  level: Level,
) {
  require shares_in_proportion(needs, seams, earlier), every each in earlier { each.level != level }
  require shares_in_proportion(needs, seams, next), every each in next { each.level == level }
  claim every other: Level {
    needed = needed_mm(needs, other)
    altered_reach(seams, earlier + next, other, needed)
      == altered_reach(seams, if other == level { next } else { earlier }, other, needed)
  }

  claim shares_in_proportion(needs, seams, earlier + next)
}

// A room that the others can't do without has an exact share of at least 1 mm.
pub proof fn needed_room_gets_a_share(share: Int, room: Int, total: Int, whole: Int) {
  require 0 < room <= whole, whole - room < total, is_rounded_from(share, total * room, whole)
  claim share > 0
}

// The reach of the chosen sections can be added up seam by seam, since none is chosen twice.
pub proof fn reach_by_seam(seams: [Seam], chosen: [(Size, Level)], level: Level, needed: Int) {
  require chosen.all_distinct(each => each)
  claim chosen_reach(seams, chosen, level, needed)
    == range_list(0, seams.size).sum(at => reach_if_chosen(seams, chosen, at, level, needed))

  if chosen.last() is some(last) {
    spec others = chosen[..chosen.size - 1]
    reach_by_seam(seams, others, level, needed)
    if last.0 < seams.size {
      sum_differs_at(
        range_list(0, seams.size),
        last.0,
        at => reach_if_chosen(seams, chosen, at, level, needed),
        at => reach_if_chosen(seams, others, at, level, needed),
      )
    }
  }
}

pub spec fn reach_if_chosen(
  seams: [Seam],
  chosen: [(Size, Level)],
  at: Int,
  level: Level,
  needed: Int,
) -> Int {
  if any each in chosen { each.0 == at and each.1 == level } {
    reach_at(seams, at, level, needed)
  } else {
    0
  }
}

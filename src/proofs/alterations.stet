// The terms and lemmas that choosing the seams and sharing among them need for their proofs.

part of rules

pub spec fn chosen_reach(seams: [Seam], chosen: [(Size, Level)], level: Level, needed: Int) -> Int {
  chosen.sum(each => if each.1 == level { reach_at(seams, each.0, level, needed) } else { 0 })
}

// The chosen sections can make up every difference, with none of them counted twice.
pub spec fn has_enough_room(needs: Differences, seams: [Seam], chosen: [(Size, Level)]) -> Bool {
  chosen.all_distinct(each => each) and every level: Level {
    needed = needed_mm(needs, level)
    max(needed, -needed) <= chosen_reach(seams, chosen, level, needed)
  }
}

// Without any one of the chosen sections, the others at its level would fall short.
pub spec fn needs_every_section(
  needs: Differences,
  seams: [Seam],
  chosen: [(Size, Level)],
) -> Bool {
  every each in chosen {
    (at, level) = each
    needed = needed_mm(needs, level)
    chosen_reach(seams, chosen, level, needed) - reach_at(seams, at, level, needed)
      < max(needed, -needed)
  }
}

pub spec fn has_length_last(alterations: [Alteration]) -> Bool {
  every j in 0..alterations.size {
    every i in 0..j {
      alterations[i].level != :length or alterations[j].level == :length
    }
  }
}

// The shares at one level stay in proportion when they're listed with the other levels' shares.
pub proof fn levels_share_apart(
  needs: Differences,
  seams: [Seam],
  bust: [Alteration],
  waist: [Alteration],
  hip: [Alteration],
  length: [Alteration],
) {
  require every each in bust {
    each.level == :bust and is_in_proportion(seams, bust, each, needs.bust)
  }

  require every each in waist {
    each.level == :waist and is_in_proportion(seams, waist, each, needs.waist)
  }

  require every each in hip {
    each.level == :hip and is_in_proportion(seams, hip, each, needs.hip)
  }

  require every each in length {
    each.level == :length and is_in_proportion(seams, length, each, needs.length)
  }

  spec all = bust + waist + hip + length
  claim altered_reach(seams, all, :bust, needs.bust)
    == altered_reach(seams, bust, :bust, needs.bust)
  claim altered_reach(seams, all, :waist, needs.waist)
    == altered_reach(seams, waist, :waist, needs.waist)
  claim altered_reach(seams, all, :hip, needs.hip) == altered_reach(seams, hip, :hip, needs.hip)
  claim altered_reach(seams, all, :length, needs.length)
    == altered_reach(seams, length, :length, needs.length)
  claim shares_in_proportion(needs, seams, all)

  prove altered_reach(seams, all, :bust, needs.bust)
    == altered_reach(seams, bust, :bust, needs.bust)
  prove altered_reach(seams, all, :waist, needs.waist)
    == altered_reach(seams, waist, :waist, needs.waist)
  prove altered_reach(seams, all, :hip, needs.hip) == altered_reach(seams, hip, :hip, needs.hip)
  prove altered_reach(seams, all, :length, needs.length)
    == altered_reach(seams, length, :length, needs.length)
  prove every each in bust {
    is_in_proportion(seams, all, each, needed_mm(needs, each.level))
  }

  prove every each in waist {
    is_in_proportion(seams, all, each, needed_mm(needs, each.level))
  }

  prove every each in hip {
    is_in_proportion(seams, all, each, needed_mm(needs, each.level))
  }

  prove every each in length {
    is_in_proportion(seams, all, each, needed_mm(needs, each.level))
  }
}

// A room that the others can't do without has an exact share of at least 1 mm.
pub proof fn needed_room_gets_a_share(share: Int, room: Int, total: Int, whole: Int) {
  require 0 < room <= whole, whole - room < total, is_rounded_from(share, total * room, whole)
  claim share > 0
}

// The reach of the chosen sections can be added up seam by seam, since none is chosen twice.
pub proof fn reach_by_seam(seams: [Seam], chosen: [(Size, Level)], level: Level, needed: Int) {
  require chosen.all_distinct(each => each)
  claim chosen_reach(seams, chosen, level, needed)
    == range_list(0, seams.size).sum(at => reach_if_chosen(seams, chosen, at, level, needed))

  if chosen.last() is some(last) {
    spec others = chosen[..chosen.size - 1]
    reach_by_seam(seams, others, level, needed)
    if last.0 < seams.size {
      sum_differs_at(
        range_list(0, seams.size),
        last.0,
        at => reach_if_chosen(seams, chosen, at, level, needed),
        at => reach_if_chosen(seams, others, at, level, needed),
      )
    }
  }
}

pub spec fn reach_if_chosen(
  seams: [Seam],
  chosen: [(Size, Level)],
  at: Int,
  level: Level,
  needed: Int,
) -> Int {
  if any each in chosen { each.0 == at and each.1 == level } {
    reach_at(seams, at, level, needed)
  } else {
    0
  }
}

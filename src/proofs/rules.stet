// Lemmas about the terms in rules.stet.

part of rules

// What's paid for a piece of lace follows from how many tasks it has.
pub proof fn paid_for_each_task(gown: Gown, workroom: Workroom, tasks: [Task], at: Int) {
  require 0 <= at < gown.lace.size, every task in tasks { is_priced_right(gown, workroom, task) }

  spec piece = gown.lace[at]
  claim paid_for_lace(tasks, at)
    == lifts(work_of(tasks), at) * cents_for(piece.lift_minutes, workroom.lace_rate)
      + replacements(work_of(tasks), at) * cents_for(piece.replace_minutes, workroom.lace_rate)

  if tasks.size > 0 {
    paid_for_each_task(gown, workroom, tasks[..tasks.size - 1], at)
  }
}

// A room that the others can't do without has an exact share of at least 1 mm.
pub proof fn needed_room_gets_a_share(share: Int, room: Int, total: Int, whole: Int) {
  require 0 < room <= whole, whole - room < total, is_rounded_from(share, total * room, whole)
  claim share > 0
}

// The reach of the chosen sections can be added up seam by seam, since none is chosen twice.
pub proof fn reach_by_seam(seams: [Seam], chosen: [(Size, Level)], level: Level, needed: Int) {
  require chosen.all_distinct(each => each)
  claim chosen_reach(seams, chosen, level, needed)
    == range_list(0, seams.size).sum(at => reach_if_chosen(seams, chosen, at, level, needed))

  if chosen.last() is some(last) {
    spec others = chosen[..chosen.size - 1]
    reach_by_seam(seams, others, level, needed)
    if last.0 < seams.size {
      sum_differs_at(
        range_list(0, seams.size),
        last.0,
        at => reach_if_chosen(seams, chosen, at, level, needed),
        at => reach_if_chosen(seams, others, at, level, needed),
      )
    }
  }
}

pub spec fn reach_if_chosen(
  seams: [Seam],
  chosen: [(Size, Level)],
  at: Int,
  level: Level,
  needed: Int,
) -> Int {
  if any each in chosen { each.0 == at and each.1 == level } {
    reach_at(seams, at, level, needed)
  } else {
    0
  }
}

// What each task costs.

part of rules

spec fn is_charged_right(gown: Gown, workroom: Workroom, quote: Quote) -> Bool {
  (every task in quote.tasks { is_priced_right(gown, workroom, task) })
    and pays_for_lace_once(gown, workroom, quote.tasks)
    and quote.price_cents == quote.tasks.sum(task => task.price_cents)
    and quote.size_surcharge_cents == quote.size.surcharge_cents
    and quote.cut_surcharge_cents == (quote.cut?.surcharge_cents else 0)
    and quote.total_cents
      == quote.price_cents + quote.size_surcharge_cents + quote.cut_surcharge_cents
}

// The task takes as long as the gown or the workroom says, and is charged at the rate for its kind.
pub spec fn is_priced_right(gown: Gown, workroom: Workroom, task: Task) -> Bool {
  minutes_needed(gown, workroom, task.work) == task.minutes
    and task.price_cents == cents_for(task.minutes, hourly_rate(workroom, task.work))
}

// Returns none for work on a piece, a seam or a section that the gown doesn't have.
pub spec fn minutes_needed(gown: Gown, workroom: Workroom, work: Work) -> Minutes? {
  match work {
    :fitting(_) => workroom.fitting_minutes
    :lift_lace(at) => gown.lace.get(at)?.lift_minutes
    :replace_lace(at) => gown.lace.get(at)?.replace_minutes
    :open_seam(at) => gown.seams.get(at)?.open_minutes
    :close_seam(at) => gown.seams.get(at)?.close_minutes
    :alter(alteration) => {
      seam = try gown.seams.get(alteration.seam)
      section_at(seam, alteration.level)?.alter_minutes
    }
  }
}

pub spec fn hourly_rate(workroom: Workroom, work: Work) -> Int {
  match work {
    :fitting(_) => workroom.fitting_rate
    :lift_lace(_) | :replace_lace(_) => workroom.lace_rate
    :open_seam(_) | :alter(_) | :close_seam(_) => workroom.sewing_rate
  }
}

// The price of some work to the nearest cent, with half a cent going up.
pub spec fn cents_for(minutes: Int, rate: Int) -> Int {
  minutes * rate / 60 + if minutes * rate % 60 >= 30 { 1 } else { 0 }
}

// The bride pays for one lifting and one replacing of a piece that lies over any alteration, and
// nothing for the other pieces.
pub spec fn pays_for_lace_once(gown: Gown, workroom: Workroom, tasks: [Task]) -> Bool {
  alterations = alterations_of(work_of(tasks))
  every at, piece in gown.lace {
    paid_for_lace(tasks, at)
      == lifts_needed(gown.seams, alterations, piece) * lace_cents(piece, workroom)
  }
}

// All that the bride pays for work on one piece of lace.
pub spec fn paid_for_lace(tasks: [Task], at: Int) -> Int {
  tasks.sum(task => match task.work {
    :lift_lace(piece) | :replace_lace(piece) if piece == at => task.price_cents
    else => 0
  })
}

pub spec fn lace_cents(piece: Lace, workroom: Workroom) -> Int {
  cents_for(piece.lift_minutes, workroom.lace_rate)
    + cents_for(piece.replace_minutes, workroom.lace_rate)
}

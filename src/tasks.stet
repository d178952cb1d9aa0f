// Turns work into the workroom's tasks, each with its minutes and its price.

import ./design { Gown }
import ./labor { HourlyRate, Minutes, Workroom, price }
import ./rules
import ./wording { describe }
import ./work { Work }

pub data Task {
  work: Work,
  // The work in English, for a ticket.
  description: Text,
  minutes: Minutes,
  price_cents: Size,
}

pub fn to_tasks(work: [Work], gown: Gown, workroom: Workroom) -> List<Task> {
  claim rules.work_of(result) == work
  claim every task in result { rules.is_priced_right(gown, workroom, task) }
  claim rules.tells_what_is_off(gown, result)

  List.filled_by(work.size, at => to_task(work[at], work[..at], gown, workroom))
}

// `done` is the work that comes before this task.
fn to_task(work: Work, done: [Work], gown: Gown, workroom: Workroom) -> Task {
  claim result.work == work and rules.is_priced_right(gown, workroom, result)
  claim if work is :fitting(:marking) {
    result.description.bytes == rules.marking_words(rules.names_off(gown.lace, done))
  }

  minutes = minutes_for(work, gown, workroom)
  price_cents = price(minutes, rate_for(work, workroom))
  Task { work, description: describe(work, done, gown), minutes, price_cents }
}

fn minutes_for(work: Work, gown: Gown, workroom: Workroom) -> Minutes {
  match work {
    :fitting(_) => workroom.fitting_minutes
    :lift_lace(at) => gown.lace[at].lift_minutes
    :replace_lace(at) => gown.lace[at].replace_minutes
    :open_seam(at) => gown.seams[at].open_minutes
    :close_seam(at) => gown.seams[at].close_minutes
    :alter(alteration) => {
      section = gown.seams[alteration.seam].at(alteration.level)
        else panic("only a section that exists is altered")
      section.alter_minutes
    }
  }
}

fn rate_for(work: Work, workroom: Workroom) -> HourlyRate {
  match work {
    :fitting(_) => workroom.fitting_rate
    :lift_lace(_) | :replace_lace(_) => workroom.lace_rate
    :open_seam(_) | :alter(_) | :close_seam(_) => workroom.sewing_rate
  }
}

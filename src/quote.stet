// Quotes one size in one cut: chooses its seams, plans the work and adds up the price.

import ./alterations { fit }
import ./choice { choose_sections }
import ./design { Gown }
import ./labor { Workroom }
import ./rules
import ./sizes { ChartSize, Cut, Goal, Surcharge }
import ./tasks { Task, to_tasks }
import ./work { list_work }

// A size that can be altered to fit, in the cut with the lowest total.
pub data Quote {
  size: ChartSize,
  // This is none if the bride didn't give her length.
  cut: Cut?,
  // These are in the order that they're done.
  tasks: List<Task>,
  // The sum of the tasks' prices.
  price_cents: Int,
  size_surcharge_cents: Surcharge,
  cut_surcharge_cents: Surcharge,
  // The tasks' price plus both surcharges.
  total_cents: Int,
  // This is false if the search ran out of steps in any cut. The tasks still fit the gown, at the
  // price given, but another choice of cut or seams might cost less.
  is_cheapest: Bool,
}

pub fn make_quote(
  goal: Goal,
  size: ChartSize,
  cut: Cut?,
  gown: Gown,
  workroom: Workroom,
  search_steps: Size,
) -> Quote {
  proved require (cut is none) == (goal.length is none)
  proved require rules.can_fit(rules.needs_of(goal, size, cut), gown.seams)
  claim result.size == size and result.cut == cut and rules.is_sound(goal, gown, workroom, result)

  needs = goal.differences(size, cut)
  choice = choose_sections(needs, gown, workroom, search_steps)
  alterations = fit(needs, gown.seams, choice.sections)
  is_basted = [needs.bust, needs.waist, needs.hip].any(mm => mm.abs() > workroom.baste_over_mm)
  tasks = to_tasks(list_work(gown, alterations, is_basted), gown, workroom)
  prove rules.pays_for_lace_once(gown, workroom, tasks) by {
    prove every at, piece in gown.lace {
      rules.paid_for_lace(tasks, at)
        == rules.lifts_needed(gown.seams, alterations, piece) * rules.lace_cents(piece, workroom)
    } by {
      rules.paid_for_each_task(gown, workroom, tasks, at)
    }
  }

  price_cents = tasks.sum(task => Int(task.price_cents))
  cut_surcharge_cents = cut?.surcharge_cents else 0
  Quote {
    size,
    cut,
    tasks,
    price_cents,
    size_surcharge_cents: size.surcharge_cents,
    cut_surcharge_cents,
    total_cents: price_cents + size.surcharge_cents + cut_surcharge_cents,
    is_cheapest: choice.is_cheapest,
  }
}

// Chooses the size of a wedding gown to order, and plans its alterations.

import ./src/alterations { Alteration, share_out }
import ./src/design { BadGown, Gown }
import ./src/labor { Workroom }
import ./src/seams { Seam, Shortfall, find_shortfall }
import ./src/sizes { ChartSize, Level, Measurements }
import ./src/tasks { Task, list_work, to_task }

// A size that can be altered to fit.
pub data Quote {
  size: ChartSize,
  // These are in the order that they're done.
  tasks: List<Task>,
  // The sum of the tasks' prices.
  price_cents: Int,
}

// A size that can't be altered to fit, with each level that rules it out.
pub data Refusal { size: ChartSize, shortfalls: List<Shortfall> }

pub data Advice {
  ranked: List<Quote>,
  // These are in the chart's order.
  refused: List<Refusal>,
}

// Tries each of the gown's sizes on the bride.
export fn advise(bride: Measurements, gown: Gown, workroom: Workroom) -> Advice fails BadGown {
  if gown.find_mistake() is some(mistake) { fail mistake }

  var ranked = List<Quote>(), refused = List<Refusal>()
  for size in gown.chart {
    shortfalls = find_shortfalls(bride, size, gown.seams)
    if shortfalls.is_empty() {
      ranked.push(quote(bride, size, gown, workroom))
    } else {
      refused.push(Refusal { size, shortfalls })
    }
  }

  Advice { ranked, refused }
}

fn find_shortfalls(bride: Measurements, size: ChartSize, seams: [Seam]) -> List<Shortfall> {
  Level.all.filter_map(level => find_shortfall(seams, level, size.difference(bride, level)))
}

fn quote(bride: Measurements, size: ChartSize, gown: Gown, workroom: Workroom) -> Quote {
  is_chosen = List.filled(gown.seams.size, true)
  var alterations = List<Alteration>()
  for level in Level.all {
    alterations += share_out(gown.seams, is_chosen, level, size.difference(bride, level))
  }

  is_basted = Level.all.any(level => size.difference(bride, level).abs() > workroom.baste_over_mm)
  tasks = list_work(gown, alterations, is_basted).map(work => to_task(work, gown, workroom))
  Quote { size, tasks, price_cents: tasks.sum(task => Int(task.price_cents)) }
}

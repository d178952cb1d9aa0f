// Chooses which seams to alter, by putting the question to the search.

import ./design { Gown }
import ./labor { Workroom, price }
import ./search { Candidate, Puzzle, solve }
import ./sizes { ChartSize, Level, Measurements }

pub data Choice {
  // The sections to alter, each as a position in the gown's `seams` and a level.
  sections: List<(Size, Level)>,
  is_cheapest: Bool,
}

// Returns the sections that can fit `size` to the bride for the least. The size must have no
// shortfall. Fittings are left out of the price, since they don't depend on the choice.
pub fn choose_sections(
  bride: Measurements,
  size: ChartSize,
  gown: Gown,
  workroom: Workroom,
  step_limit: Size,
) -> Choice {
  var gaps = List<Size>(), candidates = List<Candidate>(), sections = List<(Size, Level)>()
  for gap, level in Level.all {
    difference = size.difference(bride, level)
    gaps.push(difference.abs())
    if difference == 0 { continue }

    for at, seam in gown.seams {
      section = seam.at(level) else continue
      room = seam.room(level, difference)
      if room == 0 { continue }

      candidates.push(Candidate {
        gap,
        room,
        price: price(section.alter_minutes, workroom.sewing_rate),
        overheads: overheads_of(gown, at, level),
      })

      sections.push((at, level))
    }
  }

  puzzle = Puzzle { gaps, candidates, overhead_prices: overhead_prices(gown, workroom) }
  solution = solve(puzzle, step_limit)
  Choice { sections: solution.chosen.map(at => sections[at]), is_cheapest: solution.is_cheapest }
}

// The overheads are opening and closing each seam, and then lifting and replacing each piece of
// lace.
fn overhead_prices(gown: Gown, workroom: Workroom) -> List<Size> {
  Workroom { sewing_rate, lace_rate, .. } = workroom
  var prices = List<Size>()
  for seam in gown.seams {
    prices.push(price(seam.open_minutes, sewing_rate) + price(seam.close_minutes, sewing_rate))
  }

  for piece in gown.lace {
    prices.push(price(piece.lift_minutes, lace_rate) + price(piece.replace_minutes, lace_rate))
  }

  prices
}

// Returns the positions in `overhead_prices` of what has to be paid to alter a section.
fn overheads_of(gown: Gown, seam: Size, level: Level) -> List<Size> {
  var overheads: List<Size> = [seam]
  for at, piece in gown.lace {
    if piece.lies_over(gown.seams[seam], level) { overheads.push(gown.seams.size + at) }
  }

  overheads
}

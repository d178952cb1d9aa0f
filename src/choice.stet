// Chooses which seams to alter, by putting the question to the search.

import ./design { Gown }
import ./labor { Workroom, price }
import ./rules
import ./search { Candidate, Puzzle, room_chosen, room_for, solve }
import ./seams { Seam }
import ./sizes { Differences, Level }

pub data Choice {
  // The sections to alter, each as a position in the gown's `seams` and a level.
  sections: List<(Size, Level)>,
  is_cheapest: Bool,
}

// Returns the sections that can make up `needs` for the least. Fittings are left out of the
// price, since they don't depend on the choice.
pub fn choose_sections(
  needs: Differences,
  gown: Gown,
  workroom: Workroom,
  step_limit: Size,
) -> Choice {
  proved require rules.can_fit(needs, gown.seams)
  claim rules.has_enough_room(needs, gown.seams, result.sections)
  claim rules.needs_every_section(needs, gown.seams, result.sections)

  var gaps = List<Size>(), candidates = List<Candidate>(), sections = List<(Size, Level)>()
  for gap, level in Level.all {
    invariant gaps.size == gap and stand_for(candidates, sections, needs, gown.seams)
    invariant every done in 0..gap {
      gaps[done] == rules.needed_mm(needs, Level.all[done]).abs()
        and gaps[done] <= room_for(candidates, done)
    }

    difference = needs.at(level)
    gaps.push(difference.abs())
    if difference == 0 { continue }

    for at, seam in gown.seams {
      invariant every each in sections { Int(each.1) < gap or each.1 == level and each.0 < at }
      invariant every done in 0..gap { gaps[done] <= room_for(candidates, done) }
      invariant room_for(candidates, gap)
        == gown.seams[..at].sum(each => rules.reach_mm(each, level, difference))

      section = seam.at(level) else continue
      room = seam.room(level, difference)
      if room == 0 { continue }

      candidates.push(Candidate {
        gap,
        room,
        price: price(section.alter_minutes, workroom.sewing_rate),
        overheads: overheads_of(gown, at, level),
      })

      sections.push((at, level))
    }
  }

  puzzle = Puzzle { gaps, candidates, overhead_prices: overhead_prices(gown, workroom) }
  solution = solve(puzzle, step_limit)
  prove every level: Level {
    rules.chosen_reach(
      gown.seams,
      solution.chosen.map(at => sections[at]),
      level,
      rules.needed_mm(needs, level),
    ) == room_chosen(puzzle.candidates, solution.chosen, Int(level))
  }

  Choice { sections: solution.chosen.map(at => sections[at]), is_cheapest: solution.is_cheapest }
}

// Each candidate stands for a different section, and has that section's room.
spec fn stand_for(
  candidates: [Candidate],
  sections: [(Size, Level)],
  needs: Differences,
  seams: [Seam],
) -> Bool {
  candidates.size == sections.size
    and sections.all_distinct(each => each)
    and every i, section in sections {
      (at, level) = section
      candidates[i].gap == Int(level)
        and candidates[i].room == rules.reach_at(seams, at, level, rules.needed_mm(needs, level))
    }
}

// The overheads are opening and closing each seam, and then lifting and replacing each piece of
// lace.
fn overhead_prices(gown: Gown, workroom: Workroom) -> List<Size> {
  Workroom { sewing_rate, lace_rate, .. } = workroom
  var prices = List<Size>()
  for seam in gown.seams {
    prices.push(price(seam.open_minutes, sewing_rate) + price(seam.close_minutes, sewing_rate))
  }

  for piece in gown.lace {
    prices.push(price(piece.lift_minutes, lace_rate) + price(piece.replace_minutes, lace_rate))
  }

  prices
}

// Returns the positions in `overhead_prices` of what has to be paid to alter a section.
fn overheads_of(gown: Gown, seam: Size, level: Level) -> List<Size> {
  var overheads: List<Size> = [seam]
  for at, piece in gown.lace {
    if piece.lies_over(gown.seams[seam], level) { overheads.push(gown.seams.size + at) }
  }

  overheads
}

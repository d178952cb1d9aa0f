// Says why a size can't be altered to fit.

import ./rules
import ./seams { Seam, total_room }
import ./sizes { ChartSize, Cut, Difference, Differences, Level }

// A size that can't be altered to fit, with each level that rules it out. The length comes last.
pub data Refusal { size: ChartSize, shortfalls: List<Shortfall> }

// A level at which all of the seams together can't make up the difference.
pub data Shortfall {
  level: Level,
  // If the level is the length, this names the cut that misses by the least once the seams have
  // moved as far as they can. That may not be the cut that's nearest to her length as it comes.
  cut: Text? = none,
  // Positive if the gown would have to be let out or lengthened, and negative if it would have to
  // be taken in or shortened.
  needed_mm: Int,
  // How far the seams can move in that direction.
  available_mm: Int,
}

Shortfall is Shown {
  fn text(self) -> Text {
    change = if @cut is some(name) {
      "the {name} cut would have to be {if @needed_mm > 0 { "lengthened" } else { "shortened" }}"
    } else {
      "the {@level.name} would have to be {if @needed_mm > 0 { "let out" } else { "taken in" }}"
    }

    "{change} by {@needed_mm.abs()} mm, and the seams allow {@available_mm} mm"
  }
}

pub fn find_shortfalls(needs: Differences, cut: Cut?, seams: [Seam]) -> List<Shortfall> {
  claim result.is_empty() == rules.can_fit(needs, seams)
  claim rules.explains_refusal(needs, cut, seams, result)

  Level.all.filter_map(level => find_shortfall(seams, level, needs.at(level), cut))
}

fn find_shortfall(seams: [Seam], level: Level, difference: Difference, cut: Cut?) -> Shortfall? {
  claim (result is none) == rules.can_reach(seams, level, difference)
  claim if result is some(shortfall) {
    shortfall.level == level and rules.is_true_shortfall(seams, difference, cut, shortfall)
  }

  available_mm = total_room(seams, level, difference)
  if difference.abs() <= available_mm { return none }
  Shortfall {
    level,
    cut: if level == :length { cut?.name } else { none },
    needed_mm: difference,
    available_mm,
  }
}

// Chooses the size of a wedding gown to order, and plans its alterations.

import ./src/seams { Seam, Shortfall, find_shortfall }
import ./src/sizes { ChartSize, Level, Measurements }

// One style of gown, from one maker. Its seams are the same in every size.
pub data Gown { chart: List<ChartSize>, seams: List<Seam> }

// A size that can be altered to fit.
pub data Quote { size: ChartSize }

// A size that can't be altered to fit, with each level that rules it out.
pub data Refusal { size: ChartSize, shortfalls: List<Shortfall> }

pub data Advice {
  ranked: List<Quote>,
  // These are in the chart's order.
  refused: List<Refusal>,
}

// Tries each of the gown's sizes on the bride.
export fn advise(bride: Measurements, gown: Gown) -> Advice {
  var ranked = List<Quote>(), refused = List<Refusal>()
  for size in gown.chart {
    shortfalls = find_shortfalls(bride, size, gown.seams)
    if shortfalls.is_empty() {
      ranked.push(Quote { size })
    } else {
      refused.push(Refusal { size, shortfalls })
    }
  }

  Advice { ranked, refused }
}

fn find_shortfalls(bride: Measurements, size: ChartSize, seams: [Seam]) -> List<Shortfall> {
  Level.all.filter_map(level => find_shortfall(seams, level, size.difference(bride, level)))
}

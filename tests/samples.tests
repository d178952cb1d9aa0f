// Gowns and brides that the tests share.

import /gown { advise }
import /src/alterations { Alteration }
import /src/design { Gown }
import /src/labor { Workroom }
import /src/lace { Lace, Place }
import /src/quote { Quote }
import /src/seams { Seam, Section }
import /src/sizes { ChartSize, Cut, Girth, Length, Level, Measurements, Millimeters, Surcharge }

// A minute of sewing costs $1, a minute of lace work costs $2, and a fitting costs $15.
pub const workroom = Workroom {
  sewing_rate: 6000,
  lace_rate: 12_000,
  fitting_rate: 3000,
  fitting_minutes: 30,
  baste_over_mm: 20,
  length_leeway_mm: 10,
}

pub fn body(bust: Girth, waist: Girth, hip: Girth) -> Measurements {
  Measurements { bust, waist, hip }
}

// Returns a seam that's the same at every level, and can be taken in by 30 mm.
pub fn seam(name: Str, spare_mm: Millimeters, is_pair: Bool = false) -> Seam {
  section = Section { spare_mm, take_in_limit_mm: 30, alter_minutes: 20 }
  Seam {
    name,
    is_pair,
    open_minutes: 5,
    close_minutes: 10,
    bust: section,
    waist: section,
    hip: section,
  }
}

// Returns a length seam that takes as long as `seam` does.
pub fn length_seam(name: Str, spare_mm: Millimeters, limit_mm: Millimeters? = none) -> Seam {
  length = Section { spare_mm, take_in_limit_mm: limit_mm, alter_minutes: 20 }
  Seam { ..seam(name, 0), bust: none, waist: none, hip: none, length }
}

pub fn lace_over(name: Str, places: List<(Text, Level)>) -> Lace {
  covers = places.map(place => Place { seam: place.0, level: place.1 })
  Lace { name, covers, lift_minutes: 15, replace_minutes: 40 }
}

// Returns a gown that's only made in one size, which fits a body of 900, 700 and 1000 mm.
pub fn one_size(seams: List<Seam>, pieces: List<Lace> = []) -> Gown {
  Gown { chart: [ChartSize { name: "10", fits: body(900, 700, 1000) }], seams, lace: pieces }
}

pub fn cut(name: Str, fits_mm: Length, surcharge_cents: Surcharge = 0) -> Cut {
  Cut { name, fits_mm, surcharge_cents }
}

// Quotes a `one_size` gown whose only cut fits a length of 1500 mm.
pub fn quote_for(
  bride: Measurements,
  seams: List<Seam>,
  pieces: List<Lace> = [],
  length: Length? = none,
) -> Quote {
  gown = Gown { ..one_size(seams, pieces), cuts: [cut("Standard", 1500)] }
  advise(bride, gown, workroom, length: length).ranked[0]
}

pub fn alterations_in(quote: Quote) -> List<Alteration> {
  quote.tasks.filter_map(task => if task.work is :alter(alteration) { alteration } else { none })
}

// Returns a line for each task, with its price.
pub fn ticket(quote: Quote) -> List<Text> {
  quote.tasks.map(task => "{task.description} = {task.price_cents}")
}

// Returns the ticket without its work on the seams.
pub fn lace_and_fittings(quote: Quote) -> List<Text> {
  ticket(quote).filter(line => line.starts_with("Fitting") or line.contains(" lace"))
}

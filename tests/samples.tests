// Gowns and brides that the tests share.

import /gown { Gown }
import /src/seams { Seam, Section }
import /src/sizes { ChartSize, Girth, Measurements, Millimeters }

pub fn body(bust: Girth, waist: Girth, hip: Girth) -> Measurements {
  Measurements { bust, waist, hip }
}

// Returns a seam that's the same at every level, and can be taken in by 30 mm.
pub fn seam(name: Str, spare_mm: Millimeters, is_pair: Bool = false) -> Seam {
  section = Section { spare_mm, take_in_limit_mm: 30 }
  Seam { name, is_pair, bust: section, waist: section, hip: section }
}

// Returns a gown that's only made in one size, which fits a body of 900, 700 and 1000 mm.
pub fn one_size(seams: List<Seam>) -> Gown {
  Gown { chart: [ChartSize { name: "10", fits: body(900, 700, 1000) }], seams }
}

// All that the workroom knows about a gown.

import ./lace { Lace }
import ./seams { Seam }
import ./sizes { ChartSize }

// One style of gown, from one maker. Its seams are the same in every size.
pub data Gown {
  chart: List<ChartSize>,
  seams: List<Seam>,
  // Pieces are lifted in this order and replaced in reverse, so list one that lies on top first.
  lace: List<Lace>,
}

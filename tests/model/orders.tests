// Draws random orders.

import random
import /src/design { Gown }
import /src/labor { Workroom }
import /src/lace { Lace, Place }
import /src/seams { Seam, Section }
import /src/sizes { ChartSize, Cut, Level, Measurements }
import ./plain { Order }
import /tests/samples { body }

// The limits of a random order's numbers. At the small scale, ties, exact fits and sizes that miss
// by 1 mm are all common. The lifelike one has the amounts and the many seams of a real gown, and
// the dear one has any minutes and rates at all.
pub table Scale | seams: Int | pieces: Int | girth: Int | fabric: Int | minutes: Int | rate: Int {
  small         | 3          | 4           | 12         | 8           | 9            | 500
  lifelike      | 7          | 9           | 120        | 80          | 180          | 12_000
  dear          | 3          | 4           | 300        | 200         | 65_536       | 1 << 32
}

pub fn random_order(seed: u64, scale: Scale) -> Order {
  var rng = random.new(seed), gown = Gown { chart: [], seams: [], lace: [] }
  for at in 0..4 {
    gown.chart.push(ChartSize {
      name: "{at}",
      fits: random_body(edit rng, scale),
      surcharge_cents: random_surcharge(edit rng, scale),
    })
  }

  seam_count = 1 + rng.below(scale.seams)
  for at in 0..seam_count {
    var seam = Seam {
      name: "seam {at}",
      is_pair: rng.below(2) == 0,
      open_minutes: u16(rng.below(scale.minutes)),
      close_minutes: u16(rng.below(scale.minutes)),
      bust: random_section(edit rng, scale),
      waist: random_section(edit rng, scale),
      hip: random_section(edit rng, scale),
    }

    // The model tries every set of sections, so among many seams most cross only one level.
    if seam_count > 3 and at > 0 {
      if at % 3 != 0 { seam.bust = none }
      if at % 3 != 1 { seam.waist = none }
      if at % 3 != 2 { seam.hip = none }
    }

    gown.seams.push(seam)
  }

  for at in 0..rng.below(scale.pieces) {
    var covers = List<Place>()
    for _ in 0..rng.below(5) {
      covers.push(Place {
        seam: "seam {rng.below(gown.seams.size)}",
        level: Level.all[rng.below(3)],
      })
    }

    gown.lace.push(Lace {
      name: "lace {at}",
      covers,
      lift_minutes: u16(rng.below(scale.minutes)),
      replace_minutes: u16(rng.below(scale.minutes)),
    })
  }

  workroom = Workroom {
    sewing_rate: u32(rng.below(scale.rate)),
    lace_rate: u32(rng.below(scale.rate)),
    fitting_rate: u32(rng.below(scale.rate)),
    fitting_minutes: u16(rng.below(scale.minutes)),
    baste_over_mm: u16(rng.below(scale.fabric + 1)),
    length_leeway_mm: 0,
  }

  Order { bride: random_body(edit rng, scale), gown, workroom }
}

// Adds cuts and length seams to an order, with lace over some of them, and usually a length.
pub fn with_length(take order: Order, seed: u64, scale: Scale) -> Order {
  var rng = random.new(~seed)
  for at in 0..1 + rng.below(3) {
    order.gown.cuts.push(Cut {
      name: "cut {at}",
      fits_mm: u16(1400 + rng.below(2 * scale.girth)),
      surcharge_cents: random_surcharge(edit rng, scale),
    })
  }

  for at in 0..rng.below(4) {
    position = rng.below(order.gown.seams.size + 1)
    order.gown.seams.insert(position, Seam {
      name: "tier {at}",
      is_pair: false,
      open_minutes: u16(rng.below(scale.minutes)),
      close_minutes: u16(rng.below(scale.minutes)),
      bust: none,
      waist: none,
      hip: none,
      length: random_section(edit rng, scale),
    })

    // A tier that has no section can't be named at the length.
    level_count = if order.gown.seams[position].length is none { 3 } else { 4 }
    for edit piece in order.gown.lace {
      if rng.below(3) == 0 {
        piece.covers.push(Place { seam: "tier {at}", level: Level.all[rng.below(level_count)] })
      }
    }
  }

  order.workroom.length_leeway_mm = u16(rng.below(scale.fabric / 2))
  if rng.below(8) > 0 { order.length = u16(1400 + rng.below(2 * scale.girth)) }
  order
}

// Makes a test run at each scale, for gowns with and without cuts.
pub fn each_order(seed: u64) -> Order {
  scale = each(Scale.all)
  order = random_order(seed, scale)
  if each(false, true) { with_length(order, seed, scale) } else { order }
}

fn random_body(edit rng: random.Rng, scale: Scale) -> Measurements {
  body(
    u16(900 + rng.below(scale.girth)),
    u16(700 + rng.below(scale.girth)),
    u16(1000 + rng.below(scale.girth)),
  )
}

// Half of them are zero, so that totals can still tie.
fn random_surcharge(edit rng: random.Rng, scale: Scale) -> u32 {
  if rng.below(2) == 0 { 0 } else { u32(rng.below(scale.rate)) }
}

fn random_section(edit rng: random.Rng, scale: Scale) -> Section? {
  if rng.below(8) == 0 { return none }
  take_in_limit_mm: u16? = if rng.below(4) == 0 { none } else { u16(rng.below(scale.fabric)) }
  Section {
    spare_mm: u16(rng.below(scale.fabric)),
    take_in_limit_mm,
    alter_minutes: u16(rng.below(scale.minutes)),
  }
}

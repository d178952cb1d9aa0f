// Draws random orders.

import random
import /src/design { Gown }
import /src/labor { Workroom }
import /src/lace { Lace, Place }
import /src/seams { Seam, Section }
import /src/sizes { ChartSize, Cut, Length, Level, Measurements }
import ./plain { Order }
import /tests/samples { body }

// The limits of a random order's numbers. At the small scale, ties, exact fits and sizes that miss
// by 1 mm are all common. The lifelike one has the amounts and the many seams of a real gown, and
// the dear one has any minutes and rates at all.
pub table Scale | seams: Int | pieces: Int | girth: Int | fabric: Int | minutes: Int | rate: Int {
  small         | 3          | 4           | 12         | 8           | 9            | 500
  lifelike      | 7          | 9           | 120        | 80          | 180          | 12_000
  dear          | 3          | 4           | 300        | 200         | 65_536       | 1 << 32
}

// Makes a test run at each scale, for gowns with and without cuts.
pub fn each_order(seed: u64) -> Order {
  random_order(seed, each(Scale.all), has_cuts: each(false, true))
}

// A gown with cuts may have length seams too, and its bride usually gives her length.
pub fn random_order(seed: u64, scale: Scale, has_cuts: Bool) -> Order {
  var rng = random.new(seed)
  chart = List.filled_by(4, at => ChartSize {
    name: "{at}",
    fits: random_body(edit rng, scale),
    surcharge_cents: random_surcharge(edit rng, scale),
  })

  cut_count = if has_cuts { 1 + rng.below(3) } else { 0 }
  cuts = List.filled_by(cut_count, at => Cut {
    name: "cut {at}",
    fits_mm: random_length(edit rng, scale),
    surcharge_cents: random_surcharge(edit rng, scale),
  })

  girth_seams = random_girth_seams(edit rng, scale)
  tier_count = if has_cuts { rng.below(4) } else { 0 }
  tiers = List.filled_by(tier_count, at => random_tier(edit rng, scale, "tier {at}"))
  var seams = girth_seams
  for tier in tiers { seams.insert(rng.below(seams.size + 1), tier) }

  piece_count = rng.below(scale.pieces)
  pieces = List.filled_by(piece_count, at => Lace {
    name: "lace {at}",
    covers: random_places(edit rng, girth_seams, tiers),
    lift_minutes: u16(rng.below(scale.minutes)),
    replace_minutes: u16(rng.below(scale.minutes)),
  })

  Order {
    bride: random_body(edit rng, scale),
    length: if has_cuts and rng.below(8) > 0 { random_length(edit rng, scale) } else { none },
    gown: Gown { chart, cuts, seams, lace: pieces },
    workroom: random_workroom(edit rng, scale),
  }
}

fn random_girth_seams(edit rng: random.Rng, scale: Scale) -> List<Seam> {
  count = 1 + rng.below(scale.seams)
  List.filled_by(count, at => {
    var seam = Seam {
      name: "seam {at}",
      is_pair: rng.below(2) == 0,
      open_minutes: u16(rng.below(scale.minutes)),
      close_minutes: u16(rng.below(scale.minutes)),
      bust: random_section(edit rng, scale),
      waist: random_section(edit rng, scale),
      hip: random_section(edit rng, scale),
    }

    // The model tries every set of sections, so among many seams most cross only one level.
    if count > 3 and at > 0 {
      if at % 3 != 0 { seam.bust = none }
      if at % 3 != 1 { seam.waist = none }
      if at % 3 != 2 { seam.hip = none }
    }

    seam
  })
}

// Returns a length seam, or now and then a seam with no section at all.
fn random_tier(edit rng: random.Rng, scale: Scale, name: Str) -> Seam {
  Seam {
    name,
    is_pair: false,
    open_minutes: u16(rng.below(scale.minutes)),
    close_minutes: u16(rng.below(scale.minutes)),
    bust: none,
    waist: none,
    hip: none,
    length: random_section(edit rng, scale),
  }
}

// Returns what a piece of lace covers: up to four places on the girth seams, and some of the tiers.
fn random_places(edit rng: random.Rng, girth_seams: [Seam], tiers: [Seam]) -> List<Place> {
  var places = List<Place>()
  for _ in 0..rng.below(5) {
    seam = girth_seams[rng.below(girth_seams.size)]
    places.push(Place { seam: seam.name, level: Level.all[rng.below(3)] })
  }

  for tier in tiers {
    // A tier that has no section can't be named at the length.
    level_count = if tier.length is none { 3 } else { 4 }
    if rng.below(3) == 0 {
      places.push(Place { seam: tier.name, level: Level.all[rng.below(level_count)] })
    }
  }

  places
}

fn random_workroom(edit rng: random.Rng, scale: Scale) -> Workroom {
  Workroom {
    sewing_rate: u32(rng.below(scale.rate)),
    lace_rate: u32(rng.below(scale.rate)),
    fitting_rate: u32(rng.below(scale.rate)),
    fitting_minutes: u16(rng.below(scale.minutes)),
    baste_over_mm: u16(rng.below(scale.fabric + 1)),
    length_leeway_mm: u16(rng.below(scale.fabric / 2)),
  }
}

fn random_length(edit rng: random.Rng, scale: Scale) -> Length {
  u16(1400 + rng.below(2 * scale.girth))
}

fn random_body(edit rng: random.Rng, scale: Scale) -> Measurements {
  body(
    u16(900 + rng.below(scale.girth)),
    u16(700 + rng.below(scale.girth)),
    u16(1000 + rng.below(scale.girth)),
  )
}

// Half of them are zero, so that totals can still tie.
fn random_surcharge(edit rng: random.Rng, scale: Scale) -> u32 {
  if rng.below(2) == 0 { 0 } else { u32(rng.below(scale.rate)) }
}

fn random_section(edit rng: random.Rng, scale: Scale) -> Section? {
  if rng.below(8) == 0 { return none }
  take_in_limit_mm: u16? = if rng.below(4) == 0 { none } else { u16(rng.below(scale.fabric)) }
  Section {
    spare_mm: u16(rng.below(scale.fabric)),
    take_in_limit_mm,
    alter_minutes: u16(rng.below(scale.minutes)),
  }
}

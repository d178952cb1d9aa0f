// Checks `advise` on random gowns against a plain reading of the rules, which tries every set of
// sections and calls none of the library's functions.

import random
import /gown { Quote, advise }
import /src/design { Gown }
import /src/labor { Workroom }
import /src/lace { Lace, Place }
import /src/seams { Seam, Section }
import /src/sizes { ChartSize, Level, Measurements }
import /src/tasks { Work }
import ./samples { alterations_in, body }

data Order { bride: Measurements, gown: Gown, workroom: Workroom }

// A section, with all that the model needs to know about it.
data Spot { at: Size, seam: Seam, level: Level, section: Section }

// The limits of a random order's numbers. At the small scale, ties, exact fits and sizes that miss
// by 1 mm are all common. The lifelike one has the amounts and the many seams of a real gown, and
// the dear one has any minutes and rates at all.
table Scale | seams: Int | pieces: Int | girth: Int | fabric: Int | minutes: Int | rate: Int {
  small     | 3          | 4           | 12         | 8           | 9            | 500
  lifelike  | 7          | 9           | 120        | 80          | 180          | 12_000
  dear      | 3          | 4           | 300        | 200         | 65_536       | 1 << 32
}

fn random_order(seed: u64, scale: Scale) -> Order {
  var rng = random.new(seed), gown = Gown { chart: [], seams: [], lace: [] }
  for at in 0..4 {
    gown.chart.push(ChartSize {
      name: "{at}",
      fits: random_body(edit rng, scale),
      surcharge_cents: random_surcharge(edit rng, scale),
    })
  }

  seam_count = 1 + rng.below(scale.seams)
  for at in 0..seam_count {
    var seam = Seam {
      name: "seam {at}",
      is_pair: rng.below(2) == 0,
      open_minutes: u16(rng.below(scale.minutes)),
      close_minutes: u16(rng.below(scale.minutes)),
      bust: random_section(edit rng, scale),
      waist: random_section(edit rng, scale),
      hip: random_section(edit rng, scale),
    }

    // The model tries every set of sections, so among many seams most cross only one level.
    if seam_count > 3 and at > 0 {
      if at % 3 != 0 { seam.bust = none }
      if at % 3 != 1 { seam.waist = none }
      if at % 3 != 2 { seam.hip = none }
    }

    gown.seams.push(seam)
  }

  for at in 0..rng.below(scale.pieces) {
    var covers = List<Place>()
    for _ in 0..rng.below(5) {
      covers.push(Place {
        seam: "seam {rng.below(gown.seams.size)}",
        level: Level.all[rng.below(3)],
      })
    }

    gown.lace.push(Lace {
      name: "lace {at}",
      covers,
      lift_minutes: u16(rng.below(scale.minutes)),
      replace_minutes: u16(rng.below(scale.minutes)),
    })
  }

  workroom = Workroom {
    sewing_rate: u32(rng.below(scale.rate)),
    lace_rate: u32(rng.below(scale.rate)),
    fitting_rate: u32(rng.below(scale.rate)),
    fitting_minutes: u16(rng.below(scale.minutes)),
    baste_over_mm: u16(rng.below(scale.fabric + 1)),
    length_leeway_mm: 0,
  }

  Order { bride: random_body(edit rng, scale), gown, workroom }
}

fn random_body(edit rng: random.Rng, scale: Scale) -> Measurements {
  body(
    u16(900 + rng.below(scale.girth)),
    u16(700 + rng.below(scale.girth)),
    u16(1000 + rng.below(scale.girth)),
  )
}

// Half of them are zero, so that totals can still tie.
fn random_surcharge(edit rng: random.Rng, scale: Scale) -> u32 {
  if rng.below(2) == 0 { 0 } else { u32(rng.below(scale.rate)) }
}

fn random_section(edit rng: random.Rng, scale: Scale) -> Section? {
  if rng.below(8) == 0 { return none }
  take_in_limit_mm: u16? = if rng.below(4) == 0 { none } else { u16(rng.below(scale.fabric)) }
  Section {
    spare_mm: u16(rng.below(scale.fabric)),
    take_in_limit_mm,
    alter_minutes: u16(rng.below(scale.minutes)),
  }
}

fn Order.needed(self, size: ChartSize, level: Level) -> Int {
  match level {
    :bust => Int(@bride.bust) - size.fits.bust
    :waist => Int(@bride.waist) - size.fits.waist
    :hip => Int(@bride.hip) - size.fits.hip
    :length => 0
  }
}

fn Order.spots(self) -> List<Spot> {
  var spots = List<Spot>()
  for at, seam in @gown.seams {
    if seam.bust is some(section) { spots.push(Spot { at, seam, level: :bust, section }) }
    if seam.waist is some(section) { spots.push(Spot { at, seam, level: :waist, section }) }
    if seam.hip is some(section) { spots.push(Spot { at, seam, level: :hip, section }) }
  }

  spots
}

fn Spot.least(self) -> Int { -Int(@section.take_in_limit_mm else 65_535) }

fn Spot.sides(self) -> Int {
  if @seam.is_pair { 2 } else { 1 }
}

fn Spot.is_under(self, piece: Lace) -> Bool {
  piece.covers.has(Place { seam: @seam.name, level: @level })
}

fn Order.can_fit(self, size: ChartSize, spots: [Spot]) -> Bool {
  Level.all.all(level => {
    here = spots.filter(spot => spot.level == level)
    most = here.sum(spot => spot.sides() * spot.section.spare_mm)
    here.sum(spot => spot.sides() * spot.least()) <= @needed(size, level) <= most
  })
}

fn cents(minutes: Int, rate: Int) -> Int {
  minutes * rate / 60 + if minutes * rate % 60 >= 30 { 1 } else { 0 }
}

fn Order.price(self, size: ChartSize, spots: [Spot]) -> Int {
  Workroom { sewing_rate, lace_rate, fitting_rate, fitting_minutes, baste_over_mm, .. } = @workroom
  var fittings = if spots.is_empty() { 1 } else { 2 }
  if Level.all.any(level => @needed(size, level).abs() > baste_over_mm) { fittings += 1 }

  var total = fittings * cents(fitting_minutes, fitting_rate)
  total += spots.sum(spot => cents(spot.section.alter_minutes, sewing_rate))
  for at, seam in @gown.seams {
    if spots.any(spot => spot.at == at) {
      total += cents(seam.open_minutes, sewing_rate) + cents(seam.close_minutes, sewing_rate)
    }
  }

  for piece in @gown.lace {
    if spots.any(spot => spot.is_under(piece)) {
      total += cents(piece.lift_minutes, lace_rate) + cents(piece.replace_minutes, lace_rate)
    }
  }

  total
}

// Returns none if the size can't be made to fit.
fn Order.lowest_price(self, size: ChartSize) -> Int? {
  var subsets: List<List<Spot>> = [[]]
  for spot in @spots() { subsets += subsets.map(subset => subset + [spot]) }
  subsets.filter(spots => @can_fit(size, spots)).map(spots => @price(size, spots)).min()
}

// What a ticket should say, since the sewer reads the words and not the numbers behind them.
fn Order.wording(self, size: ChartSize, work: Work) -> Text {
  seams = @gown.seams.map(seam => "the {seam.name} seam{if seam.is_pair { "s" } else { "" }}")
  match work {
    :fitting(:pinning) => "Fitting: pin the changes"
    :fitting(:basted) => "Fitting: try the basted seams"
    :fitting(:marking) => "Fitting: mark the length"
    :fitting(:final) => "Fitting: try the finished gown"
    :lift_lace(at) => "Lift the {@gown.lace[at].name} lace"
    :replace_lace(at) => "Replace the {@gown.lace[at].name} lace"
    :open_seam(at) => "Open {seams[at]}"
    :close_seam(at) => "Close {seams[at]}"
    :alter(alteration) => {
      (verb, sign) = if @needed(size, alteration.level) < 0 {
        ("Take in", -1)
      } else {
        ("Let out", 1)
      }

      start = "{verb} {seams[alteration.seam]} at the {alteration.level.name}"
      match alteration.change {
        :single(mm) => "{start}: {sign * mm} mm"
        :pair(left_mm, right_mm) => "{start}: {sign * left_mm} mm left, {sign * right_mm} mm right"
      }
    }
  }
}

// Does the quote's tasks one by one, as the workroom would, and expects each to be possible.
fn Order.sew(self, quote: Quote) {
  var lifted = Set<Size>(), open = Set<Size>(), altered = List<Spot>(), added = [0; 4]
  for task in quote.tasks {
    match task.work {
      :fitting(:pinning) | :fitting(:final) => { expect lifted.is_empty() and open.is_empty() }
      :fitting(:basted) => {
        expect altered.size == alterations_in(quote).size and not open.is_empty()
      }
      :fitting(:marking) => { expect open.is_empty() }
      :lift_lace(piece) => { expect open.is_empty() and lifted.add(piece) }
      :replace_lace(piece) => { expect open.is_empty() and lifted.swap_remove(piece) }
      :open_seam(at) => { expect open.add(at) }
      :close_seam(at) => { expect open.swap_remove(at) }
      :alter(alteration) => {
        spot =
          @spots().filter(each => each.at == alteration.seam and each.level == alteration.level)[0]
        expect open.has(spot.at) and not altered.has(spot)
        for at, piece in @gown.lace { expect lifted.has(at) or not spot.is_under(piece) }

        amounts: List<Int> = match alteration.change {
          :single(mm) => [mm]
          :pair(left_mm, right_mm) => [left_mm, right_mm]
        }

        expect amounts.size == spot.sides() and amounts.sum() != 0
        expect amounts.all(
          mm => spot.least() <= mm <= spot.section.spare_mm and (mm - amounts[0]).abs() <= 1
        )
        expect amounts.all(mm => mm == 0 or mm.sign() == @needed(quote.size, spot.level).sign())
        added[Int(spot.level)] += amounts.sum()
        altered.push(spot)
      }
    }
  }

  expect quote.tasks.last()?.work == Work.fitting(:final)
  for at, level in Level.all { expect added[at] == @needed(quote.size, level) }
  expect quote.price_cents == @price(quote.size, altered)
  expect quote.size_surcharge_cents == quote.size.surcharge_cents
  expect quote.total_cents == quote.price_cents + quote.size.surcharge_cents
}

test "each size is refused, or quoted at the lowest possible price" (seed: u64) {
  order = random_order(seed, each(Scale.all))
  advice = advise(order.bride, order.gown, order.workroom)
  for size in order.gown.chart {
    quote = advice.ranked.first_where(each => each.size == size)
    expect quote?.price_cents == order.lowest_price(size)
    expect advice.refused.any(refusal => refusal.size == size) == (quote is none)
  }

  expect advice.ranked.size + advice.refused.size == order.gown.chart.size
  expect advice.ranked.map(quote => quote.total_cents).is_sorted()
}

test "a quote can be sewn as written, however short the search" (seed: u64, search_steps: u8) {
  order = random_order(seed, each(Scale.all))
  for quote in advise(order.bride, order.gown, order.workroom, search_steps).ranked {
    order.sew(quote)
  }
}

test "each task's words say what it does" (seed: u64) {
  order = random_order(seed, each(Scale.all))
  for quote in advise(order.bride, order.gown, order.workroom).ranked {
    for task in quote.tasks {
      expect task.description == order.wording(quote.size, task.work)
    }
  }
}

test "a quote that says it's the cheapest is, however short the search" (
  seed: u64,
  search_steps: u8,
) {
  order = random_order(seed, each(Scale.all))
  for quote in advise(order.bride, order.gown, order.workroom, search_steps).ranked {
    if quote.is_cheapest { expect quote.price_cents == order.lowest_price(quote.size) }
  }
}

test "the random orders have both refusals and quotes with lace" {
  scale = each(Scale.all)
  var refused = 0, with_lace = 0
  for seed in 0..100 {
    order = random_order(u64(seed), scale)
    advice = advise(order.bride, order.gown, order.workroom)
    refused += advice.refused.size
    with_lace += advice.ranked.count(quote => quote.tasks.any(task => task.work is :lift_lace(_)))
  }

  expect refused > 50 and with_lace > 50
}

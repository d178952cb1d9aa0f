// Checks `advise` on random gowns against a plain reading of the rules, which tries every set of
// sections and calls none of the library's functions.

import random
import /gown { Advice, advise, default_search_steps }
import /src/alterations { Alteration }
import /src/design { Gown }
import /src/labor { Workroom }
import /src/lace { Lace, Place }
import /src/quote { Quote }
import /src/seams { Seam, Section }
import /src/sizes { ChartSize, Cut, Length, Level, Measurements }
import /src/work { Fitting, Work }
import ./samples { alterations_in, body }

data Order { bride: Measurements, length: Length? = none, gown: Gown, workroom: Workroom }

// A size and a cut that could be ordered.
data Pick { size: ChartSize, cut: Cut? }

// A section, with all that the model needs to know about it.
data Spot { at: Size, seam: Seam, level: Level, section: Section }

// The limits of a random order's numbers. At the small scale, ties, exact fits and sizes that miss
// by 1 mm are all common. The lifelike one has the amounts and the many seams of a real gown, and
// the dear one has any minutes and rates at all.
table Scale | seams: Int | pieces: Int | girth: Int | fabric: Int | minutes: Int | rate: Int {
  small     | 3          | 4           | 12         | 8           | 9            | 500
  lifelike  | 7          | 9           | 120        | 80          | 180          | 12_000
  dear      | 3          | 4           | 300        | 200         | 65_536       | 1 << 32
}

fn random_order(seed: u64, scale: Scale) -> Order {
  var rng = random.new(seed), gown = Gown { chart: [], seams: [], lace: [] }
  for at in 0..4 {
    gown.chart.push(ChartSize {
      name: "{at}",
      fits: random_body(edit rng, scale),
      surcharge_cents: random_surcharge(edit rng, scale),
    })
  }

  seam_count = 1 + rng.below(scale.seams)
  for at in 0..seam_count {
    var seam = Seam {
      name: "seam {at}",
      is_pair: rng.below(2) == 0,
      open_minutes: u16(rng.below(scale.minutes)),
      close_minutes: u16(rng.below(scale.minutes)),
      bust: random_section(edit rng, scale),
      waist: random_section(edit rng, scale),
      hip: random_section(edit rng, scale),
    }

    // The model tries every set of sections, so among many seams most cross only one level.
    if seam_count > 3 and at > 0 {
      if at % 3 != 0 { seam.bust = none }
      if at % 3 != 1 { seam.waist = none }
      if at % 3 != 2 { seam.hip = none }
    }

    gown.seams.push(seam)
  }

  for at in 0..rng.below(scale.pieces) {
    var covers = List<Place>()
    for _ in 0..rng.below(5) {
      covers.push(Place {
        seam: "seam {rng.below(gown.seams.size)}",
        level: Level.all[rng.below(3)],
      })
    }

    gown.lace.push(Lace {
      name: "lace {at}",
      covers,
      lift_minutes: u16(rng.below(scale.minutes)),
      replace_minutes: u16(rng.below(scale.minutes)),
    })
  }

  workroom = Workroom {
    sewing_rate: u32(rng.below(scale.rate)),
    lace_rate: u32(rng.below(scale.rate)),
    fitting_rate: u32(rng.below(scale.rate)),
    fitting_minutes: u16(rng.below(scale.minutes)),
    baste_over_mm: u16(rng.below(scale.fabric + 1)),
    length_leeway_mm: 0,
  }

  Order { bride: random_body(edit rng, scale), gown, workroom }
}

// Adds cuts and length seams to an order, with lace over some of them, and usually a length.
fn with_length(take order: Order, seed: u64, scale: Scale) -> Order {
  var rng = random.new(~seed)
  for at in 0..1 + rng.below(3) {
    order.gown.cuts.push(Cut {
      name: "cut {at}",
      fits_mm: u16(1400 + rng.below(2 * scale.girth)),
      surcharge_cents: random_surcharge(edit rng, scale),
    })
  }

  for at in 0..rng.below(4) {
    position = rng.below(order.gown.seams.size + 1)
    order.gown.seams.insert(position, Seam {
      name: "tier {at}",
      is_pair: false,
      open_minutes: u16(rng.below(scale.minutes)),
      close_minutes: u16(rng.below(scale.minutes)),
      bust: none,
      waist: none,
      hip: none,
      length: random_section(edit rng, scale),
    })

    // A tier that has no section can't be named at the length.
    level_count = if order.gown.seams[position].length is none { 3 } else { 4 }
    for edit piece in order.gown.lace {
      if rng.below(3) == 0 {
        piece.covers.push(Place { seam: "tier {at}", level: Level.all[rng.below(level_count)] })
      }
    }
  }

  order.workroom.length_leeway_mm = u16(rng.below(scale.fabric / 2))
  if rng.below(8) > 0 { order.length = u16(1400 + rng.below(2 * scale.girth)) }
  order
}

// Makes a test run at each scale, for gowns with and without cuts.
fn each_order(seed: u64) -> Order {
  scale = each(Scale.all)
  order = random_order(seed, scale)
  if each(false, true) { with_length(order, seed, scale) } else { order }
}

fn random_body(edit rng: random.Rng, scale: Scale) -> Measurements {
  body(
    u16(900 + rng.below(scale.girth)),
    u16(700 + rng.below(scale.girth)),
    u16(1000 + rng.below(scale.girth)),
  )
}

// Half of them are zero, so that totals can still tie.
fn random_surcharge(edit rng: random.Rng, scale: Scale) -> u32 {
  if rng.below(2) == 0 { 0 } else { u32(rng.below(scale.rate)) }
}

fn random_section(edit rng: random.Rng, scale: Scale) -> Section? {
  if rng.below(8) == 0 { return none }
  take_in_limit_mm: u16? = if rng.below(4) == 0 { none } else { u16(rng.below(scale.fabric)) }
  Section {
    spare_mm: u16(rng.below(scale.fabric)),
    take_in_limit_mm,
    alter_minutes: u16(rng.below(scale.minutes)),
  }
}

fn Order.advice(self, search_steps: Size = default_search_steps) -> Advice {
  advise(@bride, @gown, @workroom, search_steps, @length)
}

fn pick_of(quote: Quote) -> Pick { Pick { size: quote.size, cut: quote.cut } }

fn Order.picks(self, size: ChartSize) -> List<Pick> {
  if @length is none {
    [Pick { size, cut: none }]
  } else {
    @gown.cuts.map(cut => Pick { size, cut })
  }
}

fn Order.needed(self, pick: Pick, level: Level) -> Int {
  match level {
    :bust => Int(@bride.bust) - pick.size.fits.bust
    :waist => Int(@bride.waist) - pick.size.fits.waist
    :hip => Int(@bride.hip) - pick.size.fits.hip
    :length => {
      cut = pick.cut else return 0
      gap = Int(@length else panic("a cut is only picked for a length")) - cut.fits_mm
      if -Int(@workroom.length_leeway_mm) <= gap <= @workroom.length_leeway_mm { 0 } else { gap }
    }
  }
}

fn Order.spots(self) -> List<Spot> {
  var spots = List<Spot>()
  for at, seam in @gown.seams {
    if seam.bust is some(section) { spots.push(Spot { at, seam, level: :bust, section }) }
    if seam.waist is some(section) { spots.push(Spot { at, seam, level: :waist, section }) }
    if seam.hip is some(section) { spots.push(Spot { at, seam, level: :hip, section }) }
    if seam.length is some(section) { spots.push(Spot { at, seam, level: :length, section }) }
  }

  spots
}

fn Spot.least(self) -> Int { -Int(@section.take_in_limit_mm else 65_535) }

fn Spot.sides(self) -> Int {
  if @seam.is_pair { 2 } else { 1 }
}

fn Spot.is_under(self, piece: Lace) -> Bool {
  if @level == :length { return piece.covers.any(place => place.seam == @seam.name) }
  piece.covers.has(Place { seam: @seam.name, level: @level })
}

fn Order.can_fit(self, pick: Pick, spots: [Spot]) -> Bool {
  Level.all.all(level => {
    here = spots.filter(spot => spot.level == level)
    most = here.sum(spot => spot.sides() * spot.section.spare_mm)
    here.sum(spot => spot.sides() * spot.least()) <= @needed(pick, level) <= most
  })
}

fn cents(minutes: Int, rate: Int) -> Int {
  minutes * rate / 60 + if minutes * rate % 60 >= 30 { 1 } else { 0 }
}

fn Order.price(self, pick: Pick, spots: [Spot]) -> Int {
  Workroom { sewing_rate, lace_rate, fitting_rate, fitting_minutes, baste_over_mm, .. } = @workroom
  var fittings = if spots.is_empty() { 1 } else { 2 }
  if Level.all.any(level => level != :length and @needed(pick, level).abs() > baste_over_mm) {
    fittings += 1
  }

  if 0 < spots.count(spot => spot.level == :length) < spots.size { fittings += 1 }

  var total = fittings * cents(fitting_minutes, fitting_rate)
  total += spots.sum(spot => cents(spot.section.alter_minutes, sewing_rate))
  for at, seam in @gown.seams {
    if spots.any(spot => spot.at == at) {
      total += cents(seam.open_minutes, sewing_rate) + cents(seam.close_minutes, sewing_rate)
    }
  }

  for piece in @gown.lace {
    if spots.any(spot => spot.is_under(piece)) {
      total += cents(piece.lift_minutes, lace_rate) + cents(piece.replace_minutes, lace_rate)
    }
  }

  total
}

// Returns none if the size and cut can't be made to fit.
fn Order.lowest_price(self, pick: Pick) -> Int? {
  var subsets: List<List<Spot>> = [[]]
  for spot in @spots() { subsets += subsets.map(subset => subset + [spot]) }
  subsets.filter(spots => @can_fit(pick, spots)).map(spots => @price(pick, spots)).min()
}

fn Pick.total(self, price: Int) -> Int {
  price + @size.surcharge_cents + Int(@cut?.surcharge_cents else 0)
}

// Returns every size and cut that can be made to fit, with its lowest price. The best comes first,
// and the sorts leave ties in the order of the chart, then the nearer cut, and then the earlier.
fn Order.offers(self) -> List<(Pick, Int)> {
  picks = @gown.chart.flat_map(size => {
    @picks(size).sorted_by(pick => (Int(pick.cut?.fits_mm else 0) - Int(@length else 0)).abs())
  })

  picks
    .filter_map(pick => @lowest_price(pick).map(price => (pick, price)))
    .sorted_by(((pick, price)) => {
      changes = Level.all.map(level => @needed(pick, level))
      (pick.total(price), changes.sum(mm => mm.abs()), changes.filter(mm => mm > 0).sum())
    })
}

// Returns what a refusal should say about the length, or none if some cut can reach it.
fn Order.length_reason(self, size: ChartSize) -> Text? {
  spots = @spots().filter(spot => spot.level == :length)
  var reason: Text? = none, least_miss = Int.max_value()
  for pick in @picks(size) {
    needed = @needed(pick, :length)
    (verb, allowed) = if needed > 0 {
      ("lengthened", spots.sum(spot => Int(spot.section.spare_mm)))
    } else {
      ("shortened", spots.sum(spot => -spot.least()))
    }

    miss = needed.abs() - allowed
    if miss <= 0 { return none }
    if miss < least_miss {
      least_miss = miss
      name = try pick.cut?.name
      need = "the {name} cut would have to be {verb} by {needed.abs()} mm"
      reason = "{need}, and the seams allow {allowed} mm"
    }
  }

  reason
}

// What a ticket should say, since the sewer reads the words and not the numbers behind them.
fn Order.wording(self, quote: Quote, work: Work) -> Text {
  pick = pick_of(quote)
  seams = @gown.seams.map(seam => "the {seam.name} seam{if seam.is_pair { "s" } else { "" }}")
  match work {
    :fitting(:pinning) => "Fitting: pin the changes"
    :fitting(:basted) => "Fitting: try the basted seams"
    :fitting(:marking) => {
      off = @gown.lace.filter(piece => @lies_over(quote, piece) == (true, true))
      warning = " (lace still off: {off.map(piece => piece.name).join(", ")})"
      "Fitting: mark the length{if off.is_empty() { "" } else { warning }}"
    }
    :fitting(:final) => "Fitting: try the finished gown"
    :lift_lace(at) => "Lift the {@gown.lace[at].name} lace"
    :replace_lace(at) => "Replace the {@gown.lace[at].name} lace"
    :open_seam(at) => "Open {seams[at]}"
    :close_seam(at) => "Close {seams[at]}"
    :alter(alteration) if alteration.level == :length => {
      :single(mm) = alteration.change else panic("a length seam is never a pair")
      place = "the gown at {seams[alteration.seam]}"
      if @needed(pick, :length) < 0 {
        "Shorten {place}: {-mm} mm"
      } else {
        "Lengthen {place}: {mm} mm"
      }
    }
    :alter(alteration) => {
      (verb, sign) = if @needed(pick, alteration.level) < 0 {
        ("Take in", -1)
      } else {
        ("Let out", 1)
      }

      start = "{verb} {seams[alteration.seam]} at the {alteration.level.name}"
      match alteration.change {
        :single(mm) => "{start}: {sign * mm} mm"
        :pair(left_mm, right_mm) => "{start}: {sign * left_mm} mm left, {sign * right_mm} mm right"
      }
    }
  }
}

fn Order.spot_of(self, alteration: Alteration) -> Spot {
  @spots().filter(each => each.at == alteration.seam and each.level == alteration.level)[0]
}

// Returns whether a piece lies over any of a quote's girth alterations, and any to its length.
fn Order.lies_over(self, quote: Quote, piece: Lace) -> (Bool, Bool) {
  beneath = alterations_in(quote).filter(each => @spot_of(each).is_under(piece))
  (beneath.any(each => each.level != :length), beneath.any(each => each.level == :length))
}

// Takes the lace out of a quote's work, and puts each piece's tasks back beside their fittings.
fn Order.with_lace_redone(self, quote: Quote) -> List<Work> {
  var work = quote.tasks.map(task => task.work)
  work.retain(each => not (each is :lift_lace(_) or each is :replace_lace(_)))
  is_marked = work.has(:fitting(:marking))

  // Going from the last piece leaves the first one nearest to both of its fittings.
  for at, piece in reverse @gown.lace {
    (is_over_girth, is_over_length) = @lies_over(quote, piece)
    if not is_over_girth and not is_over_length { continue }
    off_after: Fitting = if is_marked and not is_over_girth { :marking } else { :pinning }
    on_for: Fitting = if is_marked and not is_over_length { :marking } else { :final }
    work.insert(position_of(off_after, work) + 1, :lift_lace(at))
    work.insert(position_of(on_for, work), :replace_lace(at))
  }

  work
}

fn position_of(kind: Fitting, work: [Work]) -> Int {
  work.find(:fitting(kind)) else panic("the quote has no {kind.name} fitting")
}

// Does the quote's tasks one by one, as the workroom would, and expects each to be possible.
fn Order.sew(self, quote: Quote) {
  var lifted = Set<Size>(), open = Set<Size>(), altered = List<Spot>(), added = [0; 4]
  var is_marked = false
  pick = pick_of(quote)
  girth_count = alterations_in(quote).count(each => each.level != :length)
  for task in quote.tasks {
    match task.work {
      :fitting(:pinning) | :fitting(:final) => { expect lifted.is_empty() and open.is_empty() }
      :fitting(:basted) => { expect altered.size == girth_count and not open.is_empty() }
      :fitting(:marking) => {
        expect open.is_empty() and altered.size == girth_count
        is_marked = true
      }
      :lift_lace(piece) => { expect open.is_empty() and lifted.add(piece) }
      :replace_lace(piece) => { expect open.is_empty() and lifted.swap_remove(piece) }
      :open_seam(at) => {
        expect is_marked == (girth_count > 0 and @gown.seams[at].length is not none)
        expect open.add(at)
      }
      :close_seam(at) => { expect open.swap_remove(at) }
      :alter(alteration) => {
        spot = @spot_of(alteration)
        expect open.has(spot.at) and not altered.has(spot)
        for at, piece in @gown.lace { expect lifted.has(at) or not spot.is_under(piece) }

        amounts: List<Int> = match alteration.change {
          :single(mm) => [mm]
          :pair(left_mm, right_mm) => [left_mm, right_mm]
        }

        expect amounts.size == spot.sides() and amounts.sum() != 0
        expect amounts.all(
          mm => spot.least() <= mm <= spot.section.spare_mm and (mm - amounts[0]).abs() <= 1
        )
        expect amounts.all(mm => mm == 0 or mm.sign() == @needed(pick, spot.level).sign())
        added[Int(spot.level)] += amounts.sum()
        altered.push(spot)
      }
    }
  }

  expect quote.tasks.last()?.work == Work.fitting(:final)
  for at, level in Level.all { expect added[at] == @needed(pick, level) }
  expect quote.price_cents == @price(pick, altered)
  expect quote.size_surcharge_cents == quote.size.surcharge_cents
  expect quote.cut_surcharge_cents == (quote.cut?.surcharge_cents else 0)
  expect quote.total_cents == pick.total(quote.price_cents)
}

test "each size is refused, or quoted at the lowest possible price" (seed: u64) {
  order = each_order(seed)
  advice = order.advice()
  offers = order.offers()
  for size in order.gown.chart {
    quote = advice.ranked.first_where(each => each.size == size)
    best = offers.first_where(offer => offer.0.size == size)
    expect quote?.price_cents == best?.1 and quote?.cut == best?.0.cut
    expect advice.refused.any(refusal => refusal.size == size) == (quote is none)
  }

  expect advice.ranked.size + advice.refused.size == order.gown.chart.size
  expect advice.ranked.map(quote => quote.total_cents).is_sorted()
  picks = advice.ranked.map(pick_of)
  expect picks == offers.map(offer => offer.0).filter(pick => picks.has(pick))
}

test "if no cut can reach the length, every refusal ends with the least miss" (seed: u64) {
  order = each_order(seed)
  for refusal in order.advice().refused {
    last = refusal.shortfalls[refusal.shortfalls.size - 1]
    expect order.length_reason(refusal.size) == if last.level == :length { "{last}" } else { none }
  }
}

test "a quote can be sewn as written, however short the search" (seed: u64, search_steps: u8) {
  order = each_order(seed)
  for quote in order.advice(search_steps).ranked { order.sew(quote) }
}

test "each piece of lace comes off and goes back along with the seams beneath it" (seed: u64) {
  order = each_order(seed)
  for quote in order.advice().ranked {
    expect quote.tasks.map(task => task.work) == order.with_lace_redone(quote)
  }
}

test "each task's words say what it does" (seed: u64) {
  order = each_order(seed)
  for quote in order.advice().ranked {
    for task in quote.tasks { expect task.description == order.wording(quote, task.work) }
  }
}

test "a quote that says it's the cheapest is, however short the search" (
  seed: u64,
  search_steps: u8,
) {
  order = each_order(seed)
  for quote in order.advice(search_steps).ranked.filter(each => each.is_cheapest) {
    totals = order.picks(quote.size)
      .filter_map(pick => order.lowest_price(pick).map(price => pick.total(price)))
    expect quote.total_cents == totals.min()
  }
}

test "more search steps never raise a size's total" (seed: u64) {
  order = each_order(seed)
  var before = order.advice(0).ranked, search_steps = 1
  while before.any(quote => not quote.is_cheapest) {
    after = order.advice(search_steps).ranked
    for quote in before {
      expect after.any(each => each.size == quote.size and each.total_cents <= quote.total_cents)
    }

    before = after
    search_steps *= 2
  }
}

test "the random orders have both refusals and quotes with lace" {
  scale = each(Scale.all)
  var refused = 0, with_lace = 0
  for seed in 0..100 {
    order = random_order(u64(seed), scale)
    advice = order.advice()
    refused += advice.refused.size
    with_lace += advice.ranked.count(quote => quote.tasks.any(task => task.work is :lift_lace(_)))
  }

  expect refused > 50 and with_lace > 50
}

test "the random lengths are out of reach, left alone, and altered along with a girth" {
  scale = each(Scale.all)
  var out_of_reach = 0, left_alone = 0, marked = 0
  for seed in 0..100 {
    order = with_length(random_order(u64(seed), scale), u64(seed), scale)
    if order.length_reason(order.gown.chart[0]) is not none { out_of_reach += 1 }
    quotes = order.advice().ranked.filter(quote => quote.cut is not none)
    left_alone += quotes.count(quote => order.needed(pick_of(quote), :length) == 0)
    marked += quotes.count(quote => quote.tasks.any(task => task.work is :fitting(:marking)))
  }

  expect out_of_reach > 10 and left_alone > 10 and marked > 10
}

test "the random quotes that are marked have lace over a girth, the length, and both" {
  scale = each(Scale.all)
  var seen = List<(Bool, Bool)>()
  for seed in 0..300 {
    order = with_length(random_order(u64(seed), scale), u64(seed), scale)
    for quote in order.advice().ranked {
      if quote.tasks.any(task => task.work is :fitting(:marking)) {
        seen += order.gown.lace.map(piece => order.lies_over(quote, piece))
      }
    }
  }

  for kind in [(true, false), (false, true), (true, true)] {
    expect seen.count(each => each == kind) > 10
  }
}

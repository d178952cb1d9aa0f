// A plain reading of the rules, which tries every set of sections and calls none of the library's
// functions.

import /src/alterations { Alteration }
import /src/design { Gown }
import /src/labor { Workroom }
import /src/lace { Lace, Place }
import /src/quote { Quote }
import /src/seams { Seam, Section }
import /src/sizes { ChartSize, Cut, Length, Level, Measurements }
import /src/work { Fitting, Work }
import /tests/samples { alterations_in }

pub data Order { bride: Measurements, length: Length? = none, gown: Gown, workroom: Workroom }

// A size and a cut that could be ordered.
pub data Pick { size: ChartSize, cut: Cut? }

// A section, with all that the model needs to know about it.
data Spot { at: Size, seam: Seam, level: Level, section: Section }

pub fn pick_of(quote: Quote) -> Pick { Pick { size: quote.size, cut: quote.cut } }

pub fn Order.picks(self, size: ChartSize) -> List<Pick> {
  if @length is none {
    [Pick { size, cut: none }]
  } else {
    @gown.cuts.map(cut => Pick { size, cut })
  }
}

pub fn Order.needed(self, pick: Pick, level: Level) -> Int {
  match level {
    :bust => Int(@bride.bust) - pick.size.fits.bust
    :waist => Int(@bride.waist) - pick.size.fits.waist
    :hip => Int(@bride.hip) - pick.size.fits.hip
    :length => {
      cut = pick.cut else return 0
      gap = Int(@length else panic("a cut is only picked for a length")) - cut.fits_mm
      if -Int(@workroom.length_leeway_mm) <= gap <= @workroom.length_leeway_mm { 0 } else { gap }
    }
  }
}

fn Order.spots(self) -> List<Spot> {
  var spots = List<Spot>()
  for at, seam in @gown.seams {
    if seam.bust is some(section) { spots.push(Spot { at, seam, level: :bust, section }) }
    if seam.waist is some(section) { spots.push(Spot { at, seam, level: :waist, section }) }
    if seam.hip is some(section) { spots.push(Spot { at, seam, level: :hip, section }) }
    if seam.length is some(section) { spots.push(Spot { at, seam, level: :length, section }) }
  }

  spots
}

fn Spot.least(self) -> Int { -Int(@section.take_in_limit_mm else 65_535) }

fn Spot.sides(self) -> Int {
  if @seam.is_pair { 2 } else { 1 }
}

fn Spot.is_under(self, piece: Lace) -> Bool {
  if @level == :length { return piece.covers.any(place => place.seam == @seam.name) }
  piece.covers.has(Place { seam: @seam.name, level: @level })
}

fn Order.can_fit(self, pick: Pick, spots: [Spot]) -> Bool {
  Level.all.all(level => {
    here = spots.filter(spot => spot.level == level)
    most = here.sum(spot => spot.sides() * spot.section.spare_mm)
    here.sum(spot => spot.sides() * spot.least()) <= @needed(pick, level) <= most
  })
}

fn cents(minutes: Int, rate: Int) -> Int {
  minutes * rate / 60 + if minutes * rate % 60 >= 30 { 1 } else { 0 }
}

fn Order.price(self, pick: Pick, spots: [Spot]) -> Int {
  Workroom { sewing_rate, lace_rate, fitting_rate, fitting_minutes, baste_over_mm, .. } = @workroom
  var fittings = if spots.is_empty() { 1 } else { 2 }
  if Level.all.any(level => level != :length and @needed(pick, level).abs() > baste_over_mm) {
    fittings += 1
  }

  if 0 < spots.count(spot => spot.level == :length) < spots.size { fittings += 1 }

  var total = fittings * cents(fitting_minutes, fitting_rate)
  total += spots.sum(spot => cents(spot.section.alter_minutes, sewing_rate))
  for at, seam in @gown.seams {
    if spots.any(spot => spot.at == at) {
      total += cents(seam.open_minutes, sewing_rate) + cents(seam.close_minutes, sewing_rate)
    }
  }

  for piece in @gown.lace {
    if spots.any(spot => spot.is_under(piece)) {
      total += cents(piece.lift_minutes, lace_rate) + cents(piece.replace_minutes, lace_rate)
    }
  }

  total
}

// Returns none if the size and cut can't be made to fit.
pub fn Order.lowest_price(self, pick: Pick) -> Int? {
  var subsets: List<List<Spot>> = [[]]
  for spot in @spots() { subsets += subsets.map(subset => subset + [spot]) }
  subsets.filter(spots => @can_fit(pick, spots)).map(spots => @price(pick, spots)).min()
}

pub fn Pick.total(self, price: Int) -> Int {
  price + @size.surcharge_cents + Int(@cut?.surcharge_cents else 0)
}

// Returns every size and cut that can be made to fit, with its lowest price. The best comes first,
// and the sorts leave ties in the order of the chart, then the nearer cut, and then the earlier.
pub fn Order.offers(self) -> List<(Pick, Int)> {
  picks = @gown.chart.flat_map(size => {
    @picks(size).sorted_by(pick => (Int(pick.cut?.fits_mm else 0) - Int(@length else 0)).abs())
  })

  picks
    .filter_map(pick => @lowest_price(pick).map(price => (pick, price)))
    .sorted_by(((pick, price)) => {
      changes = Level.all.map(level => @needed(pick, level))
      (pick.total(price), changes.sum(mm => mm.abs()), changes.filter(mm => mm > 0).sum())
    })
}

// Returns what a refusal should say about the length, or none if some cut can reach it.
pub fn Order.length_reason(self, size: ChartSize) -> Text? {
  spots = @spots().filter(spot => spot.level == :length)
  var reason: Text? = none, least_miss = Int.max_value()
  for pick in @picks(size) {
    needed = @needed(pick, :length)
    (verb, allowed) = if needed > 0 {
      ("lengthened", spots.sum(spot => Int(spot.section.spare_mm)))
    } else {
      ("shortened", spots.sum(spot => -spot.least()))
    }

    miss = needed.abs() - allowed
    if miss <= 0 { return none }
    if miss < least_miss {
      least_miss = miss
      name = try pick.cut?.name
      need = "the {name} cut would have to be {verb} by {needed.abs()} mm"
      reason = "{need}, and the seams allow {allowed} mm"
    }
  }

  reason
}

// What a ticket should say, since the sewer reads the words and not the numbers behind them.
pub fn Order.wording(self, quote: Quote, work: Work) -> Text {
  pick = pick_of(quote)
  seams = @gown.seams.map(seam => "the {seam.name} seam{if seam.is_pair { "s" } else { "" }}")
  match work {
    :fitting(:pinning) => "Fitting: pin the changes"
    :fitting(:basted) => "Fitting: try the basted seams"
    :fitting(:marking) => {
      off = @gown.lace.filter(piece => @lies_over(quote, piece) == (true, true))
      warning = " (lace still off: {off.map(piece => piece.name).join(", ")})"
      "Fitting: mark the length{if off.is_empty() { "" } else { warning }}"
    }
    :fitting(:final) => "Fitting: try the finished gown"
    :lift_lace(at) => "Lift the {@gown.lace[at].name} lace"
    :replace_lace(at) => "Replace the {@gown.lace[at].name} lace"
    :open_seam(at) => "Open {seams[at]}"
    :close_seam(at) => "Close {seams[at]}"
    :alter(alteration) if alteration.level == :length => {
      :single(mm) = alteration.change else panic("a length seam is never a pair")
      place = "the gown at {seams[alteration.seam]}"
      if @needed(pick, :length) < 0 {
        "Shorten {place}: {-mm} mm"
      } else {
        "Lengthen {place}: {mm} mm"
      }
    }
    :alter(alteration) => {
      (verb, sign) = if @needed(pick, alteration.level) < 0 {
        ("Take in", -1)
      } else {
        ("Let out", 1)
      }

      start = "{verb} {seams[alteration.seam]} at the {alteration.level.name}"
      match alteration.change {
        :single(mm) => "{start}: {sign * mm} mm"
        :pair(left_mm, right_mm) => "{start}: {sign * left_mm} mm left, {sign * right_mm} mm right"
      }
    }
  }
}

fn Order.spot_of(self, alteration: Alteration) -> Spot {
  @spots().filter(each => each.at == alteration.seam and each.level == alteration.level)[0]
}

// Returns whether a piece lies over any of a quote's girth alterations, and any to its length.
pub fn Order.lies_over(self, quote: Quote, piece: Lace) -> (Bool, Bool) {
  beneath = alterations_in(quote).filter(each => @spot_of(each).is_under(piece))
  (beneath.any(each => each.level != :length), beneath.any(each => each.level == :length))
}

// Returns the order that a quote's work should be in. The fittings and the work on seams are left
// as they are, since `sew` checks those, and each piece of lace is placed afresh beside its
// fittings.
pub fn Order.expected_order_of_work(self, quote: Quote) -> List<Work> {
  var work = quote.tasks.map(task => task.work)
  work.retain(each => not (each is :lift_lace(_) or each is :replace_lace(_)))
  is_marked = work.has(:fitting(:marking))

  // Going from the last piece leaves the first one nearest to both of its fittings.
  for at, piece in reverse @gown.lace {
    (is_over_girth, is_over_length) = @lies_over(quote, piece)
    if not is_over_girth and not is_over_length { continue }
    off_after: Fitting = if is_marked and not is_over_girth { :marking } else { :pinning }
    on_for: Fitting = if is_marked and not is_over_length { :marking } else { :final }
    work.insert(position_of(off_after, work) + 1, :lift_lace(at))
    work.insert(position_of(on_for, work), :replace_lace(at))
  }

  work
}

fn position_of(kind: Fitting, work: [Work]) -> Int {
  work.find(:fitting(kind)) else panic("the quote has no {kind.name} fitting")
}

// Does the quote's tasks one by one, as the workroom would, and expects each to be possible.
pub fn Order.sew(self, quote: Quote) {
  var lifted = Set<Size>(), open = Set<Size>(), altered = List<Spot>(), added = [0; 4]
  var is_marked = false
  pick = pick_of(quote)
  girth_count = alterations_in(quote).count(each => each.level != :length)
  for task in quote.tasks {
    match task.work {
      :fitting(:pinning) | :fitting(:final) => { expect lifted.is_empty() and open.is_empty() }
      :fitting(:basted) => { expect altered.size == girth_count and not open.is_empty() }
      :fitting(:marking) => {
        expect open.is_empty() and altered.size == girth_count
        is_marked = true
      }
      :lift_lace(piece) => { expect open.is_empty() and lifted.add(piece) }
      :replace_lace(piece) => { expect open.is_empty() and lifted.swap_remove(piece) }
      :open_seam(at) => {
        expect is_marked == (girth_count > 0 and @gown.seams[at].length is not none)
        expect open.add(at)
      }
      :close_seam(at) => { expect open.swap_remove(at) }
      :alter(alteration) => {
        spot = @spot_of(alteration)
        expect open.has(spot.at) and not altered.has(spot)
        for at, piece in @gown.lace { expect lifted.has(at) or not spot.is_under(piece) }

        amounts: List<Int> = match alteration.change {
          :single(mm) => [mm]
          :pair(left_mm, right_mm) => [left_mm, right_mm]
        }

        expect amounts.size == spot.sides() and amounts.sum() != 0
        expect amounts.all(
          mm => spot.least() <= mm <= spot.section.spare_mm and (mm - amounts[0]).abs() <= 1
        )
        expect amounts.all(mm => mm == 0 or mm.sign() == @needed(pick, spot.level).sign())
        added[Int(spot.level)] += amounts.sum()
        altered.push(spot)
      }
    }
  }

  expect quote.tasks.last()?.work == Work.fitting(:final)
  for at, level in Level.all { expect added[at] == @needed(pick, level) }
  expect quote.price_cents == @price(pick, altered)
  expect quote.size_surcharge_cents == quote.size.surcharge_cents
  expect quote.cut_surcharge_cents == (quote.cut?.surcharge_cents else 0)
  expect quote.total_cents == pick.total(quote.price_cents)
}

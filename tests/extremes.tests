import /gown { advise }
import /src/design { Gown }
import /src/labor { Workroom }
import /src/lace { Lace }
import /src/seams { Seam, Section }
import /src/sizes { ChartSize, Cut, Length, Measurements }
import ./samples { alterations_in, body, cut, lace_over, length_seam, one_size, seam, workroom }

test "the largest number in every field overflows nothing" {
  most: u16 = 65_535
  rate: u32 = 4_294_967_295
  section = Section { spare_mm: most, take_in_limit_mm: most, alter_minutes: most }
  side = Seam {
    name: "side",
    is_pair: true,
    open_minutes: most,
    close_minutes: most,
    bust: section,
    waist: section,
    hip: section,
  }

  gown = Gown {
    chart: [ChartSize { name: "odd", fits: body(1, most, 1) }],
    seams: [side, Seam { ..side, name: "princess" }],
    lace: [
      Lace {
        ..lace_over("all", [("side", :hip), ("princess", :hip)]),
        lift_minutes: most,
        replace_minutes: most,
      },
    ],
  }

  dearest = Workroom {
    sewing_rate: rate,
    lace_rate: rate,
    fitting_rate: rate,
    fitting_minutes: most,
    baste_over_mm: most,
    length_leeway_mm: most,
  }

  quote = advise(body(most, 1, most), gown, dearest).ranked[0]
  expect alterations_in(quote).map(each => each.change.total_mm()) == [65_534, -65_534, 65_534]
  expect quote.price_cents == 9 * 4_691_178_027_964
}

test "the largest surcharges and change of length overflow nothing" {
  most: u32 = 4_294_967_295
  gown = Gown {
    chart: [ChartSize { name: "10", fits: body(900, 700, 1000), surcharge_cents: most }],
    cuts: [cut("odd", each(1, 65_535), most)],
    seams: [length_seam("hem", 65_535), length_seam("waist", 65_535)],
    lace: [],
  }

  length = u16(65_536 - Int(gown.cuts[0].fits_mm))
  quote = advise(body(900, 700, 1000), gown, workroom, length: length).ranked[0]
  expect alterations_in(quote).map(each => each.change.total_mm().abs()) == [65_534]
  expect quote.total_cents == 6500 + 2 * 4_294_967_295
}

test "when all work is free, the gown is still fitted" {
  free = Workroom { ..workroom, sewing_rate: 0, lace_rate: 0, fitting_rate: 0 }
  quote = advise(body(915, 700, 1000), one_size([seam("a", 10), seam("b", 10)]), free).ranked[0]
  expect quote.price_cents == 0 and quote.is_cheapest
  expect alterations_in(quote).sum(each => each.change.total_mm()) == 15
}

test "any numbers at all get an answer" (
  bride: Measurements,
  fits: Measurements,
  seams: List<Seam>,
  rates: Workroom,
) {
  named = List.filled_by(seams.size, at => Seam { ..seams[at], name: "{at}" })
  gown = Gown { chart: [ChartSize { name: "10", fits }], seams: named, lace: [] }
  advice = advise(bride, gown, rates, search_steps: 100_000)
  expect advice.ranked.size + advice.refused.size == 1
}

test "any lengths at all get an answer" (
  length: Length,
  first: Cut,
  second: Cut,
  sections: List<Section>,
  rates: Workroom,
) {
  seams =
    List.filled_by(sections.size, at => Seam { ..length_seam("{at}", 0), length: sections[at] })
  gown = Gown { ..one_size(seams), cuts: [Cut { ..first, name: "A" }, Cut { ..second, name: "B" }] }
  advice = advise(body(900, 700, 1000), gown, rates, 100_000, length)
  expect advice.ranked.size + advice.refused.size == 1
}

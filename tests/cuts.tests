import /gown { Advice, advise }
import /src/design { Gown }
import /src/seams { Seam }
import /src/sizes { Cut, Length }
import ./samples { body, cut, length_seam, one_size, ticket, workroom }

// Advises a bride whose girths need no change. The leeway is 10 mm.
fn advice_for(length: Length?, cuts: List<Cut>, seams: List<Seam> = []) -> Advice {
  advise(body(900, 700, 1000), Gown { ..one_size(seams), cuts }, workroom, length: length)
}

fn cut_chosen(length: Length, cuts: List<Cut>, seams: List<Seam> = []) -> Text? {
  advice_for(length, cuts, seams).ranked[0].cut?.name
}

fn reasons(advice: Advice) -> List<Text> {
  advice.refused.flat_map(refusal => refusal.shortfalls).map(shortfall => "{shortfall}")
}

test "a cut within the leeway is left alone, and its surcharge is charged" {
  quote = advice_for(each(1550, 1560, 1570), [cut("Short", 1400), cut("Tall", 1560, 700)]).ranked[0]
  expect quote.cut == cut("Tall", 1560, 700)
  expect ticket(quote) == ["Fitting: try the finished gown = 1500"]
  expect (quote.price_cents, quote.cut_surcharge_cents, quote.total_cents) == (1500, 700, 2200)
}

test "with no length, no cut is chosen or charged" {
  quote = advice_for(none, [cut("Tall", 1560, 700)]).ranked[0]
  expect quote.cut is none and quote.cut_surcharge_cents == 0 and quote.total_cents == 1500
}

test "of two cuts within the leeway, the cheaper wins, then the nearer, then the earlier" {
  expect cut_chosen(1500, [cut("A", 1500, 1), cut("B", 1510)]) == "B"
  expect cut_chosen(1500, [cut("A", 1490), cut("B", 1500)]) == "B"
  expect cut_chosen(1500, [cut("A", 1506), cut("B", 1495)]) == "B"
  expect cut_chosen(1500, [cut("A", 1495), cut("B", 1505)]) == "A"
  expect cut_chosen(1500, [cut("A", 1505), cut("B", 1495)]) == "A"
}

test "a millimeter past the leeway, the whole difference has to be made up" {
  expect reasons(advice_for(1571, [cut("Tall", 1560)]))
    == ["the Tall cut would have to be lengthened by 11 mm, and the seams allow 0 mm"]
  expect reasons(advice_for(1549, [cut("Tall", 1560)]))
    == ["the Tall cut would have to be shortened by 11 mm, and the seams allow 0 mm"]
}

test "a refusal gives the cut that misses by the least, and the earlier of two" {
  cuts: List<Cut> = [cut("A", 1400), cut("B", 1520), cut("C", 1480)]
  expect advice_for(1500, cuts).refused[0].shortfalls.map(each => each.cut) == ["B"]
  expect advice_for(1499, cuts).refused[0].shortfalls.map(each => each.cut) == ["C"]
}

test "a refusal gives the length after the girths, and only if no cut can reach it" {
  gown = Gown { ..one_size([]), cuts: [cut("Short", 1400), cut("Tall", 1560)] }
  hip = "the hip would have to be let out by 1 mm, and the seams allow 0 mm"
  expect reasons(advise(body(900, 700, 1001), gown, workroom, length: 1560)) == [hip]
  expect reasons(advise(body(900, 700, 1001), gown, workroom, length: 1600))
    == [hip, "the Tall cut would have to be lengthened by 40 mm, and the seams allow 0 mm"]
}

test "a cut misses by what it needs less what the seams allow, so it may not be the closest" {
  expect reasons(
    advice_for(1500, [cut("Short", 1480), cut("Tall", 1545)], [length_seam("hem", 5, 40)])
  ) == ["the Tall cut would have to be shortened by 45 mm, and the seams allow 40 mm"]
}

test "a cut that fits is ordered until its surcharge costs more than a hem" {
  hem: List<Seam> = [length_seam("hem", 0)]
  expect cut_chosen(1400, [cut("Standard", 1480), cut("Petite", 1400, 5000)], hem) == "Petite"
  expect cut_chosen(1400, [cut("Standard", 1480), cut("Petite", 1400, 5001)], hem) == "Standard"
}

test "at the same total, the closer cut wins, then the one that's shortened, then the earlier" {
  hem: List<Seam> = [length_seam("hem", 50)]
  expect cut_chosen(1500, [cut("A", 1521), cut("B", 1480)], hem) == "B"
  expect cut_chosen(1500, [cut("A", 1480), cut("B", 1520)], hem) == "B"
  expect cut_chosen(1500, [cut("A", 1520), cut("B", 1520)], hem) == "A"
}

test "a quote isn't called cheapest if the search of another cut was cut short" {
  seams: List<Seam> = [length_seam("hem", 20), length_seam("waist", 20)]
  gown = Gown { ..one_size(seams), cuts: [cut("Tall", 1500, 4000), cut("Short", 1485)] }
  search_steps = each(0, 1000)
  quote = advise(body(900, 700, 1000), gown, workroom, search_steps, length: 1500).ranked[0]
  expect quote.cut?.name == "Tall" and quote.is_cheapest == (search_steps > 0)
}

// These are close together, so that several are within the leeway and many cost the same.
type NearLength = Length where 1488 <= it <= 1512

test "a bride isn't sent a cut if another costs no more and is nearer her length" (
  offered: List<(NearLength, Bool)>,
) {
  cuts = List.filled_by(offered.size, at => {
    (fits_mm, is_free) = offered[at]
    cut("{at}", fits_mm, if is_free { 0 } else { 100 })
  })

  quote = advice_for(1500, cuts + [cut("far", 1600)], [length_seam("hem", 20)]).ranked[0]
  chosen = quote.cut else panic("a length needs a cut")
  for other in cuts.filter(each => each.surcharge_cents <= chosen.surcharge_cents) {
    expect (Int(chosen.fits_mm) - 1500).abs() <= (Int(other.fits_mm) - 1500).abs()
  }
}

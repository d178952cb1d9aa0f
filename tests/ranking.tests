import /gown { advise }
import /src/design { Gown }
import /src/sizes { ChartSize, Measurements, Surcharge }
import ./samples { body, lace_over, seam, workroom }

// Ranks sizes named A, B, C and so on, for a gown with lace at the bust.
fn ranking(bodies: List<Measurements>) -> Text {
  chart =
    List.filled_by(bodies.size, at => ChartSize { name: "ABCD"[at..at + 1], fits: bodies[at] })
  gown = Gown { chart, seams: [seam("back", 15)], lace: [lace_over("bodice", [("back", :bust)])] }
  advise(body(900, 700, 1000), gown, workroom).ranked.map(quote => quote.size.name).join(" ")
}

test "a size that leaves the lace alone beats a closer one that doesn't" {
  expect ranking([body(902, 700, 1000), body(900, 725, 1025), body(900, 700, 1000)]) == "C B A"
}

test "at the same price, the closer size comes first" {
  expect ranking([body(900, 712, 1000), body(900, 695, 1000)]) == "B A"
}

test "when they're as close, taking in comes before letting out, and then the chart's order holds" {
  expect ranking([body(900, 690, 1000), body(900, 700, 1010), body(900, 710, 1000)]) == "B C A"
}

test "every level counts toward how close a size is" {
  farther = each(body(907, 705, 1005), body(905, 707, 1005), body(905, 705, 1007))
  expect ranking([farther, body(905, 705, 1005)]) == "B A"
}

test "every level counts toward how far a size is let out" {
  let_out = each(body(895, 705, 1005), body(905, 695, 1005), body(905, 705, 995))
  expect ranking([let_out, body(905, 705, 1005)]) == "B A"
}

test "a refused size isn't ranked, however close it is" {
  expect ranking([body(900, 684, 1000), body(930, 730, 1030)]) == "B"
  expect ranking([body(900, 684, 1000)]) == ""
}

// Returns each size's name, price, surcharge and total, where A fits and B needs $50 more work.
fn totals(surcharge_cents: Surcharge) -> List<(Text, Int, Surcharge, Int)> {
  chart: List<ChartSize> = [
    ChartSize { name: "B", fits: body(900, 705, 1000) },
    ChartSize { name: "A", fits: body(900, 700, 1000), surcharge_cents },
  ]

  advice =
    advise(body(900, 700, 1000), Gown { chart, seams: [seam("back", 15)], lace: [] }, workroom)
  advice.ranked.map(
    each => (each.size.name, each.price_cents, each.size_surcharge_cents, each.total_cents)
  )
}

test "a size's surcharge counts toward its rank, and not toward the price of its tasks" {
  expect totals(5000) == [("A", 1500, 5000, 6500), ("B", 6500, 0, 6500)]
  expect totals(5001) == [("B", 6500, 0, 6500), ("A", 1500, 5001, 6501)]
}

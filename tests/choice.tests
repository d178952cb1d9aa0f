import /gown { advise }
import /src/design { Gown }
import /src/labor { Workroom }
import /src/seams { Seam }
import /src/sizes { Measurements }
import ./samples { alterations_in, body, lace_over, one_size, seam, ticket, workroom }

fn sections_altered(bride: Measurements, gown: Gown) -> List<Text> {
  quote = advise(bride, gown, workroom).ranked[0]
  expect quote.is_cheapest
  alterations_in(quote).map(each => "{gown.seams[each.seam].name} {each.level.name}")
}

test "a hard seam is only opened when the easy one runs out" {
  gown = one_size([Seam { ..seam("zipper", 10), close_minutes: 90 }, seam("front", 10)])
  expect sections_altered(body(900, 710, 1000), gown) == ["front waist"]
  expect sections_altered(body(900, 711, 1000), gown) == ["zipper waist", "front waist"]
}

test "one hard seam can cost less than several easy ones" {
  zipper = Seam { ..seam("zipper", 20), close_minutes: 30 }
  gown = one_size([seam("a", 10), seam("b", 10), zipper])
  expect sections_altered(body(900, 720, 1000), gown) == ["zipper waist"]
}

test "lace is avoided, unless it has to come off anyway" {
  zipper = Seam { ..seam("zipper", 10), close_minutes: 30, bust: none }
  dart = Seam { ..seam("dart", 10), waist: none }
  bodice = lace_over("bodice", [("front", :waist), ("dart", :bust)])
  gown = one_size([zipper, Seam { ..seam("front", 10), bust: none }, dart], [bodice])
  expect sections_altered(body(900, 710, 1000), gown) == ["zipper waist"]
  expect sections_altered(body(910, 710, 1000), gown) == ["dart bust", "front waist"]
}

test "a quote says when the search was cut short" {
  gown = one_size([seam("a", 10), seam("b", 10), seam("c", 10)])
  quote = advise(body(900, 720, 1000), gown, workroom, search_steps: 0).ranked[0]
  expect not quote.is_cheapest
  expect alterations_in(quote).sum(each => each.change.total_mm()) == 20
}

test "a search that's cut short doesn't charge for a seam that the others can do without" {
  gown = one_size([seam("front", 10), Seam { ..seam("zipper", 30), close_minutes: 90 }])
  quote = advise(body(900, 725, 1000), gown, workroom, search_steps: 0).ranked[0]
  expect ticket(quote).filter(line => not line.starts_with("Fitting")) == [
    "Open the zipper seam = 500",
    "Let out the zipper seam at the waist: 25 mm = 2000",
    "Close the zipper seam = 9000",
  ]
}

test "lace isn't lifted for a seam that the others can do without, even if the work is free" {
  gown = one_size([seam("front", 10), seam("back", 30)], [lace_over("sash", [("front", :waist)])])
  free = Workroom { ..workroom, sewing_rate: 0, lace_rate: 0 }
  quote = advise(body(900, 725, 1000), gown, free).ranked[0]
  expect ticket(quote).filter(line => not line.starts_with("Fitting")) == [
    "Open the back seam = 0",
    "Let out the back seam at the waist: 25 mm = 0",
    "Close the back seam = 0",
  ]
}

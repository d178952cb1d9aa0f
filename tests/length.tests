import /src/lace { Lace }
import /src/seams { Seam }
import /src/sizes { Level }
import ./samples {
  alterations_in, body, lace_and_fittings, lace_over, length_seam, quote_for, seam, ticket,
}

const hem_and_back: List<Seam> = [length_seam("hem", 20), seam("back", 30)]

test "the length is marked after the girth seams are closed, and lace over both is lifted once" {
  all_over = lace_over("all-over", [("back", :waist), ("hem", :length)])
  quote = quote_for(body(900, 725, 1000), hem_and_back, [all_over], length: 1515)
  expect ticket(quote) == [
    "Fitting: pin the changes = 1500",
    "Lift the all-over lace = 3000",
    "Open the back seam = 500",
    "Let out the back seam at the waist: 25 mm = 2000",
    "Fitting: try the basted seams = 1500",
    "Close the back seam = 1000",
    "Fitting: mark the length (lace still off: all-over) = 1500",
    "Open the hem seam = 500",
    "Lengthen the gown at the hem seam: 15 mm = 2000",
    "Close the hem seam = 1000",
    "Replace the all-over lace = 8000",
    "Fitting: try the finished gown = 1500",
  ]
}

test "lace is off for the basted fitting, and on when the length is marked" {
  border = lace_over("border", [("hem", :length)])
  pieces: List<Lace> = [border, lace_over("sash", [("back", :waist)])]
  quote = quote_for(body(900, 725, 1000), hem_and_back, pieces, length: 1515)
  expect lace_and_fittings(quote) == [
    "Fitting: pin the changes = 1500",
    "Lift the sash lace = 3000",
    "Fitting: try the basted seams = 1500",
    "Replace the sash lace = 8000",
    "Fitting: mark the length = 1500",
    "Lift the border lace = 3000",
    "Replace the border lace = 8000",
    "Fitting: try the finished gown = 1500",
  ]
}

test "a piece over a girth and the length keeps its place in each list, and holds up no other" {
  pieces: List<Lace> = [
    lace_over("border", [("hem", :length)]),
    lace_over("sash", [("back", :waist)]),
    lace_over("all-over", [("back", :waist), ("hem", :length)]),
    lace_over("edging", [("hem", :length), ("back", :hip)]),
    lace_over("bodice", [("back", :waist)]),
  ]

  quote = quote_for(body(900, 725, 1000), hem_and_back, pieces, length: 1515)
  expect lace_and_fittings(quote) == [
    "Fitting: pin the changes = 1500",
    "Lift the sash lace = 3000",
    "Lift the all-over lace = 3000",
    "Lift the bodice lace = 3000",
    "Fitting: try the basted seams = 1500",
    "Replace the bodice lace = 8000",
    "Replace the sash lace = 8000",
    "Fitting: mark the length (lace still off: all-over) = 1500",
    "Lift the border lace = 3000",
    "Lift the edging lace = 3000",
    "Replace the edging lace = 8000",
    "Replace the all-over lace = 8000",
    "Replace the border lace = 8000",
    "Fitting: try the finished gown = 1500",
  ]
}

test "a change of length alone is pinned, and neither basted nor marked" {
  expect ticket(quote_for(body(900, 700, 1000), hem_and_back, length: 1350)) == [
    "Fitting: pin the changes = 1500",
    "Open the hem seam = 500",
    "Shorten the gown at the hem seam: 150 mm = 2000",
    "Close the hem seam = 1000",
    "Fitting: try the finished gown = 1500",
  ]
}

test "a girth that's altered alone doesn't have the length marked" {
  quote = quote_for(body(900, 705, 1000), hem_and_back, length: 1510)
  expect not quote.tasks.any(task => task.work is :fitting(:marking))
}

test "length seams share a difference in proportion to their spare fabric or their limits" {
  seams: List<Seam> = [length_seam("hem", 20, 30), length_seam("waist", 10, 60)]
  lengthened = quote_for(body(900, 700, 1000), seams, length: 1524)
  shortened = quote_for(body(900, 700, 1000), seams, length: 1410)
  expect alterations_in(lengthened).map(each => each.change.total_mm()) == [16, 8]
  expect alterations_in(shortened).map(each => each.change.total_mm()) == [-30, -60]
}

test "lace that names a length seam covers it, whichever level it gives" {
  sash = lace_over("sash", [("waist", each(Level.all))])
  quote = quote_for(body(900, 700, 1000), [length_seam("waist", 0)], [sash], length: 1480)
  expect ticket(quote).has("Lift the sash lace = 3000")
}

import /gown { advise }
import /src/design { Gown }
import /src/lace { Lace }
import /src/quote { Quote }
import /src/seams { Seam }
import /src/sizes { Girth, Length, Level }
import ./samples { alterations_in, body, cut, lace_over, length_seam, one_size, seam, workroom }

// Quotes a gown that fits a waist of 700 mm and a length of 1500.
fn quote_for(waist: Girth, length: Length, seams: List<Seam>, pieces: List<Lace> = []) -> Quote {
  gown = Gown { ..one_size(seams, pieces), cuts: [cut("Standard", 1500)] }
  advise(body(900, waist, 1000), gown, workroom, length: length).ranked[0]
}

fn steps(quote: Quote) -> List<Text> { quote.tasks.map(task => task.description) }

test "the length is marked after the girth seams are closed, and lace over both is lifted once" {
  all_over = lace_over("all-over", [("back", :waist), ("hem", :length)])
  quote = quote_for(725, 1515, [length_seam("hem", 20), seam("back", 30)], [all_over])
  expect steps(quote) == [
    "Fitting: pin the changes",
    "Lift the all-over lace",
    "Open the back seam",
    "Let out the back seam at the waist: 25 mm",
    "Fitting: try the basted seams",
    "Close the back seam",
    "Fitting: mark the length (lace still off: all-over)",
    "Open the hem seam",
    "Lengthen the gown at the hem seam: 15 mm",
    "Close the hem seam",
    "Replace the all-over lace",
    "Fitting: try the finished gown",
  ]
}

// Returns the fittings and the work on lace, for a gown that's let out at the back and hemmed.
fn lace_steps(pieces: List<Lace>) -> List<Text> {
  quote = quote_for(725, 1515, [length_seam("hem", 20), seam("back", 30)], pieces)
  steps(quote).filter(step => step.starts_with("Fitting") or step.ends_with("lace"))
}

test "lace is off for the basted fitting, and on when the length is marked" {
  border = lace_over("border", [("hem", :length)])
  expect lace_steps([border, lace_over("sash", [("back", :waist)])]) == [
    "Fitting: pin the changes",
    "Lift the sash lace",
    "Fitting: try the basted seams",
    "Replace the sash lace",
    "Fitting: mark the length",
    "Lift the border lace",
    "Replace the border lace",
    "Fitting: try the finished gown",
  ]
}

test "a piece over a girth and the length keeps its place in each list, and holds up no other" {
  pieces: List<Lace> = [
    lace_over("border", [("hem", :length)]),
    lace_over("sash", [("back", :waist)]),
    lace_over("all-over", [("back", :waist), ("hem", :length)]),
    lace_over("edging", [("hem", :length), ("back", :hip)]),
    lace_over("bodice", [("back", :waist)]),
  ]

  expect lace_steps(pieces) == [
    "Fitting: pin the changes",
    "Lift the sash lace",
    "Lift the all-over lace",
    "Lift the bodice lace",
    "Fitting: try the basted seams",
    "Replace the bodice lace",
    "Replace the sash lace",
    "Fitting: mark the length (lace still off: all-over)",
    "Lift the border lace",
    "Lift the edging lace",
    "Replace the edging lace",
    "Replace the all-over lace",
    "Replace the border lace",
    "Fitting: try the finished gown",
  ]
}

test "a change of length alone is pinned, and neither basted nor marked" {
  expect steps(quote_for(700, 1350, [length_seam("hem", 20), seam("back", 30)])) == [
    "Fitting: pin the changes",
    "Open the hem seam",
    "Shorten the gown at the hem seam: 150 mm",
    "Close the hem seam",
    "Fitting: try the finished gown",
  ]
}

test "a girth that's altered alone doesn't have the length marked" {
  quote = quote_for(705, 1510, [length_seam("hem", 20), seam("back", 30)])
  expect not quote.tasks.any(task => task.work is :fitting(:marking))
}

test "length seams share a difference in proportion to their spare fabric or their limits" {
  seams: List<Seam> = [length_seam("hem", 20, 30), length_seam("waist", 10, 60)]
  expect alterations_in(quote_for(700, 1524, seams)).map(each => each.change.total_mm()) == [16, 8]
  expect alterations_in(quote_for(700, 1410, seams)).map(each => each.change.total_mm())
    == [-30, -60]
}

test "lace that names a length seam covers it, whichever level it gives" {
  sash = lace_over("sash", [("waist", each(Level.all))])
  expect steps(quote_for(700, 1480, [length_seam("waist", 0)], [sash])).has("Lift the sash lace")
}

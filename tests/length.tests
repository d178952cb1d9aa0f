import /gown { Quote, advise }
import /src/design { Gown }
import /src/lace { Lace }
import /src/seams { Seam }
import /src/sizes { Girth, Length, Level }
import ./samples { alterations_in, body, cut, lace_over, length_seam, one_size, seam, workroom }

// Quotes a gown that fits a waist of 700 mm and a length of 1500.
fn quote_for(waist: Girth, length: Length, seams: List<Seam>, pieces: List<Lace> = []) -> Quote {
  gown = Gown { ..one_size(seams, pieces), cuts: [cut("Standard", 1500)] }
  advise(body(900, waist, 1000), gown, workroom, length: length).ranked[0]
}

fn steps(quote: Quote) -> List<Text> { quote.tasks.map(task => task.description) }

test "the length is marked after the girth seams are closed, and lace over both is lifted once" {
  all_over = lace_over("all-over", [("back", :waist), ("hem", :length)])
  quote = quote_for(725, 1515, [length_seam("hem", 20), seam("back", 30)], [all_over])
  expect steps(quote) == [
    "Fitting: pin the changes",
    "Lift the all-over lace",
    "Open the back seam",
    "Let out the back seam at the waist: 25 mm",
    "Fitting: try the basted seams",
    "Close the back seam",
    "Fitting: mark the length",
    "Open the hem seam",
    "Lengthen the gown at the hem seam: 15 mm",
    "Close the hem seam",
    "Replace the all-over lace",
    "Fitting: try the finished gown",
  ]
}

test "a change of length alone is pinned, and neither basted nor marked" {
  expect steps(quote_for(700, 1350, [length_seam("hem", 20), seam("back", 30)])) == [
    "Fitting: pin the changes",
    "Open the hem seam",
    "Shorten the gown at the hem seam: 150 mm",
    "Close the hem seam",
    "Fitting: try the finished gown",
  ]
}

test "a girth that's altered alone doesn't have the length marked" {
  quote = quote_for(705, 1510, [length_seam("hem", 20), seam("back", 30)])
  expect not quote.tasks.any(task => task.work is :fitting(:marking))
}

test "length seams share a difference in proportion to their spare fabric or their limits" {
  seams: List<Seam> = [length_seam("hem", 20, 30), length_seam("waist", 10, 60)]
  expect alterations_in(quote_for(700, 1524, seams)).map(each => each.change.total_mm()) == [16, 8]
  expect alterations_in(quote_for(700, 1410, seams)).map(each => each.change.total_mm())
    == [-30, -60]
}

test "lace that names a length seam covers it, whichever level it gives" {
  sash = lace_over("sash", [("waist", each(Level.all))])
  expect steps(quote_for(700, 1480, [length_seam("waist", 0)], [sash])).has("Lift the sash lace")
}

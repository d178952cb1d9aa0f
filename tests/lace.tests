import /src/lace { Lace }
import /src/seams { Seam }
import ./samples { body, lace_and_fittings, lace_over, quote_for, seam }

const front_and_back: List<Seam> = [seam("front", 10), seam("back", 10)]

test "a piece over four alterations is charged once" {
  bodice =
    lace_over("bodice", [("front", :bust), ("back", :bust), ("front", :waist), ("back", :waist)])
  expect lace_and_fittings(quote_for(body(920, 720, 1000), front_and_back, [bodice])) == [
    "Fitting: pin the changes = 1500",
    "Lift the bodice lace = 3000",
    "Replace the bodice lace = 8000",
    "Fitting: try the finished gown = 1500",
  ]
}

test "a place that's listed twice is still charged once" {
  sash = lace_over("sash", [("back", :waist), ("back", :waist)])
  expect lace_and_fittings(quote_for(body(900, 720, 1000), front_and_back, [sash])) == [
    "Fitting: pin the changes = 1500",
    "Lift the sash lace = 3000",
    "Replace the sash lace = 8000",
    "Fitting: try the finished gown = 1500",
  ]
}

test "a piece stays on if its seam is only altered at another level" {
  skirt = lace_over("skirt", [("back", :hip)])
  expect lace_and_fittings(quote_for(body(920, 720, 1000), front_and_back, [skirt]))
    == ["Fitting: pin the changes = 1500", "Fitting: try the finished gown = 1500"]
}

test "the top piece comes off first and goes back last" {
  pieces: List<Lace> = [
    lace_over("top", [("back", :waist)]),
    lace_over("under", [("back", :waist)]),
  ]
  expect lace_and_fittings(quote_for(body(900, 720, 1000), front_and_back, pieces)) == [
    "Fitting: pin the changes = 1500",
    "Lift the top lace = 3000",
    "Lift the under lace = 3000",
    "Replace the under lace = 8000",
    "Replace the top lace = 8000",
    "Fitting: try the finished gown = 1500",
  ]
}

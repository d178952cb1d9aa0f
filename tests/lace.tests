import /gown { advise }
import /src/lace { Lace }
import /src/seams { Seam }
import /src/sizes { Measurements }
import ./samples { body, lace_over, one_size, seam, ticket, workroom }

fn lace_lines(bride: Measurements, pieces: List<Lace>) -> List<Text> {
  seams: List<Seam> = [seam("front", 10), seam("back", 10)]
  quote = advise(bride, one_size(seams, pieces), workroom).ranked[0]
  ticket(quote).filter(line => line.contains("lace"))
}

test "a piece over four alterations is charged once" {
  bodice =
    lace_over("bodice", [("front", :bust), ("back", :bust), ("front", :waist), ("back", :waist)])
  expect lace_lines(body(920, 720, 1000), [bodice])
    == ["Lift the bodice lace = 3000", "Replace the bodice lace = 8000"]
}

test "a place that's listed twice is still charged once" {
  sash = lace_over("sash", [("back", :waist), ("back", :waist)])
  expect lace_lines(body(900, 720, 1000), [sash]).size == 2
}

test "a piece stays on if its seam is only altered at another level" {
  expect lace_lines(body(920, 720, 1000), [lace_over("skirt", [("back", :hip)])]) == []
}

test "the top piece comes off first and goes back last" {
  expect lace_lines(body(900, 720, 1000), [
    lace_over("top", [("back", :waist)]),
    lace_over("under", [("back", :waist)]),
  ])
    == [
      "Lift the top lace = 3000",
      "Lift the under lace = 3000",
      "Replace the under lace = 8000",
      "Replace the top lace = 8000",
    ]
}

import /gown { advise }
import /src/alterations { Change }
import /src/seams { Seam }
import ./samples { alterations_in, body, one_size, seam, workroom }

fn waist_changes(waist: Int, seams: List<Seam>) -> List<Change> {
  quote = advise(body(900, u16(waist), 1000), one_size(seams), workroom).ranked[0]
  alterations_in(quote).map(alteration => alteration.change)
}

test "seams share a difference in proportion to their spare fabric" {
  expect waist_changes(724, [seam("front", 10), seam("back", 20)])
    == [:single(mm: 8), :single(mm: 16)]
}

test "no millimeter is lost to rounding" {
  expect waist_changes(725, [seam("a", 10), seam("b", 10), seam("c", 10)])
    == [:single(mm: 8), :single(mm: 8), :single(mm: 9)]
}

test "the left seam of a pair takes the odd millimeter, in either direction" {
  sides: List<Seam> = [seam("side", 10, is_pair: true)]
  expect waist_changes(719, sides) == [:pair(left_mm: 10, right_mm: 9)]
  expect waist_changes(681, sides) == [:pair(left_mm: -10, right_mm: -9)]
  expect waist_changes(701, sides) == [:pair(left_mm: 1, right_mm: 0)]
}

test "a seam with no spare fabric is never let out, but can be taken in" {
  expect waist_changes(705, [seam("front", 0), seam("back", 5)]) == [:single(mm: 5)]
  expect waist_changes(695, [seam("front", 0)]) == [:single(mm: -5)]
}

test "a size that already fits isn't altered" {
  expect waist_changes(700, [seam("back", 10)]) == []
}

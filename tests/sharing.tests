import /gown { advise }
import /src/alterations { Change }
import /src/labor { Workroom }
import /src/seams { Seam, Section }
import ./samples { alterations_in, body, one_size, seam, workroom }

fn waist_changes(waist: Int, seams: List<Seam>) -> List<Change> {
  quote = advise(body(900, u16(waist), 1000), one_size(seams), workroom).ranked[0]
  alterations_in(quote).map(alteration => alteration.change)
}

test "seams share a difference in proportion to their spare fabric" {
  expect waist_changes(724, [seam("front", 10), seam("back", 20)])
    == [:single(mm: 8), :single(mm: 16)]
}

test "a large difference is shared in proportion too" {
  expect waist_changes(790, [seam("front", 40), seam("back", 80)])
    == [:single(mm: 30), :single(mm: 60)]
}

test "seams that are taken in share by their limits, and a pair counts twice" {
  expect waist_changes(625, [seam("side", 0, is_pair: true), seam("back", 50)])
    == [:pair(left_mm: -25, right_mm: -25), :single(mm: -25)]
}

test "a seam with no take-in limit takes the whole difference, if it's altered at all" {
  unlimited = Section { spare_mm: 0, take_in_limit_mm: none, alter_minutes: 200 }
  gown = one_size([seam("front", 0), Seam { ..seam("back", 0), waist: unlimited }])

  quote = advise(body(900, 640, 1000), gown, workroom, search_steps: each(0, 1_000_000)).ranked[0]
  expect alterations_in(quote).map(each => each.change) == [:single(mm: -60)]
}

test "rounding doesn't pile up on the last seam" {
  // The exact shares are 9.5, 9.5, 9.5 and 28.5.
  expect waist_changes(757, [seam("a", 10), seam("b", 10), seam("c", 10), seam("d", 30)])
    == [:single(mm: 9), :single(mm: 10), :single(mm: 9), :single(mm: 29)]
}

test "a seam that isn't altered doesn't count toward the shares" {
  gown = one_size([seam("dart", 1), seam("a", 10), seam("b", 40), seam("c", 10)])
  quote = advise(body(900, 756, 1000), gown, Workroom { ..workroom, sewing_rate: 0 }).ranked[0]

  // The exact shares are 9.3, 37.3 and 9.3.
  expect alterations_in(quote).map(each => each.change.total_mm()) == [9, 37, 10]
}

test "no millimeter is lost to rounding" {
  expect waist_changes(725, [seam("a", 10), seam("b", 10), seam("c", 10)])
    == [:single(mm: 8), :single(mm: 8), :single(mm: 9)]
}

test "the left seam of a pair takes the odd millimeter, in either direction" {
  sides: List<Seam> = [seam("side", 10, is_pair: true)]
  expect waist_changes(719, sides) == [:pair(left_mm: 10, right_mm: 9)]
  expect waist_changes(681, sides) == [:pair(left_mm: -10, right_mm: -9)]
  expect waist_changes(701, sides) == [:pair(left_mm: 1, right_mm: 0)]
}

test "a seam with no spare fabric is never let out, but can be taken in" {
  expect waist_changes(705, [seam("front", 0), seam("back", 5)]) == [:single(mm: 5)]
  expect waist_changes(695, [seam("front", 0)]) == [:single(mm: -5)]
}

test "a size that already fits isn't altered" {
  expect waist_changes(700, [seam("back", 10)]) == []
}

import /gown { Advice, advise }
import /src/design { BadGown, Gown }
import /src/lace { Lace }
import /src/seams { Seam }
import ./samples { body, cut, lace_over, length_seam, one_size, seam, workroom }

fn try_on(gown: Gown) -> Advice { advise(body(900, 700, 1000), gown, workroom) }

test "a chart needs sizes, with different names" {
  gown = one_size([])
  expect try_on(Gown { ..gown, chart: [] }) fails :empty_chart
  expect try_on(Gown { ..gown, chart: gown.chart + gown.chart }) fails :repeated_size("10")
}

test "two cuts can't have one name, even if the bride gives no length" {
  cuts = [cut("Petite", 1400), cut("Tall", 1560), cut("Tall", 1600)]
  expect try_on(Gown { ..one_size([]), cuts }) fails :repeated_cut("Tall")
}

test "a bride's length needs cuts to compare it with" {
  expect advise(body(900, 700, 1000), one_size([]), workroom, length: 1450) fails :no_cuts
}

test "a seam can't be listed twice" {
  expect try_on(one_size([
    seam("back", 5),
    seam("front", 5),
    seam("back", 9),
  ])) fails :repeated_seam("back")
}

test "a length seam can't have the name of a seam of either kind" {
  other = each(seam("waist", 5), length_seam("waist", 9))
  expect try_on(one_size([other, length_seam("waist", 5)])) fails :repeated_seam("waist")
}

test "the name that's reported is the one that's repeated" {
  seams: List<Seam> = [seam("front", 5), seam("back", 5), seam("back", 5), seam("side", 5)]
  expect try_on(one_size(seams)) fails :repeated_seam("back")
}

test "a piece of lace can't be listed twice" {
  at_waist = lace_over("sash", [("back", :waist)])
  at_hip = lace_over("sash", [("back", :hip)])
  expect try_on(one_size([seam("back", 5)], [at_waist, at_hip])) fails :repeated_lace("sash")
}

test "each mistake is put in words" {
  mistakes: List<BadGown> = [
    :empty_chart,
    :repeated_size("10"),
    :repeated_seam("back"),
    :repeated_lace("sash"),
    :unknown_seam("sash", "Back"),
    :repeated_cut("Tall"),
    :no_cuts,
    :no_length_section("sash", "back"),
  ]

  expect mistakes.map(mistake => "{mistake}") == [
    "the chart has no sizes",
    "two sizes are named '10'",
    "two seams are named 'back'",
    "two pieces of lace are named 'sash'",
    "the lace 'sash' covers 'Back', but no seam has that name",
    "two cuts are named 'Tall'",
    "the bride's length is given, but the gown has no cuts",
    "the lace 'sash' covers 'back' at the length, but that seam has no length section",
  ]
}

test "lace has to lie over a seam that the gown has" {
  sash = lace_over("sash", [("back", :hip), ("Back", :waist)])
  expect try_on(one_size([seam("back", 5)], [sash])) fails :unknown_seam("sash", "Back")
}

test "lace can't name the length on a girth seam, or on a seam with no section at all" {
  back = each(seam("back", 5), Seam { ..length_seam("back", 5), length: none })
  pieces: List<Lace> = [
    lace_over("border", [("hem", :length)]),
    lace_over("sash", [("hem", :hip), ("back", :hip), ("back", :length)]),
  ]

  gown = one_size([length_seam("hem", 5), back], pieces)
  expect try_on(gown) fails :no_length_section("sash", "back")
}

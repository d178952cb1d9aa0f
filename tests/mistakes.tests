import /gown { Advice, advise }
import /src/design { BadGown, Gown }
import /src/lace { Lace }
import /src/seams { Seam }
import /src/sizes { ChartSize }
import ./samples { body, cut, lace_over, length_seam, one_size, seam, workroom }

fn try_on(gown: Gown) -> Advice { advise(body(900, 700, 1000), gown, workroom) }

test "a chart needs sizes, with different names" {
  gown = one_size([])
  expect try_on(Gown { ..gown, chart: [] }) fails :empty_chart
  expect try_on(Gown { ..gown, chart: gown.chart + gown.chart }) fails :repeated_size("10")
}

test "two cuts can't have one name, even if the bride gives no length" {
  cuts = [cut("Petite", 1400), cut("Tall", 1560), cut("Tall", 1600)]
  expect try_on(Gown { ..one_size([]), cuts }) fails :repeated_cut("Tall")
}

test "a bride's length needs cuts to compare it with" {
  expect advise(body(900, 700, 1000), one_size([]), workroom, length: 1450) fails :no_cuts
}

test "a seam can't be listed twice" {
  expect try_on(one_size([
    seam("back", 5),
    seam("front", 5),
    seam("back", 9),
  ])) fails :repeated_seam("back")
}

test "a length seam can't have the name of a seam of either kind" {
  other = each(seam("waist", 5), length_seam("waist", 9))
  expect try_on(one_size([other, length_seam("waist", 5)])) fails :repeated_seam("waist")
}

test "the name that's reported is the one that's repeated" {
  seams: List<Seam> = [seam("front", 5), seam("back", 5), seam("back", 5), seam("side", 5)]
  expect try_on(one_size(seams)) fails :repeated_seam("back")
}

test "a piece of lace can't be listed twice" {
  at_waist = lace_over("sash", [("back", :waist)])
  at_hip = lace_over("sash", [("back", :hip)])
  expect try_on(one_size([seam("back", 5)], [at_waist, at_hip])) fails :repeated_lace("sash")
}

test "each mistake is put in words" {
  mistakes: List<BadGown> = [
    :empty_chart,
    :repeated_size("10"),
    :repeated_seam("back"),
    :repeated_lace("sash"),
    :unknown_seam("sash", "Back"),
    :repeated_cut("Tall"),
    :no_cuts,
    :no_length_section("sash", "back"),
  ]

  expect mistakes.map(mistake => "{mistake}") == [
    "the chart has no sizes",
    "two sizes are named '10'",
    "two seams are named 'back'",
    "two pieces of lace are named 'sash'",
    "the lace 'sash' covers 'Back', but no seam has that name",
    "two cuts are named 'Tall'",
    "the bride's length is given, but the gown has no cuts",
    "the lace 'sash' covers 'back' at the length, but that seam has no length section",
  ]
}

test "lace has to lie over a seam that the gown has" {
  sash = lace_over("sash", [("back", :hip), ("Back", :waist)])
  expect try_on(one_size([seam("back", 5)], [sash])) fails :unknown_seam("sash", "Back")
}

test "lace can't name the length on a girth seam, or on a seam with no section at all" {
  back = each(seam("back", 5), Seam { ..length_seam("back", 5), length: none })
  pieces: List<Lace> = [
    lace_over("border", [("hem", :length)]),
    lace_over("sash", [("hem", :hip), ("back", :hip), ("back", :length)]),
  ]

  gown = one_size([length_seam("hem", 5), back], pieces)
  expect try_on(gown) fails :no_length_section("sash", "back")
}

// Spellings in one group are one name, and those in different groups aren't.
const spellings: List<List<Text>> = [
  ["side", "Side", "SIDE", " side", "side ", "  sIdE  "],
  ["sides"],
  ["si de", " Si De"],
  ["si  de"],
  ["side\t", " Side\t "],
  ["side\n"],
  ["side\u{a0}"],
  ["az", "AZ"],
  ["é"],
  ["É"],
  ["@["],
  ["`\{"],
  ["", "  "],
]

// Returns a gown for each of the four lists, with `names` in it, and the mistake if `last` repeats.
fn with_names(names: [Text], last: Str) -> List<(Gown, BadGown)> {
  gown = one_size([])
  chart = names.map(name => ChartSize { ..gown.chart[0], name })
  [
    (Gown { ..gown, chart }, :repeated_size(last)),
    (Gown { ..gown, cuts: names.map(name => cut(name, 1500)) }, :repeated_cut(last)),
    (Gown { ..gown, seams: names.map(name => seam(name, 5)) }, :repeated_seam(last)),
    (Gown { ..gown, lace: names.map(name => lace_over(name, [])) }, :repeated_lace(last)),
  ]
}

test "in any list, a name is a repeat just if it differs only in capitals or spaces at its ends" {
  group = each(spellings)
  for first in group {
    for last in spellings.flat_map(names => names) {
      for (gown, mistake) in with_names([first, "between", last], last) {
        expect gown.find_mistake() == if group.has(last) { some(mistake) } else { none }
      }
    }
  }
}

test "lace has to name its seam exactly, and tasks keep names as they're written" {
  seams: List<Seam> = [seam(" Back", 5)]
  expect try_on(one_size(seams, [lace_over("sash", [("Back", :waist)])])) fails :unknown_seam(
    "sash",
    "Back",
  )

  gown = one_size(seams, [lace_over("Sash ", [(" Back", :waist)])])
  tasks = advise(body(900, 705, 1000), gown, workroom).ranked[0].tasks
  expect tasks[1..3].map(task => task.description) == ["Lift the Sash  lace", "Open the  Back seam"]
}

import /gown { advise }
import /src/refusal { Shortfall }
import /src/seams { Seam, Section }
import /src/sizes { Measurements }
import ./samples { body, one_size, seam, workroom }

fn shortfalls(bride: Measurements, seams: List<Seam>) -> List<Shortfall> {
  advice = advise(bride, one_size(seams), workroom)
  expect advice.ranked.size + advice.refused.size == 1
  advice.refused.flat_map(refusal => refusal.shortfalls)
}

test "a size may use all of the spare fabric, but not a millimeter more" {
  seams: List<Seam> = [seam("side", 10, is_pair: true), seam("back", 5)]
  expect shortfalls(body(925, 725, 1025), seams) == []
  expect shortfalls(body(925, 726, 1025), seams)
    == [Shortfall { level: :waist, needed_mm: 26, available_mm: 25 }]
}

test "a refusal gives every level that rules the size out" {
  found = shortfalls(body(911, 670, 969), [seam("back", 10)])
  expect found.map(shortfall => "{shortfall}") == [
    "the bust would have to be let out by 11 mm, and the seams allow 10 mm",
    "the hip would have to be taken in by 31 mm, and the seams allow 30 mm",
  ]
}

test "a refusal by one millimeter says which way the gown would have to go" {
  expect shortfalls(body(901, 699, 1000), []).map(shortfall => "{shortfall}") == [
    "the bust would have to be let out by 1 mm, and the seams allow 0 mm",
    "the waist would have to be taken in by 1 mm, and the seams allow 0 mm",
  ]
}

test "spare fabric at one level is no help at another" {
  dart = Seam { ..seam("dart", 50), hip: none }
  expect shortfalls(body(900, 700, 1001), [dart])
    == [Shortfall { level: :hip, needed_mm: 1, available_mm: 0 }]
}

test "a seam with no limit can be taken in by any amount" {
  back = Seam {
    ..seam("back", 0),
    waist: Section { spare_mm: 0, take_in_limit_mm: none, alter_minutes: 20 },
  }

  expect shortfalls(body(900, 1, 1000), [back]) == []
}

test "a size that already fits needs no seams" { expect shortfalls(body(900, 700, 1000), []) == [] }

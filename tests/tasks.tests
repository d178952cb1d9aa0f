import /gown { advise }
import /src/labor { Workroom, price }
import /src/seams { Seam }
import /src/sizes { Measurements }
import ./samples { body, lace_over, one_size, quote_for, seam, ticket, workroom }

const sides: List<Seam> = [seam("side", 15, is_pair: true)]

fn fitting_count(bride: Measurements) -> Int {
  quote_for(bride, sides).tasks.count(task => task.work is :fitting(_))
}

test "a seam is opened and closed once, around all of its alterations" {
  quote = quote_for(body(925, 700, 990), sides)
  expect ticket(quote) == [
    "Fitting: pin the changes = 1500",
    "Open the side seams = 500",
    "Let out the side seams at the bust: 13 mm left, 12 mm right = 2000",
    "Take in the side seams at the hip: 5 mm left, 5 mm right = 2000",
    "Fitting: try the basted seams = 1500",
    "Close the side seams = 1000",
    "Fitting: try the finished gown = 1500",
  ]

  expect quote.price_cents == 10_000
}

test "each task takes the minutes that the gown or the workroom gives for it" {
  gown = one_size([seam("back", 30)], [lace_over("sash", [("back", :waist)])])
  quote = advise(body(900, 725, 1000), gown, Workroom { ..workroom, fitting_minutes: 45 }).ranked[0]
  expect quote.tasks.map(task => "{task.minutes} min, {task.price_cents}: {task.description}") == [
    "45 min, 2250: Fitting: pin the changes",
    "15 min, 3000: Lift the sash lace",
    "5 min, 500: Open the back seam",
    "20 min, 2000: Let out the back seam at the waist: 25 mm",
    "45 min, 2250: Fitting: try the basted seams",
    "10 min, 1000: Close the back seam",
    "40 min, 8000: Replace the sash lace",
    "45 min, 2250: Fitting: try the finished gown",
  ]
}

test "a size that already fits is only tried on" {
  expect ticket(quote_for(body(900, 700, 1000), sides)) == ["Fitting: try the finished gown = 1500"]
}

test "a large change in either direction adds a fitting" {
  expect fitting_count(body(920, 680, 1020)) == 2
  expect fitting_count(body(921, 700, 1000)) == 3
  expect fitting_count(body(900, 721, 1000)) == 3
  expect fitting_count(body(900, 700, 979)) == 3
}

test "a price is rounded to the nearest cent" {
  expect price(1, 89) == 1
  expect price(1, 90) == 2
  expect price(65_535, 4_294_967_295) == 4_691_178_027_964
}

import /gown { Quote, advise }
import /src/labor { price }
import /src/sizes { Measurements }
import ./samples { body, one_size, seam, ticket, workroom }

fn quote_for(bride: Measurements) -> Quote {
  advise(bride, one_size([seam("side", 15, is_pair: true)]), workroom).ranked[0]
}

fn fitting_count(bride: Measurements) -> Int {
  quote_for(bride).tasks.count(task => task.work is :fitting(_))
}

test "a seam is opened and closed once, around all of its alterations" {
  quote = quote_for(body(925, 700, 990))
  expect ticket(quote) == [
    "Fitting: pin the changes = 1500",
    "Open the side seams = 500",
    "Let out the side seams at the bust: 13 mm left, 12 mm right = 2000",
    "Take in the side seams at the hip: 5 mm left, 5 mm right = 2000",
    "Fitting: try the basted seams = 1500",
    "Close the side seams = 1000",
    "Fitting: try the finished gown = 1500",
  ]

  expect quote.price_cents == 10_000
}

test "a size that already fits is only tried on" {
  expect ticket(quote_for(body(900, 700, 1000))) == ["Fitting: try the finished gown = 1500"]
}

test "a large change in either direction adds a fitting" {
  expect fitting_count(body(920, 680, 1020)) == 2
  expect fitting_count(body(900, 721, 1000)) == 3
  expect fitting_count(body(900, 700, 979)) == 3
}

test "a price is rounded to the nearest cent" {
  expect price(1, 89) == 1
  expect price(1, 90) == 2
  expect price(65_535, 4_294_967_295) == 4_691_178_027_964
}

import random

fn option(gap: Size, room: Size, price: Size, overheads: List<Size> = []) -> Candidate {
  Candidate { gap, room, price, overheads }
}

// Returns what the chosen candidates cost, or none if they leave a gap.
fn price_of(puzzle: Puzzle, chosen: [Size]) -> Int? {
  picked = chosen.map(at => puzzle.candidates[at])
  for at, gap in puzzle.gaps {
    if picked.sum(each => if each.gap == at { Int(each.room) } else { 0 }) < gap { return none }
  }

  var total = picked.sum(each => Int(each.price))
  for at, price in puzzle.overhead_prices {
    if picked.any(each => each.overheads.has(at)) { total += price }
  }

  total
}

fn cheapest_of_every_subset(puzzle: Puzzle) -> Int? {
  all: List<Size> = List.filled_by(puzzle.candidates.size, at => at)
  subsets = List.filled_by(1 << all.size, bits => all.filter(at => ((bits >> at) & 1) == 1))
  subsets.filter_map(chosen => price_of(puzzle, chosen)).min()
}

fn random_puzzle(seed: u64) -> Puzzle {
  var rng = random.new(seed), candidates = List<Candidate>()
  for _ in 0..rng.below(11) {
    var overheads = List<Size>()
    for overhead in 0..4 {
      if rng.below(3) == 0 { overheads.push(overhead) }
    }

    candidates.push(option(rng.below(3), 1 + rng.below(9), rng.below(9), overheads))
  }

  var gaps = List<Size>(), overhead_prices = List<Size>()
  for gap in 0..3 {
    gaps.push(
      rng.below(1 + candidates.sum(each => if each.gap == gap { Int(each.room) } else { 0 }))
    )
  }

  for _ in 0..4 { overhead_prices.push(rng.below(20)) }
  Puzzle { gaps, candidates, overhead_prices }
}

// Makes the rooms wide, and the candidates so dear that a few cents are a tiny part of any price.
fn magnified(puzzle: Puzzle) -> Puzzle {
  Puzzle {
    gaps: puzzle.gaps.map(gap => Size(gap * 20)),
    candidates: puzzle.candidates.map(each => Candidate {
      ..each,
      room: each.room * 20,
      price: each.price + 1_000_000_000_000,
    }),
    overhead_prices: puzzle.overhead_prices,
  }
}

test "an overhead that's too dear for either gap is worth paying for both" {
  puzzle = Puzzle {
    gaps: [5, 5],
    candidates: [option(0, 5, 8), option(1, 5, 8), option(0, 5, 1, [0]), option(1, 5, 1, [0])],
    overhead_prices: [10],
  }

  expect solve(puzzle, 1000) == Solution { chosen: [2, 3], is_cheapest: true }
  expect solve(puzzle, 0) == Solution { chosen: [0, 1], is_cheapest: false }
}

test "of two candidates that are each needless while the other stays, the worse value is dropped" {
  puzzle = Puzzle {
    gaps: [25],
    candidates: [option(0, 10, 9), option(0, 10, 5), option(0, 20, 30)],
    overhead_prices: [],
  }

  expect solve(puzzle, 0) == Solution { chosen: [1, 2], is_cheapest: false }
}

test "of two solutions at the lowest price, a finished search gives the first that it comes to" {
  puzzle = Puzzle {
    gaps: [10],
    candidates: [option(0, 10, 8), option(0, 10, 0, [0]), option(0, 10, 0, [0])],
    overhead_prices: [8],
  }

  expect solve(puzzle, 1000) == Solution { chosen: [0], is_cheapest: true }
}

test "a finished search's answer doesn't give way to one that only tied by dropping a candidate" {
  puzzle = Puzzle {
    gaps: [10],
    candidates: [option(0, 6, 3), option(0, 10, 8), option(0, 4, 5)],
    overhead_prices: [],
  }

  // It first comes to candidates 0 and 1, and drops 0.
  expect solve(puzzle, 0) == Solution { chosen: [1], is_cheapest: false }
  expect solve(puzzle, 1000) == Solution { chosen: [0, 2], is_cheapest: true }
}

test "no subset is cheaper than the solution" (seed: u64) {
  puzzle = random_puzzle(seed)
  solution = solve(puzzle, 1_000_000)
  expect solution.is_cheapest
  expect price_of(puzzle, solution.chosen) == cheapest_of_every_subset(puzzle)
}

test "a cent is saved however large the numbers are" (seed: u64) {
  puzzle = magnified(random_puzzle(seed))
  solution = solve(puzzle, 1_000_000_000)
  expect solution.is_cheapest
  expect price_of(puzzle, solution.chosen) == cheapest_of_every_subset(puzzle)
}

test "a wide gap uses up more steps, since it takes longer to price" {
  narrow = Puzzle { gaps: [2], candidates: List.filled(4, option(0, 1, 5)), overhead_prices: [] }
  expect solve(narrow, 30).is_cheapest
  expect not solve(magnified(narrow), 30).is_cheapest
}

test "a search that's cut short still fills every gap, and says so" (seed: u64, step_limit: u8) {
  puzzle = random_puzzle(seed)
  solution = solve(puzzle, step_limit)
  price = price_of(puzzle, solution.chosen)
  expect price is not none
  if solution.is_cheapest { expect price == cheapest_of_every_subset(puzzle) }
}

test "each step more leaves the price as it was, or lowers it" (seed: u64) {
  puzzle = random_puzzle(seed)
  var step_limit = 0, solution = solve(puzzle, 0)
  while not solution.is_cheapest {
    step_limit += 1
    longer = solve(puzzle, step_limit)
    expect price_of(puzzle, longer.chosen) is some(now)
      and price_of(puzzle, solution.chosen) is some(before)
      and now <= before
    solution = longer
  }
}

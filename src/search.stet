// Finds the cheapest set of candidates that fills every gap, by branch and bound.
//
// The gaps can't be solved one at a time, because an overhead that's paid for one is free for the
// others. That makes this a form of set cover, whose worst cases take exponential time, so the
// caller limits the steps.

part proofs/search

import ./rules { is_rising }

// Something that fills up to `room` of one gap.
pub data Candidate {
  // A position in the puzzle's `gaps`.
  gap: Size,
  room: Size,
  price: Size,
  // Positions in the puzzle's `overhead_prices`, with none repeated.
  overheads: List<Size>,
}

pub data Puzzle {
  gaps: List<Size>,
  candidates: List<Candidate>,
  // An overhead is paid once, if any chosen candidate needs it.
  overhead_prices: List<Size>,
}

pub data Solution {
  // Positions in the puzzle's `candidates`.
  chosen: List<Size>,
  // This is false if the steps ran out before a cheaper solution was ruled out.
  is_cheapest: Bool,
}

pub spec fn room_for(candidates: [Candidate], gap: Int) -> Int {
  candidates.sum(candidate => if candidate.gap == gap { candidate.room } else { 0 })
}

pub spec fn room_at(candidates: [Candidate], at: Int, gap: Int) -> Int {
  candidate = candidates.get(at) else return 0
  if candidate.gap == gap { candidate.room } else { 0 }
}

pub spec fn room_chosen(candidates: [Candidate], chosen: [Size], gap: Int) -> Int {
  chosen.sum(at => room_at(candidates, at, gap))
}

pub spec fn is_solvable(puzzle: Puzzle) -> Bool {
  every at, gap in puzzle.gaps { gap <= room_for(puzzle.candidates, at) }
}

// The chosen candidates fill every gap, and none is counted twice.
pub spec fn is_solution(puzzle: Puzzle, chosen: [Size]) -> Bool {
  (every at in chosen { at < puzzle.candidates.size })
    and chosen.all_distinct(at => at)
    and every at, gap in puzzle.gaps { gap <= room_chosen(puzzle.candidates, chosen, at) }
}

// Without the candidate at `at`, the other chosen ones wouldn't fill its gap.
pub spec fn is_needed(puzzle: Puzzle, chosen: [Size], at: Int) -> Bool {
  candidate = puzzle.candidates.get(at) else return false
  gap = puzzle.gaps.get(candidate.gap) else return false
  room_chosen(puzzle.candidates, chosen, candidate.gap) - candidate.room < gap
}

// Returns a solution that needs all of its candidates, however few steps it's given. More steps
// never give a dearer one, since the limit only decides where the same search stops.
pub fn solve(puzzle: Puzzle, step_limit: Size) -> Solution {
  proved require is_solvable(puzzle)
  claim is_solution(puzzle, result.chosen)
  claim every at in result.chosen { is_needed(puzzle, result.chosen, at) }

  var search = Search.new(puzzle), best: Best? = none, next = 0
  loop {
    // Once there's a solution, each pass either spends a step or takes back a choice.
    decreases (
      if best is none { 1 + search.candidates.size - next } else { 0 },
      max(step_limit - search.steps, 0),
      search.chosen.size,
    )
    invariant search.is_of(puzzle)
    invariant 0 <= next <= search.candidates.size and every at in search.chosen { at < next }

    // Nothing is undone before the first solution, so the search can't end without one.
    invariant if best is some(so_far) {
      is_solution(puzzle, so_far.answer)
    } else {
      search.can_finish(next)
    }

    // Wherever the search stops, there's nothing left to drop from its answer.
    invariant if best is some(so_far) {
      every at in so_far.answer { is_needed(puzzle, so_far.answer, at) }
    }

    spec start = search

    if search.missing.all(amount => amount <= 0) {
      // A tie isn't taken, so a search that finishes ends on the first of the cheapest solutions.
      if best is not some(so_far) or search.price < so_far.price_to_beat {
        proof filled_is_solution(search, puzzle)
        var answer = without_needless(search.chosen.map(at => search.order[at]), puzzle)

        // An earlier solution may have had more to drop, and so still be the cheaper one. If it
        // only ties, it gives way, so that it doesn't change what a finished search ends on.
        if best is some(earlier) and puzzle.price(earlier.answer) < puzzle.price(answer) {
          answer = earlier.answer
        }

        best = Best { answer, price_to_beat: search.price }
      }
    } else if search.find_useful(next) is some(at) {
      // The first descent takes whatever is useful, so it always ends at a solution.
      var is_promising = true
      if best is some(so_far) {
        if search.steps >= step_limit {
          return Solution { chosen: so_far.answer, is_cheapest: false }
        }

        is_promising = search.least_price(at) is some(least) and least < so_far.price_to_beat
      }

      if is_promising {
        proof room_splits_at(search, next, at)
        search.choose(at)

        // Once there's a solution, each choice uses up some of the steps that were left.
        prove best is none or start.steps < min(search.steps, step_limit)
        next = at + 1
        continue
      }
    }

    // Go back to the latest choice, and try doing without it.
    undone = search.undo() else break
    next = undone + 1
  }

  // This step shows that the panic can't happen.
  prove best is not none
  chosen = best?.answer else panic("the first descent ends at a solution")
  Solution { chosen, is_cheapest: true }
}

// The best that the search has found so far, in two senses. They may come from different solutions.
type Best {
  // The solution that was cheapest once its needless candidates were dropped, and without them.
  answer: List<Size>,
  // The lowest price of any solution as it was found, with nothing dropped. The answer's own price
  // would be a valid bound too, and a tighter one. But then dropping would steer the search, and
  // change both where the steps run out and which of two equally cheap solutions is given.
  price_to_beat: Int,
}

fn Puzzle.price(self, chosen: [Size]) -> Int {
  var price = 0, is_paid = List.filled(@overhead_prices.size, false)
  for at in chosen {
    price += @candidates[at].price
    for overhead in @candidates[at].overheads {
      if not is_paid[overhead] { price += @overhead_prices[overhead] }
      is_paid[overhead] = true
    }
  }

  price
}

// A later choice can make an earlier one needless.
fn without_needless(take chosen: List<Size>, puzzle: Puzzle) -> List<Size> {
  proved require is_solution(puzzle, chosen)
  claim is_solution(puzzle, result)
  claim every at in result { is_needed(puzzle, result, at) }

  var surplus = puzzle.gaps.map(gap => -Int(gap))
  for done, at in chosen {
    invariant is_surplus(surplus, puzzle, chosen[..done])

    surplus[puzzle.candidates[at].gap] += puzzle.candidates[at].room
  }

  // The search chose the best value first, so this drops the worst first.
  for i in reverse 0..chosen.size {
    // Every gap stays filled. A surplus only shrinks, so a candidate that was kept stays needed.
    invariant i <= chosen.size and is_solution(puzzle, chosen)
    invariant is_surplus(surplus, puzzle, chosen)
    invariant every j in i..chosen.size { is_needed(puzzle, chosen, chosen[j]) }

    candidate = puzzle.candidates[chosen[i]]
    if candidate.room <= surplus[candidate.gap] {
      surplus[candidate.gap] -= candidate.room
      _ = chosen.remove(i)
    }
  }

  chosen
}

// A partial solution.
type Search {
  // The puzzle's candidates in the order that they're tried, and the position that each had there.
  candidates: List<Candidate>,
  order: List<Size>,
  overhead_prices: List<Size>,
  // The positions in `candidates` that have been chosen, in rising order.
  chosen: List<Size> = [],
  // What's left of each gap. It's negative if there's room to spare.
  missing: List<Int>,
  // How many of the chosen candidates need each overhead.
  users: List<Int>,
  price: Int = 0,
  steps: Int = 0,
}

fn Search.new(puzzle: Puzzle) -> Search {
  proved require is_solvable(puzzle)
  claim result.is_of(puzzle) and result.chosen.is_empty() and result.can_finish(0)

  // The widest gap goes first, since it tends to decide which overheads are paid. Within a gap, the
  // best value goes first, so that an early solution rules out many others.
  var order: List<Size> = List.filled_by(puzzle.candidates.size, at => at)
  order.sort_by(at => {
    candidate = puzzle.candidates[at]
    gap = puzzle.gaps[candidate.gap]
    price_alone =
      candidate.price + candidate.overheads.sum(each => Int(puzzle.overhead_prices[each]))
    (-gap, candidate.gap, F64(price_alone) / F64(min(candidate.room, gap)))
  })

  Search {
    candidates: order.map(at => puzzle.candidates[at]),
    order,
    overhead_prices: puzzle.overhead_prices,
    missing: puzzle.gaps.map(gap => Int(gap)),
    users: List.filled(puzzle.overhead_prices.size, 0),
  }
}

// Returns the first candidate, starting at `from`, whose gap isn't filled yet.
fn Search.find_useful(self, from: Int) -> Size? {
  proved require 0 <= from <= @candidates.size
  claim if result is some(at) { from <= at < @candidates.size }
  claim every gap, amount in @missing {
    amount <= 0 or room_for(@candidates[from..result else @candidates.size], gap) == 0
  }

  for at in from..@candidates.size {
    if @missing[@candidates[at].gap] > 0 { return at }
  }

  none
}

fn Search.choose(edit self, at: Size) {
  candidate = @candidates[at]
  @chosen.push(at)
  @missing[candidate.gap] -= candidate.room
  @price += candidate.price
  for overhead in candidate.overheads {
    if @users[overhead] == 0 { @price += @overhead_prices[overhead] }
    @users[overhead] += 1
  }
}

// Takes back the latest choice, and returns it.
fn Search.undo(edit self) -> Size? {
  at = try @chosen.pop()
  candidate = @candidates[at]
  @missing[candidate.gap] += candidate.room
  @price -= candidate.price
  for overhead in candidate.overheads {
    @users[overhead] -= 1
    if @users[overhead] == 0 { @price -= @overhead_prices[overhead] }
  }

  at
}

// Returns a price that no solution can beat if it adds only candidates at `from` or later. Returns
// none if those can't fill the gaps.
//
// Each unpaid overhead is split among the candidates that need it in the first gap that has any.
// No choice is then charged more than it would really cost, and the gaps can be priced separately.
fn Search.least_price(edit self, from: Size) -> Int? {
  proved require from < @candidates.size and @candidates[from].gap < @missing.size
  claim @steps >= old @steps
  claim if @missing[@candidates[from].gap] > 0 { @steps > old @steps }

  var least = @price, gaps_priced = 0
  var is_charged = @users.map(count => count > 0)
  for done, group in @candidates[from..].chunks_by(candidate => candidate.gap) {
    invariant @steps >= old @steps
    invariant if done > 0 and @missing[@candidates[from].gap] > 0 { @steps > old @steps }

    missing = @missing[group[0].gap]
    if missing <= 0 { continue }

    var sharers = List.filled(is_charged.size, 0)
    for candidate in group {
      for overhead in candidate.overheads {
        if not is_charged[overhead] { sharers[overhead] += 1 }
      }
    }

    // This is the knapsack table of the least that it costs to fill each amount.
    var to_fill = List.filled(missing + 1, unfillable)
    to_fill[0] = 0
    for candidate in group {
      var price = Int(candidate.price)
      for overhead in candidate.overheads {
        if sharers[overhead] > 0 { price += @overhead_prices[overhead] / sharers[overhead] }
      }

      for amount in reverse 1..to_fill.size {
        to_fill[amount] = min(to_fill[amount], to_fill[max(amount - candidate.room, 0)] + price)
      }

      @steps += missing + candidate.overheads.size
    }

    for overhead, count in sharers {
      if count > 0 { is_charged[overhead] = true }
    }

    @steps += sharers.size
    if to_fill[missing] == unfillable { return none }
    least += to_fill[missing]
    gaps_priced += 1
  }

  if gaps_priced == @missing.count(amount => amount > 0) { least } else { none }
}

// This is above any real price, and low enough that a price can be added to it.
const unfillable = 1 << 62

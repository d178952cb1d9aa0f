// Why the search always finds a solution, and needs all of it.

part of search

// The search has the puzzle's candidates, and knows what its choices leave of each gap.
spec fn Search.is_of(self, puzzle: Puzzle) -> Bool {
  is_reordering(@candidates, puzzle.candidates, @order)
    and is_rising(@chosen)
    and (every at in @chosen { at < @candidates.size })
    and @missing.size == puzzle.gaps.size
    and every gap, amount in @missing {
      amount == puzzle.gaps[gap] - room_chosen(@candidates, @chosen, gap)
    }
}

spec fn is_reordering(sorted: [Candidate], original: [Candidate], order: [Size]) -> Bool {
  order.size == original.size
    and sorted.size == original.size
    and order.all_distinct(at => at)
    and every i, at in order { at < original.size and sorted[i] == original[at] }
}

// The candidates at `from` or later have room for all that's missing.
spec fn Search.can_finish(self, from: Int) -> Bool {
  0 <= from <= @candidates.size
    and every gap, amount in @missing { amount <= room_for(@candidates[from..], gap) }
}

// `surplus` is how much more room the chosen candidates have than each gap needs.
spec fn is_surplus(surplus: [Int], puzzle: Puzzle, chosen: [Size]) -> Bool {
  surplus.size == puzzle.gaps.size and every gap, amount in surplus {
    amount == room_chosen(puzzle.candidates, chosen, gap) - puzzle.gaps[gap]
  }
}

proof fn filled_is_solution(search: Search, puzzle: Puzzle) {
  require search.is_of(puzzle), every amount in search.missing { amount <= 0 }
  claim is_solution(puzzle, search.chosen.map(at => search.order[at]))
}

// The room that's left lies before a candidate, in it, or after it.
proof fn room_splits_at(search: Search, from: Int, at: Int) {
  require 0 <= from <= at < search.candidates.size
  claim every gap: Int {
    room_for(search.candidates[from..], gap)
      == room_for(search.candidates[from..at], gap)
        + room_at(search.candidates, at, gap)
        + room_for(search.candidates[at + 1..], gap)
  }
}

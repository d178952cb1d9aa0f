// Lemmas about the terms in gown.stet.

part of gown

// The best of a size's quotes is as sound as they are, and leads them in the order of the cuts.
proof fn best_stands_for_all(
  goal: Goal,
  cuts: [Cut?],
  gown: Gown,
  workroom: Workroom,
  quotes: [Quote],
  best: Quote,
) {
  require is_best_of(goal, quotes, best)
  require every quote in quotes { is_sound(goal, gown, workroom, quote) }
  require every j in 0..quotes.size {
    every i in 0..j { appears_before(cuts, quotes[i].cut, quotes[j].cut) }
  }

  claim is_sound(goal, gown, workroom, best)
  claim any quote in quotes { quote.size == best.size and quote.cut == best.cut }
  claim every quote in quotes {
    lead_over_cut(goal, best, quote) >= 0 and (quote.is_cheapest or not best.is_cheapest)
  }

  claim every quote in quotes {
    lead_over_cut(goal, best, quote) > 0
      or quote.cut == best.cut
      or appears_before(cuts, best.cut, quote.cut)
  }
}

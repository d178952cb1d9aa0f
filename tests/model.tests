// Checks `advise` on random orders against the plain model.

import /gown { Advice, advise, default_search_steps }
import ./model/orders { Scale, each_order, random_order }
import ./model/plain { Order, pick_of }

fn advice_for(order: Order, search_steps: Size = default_search_steps) -> Advice {
  advise(order.bride, order.gown, order.workroom, search_steps, order.length)
}

test "each size is refused, or quoted at the lowest possible price" (seed: u64) {
  order = each_order(seed)
  advice = advice_for(order)
  offers = order.offers()
  for size in order.gown.chart {
    quote = advice.ranked.first_where(each => each.size == size)
    best = offers.first_where(offer => offer.0.size == size)
    expect quote?.price_cents == best?.1 and quote?.cut == best?.0.cut
    expect advice.refused.any(refusal => refusal.size == size) == (quote is none)
  }

  expect advice.ranked.size + advice.refused.size == order.gown.chart.size
  expect advice.ranked.map(quote => quote.total_cents).is_sorted()
  picks = advice.ranked.map(pick_of)
  expect picks == offers.map(offer => offer.0).filter(pick => picks.has(pick))
}

test "if no cut can reach the length, every refusal ends with the least miss" (seed: u64) {
  order = each_order(seed)
  for refusal in advice_for(order).refused {
    last = refusal.shortfalls[refusal.shortfalls.size - 1]
    expect order.length_reason(refusal.size) == if last.level == :length { "{last}" } else { none }
  }
}

test "a quote can be sewn as written, however short the search" (seed: u64, search_steps: u8) {
  order = each_order(seed)
  for quote in advice_for(order, search_steps).ranked { order.sew(quote) }
}

test "each piece of lace comes off and goes back along with the seams beneath it" (seed: u64) {
  order = each_order(seed)
  for quote in advice_for(order).ranked {
    expect quote.tasks.map(task => task.work) == order.expected_order_of_work(quote)
  }
}

test "each task's words say what it does" (seed: u64) {
  order = each_order(seed)
  for quote in advice_for(order).ranked {
    for task in quote.tasks { expect task.description == order.wording(quote, task.work) }
  }
}

test "a quote that says it's the cheapest is, however short the search" (
  seed: u64,
  search_steps: u8,
) {
  order = each_order(seed)
  for quote in advice_for(order, search_steps).ranked.filter(each => each.is_cheapest) {
    totals = order.picks(quote.size)
      .filter_map(pick => order.lowest_price(pick).map(price => pick.total(price)))
    expect quote.total_cents == totals.min()
  }
}

test "more search steps never raise a size's total" (seed: u64) {
  order = each_order(seed)
  var before = advice_for(order, 0).ranked, search_steps = 1
  while before.any(quote => not quote.is_cheapest) {
    after = advice_for(order, search_steps).ranked
    for quote in before {
      expect after.any(each => each.size == quote.size and each.total_cents <= quote.total_cents)
    }

    before = after
    search_steps *= 2
  }
}

test "the random orders have both refusals and quotes with lace" {
  scale = each(Scale.all)
  var refused = 0, with_lace = 0
  for seed in 0..100 {
    order = random_order(u64(seed), scale, has_cuts: false)
    advice = advice_for(order)
    refused += advice.refused.size
    with_lace += advice.ranked.count(quote => quote.tasks.any(task => task.work is :lift_lace(_)))
  }

  expect refused > 50 and with_lace > 50
}

test "the random lengths are out of reach, left alone, and altered along with a girth" {
  scale = each(Scale.all)
  var out_of_reach = 0, left_alone = 0, marked = 0
  for seed in 0..100 {
    order = random_order(u64(seed), scale, has_cuts: true)
    if order.length_reason(order.gown.chart[0]) is not none { out_of_reach += 1 }
    quotes = advice_for(order).ranked.filter(quote => quote.cut is not none)
    left_alone += quotes.count(quote => order.needed(pick_of(quote), :length) == 0)
    marked += quotes.count(quote => quote.tasks.any(task => task.work is :fitting(:marking)))
  }

  expect out_of_reach > 10 and left_alone > 10 and marked > 10
}

test "the random quotes that are marked have lace over a girth, the length, and both" {
  scale = each(Scale.all)
  var seen = List<(Bool, Bool)>()
  for seed in 0..300 {
    order = random_order(u64(seed), scale, has_cuts: true)
    for quote in advice_for(order).ranked {
      if quote.tasks.any(task => task.work is :fitting(:marking)) {
        seen += order.gown.lace.map(piece => order.lies_over(quote, piece))
      }
    }
  }

  for kind in [(true, false), (false, true), (true, true)] {
    expect seen.count(each => each == kind) > 10
  }
}

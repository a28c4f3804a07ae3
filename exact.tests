import ./input { Ranking }
import ./tests/helpers/inputs
import ./tests/helpers/model
import ./tests/helpers/tallies { tally }

test "a circle is broken at its weakest majority" {
  circle =
    tally([Ranking<Int>.of([0, 1], 5), Ranking<Int>.of([1, 2], 2), Ranking<Int>.of([2, 0], 4)])
  expect best_order(circle.majorities) == [2, 0, 1]
}

test "a margin as large as an Int holds is handled" {
  expect best_order(tally([Ranking<Int>.of([0, 1], Int.max_value())]).majorities) == [0, 1]
}

test "the order is as good as the best of all permutations" (seed: u64) {
  rankings = inputs.random_rankings(seed, 6)
  totals = tally(rankings)
  order = best_order(totals.majorities).map(number => totals.items[number])
  expect order.sorted() == model.items_of(rankings)
  expect model.disagreement(order, rankings) == model.least_disagreement(rankings)
}

test "an item's extremes are best orders, and no other puts it earlier or later" (seed: u64) {
  rankings = inputs.random_rankings(seed, 6)
  totals = tally(rankings)
  best_orders = model.best_orders(rankings)
  found = extremes(totals.majorities)
  for number, item in totals.items {
    earliest = found[number].earliest.order.map(other => totals.items[other])
    latest = found[number].latest.order.map(other => totals.items[other])
    expect best_orders.has(earliest) and best_orders.has(latest)

    reached = best_orders.map(order => model.place_in(order, item))
    expect model.place_in(earliest, item) == reached.min()
    expect model.place_in(latest, item) == reached.max()
  }
}

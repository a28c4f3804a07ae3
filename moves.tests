import ./input { Ranking }
import ./majorities { tally }
import ./tests/model

test "an item that won by much against few is moved behind the one that beat it" {
  block = tally([Ranking<Int>.of([0, 1]), Ranking<Int>.of([1, 2], 9)]).majorities
  expect by_net_margin(block) == [1, 0, 2]
  expect good_order(block) == [0, 1, 2]
}

test "a move is found between opponents that have no room between them" {
  block = tally([Ranking<Int>.of([0, 1, 2])]).majorities
  var line = Line { points: [5, 9, each(6, 7)] }
  line.settle(block)
  expect line.order() == [0, 1, 2]
}

test "no move of one item improves the order" (seed: u64) {
  rankings = model.random_rankings(seed, 25)
  totals = tally(rankings)
  order = good_order(totals.majorities).map(number => totals.items[number])
  expect order.sorted() == model.items_of(rankings)
  expect not model.has_better_move(order, rankings)
}

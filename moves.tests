import random
import ./exact
import ./input { Ranking }
import ./tests/helpers/inputs
import ./tests/helpers/model
import ./tests/helpers/tallies { tally }

test "a long circle is only broken at its weakest majority" (seed: u64) {
  var rng = random.new(seed)
  var links =
    List.filled_by(200, item => Ranking<Int>.of([item, (item + 1) % 200], rng.between(1, 500)))
  rng.shuffle(edit links)
  block = tally(links).majorities
  expect block.overruled_by(good_order(block)) == links.map(link => link.weight).min()
}

test "a move is found between opponents that have no room between them" {
  block = tally([Ranking<Int>.of([0, 1, 2])]).majorities
  line = Line { points: [5, 9, each(6, 7)] }
  expect settle(block, line.order()) == [0, 1, 2]
}

// The break has to go all the way around. Trying the champion after each move would take minutes.
test "an item that has met every other doesn't slow down a long run of moves" {
  size = 50_000
  circle = List.filled_by(size, item => Ranking<Int>.of([item, (item + 1) % size], item + 1))
  block = tally(circle + List.filled_by(size, item => Ranking<Int>.of([size, item]))).majorities
  var start: List<Size> = [size, size - 1]
  for item in 0..size - 1 { start.push(item) }

  expect block.overruled_by(start) == size - 1
  expect block.overruled_by(settle(block, start)) == 1
}

test "no move of one item improves the order" (seed: u64) {
  rankings = inputs.random_rankings(seed, 25)
  totals = tally(rankings)
  order = good_order(totals.majorities).map(number => totals.items[number])
  expect order.sorted() == model.items_of(rankings)
  expect not model.has_better_move(order, rankings)
}

test "annealing keeps that, and never makes the order worse" (seed: u64, passes: u8) {
  rankings = inputs.random_rankings(seed, 25) + [Ranking<Int>.of([25, 26])]
  totals = tally(rankings)
  before = good_order(totals.majorities)
  after = anneal(totals.majorities, before, passes % 8)
  expect totals.majorities.overruled_by(after) <= totals.majorities.overruled_by(before)
  expect not model.has_better_move(after.map(number => totals.items[number]), rankings)
}

test "annealing mostly finds a best order where single moves get stuck, despite a huge weight" {
  var stuck = 0, freed = 0
  for seed in 0..100 {
    rankings = inputs.random_rankings(u64(seed), 12) + [Ranking<Int>.of([12, 0], 1_000_000)]
    block = tally(rankings).majorities
    least = block.overruled_by(exact.best_order(block))
    order = good_order(block)
    if block.overruled_by(order) == least { continue }

    stuck += 1
    if block.overruled_by(anneal(block, order, 100)) == least { freed += 1 }
  }

  expect stuck >= 10 and freed * 4 >= stuck * 3
}

test "annealing leaves items with no contests as they are" {
  block = tally([Ranking<Int>.of_tiers([[0, 1, 2]])]).majorities
  expect anneal(block, [2, 0, 1], 5) == [2, 0, 1]
}

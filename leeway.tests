import ./consensus { Options, Ranking }
import ./input
import ./tests/helpers/inputs
import ./tests/helpers/model

fn leeways_in(rankings: [Ranking<Int>], options: Options) -> (List<Int>, List<Leeway>) {
  found = consensus.find(rankings, options)
  lineup = Lineup.of(found.order, found.tangles, input.borrow_each(rankings), options.exact_limit)
  (found.order, of_all(lineup))
}

test "an item only leaves a small tangle if a best order has it at the edge" {
  wins = [(0, 1, 3), (1, 2, 2), (2, 0, 1), (0, 3, 1)]
  rankings = wins.map(((winner, loser, weight)) => Ranking<Int>.of([winner, loser], weight))
  (order, leeways) = leeways_in(rankings, Options {})
  expect order == [0, 1, 2, 3]
  expect leeways.map(own => (own.up.to, own.down.to)) == [(0, 0), (1, 1), (2, 3), (1, 3)]
  expect leeways.all(own => own.possible == own.shown())
}

test "a shift costs nothing, and goes as far as any free move of its item" (seed: u64) {
  rankings = inputs.random_rankings(seed, 9).filter(model.has_say)
  (order, leeways) = leeways_in(rankings, Options { exact_limit: each(0, 20), effort: 0 })
  total = model.disagreement(order, rankings)
  for position, own in leeways {
    for shift in [own.up, own.down] {
      shifted = shift.apply(List.filled_by(order.size, item => item)).map(item => order[item])
      expect shifted.sorted() == order.sorted() and shifted[shift.to] == order[position]
      expect model.disagreement(shifted, rankings) == total
    }

    expect model.free_moves(order, position, rankings).all(to => own.shown().has(to))
    expect own.possible.has(own.up.to) and own.possible.has(own.down.to)
  }
}

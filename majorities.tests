import random
import ./tests/helpers/inputs
import ./tests/helpers/model
import ./tests/helpers/tallies

test "only the rankings that have both items vote on a pair" {
  totals = tallies.tally([
    Ranking<Text>.of(["b", "a"], weight: 2),
    Ranking<Text>.of(["a", "b"], weight: 5),
    Ranking<Text>.of(["c"], weight: 100),
  ])

  expect totals.items == ["b", "a", "c"] and totals.unavoidable == 2
  expect totals.majorities.contests
    == [[Contest { opponent: 1, margin: -3 }], [Contest { opponent: 0, margin: 3 }], []]
}

test "every margin agrees with the model" (seed: u64) {
  rankings = each(inputs.random_rankings(seed, 8), inputs.random_ballots(seed, 30))
  totals = tallies.tally(rankings)
  for number, item in totals.items {
    for opponent, other in totals.items {
      margin = model.support(rankings, item, other) - model.support(rankings, other, item)
      found = totals.majorities.contests[number].filter(contest => contest.opponent == opponent)
      expect found == if margin == 0 { [] } else { [Contest { opponent, margin }] }
    }
  }
}

test "an order pays what's unavoidable, and the margins that it overrules" (seed: u64) {
  rankings = inputs.random_rankings(seed, 8)
  totals = tallies.tally(rankings)
  var order: List<Size> = List.filled_by(totals.items.size, number => number)
  var rng = random.new(seed)
  rng.shuffle(edit order)
  expect totals.unavoidable + totals.majorities.overruled_by(order)
    == model.disagreement(order.map(number => totals.items[number]), rankings)
}

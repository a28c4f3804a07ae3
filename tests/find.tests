// Worked examples of finding a consensus.

import consensus { EntryIndex, Options, Ranking, Region }
import ./helpers/inputs

test "the cities of Tennessee are ranked as in the textbook" {
  found = consensus.find([
    Ranking<Text>.of(["Memphis", "Nashville", "Chattanooga", "Knoxville"], weight: 42),
    Ranking<Text>.of(["Nashville", "Chattanooga", "Knoxville", "Memphis"], weight: 26),
    Ranking<Text>.of(["Chattanooga", "Knoxville", "Nashville", "Memphis"], weight: 15),
    Ranking<Text>.of(["Knoxville", "Chattanooga", "Nashville", "Memphis"], weight: 17),
  ])

  expect found.order == ["Nashville", "Chattanooga", "Knoxville", "Memphis"]
  expect found.disagreement == 207 and found.is_optimal() and found.tangles.is_empty()
  expect found.distances.map(distance => distance.reversed_pairs) == [3, 0, 2, 3]
}

fn circle_between_two() -> List<Ranking<Text>> {
  [
    Ranking<Text>.of(["top", "rock", "scissors"], weight: 3),
    Ranking<Text>.of(["scissors", "paper", "bottom"], weight: 2),
    Ranking<Text>.of(["paper", "rock"]),
  ]
}

test "a circle is reported as a tangle, and either way of solving it proves the result" {
  found = consensus.find(circle_between_two(), Options { exact_limit: each(0, 2, 3, 30) })
  expect found.order == ["top", "rock", "scissors", "paper", "bottom"]
  expect found.disagreement == 1 and found.is_optimal() and found.contested.is_empty()
  expect found.tangles == [Region { start: 1, end: 4, gap: 0 }]
  expect found.items_in(found.tangles[0]) == ["rock", "scissors", "paper"]
}

test "a best order isn't called optimal until that's proven" {
  found = consensus.find(circle_between_two(), Options { exact_limit: 2, effort: 0 })
  expect found.disagreement == 1 and found.lower_bound == 0 and not found.is_optimal()
  expect found.contested == [Region { start: 1, end: 4, gap: 1 }]
    and found.tangles == found.contested
  expect consensus.find(circle_between_two(), Options { exact_limit: 3, effort: 0 }).is_optimal()
}

test "nothing to rank gives an empty order" {
  found = consensus.find(List.filled(each(0, 1), Ranking<Int>.of([])))
  expect found.order.is_empty() and found.disagreement == 0 and found.is_optimal()
}

test "an item is placed even if nobody with a say compared it" {
  found =
    consensus.find([Ranking<Int>.of([7]), Ranking<Int>.of([1, 2, 3], 0), Ranking<Int>.of([2, 1])])
  expect found.order == [2, 1, 7, 3] and found.disagreement == 0
  expect found.distances[1].reversed_pairs == 1
}

test "invalid rankings are refused" {
  expect consensus.find([Ranking<Int>.of([4, 4])]) fails :repeated_item(EntryIndex {
    ranking: 0,
    entry: 1,
  })

  expect consensus.find([Ranking<Int>.of([1, 2, 3], Int.max_value())]) fails :weights_too_large
}

test "of two faults in the rankings, the earlier is reported" {
  heavy = Ranking<Text>.of(["a", "b", "c"], Int.max_value())
  repeating = Ranking<Text>.of(["x", "x"])
  expect consensus.find([heavy, repeating]) fails :weights_too_large
  expect consensus.find([repeating, heavy]) fails :repeated_item(EntryIndex {
    ranking: 0,
    entry: 1,
  })
}

test "weights that add up to the largest Int don't overflow" {
  third = Int.max_value() / 3
  weights = each([third, third, third + 1], [Int.max_value() - 2, 1, 1])
  circle = List.filled_by(3, item => Ranking<Int>.of([item, (item + 1) % 3], weights[item]))
  found = consensus.find(circle, Options { exact_limit: each(0, 3) })
  expect found.disagreement == weights.min() and found.is_optimal()
}

test "weights that are as large as they can be give the same total, scaled up" (seed: u64) {
  matches = inputs.random_matches(seed, 9)
  scale = Int.max_value() / matches.sum(ranking => ranking.weight)
  heavy = matches.map(ranking => Ranking { ..ranking, weight: ranking.weight * scale })
  least = consensus.find(matches).disagreement * scale
  expect consensus.find(heavy).disagreement == least

  moved = consensus.find(heavy, Options { exact_limit: 0, effort: 3 })
  expect moved.lower_bound <= least <= moved.disagreement
}

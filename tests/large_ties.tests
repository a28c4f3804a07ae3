// Rankings that tie nearly all of their items. These take well under a second, and work for each
// tied pair takes them a hundred times as long. test/time_ties.stet times the built package.

import consensus { Entry, Ranking }

const size = 40_000

test "three rankings of a top three, with the rest tied, are quickly merged and scored" {
  rest = List.filled_by(size - 3, index => index + 4)
  rising = Ranking<Int>.of_tiers([[1], [2], [3], rest])
  rankings = [rising, rising, Ranking<Int>.of_tiers([[3], [2], [1], rest])]
  found = consensus.find(rankings)
  expect found.order == [1, 2, 3] + rest and found.disagreement == 3 and found.is_optimal()
  expect found.distances.map(distance => distance.ranked_pairs) == [119_994, 119_994, 119_994]
  expect found.distances.map(distance => distance.reversed_pairs) == [0, 0, 3]

  score = consensus.score(found.order, rankings)
  expect score.disagreement == 3 and score.distances == found.distances
}

test "a tie at the top is as quick, with the entries in any order" {
  entries = List.filled_by(size, index => {
    Entry { item: index + 1, rank: if index == 0 { 1 } else if index == size - 1 { 2 } else { 0 } }
  })

  found = consensus.find([Ranking { entries }])
  expect found.order.last_items(2) == [1, size] and found.disagreement == 0
  expect found.distances[0].ranked_pairs == 79_997
}

test "being tied with an item isn't meeting it, in a small tie or a large one" {
  others = List.filled_by(each(0, 30), index => index + 10)
  found = consensus.find([
    Ranking<Int>.of_tiers([[0], [1, 2, 3] + others]),
    Ranking<Int>.of([3, 1]),
    Ranking<Int>.of([2, 1]),
  ])

  expect found.order == [0, 3, 2, 1] + others
}

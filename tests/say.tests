// Rankings with no say: those with weight 0, with fewer than two items, or with all their items
// tied.

import consensus { Distance, EntryIndex, Ranking, Region }

test "an item that one judge saw alone comes last" {
  found = consensus.find([Ranking<Text>.of(["x"]), Ranking<Text>.of(["a", "b", "c"], weight: 2)])
  expect found.order == ["a", "b", "c", "x"] and found.disagreement == 0 and found.is_optimal()
}

test "a ranking with weight 0 is measured, but doesn't settle a draw" {
  found = consensus.find([
    Ranking<Text>.of(["b", "a", "c"], weight: 0),
    Ranking<Text>.of(["a", "b", "c"]),
    Ranking<Text>.of(["b", "a", "c"]),
  ])

  expect found.order == ["a", "b", "c"] and found.disagreement == 1
  expect found.distances[0] == Distance { ranked_pairs: 3, reversed_pairs: 1, cost: 0 }
}

test "a ranking that ties all its items doesn't choose where a circle is broken" {
  found = consensus.find([
    Ranking<Text>.of_tiers([["y", "c", "b"]], weight: 4),
    Ranking<Text>.of(["x"]),
    Ranking<Text>.of(["a", "b", "c"]),
    Ranking<Text>.of(["b", "c", "a"]),
    Ranking<Text>.of(["c", "a", "b"]),
  ])

  expect found.order == ["a", "b", "c", "y", "x"] and found.disagreement == 4 and found.is_optimal()
  expect found.tangles == [Region { start: 0, end: 3, gap: 0 }]
  expect found.distances.map(distance => distance.reversed_pairs) == [0, 0, 0, 2, 2]
}

test "items that drew were still compared" {
  found = consensus.find([
    Ranking<Text>.of(["x"]),
    Ranking<Text>.of(["a", "b"]),
    Ranking<Text>.of(["b", "a"]),
  ])

  expect found.order == ["a", "b", "x"] and found.disagreement == 1
}

test "if nobody has a say, the items are in order of first mention" {
  found = consensus.find([
    Ranking<Text>.of(["c", "a"], weight: 0),
    Ranking<Text>.of(["b"]),
    Ranking<Text>.of_tiers([["x", "a"]]),
  ])

  expect found.order == ["c", "a", "b", "x"] and found.disagreement == 0 and found.is_optimal()
}

test "a ranking with no say is refused for the same reasons as any other" {
  judge = Ranking<Text>.of(["a", "b"])
  repeating = Ranking<Text>.of(["x", "x"], weight: 0)
  heavy = Ranking<Text>.of_tiers([["x", "y"]], weight: Int.max_value())
  expect consensus.find([repeating, judge]) fails :repeated_item(EntryIndex {
    ranking: 0,
    entry: 1,
  })

  expect consensus.find([heavy, judge]) fails :weights_too_large
}

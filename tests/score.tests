// Scoring an order of the caller's own.

import consensus { Distance, Entry, EntryIndex, OrderError, Ranking, RankingError }
import random
import ./helpers/inputs
import ./helpers/model

test "each reversed pair costs its ranking's weight" {
  score = consensus.score<Text>(
    ["a", "b", "c", "d"],
    [
      Ranking<Text>.of(["c", "a", "b"], weight: 5),
      Ranking<Text>.of(["d", "a"], weight: 0),
      Ranking<Text>.of_tiers([["d", "a"], ["b"]]),
    ],
  )

  expect score.disagreement == 11
  expect score.distances == [
    Distance { ranked_pairs: 3, reversed_pairs: 2, cost: 10 },
    Distance { ranked_pairs: 1, reversed_pairs: 1, cost: 0 },
    Distance { ranked_pairs: 2, reversed_pairs: 1, cost: 1 },
  ]

  expect score.distances[2].fraction() == 0.5
}

test "an unranked item costs nothing wherever it goes" {
  var order: List<Int> = [2, 1]
  order.insert(each(0..=2), 9)
  expect consensus.score(order, [Ranking<Int>.of([1, 2])]).disagreement == 1
}

test "a ranking with no preferences has no fraction" {
  silent = each(Ranking<Int>.of([]), Ranking<Int>.of([1]), Ranking<Int>.of_tiers([[1, 2]]))
  expect consensus.score([1, 2], [silent]).distances[0].fraction() is none
}

test "the total is exact at the extremes of weight and rank" {
  ranking = Ranking<Int> {
    entries: [Entry { item: 1, rank: Int.max_value() }, Entry { item: 2, rank: Int.min_value() }],
    weight: Int.max_value(),
  }

  expect consensus.score([1, 2], [ranking]).disagreement == Int.max_value()
  expect consensus.score([1, 2], [ranking, ranking]) fails :weights_too_large
}

test "an order that repeats or leaves out an item is refused" {
  rankings = [Ranking<Int>.of([1]), Ranking<Int>.of([1, 2, 3])]
  repeat = OrderError.repeated_item(3)
  missing = OrderError.missing_item(EntryIndex { ranking: 1, entry: 2 })
  expect consensus.score([1, 2, 3, 2], rankings) fails OrderError.repeated_item(3)
  expect consensus.score([1, 2], rankings) fails :missing_item(EntryIndex { ranking: 1, entry: 2 })
  expect "{repeat}" == "position 3 of the order repeats an earlier item"
  expect "{missing}" == "the order leaves out entry 2 of ranking 1"
}

test "the rankings are checked before the order" {
  rankings = [Ranking<Text>.of(["a", "b"]), Ranking<Text>.of(["x", "x"], weight: 0)]
  expect consensus.score<Text>(["a", "a"], rankings) fails RankingError.repeated_item(EntryIndex {
    ranking: 1,
    entry: 1,
  })
}

test "an order needs even the uncompared items" {
  rankings = [Ranking<Text>.of(["a", "b"]), Ranking<Text>.of(["x"], weight: 0)]
  expect consensus.score<Text>(["a", "b"], rankings) fails :missing_item(EntryIndex {
    ranking: 1,
    entry: 0,
  })
}

test "a score agrees with the model" (seed: u64) {
  (size, rankings) =
    each((8, inputs.random_rankings(seed, 8)), (30, inputs.random_ballots(seed, 30)))
  var order = List.filled_by(size, item => item), rng = random.new(seed)
  rng.shuffle(edit order)

  score = consensus.score(order, rankings)
  expect score.disagreement == model.disagreement(order, rankings)
  expect score.distances.map(distance => distance.cost)
    == rankings.map(ranking => model.disagreement(order, [ranking]))
}

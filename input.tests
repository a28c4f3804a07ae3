test "a list is ranked best first" {
  ranking = Ranking<Text>.of(["tea", "coffee"], weight: 3)
  expect ranking.entries.map(entry => (entry.item, entry.rank)) == [("tea", 0), ("coffee", 1)]
  expect ranking.weight == 3
}

test "the items of a tier share a rank" {
  ranking = Ranking<Int>.of_tiers([[7, 8], [], [9]], weight: 2)
  expect ranking.entries.map(entry => (entry.item, entry.rank)) == [(7, 0), (8, 0), (9, 2)]
  expect ranking.weight == 2
}

test "a ranking that names an item twice is refused, even in one tier or with no weight" {
  repeating = each(Ranking<Int>.of([1, 2, 1], weight: 0), Ranking<Int>.of_tiers([[2], [1, 1]]))
  expect validate([Ranking<Int>.of([1, 2]), repeating]) fails :repeated_item(EntryIndex {
    ranking: 1,
    entry: 2,
  })
}

test "weights are refused only once the weight of all the pairs passes the largest Int" {
  most = Int.max_value()
  expect validate([Ranking<Int>.of([1, 2], most), Ranking<Int>.of([3], most)]) succeeds
  expect validate([Ranking<Int>.of([1, 2, 3], most / 3)]) succeeds
  expect validate([Ranking<Int>.of([1, 2, 3], most / 3 + 1)]) fails :weights_too_large
  expect validate([Ranking<Int>.of([1, 2], most), Ranking<Int>.of([3, 4])]) fails :weights_too_large
}

test "only the ranking that's set aside counts with weight 0" {
  given = [Ranking<Int>.of([1, 2], 3), Ranking<Int>.of([2, 1], 4)]
  (set_aside, weights) = each((none, [3, 4]), (some(0), [0, 4]), (some(1), [3, 0]))
  counted = Counted.of(given, set_aside)
  expect counted.rankings().map(ranking => ranking.weight) == weights
  expect counted.rankings().map(ranking => ranking.entries) == given.map(ranking => ranking.entries)
}

test "an error says what's wrong" {
  repeat = RankingError.repeated_item(EntryIndex { ranking: 1, entry: 2 })
  expect "{repeat}" == "entry 2 of ranking 1 repeats an earlier item"
  expect "{RankingError.weights_too_large}".contains("64 bits")
}

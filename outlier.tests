fn share(reversed_pairs: Int, ranked_pairs: Int) -> Distance {
  Distance { ranked_pairs, reversed_pairs, cost: 0 }
}

fn among_all(distances: [Distance]) -> Size? { among(distances.map(_ => true), distances) }

test "the largest share is chosen, and not the most reversed pairs" {
  expect among_all([share(0, 10), share(1, 1), share(6, 10)]) == 1
}

test "a share has to be over a half" {
  expect among_all([share(0, 6), share(0, 6), share(3, 6)]) is none
  expect among_all([share(0, 6), share(0, 6), share(4, 7)]) == 2
}

test "only a tie for the largest share stops the choice" {
  expect among_all([share(3, 3), share(1, 1), share(2, 3)]) is none
  expect among_all([share(2, 3), share(4, 6), share(10, 15)]) is none
  expect among_all([share(2, 3), share(4, 6), share(5, 6)]) == 2
}

test "a ranking with no ranked pairs ties with nobody" {
  judge = Ranking<Int>.of([1, 2])
  silent = Ranking<Int>.of([1])
  distances = [share(0, 0), share(1, 1), share(0, 0), share(0, 1), share(0, 1)]
  expect choose([silent, judge, silent, judge, judge], distances) == 1
}

test "three rankings have to be heard, and others don't count" {
  distances = [share(0, 3), share(2, 3), share(3, 3), share(0, 3)]
  expect among([true, true, false, false], distances) is none
  expect among([true, true, false, true], distances) == 1
}

test "shares that a float can't tell apart are compared exactly" {
  most = Int.max_value()
  expect among_all([share(most - 2, most - 1), share(most - 1, most), share(0, 1)]) == 1
  expect among_all([share(0, 1), share(0, 1), share(most / 2 + 1, most)]) == 2
}

// What `find` does with tangles on either side of the exact limit, and with its effort.

import consensus { Options, Ranking, Region }
import ./helpers/inputs
import ./helpers/model
import ./helpers/shorthand { items, ranking }

test "the defaults are those that the README gives" {
  expect Options {} == Options { exact_limit: 20, effort: 100, set_aside_outlier: false }
}

fn circle(size: Size) -> List<Ranking<Int>> {
  List.filled_by(size, item => Ranking<Int>.of([item, (item + 1) % size]))
}

// With no effort there's no bound, so only the exact solver can call a circle optimal.
test "by default, a tangle of 20 is solved exactly and one of 21 isn't" {
  expect consensus.find(circle(20), Options { effort: 0 }).is_optimal()
  expect consensus.find(circle(21), Options { effort: 0 }).contested
    == [Region { start: 0, end: 21, gap: 1 }]
}

test "of two tangles, only the one over the exact limit is contested" {
  var rankings: List<Ranking<Text>> = [ranking("a b", 3), ranking("b c", 2), ranking("c a")]
  rankings.push(ranking("c d"))
  rankings.append([ranking("d e", 5), ranking("e f", 4), ranking("f g", 3), ranking("g d", 2)])
  found = consensus.find(rankings, Options { exact_limit: 3, effort: 0 })
  expect found.order == items("a b c d e f g")
  expect found.disagreement == 3 and found.lower_bound == 1
  expect found.tangles == [Region { start: 0, end: 3, gap: 0 }, Region { start: 3, end: 7, gap: 2 }]
  expect found.contested == [found.tangles[1]]
}

test "the model's two ways of finding the least disagreement agree" (seed: u64) {
  rankings = inputs.random_rankings(seed, 6)
  expect model.least_by_subsets(rankings) == model.least_disagreement(rankings)
}

// Single moves get stuck on some of these, so they catch a heuristic that stands in for the exact
// solver.
test "a tangle that's too large to permute still gets the least disagreement" {
  var stuck = 0
  for seed in 0..12 {
    rankings = inputs.random_matches(u64(seed), 13 + seed % 2)
    least = model.least_by_subsets(rankings)
    found = consensus.find(rankings, Options { effort: 0 })
    expect found.is_optimal() and found.disagreement == least

    moved = consensus.find(rankings, Options { exact_limit: 0, effort: 0 })
    if moved.disagreement > least { stuck += 1 }
  }

  expect stuck >= 3
}

test "the default effort mostly finds a best order where single moves get stuck" {
  var stuck = 0, freed = 0
  for seed in 0..30 {
    rankings = inputs.random_matches(u64(seed), 12)
    least = consensus.find(rankings).disagreement
    if consensus.find(rankings, Options { exact_limit: 0, effort: 0 }).disagreement == least {
      continue
    }

    stuck += 1
    if consensus.find(rankings, Options { exact_limit: 0 }).disagreement == least { freed += 1 }
  }

  expect stuck >= 10 and freed * 4 >= stuck * 3
}

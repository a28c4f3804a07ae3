// The rules for a consensus, tried on generated rankings.

import consensus { Consensus, Entry, Options, Ranking, Region }
import random
import ./helpers/inputs
import ./helpers/model

// Options that often treat even a small tangle as a large one, and often give up early.
fn hasty_options(seed: u64) -> Options {
  var rng = random.new(seed +% 1)
  Options { exact_limit: rng.below(5), effort: rng.below(4) }
}

test "each item is placed once, and the totals are exact" (seed: u64) {
  rankings = each(inputs.random_rankings(seed, 20), inputs.random_ballots(seed, 30))
  found = consensus.find(rankings, hasty_options(seed))
  expect found.order.sorted() == model.items_of(rankings)
  expect found.disagreement == model.disagreement(found.order, rankings)
  expect found.distances.map(distance => distance.cost)
    == rankings.map(ranking => model.disagreement(found.order, [ranking]))

  gap = found.disagreement - found.lower_bound
  expect found.contested.sum(region => region.gap) == gap
  expect found.tangles.sum(region => region.gap) == gap
  expect found.is_optimal() == found.contested.is_empty()
}

test "however little effort is spent, no move of one item improves the consensus" (seed: u64) {
  rankings = inputs.random_rankings(seed, 20)
  expect not model.has_better_move(consensus.find(rankings, hasty_options(seed)).order, rankings)
}

test "small tangles give an optimal order" (seed: u64) {
  rankings = inputs.random_rankings(seed, 6)
  found = consensus.find(rankings)
  expect found.is_optimal() and found.disagreement == model.least_disagreement(rankings)
}

test "the tangles are exactly the sets of items whose majorities go in circles" (seed: u64) {
  rankings = inputs.random_rankings(seed, 12)
  found = consensus.find(rankings, hasty_options(seed))
  expect found.tangles.map(tangle => found.items_in(tangle).sorted()).sorted()
    == model.tangles(rankings)
}

test "a tangle's gap is that of the contested regions inside it" (seed: u64) {
  // Two unrelated sets of rankings give more than one tangle.
  others = inputs.random_rankings(seed +% 1, 10).map(ranking => {
    Ranking {
      ..ranking,
      entries: ranking.entries.map(entry => Entry { ..entry, item: entry.item + 10 }),
    }
  })

  found = consensus.find(inputs.random_rankings(seed, 10) + others, hasty_options(seed))
  for tangle in found.tangles {
    inside = found.contested.filter(region => tangle.start <= region.start < tangle.end)
    expect tangle.gap == inside.sum(region => region.gap)
  }
}

test "a large tangle's bound and total lie on either side of the exact answer" (seed: u64) {
  rankings = inputs.random_rankings(seed, 12)
  least = consensus.find(rankings).disagreement
  for options in [hasty_options(seed), Options { exact_limit: 0 }] {
    found = consensus.find(rankings, options)
    expect found.lower_bound <= least <= found.disagreement
  }
}

fn is_rearranged(found: Consensus<Int>, region: Region, order: [Int]) -> Bool {
  items = found.items_in(region)
  order.filter(item => items.has(item)) != items
}

test "no order gains more than the gaps of the regions that it rearranges" (seed: u64) {
  rankings = inputs.random_rankings(seed, 6)
  found = consensus.find(rankings, hasty_options(seed))
  for order in model.permutations(found.order) {
    rearranged = found.contested.filter(region => is_rearranged(found, region, order))
    expect found.disagreement - model.disagreement(order, rankings)
      <= rearranged.sum(region => region.gap)
  }
}

test "an item that beats every other, however narrowly, comes first" (seed: u64, pick: u8) {
  var rankings = inputs.random_rankings(seed, 25)
  winner = Int(pick) % 25
  for other in 0..25 {
    if other == winner { continue }
    deficit = model.support(rankings, other, winner) - model.support(rankings, winner, other)
    if deficit >= 0 {
      rankings.push(Ranking<Int>.of([winner, other], weight: deficit + 1))
    }
  }

  expect consensus.find(rankings, hasty_options(seed)).order[0] == winner
}

test "an item that a heavy ranking leaves out can still come first or last" {
  heavy = Ranking<Text>.of(["a", "b", "c"], weight: 1000)
  expect consensus.find([heavy, Ranking<Text>.of(["new", "a"])]).order == ["new", "a", "b", "c"]
  expect consensus.find([heavy, Ranking<Text>.of(["c", "new"])]).order == ["a", "b", "c", "new"]
}

test "first mention decides among equally good orders, and a tie isn't a meeting" (seed: u64) {
  rankings =
    each(inputs.random_rankings(seed, 10), inputs.random_ballots(seed, 40)).filter(model.has_say)
  found = consensus.find(rankings, hasty_options(seed))

  // A tangle stands where the last of its items is listed, and has an order of its own.
  var order = model.by_first_mention(rankings)
  for tangle in found.tangles {
    items = found.items_in(tangle)
    last = order.find_last_where(item => items.has(item)) else panic("every item is listed")
    order = order[..last].filter(item => not items.has(item)) + items + order[last + 1..]
  }

  expect found.order == order
}

test "rankings with no say only add their own items at the end, and their distances" (seed: u64) {
  heard = inputs.random_rankings(seed, 14).filter(model.has_say)
  rankings = inputs.with_some_unheard(heard, seed +% 2, 18)
  for options in [Options {}, hasty_options(seed)] {
    alone = consensus.find(heard, options)
    var order = copy alone.order
    for ranking in rankings {
      for entry in ranking.entries { order.push_unique(entry.item) }
    }

    found = consensus.find(rankings, options)
    expect found.order == order
    expect found.disagreement == alone.disagreement and found.lower_bound == alone.lower_bound
    expect found.tangles == alone.tangles and found.contested == alone.contested
    expect found.distances.map(distance => distance.reversed_pairs)
      == rankings.map(ranking => model.disagreement(order, [Ranking { ..ranking, weight: 1 }]))
  }
}

test "rankings with no say change no verdict, group or range" (seed: u64) {
  heard = inputs.random_rankings(seed, 14).filter(model.has_say)
  rankings = inputs.with_some_unheard(heard, seed +% 2, 18)
  for options in [Options {}, hasty_options(seed)] {
    alone = consensus.assess(heard, options)
    found = consensus.assess(rankings, options)
    expect every k in 0..20 { found.verdict(k) == alone.verdict(k) }
    expect found.groups() == alone.groups()
    expect every item in 0..18 { found.range(item) == alone.range(item) }
  }
}

test "a ranking says no more than the pairs that it has" (seed: u64) {
  rankings = inputs.random_rankings(seed, 10)
  var pairs = List<Ranking<Int>>()
  for ranking in rankings {
    for index, a in ranking.entries {
      for b in ranking.entries[..index] {
        pairs.push(Ranking { entries: [a, b], weight: ranking.weight })
      }
    }
  }

  expect consensus.find(pairs).disagreement == consensus.find(rankings).disagreement
}

test "what every complete ranking agrees on is never overruled" (seed: u64) {
  var rng = random.new(seed)
  var order = List.filled_by(25, item => item)
  var rankings = List<Ranking<Int>>()
  for _ in 0..3 {
    rng.shuffle(edit order)
    rankings.push(Ranking<Int>.of(order, weight: rng.between(2, 3)))
  }

  found = consensus.find(rankings, hasty_options(seed)).order
  for position, later in found {
    expect found[..position].all(earlier => model.support(rankings, earlier, later) > 0)
  }
}

// A slow, plain reading of the spec, and inputs to try it on. It calls none of the package's code.

import consensus { Entry, Ranking }
import random

// The weight of the rankings that have both items and prefer the first.
pub fn support(rankings: [Ranking<Int>], winner: Int, loser: Int) -> Int {
  var total = 0
  for ranking in rankings {
    a = ranking.entries.first_where(entry => entry.item == winner) else continue
    b = ranking.entries.first_where(entry => entry.item == loser) else continue
    if a.rank < b.rank { total += ranking.weight }
  }

  total
}

pub fn disagreement(order: [Int], rankings: [Ranking<Int>]) -> Int {
  var total = 0
  for position, later in order {
    for earlier in order[..position] { total += support(rankings, later, earlier) }
  }

  total
}

// Up to eight rankings of the items in `0..item_count`. The seed also decides how much they leave
// out and how often they tie, so that both sparse and dense tangles come up.
pub fn random_rankings(seed: u64, item_count: Size) -> List<Ranking<Int>> {
  var rng = random.new(seed), rankings = List<Ranking<Int>>()
  percent_ranked = rng.between(25, 125)
  rank_count = if rng.chance(0.3) { 3 } else { 1000 }
  max_weight = if rng.chance(0.5) { 2 } else { 20 }
  for _ in 0..rng.between(0, 8) {
    var entries = List<Entry<Int>>()
    for item in 0..item_count {
      if rng.below(100) < percent_ranked {
        entries.push(Entry { item, rank: rng.below(rank_count) })
      }
    }

    rng.shuffle(edit entries)
    rankings.push(Ranking { entries, weight: rng.between(0, max_weight) })
  }

  rankings
}

// Every order of the items.
pub fn permutations(items: [Int]) -> List<List<Int>> {
  if items.is_empty() { return [[]] }

  var orders = List<List<Int>>()
  for first in items {
    for rest in permutations(items.filter(item => item != first)) { orders.push([first] + rest) }
  }

  orders
}

// Every item that's ranked, in increasing order.
pub fn items_of(rankings: [Ranking<Int>]) -> List<Int> {
  Set.of(rankings.flat_map(ranking => ranking.entries.map(entry => entry.item))).keys().sorted()
}

pub fn least_disagreement(rankings: [Ranking<Int>]) -> Int {
  permutations(items_of(rankings)).map(order => disagreement(order, rankings)).min()
    else panic("even no items have an order")
}

// Whether taking one item out and putting it back elsewhere can lower the disagreement.
pub fn has_better_move(order: [Int], rankings: [Ranking<Int>]) -> Bool {
  for from, item in order {
    // What the item gains by coming after each of the others and not before it.
    gains = order.map(other => support(rankings, other, item) - support(rankings, item, other))
    if (any to in 0..from { gains[to..from].sum() < 0 }) { return true }
    if (any to in from..order.size { gains[from..to + 1].sum() > 0 }) { return true }
  }

  false
}

// A slow, plain reading of the spec. It calls none of the package's code.

import consensus { Ranking }

// The weight of the rankings that have both items and prefer the first.
pub fn support(rankings: [Ranking<Int>], winner: Int, loser: Int) -> Int {
  var total = 0
  for ranking in rankings {
    a = ranking.entries.first_where(entry => entry.item == winner) else continue
    b = ranking.entries.first_where(entry => entry.item == loser) else continue
    if a.rank < b.rank { total += ranking.weight }
  }

  total
}

pub fn disagreement(order: [Int], rankings: [Ranking<Int>]) -> Int {
  var total = 0
  for position, later in order {
    for earlier in order[..position] { total += support(rankings, later, earlier) }
  }

  total
}

pub fn has_say(ranking: Ranking<Int>) -> Bool {
  ranking.weight > 0 and Set.of(ranking.entries.map(entry => entry.rank)).size > 1
}

// Takes the items in order of first mention, and lists each after those that beat it. It takes
// those in the order in which they're first ranked above or below it. Apart from the items of
// tangles, that's the order that's chosen among equally good ones.
pub fn by_first_mention(rankings: [Ranking<Int>]) -> List<Int> {
  var reached = Set<Int>(), order = List<Int>()
  for ranking in rankings {
    for entry in ranking.entries {
      list_after_winners(rankings, entry.item, edit reached, edit order)
    }
  }

  order
}

fn list_after_winners(
  rankings: [Ranking<Int>],
  item: Int,
  edit reached: Set<Int>,
  edit order: List<Int>,
) {
  if not reached.add(item) { return }
  for ranking in rankings {
    own = ranking.entries.first_where(entry => entry.item == item) else continue
    for other in ranking.entries {
      if other.rank != own.rank
          and not reached.has(other.item)
          and support(rankings, other.item, item) > support(rankings, item, other.item) {
        list_after_winners(rankings, other.item, edit reached, edit order)
      }
    }
  }

  order.push(item)
}

// Every order of the items.
pub fn permutations(items: [Int]) -> List<List<Int>> {
  if items.is_empty() { return [[]] }

  var orders = List<List<Int>>()
  for first in items {
    for rest in permutations(items.filter(item => item != first)) { orders.push([first] + rest) }
  }

  orders
}

// Every item that's ranked, in increasing order.
pub fn items_of(rankings: [Ranking<Int>]) -> List<Int> {
  Set.of(rankings.flat_map(ranking => ranking.entries.map(entry => entry.item))).keys().sorted()
}

pub fn least_disagreement(rankings: [Ranking<Int>]) -> Int {
  permutations(items_of(rankings)).map(order => disagreement(order, rankings)).min()
    else panic("even no items have an order")
}

// Every order with the least disagreement.
pub fn best_orders(rankings: [Ranking<Int>]) -> List<List<Int>> {
  least = least_by_subsets(rankings)
  orders_within(rankings, items_of(rankings), least)
}

// Every order of some items that disagrees by no more than `budget` among them.
fn orders_within(rankings: [Ranking<Int>], items: [Int], budget: Int) -> List<List<Int>> {
  if budget < 0 { return [] }
  if items.is_empty() { return [[]] }

  var orders = List<List<Int>>()
  for first in items {
    others = items.filter(item => item != first)
    cost = others.sum(other => support(rankings, other, first))
    for rest in orders_within(rankings, others, budget - cost) { orders.push([first] + rest) }
  }

  orders
}

// The winner's place is 1.
pub fn place_in(order: [Int], item: Int) -> Int {
  1 + (order.find(item) else panic("the order leaves out {item}"))
}

// Whether taking one item out and putting it back elsewhere can lower the disagreement.
pub fn has_better_move(order: [Int], rankings: [Ranking<Int>]) -> Bool {
  for from, item in order {
    // What the item gains by coming after each of the others and not before it.
    gains = order.map(other => support(rankings, other, item) - support(rankings, item, other))
    if (any to in 0..from { gains[to..from].sum() < 0 }) { return true }
    if (any to in from..order.size { gains[from..to + 1].sum() > 0 }) { return true }
  }

  false
}

// The positions that the item at `from` can be moved to without raising the disagreement.
pub fn free_moves(order: [Int], from: Size, rankings: [Ranking<Int>]) -> List<Size> {
  item = order[from]
  gains = order.map(other => support(rankings, other, item) - support(rankings, item, other))
  positions: List<Size> = List.filled_by(order.size, to => to)
  positions.filter(to => if to < from {
    gains[to..from].sum() <= 0
  } else {
    gains[from..to + 1].sum() >= 0
  })
}

// The same as `least_disagreement`, for up to about 15 items. It tries each item in the last place
// of each subset, where the package tries each in the first.
pub fn least_by_subsets(rankings: [Ranking<Int>]) -> Int {
  items = items_of(rankings)
  supports = items.map(winner => items.map(loser => support(rankings, winner, loser)))
  var least: List<Int> = [0]
  for subset in 1..1 << items.size {
    members = List.filled_by(items.size, i => i).filter(i => ((subset >> i) & 1) == 1)
    costs = members.map(last => least[subset - (1 << last)] + members.sum(i => supports[last][i]))
    least.push(costs.min() else panic("the subset has a member"))
  }

  least[least.size - 1]
}

// The items that a chain of majorities leads to from this one, which is among them.
fn beaten_by(rankings: [Ranking<Int>], first: Int) -> List<Int> {
  items = items_of(rankings)
  var reached: List<Int> = [first], next = 0
  while next < reached.size {
    for item in items {
      if support(rankings, reached[next], item) > support(rankings, item, reached[next]) {
        reached.push_unique(item)
      }
    }

    next += 1
  }

  reached
}

// The sets of two or more items that all beat each other by chains of majorities, sorted.
pub fn tangles(rankings: [Ranking<Int>]) -> List<List<Int>> {
  beaten = Map.of(items_of(rankings), item => (item, beaten_by(rankings, item)))
  var found = List<List<Int>>()
  for item, losers in beaten {
    tangle = losers.filter(loser => beaten[loser].has(item)).sorted()
    if tangle.size > 1 { found.push_unique(tangle) }
  }

  found.sorted()
}

// Of three or more rankings, at the positions in `panel`, the only one with the largest share of
// reversed pairs, if that's over a half.
pub fn outlier(order: [Int], rankings: [Ranking<Int>], panel: [Int]) -> Int? {
  if panel.size < 3 { return none }

  reversed = rankings.map(ranking => disagreement(order, [Ranking { ..ranking, weight: 1 }]))
  kept = rankings.map(ranking => disagreement(order.reversed(), [Ranking { ..ranking, weight: 1 }]))
  measured = panel.filter(index => reversed[index] + kept[index] > 0)
  largest = measured.filter(a => measured.all(b => reversed[a] * kept[b] >= reversed[b] * kept[a]))
  [only] = largest else return none
  if reversed[only] > kept[only] { only } else { none }
}

// Measures an order against the rankings themselves. It relies on nothing in the solver, so a
// mistake there can't make a total wrong.

part proofs/scoring

import ./crowds
import ./guards
import ./input { Entry, Ranking }
import ./sums

// How far one ranking is from an order.
pub data Distance {
  // The pairs of items in which the ranking prefers one to the other.
  ranked_pairs: Int,
  // How many of those the order has the other way around.
  reversed_pairs: Int,
  // The reversed pairs times the ranking's weight, which is its part of the disagreement total.
  cost: Int,
}

// The share of the ranking's preferences that are reversed, from 0 to 1, which lets you compare
// rankings of different lengths. It's none if the ranking has no preferences.
pub fn Distance.fraction(self) -> F64? {
  if @ranked_pairs == 0 { none } else { F64(@reversed_pairs) / F64(@ranked_pairs) }
}

// An order's disagreement total, and a distance for each ranking in turn.
pub data Score { disagreement: Int, distances: List<Distance> }

// A repeat is given by its position in the order, and a missing item by the entry that ranks it.
pub type OrderError = repeated_item(Size) | missing_item(input.EntryIndex)

OrderError is Shown {
  fn text(self) -> Text {
    match self {
      :repeated_item(position) => "position {position} of the order repeats an earlier item"
      :missing_item(at) => "the order leaves out entry {at.entry} of ranking {at.ranking}"
    }
  }
}

// An entry's rank in its ranking, and its item's position in the order.
data Placed { rank: Int, position: Int }

pub fn score<Item: Key + Copy + Owned>(order: [Item], rankings: [read Ranking<Item>]) -> Score {
  proved require input.is_valid(rankings) and input.are_short(rankings)
  claim succeeds == has_each_once(order, rankings)
  claim if succeeds {
    is_exact(result.disagreement, result.distances, order, rankings)
  }

  positions = positions_of(order)
  var disagreement = 0, distances = List<Distance>()
  for index, ranking in rankings {
    // Both claims hold for the rankings that are done.
    invariant is_exact(disagreement, distances, order, rankings[..index])
    invariant has_each_once(order, rankings[..index])
    invariant 0 <= disagreement <= input.weight_of_pairs(rankings[..index])

    placed = place(ranking.entries, positions, index)
    proof positions_show_reversals(order, ranking.entries, placed)
    proof one_more_ranking_fits(rankings, index)
    distance = distance_of(placed, crowds.rank_of_crowd(ranking.entries), ranking.weight)
    disagreement = guards.proved_sum(disagreement, distance.cost)
    distances.push(distance)
  }

  Score { disagreement, distances }
}

fn positions_of<Item: Key + Copy + Owned>(order: [Item]) -> Map<Item, Int> {
  claim succeeds == order.all_distinct(item => item)
  claim if succeeds {
    every item: Item { result.get(item) == order.find(item) }
  }

  var positions = Map<Item, Int>()
  for position, item in order {
    // An importer's proof needs this step. Without this comment, pruning may remove it.
    prove if positions.get(item) is some(earlier) {
      0 <= earlier < position and order[earlier] == item
    }

    if positions.has(item) { fail OrderError.repeated_item(position) }
    positions[item] = position
  }

  positions
}

fn place<Item: Key + Copy + Owned>(
  entries: [Entry<Item>],
  positions: Map<Item, Int>,
  ranking: Size,
) -> List<Placed> {
  claim succeeds == every entry in entries { positions.has(entry.item) }
  claim if succeeds {
    result.size == entries.size and every i, entry in entries {
      result[i].rank == entry.rank and positions.get(entry.item) == result[i].position
    }
  }

  var placed = List<Placed>()
  for index, entry in entries {
    position = positions.get(entry.item)
      else fail OrderError.missing_item(input.EntryIndex { ranking, entry: index })
    placed.push(Placed { rank: entry.rank, position })
  }

  placed
}

// `crowd` is the rank of a tie that has most of the entries, if there is one. Tied pairs count for
// nothing, so its entries are only compared with those outside it. Otherwise a top five with the
// rest tied would take time for every pair (crowds.stet).
fn distance_of(placed: [Placed], crowd: Int?, weight: input.Weight) -> Distance {
  proved require count_ranked(placed) <= Int.max_value()
  proved require weight * count_ranked(placed) <= Int.max_value()
  claim result.ranked_pairs == count_ranked(placed)
    and result.reversed_pairs == count_crossed(placed)
  claim result.cost == weight * result.reversed_pairs
    and 0 <= result.cost <= weight * count_ranked(placed)

  outside = if crowd is some(rank) { placed.filter(each => each.rank != rank) } else { [] }
  var ranked_pairs = 0, reversed_pairs = 0
  for done, a in placed {
    invariant reversed_pairs == placed[..done].sum(each => count_crossing(placed, each))

    rivals = if crowd == a.rank { outside[..] } else { placed }
    prove rivals.count(b => a.rank < b.rank) == count_below(placed, a)
    prove rivals.count(b => a.rank < b.rank and b.position < a.position)
      == count_crossing(placed, a)
    ranked_pairs += rivals.count(b => a.rank < b.rank)
    reversed_pairs += rivals.count(b => a.rank < b.rank and b.position < a.position)
  }

  Distance { ranked_pairs, reversed_pairs, cost: weight * reversed_pairs }
}

// The claims are written in terms of these definitions.

// The order repeats nothing, and has every item that's ranked.
pub spec fn has_each_once<Item: Key + Copy + Owned>(
  order: [Item],
  rankings: [Ranking<Item>],
) -> Bool {
  order.all_distinct(item => item) and every ranking in rankings {
    every entry in ranking.entries { order.has(entry.item) }
  }
}

pub spec fn comes_before<Item: Key + Copy + Owned>(order: [Item], a: Item, b: Item) -> Bool {
  order.find(a) is some(i) and order.find(b) is some(j) and i < j
}

pub spec fn count_reversed<Item: Key + Copy + Owned>(order: [Item], entries: [Entry<Item>]) -> Int {
  entries.sum(a => entries.count(b => a.rank < b.rank and comes_before(order, b.item, a.item)))
}

pub spec fn disagreement<Item: Key + Copy + Owned>(
  order: [Item],
  rankings: [Ranking<Item>],
) -> Int {
  rankings.sum(ranking => ranking.weight * count_reversed(order, ranking.entries))
}

pub spec fn is_distance<Item: Key + Copy + Owned>(
  distance: Distance,
  order: [Item],
  ranking: Ranking<Item>,
) -> Bool {
  distance.ranked_pairs == ranking.entries.sum(a => ranking.entries.count(b => a.rank < b.rank))
    and distance.reversed_pairs == count_reversed(order, ranking.entries)
    and distance.cost == ranking.weight * distance.reversed_pairs
}

pub spec fn is_exact<Item: Key + Copy + Owned>(
  disagreement: Int,
  distances: [Distance],
  order: [Item],
  rankings: [Ranking<Item>],
) -> Bool {
  distances.size == rankings.size
    and disagreement == distances.sum(distance => distance.cost)
    and every i, ranking in rankings { is_distance(distances[i], order, ranking) }
}

// Leaving an item out of a ranking counts neither for it nor against it: wherever an order puts
// that item, it reverses as many of the ranking's pairs as it would without it.
pub proof fn unranked_items_cost_nothing<Item: Key + Copy + Owned>(
  ahead: [Item],
  item: Item,
  behind: [Item],
  entries: [Entry<Item>],
) {
  require every entry in entries { entry.item != item }
  claim count_reversed(ahead + [item] + behind, entries) == count_reversed(ahead + behind, entries)

  prove every a in entries {
    every b in entries {
      comes_before(ahead + [item] + behind, a.item, b.item)
        == comes_before(ahead + behind, a.item, b.item)
    }
  }
}

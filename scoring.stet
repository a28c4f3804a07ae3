// Measures an order against the rankings themselves. It shares nothing with the solver, so a
// mistake there can't make a total wrong.

import ./input { Entry, Ranking }

// How far one ranking is from an order.
pub data Distance {
  // The pairs of items in which the ranking prefers one to the other.
  ranked_pairs: Int,
  // How many of those the order has the other way around.
  reversed_pairs: Int,
  // The reversed pairs times the ranking's weight, which is its part of the disagreement total.
  cost: Int,
}

// The share of the ranking's preferences that are reversed, from 0 to 1, which lets you compare
// rankings of different lengths. It's none if the ranking has no preferences.
pub fn Distance.fraction(self) -> F64? {
  if @ranked_pairs == 0 { none } else { F64(@reversed_pairs) / F64(@ranked_pairs) }
}

// An order's disagreement total, and a distance for each ranking in turn.
pub data Score { disagreement: Int, distances: List<Distance> }

// A repeat is given by its position in the order, and a missing item by the entry that ranks it.
pub type OrderError = repeated_item(Size) | missing_item(input.EntryIndex)

OrderError is Shown {
  fn text(self) -> Text {
    match self {
      :repeated_item(position) => "position {position} of the order repeats an earlier item"
      :missing_item(at) => "the order leaves out entry {at.entry} of ranking {at.ranking}"
    }
  }
}

// An entry's rank in its ranking, and its item's position in the order.
data Placed { rank: Int, position: Int }

// The rankings have to have passed `input.validate`.
pub fn score<Item: Key + Copy + Owned>(order: [Item], rankings: [Ranking<Item>]) -> Score {
  positions = positions_of(order)
  var disagreement = 0, distances = List<Distance>()
  for index, ranking in rankings {
    distance = distance_of(place(ranking.entries, positions, index), ranking.weight)
    disagreement += distance.cost
    distances.push(distance)
  }

  Score { disagreement, distances }
}

fn positions_of<Item: Key + Copy + Owned>(order: [Item]) -> Map<Item, Int> {
  var positions = Map<Item, Int>()
  for position, item in order {
    if positions.has(item) { fail OrderError.repeated_item(position) }
    positions[item] = position
  }

  positions
}

fn place<Item: Key + Copy + Owned>(
  entries: [Entry<Item>],
  positions: Map<Item, Int>,
  ranking: Size,
) -> List<Placed> {
  var placed = List<Placed>()
  for index, entry in entries {
    position = positions.get(entry.item)
      else fail OrderError.missing_item(input.EntryIndex { ranking, entry: index })
    placed.push(Placed { rank: entry.rank, position })
  }

  placed
}

fn distance_of(placed: [Placed], weight: input.Weight) -> Distance {
  ranked_pairs = placed.sum(a => placed.count(b => a.rank < b.rank))
  reversed_pairs = placed.sum(a => placed.count(b => (a.rank < b.rank) & (b.position < a.position)))
  Distance { ranked_pairs, reversed_pairs, cost: weight * reversed_pairs }
}

// Orders a small block exactly, by dynamic programming over its subsets.
//
// What it costs to put an item ahead of some others doesn't depend on how those are ordered. So the
// least cost of a subset is the least, over its members, of putting that one first and ordering the
// rest as well as possible. A subset is an Int, with a bit for each item.

import ./majorities { Majorities }

// The table takes 8 bytes for each subset, which is 8 GiB at this size.
pub const max_items = 30

// Returns an order that overrules the least total margin.
pub fn best_order(block: Majorities) -> List<Size> {
  require block.item_count() <= max_items

  costs = LeadCosts.of(block)
  var least = List.filled(1 << block.item_count(), 0)
  for subset in 1..least.size { least[subset] = best_leader(costs, least, subset).cost }

  var order = List<Size>(), rest = least.size - 1
  while rest != 0 {
    leader = best_leader(costs, least, rest).item
    order.push(leader)
    rest -= 1 << leader
  }

  order
}

data Leader { item: Size, cost: Int }

// Finds the member to put first, given the least cost of each smaller subset.
inline fn best_leader(costs: LeadCosts, least: [Int], subset: Int) -> Leader {
  low = costs.low[subset & ((1 << costs.low_bits) - 1)]
  high = costs.high[subset >> costs.low_bits]
  var best = Leader { item: subset.trailing_zeros(), cost: Int.max_value() }, untried = subset
  while untried != 0 {
    item = untried.trailing_zeros()
    cost = low[item] + high[item] + least[subset - (1 << item)]
    if cost < best.cost { best = Leader { item, cost } }
    untried &= untried - 1
  }

  best
}

// The margin that's overruled by putting an item ahead of a subset. That's a sum over the subset,
// so it's kept for the low and high bits separately, in two tables that are small enough to stay in
// the cache. Each is indexed by those bits, and then by the item.
data LeadCosts { low_bits: Size, low: List<List<Int>>, high: List<List<Int>> }

fn LeadCosts.of(block: Majorities) -> LeadCosts {
  var wins = List.filled(block.item_count(), List.filled(block.item_count(), 0))
  for item, contests in block.contests {
    for contest in contests { wins[item][contest.opponent] = max(contest.margin, 0) }
  }

  low_bits = wins.size / 2
  LeadCosts {
    low_bits,
    low: subset_sums(wins[..low_bits], wins.size),
    high: subset_sums(wins[low_bits..], wins.size),
  }
}

// Adds up each subset of the rows, column by column.
fn subset_sums(rows: [List<Int>], width: Size) -> List<List<Int>> {
  var sums: List<List<Int>> = [List.filled(width, 0)]
  for row in rows {
    for subset in 0..sums.size {
      sums.push(List.filled_by(width, column => sums[subset][column] + row[column]))
    }
  }

  sums
}

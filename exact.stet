// Orders a small block exactly, by dynamic programming over its subsets.
//
// What it costs to put an item ahead of some others doesn't depend on how those are ordered. So the
// least cost of a subset is the least, over its members, of putting that one first and ordering the
// rest as well as possible. A subset is an Int, with a bit for each item.

part proofs/exact

import ./majorities { Majorities }
import ./places { Places }
import ./sums

// The table takes 8 bytes for each subset, which is 8 GiB at this size.
pub const max_items = 30

// Returns an order that overrules the least total margin.
pub fn best_order(block: Majorities) -> List<Size> {
  require block.item_count() <= max_items
  claim places.is_order(result, block.contests.size)
  claim every placed: Places { block.cost(places.of_order(result)) <= block.cost(placed) }

  wins = Wins.of(block)
  order = wins.best_order()
  proof places.full_lists_are_orders(order, block.contests.size)
  prove every placed: Places { block.cost(places.of_order(order)) <= block.cost(placed) } by {
    places.positions_follow_order(order)
    table_shows_cost(wins, block, places.of_order(order), order)
    table_shows_cost(wins, block, placed, placed.sorted(block.contests.size))
  }

  order
}

// The best orders that put an item as early and as late as any best order does.
pub data Extremes { earliest: Placing, latest: Placing }

// An order, and the item's position in it.
pub data Placing { order: List<Size>, position: Size }

pub spec fn Extremes.fits(self, item_count: Int) -> Bool {
  places.is_order(@earliest.order, item_count)
    and places.is_order(@latest.order, item_count)
    and @earliest.position < item_count
    and @latest.position < item_count
}

// Returns the extremes of each item.
pub fn extremes(block: Majorities) -> List<Extremes> {
  require block.item_count() <= max_items
  claim result.size == block.contests.size and every own in result { own.fits(result.size) }

  costs = LeadCosts.of(Wins.of(block))
  least = least_costs(costs)
  endings = extreme_endings(costs, least)
  List.filled_by(endings.size, item => Extremes {
    earliest: Placing.of(item, order_ending_with(costs, least, endings[item].longest_without)),
    latest: Placing.of(item, order_ending_with(costs, least, endings[item].shortest_with)),
  })
}

fn Placing.of(item: Size, take order: List<Size>) -> Placing {
  proved require order.has(item)
  claim result.order == old order and result.order.get(result.position) == item

  position = order.find(item) else never
  Placing { order, position }
}

// `rows[a][b]` is the margin by which a beats b, or 0 if it doesn't.
type Wins { rows: List<List<Int>> }
  where rows.size <= max_items, every row in rows { row.size == rows.size }

fn Wins.of(block: Majorities) -> Wins {
  require block.item_count() <= max_items
  claim result.is_table_of(block) and result.fits()

  wins = Wins { rows: block.contests.map(contests => margins_won(contests, block.item_count())) }
  proof table_fits(wins, block)
  wins
}

fn margins_won(contests: [majorities.Contest], item_count: Size) -> List<Int> {
  proved require majorities.total_won(contests) <= Int.max_value()
  proved require every contest in contests { contest.opponent < item_count }
  claim result.size == item_count
  claim every loser, margin in result { margin == won_over(contests, loser) }

  var margins = List.filled(item_count, 0)
  for contest in contests { margins[contest.opponent] += max(contest.margin, 0) }
  margins
}

// The cost of an order: each item pays the margins by which those after it beat it.
spec fn Wins.cost(self, order: [Size]) -> Int {
  if order.size == 0 {
    0
  } else {
    order.sum(item => @margin(item, order[0])) + @cost(order[1..])
  }
}

spec fn Wins.margin(self, a: Int, b: Int) -> Int {
  if 0 <= a < @rows.size and 0 <= b < @rows.size { @rows[a][b] } else { 0 }
}

// Whether an order has each item exactly once.
spec fn Wins.is_order(self, order: [Size]) -> Bool {
  order.all_distinct(item => item)
    and (every item in order { item < @rows.size })
    and every item in 0..@rows.size { order.has(item) }
}

fn Wins.best_order(self) -> List<Size> {
  proved require @fits()
  claim @is_order(result)
  claim every other: List<Size> {
    if @is_order(other) { @cost(result) <= @cost(other) }
  }

  costs = LeadCosts.of(self)
  least = least_costs(costs)
  everything = least.size - 1
  proof full_subset_has_all(@rows.size)
  prove every other: List<Size> {
    if @is_order(other) { least[everything] <= @cost(other) }
  } by {
    no_order_costs_less(self, least, other, everything)
  }

  order_of(costs, least, everything)
}

// The least cost of ordering each subset.
fn least_costs(costs: LeadCosts) -> List<Int> {
  claim costs.wins.is_solved(result)

  var least = List.filled(1 << costs.wins.rows.size, 0)
  for subset in 1..least.size {
    // A subset only looks at smaller ones, so those that are done stay right.
    invariant every done in 1..subset { costs.wins.is_least(least, done, least[done]) }
    invariant costs.wins.are_bounded(least, subset)

    least[subset] = best_leader(costs, least, subset).cost
  }

  least
}

// Follows the best leaders through the table, to an order that has the subset's least cost.
fn order_of(costs: LeadCosts, least: [Int], subset: Size) -> List<Size> {
  proved require costs.wins.is_solved(least) and subset < least.size
  claim costs.wins.lists(result, subset) and costs.wins.cost(result) == least[subset]

  var order = List<Size>(), left = subset
  while left > 0 {
    invariant left <= subset and costs.wins.starts_best(order, left, least, subset)
    decreases left

    leader = best_leader(costs, least, left).item
    proof one_more_leader(costs.wins, order, leader, left, least, subset)
    order.push(leader)
    left -= 1 << leader
  }

  prove costs.wins.ends_well(order, left, Ending { items: [] }, least, subset)
  order
}

// An ending is a subset that some best order ends with. An item is latest just inside the shortest
// ending that has it, and earliest just ahead of the longest that doesn't.
data ExtremeEndings { shortest_with: Size, longest_without: Size }

// Finds all the endings, by following every leader that's as good as the best one.
fn extreme_endings(costs: LeadCosts, least: [Int]) -> List<ExtremeEndings> {
  proved require costs.wins.is_solved(least)
  claim result.size == costs.wins.rows.size and are_subsets(result, least.size)

  everything = least.size - 1
  var found = List.filled(costs.wins.rows.size, ExtremeEndings {
    shortest_with: everything,
    longest_without: 0,
  })

  var is_ending = List.filled(least.size, false)
  is_ending[everything] = true
  for subset in reverse 0..least.size {
    if not is_ending[subset] { continue }

    var untried = subset
    while untried != 0 {
      invariant untried <= subset and are_subsets(found, least.size)
      invariant every item in 0..max_items {
        if has_item(untried, item) { has_item(subset, item) }
      }

      decreases untried

      proof lowest_member(untried, costs.wins.rows.size)
      item = untried.trailing_zeros()
      untried &= untried - 1
      if not can_lead(costs, least, subset, item) { continue }

      rest = subset - (1 << item)
      is_ending[rest] = true
      edit own = found[item]
      if subset.count_ones() < own.shortest_with.count_ones() { own.shortest_with = subset }
      if rest.count_ones() > own.longest_without.count_ones() { own.longest_without = rest }
    }
  }

  found
}

// Whether some best order of a subset begins with this member.
inline fn can_lead(costs: LeadCosts, least: [Int], subset: Size, item: Size) -> Bool {
  proved require costs.wins.is_solved(least) and subset < least.size
  proved require item < costs.wins.rows.size and has_item(subset, item)

  proof halves_add_up(costs, subset)
  proof every_leader_fits(costs.wins, least, subset)
  proof removing_a_member(subset, item)
  low = costs.low[subset & ((1 << costs.low_bits) - 1)]
  high = costs.high[subset >> costs.low_bits]
  low[item] + high[item] + least[subset - (1 << item)] == least[subset]
}

// What's overruled between an ending and the other items doesn't depend on the order of either.
fn order_ending_with(costs: LeadCosts, least: [Int], ending: Size) -> List<Size> {
  proved require costs.wins.is_solved(least) and ending < least.size
  claim places.is_order(result, costs.wins.rows.size)

  front = order_of(costs, least, least.size - 1 - ending)
  back = order_of(costs, least, ending)
  proof two_parts_make_an_order(costs.wins, front, back, ending)
  front + back
}

data Leader { item: Size, cost: Int }

// Finds the member to put first, given the least cost of each smaller subset.
inline fn best_leader(costs: LeadCosts, least: [Int], subset: Size) -> Leader {
  proved require 0 < subset < least.size and least.size == 1 << costs.wins.rows.size
  proved require costs.wins.are_bounded(least, subset)
  claim 0 <= result.cost <= costs.wins.most_cost(subset)
  claim result.item < costs.wins.rows.size and has_item(subset, result.item)
  claim result.cost == costs.wins.cost_led_by(least, subset, result.item)
  claim costs.wins.is_least(least, subset, result.cost)

  proof halves_add_up(costs, subset)
  proof every_leader_fits(costs.wins, least, subset)
  low = costs.low[subset & ((1 << costs.low_bits) - 1)]
  high = costs.high[subset >> costs.low_bits]
  var best = Leader { item: subset.trailing_zeros(), cost: Int.max_value() }, untried = subset
  while untried != 0 {
    invariant every item in 0..max_items {
      if has_item(untried, item) { has_item(subset, item) }
    }

    invariant best.item < costs.wins.rows.size and has_item(subset, best.item)
    invariant (untried == subset
        and best.item == subset.trailing_zeros()
        and best.cost == Int.max_value())
      or best.cost == costs.wins.cost_led_by(least, subset, best.item)
    invariant every item in 0..costs.wins.rows.size {
      if has_item(subset, item) and not has_item(untried, item) {
        best.cost <= costs.wins.cost_led_by(least, subset, item)
      }
    }

    decreases untried

    proof lowest_member(untried, costs.wins.rows.size)
    item = untried.trailing_zeros()
    cost = low[item] + high[item] + least[subset - (1 << item)]
    if cost < best.cost { best = Leader { item, cost } }
    untried &= untried - 1
  }

  best
}

// The margin that's overruled by putting an item ahead of a subset. That's a sum over the subset,
// so it's kept for the low and high bits separately, in two tables that are small enough to stay in
// the cache. Each is indexed by those bits, and then by the item.
type LeadCosts { wins: Wins, low_bits: Size, low: List<List<Int>>, high: List<List<Int>> }
  claim @low_bits <= @wins.rows.size and @wins.fits()
  claim @low.size == 1 << @low_bits and @wins.has_sums(@low, 0)
  claim @high.size == 1 << (@wins.rows.size - @low_bits) and @wins.has_sums(@high, @low_bits)

fn LeadCosts.of(wins: Wins) -> LeadCosts {
  proved require wins.fits()
  claim result.wins == wins

  low_bits = wins.rows.size / 2
  LeadCosts {
    wins,
    low_bits,
    low: wins.subset_sums(0, low_bits),
    high: wins.subset_sums(low_bits, wins.rows.size),
  }
}

// Adds up each subset of the rows `from..to`, column by column.
fn Wins.subset_sums(self, from: Size, to: Size) -> List<List<Int>> {
  require from <= to <= @rows.size
  proved require @fits()
  claim result.size == 1 << (to - from) and @has_sums(result, from)

  var table: List<List<Int>> = [List.filled(@rows.size, 0)]
  proof no_members_cost_nothing(self)
  for row in from..to {
    invariant table.size == 1 << (row - from) and @has_sums(table, from)

    for subset in 0..1 << (row - from) {
      proof adding_a_row(self, from, row, subset)
      proof lead_costs_fit(self, ((1 << (row - from)) + subset) << from)
      table.push(added(table[subset], @rows[row]))
    }
  }

  table
}

fn added(a: [Int], b: [Int]) -> List<Int> {
  proved require a.size == b.size and every i in 0..a.size { 0 <= a[i] + b[i] <= Int.max_value() }
  claim result.size == a.size and every i in 0..a.size { result[i] == a[i] + b[i] }

  List.filled_by(a.size, i => a[i] + b[i])
}

// The terms and lemmas behind the claim that no order costs less than the one that is returned.

part of exact

spec fn has_item(subset: Int, item: Int) -> Bool {
  0 <= item < max_items and ((subset >> item) & 1) == 1
}

// What it costs to put an item ahead of a subset.
spec fn Wins.lead_cost(self, subset: Int, leader: Int) -> Int {
  range_list(0, @rows.size)
    .sum(item => if has_item(subset, item) { @margin(item, leader) } else { 0 })
}

// Whether a table has the lead costs of the subsets that start at the item `from`.
spec fn Wins.has_sums(self, sums: [List<Int>], from: Size) -> Bool {
  from <= max_items and every bits, row in sums {
    row.size == @rows.size
      and every leader in 0..@rows.size { row[leader] == @lead_cost(bits << from, leader) }
  }
}

spec fn Wins.cost_led_by(self, least: [Int], subset: Int, leader: Int) -> Int {
  if not has_item(subset, leader) { return 0 }
  @lead_cost(subset, leader) + (least.get(subset - (1 << leader)) else 0)
}

// Whether `cost` is that of the subset's best leader.
spec fn Wins.is_least(self, least: [Int], subset: Int, cost: Int) -> Bool {
  (every item in 0..@rows.size {
    if has_item(subset, item) { cost <= @cost_led_by(least, subset, item) }
  })
    and any item in 0..@rows.size {
      has_item(subset, item) and cost == @cost_led_by(least, subset, item)
    }
}

spec fn Wins.is_solved(self, least: [Int]) -> Bool {
  least.size == 1 << @rows.size
    and least[0] == 0
    and @are_bounded(least, least.size)
    and every subset in 1..least.size { @is_least(least, subset, least[subset]) }
}

// Whether an order has each member of a subset once, and nothing else.
spec fn Wins.lists(self, order: [Size], subset: Int) -> Bool {
  order.all_distinct(item => item)
    and (every item in order { item < @rows.size })
    and every item in 0..@rows.size { order.has(item) == has_item(subset, item) }
}

spec fn are_subsets(endings: [ExtremeEndings], subset_count: Int) -> Bool {
  every own in endings {
    own.shortest_with < subset_count and own.longest_without < subset_count
  }
}

// Facts about bits.

proof fn full_subset_has_all(size: Size) {
  require size <= max_items
  claim every item in 0..max_items { has_item((1 << size) - 1, item) == (item < size) }
}

proof fn lowest_member(subset: Size, size: Size) {
  require size <= max_items, 0 < subset < 1 << size
  claim subset.trailing_zeros() < size and has_item(subset, subset.trailing_zeros())
  claim 0 <= (subset & (subset - 1)) < subset
  claim every item in 0..max_items {
    has_item(subset & (subset - 1), item)
      == (has_item(subset, item) and item != subset.trailing_zeros())
  }
}

proof fn removing_a_member(subset: Size, member: Size) {
  require has_item(subset, member)
  claim 0 <= subset - (1 << member) < subset
  claim every item in 0..max_items {
    has_item(subset - (1 << member), item) == (has_item(subset, item) and item != member)
  }
}

proof fn halves_share_the_members(subset: Size, low_bits: Size) {
  require low_bits <= max_items, subset < 1 << max_items
  claim every item in 0..max_items {
    has_item(subset & ((1 << low_bits) - 1), item) == (has_item(subset, item) and item < low_bits)
  }

  claim every item in 0..max_items {
    has_item((subset >> low_bits) << low_bits, item)
      == (has_item(subset, item) and item >= low_bits)
  }
}

// The tables of lead costs are right.

proof fn no_members_cost_nothing(wins: Wins) {
  claim every leader in 0..wins.rows.size { wins.lead_cost(0, leader) == 0 }
}

proof fn one_member_more(wins: Wins, subset: Size, member: Size, leader: Int) {
  require member < wins.rows.size, has_item(subset, member)
  claim wins.lead_cost(subset, leader)
    == wins.lead_cost(subset - (1 << member), leader) + wins.margin(member, leader)

  removing_a_member(subset, member)
  sum_differs_at(
    range_list(0, wins.rows.size),
    member,
    item => if has_item(subset, item) { wins.margin(item, leader) } else { 0 },
    item => if has_item(subset - (1 << member), item) { wins.margin(item, leader) } else { 0 },
  )
}

proof fn adding_a_row(wins: Wins, from: Size, row: Size, bits: Size) {
  require from <= row < wins.rows.size, bits < 1 << (row - from)
  claim every leader in 0..wins.rows.size {
    wins.lead_cost(((1 << (row - from)) + bits) << from, leader)
      == wins.lead_cost(bits << from, leader) + wins.rows[row][leader]
  } by {
    one_member_more(wins, ((1 << (row - from)) + bits) << from, row, leader)
  }
}

proof fn halves_add_up(costs: LeadCosts, subset: Size) {
  require subset < 1 << costs.wins.rows.size

  spec low = subset & ((1 << costs.low_bits) - 1)
  spec high = subset >> costs.low_bits
  claim low < costs.low.size and high < costs.high.size
  claim every leader in 0..costs.wins.rows.size {
    costs.low[low][leader] + costs.high[high][leader] == costs.wins.lead_cost(subset, leader)
  }

  halves_share_the_members(subset, costs.low_bits)
  prove every leader in 0..costs.wins.rows.size {
    costs.wins.lead_cost(low, leader) + costs.wins.lead_cost(high << costs.low_bits, leader)
      == costs.wins.lead_cost(subset, leader)
  }
}

// The table of least costs is right.

proof fn tail_lists_the_rest(wins: Wins, order: [Size], subset: Size) {
  require order.size > 0, wins.lists(order, subset)
  claim has_item(subset, order[0]) and 0 <= subset - (1 << order[0]) < subset
  claim wins.lists(order[1..], subset - (1 << order[0]))

  removing_a_member(subset, order[0])
}

proof fn lead_cost_is_a_sum(wins: Wins, order: [Size], subset: Size, leader: Int) {
  require wins.lists(order, subset)
  decreases order.size
  claim wins.lead_cost(subset, leader) == order.sum(item => wins.margin(item, leader))

  if order.size > 0 {
    tail_lists_the_rest(wins, order, subset)
    lead_cost_is_a_sum(wins, order[1..], subset - (1 << order[0]), leader)
    one_member_more(wins, subset, order[0], leader)
  }
}

proof fn leading_a_list(wins: Wins, leader: Size, rest: [Size], subset: Size) {
  require leader < wins.rows.size,
    has_item(subset, leader),
    wins.lists(rest, subset - (1 << leader))
  claim wins.lists([leader] + rest, subset)
  claim wins.cost([leader] + rest) == wins.lead_cost(subset, leader) + wins.cost(rest)

  removing_a_member(subset, leader)
  lead_cost_is_a_sum(wins, [leader] + rest, subset, leader)
}

spec data Ending { items: List<Size> }

// Whether the start of an order, followed by an order of what's left, wastes no more than that
// does.
spec fn Wins.ends_well(
  self,
  start: [Size],
  left: Int,
  ending: Ending,
  least: [Int],
  subset: Int,
) -> Bool {
  if not @lists(ending.items, left) { return true }
  @lists(start + ending.items, subset)
    and @cost(start + ending.items) - (least.get(subset) else 0)
      == @cost(ending.items) - (least.get(left) else 0)
}

spec fn Wins.starts_best(self, start: [Size], left: Int, least: [Int], subset: Int) -> Bool {
  every ending: Ending { @ends_well(start, left, ending, least, subset) }
}

proof fn one_more_leader(
  wins: Wins,
  start: [Size],
  leader: Size,
  left: Size,
  least: [Int],
  subset: Size,
) {
  require wins.starts_best(start, left, least, subset),
    leader < wins.rows.size,
    has_item(left, leader)
  require left < least.size, least[left] == wins.cost_led_by(least, left, leader)
  claim 0 <= left - (1 << leader) < left
  claim wins.starts_best(start + [leader], left - (1 << leader), least, subset)

  prove every ending: Ending {
    wins.ends_well(start + [leader], left - (1 << leader), ending, least, subset)
  } by {
    if wins.lists(ending.items, left - (1 << leader)) {
      leading_a_list(wins, leader, ending.items, left)
    }
  }
}

proof fn no_order_costs_less(wins: Wins, least: [Int], order: [Size], subset: Size) {
  require wins.is_solved(least), subset < least.size, wins.lists(order, subset)
  decreases order.size
  claim least[subset] <= wins.cost(order)

  if order.size > 0 {
    tail_lists_the_rest(wins, order, subset)
    no_order_costs_less(wins, least, order[1..], subset - (1 << order[0]))
    lead_cost_is_a_sum(wins, order, subset, order[0])
  }
}

proof fn two_parts_make_an_order(wins: Wins, front: [Size], back: [Size], ending: Size) {
  require ending < 1 << wins.rows.size
  require wins.lists(front, (1 << wins.rows.size) - 1 - ending), wins.lists(back, ending)
  claim places.is_order(front + back, wins.rows.size)

  prove every item in back { not front.has(item) }

  places.full_lists_are_orders(front + back, wins.rows.size)
}

// The table stands for the block.

spec fn won_over(contests: [majorities.Contest], loser: Int) -> Int {
  claim 0 <= result <= majorities.total_won(contests)

  contests.sum(contest => if contest.opponent == loser { max(contest.margin, 0) } else { 0 })
}

spec fn Wins.is_table_of(self, block: Majorities) -> Bool {
  @rows.size == block.contests.size and every winner in 0..@rows.size {
    every loser in 0..@rows.size {
      @rows[winner][loser] == won_over(block.contests[winner], loser)
    }
  }
}

spec fn Wins.overruled(self, placed: Places, winner: Int, loser: Int) -> Int {
  if placed.of(loser) <= placed.of(winner) { @margin(winner, loser) } else { 0 }
}

// What's overruled among some of the items.
spec fn Wins.cost_among(self, placed: Places, items: [Size]) -> Int {
  items.sum(winner => items.sum(loser => @overruled(placed, winner, loser)))
}

proof fn cost_follows_places(wins: Wins, placed: Places, order: [Size]) {
  require placed.never_falls(order)
  require every row in wins.rows {
    every margin in row { margin >= 0 }
  }

  decreases order.size
  claim wins.cost(order) <= wins.cost_among(placed, order)
  claim if placed.follows(order) { wins.cost(order) == wins.cost_among(placed, order) }

  if order.size > 0 {
    first = order[0]
    rest = order[1..]
    cost_follows_places(wins, placed, rest)
    prove every winner in order {
      order.sum(loser => wins.overruled(placed, winner, loser))
        == wins.margin(winner, first) + rest.sum(loser => wins.overruled(placed, winner, loser))
    }

    ahead = rest.sum(loser => wins.overruled(placed, first, loser))
    prove ahead >= 0
    prove if placed.follows(order) { ahead == 0 and placed.follows(rest) }
    prove wins.cost_among(placed, order)
      == order.sum(item => wins.margin(item, first))
        + order.sum(winner => rest.sum(loser => wins.overruled(placed, winner, loser)))
  }
}

proof fn row_shows_cost(
  wins: Wins,
  block: Majorities,
  placed: Places,
  order: [Size],
  winner: Size,
) {
  require wins.is_table_of(block), places.is_order(order, wins.rows.size), winner < order.size
  claim order.sum(loser => wins.overruled(placed, winner, loser)) == block.cost_of(placed, winner)

  sums.in_any_order(order, loser => wins.overruled(placed, winner, loser))
  sums.key_by_key(
    block.contests[winner],
    contest => contest.opponent,
    order.size,
    contest => majorities.overruled(placed, winner, contest),
    loser => wins.overruled(placed, winner, loser),
  )
}

proof fn rows_show_cost(wins: Wins, block: Majorities, placed: Places, order: [Size]) {
  require wins.is_table_of(block), places.is_order(order, wins.rows.size)
  claim wins.cost_among(placed, order) == block.cost(placed)

  prove every winner in order {
    order.sum(loser => wins.overruled(placed, winner, loser)) == block.cost_of(placed, winner)
  } by {
    row_shows_cost(wins, block, placed, order, winner)
  }

  sums.by_key(
    order,
    winner => winner,
    block.contests.size,
    winner => order.sum(loser => wins.overruled(placed, winner, loser)),
    winner => block.cost_of(placed, winner),
  )
}

proof fn table_shows_cost(wins: Wins, block: Majorities, placed: Places, order: [Size]) {
  require wins.is_table_of(block), places.is_order(order, wins.rows.size), placed.never_falls(order)
  require wins.fits()
  claim wins.cost(order) <= block.cost(placed)
  claim if placed.follows(order) { wins.cost(order) == block.cost(placed) }

  cost_follows_places(wins, placed, order)
  rows_show_cost(wins, block, placed, order)
}

// No cost overflows.

// All the margins by which an item is beaten.
spec fn Wins.lost_by(self, loser: Int) -> Int {
  range_list(0, @rows.size).sum(winner => @margin(winner, loser))
}

spec fn Wins.fits(self) -> Bool {
  (every row in @rows {
    every margin in row { margin >= 0 }
  }) and range_list(0, @rows.size).sum(loser => @lost_by(loser)) <= Int.max_value()
}

// No order of a subset costs more than all its members' losses.
spec fn Wins.most_cost(self, subset: Int) -> Int {
  range_list(0, @rows.size).sum(item => if has_item(subset, item) { @lost_by(item) } else { 0 })
}

spec fn Wins.are_bounded(self, least: [Int], end: Int) -> Bool {
  end <= least.size and every subset in 0..end { 0 <= least[subset] <= @most_cost(subset) }
}

proof fn table_fits(wins: Wins, block: Majorities) {
  require wins.is_table_of(block)
  claim wins.fits()

  size = wins.rows.size
  prove every winner, contests in block.contests {
    majorities.total_won(contests) == range_list(0, size).sum(loser => wins.margin(winner, loser))
  } by {
    sums.key_by_key(
      contests,
      contest => contest.opponent,
      size,
      contest => max(contest.margin, 0),
      loser => wins.margin(winner, loser),
    )
  }

  sums.transposed(size, (winner, loser) => wins.margin(winner, loser))
  prove sums.over_pairs(size, (winner, loser) => wins.margin(winner, loser))
    == block.contests.sum(row => majorities.total_won(row))
}

proof fn lead_costs_fit(wins: Wins, subset: Int) {
  require wins.fits()
  claim every leader in 0..wins.rows.size {
    0 <= wins.lead_cost(subset, leader) <= wins.lost_by(leader) <= Int.max_value()
  } by {
    prove every item in 0..wins.rows.size { wins.lost_by(item) >= 0 }
    sums.at_least_one_term(range_list(0, wins.rows.size), leader, item => wins.lost_by(item))
  }
}

proof fn every_leader_fits(wins: Wins, least: [Int], subset: Size) {
  require wins.fits(), wins.are_bounded(least, subset)
  claim wins.most_cost(subset) <= Int.max_value()
  claim every item in 0..wins.rows.size {
    if has_item(subset, item) {
      0
        <= wins.lead_cost(subset, item)
        <= wins.cost_led_by(least, subset, item)
        <= wins.most_cost(subset)
    }
  } by {
    if has_item(subset, item) {
      removing_a_member(subset, item)
      sum_differs_at(
        range_list(0, wins.rows.size),
        item,
        each => if has_item(subset, each) { wins.lost_by(each) } else { 0 },
        each => if has_item(subset - (1 << item), each) { wins.lost_by(each) } else { 0 },
      )
    }
  }

  lead_costs_fit(wins, subset)
}

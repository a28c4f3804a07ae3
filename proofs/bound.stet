// The terms and lemmas behind the claim that no order beats the bound.

part of bound

// What's left of the margins, and what some places would pay of that.

spec fn left_in(wins: [Win]) -> Int {
  claim result >= 0

  wins.sum(win => win.left)
}

spec fn total_left(rows: [List<Win>]) -> Int {
  claim result >= 0

  rows.sum(wins => left_in(wins))
}

spec fn cost_of(wins: [Win], winner: Int, placed: Places) -> Int {
  claim result >= 0

  wins.sum(win => if placed.of(win.loser) <= placed.of(winner) { win.left } else { 0 })
}

spec fn cost_at(rows: [List<Win>], winner: Int, placed: Places) -> Int {
  if 0 <= winner < rows.size { cost_of(rows[winner], winner, placed) } else { 0 }
}

spec fn cost_before(rows: [List<Win>], end: Int, placed: Places) -> Int {
  range_list(0, end).sum(winner => cost_at(rows, winner, placed))
}

spec fn cost_in(rows: [List<Win>], placed: Places) -> Int {
  claim result >= 0

  cost_before(rows, rows.size, placed)
}

spec fn Packing.cost(self, placed: Places) -> Int {
  cost_in(@followed, placed) + cost_in(@upsets, placed)
}

// Whether this is what's left of a packing after taking an amount that all places have to pay.
spec fn Packing.is_left_of(self, full: Packing, taken: Int) -> Bool {
  taken >= 0
    and @followed.size == full.followed.size
    and total_left(@upsets) + taken == total_left(full.upsets)
    and every placed: Places { @cost(placed) + taken <= full.cost(placed) }
}

// The packing stands for the block.

spec fn lead_forward(rows: [List<Win>]) -> Bool {
  every winner, wins in rows {
    every win in wins { winner < win.loser < rows.size }
  }
}

spec fn lead_back(rows: [List<Win>]) -> Bool {
  every winner, wins in rows {
    every win in wins { win.loser < winner }
  }
}

spec fn leads_to(at: WinIndex, followed: [List<Win>], loser: Int) -> Bool {
  at.winner < followed.size
    and at.index < followed[at.winner].size
    and followed[at.winner][at.index].loser == loser
}

spec fn are_losses(losses: [List<WinIndex>], followed: [List<Win>]) -> Bool {
  every loser, own in losses {
    every at in own { leads_to(at, followed, loser) }
  }
}

spec fn are_positions(positions: [Size], order: [Size]) -> Bool {
  positions.size == order.size
    and every item, position in positions { position < order.size and order[position] == item }
}

spec fn are_wins_of(
  later: [Win],
  earlier: [Win],
  block: Majorities,
  order: [Size],
  winner: Int,
) -> Bool {
  0 <= winner < order.size
    and (every win in later { winner < win.loser < order.size })
    and (every win in earlier { win.loser < winner })
    and every placed: Places {
      cost_of(later, winner, placed.among(order)) + cost_of(earlier, winner, placed.among(order))
        == block.cost_of(placed, order[winner])
    }
}

proof fn sorting_keeps_cost(unsorted: [Win], wins: [Win], winner: Int, placed: Places) {
  require is_permutation(wins, unsorted), every win in wins { win.loser != winner }
  claim cost_of(wins.filter(win => win.loser > winner), winner, placed)
      + cost_of(wins.filter(win => win.loser < winner), winner, placed)
    == cost_of(unsorted, winner, placed)
}

proof fn wins_have_all_costs(
  followed: [List<Win>],
  upsets: [List<Win>],
  block: Majorities,
  order: [Size],
  placed: Places,
) {
  require places.is_order(order, block.contests.size),
    followed.size == order.size,
    upsets.size == order.size
  require every winner in 0..order.size {
    are_wins_of(followed[winner], upsets[winner], block, order, winner)
  }

  spec moved = placed.among(order)
  claim cost_in(followed, moved) + cost_in(upsets, moved) == block.cost(placed)

  sums.in_any_order(order, item => block.cost_of(placed, item))
  prove every winner, item in order {
    cost_at(followed, winner, moved) + cost_at(upsets, winner, moved) == block.cost_of(placed, item)
  }

  prove order.sum(item => block.cost_of(placed, item)) == range_list(0, order.size)
    .sum(winner => cost_at(followed, winner, moved) + cost_at(upsets, winner, moved))
}

proof fn order_pays_its_upsets(full: Packing, block: Majorities, order: [Size]) {
  require places.is_order(order, block.contests.size), full.followed.size == order.size

  spec unmoved = places.of_order(order).among(order)

  require full.cost(unmoved) == block.cost(places.of_order(order))

  claim total_left(full.upsets) == block.cost(places.of_order(order))

  places.positions_follow_order(order)
  prove every position in 0..order.size { unmoved.of(position) == position }
  prove every winner in 0..order.size { cost_at(full.followed, winner, unmoved) == 0 }
  prove every winner, wins in full.upsets { cost_at(full.upsets, winner, unmoved) == left_in(wins) }
  prove cost_in(full.upsets, unmoved) == total_left(full.upsets)
}

// Taking a circle.

spec fn have_same_losers(rows: [List<Win>], before: [List<Win>]) -> Bool {
  rows.size == before.size and every winner in 0..rows.size {
    rows[winner].size == before[winner].size and every index in 0..rows[winner].size {
      rows[winner][index].loser == before[winner][index].loser
    }
  }
}

// Whether an amount has been taken along chains from start to goal. Places that put the goal ahead
// of the start overrule some majority in each chain, so they have that much less left to pay.
spec fn is_taken_along(
  rows: [List<Win>],
  before: [List<Win>],
  start: Int,
  goal: Int,
  amount: Int,
) -> Bool {
  have_same_losers(rows, before) and every placed: Places {
    cost_in(rows, placed) + (if placed.of(goal) < placed.of(start) { amount } else { 0 })
      <= cost_in(before, placed)
  }
}

proof fn taking_from_a_win(
  before: [List<Win>],
  rows: [List<Win>],
  winner: Int,
  index: Int,
  amount: Int,
) {
  require have_same_losers(rows, before), 0 <= winner < rows.size, 0 <= index < rows[winner].size
  require every other in 0..rows.size { other == winner or rows[other] == before[other] }
  require rows[winner] == before[winner].with_item_at(index, rows[winner][index])
  require rows[winner][index].left == before[winner][index].left - amount
  claim total_left(rows) == total_left(before) - amount
  claim every placed: Places {
    cost_in(before, placed) - cost_in(rows, placed)
      == if placed.of(rows[winner][index].loser) <= placed.of(winner) { amount } else { 0 }
  } by {
    sum_differs_at(
      range_list(0, rows.size),
      winner,
      other => cost_at(rows, other, placed),
      other => cost_at(before, other, placed),
    )
  }
}

// The search finds real paths.

spec fn is_open(at: WinIndex, followed: [List<Win>], loser: Int) -> Bool {
  leads_to(at, followed, loser) and followed[at.winner][at.index].left > 0
}

// A path is listed from the goal back to the start.
spec fn is_path(path: [WinIndex], followed: [List<Win>], start: Int, goal: Int) -> Bool {
  path.size > 0
    and is_open(path[0], followed, goal)
    and (every i in 1..path.size { is_open(path[i], followed, path[i - 1].winner) })
    and path[path.size - 1].winner == start
}

spec fn is_queue(queue: [(Size, Int)], reached_by: [WinIndex?]) -> Bool {
  (every entry in queue { entry.0 < reached_by.size }) and every item, step in reached_by {
    step is none or any entry in queue { entry.0 == item }
  }
}

spec fn Search.is_idle(self, item_count: Int) -> Bool {
  @last_step.size == item_count and every step in @last_step { step is none }
}

spec fn Search.is_aimed(self, followed: [List<Win>], goal: Int) -> Bool {
  @last_step.size == followed.size and every item, step in @last_step {
    if step is some(at) { at.winner == item and leads_to(at, followed, goal) }
  }
}

spec fn Search.only_knows(self, losses: [WinIndex]) -> Bool {
  every item, step in @last_step {
    step is none or any loss in losses { loss.winner == item }
  }
}

spec fn Search.has_reached(self, item: Int, start: Int) -> Bool {
  0 <= item < @reached_by.size
    and (item == start or (item > start and @reached_by[item] is not none))
}

// Whether the steps that have been taken all lead back to the start.
spec fn Search.is_tree(self, followed: [List<Win>], start: Int) -> Bool {
  (every entry in @queue { @has_reached(entry.0, start) }) and every item, step in @reached_by {
    if step is some(at) {
      is_open(at, followed, item) and @has_reached(at.winner, start)
    }
  }
}

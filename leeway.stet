// Finds how far each item can go at no cost, if the other blocks' items stay in the same order.
//
// An item first goes as far as it can in its own block. If that takes it to the block's edge, it
// goes on past the items that it has no contest with.

part proofs/leeway

import ./exact
import ./lineup { Lineup }
import ./places
import ./stretches { Stretch }

// A change to the consensus that doesn't raise its disagreement. It rearranges the items from
// `start` on, which `rearranged` numbers from there, and then moves one item to the position `to`.
pub data Shift { start: Size = 0, rearranged: List<Size> = [], item: Size, to: Size }

// The items to be rearranged have to be in the consensus's order still, but needn't be together.
pub fn Shift.apply(self, order: [Size]) -> List<Size> {
  proved require @fits(order.size) and places.is_order(order, order.size)
  claim places.is_order(result, order.size) and result[@to] == @item

  var shifted = order.map(item => @successor_of(item))
  proof places.full_lists_are_orders(shifted, order.size)
  shifted.remove(shifted.find(@item) else never)
  shifted.insert(@to, @item)
  proof places.full_lists_are_orders(shifted, order.size)
  shifted
}

// The item that takes this one's position when they're rearranged.
fn Shift.successor_of(self, item: Size) -> Size {
  proved require every member in @rearranged { @start + member <= 1 << 56 }

  if @rearranged.get(item - @start) is some(member) { @start + member } else { item }
}

// `up` and `down` take an item as far as it's been shown to go, and it can't leave `possible`. The
// two only differ in a large tangle, where just the moves of the item itself are tried.
pub data Leeway { up: Shift, down: Shift, possible: Stretch }

pub fn Leeway.shown(self) -> Stretch {
  proved require @up.to <= @down.to < 1 << 56

  Stretch { start: @up.to, end: @down.to + 1 }
}

// Returns each item's leeway.
pub fn of_all(lineup: Lineup) -> List<Leeway> {
  claim result.size == lineup.block_of.size and all_fit(result)

  var leeways = List<Leeway>(), extremes = List<exact.Extremes>()
  for item, block in lineup.block_of {
    invariant leeways.size == item
      and every done, own in leeways { own.fits(done, lineup.block_of.size) }
    invariant every own in extremes { own.fits(extremes.size) }
    invariant if item > 0 and 1 < lineup.block_of[item - 1].size() <= lineup.exact_limit {
      extremes.size == lineup.block_of[item - 1].size()
    }

    if block.size() == 1 {
      leeways.push(alone(lineup, item))
    } else if block.size() > lineup.exact_limit {
      leeways.push(in_large_tangle(lineup, item))
    } else {
      if item == block.start { extremes = exact.extremes(lineup.among(block)) }
      leeways.push(in_small_tangle(lineup, item, extremes[item - block.start]))
    }
  }

  leeways
}

fn alone(lineup: Lineup, item: Size) -> Leeway {
  proved require item < lineup.block_of.size
  claim result.fits(item, lineup.block_of.size)

  room = room_for(lineup, item)
  Leeway {
    up: Shift { item, to: room.start },
    down: Shift { item, to: room.end - 1 },
    possible: room,
  }
}

fn in_small_tangle(lineup: Lineup, item: Size, extremes: exact.Extremes) -> Leeway {
  proved require item < lineup.block_of.size and extremes.fits(lineup.block_of[item].size())
  claim result.fits(item, lineup.block_of.size)

  room = room_for(lineup, item)
  block = lineup.block_of[item]
  exact.Extremes { earliest, latest } = extremes
  if not earliest.position <= item - block.start <= latest.position {
    panic("the consensus has a small tangle in one of its best orders")
  }

  start = if earliest.position == 0 { room.start } else { block.start + earliest.position }
  end = if latest.position == block.size() - 1 {
    room.end
  } else {
    block.start + latest.position + 1
  }

  Leeway {
    up: Shift { start: block.start, rearranged: earliest.order, item, to: start },
    down: Shift { start: block.start, rearranged: latest.order, item, to: end - 1 },
    possible: Stretch { start, end },
  }
}

fn in_large_tangle(lineup: Lineup, item: Size) -> Leeway {
  proved require item < lineup.block_of.size
  claim result.fits(item, lineup.block_of.size)

  var above = List<Hurdle>(), below = List<Hurdle>()
  for contest in lineup.majorities.contests[item] {
    if contest.opponent < item {
      above.push(Hurdle { steps_before: item - contest.opponent - 1, cost: -contest.margin })
    } else {
      below.push(Hurdle { steps_before: contest.opponent - item - 1, cost: contest.margin })
    }
  }

  Leeway {
    up: Shift { item, to: item - longest_free_move(above, item) },
    down: Shift { item, to: item + longest_free_move(below, lineup.item_count() - 1 - item) },
    possible: room_for(lineup, item),
  }
}

// An opponent in an item's way, and what passing it adds to the disagreement, which may be below 0.
data Hurdle { steps_before: Size, cost: Int }

// The most steps that an item can take one way and end with no more disagreement than it began.
fn longest_free_move(take hurdles: List<Hurdle>, steps_to_end: Size) -> Size {
  proved require every hurdle in hurdles { hurdle.steps_before <= steps_to_end }
  claim result <= steps_to_end

  hurdles.sort_by_int(hurdle => hurdle.steps_before)
  var longest = 0, cost = i128(0)
  for hurdle in hurdles {
    if cost <= 0 { longest = hurdle.steps_before }
    cost += hurdle.cost
  }

  if cost <= 0 { steps_to_end } else { longest }
}

// The stretch between an item's nearest opponents outside its block.
fn room_for(lineup: Lineup, item: Size) -> Stretch {
  proved require item < lineup.block_of.size
  claim result.start <= lineup.block_of[item].start
  claim lineup.block_of[item].end <= result.end <= lineup.block_of.size

  block = lineup.block_of[item]
  var start = 0, end = lineup.item_count()
  for contest in lineup.majorities.contests[item] {
    invariant 0 <= start <= block.start and block.end <= end <= lineup.block_of.size

    if contest.opponent < block.start { start = max(start, contest.opponent + 1) }
    if contest.opponent >= block.end { end = min(end, contest.opponent) }
  }

  Stretch { start, end }
}

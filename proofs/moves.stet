// The terms behind the claims that the moves keep every item, and never overflow.

part of moves

// Whether each item has either been taken once, or has a cost and is waiting.
spec fn is_progress(order: [Size], costs: [Int?], waiting: Queue) -> Bool {
  order.all_distinct(item => item)
    and (every item in order { item < costs.size and costs[item] is none })
    and (every item in 0..costs.size {
      if costs[item] is none { order.has(item) } else { waiting.has(item) }
    })
    and every item: Size {
      if waiting.has(item) { item < costs.size }
    }
}

spec fn has_same_progress(
  costs: [Int?],
  waiting: Queue,
  costs_before: [Int?],
  waiting_before: Queue,
) -> Bool {
  costs.size == costs_before.size
    and (every item in 0..costs.size { (costs[item] is none) == (costs_before[item] is none) })
    and every item: Size {
      if waiting_before.has(item) {
        waiting.has(item)
      } else {
        not waiting.has(item) or item < costs.size
      }
    }
}

spec fn are_above(costs: [Int?], floor: Int) -> Bool {
  every cost in costs {
    if cost is some(amount) { amount >= floor }
  }
}

// Whether these could be the contests of an item on this line.
spec fn Line.has_opponents(self, contests: [Contest]) -> Bool {
  majorities.total_at_stake(contests) <= Int.max_value()
    and every contest in contests { contest.opponent < @points.size }
}

spec fn is_link(link: Size?, item_count: Int) -> Bool {
  if link is some(item) { item < item_count } else { true }
}

spec fn are_links(links: [Size?], item_count: Int) -> Bool {
  links.size == item_count and every link in links { is_link(link, item_count) }
}

// What an item's contests cost if it's behind the first few of its opponents.
spec fn cost_behind(opponents: [(Point, majorities.Margin)], count: Int) -> Int {
  opaque

  require 0 <= count <= opponents.size
  claim result >= 0

  opponents[..count].sum(each => max(each.1, 0)) + opponents[count..].sum(each => max(-each.1, 0))
}

proof fn passing_an_opponent(opponents: [(Point, majorities.Margin)], count: Size) {
  require count < opponents.size
  claim cost_behind(opponents, count + 1) == cost_behind(opponents, count) + opponents[count].1
  claim cost_behind(opponents, count + 1) <= opponents.sum(each => each.1.abs())
}

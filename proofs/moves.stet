// The terms behind the claims that the moves keep every item, and never overflow.

part of moves

// Whether each item has either been taken once, or has a cost and is waiting.
spec fn is_progress(order: [Size], costs: [Int?], waiting: Queue) -> Bool {
  order.all_distinct(item => item)
    and (every item in order { item < costs.size and costs[item] is none })
    and (every item in 0..costs.size {
      if costs[item] is none { order.has(item) } else { waiting.has(item) }
    })
    and every item: Size {
      if waiting.has(item) { item < costs.size }
    }
}

spec fn has_same_progress(
  costs: [Int?],
  waiting: Queue,
  costs_before: [Int?],
  waiting_before: Queue,
) -> Bool {
  costs.size == costs_before.size
    and (every item in 0..costs.size { (costs[item] is none) == (costs_before[item] is none) })
    and every item: Size {
      if waiting_before.has(item) {
        waiting.has(item)
      } else {
        not waiting.has(item) or item < costs.size
      }
    }
}

spec fn are_above(costs: [Int?], floor: Int) -> Bool {
  every cost in costs {
    if cost is some(amount) { amount >= floor }
  }
}

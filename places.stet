// How the claims speak of every order that there could be.

// A place for each item, by its number, where a lower one is better. Unlike an order, that still
// makes sense for just some of the items.
pub spec data Places { by_item: List<Int> }

pub spec fn Places.of(self, item: Int) -> Int { @by_item.get(item) else 0 }

// Whether these items are placed in this order, with or without others between them.
pub spec fn Places.follows(self, order: [Size]) -> Bool {
  every later in 0..order.size {
    every earlier in 0..later { @of(order[earlier]) < @of(order[later]) }
  }
}

// Whether the items `from..to` are placed in the order of their numbers.
pub spec fn Places.rises(self, from: Int, to: Int) -> Bool {
  every later in from..to {
    every earlier in from..later { @of(earlier) < @of(later) }
  }
}

// The places of some of the items, which are numbered by their index in `members`.
pub spec fn Places.among(self, members: [Size]) -> Places {
  claim every index, member in members { result.of(index) == @of(member) }

  Places { by_item: members.map(member => @of(member)) }
}

// Whether an order has each of the items `0..item_count` once, and nothing else.
pub spec fn is_order(order: [Size], item_count: Int) -> Bool {
  order.size == item_count
    and order.all_distinct(item => item)
    and (every item in order { item < item_count })
    and every item in 0..item_count { order.has(item) }
}

// A list with no repeats has all the items exactly when it's as long as they are many.
pub proof fn full_lists_are_orders(order: [Size], item_count: Size) {
  require order.all_distinct(item => item), every item in order { item < item_count }
  claim order.size <= item_count
  claim if order.size == item_count { is_order(order, item_count) }
  claim if (every item in 0..item_count { order.has(item) }) { is_order(order, item_count) }

  pigeonhole_in_range(order, item => item, 0, item_count)
  if (every item in 0..item_count { order.has(item) }) {
    pigeonhole(range_list(0, item_count), item => item, order.map(item => Int(item)))
  }
}

// Whether no two of the items `0..item_count` share a place.
pub spec fn Places.are_distinct(self, item_count: Int) -> Bool {
  every a in 0..item_count {
    every b in 0..item_count { a == b or @of(a) != @of(b) }
  }
}

// Where an order puts some items, which are numbered by their index in `items`.
pub spec fn within<Item: Key + Copy + Owned>(order: [Item], items: [Item]) -> Places {
  claim every number, item in items { result.of(number) == (order.find(item) else -1) }

  Places { by_item: items.map(item => order.find(item) else -1) }
}

// Each item's position in an order of the items' numbers.
pub spec fn of_order(order: [Size]) -> Places {
  Places {
    by_item: range_list(0, order.size).map(item => order.find_where(each => each == item) else -1),
  }
}

pub proof fn positions_follow_order(order: [Size]) {
  require is_order(order, order.size)
  claim every position, item in order { of_order(order).of(item) == position }
  claim of_order(order).follows(order)
}

// Places that follow an order compare any two items as it does.
pub proof fn same_comparisons(placed: Places, order: [Size]) {
  require is_order(order, order.size), placed.follows(order)
  claim every a in 0..order.size {
    every b in 0..order.size {
      (placed.of(a) <= placed.of(b)) == (of_order(order).of(a) <= of_order(order).of(b))
    }
  }
}

pub spec fn Places.never_falls(self, order: [Size]) -> Bool {
  every later in 0..order.size {
    every earlier in 0..later { @of(order[earlier]) <= @of(order[later]) }
  }
}

// The items `0..item_count`, in order of their places.
pub spec fn Places.sorted(self, item_count: Size) -> [Size] {
  decreases item_count
  claim is_order(result, item_count) and @never_falls(result)

  if item_count == 0 { return [] }
  last = item_count - 1
  rest = @sorted(last)
  at = rest.find_where(item => @of(item) > @of(last)) else rest.size
  rest[..at] + [last] + rest[at..]
}

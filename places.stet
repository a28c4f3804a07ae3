// How the claims speak of every order that there could be.

// A place for each item, by its number, where a lower one is better. Unlike an order, that still
// makes sense for just some of the items.
pub spec data Places { by_item: List<Int> }

pub spec fn Places.of(self, item: Int) -> Int { @by_item.get(item) else 0 }

// Whether these items are placed in this order, with or without others between them.
pub spec fn Places.follows(self, order: [Size]) -> Bool {
  every later in 0..order.size {
    every earlier in 0..later { @of(order[earlier]) < @of(order[later]) }
  }
}

// The places of some of the items, which are numbered by their index in `members`.
pub spec fn Places.among(self, members: [Size]) -> Places {
  claim every index, member in members { result.of(index) == @of(member) }

  Places { by_item: members.map(member => @of(member)) }
}

// Whether an order has each of the items `0..item_count` once, and nothing else.
pub spec fn is_order(order: [Size], item_count: Int) -> Bool {
  order.size == item_count
    and order.all_distinct(item => item)
    and (every item in order { item < item_count })
    and every item in 0..item_count { order.has(item) }
}

// Whether no two of the items `0..item_count` share a place.
pub spec fn Places.are_distinct(self, item_count: Int) -> Bool {
  every a in 0..item_count {
    every b in 0..item_count { a == b or @of(a) != @of(b) }
  }
}

// Where an order puts some items, which are numbered by their index in `items`.
pub spec fn within<Item: Key + Copy + Owned>(order: [Item], items: [Item]) -> Places {
  claim every number, item in items { result.of(number) == (order.find(item) else -1) }

  Places { by_item: items.map(item => order.find(item) else -1) }
}

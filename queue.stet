// Holds items until it's their turn.

// The item with the lowest priority comes out first, and the lowest number breaks a tie. An item
// that's pushed twice comes out twice.
pub type Queue { heap: Heap<(Int, Size)> }

pub fn Queue.new() -> Queue { Queue { heap: Heap() } }

pub fn Queue.size(self) -> Size { @heap.size }

pub fn Queue.push(edit self, item: Size, priority: Int) {
  claim every other: Size { @has(other) == (other == item or (old self).has(other)) }

  @heap.push((priority, item), comes_first)
}

pub fn Queue.pop(edit self) -> Size? {
  claim result is none or @size() < (old self).size()
  claim every other: Size { (old self).has(other) == (result == other or @has(other)) }
  claim if result is none {
    every other: Size { not @has(other) }
  }

  entry = try @heap.pop(comes_first)
  entry.1
}

fn comes_first(a: (Int, Size), b: (Int, Size)) -> Bool { a < b }

// The claims are written in terms of these definitions.

pub spec fn Queue.has(self, item: Int) -> Bool {
  any entry in @heap.items() { entry.1 == item }
}

pub spec fn Queue.is_within(self, item_count: Int) -> Bool {
  every item: Size {
    if @has(item) { item < item_count }
  }
}

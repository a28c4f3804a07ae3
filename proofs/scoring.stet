part of scoring

// Comparing positions finds the same reversed pairs as searching the order for each item would.
proof fn positions_show_reversals<Item: Key + Copy + Owned>(
  order: [Item],
  entries: [Entry<Item>],
  placed: [Placed],
) {
  require placed.size == entries.size
  require every i, entry in entries {
    placed[i].rank == entry.rank and order.find(entry.item) == placed[i].position
  }

  claim count_reversed(order, entries)
    == placed.sum(a => placed.count(b => a.rank < b.rank and b.position < a.position))
}

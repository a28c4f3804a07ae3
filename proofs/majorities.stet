// The terms and lemmas behind the claims on the tally.

part of majorities

// Whether these are the same entries, with each item's index in place of the item.
spec fn is_numbered<Item: Key + Copy + Owned>(
  numbered: [Entry<Size>],
  entries: [Entry<Item>],
  items: [Item],
) -> Bool {
  numbered.size == entries.size and every i in 0..entries.size {
    numbered[i].rank == entries[i].rank
      and numbered[i].item < items.size
      and items[numbered[i].item] == entries[i].item
  }
}

spec fn are_numbered<Item: Key + Copy + Owned>(
  numbered: [Ranking<Size>],
  rankings: [Ranking<Item>],
  items: [Item],
) -> Bool {
  numbered.size == rankings.size and every i in 0..rankings.size {
    numbered[i].weight == rankings[i].weight
      and is_numbered(numbered[i].entries, rankings[i].entries, items)
  }
}

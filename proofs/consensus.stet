// The lemma that carries the solver's claims from the items' numbers back to the items.

part of consensus

spec fn names<Item: Key + Copy + Owned>(order: [Item], numbers: [Size], items: [Item]) -> Bool {
  places.is_order(numbers, items.size)
    and order.size == numbers.size
    and every position, number in numbers { order[position] == items[number] }
}

proof fn gaps_are_kept_or_rearranged<Item: Key + Copy + Owned>(
  order: [Item],
  numbers: [Size],
  items: [Item],
  regions: [Region],
  other: [Item],
) {
  require names(order, numbers, items),
    order.all_distinct(item => item),
    bound.are_in_order(regions, order.size)
  require every item in items { other.has(item) }

  spec moved = places.within(other, items).among(numbers)
  claim bound.total_gap(regions) - bound.gaps_kept(regions, moved)
    == regions.sum(region => if is_rearranged(order, region, other) { region.gap } else { 0 })

  prove every position, item in order { other.find(item) == moved.of(position) }
  prove every region in regions {
    is_rearranged(order, region, other) != moved.rises(region.start, region.end)
  }
}

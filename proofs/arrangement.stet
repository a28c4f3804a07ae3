// The terms and lemmas that carry the solver's claims from the items' numbers back to the items,
// and from the rankings with a say to all of them.

part of arrangement

spec fn names<Item: Key + Copy + Owned>(order: [Item], numbers: [Size], items: [Item]) -> Bool {
  places.is_order(numbers, items.size)
    and order.size == numbers.size
    and every position, number in numbers { order[position] == items[number] }
}

proof fn naming_keeps_each_once<Item: Key + Copy + Owned>(
  order: [Item],
  numbers: [Size],
  items: [Item],
  rankings: [Ranking<Item>],
) {
  require names(order, numbers, items), scoring.has_each_once(items, rankings)
  claim scoring.has_each_once(order, rankings)

  // An importer's proof needs this step. Without this comment, pruning may remove it.
  prove every number, item in items { numbers.has(number) and order.has(item) }
}

proof fn gaps_are_kept_or_rearranged<Item: Key + Copy + Owned>(
  order: [Item],
  numbers: [Size],
  items: [Item],
  regions: [Region],
  other: [Item],
) {
  require names(order, numbers, items),
    order.all_distinct(item => item),
    stretches.are_in_order(regions, order.size)
  require every item in items { other.has(item) }

  spec moved = places.within(other, items).among(numbers)
  claim stretches.total_gap(regions) - bound.gaps_kept(regions, moved)
    == gaps_rearranged(order, regions, other)

  prove every position, item in order { other.find(item) == moved.of(position) }
  prove every region in regions {
    is_rearranged(order, region, other) != moved.rises(region.start, region.end)
  }
}

proof fn the_rest_complete_an_order<Item: Key + Copy + Owned>(
  compared: [Item],
  rest: [Item],
  named: [Item],
  rankings: [Ranking<Item>],
) {
  require scoring.has_each_once(compared, input.with_say(rankings)), rest.all_distinct(item => item)
  require every ranking in rankings {
    input.has_say(ranking) or every entry in ranking.entries { named.has(entry.item) }
  }

  require every item: Item {
    rest.has(item) == (named.has(item) and not compared.has(item))
  }

  claim scoring.has_each_once(compared + rest, rankings)
}

// Adding the rankings with no say, and their items at the end, keeps all that was claimed.
pub proof fn the_rest_change_nothing<Item: Key + Copy + Owned>(
  found: Arrangement<Item>,
  order: [Item],
  rankings: [Ranking<Item>],
  options: Options,
) {
  spec heard = input.with_say(rankings)

  require found.holds(found.order, heard, options), found.order.is_prefix_of(order)
  require scoring.has_each_once(order, rankings),
    every item in order { input.is_ranked(rankings, item) }

  claim found.holds(order, rankings, options)
  claim every item: Item {
    if input.beats_every_other(heard, item) { order.first() == item }
  }

  claim identical(input.ranked_in(order, heard), order[..found.order.size])

  scoring.no_say_costs_nothing(order, rankings)
  scoring.later_items_cost_nothing(found.order, order, heard)
  only_the_start_is_kept(order, found.order.size, item => input.is_ranked(heard, item))
  prove every item: Item {
    if input.beats_every_other(rankings, item) { order.first() == item }
  } by {
    if order[0] != item { input.a_winner_has_a_say(rankings, item, order[0]) }
  }

  prove every other: List<Item> {
    if scoring.has_each_once(other, rankings) {
      scoring.disagreement(other, rankings) >= found.lower_bound
        and scoring.disagreement(order, rankings) - scoring.disagreement(other, rankings)
          <= gaps_rearranged(order, found.contested, other)
    }
  } by {
    // The other order pays the same to the rankings with a say, so their bound covers it.
    scoring.no_say_costs_nothing(other, rankings)
    later_items_are_in_no_region(found.order, order, found.contested, other)
  }
}

proof fn only_the_start_is_kept<T: Exact>(xs: [T], end: Int, is_kept: fn(T) -> Bool) {
  require 0 <= end <= xs.size, every i, x in xs { is_kept(x) == (i < end) }
  claim identical(xs.filter(is_kept), xs[..end])
}

proof fn later_items_are_in_no_region<Item: Key + Copy + Owned>(
  order: [Item],
  longer: [Item],
  regions: [Region],
  other: [Item],
) {
  require order.is_prefix_of(longer), stretches.are_in_order(regions, order.size)
  claim gaps_rearranged(longer, regions, other) == gaps_rearranged(order, regions, other)
}

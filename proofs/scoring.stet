part of scoring

spec fn count_below(placed: [Placed], a: Placed) -> Int { placed.count(b => a.rank < b.rank) }

spec fn count_crossing(placed: [Placed], a: Placed) -> Int {
  claim 0 <= result <= count_below(placed, a)

  placed.count(b => a.rank < b.rank and b.position < a.position)
}

spec fn count_ranked(placed: [Placed]) -> Int { placed.sum(a => count_below(placed, a)) }

spec fn count_crossed(placed: [Placed]) -> Int { placed.sum(a => count_crossing(placed, a)) }

// Comparing positions finds the same reversed pairs as searching the order for each item would.
proof fn positions_show_reversals<Item: Key + Copy + Owned>(
  order: [Item],
  entries: [Entry<Item>],
  placed: [Placed],
) {
  require placed.size == entries.size
  require every i, entry in entries {
    placed[i].rank == entry.rank and order.find(entry.item) == placed[i].position
  }

  claim count_reversed(order, entries) == count_crossed(placed)
  claim input.count_ranked(entries) == count_ranked(placed)
}

// A ranking can't cost more than the weight of its pairs, which `validate` has found room for.
proof fn one_more_ranking_fits<Item: Key + Copy + Owned>(rankings: [Ranking<Item>], index: Size) {
  require input.is_valid(rankings), input.are_short(rankings), index < rankings.size

  spec ranked = input.count_ranked(rankings[index].entries)
  spec before = input.weight_of_pairs(rankings[..index])
  claim ranked <= Int.max_value()
  claim before + rankings[index].weight * ranked
    <= input.weight_of_pairs(rankings[..index + 1])
    <= Int.max_value()

  input.few_pairs_are_ranked(rankings[index].entries)
}

pub proof fn disagreement_fits<Item: Key + Copy + Owned>(order: [Item], rankings: [Ranking<Item>]) {
  require input.is_valid(rankings)
  claim disagreement(order, rankings) <= Int.max_value()

  prove every ranking in rankings {
    ranking.weight * count_reversed(order, ranking.entries)
      <= ranking.weight * (ranking.entries.size * (ranking.entries.size - 1) / 2)
  } by {
    input.few_pairs_are_ranked(ranking.entries)
    prove count_reversed(order, ranking.entries) <= input.count_ranked(ranking.entries)
  }
}

pub proof fn no_say_costs_nothing<Item: Key + Copy + Owned>(
  order: [Item],
  rankings: [Ranking<Item>],
) {
  claim disagreement(order, rankings) == disagreement(order, input.with_say(rankings))

  prove every ranking in rankings {
    input.has_say(ranking) or ranking.weight * count_reversed(order, ranking.entries) == 0
  }
}

pub proof fn later_items_cost_nothing<Item: Key + Copy + Owned>(
  order: [Item],
  longer: [Item],
  rankings: [Ranking<Item>],
) {
  require has_each_once(order, rankings), order.is_prefix_of(longer)
  claim disagreement(longer, rankings) == disagreement(order, rankings)
  claim every ranking in rankings {
    count_reversed(longer, ranking.entries) == count_reversed(order, ranking.entries)
  }

  prove every item in order { longer.find(item) == order.find(item) }
  prove every ranking in rankings {
    count_reversed(longer, ranking.entries) == count_reversed(order, ranking.entries)
  }
}

pub proof fn the_costs_add_up<Item: Key + Copy + Owned>(
  total: Int,
  distances: [Distance],
  order: [Item],
  rankings: [Ranking<Item>],
) {
  require is_exact(total, distances, order, rankings)
  claim total == disagreement(order, rankings)
}

part of consensus

spec fn Consensus.begins_with(self, found: Arrangement<Item>, rankings: [Ranking<Item>]) -> Bool {
  input.ranked_in(@order, input.with_say(rankings)) == found.order
    and @disagreement == found.lower_bound + stretches.total_gap(found.contested)
    and @lower_bound == found.lower_bound
    and @tangles == found.tangles
    and @contested == found.contested
}

proof fn the_compared_items_lead<Item: Key + Copy + Owned>(
  order: [Item],
  rankings: [Ranking<Item>],
) {
  spec heard = input.with_say(rankings)

  require scoring.has_each_once(order, rankings)
  require every later in 0..order.size {
    every earlier in 0..later {
      input.is_ranked(heard, order[earlier]) or not input.is_ranked(heard, order[later])
    }
  }

  claim input.ranked_in(order, heard).is_prefix_of(order)
  claim scoring.has_each_once(input.ranked_in(order, heard), heard)

  end = order.find_where(item => not input.is_ranked(heard, item)) else order.size
  arrangement.only_the_start_is_kept(order, end, item => input.is_ranked(heard, item))
  prove scoring.has_each_once(order, heard)
}

// A lemma that carries a claim in finding.stet to the way that `find` promises it.

part of consensus

proof fn the_rest_are_uncompared<Item: Key + Copy + Owned>(order: [Item], heard: [Ranking<Item>]) {
  spec compared = input.ranked_in(order, heard)

  require order.all_distinct(item => item), compared.is_prefix_of(order)

  claim every position, item in order { input.is_ranked(heard, item) == (position < compared.size) }
}

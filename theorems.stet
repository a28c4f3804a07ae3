// The promises that compare two calls. Those about one call are on the call itself.

part of consensus

// Adding, moving or removing rankings with no say changes neither the order of the items that were
// compared, nor any total, bound or region.
pub proof fn only_a_say_counts<Item: Key + Copy + Owned>(
  rankings: [Ranking<Item>],
  others: [Ranking<Item>],
  options: Options,
) {
  require identical(input.with_say(others), input.with_say(rankings))

  claim if find(rankings, options) returns a and find(others, options) returns b {
    heard = input.with_say(input.as_counted(rankings, a.set_aside))
    identical(input.with_say(input.as_counted(others, b.set_aside)), heard)
      and input.ranked_in(a.order, heard) == input.ranked_in(b.order, heard)
      and a.disagreement == b.disagreement
      and a.lower_bound == b.lower_bound
      and a.tangles == b.tangles
      and a.contested == b.contested
  }
}

// Adding, moving or removing rankings with no say changes no verdict, group or range.
pub proof fn only_a_say_makes_firm<Item: Key + Copy + Owned>(
  rankings: [Ranking<Item>],
  others: [Ranking<Item>],
  options: Options,
) {
  require identical(input.with_say(others), input.with_say(rankings))

  claim if assess(rankings, options) returns a and assess(others, options) returns b {
    (every k: Int { a.verdict(k) == b.verdict(k) })
      and a.groups() == b.groups()
      and every item: Item { a.range(item) == b.range(item) }
  }

  only_a_say_counts(rankings, others, options)

  // Both calls judge the same order by the same rankings, whichever is set aside.
  prove if assess(rankings, options) returns a and assess(others, options) returns b {
    heard = input.with_say(input.as_counted(rankings, a.consensus.set_aside))
    identical(input.with_say(input.as_counted(others, b.consensus.set_aside)), heard)
      and identical(
        input.ranked_in(a.consensus.order, heard),
        input.ranked_in(b.consensus.order, heard),
      )
      and identical(a.consensus.tangles, b.consensus.tangles)
  }

  // The groups are cut from the same items.
  // An importer's proof needs this step. Without this comment, pruning may remove it.
  prove if assess(rankings, options) returns a and assess(others, options) returns b {
    identical(a.firmness, b.firmness)
      and identical(
        a.consensus.order[..a.firmness.compared_count()],
        b.consensus.order[..b.firmness.compared_count()],
      )
  }
}

// The ranking to set aside is chosen by the distances that the same call gives with the option off.
pub proof fn the_outlier_is_set_aside<Item: Key + Copy + Owned>(
  rankings: [Ranking<Item>],
  options: Options,
) {
  require options.set_aside_outlier

  spec off = Options { ..options, set_aside_outlier: false }
  claim if find(rankings, options) returns found and find(rankings, off) returns plain {
    outlier.is_choice(found.set_aside, rankings, plain.distances)
  }
}

// Apart from naming it, setting a ranking aside is giving it weight 0 with the option off.
pub proof fn setting_aside_is_giving_no_weight<Item: Key + Copy + Owned>(
  rankings: [Ranking<Item>],
  by_hand: [Ranking<Item>],
  options: Options,
) {
  spec off = Options { ..options, set_aside_outlier: false }

  claim if find(rankings, options) returns a
      and find(by_hand, off) returns b
      and identical(by_hand, input.as_counted(rankings, a.set_aside)) {
    identical(b, Consensus { ..a, set_aside: none })
  }

  claim if assess(rankings, options) returns a
      and assess(by_hand, off) returns b
      and identical(by_hand, input.as_counted(rankings, a.consensus.set_aside)) {
    identical(b.consensus, Consensus { ..a.consensus, set_aside: none })
      and identical(b.firmness, a.firmness)
  }
}

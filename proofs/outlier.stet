part of outlier

// Whether the leader has the largest share of the first rankings that are heard, and is tied just
// if another of them has it too.
spec fn leads(
  leader: Int,
  is_tied: Bool,
  is_heard: [Bool],
  distances: [Distance],
  done: Int,
) -> Bool {
  0 <= leader < done <= distances.size
    and distances.size == is_heard.size
    and is_heard[leader]
    and (every i in 0..done {
      if is_heard[i] { not exceeds(distances[i], distances[leader]) }
    })
    and is_tied == any i in 0..done {
      i != leader and is_heard[i] and not exceeds(distances[leader], distances[i])
    }
}

// A ranking with a say ranks some pair.
pub proof fn a_say_gives_a_share<Item: Key + Copy + Owned>(
  rankings: [Ranking<Item>],
  distances: [Distance],
  order: [Item],
) {
  require distances.size == rankings.size
  require every i, ranking in rankings { scoring.is_distance(distances[i], order, ranking) }
  claim have_shares(rankings.map(ranking => input.has_say(ranking)), distances)

  prove every ranking in rankings {
    if input.has_say(ranking) { input.count_ranked(ranking.entries) > 0 }
  }
}

// The rankings with a say that aren't set aside, given their consensus. This uses no positions,
// since rankings with no say would shift those.
pub spec fn remaining<Item: Key + Copy + Owned>(
  heard: [Ranking<Item>],
  order: [Item],
) -> [Ranking<Item>] {
  opaque

  heard.filter(ranking => not is_outlier(ranking, heard, order))
}

spec fn is_outlier<Item: Key + Copy + Owned>(
  ranking: Ranking<Item>,
  heard: [Ranking<Item>],
  order: [Item],
) -> Bool {
  opaque

  heard.size >= 3
    and 2 * scoring.count_reversed(order, ranking.entries) > input.count_ranked(ranking.entries)
    and heard.count(other => is_as_far(other, ranking, order)) == 1
}

spec fn is_as_far<Item: Key + Copy + Owned>(
  a: Ranking<Item>,
  b: Ranking<Item>,
  order: [Item],
) -> Bool {
  scoring.count_reversed(order, a.entries) * input.count_ranked(b.entries)
    >= scoring.count_reversed(order, b.entries) * input.count_ranked(a.entries)
}

spec fn are_measured<Item: Key + Copy + Owned>(
  rankings: [Ranking<Item>],
  distances: [Distance],
  order: [Item],
) -> Bool {
  distances.size == rankings.size and every i, ranking in rankings {
    if input.has_say(ranking) {
      distances[i].ranked_pairs == input.count_ranked(ranking.entries)
        and distances[i].reversed_pairs == scoring.count_reversed(order, ranking.entries)
    }
  }
}

proof fn only_one_matches<T: Exact>(xs: [T], at: Int, matches: fn(T) -> Bool) {
  require 0 <= at < xs.size, matches(xs[at])
  claim (xs.count(matches) == 1) == every i, x in xs { i == at or not matches(x) }
}

proof fn standing_out_needs_no_position<Item: Key + Copy + Owned>(
  index: Int,
  rankings: [Ranking<Item>],
  distances: [Distance],
  order: [Item],
) {
  require are_measured(rankings, distances, order),
    0 <= index < rankings.size,
    input.has_say(rankings[index])

  spec heard = input.with_say(rankings)
  spec is_heard = rankings.map(ranking => input.has_say(ranking))
  claim stands_out(index, is_heard, distances) == is_outlier(rankings[index], heard, order)

  own = rankings[index]
  prove heard.count(other => is_as_far(other, own, order))
    == rankings.count(other => input.has_say(other) and is_as_far(other, own, order))

  // The rankings that `is_outlier` counts are those heard whose share this one doesn't exceed.
  prove every i, other in rankings {
    (input.has_say(other) and is_as_far(other, own, order))
      == (is_heard[i] and not exceeds(distances[index], distances[i]))
  }

  only_one_matches(rankings, index, other => input.has_say(other) and is_as_far(other, own, order))
}

proof fn same_are_kept<T: Exact>(xs: [T], ys: [T], in_xs: fn(T) -> Bool, in_ys: fn(T) -> Bool) {
  require xs.size == ys.size,
    every i, x in xs {
      in_xs(x) == in_ys(ys[i]) and (not in_xs(x) or identical(x, ys[i]))
    }

  claim identical(xs.filter(in_xs), ys.filter(in_ys))
}

proof fn filtered_twice<T: Exact>(xs: [T], first: fn(T) -> Bool, second: fn(T) -> Bool) {
  claim identical(xs.filter(first).filter(second), xs.filter(x => first(x) and second(x)))
}

// `order` is the consensus of the rankings with a say, which `longer` begins with.
pub proof fn only_a_say_decides_what_remains<Item: Key + Copy + Owned>(
  choice: Size?,
  rankings: [Ranking<Item>],
  distances: [Distance],
  order: [Item],
  longer: [Item],
) {
  spec heard = input.with_say(rankings)

  require distances.size == rankings.size, is_choice(choice, rankings, distances)
  require every i, ranking in rankings { scoring.is_distance(distances[i], longer, ranking) }
  require scoring.has_each_once(order, heard), order.is_prefix_of(longer)

  claim identical(input.with_say(input.as_counted(rankings, choice)), remaining(heard, order))

  scoring.later_items_cost_nothing(order, longer, heard)
  prove every index, ranking in rankings {
    if input.has_say(ranking) { (choice == index) == is_outlier(ranking, heard, order) }
  } by {
    if input.has_say(ranking) {
      standing_out_needs_no_position(index, rankings, distances, order)
    }
  }

  same_are_kept(
    input.as_counted(rankings, choice),
    rankings,
    ranking => input.has_say(ranking),
    ranking => input.has_say(ranking) and not is_outlier(ranking, heard, order),
  )

  filtered_twice(
    rankings,
    ranking => input.has_say(ranking),
    ranking => not is_outlier(ranking, heard, order),
  )
}

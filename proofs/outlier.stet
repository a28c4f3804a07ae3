part of outlier

// Whether `largest` is the largest of a half and the first members' shares, and `holder` is the
// member that has it, unless a half or another member's share is as large.
spec fn leads(
  largest: Distance,
  holder: Size?,
  is_member: [Bool],
  distances: [Distance],
  done: Int,
) -> Bool {
  0 <= done <= distances.size
    and distances.size == is_member.size
    and 0 < largest.ranked_pairs <= 2 * largest.reversed_pairs
    and (every i in 0..done {
      if is_member[i] and distances[i].ranked_pairs > 0 {
        not exceeds(distances[i], largest)
          and (holder is none or holder == i or exceeds(largest, distances[i]))
      }
    })
    and if holder is some(index) {
      index < done
        and is_member[index]
        and distances[index] == largest
        and 2 * largest.reversed_pairs > largest.ranked_pairs
    } else {
      2 * largest.reversed_pairs == largest.ranked_pairs or any later in 0..done {
        reaches(later, largest, is_member, distances)
          and any earlier in 0..later { reaches(earlier, largest, is_member, distances) }
      }
    }
}

spec fn reaches(index: Int, largest: Distance, is_member: [Bool], distances: [Distance]) -> Bool {
  is_member.get(index) == true
    and distances.get(index) is some(distance)
    and distance.ranked_pairs > 0
    and not exceeds(largest, distance)
}

// The rankings with a say that aren't set aside, given their consensus. This uses no positions,
// since rankings with no say would shift those.
pub spec fn remaining<Item: Key + Copy + Owned>(
  heard: [Ranking<Item>],
  order: [Item],
) -> [Ranking<Item>] {
  opaque

  heard.filter(ranking => not is_outlier(ranking, heard, order))
}

spec fn is_outlier<Item: Key + Copy + Owned>(
  ranking: Ranking<Item>,
  heard: [Ranking<Item>],
  order: [Item],
) -> Bool {
  opaque

  heard.size >= 3
    and 2 * scoring.count_reversed(order, ranking.entries) > input.count_ranked(ranking.entries)
    and heard.count(other => is_as_far(other, ranking, order)) == 1
}

spec fn is_as_far<Item: Key + Copy + Owned>(
  a: Ranking<Item>,
  b: Ranking<Item>,
  order: [Item],
) -> Bool {
  input.count_ranked(a.entries) > 0
    and scoring.count_reversed(order, a.entries) * input.count_ranked(b.entries)
      >= scoring.count_reversed(order, b.entries) * input.count_ranked(a.entries)
}

spec fn are_measured<Item: Key + Copy + Owned>(
  rankings: [Ranking<Item>],
  distances: [Distance],
  order: [Item],
) -> Bool {
  distances.size == rankings.size and are_shares(distances) and every i, ranking in rankings {
    if input.has_say(ranking) {
      distances[i].ranked_pairs == input.count_ranked(ranking.entries)
        and distances[i].reversed_pairs == scoring.count_reversed(order, ranking.entries)
    }
  }
}

proof fn counted_once<T: Exact>(xs: [T], at: Int, is_counted: fn(T) -> Bool) {
  require 0 <= at < xs.size, is_counted(xs[at])
  claim (xs.count(is_counted) == 1) == every i, x in xs { i == at or not is_counted(x) }
}

proof fn standing_out_needs_no_position<Item: Key + Copy + Owned>(
  index: Int,
  rankings: [Ranking<Item>],
  distances: [Distance],
  order: [Item],
) {
  require are_measured(rankings, distances, order),
    0 <= index < rankings.size,
    input.has_say(rankings[index])

  spec heard = input.with_say(rankings)
  spec is_heard = rankings.map(ranking => input.has_say(ranking))
  claim stands_out(index, is_heard, distances) == is_outlier(rankings[index], heard, order)

  own = rankings[index]
  prove heard.count(other => is_as_far(other, own, order))
    == rankings.count(other => input.has_say(other) and is_as_far(other, own, order))

  // The rankings that `is_outlier` counts are the members whose share this one doesn't exceed.
  prove every i, other in rankings {
    (input.has_say(other) and is_as_far(other, own, order))
      == (is_heard[i]
        and distances[i].ranked_pairs > 0
        and not exceeds(distances[index], distances[i]))
  }

  if distances[index].ranked_pairs > 0 {
    counted_once(rankings, index, other => input.has_say(other) and is_as_far(other, own, order))
  }
}

proof fn same_are_kept<T: Exact>(xs: [T], ys: [T], in_xs: fn(T) -> Bool, in_ys: fn(T) -> Bool) {
  require xs.size == ys.size,
    every i, x in xs {
      in_xs(x) == in_ys(ys[i]) and (not in_xs(x) or identical(x, ys[i]))
    }

  claim identical(xs.filter(in_xs), ys.filter(in_ys))
}

proof fn filtered_twice<T: Exact>(xs: [T], first: fn(T) -> Bool, second: fn(T) -> Bool) {
  claim identical(xs.filter(first).filter(second), xs.filter(x => first(x) and second(x)))
}

// `order` is the consensus of the rankings with a say, which `longer` begins with.
pub proof fn only_a_say_decides_what_remains<Item: Key + Copy + Owned>(
  choice: Size?,
  rankings: [Ranking<Item>],
  distances: [Distance],
  order: [Item],
  longer: [Item],
) {
  spec heard = input.with_say(rankings)

  require distances.size == rankings.size,
    are_shares(distances),
    is_choice(choice, rankings, distances)
  require every i, ranking in rankings { scoring.is_distance(distances[i], longer, ranking) }
  require scoring.has_each_once(order, heard), order.is_prefix_of(longer)

  claim identical(input.with_say(input.as_counted(rankings, choice)), remaining(heard, order))

  scoring.later_items_cost_nothing(order, longer, heard)
  prove every index, ranking in rankings {
    if input.has_say(ranking) { (choice == index) == is_outlier(ranking, heard, order) }
  } by {
    if input.has_say(ranking) {
      standing_out_needs_no_position(index, rankings, distances, order)
    }
  }

  same_are_kept(
    input.as_counted(rankings, choice),
    rankings,
    ranking => input.has_say(ranking),
    ranking => input.has_say(ranking) and not is_outlier(ranking, heard, order),
  )

  filtered_twice(
    rankings,
    ranking => input.has_say(ranking),
    ranking => not is_outlier(ranking, heard, order),
  )
}

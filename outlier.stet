// Finds the one ranking that goes against the panel.
//
// A ranking's share is its reversed pairs divided by its ranked pairs, whatever its weight. Only
// the rankings with a say are heard, and each of those has a share, since it ranks some pair.

part proofs/outlier

import ./input { Ranking }
import ./scoring { Distance }

const fewest_heard = 3

// Returns the position of the ranking to set aside, given each one's distance from the consensus.
pub fn choose<Item: Key + Copy + Owned>(rankings: [Ranking<Item>], distances: [Distance]) -> Size? {
  proved require have_shares(rankings.map(ranking => input.has_say(ranking)), distances)
  claim is_choice(result, rankings, distances)
  claim if result is some(index) { index < rankings.size and input.has_say(rankings[index]) }

  among(rankings.map(input.says_something), distances)
}

// Finds the ranking whose share is over a half, and larger than that of any other that's heard.
fn among(is_heard: [Bool], distances: [Distance]) -> Size? {
  proved require have_shares(is_heard, distances)
  claim if result is some(index) { index < distances.size }
  claim every index in 0..distances.size {
    (result == index) == stands_out(index, is_heard, distances)
  }

  if is_heard.count(each => each) < fewest_heard { return none }

  var leader = try is_heard.find(true), is_tied = false
  for index in leader + 1..distances.size {
    invariant leads(leader, is_tied, is_heard, distances, index)

    if not is_heard[index] { continue }

    if has_larger_share(distances[index], distances[leader]) {
      leader = index
      is_tied = false
    } else if not has_larger_share(distances[leader], distances[index]) {
      is_tied = true
    }
  }

  if is_over_half(distances[leader]) and not is_tied { leader } else { none }
}

fn is_over_half(distance: Distance) -> Bool {
  2 * i128(distance.reversed_pairs) > distance.ranked_pairs
}

// This multiplies across, since `fraction()` can round two different shares to the same float.
fn has_larger_share(a: Distance, b: Distance) -> Bool {
  i128(a.reversed_pairs) * b.ranked_pairs > i128(b.reversed_pairs) * a.ranked_pairs
}

// The claims are written in terms of these definitions.

// Whether `choice` is the ranking that stands out among those with a say, or none if none does.
pub spec fn is_choice<Item: Key + Copy + Owned>(
  choice: Size?,
  rankings: [Ranking<Item>],
  distances: [Distance],
) -> Bool {
  opaque

  is_heard = rankings.map(ranking => input.has_say(ranking))
  (if choice is some(index) { index < rankings.size } else { true })
    and every index in 0..rankings.size {
      (choice == index) == stands_out(index, is_heard, distances)
    }
}

// Whether this is one of at least three that are heard, and its share is over a half, and larger
// than each of the others'.
spec fn stands_out(index: Int, is_heard: [Bool], distances: [Distance]) -> Bool {
  0 <= index < distances.size
    and distances.size == is_heard.size
    and is_heard[index]
    and is_heard.count(each => each) >= 3
    and 2 * distances[index].reversed_pairs > distances[index].ranked_pairs
    and every other, distance in distances {
      if other != index and is_heard[other] { exceeds(distances[index], distance) }
    }
}

spec fn exceeds(a: Distance, b: Distance) -> Bool {
  a.reversed_pairs * b.ranked_pairs > b.reversed_pairs * a.ranked_pairs
}

pub spec fn have_shares(is_heard: [Bool], distances: [Distance]) -> Bool {
  distances.size == is_heard.size and every index, distance in distances {
    if is_heard[index] { distance.ranked_pairs > 0 }
  }
}

// Finds the one ranking that goes against the panel.
//
// A ranking's share is its reversed pairs divided by its ranked pairs, whatever its weight.

part proofs/outlier

import ./input { Ranking }
import ./scoring { Distance }

const smallest_panel = 3

// Returns the position of the ranking to set aside, given each one's distance from the consensus.
pub fn choose<Item: Key + Copy + Owned>(rankings: [Ranking<Item>], distances: [Distance]) -> Size? {
  proved require distances.size == rankings.size and are_shares(distances)
  claim is_choice(result, rankings, distances)
  claim if result is some(index) { index < rankings.size and input.has_say(rankings[index]) }

  among(rankings.map(input.says_something), distances)
}

// Finds the member of a panel whose share is over a half, and larger than any other member's.
fn among(is_member: [Bool], distances: [Distance]) -> Size? {
  proved require distances.size == is_member.size and are_shares(distances)
  claim if result is some(index) { index < distances.size }
  claim every index in 0..distances.size {
    (result == index) == stands_out(index, is_member, distances)
  }

  if is_member.count(member => member) < smallest_panel { return none }

  // To begin with, the share to beat is a half. Nobody holds that, or a share that's tied.
  var largest = Distance { ranked_pairs: 2, reversed_pairs: 1, cost: 0 }
  var holder: Size? = none
  for index, distance in distances {
    invariant leads(largest, holder, is_member, distances, index)

    if not is_member[index] or distance.ranked_pairs == 0 { continue }

    if has_larger_share(distance, largest) {
      largest = distance
      holder = index
    } else if not has_larger_share(largest, distance) {
      holder = none
    }
  }

  holder
}

// This multiplies across, since `fraction()` can round two different shares to the same float.
fn has_larger_share(a: Distance, b: Distance) -> Bool {
  i128(a.reversed_pairs) * b.ranked_pairs > i128(b.reversed_pairs) * a.ranked_pairs
}

// The claims are written in terms of these definitions.

// Whether `choice` is the ranking that stands out among those with a say, or none if none does.
pub spec fn is_choice<Item: Key + Copy + Owned>(
  choice: Size?,
  rankings: [Ranking<Item>],
  distances: [Distance],
) -> Bool {
  opaque

  heard = rankings.map(ranking => input.has_say(ranking))
  (if choice is some(index) { index < rankings.size } else { true })
    and every index in 0..rankings.size { (choice == index) == stands_out(index, heard, distances) }
}

// Whether this is one of at least three members, and its share is over a half, and larger than that
// of every other member that has a share.
spec fn stands_out(index: Int, is_member: [Bool], distances: [Distance]) -> Bool {
  0 <= index < distances.size
    and distances.size == is_member.size
    and is_member[index]
    and is_member.count(member => member) >= 3
    and 2 * distances[index].reversed_pairs > distances[index].ranked_pairs
    and every other, distance in distances {
      if other != index and is_member[other] and distance.ranked_pairs > 0 {
        exceeds(distances[index], distance)
      }
    }
}

spec fn exceeds(a: Distance, b: Distance) -> Bool {
  a.reversed_pairs * b.ranked_pairs > b.reversed_pairs * a.ranked_pairs
}

pub spec fn are_shares(distances: [Distance]) -> Bool {
  every distance in distances { 0 <= distance.reversed_pairs <= distance.ranked_pairs }
}

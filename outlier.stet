// Finds the one ranking that goes against the panel.
//
// A ranking's share is its reversed pairs divided by its ranked pairs, whatever its weight.

import ./input { Ranking }
import ./scoring { Distance }

const smallest_panel = 3

// Returns the position of the ranking to set aside, given each one's distance from the consensus.
pub fn choose<Item: Key + Copy + Owned>(rankings: [Ranking<Item>], distances: [Distance]) -> Size? {
  proved require distances.size == rankings.size

  // A ranking with no say mustn't change the result, so it can't shield another or make up the
  // numbers. It can still be named itself, if no other is.
  if among(rankings.map(input.says_something), distances) is some(index) { return index }

  index = try among(rankings.map(_ => true), distances)
  if input.says_something(rankings[index]) { none } else { index }
}

// Finds the member of a panel whose share is over a half, and larger than any other member's.
fn among(is_member: [Bool], distances: [Distance]) -> Size? {
  proved require distances.size == is_member.size

  if is_member.count(member => member) < smallest_panel { return none }

  // To begin with, the share to beat is a half. Nobody holds that, or a share that's tied.
  var largest = Distance { ranked_pairs: 2, reversed_pairs: 1, cost: 0 }
  var holder: Size? = none
  for index, distance in distances {
    if not is_member[index] or distance.ranked_pairs == 0 { continue }

    if has_larger_share(distance, largest) {
      largest = distance
      holder = index
    } else if not has_larger_share(largest, distance) {
      holder = none
    }
  }

  holder
}

// This multiplies across, since `fraction()` can round two different shares to the same float.
fn has_larger_share(a: Distance, b: Distance) -> Bool {
  i128(a.reversed_pairs) * b.ranked_pairs > i128(b.reversed_pairs) * a.ranked_pairs
}

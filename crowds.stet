// Finds the tie that's worth skipping.
//
// A ranking's crowd is a tie that has more than half of its entries, so there's at most one. An
// entry in the crowd is only compared with those outside it. Any other entry is ranked against at
// least half of the ranking, so comparing it with all of them costs little more than those pairs.

import ./input { Entry }

// In a ranking this short, an entry's ties take less time than looking up its item does.
const short_ranking = 16

// Returns the rank of the crowd, if there is one. No total depends on this answer.
pub fn rank_of_crowd<Item: Key + Copy + Owned>(entries: [Entry<Item>]) -> Int? {
  if entries.size <= short_ranking { return none }

  // Entries of different ranks cancel out in pairs, which only a crowd is sure to outlast (Boyer
  // and Moore's majority vote).
  var rank = 0, lead = 0
  for entry in entries {
    if lead == 0 { rank = entry.rank }
    lead += if entry.rank == rank { 1 } else { -1 }
  }

  if 2 * entries.count(entry => entry.rank == rank) > entries.size { rank } else { none }
}

// Sets the majorities out along a consensus, for working out its verdicts and ranges.
//
// Those rest on one fact, which follows from blocks.stet. An order is a best one exactly when it
// overrules no majority between two blocks, and has each block's items in a best order of that
// block. It needn't keep a block's items together.

import ./bound { Region }
import ./input { Ranking }
import ./majorities { Contest, Majorities }
import ./solver { ExactLimit }

// The positions `start..end` of an order.
pub data Stretch { start: Size, end: Size } where start <= end

pub fn Stretch.size(self) -> Size { @end - @start }

pub fn Stretch.has(self, position: Size) -> Bool { @start <= position < @end }

// An item's number is its position in the consensus. Its block is its tangle, or else just itself.
pub type Lineup {
  pub readonly majorities: Majorities,
  pub readonly block_of: List<Stretch>,
  pub readonly exact_limit: ExactLimit,
}

// `order` and `tangles` are the consensus of these rankings.
pub fn Lineup.of<Item: Key + Copy + Owned>(
  order: [Item],
  tangles: [Region],
  take rankings: List<Ranking<Item>>,
  exact_limit: ExactLimit,
) -> Lineup {
  // Items are numbered by first mention, so this numbers them by position and changes no margin.
  rankings.insert(0, Ranking<Item>.of_tiers([order], weight: 0))
  totals = majorities.tally(rankings)

  var block_of = List.filled_by(order.size, item => Stretch { start: item, end: item + 1 })
  for tangle in tangles {
    for item in tangle.start..tangle.end {
      block_of[item] = Stretch { start: tangle.start, end: tangle.end }
    }
  }

  Lineup { majorities: totals.majorities, block_of, exact_limit }
}

pub fn Lineup.item_count(self) -> Size { @block_of.size }

// The majorities among the items of a stretch, which are numbered from its start.
pub fn Lineup.among(self, stretch: Stretch) -> Majorities {
  rows = @majorities.contests[stretch.start..stretch.end].map(row => inside(row, stretch))
  Majorities.of(rows)
}

fn inside(contests: [Contest], stretch: Stretch) -> List<Contest> {
  contests
    .filter(contest => stretch.has(contest.opponent))
    .map(contest => Contest { ..contest, opponent: contest.opponent - stretch.start })
}

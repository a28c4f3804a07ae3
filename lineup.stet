// Sets the majorities out along a consensus, for working out its verdicts and ranges.
//
// Those rest on one fact, which follows from blocks.stet. An order is a best one exactly when it
// overrules no majority between two blocks, and has each block's items in a best order of that
// block. It needn't keep a block's items together.

import ./input { Entry, Ranking }
import ./majorities { Contest, Majorities }
import ./scoring
import ./solver { ExactLimit }
import ./stretches { Region, Stretch }

// An item's number is its position in the consensus. Its block is its tangle, or else just itself.
pub type Lineup {
  pub readonly majorities: Majorities,
  pub readonly block_of: List<Stretch>,
  pub readonly exact_limit: ExactLimit,
}
  claim @majorities.contests.size == @block_of.size and are_blocks(@block_of)

// Whether each item is in its block, and the item before it has the same one unless it's the first.
pub spec fn are_blocks(block_of: [Stretch]) -> Bool {
  every item, block in block_of {
    block.start <= item < block.end <= block_of.size
      and (item == block.start or block_of[item - 1] == block)
  }
}

// `order` and `tangles` are the consensus of these rankings.
pub fn Lineup.of<Item: Key + Copy + Owned>(
  order: [Item],
  tangles: [Region],
  take rankings: List<read Ranking<Item>>,
  exact_limit: ExactLimit,
) -> Lineup {
  proved require input.is_valid(rankings) and scoring.has_each_once(order, rankings)
  proved require stretches.are_separate(tangles, order.size)
  claim result.block_of.size == order.size

  // Items are numbered by first mention, so this numbers them by position and changes no margin.
  roll_call = Ranking { entries: order.map(item => Entry { item, rank: 0 }), weight: 0 }
  rankings.insert(0, roll_call)
  totals = majorities.tally(rankings)

  proof pigeonhole(order, item => item, totals.items)
  proof pigeonhole(totals.items, item => item, order)
  Lineup {
    majorities: totals.majorities,
    block_of: blocks_by_item(tangles, order.size),
    exact_limit,
  }
}

fn blocks_by_item(tangles: [Region], item_count: Size) -> List<Stretch> {
  proved require stretches.are_separate(tangles, item_count)
  claim result.size == item_count and are_blocks(result)

  var block_of = List.filled_by(item_count, item => Stretch { start: item, end: item + 1 })
  for done, tangle in tangles {
    spec reached = if done == 0 { 0 } else { tangles[done - 1].end }

    invariant every item in reached..item_count { block_of[item].start == item }

    for item in tangle.start..tangle.end { block_of[item] = tangle.stretch() }
  }

  block_of
}

pub fn Lineup.item_count(self) -> Size { @block_of.size }

// The majorities among the items of a stretch, which are numbered from its start.
pub fn Lineup.among(self, stretch: Stretch) -> Majorities {
  proved require stretch.end <= @block_of.size
  claim result.contests.size == stretch.size()

  rows = @majorities.contests[stretch.start..stretch.end].map(row => inside(row, stretch))
  spec whole = @majorities.contests

  prove rows.sum(row => majorities.total_won(row))
    <= whole[stretch.start..stretch.end].sum(row => majorities.total_won(row))
    <= whole.sum(row => majorities.total_won(row))
  Majorities.of(rows)
}

fn inside(contests: [Contest], stretch: Stretch) -> List<Contest> {
  claim majorities.total_won(result) <= majorities.total_won(contests)
  claim majorities.total_at_stake(result) <= majorities.total_at_stake(contests)
  claim every kept in result {
    kept.opponent < stretch.size()
      and any contest in contests { contest.opponent == stretch.start + kept.opponent }
  }

  // With a `filter` and a `map`, `stet add` would report the subtraction as an unproved guard.
  var inner = List<Contest>()
  for contest in contests {
    if stretch.has(contest.opponent) {
      inner.push(Contest { ..contest, opponent: contest.opponent - stretch.start })
    }
  }

  inner
}

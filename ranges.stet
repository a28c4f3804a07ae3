// Finds the places that each item of a group can have in a best order.
//
// Every best order keeps a group's items in the group's places, and what it overrules between
// groups is then fixed. So each group can be looked at as if there were no others.

import ./descent
import ./exact
import ./leeway { Leeway }
import ./lineup { Lineup }
import ./stretches { Stretch }

// An item's place in the consensus, and in every best order, is from `best` to `worst`. The
// winner's place is 1. If the range is exact, best orders reach both of its ends.
pub data PlaceRange { best: Int, worst: Int, is_exact: Bool }

pub fn in_group(lineup: Lineup, leeways: [Leeway], group: Stretch) -> List<PlaceRange> {
  proved require group.end <= lineup.block_of.size and leeways.size == lineup.block_of.size
  claim result.size == group.size()

  blocks = lineup.block_of[group.start..group.end]
  if blocks.all(block => block.size() == 1) { return by_chains(lineup, group, is_exact: true) }

  // No firm cut is inside a large tangle, so this covers each group with an item of one.
  if group.size() > lineup.exact_limit { return by_chains(lineup, group, is_exact: false) }
  if blocks.first() != blocks.last() { return by_subsets(lineup, group) }

  // The group is all in one tangle, whose subsets have been solved already.
  leeways[group.start..group.end].map(own => PlaceRange {
    best: own.up.to + 1,
    worst: own.down.to + 1,
    is_exact: true,
  })
}

fn by_subsets(lineup: Lineup, group: Stretch) -> List<PlaceRange> {
  proved require group.end <= lineup.block_of.size and group.size() <= lineup.exact_limit
  claim result.size == group.size()

  exact.extremes(lineup.among(group)).map(own => PlaceRange {
    best: group.start + own.earliest.position + 1,
    worst: group.start + own.latest.position + 1,
    is_exact: true,
  })
}

// No best order overrules a majority between blocks, so an item has to leave room for all that
// chains of those put above and below it. With no tangle, nothing else holds it back.
fn by_chains(lineup: Lineup, group: Stretch, is_exact: Bool) -> List<PlaceRange> {
  proved require group.end <= lineup.block_of.size
  claim result.size == group.size()

  size = group.size()
  above =
    descent.ancestor_counts(List.filled_by(size, i => links_down(lineup, group, group.start + i)))
  below =
    descent.ancestor_counts(List.filled_by(size, i => links_up(lineup, group, group.end - 1 - i)))
  List.filled_by(size, i => PlaceRange {
    best: group.start + 1 + above[i],
    worst: group.end - below[size - 1 - i],
    is_exact,
  })
}

// An item's opponents in the group's later blocks, which it beats, numbered from the group's start.
fn links_down(lineup: Lineup, group: Stretch, item: Size) -> List<Size> {
  proved require group.start <= item < group.end <= lineup.block_of.size
  claim every link in result { link < group.size() }

  lineup.majorities.contests[item]
    .filter(contest => lineup.block_of[item].end <= contest.opponent < group.end)
    .map(contest => contest.opponent - group.start)
}

// Its opponents in the group's earlier blocks, which beat it, numbered back from the group's end.
fn links_up(lineup: Lineup, group: Stretch, item: Size) -> List<Size> {
  proved require group.start <= item < group.end <= lineup.block_of.size
  claim every link in result { link < group.size() }

  lineup.majorities.contests[item]
    .filter(contest => group.start <= contest.opponent < lineup.block_of[item].start)
    .map(contest => group.end - 1 - contest.opponent)
}

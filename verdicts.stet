// Says whether each top k is firm, open or unknown.
//
// Suppose that no item's leeway crosses the cut after the top k, but a best order begins with other
// items. It's still a best order with the top k pulled to the front. And the two sides could only
// mingle because some item that can be last above the cut has no majority over some item that can
// be first below it. So there are just two kinds of change to look for.

part proofs/verdicts

import ./leeway { Leeway, Shift }
import ./lineup { Lineup }
import ./places
import ./stretches { Stretch }

// The top k is firm if every best order begins with the same k items as the consensus, open if an
// order that's no worse than the consensus doesn't, and unknown if neither has been shown.
pub type Verdict = firm | open | unknown

// Either one item crosses a cut, or two come up to it from above and below and trade places.
type Change = crossing(Size) | trade(Size, Size)

type Cut = firm | open(Change) | unknown

// `cuts[k - 1]` is the cut after the top k.
pub type Verdicts { pub readonly leeways: List<Leeway>, cuts: List<Cut> }
  claim @cuts.size == @leeways.size and leeway.all_fit(@leeways)
  claim every index, cut in @cuts {
    if cut is :open(change) { change.is_shown(index + 1, @leeways) }
  }

pub fn Verdicts.of(lineup: Lineup) -> Verdicts {
  claim result.item_count() == lineup.block_of.size

  leeways = leeway.of_all(lineup)
  shown = changes(lineup, leeways.map(own => own.shown()))
  possible = changes(lineup, leeways.map(own => own.possible))
  cuts = List.filled_by(leeways.size, index => Cut.of(shown[index], possible[index]))
  Verdicts { leeways, cuts }
}

fn Cut.of(shown: Change?, possible: Change?) -> Cut {
  if shown is some(change) { :open(change) } else if possible is none { :firm } else { :unknown }
}

// For each k from 1, a change to the top k if there is one, given how far each item reaches.
fn changes(lineup: Lineup, reaches: [Stretch]) -> List<Change?> {
  proved require reaches.size == lineup.block_of.size
  proved require every item, reach in reaches { reach.start <= item < reach.end <= reaches.size }
  claim result.size == reaches.size and are_changes(result, reaches)

  var starting_at = List.filled(reaches.size + 1, List<Size>())
  var ending_at = List.filled(reaches.size + 1, List<Size>())
  for item, reach in reaches {
    invariant every k, own in starting_at {
      every each in own { each < reaches.size and reaches[each].start == k }
    }

    invariant every k, own in ending_at {
      every each in own { each < k }
    }

    starting_at[reach.start].push(item)
    ending_at[reach.end].push(item)
  }

  // `deepest` reaches furthest down, of the items that reach the top k.
  var found = List<Change?>(), deepest = 0
  for k in 1..reaches.size + 1 {
    invariant found.size == k - 1 and are_changes(found, reaches)
    invariant deepest == 0 or (0 <= deepest < reaches.size and reaches[deepest].start < k)

    for item in starting_at[k - 1] {
      if reaches[item].end > reaches[deepest].end { deepest = item }
    }

    if reaches[deepest].end > k {
      found.push(:crossing(deepest))
    } else {
      found.push(trade(lineup, ending_at[k], starting_at[k]))
    }
  }

  found
}

// Finds an item from each side such that the two have no contest.
fn trade(lineup: Lineup, above: [Size], below: [Size]) -> Change? {
  proved require every item in above { item < lineup.block_of.size }
  claim if result is some(change) {
    change is :trade(upper, lower) and above.has(upper) and below.has(lower)
  }

  for upper in above {
    contests = lineup.majorities.contests[upper]

    // One more than its opponents is enough, and both sides may be long.
    var unopposed = Set.of(below.first_items(contests.size + 1))
    for contest in contests { _ = unopposed.swap_remove(contest.opponent) }

    if unopposed.keys().min() is some(lower) { return :trade(upper, lower) }
  }

  none
}

pub fn Verdicts.item_count(self) -> Size { @leeways.size }

pub fn Verdicts.of_top(self, k: Int) -> Verdict? {
  claim (result is not none) == (1 <= k <= @item_count())

  match try @cut_after(k) {
    :firm => :firm
    :open(_) => :open
    :unknown => :unknown
  }
}

fn Verdicts.cut_after(self, k: Int) -> Cut? {
  if k > 0 { @cuts.get(k - 1) } else { none }
}

// The order that shows the top k to be open, if it is.
pub fn Verdicts.alternative(self, k: Int) -> List<Size>? {
  claim (result is not none) == (@of_top(k) == :open)
  claim if result is some(other) {
    places.is_order(other, @item_count())
      and any position, item in other { (position < k) != (item < k) }
  }

  :open(change) = try @cut_after(k) else return none
  order: List<Size> = List.filled_by(@leeways.size, item => item)
  match change {
    :crossing(item) if item < k => @leeways[item].down.apply(order)
    :crossing(item) => @leeways[item].up.apply(order)
    :trade(upper, lower) => {
      one_further = Shift { ..@leeways[lower].up, to: k - 1 }
      one_further.apply(@leeways[upper].down.apply(order))
    }
  }
}

// A group is a stretch between two firm cuts. Returns them all, best first.
pub fn Verdicts.groups(self) -> List<Stretch> {
  claim every group in result { group.end <= @item_count() }

  var groups = List<Stretch>(), start = 0
  for index, cut in @cuts {
    if cut is not :firm { continue }
    groups.push(Stretch { start, end: index + 1 })
    start = index + 1
  }

  groups
}

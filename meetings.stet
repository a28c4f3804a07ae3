// Lets ties count in the choice among equally good orders, without visiting the tied pairs.
//
// The blocks are lined up by a depth-first search. It starts from each item in turn, and goes on to
// those that beat it, in the order of its contests. That should be the order in which it first met
// them in a ranking, even in a tie. But the tally doesn't see the meetings inside a crowd, and
// finding the first one for every contest could take many times as long as the tally. So this makes
// the same search, and only looks for meetings with the winners that it hasn't reached yet.

part proofs/meetings

import ./input { EntryIndex, Ranking }
import ./majorities { Contest }

// Returns each item's turn in that search. If contests are sorted by their opponents' turns, a
// search that follows them goes the same way. An item's mentions are in the order of the rankings.
pub fn turns(
  rows: [List<Contest>],
  rankings: [Ranking<Size>],
  mentions: [List<EntryIndex>],
) -> List<Int> {
  proved require are_indexed(rankings, mentions) and mentions.size == rows.size
  proved require every row in rows {
    every contest in row { contest.opponent < rows.size }
  }

  claim result.size == rows.size

  // The search begins as if at an item that has met all the others, and lost to them.
  everyone: List<Size> = List.filled_by(rows.size, item => item)
  var path: List<Visit> = [Visit { mentions_left: [], winners: [], met: everyone.reversed() }]
  var turn_of = List.filled(rows.size, unreached)
  for turn in 0..rows.size {
    item = next_on_path(edit path, turn_of, rankings, mentions) else break
    turn_of[item] = turn
    path.push(Visit.of(mentions[item], rows[item], turn_of))
  }

  turn_of
}

const unreached = -1

// Returns the next item to reach, and goes back along the path as far as it must to find one.
fn next_on_path(
  edit path: List<Visit>,
  turn_of: [Int],
  rankings: [Ranking<Size>],
  mentions: [List<EntryIndex>],
) -> Size? {
  proved require are_indexed(rankings, mentions) and turn_of.size == mentions.size
  proved require every visit in path { visit.is_within(rankings.size, mentions.size) }
  claim every visit in path { visit.is_within(rankings.size, mentions.size) }
  claim if result is some(item) { item < mentions.size }

  while not path.is_empty() {
    decreases path.size

    if path[path.size - 1].next(turn_of, rankings, mentions) is some(item) { return item }
    _ = path.pop()
  }

  none
}

// How far the search has got with the items that beat one item.
type Visit {
  // The item's mentions in the rankings that are still to be looked in.
  mentions_left: [EntryIndex],
  // In increasing order. They include all that haven't been reached.
  winners: List<Size>,
  // The winners in the latest ranking that are still to be tried. The next is last.
  met: List<Size> = [],
}

fn Visit.of(mentions: [EntryIndex], contests: [Contest], turn_of: [Int]) -> Visit {
  proved require every contest in contests { contest.opponent < turn_of.size }
  claim result.mentions_left == mentions and result.met.is_empty()
  claim every winner in result.winners { winner < turn_of.size }

  var winners = List<Size>()
  for contest in contests {
    if contest.margin < 0 and turn_of[contest.opponent] == unreached {
      winners.push(contest.opponent)
    }
  }

  winners.sort_by_int(winner => winner)
  Visit { mentions_left: mentions, winners }
}

// Returns the winner that the item met first, of those that haven't been reached.
fn Visit.next(
  edit self,
  turn_of: [Int],
  rankings: [Ranking<Size>],
  mentions: [List<EntryIndex>],
) -> Size? {
  proved require are_indexed(rankings, mentions) and turn_of.size == mentions.size
  proved require @is_within(rankings.size, mentions.size)
  claim @is_within(rankings.size, mentions.size)
  claim if result is some(item) { item < mentions.size }

  loop {
    decreases (@mentions_left.size, @met.size)

    if @met.pop() is some(winner) {
      if turn_of[winner] == unreached { return winner }
      continue
    }

    if @winners.is_empty() { return none }
    ranking = (try @mentions_left.first()).ranking
    @mentions_left = @mentions_left[1..]

    // It goes through the shorter of the two lists, and looks in the other.
    entries = rankings[ranking].entries
    if entries.size < @winners.size {
      @met = entries.map(entry => entry.item).filter(item => has_sorted(@winners, item))
    } else {
      @winners.retain(winner => turn_of[winner] == unreached)
      var found = @winners.filter_map(winner => entry_in(mentions[winner], ranking))
      found.sort_by_int(entry => entry)
      @met = found.map(entry => entries[entry].item)
    }

    @met.reverse()
  }
}

fn has_sorted(items: [Size], item: Size) -> Bool {
  items.get(items.partition_point(each => each < item)) == item
}

// The index of an item's entry in a ranking, given the item's mentions.
fn entry_in(mentions: [EntryIndex], ranking: Size) -> Size? {
  mention = try mentions.get(mentions.partition_point(each => each.ranking < ranking))
  if mention.ranking == ranking { mention.entry } else { none }
}

// Splits the items into blocks that can be ordered independently.
//
// Two items share a block if each beats the other by a chain of majorities. The blocks can then be
// lined up so that no majority between two of them is overruled. No order does better than that on
// those pairs, so the best order of each block gives a best order of the whole.

import graph
import ./majorities { Contest, Majorities }

// The majorities are those among the members, which are numbered by their index in `members`.
pub data Block { members: List<Size>, majorities: Majorities }

// Returns the blocks, best first. It reuses the memory of the contests, which are most of what the
// package holds.
pub fn split(take whole: Majorities) -> List<Block> {
  // An edge leads to a winner, and a component is numbered after all those that it leads to.
  components = graph.Graph
    .of(whole.contests, (edit edges, contests) => {
      for contest in contests {
        if contest.margin < 0 { edges.add(contest.opponent) }
      }
    })
    .strongly_connected_components()

  var blocks =
    List.filled(components.count, Block { members: [], majorities: Majorities { contests: [] } })
  var index_in_block = List<Size>()
  for item, label in components.labels {
    index_in_block.push(blocks[label].members.size)
    blocks[label].members.push(item)
  }

  for item, label in components.labels {
    var contests = replace(edit whole.contests[item], List<Contest>())
    contests.retain(contest => components.labels[contest.opponent] == label)
    for edit contest in contests { contest.opponent = index_in_block[contest.opponent] }
    blocks[label].majorities.contests.push(contests)
  }

  blocks
}

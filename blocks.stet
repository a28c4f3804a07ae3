// Splits the items into blocks that can be ordered independently.
//
// Two items share a block if each beats the other by a chain of majorities. The blocks can then be
// lined up so that no majority between two of them is overruled. No order does better than that on
// those pairs, so the best order of each block gives a best order of the whole.

part proofs/blocks

import graph
import ./majorities { Contest, Majorities }
import ./places { Places }
import ./sums

// The majorities are those among the members, which are numbered by their index in `members`.
pub data Block { members: List<Size>, majorities: Majorities }

// Returns the blocks, best first. It reuses the memory of the contests, which are most of what the
// package holds.
pub fn split(take whole: Majorities) -> List<Block> {
  claim have_each_once(result, (old whole).contests.size)

  // The split loses nothing: every order pays for what it does inside the blocks, and one that
  // keeps them in line pays for nothing else.
  claim every placed: Places { (old whole).cost(placed) >= cost_inside(result, placed) }
  claim every placed: Places {
    if are_in_line(result, placed) { (old whole).cost(placed) == cost_inside(result, placed) }
  }

  // An item that beats every other is then ahead of them all.
  claim every placed: Places {
    if are_in_line(result, placed) { puts_a_winner_first(placed, old whole) }
  }

  spec original = whole
  partition = Partition.by_circles(whole)
  var rows = whole.into_contests(), blocks = List<Block>()
  for label in 0..partition.members_of.size {
    invariant every item in 0..rows.size {
      partition.labels[item] < label or rows[item] == original.contests[item]
    }

    blocks.push(partition.take_block(label, edit rows, proof_only(original)))
  }

  proof blocks_have_each_once(partition, original, blocks)
  prove every placed: Places {
    original.cost(placed) >= cost_inside(blocks, placed)
      and (not are_in_line(blocks, placed) or original.cost(placed) == cost_inside(blocks, placed))
  } by {
    split_loses_nothing(partition, original, blocks, placed)
  }

  prove every placed: Places {
    if are_in_line(blocks, placed) { puts_a_winner_first(placed, original) }
  } by {
    a_winner_leads(partition, original, blocks, placed)
  }

  blocks
}

// Which items are in which block. An item's label is the index of its block.
type Partition { labels: List<u32>, members_of: List<List<Size>>, index_in_block: List<Size> }
  claim is_partition(@labels, @members_of, @index_in_block)

fn Partition.by_circles(whole: Majorities) -> Partition {
  claim result.suits(whole)

  // An edge leads to a winner, and a component is numbered after all those that it leads to.
  components = graph.Graph
    .of(whole.contests, (edit edges, contests) => {
      for contest in contests {
        if contest.margin < 0 { edges.add(contest.opponent) }
      }
    })
    .strongly_connected_components()

  // The graph library doesn't prove what its components are, so what's needed of them is checked.
  partition = Partition.of(components.labels, components.count)
  if not partition.check(whole) { panic("the blocks don't follow the majorities") }
  partition
}

fn Partition.of(take labels: List<u32>, count: Size) -> Partition {
  proved require every label in labels { label < count }
  claim result.labels == old labels

  var members_of = List.filled(count, List<Size>()), index_in_block = List<Size>()
  for item, label in labels {
    index_in_block.push(members_of[label].size)
    members_of[label].push(item)
  }

  Partition { labels, members_of, index_in_block }
}

// Whether no item beats one in an earlier block, and each is either alone or beaten in its own.
fn Partition.check(self, whole: Majorities) -> Bool {
  proved require @labels.size == whole.contests.size
  claim result == @suits(whole)

  for item, contests in whole.contests {
    label = @labels[item]
    if contests.any(contest => contest.margin > 0 and @labels[contest.opponent] < label) {
      return false
    }

    is_beaten = contests.any(contest => contest.margin < 0 and @labels[contest.opponent] == label)
    if @members_of[label].size > 1 and not is_beaten { return false }
  }

  true
}

// Moves the contests inside one block out of `rows`.
fn Partition.take_block(
  self,
  label: Size,
  edit rows: List<List<Contest>>,
  _whole: ProofOnly<Majorities>,
) -> Block {
  proved require label < @members_of.size and @suits(_whole) and rows.size == @labels.size
  proved require every member in @members_of[label] { rows[member] == _whole.contests[member] }
  claim @is_block(result, label, _whole)
  claim rows.size == old rows.size
  claim every item in 0..rows.size { @labels[item] == label or rows[item] == (old rows)[item] }

  members = @members_of[label]
  var own_rows = List<List<Contest>>()
  for done, member in members {
    invariant rows.size == old rows.size and own_rows.size == done
    invariant every item in 0..rows.size {
      (@labels[item] == label and @index_in_block[item] < done) or rows[item] == (old rows)[item]
    }

    own_rows.push(@keep_inside(label, replace(edit rows[member], List<Contest>())))
  }

  proof block_is_sound(self, _whole, label, own_rows)
  Block { members, majorities: Majorities.of(own_rows) }
}

fn Partition.keep_inside(self, label: Size, take contests: List<Contest>) -> List<Contest> {
  proved require every contest in contests { contest.opponent < @labels.size }
  claim result == @inside(label, old contests)

  contests.retain(contest => @labels[contest.opponent] == label)
  for edit contest in contests { contest.opponent = @index_in_block[contest.opponent] }
  contests
}

// The claims are written in terms of these definitions.

// Whether each of the items `0..item_count` is in just one block, and nothing else is.
pub spec fn have_each_once(blocks: [Block], item_count: Int) -> Bool {
  (every block in blocks {
    block.members.size == block.majorities.contests.size
      and block.members.all_distinct(member => member)
      and every member in block.members { member < item_count }
  })
    and (every later in 0..blocks.size {
      every earlier in 0..later {
        every member in blocks[later].members { not blocks[earlier].members.has(member) }
      }
    })
    and every item in 0..item_count {
      any block in blocks { block.members.has(item) }
    }
}

pub spec fn cost_inside(blocks: [Block], placed: Places) -> Int {
  blocks.sum(block => block.majorities.cost(placed.among(block.members)))
}

// Whether each block's members are placed ahead of all those in later blocks.
pub spec fn are_in_line(blocks: [Block], placed: Places) -> Bool {
  every later in 0..blocks.size {
    every earlier in 0..later {
      every a in blocks[earlier].members {
        every b in blocks[later].members { placed.of(a) < placed.of(b) }
      }
    }
  }
}

pub spec fn puts_a_winner_first(placed: Places, whole: Majorities) -> Bool {
  every item in 0..whole.contests.size {
    every other in 0..whole.contests.size {
      if whole.is_winner(item) and other != item { placed.of(item) < placed.of(other) }
    }
  }
}

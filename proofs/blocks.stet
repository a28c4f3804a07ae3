// The terms and lemmas behind the claim that the split loses nothing.

part of blocks

spec fn is_partition(labels: [u32], members_of: [List<Size>], index_in_block: [Size]) -> Bool {
  index_in_block.size == labels.size
    and (every item, label in labels {
      label < members_of.size
        and index_in_block[item] < members_of[label].size
        and members_of[label][index_in_block[item]] == item
    })
    and every label, members in members_of {
      every index, member in members {
        member < labels.size and labels[member] == label and index_in_block[member] == index
      }
    }
}

spec fn Partition.label_of(self, item: Int) -> Int {
  if 0 <= item < @labels.size { @labels[item] } else { -1 }
}

spec fn Partition.suits_item(self, item: Int, contests: [Contest]) -> Bool {
  0 <= item < @labels.size
    and (every contest in contests {
      if contest.margin > 0 { @label_of(contest.opponent) >= @labels[item] }
    })
    and (@members_of[@labels[item]].size <= 1 or any contest in contests {
      contest.margin < 0 and @label_of(contest.opponent) == @labels[item]
    })
}

spec fn Partition.suits(self, whole: Majorities) -> Bool {
  @labels.size == whole.contests.size
    and every item, contests in whole.contests { @suits_item(item, contests) }
}

// The contests with a block's members, who are numbered by their index in it.
spec fn Partition.inside(self, label: Int, contests: [Contest]) -> [Contest] {
  contests
    .filter(contest => @label_of(contest.opponent) == label)
    .map(contest => Contest { ..contest, opponent: @index_in_block.get(contest.opponent) else 0 })
}

spec fn Partition.has_rows(self, rows: [List<Contest>], label: Int, whole: Majorities) -> Bool {
  0 <= label < @members_of.size
    and @labels.size == whole.contests.size
    and rows.size == @members_of[label].size
    and every i in 0..rows.size {
      rows[i] == @inside(label, whole.contests[@members_of[label][i]])
    }
}

spec fn Partition.is_block(self, block: Block, label: Int, whole: Majorities) -> Bool {
  @has_rows(block.majorities.contests, label, whole) and block.members == @members_of[label]
}

spec fn Partition.has_blocks(self, blocks: [Block], whole: Majorities) -> Bool {
  every label, block in blocks { @is_block(block, label, whole) }
}

proof fn sum_of_a_block(partition: Partition, label: Int, term: fn(Int) -> Int) {
  require 0 <= label < partition.members_of.size
  claim partition.members_of[label].sum(member => term(member))
    == range_list(0, partition.labels.size)
      .sum(item => if partition.label_of(item) == label { term(item) } else { 0 })

  sums.by_key(
    partition.members_of[label],
    member => member,
    partition.labels.size,
    member => term(member),
    item => if partition.label_of(item) == label { term(item) } else { 0 },
  )
}

proof fn row_only_shrinks(partition: Partition, label: Int, contests: [Contest]) {
  claim majorities.total_won(partition.inside(label, contests)) <= majorities.total_won(contests)
  claim majorities.total_at_stake(partition.inside(label, contests))
    <= majorities.total_at_stake(contests)
}

proof fn block_is_sound(
  partition: Partition,
  whole: Majorities,
  label: Int,
  rows: [List<Contest>],
) {
  require partition.has_rows(rows, label, whole)
  claim majorities.are_sound(rows)

  members = partition.members_of[label]
  prove every i in 0..rows.size {
    majorities.total_won(rows[i]) <= whole.won_by(members[i])
      and majorities.total_at_stake(rows[i]) <= Int.max_value()
  } by {
    row_only_shrinks(partition, label, whole.contests[members[i]])
  }

  prove every i in 0..rows.size {
    every contest in rows[i] { contest.opponent < rows.size and contest.opponent != i }
  }

  sum_of_a_block(partition, label, item => whole.won_by(item))
  prove rows.sum(row => majorities.total_won(row)) <= members.sum(member => whole.won_by(member))
  prove range_list(0, whole.contests.size).sum(item => whole.won_by(item))
    == whole.contests.sum(row => majorities.total_won(row))
}

proof fn blocks_have_each_once(partition: Partition, whole: Majorities, blocks: [Block]) {
  require partition.suits(whole),
    blocks.size == partition.members_of.size,
    partition.has_blocks(blocks, whole)
  claim have_each_once(blocks, whole.contests.size)
}

// Whether each block is placed ahead of the later ones.
spec fn Partition.is_in_line(self, placed: Places) -> Bool {
  every a in 0..@labels.size {
    every b in 0..@labels.size {
      if @labels[a] < @labels[b] { placed.of(a) < placed.of(b) }
    }
  }
}

proof fn row_loses_nothing(
  partition: Partition,
  whole: Majorities,
  block: Block,
  label: Int,
  index: Int,
  placed: Places,
) {
  require partition.suits(whole),
    partition.is_block(block, label, whole),
    0 <= index < block.members.size

  spec inside = block.majorities.cost_of(placed.among(block.members), index)
  claim inside <= whole.cost_of(placed, block.members[index])
  claim if partition.is_in_line(placed) { inside == whole.cost_of(placed, block.members[index]) }

  member = block.members[index]
  prove inside == whole.contests[member].sum(contest => {
    if partition.label_of(contest.opponent) == label {
      majorities.overruled(placed, member, contest)
    } else {
      0
    }
  })
}

proof fn block_loses_nothing(
  partition: Partition,
  whole: Majorities,
  block: Block,
  label: Int,
  placed: Places,
) {
  require partition.suits(whole), partition.is_block(block, label, whole)

  spec inside = block.majorities.cost(placed.among(block.members))
  spec all = block.members.sum(member => whole.cost_of(placed, member))
  claim inside <= all
  claim if partition.is_in_line(placed) { inside == all }

  prove every index, member in block.members {
    block.majorities.cost_of(placed.among(block.members), index) <= whole.cost_of(placed, member)
      and (not partition.is_in_line(placed)
        or block.majorities.cost_of(placed.among(block.members), index)
          == whole.cost_of(placed, member))
  } by {
    row_loses_nothing(partition, whole, block, label, index, placed)
  }
}

proof fn cost_by_blocks(partition: Partition, whole: Majorities, placed: Places) {
  require partition.labels.size == whole.contests.size
  claim whole.cost(placed)
    == partition.members_of.sum(members => members.sum(member => whole.cost_of(placed, member)))

  items = range_list(0, whole.contests.size)
  prove every label, members in partition.members_of {
    members.sum(member => whole.cost_of(placed, member))
      == items.sum(item => if partition.label_of(item) == label {
        whole.cost_of(placed, item)
      } else {
        0
      })
  } by {
    sum_of_a_block(partition, label, item => whole.cost_of(placed, item))
  }

  sums.key_by_key(
    items,
    item => partition.label_of(item),
    partition.members_of.size,
    item => whole.cost_of(placed, item),
    label => (partition.members_of.get(label) else []).sum(member => whole.cost_of(placed, member)),
  )
}

proof fn split_loses_nothing(
  partition: Partition,
  whole: Majorities,
  blocks: [Block],
  placed: Places,
) {
  require partition.suits(whole),
    blocks.size == partition.members_of.size,
    partition.has_blocks(blocks, whole)
  claim whole.cost(placed) >= cost_inside(blocks, placed)
  claim if are_in_line(blocks, placed) { whole.cost(placed) == cost_inside(blocks, placed) }

  cost_by_blocks(partition, whole, placed)

  prove if are_in_line(blocks, placed) { partition.is_in_line(placed) }
  prove every label, block in blocks {
    block.majorities.cost(placed.among(block.members))
        <= partition.members_of[label].sum(member => whole.cost_of(placed, member))
      and (not partition.is_in_line(placed)
        or block.majorities.cost(placed.among(block.members))
          == partition.members_of[label].sum(member => whole.cost_of(placed, member)))
  } by {
    block_loses_nothing(partition, whole, block, label, placed)
  }
}

// Nothing beats a winner, so it's alone in its block, and no block that it beats can be earlier.
proof fn a_winner_leads(partition: Partition, whole: Majorities, blocks: [Block], placed: Places) {
  require partition.suits(whole),
    blocks.size == partition.members_of.size,
    partition.has_blocks(blocks, whole)
  require are_in_line(blocks, placed)
  claim puts_a_winner_first(placed, whole)
}

// The terms and lemmas behind the claim that the split loses nothing.

part of blocks

spec fn are_grouped(labels: [u32], groups: [List<Size>], index_in_group: [Size]) -> Bool {
  index_in_group.size == labels.size
    and (every item, label in labels {
      label < groups.size
        and index_in_group[item] < groups[label].size
        and groups[label][index_in_group[item]] == item
    })
    and every label, members in groups {
      every index, member in members {
        member < labels.size and labels[member] == label and index_in_group[member] == index
      }
    }
}

spec fn Grouping.label_of(self, item: Int) -> Int {
  if 0 <= item < @labels.size { @labels[item] } else { -1 }
}

spec fn Grouping.suits_item(self, item: Int, contests: [Contest]) -> Bool {
  0 <= item < @labels.size
    and (every contest in contests {
      if contest.margin > 0 { @label_of(contest.opponent) >= @labels[item] }
    })
    and (@groups[@labels[item]].size <= 1 or any contest in contests {
      contest.margin < 0 and @label_of(contest.opponent) == @labels[item]
    })
}

spec fn Grouping.suits(self, whole: Majorities) -> Bool {
  @labels.size == whole.contests.size
    and every item, contests in whole.contests { @suits_item(item, contests) }
}

// The contests with a group's members, who are numbered as in their block.
spec fn Grouping.inside(self, label: Int, contests: [Contest]) -> [Contest] {
  contests
    .filter(contest => @label_of(contest.opponent) == label)
    .map(contest => Contest { ..contest, opponent: @index_in_group.get(contest.opponent) else 0 })
}

spec fn Grouping.has_rows(self, rows: [List<Contest>], label: Int, whole: Majorities) -> Bool {
  0 <= label < @groups.size
    and @labels.size == whole.contests.size
    and rows.size == @groups[label].size
    and every i in 0..rows.size { rows[i] == @inside(label, whole.contests[@groups[label][i]]) }
}

spec fn Grouping.is_block(self, block: Block, label: Int, whole: Majorities) -> Bool {
  @has_rows(block.majorities.contests, label, whole) and block.members == @groups[label]
}

spec fn Grouping.has_blocks(self, blocks: [Block], whole: Majorities) -> Bool {
  every label, block in blocks { @is_block(block, label, whole) }
}

proof fn sum_of_a_group(grouping: Grouping, label: Int, term: fn(Int) -> Int) {
  require 0 <= label < grouping.groups.size
  claim grouping.groups[label].sum(member => term(member))
    == range_list(0, grouping.labels.size)
      .sum(item => if grouping.label_of(item) == label { term(item) } else { 0 })

  sums.by_key(
    grouping.groups[label],
    member => member,
    grouping.labels.size,
    member => term(member),
    item => if grouping.label_of(item) == label { term(item) } else { 0 },
  )
}

proof fn row_only_shrinks(grouping: Grouping, label: Int, contests: [Contest]) {
  claim majorities.total_won(grouping.inside(label, contests)) <= majorities.total_won(contests)
  claim majorities.total_at_stake(grouping.inside(label, contests))
    <= majorities.total_at_stake(contests)
}

proof fn block_is_sound(grouping: Grouping, whole: Majorities, label: Int, rows: [List<Contest>]) {
  require grouping.has_rows(rows, label, whole)
  claim majorities.are_sound(rows)

  members = grouping.groups[label]
  prove every i in 0..rows.size {
    majorities.total_won(rows[i]) <= whole.won_by(members[i])
      and majorities.total_at_stake(rows[i]) <= Int.max_value()
  } by {
    row_only_shrinks(grouping, label, whole.contests[members[i]])
  }

  prove every i in 0..rows.size {
    every contest in rows[i] { contest.opponent < rows.size and contest.opponent != i }
  }

  sum_of_a_group(grouping, label, item => whole.won_by(item))
  prove rows.sum(row => majorities.total_won(row)) <= members.sum(member => whole.won_by(member))
  prove range_list(0, whole.contests.size).sum(item => whole.won_by(item))
    == whole.contests.sum(row => majorities.total_won(row))
}

proof fn blocks_have_each_once(grouping: Grouping, whole: Majorities, blocks: [Block]) {
  require grouping.suits(whole),
    blocks.size == grouping.groups.size,
    grouping.has_blocks(blocks, whole)
  claim have_each_once(blocks, whole.contests.size)
}

// Whether each group is placed ahead of the later ones.
spec fn Grouping.is_in_line(self, placed: Places) -> Bool {
  every a in 0..@labels.size {
    every b in 0..@labels.size {
      if @labels[a] < @labels[b] { placed.of(a) < placed.of(b) }
    }
  }
}

proof fn row_loses_nothing(
  grouping: Grouping,
  whole: Majorities,
  block: Block,
  label: Int,
  index: Int,
  placed: Places,
) {
  require grouping.suits(whole),
    grouping.is_block(block, label, whole),
    0 <= index < block.members.size

  spec inside = block.majorities.cost_of(placed.among(block.members), index)
  claim inside <= whole.cost_of(placed, block.members[index])
  claim if grouping.is_in_line(placed) { inside == whole.cost_of(placed, block.members[index]) }

  member = block.members[index]
  prove inside == whole.contests[member].sum(contest => {
    if grouping.label_of(contest.opponent) == label {
      majorities.overruled(placed, member, contest)
    } else {
      0
    }
  })
}

proof fn block_loses_nothing(
  grouping: Grouping,
  whole: Majorities,
  block: Block,
  label: Int,
  placed: Places,
) {
  require grouping.suits(whole), grouping.is_block(block, label, whole)

  spec inside = block.majorities.cost(placed.among(block.members))
  spec all = block.members.sum(member => whole.cost_of(placed, member))
  claim inside <= all
  claim if grouping.is_in_line(placed) { inside == all }

  prove every index, member in block.members {
    block.majorities.cost_of(placed.among(block.members), index) <= whole.cost_of(placed, member)
      and (not grouping.is_in_line(placed)
        or block.majorities.cost_of(placed.among(block.members), index)
          == whole.cost_of(placed, member))
  } by {
    row_loses_nothing(grouping, whole, block, label, index, placed)
  }
}

proof fn cost_by_groups(grouping: Grouping, whole: Majorities, placed: Places) {
  require grouping.labels.size == whole.contests.size
  claim whole.cost(placed)
    == grouping.groups.sum(members => members.sum(member => whole.cost_of(placed, member)))

  items = range_list(0, whole.contests.size)
  prove every label, members in grouping.groups {
    members.sum(member => whole.cost_of(placed, member))
      == items.sum(item => if grouping.label_of(item) == label {
        whole.cost_of(placed, item)
      } else {
        0
      })
  } by {
    sum_of_a_group(grouping, label, item => whole.cost_of(placed, item))
  }

  sums.grouped(
    items,
    item => grouping.label_of(item),
    grouping.groups.size,
    item => whole.cost_of(placed, item),
    label => (grouping.groups.get(label) else []).sum(member => whole.cost_of(placed, member)),
  )
}

proof fn split_loses_nothing(
  grouping: Grouping,
  whole: Majorities,
  blocks: [Block],
  placed: Places,
) {
  require grouping.suits(whole),
    blocks.size == grouping.groups.size,
    grouping.has_blocks(blocks, whole)
  claim whole.cost(placed) >= cost_inside(blocks, placed)
  claim if are_in_line(blocks, placed) { whole.cost(placed) == cost_inside(blocks, placed) }

  cost_by_groups(grouping, whole, placed)

  prove if are_in_line(blocks, placed) { grouping.is_in_line(placed) }
  prove every label, block in blocks {
    block.majorities.cost(placed.among(block.members))
        <= grouping.groups[label].sum(member => whole.cost_of(placed, member))
      and (not grouping.is_in_line(placed)
        or block.majorities.cost(placed.among(block.members))
          == grouping.groups[label].sum(member => whole.cost_of(placed, member)))
  } by {
    block_loses_nothing(grouping, whole, block, label, placed)
  }
}

// Nothing beats a winner, so it's alone in its group, and no group that it beats can be earlier.
proof fn a_winner_leads(grouping: Grouping, whole: Majorities, blocks: [Block], placed: Places) {
  require grouping.suits(whole),
    blocks.size == grouping.groups.size,
    grouping.has_blocks(blocks, whole)
  require are_in_line(blocks, placed)
  claim puts_a_winner_first(placed, whole)
}

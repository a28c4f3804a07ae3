import ./input { Ranking }
import ./tests/helpers/inputs
import ./tests/helpers/tallies { tally }

fn blocks_of(lists: [List<Text>]) -> List<List<Text>> {
  totals = tally(lists.map(list => Ranking<Text>.of(list)))
  split(totals.majorities).map(block => block.members.map(member => totals.items[member]))
}

test "a circle is one block, between what beats it and what it beats" {
  expect blocks_of([["c", "last"], ["a", "b"], ["b", "c"], ["c", "a"], ["first", "b"]])
    == [["first"], ["c", "a", "b"], ["last"]]
}

test "items that are tied or never compared don't share a block" {
  expect blocks_of([["a", "b"], ["b", "a"], ["c", "d"]]) == [["a"], ["b"], ["c"], ["d"]]
}

test "whatever the order inside the blocks, no majority between them is overruled" (seed: u64) {
  whole = tally(inputs.random_rankings(seed, 12)).majorities
  blocks = split(whole)
  order = blocks.flat_map(block => block.members)
  expect order.sorted() == List.filled_by(whole.item_count(), item => item)
  expect whole.overruled_by(order) == blocks.sum(block => {
    block.majorities.overruled_by(List.filled_by(block.members.size, member => member))
  })
}

test "the check refuses blocks that are out of line, or that hold an item that nothing there beats" {
  lists: List<List<Int>> = [[0, 1], [1, 2], [2, 3], [3, 1]]
  whole = tally(lists.map(list => Ranking<Int>.of(list))).majorities
  expect Partition.of([0, 1, 1, 1], 2).check(whole)
  expect not Partition.of([1, 0, 0, 0], 2).check(whole)
  expect not Partition.of([0, 1, 2, 3], 4).check(whole)
  expect not Partition.of([0, 0, 0, 0], 1).check(whole)
}

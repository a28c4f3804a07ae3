test "items are numbered by position, and a stretch keeps just its own majorities" {
  lists: List<List<Text>> = [["c", "z"], ["c", "a"], ["b", "c"], ["a", "b"], ["a", "b"]]
  tangle = Region { start: 0, end: 3, gap: 0 }
  order: List<Text> = ["a", "b", "c", "z"]
  rankings = lists.map(list => Ranking<Text>.of(list))
  lineup = Lineup.of(order, [tangle], input.borrow_each(rankings), 20)
  expect lineup.block_of.map(block => (block.start, block.end)) == [(0, 3), (0, 3), (0, 3), (3, 4)]
  expect lineup.among(Stretch { start: 0, end: 2 }).contests
    == [[Contest { opponent: 1, margin: 2 }], [Contest { opponent: 0, margin: -2 }]]
  expect lineup.among(Stretch { start: 2, end: 4 }).contests
    == [[Contest { opponent: 1, margin: 1 }], [Contest { opponent: 0, margin: -1 }]]
}

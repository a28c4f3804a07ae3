// The terms behind the proof that a slot's cost never overflows.

part of lines

// What an item's contests cost if it's behind the first few of its opponents.
spec fn cost_behind(opponents: [(Point, majorities.Margin)], count: Int) -> Int {
  opaque

  require 0 <= count <= opponents.size
  claim result >= 0

  opponents[..count].sum(each => max(each.1, 0)) + opponents[count..].sum(each => max(-each.1, 0))
}

proof fn passing_an_opponent(opponents: [(Point, majorities.Margin)], count: Size) {
  require count < opponents.size
  claim cost_behind(opponents, count + 1) == cost_behind(opponents, count) + opponents[count].1
  claim cost_behind(opponents, count + 1) <= opponents.sum(each => each.1.abs())
}

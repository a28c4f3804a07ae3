// Long chains of majorities, in which each move only makes way for the next. These take about a
// second, and work that grows with the square of the length takes them far past their time limit.
// test/time_chains.stet times the built package.

import consensus { Options, Ranking }
import random

test "a long circle whose weights rise is quickly broken at its weakest majority" {
  size = 40_000
  circle = List.filled_by(size, item => Ranking<Int>.of([item, (item + 1) % size], item + 1))
  found = consensus.find(circle, Options { effort: 10 })
  expect found.disagreement == 1 and found.is_optimal()
}

test "two long ladders with matches between them are quickly merged, even with no effort" {
  length = 30_000
  var matches = List<Ranking<Int>>(), rng = random.new(7)
  for rung in 0..length - 1 {
    matches.push(Ranking<Int>.of([rung, rung + 1], 100))
    matches.push(Ranking<Int>.of([length + rung, length + rung + 1], 100))
  }

  // The first two close a circle with one of the ladder's steps, so each rung costs at least 2.
  for rung in 0..length - 3 {
    matches.push(Ranking<Int>.of([length + rung, rung], 2))
    matches.push(Ranking<Int>.of([rung + 1, length + rung], 3))
    matches.push(Ranking<Int>.of([rung + 3, length + rung], 1))
  }

  rng.shuffle(edit matches)
  expect consensus.find(matches, Options { effort: 0 }).disagreement == 2 * (length - 3)
}

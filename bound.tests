import random
import ./input { Ranking }
import ./tests/helpers/inputs
import ./tests/helpers/model
import ./tests/helpers/tallies { tally }

// Bounds the order 0, 1, 2, … against these wins, each of which is a winner, a loser and a margin.
fn bound_of(item_count: Size, wins: [(Int, Int, Int)], steps: Size = 100) -> Bound {
  order: List<Size> = List.filled_by(item_count, item => item)
  var rankings: List<Ranking<Int>> = [Ranking<Int>.of(List.filled_by(item_count, item => item), 0)]
  for (winner, loser, margin) in wins { rankings.push(Ranking<Int>.of([winner, loser], margin)) }
  bound(tally(rankings).majorities, order, steps)
}

test "a circle of any length vouches for its weakest majority" {
  size = each(3..20)
  wins = List.filled_by(size - 1, item => (item, item + 1, 9)) + [(size - 1, 0, 4)]
  expect bound_of(size, wins) == Bound { least_overruled: 4, contested: [] }
}

test "two circles can't both take the margin that they share" {
  wins = [(0, 1, 9), (1, 2, 3), (2, 3, 9), (2, 0, 2), (3, 1, 2)]
  expect bound_of(4, wins)
    == Bound { least_overruled: 3, contested: [Region { start: 1, end: 4, gap: 1 }] }
}

test "upsets are one region if they overlap or share an item, and not if they're only adjacent" {
  wins = [(1, 0, 1), (3, 2, 2), (4, 3, 4), (6, 5, 8), (8, 7, 16), (9, 6, 32)]
  expect bound_of(10, wins).contested == [
    Region { start: 0, end: 2, gap: 1 },
    Region { start: 2, end: 5, gap: 6 },
    Region { start: 5, end: 10, gap: 56 },
  ]
}

test "with no steps, every upset is contested" {
  expect bound_of(3, [(0, 1, 2), (1, 2, 2), (2, 0, 1)], steps: 0)
    == Bound { least_overruled: 0, contested: [Region { start: 0, end: 3, gap: 1 }] }
}

test "no order beats the bound, even if it's made from a bad order or cut short" (seed: u64) {
  rankings = inputs.random_rankings(seed, 6)
  totals = tally(rankings)
  var order: List<Size> = List.filled_by(totals.items.size, item => item), rng = random.new(seed)
  rng.shuffle(edit order)

  found = bound(totals.majorities, order, rng.choice([1, 100]) else panic("there are two choices"))
  expect totals.unavoidable + found.least_overruled <= model.least_disagreement(rankings)
  expect found.least_overruled + found.contested.sum(region => region.gap)
    == totals.majorities.overruled_by(order)
}

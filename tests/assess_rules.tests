// The rules for verdicts and ranges, tried against every best order of generated rankings.

import consensus { Assessment, Options, Ranking }
import random
import ./helpers/inputs
import ./helpers/model

// `order` and `best_orders` have just the compared items.
data Trial {
  rankings: List<Ranking<Int>>,
  options: Options,
  found: Assessment<Int>,
  order: List<Int>,
  best_orders: List<List<Int>>,
  tangles: List<List<Int>>,
}

fn Trial.new(seed: u64) -> Trial {
  var rng = random.new(seed +% 1)
  rankings = if rng.chance(0.3) {
    inputs.random_rankings(seed, 7)
  } else {
    inputs.random_circles(seed, 9)
  }

  options = Options { exact_limit: rng.between(2, 7), effort: rng.below(2) }
  found = consensus.assess(rankings, options)
  heard = rankings.filter(model.has_say)
  Trial {
    rankings,
    options,
    found,
    order: found.consensus.order[..model.items_of(heard).size],
    best_orders: model.best_orders(heard),
    tangles: model.tangles(heard),
  }
}

fn Trial.has_same_top(self, other: [Int], k: Size) -> Bool {
  Set.of(other[..k]) == Set.of(@order[..k])
}

fn Trial.range(self, item: Int) -> consensus.PlaceRange {
  @found.range(item) else panic("{item} was compared, but has no range")
}

fn Trial.beats(self, winner: Int, loser: Int) -> Bool {
  model.support(@rankings, winner, loser) > model.support(@rankings, loser, winner)
}

fn Trial.has_tangle_over(self, size: Size, group: [Int]) -> Bool {
  @tangles.any(tangle => tangle.size > size and tangle.any(item => group.has(item)))
}

test "no best order contradicts a firm verdict, and those verdicts cut the groups" (seed: u64) {
  trial = Trial.new(seed)
  var groups = List<List<Int>>(), start = 0
  for k in 1..=trial.order.size {
    if trial.found.verdict(k) != :firm { continue }
    expect trial.best_orders.all(best => trial.has_same_top(best, k))
    groups.push(trial.order[start..k])
    start = k
  }

  expect start == trial.order.size and trial.found.groups() == groups
}

test "just the open verdicts have an alternative, which is different and no worse" (seed: u64) {
  trial = Trial.new(seed)
  order = trial.found.consensus.order
  for k in 1..=trial.order.size {
    expect (trial.found.alternative(k) is not none) == (trial.found.verdict(k) == :open)
    other = trial.found.alternative(k) else continue
    expect other.sorted() == order.sorted() and not trial.has_same_top(other, k)
    expect other[trial.order.size..] == order[trial.order.size..]
    expect model.disagreement(other, trial.rankings) <= model.disagreement(order, trial.rankings)
  }
}

test "a verdict is only unknown inside a group with an item of a large tangle" (seed: u64) {
  trial = Trial.new(seed)
  for group in trial.found.groups() {
    if trial.has_tangle_over(trial.options.exact_limit, group) { continue }
    expect group.all(item => trial.found.verdict(model.place_in(trial.order, item)) != :unknown)
  }
}

test "a top k that beats all below is firm, and one that a free move changes is open" (seed: u64) {
  trial = Trial.new(seed)
  for k in 1..=trial.order.size {
    if trial.order[..k].all(above => trial.order[k..].all(below => trial.beats(above, below))) {
      expect trial.found.verdict(k) == :firm
    }
  }

  for from in 0..trial.order.size {
    for to in model.free_moves(trial.order, from, trial.rankings) {
      expect every k in min(from, to) + 1..=max(from, to) { trial.found.verdict(k) == :open }
    }
  }
}

test "a range has every best order's place, and is only exact if they reach its ends" (seed: u64) {
  trial = Trial.new(seed)
  for position, item in trial.order {
    range = trial.range(item)
    reached = trial.best_orders.map(best => model.place_in(best, item))
    expect (reached + [position + 1]).all(place => range.best <= place <= range.worst)
    expect not range.is_exact or (reached.has(range.best) and reached.has(range.worst))
  }
}

test "a range stays in its group, and is exact if that's small or has no tangle" (seed: u64) {
  trial = Trial.new(seed)
  limit = trial.options.exact_limit
  for group in trial.found.groups() {
    is_small = group.size <= limit and not trial.has_tangle_over(limit, group)
    for item in group {
      range = trial.range(item)
      expect group.has(trial.order[range.best - 1]) and group.has(trial.order[range.worst - 1])
      expect range.is_exact == (is_small or not trial.has_tangle_over(1, group))
    }
  }
}

// The items below this one by a chain of majorities, with no link between two items of one tangle.
fn Trial.chained_below(self, first: Int) -> List<Int> {
  var reached: List<Int> = [first], next = 0
  while next < reached.size {
    winner = reached[next]
    for loser in @order {
      if @beats(winner, loser)
          and not @tangles.any(tangle => tangle.has(winner) and tangle.has(loser)) {
        reached.push_unique(loser)
      }
    }

    next += 1
  }

  reached[1..]
}

test "a range leaves room for the items that chains put above and below it" (seed: u64) {
  trial = Trial.new(seed)
  below = trial.order.map(item => trial.chained_below(item))
  for position, item in trial.order {
    expect trial.range(item).best > below.count(losers => losers.has(item))
    expect trial.range(item).worst <= trial.order.size - below[position].size
  }
}

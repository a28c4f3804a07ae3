// Finds a lower bound for a block, and the regions of an order that the bound can't vouch for.
//
// Every order overrules at least one majority in a circle. So if an amount is taken from the margin
// of each majority in a circle, every order pays that amount, and what's left of the margins can be
// shared among other circles. The sum of the amounts is a lower bound.
//
// Each circle here has just one majority that the given order overrules, which is called an upset,
// and returns along majorities that the order follows. So the order costs exactly the bound plus
// what's left of its upsets, and another order can only do better by undoing one of those.

import ./majorities { Majorities }

// The positions `start..end` of an order. Rearranging the items that are there can lower the
// disagreement by at most `gap`.
pub data Region { start: Size, end: Size, gap: Int }

// The contested regions are in order, and don't overlap. Their gaps add up to the difference
// between what the order overrules and `least_overruled`.
pub data Bound { least_overruled: Int, contested: List<Region> }

// Looks for short circles first, since they use up the fewest margins. The search stops after about
// `steps_per_contest` steps for each contest, and the circles found by then still give a bound.
pub fn bound(block: Majorities, order: [Size], steps_per_contest: Size) -> Bound {
  var packing = Packing.of(block, order)
  var search = Search.new(order.size, steps_per_contest * block.contest_count())
  var least_overruled = 0, max_between = 1
  while max_between < 2 * order.size {
    for winner in 0..order.size {
      least_overruled += packing.take_circles(edit search, winner, max_between)
    }

    max_between *= 2
  }

  Bound { least_overruled, contested: packing.contested() }
}

// From here on, an item is known by its position in the order.

// A majority, with the part of its margin that no circle has taken.
data Win { loser: Size, left: Int }

// The majority `followed[winner][index]`.
data WinIndex { winner: Size, index: Size }

// Each item's wins over later items and over earlier ones, nearest first, and its losses to earlier
// items.
type Packing { followed: List<List<Win>>, upsets: List<List<Win>>, losses: List<List<WinIndex>> }

fn Packing.of(block: Majorities, order: [Size]) -> Packing {
  var positions: List<Size> = List.filled(order.size, 0)
  for position, item in order { positions[item] = position }

  var packing = Packing {
    followed: [],
    upsets: [],
    losses: List.filled(order.size, List<WinIndex>()),
  }

  for winner, item in order {
    var wins = block.contests[item]
      .filter(contest => contest.margin > 0)
      .map(contest => Win { loser: positions[contest.opponent], left: contest.margin })
    wins.sort_by_int(win => (win.loser - winner).abs())

    followed = wins.filter(win => win.loser > winner)
    for index, win in followed { packing.losses[win.loser].push(WinIndex { winner, index }) }
    packing.followed.push(followed)
    packing.upsets.push(wins.filter(win => win.loser < winner))
  }

  packing
}

// Takes circles through one item's upsets, and returns their total amount. Besides the upset's two
// items, a circle has at most `max_between`.
fn Packing.take_circles(edit self, edit search: Search, winner: Size, max_between: Int) -> Int {
  var total = 0
  for loss in @losses[winner] { search.last_step[loss.winner] = loss }
  for edit upset in @upsets[winner] {
    while upset.left > 0
        and search.path(@followed, upset.loser, winner, max_between) is some(path) {
      decreases upset.left

      var amount = upset.left
      for at in path { amount = min(amount, @followed[at.winner][at.index].left) }
      for at in path { @followed[at.winner][at.index].left -= amount }
      upset.left -= amount
      total += amount
    }
  }

  for loss in @losses[winner] { search.last_step[loss.winner] = none }
  total
}

// Joins the upsets that have some margin left into regions, wherever they overlap.
fn Packing.contested(self) -> List<Region> {
  var regions = List<Region>()
  for winner, upsets in @upsets {
    for upset in upsets {
      if upset.left == 0 { continue }

      var region = Region { start: upset.loser, end: winner + 1, gap: upset.left }
      while regions.last() is some(last) and last.end > region.start {
        region.start = min(region.start, last.start)
        region.gap += last.gap
        _ = regions.pop()
      }

      regions.push(region)
    }
  }

  regions
}

// A breadth-first search, whose lists are reused from one path to the next.
type Search {
  steps_left: Int,
  // Each item's win over the goal, which saves looking through its wins for that one.
  last_step: List<WinIndex?>,
  reached_by: List<WinIndex?>,
  // The items that have been reached, and how many steps from the start each one is.
  queue: List<(Size, Int)>,
}

fn Search.new(item_count: Size, steps: Int) -> Search {
  blank: List<WinIndex?> = List.filled(item_count, none)
  Search { steps_left: steps, last_step: blank, reached_by: blank, queue: [] }
}

// Finds a shortest chain of followed majorities, all with some margin left, from start to goal.
fn Search.path(
  edit self,
  followed: [List<Win>],
  start: Size,
  goal: Size,
  max_between: Int,
) -> List<WinIndex>? {
  for (item, _) in @queue { @reached_by[item] = none }
  @queue.clear()
  @queue.push((start, 0))

  var next = 0
  while @steps_left > 0 and @queue.get(next) is some((winner, depth)) and depth < max_between {
    next += 1
    for index, win in followed[winner] {
      @steps_left -= 1
      if win.loser >= goal { break }
      if win.left == 0 or @reached_by[win.loser] is not none { continue }

      @reached_by[win.loser] = WinIndex { winner, index }
      @queue.push((win.loser, depth + 1))
      if @last_step[win.loser] is some(last) and followed[last.winner][last.index].left > 0 {
        return @trace_back(last)
      }
    }
  }

  none
}

fn Search.trace_back(self, last: WinIndex) -> List<WinIndex> {
  var path: List<WinIndex> = [last], item = last.winner
  while @reached_by[item] is some(step) {
    path.push(step)
    item = step.winner
  }

  path
}

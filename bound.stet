// Finds a lower bound for a block, and the regions of an order that the bound can't vouch for.
//
// Every order overrules at least one majority in a circle. So if an amount is taken from the margin
// of each majority in a circle, every order pays that amount, and what's left of the margins can be
// shared among other circles. The sum of the amounts is a lower bound.
//
// Each circle here has just one majority that the given order overrules, which is called an upset,
// and returns along majorities that the order follows. So the order costs exactly the bound plus
// what's left of its upsets, and another order can only do better by undoing one of those.

part proofs/bound

import ./majorities { Contest, Majorities }
import ./places { Places }
import ./stretches { Region, are_in_order, total_gap }
import ./sums

// The contested regions are in order, and don't overlap. Their gaps add up to the difference
// between what the order overrules and `least_overruled`.
pub data Bound { least_overruled: Int, contested: List<Region> }

// Whether a bound is right for an order: the order pays the bound and every gap, and any other pays
// at least the bound and the gaps of the regions that it doesn't rearrange.
pub spec fn Bound.holds(self, block: Majorities, order: [Size]) -> Bool {
  are_in_order(@contested, order.size)
    and @least_overruled >= 0
    and block.cost(places.of_order(order)) == @least_overruled + total_gap(@contested)
    and every placed: Places {
      block.cost(placed) >= @least_overruled + gaps_kept(@contested, placed.among(order))
    }
}

// The gaps of the regions that stay in order if each position's item is given a new place.
pub spec fn gaps_kept(regions: [Region], placed: Places) -> Int {
  claim if (every region in regions { region.gap >= 0 }) { result >= 0 }

  regions.sum(region => gap_kept(region, placed))
}

pub spec fn gap_kept(region: Region, placed: Places) -> Int {
  if placed.rises(region.start, region.end) { region.gap } else { 0 }
}

// Looks for short circles first, since they use up the fewest margins. The search stops after about
// `steps_per_contest` steps for each contest, and the circles found by then still give a bound.
pub fn bound(block: Majorities, order: [Size], steps_per_contest: Size) -> Bound {
  proved require places.is_order(order, block.contests.size)
  claim result.holds(block, order)

  var packing = Packing.of(block, order)
  spec full = packing
  proof order_pays_its_upsets(full, block, order)
  var search = Search.new(order.size, step_limit(block, steps_per_contest))
  var least_overruled = 0, max_between = 1
  while max_between < 2 * order.size {
    invariant search.is_idle(order.size) and packing.is_left_of(full, least_overruled)

    for winner in 0..order.size {
      least_overruled += packing.take_circles(edit search, winner, max_between)
    }

    max_between *= 2
  }

  contested = packing.contested()
  Bound { least_overruled, contested }
}

// A limit that an Int can't hold would take centuries to reach, so the largest Int is as good.
fn step_limit(block: Majorities, steps_per_contest: Size) -> Int {
  var steps = 0
  for contests in block.contests {
    steps = steps.saturating_add(steps_per_contest.saturating_mul(contests.size))
  }

  steps
}

// From here on, an item is known by its position in the order.

// A majority, with the part of its margin that no circle has taken.
data Win { loser: Size, left: Amount }

type Amount = Int where it >= 0
type Positive = Int where it > 0

// The majority `followed[winner][index]`.
data WinIndex { winner: Size, index: Size }

// Each item's wins over later items and over earlier ones, nearest first, and its losses to earlier
// items.
type Packing { followed: List<List<Win>>, upsets: List<List<Win>>, losses: List<List<WinIndex>> }
  claim @upsets.size == @followed.size and @losses.size == @followed.size
  claim lead_forward(@followed) and lead_back(@upsets) and are_losses(@losses, @followed)

fn Packing.of(block: Majorities, order: [Size]) -> Packing {
  proved require places.is_order(order, block.contests.size)
  claim result.followed.size == order.size
  claim every placed: Places { result.cost(placed.among(order)) == block.cost(placed) }

  positions = positions_in(order)
  var followed = List<List<Win>>(), upsets = List<List<Win>>()
  for winner in 0..order.size {
    (later, earlier) = wins_of(block, winner, positions, order)
    followed.push(later)
    upsets.push(earlier)
  }

  prove every placed: Places {
    cost_in(followed, placed.among(order)) + cost_in(upsets, placed.among(order))
      == block.cost(placed)
  } by {
    wins_have_all_costs(followed, upsets, block, order, placed)
  }

  losses = losses_in(followed)
  Packing { followed, upsets, losses }
}

fn positions_in(order: [Size]) -> List<Size> {
  proved require places.is_order(order, order.size)
  claim are_positions(result, order)

  var positions: List<Size> = List.filled(order.size, 0)
  for position, item in order { positions[item] = position }
  positions
}

// The wins of the item at one position, over later items and over earlier ones.
fn wins_of(
  block: Majorities,
  winner: Size,
  positions: [Size],
  order: [Size],
) -> (List<Win>, List<Win>) {
  proved require places.is_order(order, block.contests.size)
  proved require are_positions(positions, order) and winner < order.size
  claim are_wins_of(result.0, result.1, block, order, winner)

  item = order[winner]
  var wins = List<Win>()
  for done, contest in block.contests[item] {
    invariant every win in wins { win.loser < order.size and win.loser != winner }
    invariant every placed: Places {
      cost_of(wins, winner, placed.among(order))
        == block.contests[item][..done].sum(each => majorities.overruled(placed, item, each))
    }

    if contest.margin > 0 {
      wins.push(Win { loser: positions[contest.opponent], left: contest.margin })
    }
  }

  spec unsorted = wins
  wins.sort_by_int(win => (win.loser - winner).abs())
  later = wins.filter(win => win.loser > winner)
  earlier = wins.filter(win => win.loser < winner)
  prove every placed: Places {
    cost_of(later, winner, placed.among(order)) + cost_of(earlier, winner, placed.among(order))
      == block.cost_of(placed, order[winner])
  } by {
    sorting_keeps_cost(unsorted, wins, winner, placed.among(order))
  }

  (later, earlier)
}

fn losses_in(followed: [List<Win>]) -> List<List<WinIndex>> {
  proved require lead_forward(followed)
  claim result.size == followed.size and are_losses(result, followed)

  var losses = List.filled(followed.size, List<WinIndex>())
  for winner, wins in followed {
    for index, win in wins { losses[win.loser].push(WinIndex { winner, index }) }
  }

  losses
}

// Takes circles through one item's upsets, and returns their total amount. Besides the upset's two
// items, a circle has at most `max_between`.
fn Packing.take_circles(edit self, edit search: Search, winner: Size, max_between: Int) -> Int {
  proved require winner < @followed.size and search.is_idle(@followed.size)
  proved require total_left(@upsets) <= Int.max_value()
  claim search.is_idle(@followed.size) and @is_left_of(old self, result)

  search.aim(@losses[winner], proof_only(@followed), winner)
  var total = 0
  for index in 0..@upsets[winner].size {
    spec before = @upsets
    amount =
      take_through(edit @upsets[winner][index], winner, edit @followed, edit search, max_between)
    proof taking_from_a_win(before, @upsets, winner, index, amount)
    total += amount
  }

  search.forget(@losses[winner])
  total
}

// Takes circles through one upset for as long as any are found, and returns their total amount.
fn take_through(
  edit upset: Win,
  winner: Size,
  edit followed: List<List<Win>>,
  edit search: Search,
  max_between: Int,
) -> Amount {
  proved require lead_forward(followed) and upset.loser < winner < followed.size
  proved require search.is_aimed(followed, winner)
  claim upset.loser == old upset.loser and upset.left == old upset.left - result
  claim search.is_aimed(followed, winner) and search.last_step == old search.last_step
  claim is_taken_along(followed, old followed, upset.loser, winner, result)

  start = upset.loser
  whole = upset.left
  while upset.left > 0 {
    // What the upset has lost has also been taken along chains that close its circle.
    invariant is_taken_along(followed, old followed, start, winner, whole - upset.left)
    decreases upset.left

    path = search.path(followed, start, winner, max_between) else break
    upset.left -= take_along(edit followed, path, upset.left, start, winner)
  }

  whole - upset.left
}

// Takes as much as it can from each majority on a path, up to a limit, and returns that amount.
fn take_along(
  edit followed: List<List<Win>>,
  path: [WinIndex],
  limit: Amount,
  _start: Size,
  _goal: Size,
) -> Positive {
  proved require lead_forward(followed) and is_path(path, followed, _start, _goal) and limit > 0
  claim result <= limit and is_taken_along(followed, old followed, _start, _goal, result)

  var amount = limit
  for done, at in path {
    invariant 0 < amount <= limit
    invariant every step in path[..done] { amount <= followed[step.winner][step.index].left }

    amount = min(amount, followed[at.winner][at.index].left)
  }

  for done, at in path {
    spec reached = if done == 0 { _goal } else { path[done - 1].winner }

    invariant is_taken_along(followed, old followed, reached, _goal, amount)
    invariant every item in 0..reached { followed[item] == (old followed)[item] }

    spec before = followed
    followed[at.winner][at.index].left -= amount
    proof taking_from_a_win(before, followed, at.winner, at.index, amount)
  }

  amount
}

// Joins the upsets that have some margin left into regions, wherever they overlap.
fn Packing.contested(self) -> List<Region> {
  proved require total_left(@upsets) <= Int.max_value()
  claim are_in_order(result, @upsets.size) and total_gap(result) == total_left(@upsets)
  claim every placed: Places { gaps_kept(result, placed) <= cost_in(@upsets, placed) }

  var regions = List<Region>()
  for winner, upsets in @upsets {
    invariant are_in_order(regions, winner) and total_gap(regions) == total_left(@upsets[..winner])
    invariant every placed: Places {
      gaps_kept(regions, placed) <= cost_before(@upsets, winner, placed)
    }

    for done, upset in upsets {
      invariant total_gap(regions) == total_left(@upsets[..winner]) + left_in(upsets[..done])
      invariant every placed: Places {
        gaps_kept(regions, placed)
          <= cost_before(@upsets, winner, placed) + cost_of(upsets[..done], winner, placed)
      }

      if upset.left == 0 { continue }
      join(edit regions, Region { start: upset.loser, end: winner + 1, gap: upset.left })
    }
  }

  regions
}

// Adds a region at the end, along with any that it overlaps.
fn join(edit regions: List<Region>, added: Region) {
  proved require are_in_order(regions, added.end) and added.start < added.end and added.gap > 0
  proved require total_gap(regions) + added.gap <= Int.max_value()
  claim are_in_order(regions, added.end)
    and total_gap(regions) == total_gap(old regions) + added.gap
  claim every placed: Places {
    gaps_kept(regions, placed) <= gaps_kept(old regions, placed) + gap_kept(added, placed)
  }

  var region = added
  while regions.last() is some(last) and last.end > region.start {
    invariant total_gap(regions) + region.gap == total_gap(old regions) + added.gap

    region.start = min(region.start, last.start)
    region.gap += last.gap
    _ = regions.pop()
  }

  regions.push(region)
}

// A breadth-first search, whose lists are reused from one path to the next.
type Search {
  steps_left: Int,
  // Each item's win over the goal, which saves looking through its wins for that one.
  last_step: List<WinIndex?>,
  reached_by: List<WinIndex?>,
  // The items that have been reached, and how many steps from the start each one is.
  queue: List<(Size, Int)>,
}
  claim @reached_by.size == @last_step.size and is_queue(@queue, @reached_by)

fn Search.new(item_count: Size, steps: Int) -> Search {
  claim result.is_idle(item_count)

  blank: List<WinIndex?> = List.filled(item_count, none)
  Search { steps_left: steps, last_step: blank, reached_by: blank, queue: [] }
}

// Notes the majorities that lead straight to a goal.
fn Search.aim(edit self, losses: [WinIndex], _followed: ProofOnly<[List<Win>]>, _goal: Size) {
  proved require @is_idle(_followed.size)
    and every loss in losses { leads_to(loss, _followed, _goal) }
  claim @is_aimed(_followed, _goal) and @only_knows(losses)

  for loss in losses { @last_step[loss.winner] = loss }
}

fn Search.forget(edit self, losses: [WinIndex]) {
  proved require @only_knows(losses) and every loss in losses { loss.winner < @last_step.size }
  claim @is_idle(old @last_step.size)

  for loss in losses { @last_step[loss.winner] = none }
}

// Finds a shortest chain of followed majorities, all with some margin left, from start to goal.
fn Search.path(
  edit self,
  followed: [List<Win>],
  start: Size,
  goal: Size,
  max_between: Int,
) -> List<WinIndex>? {
  proved require lead_forward(followed) and @is_aimed(followed, goal) and start < followed.size
  claim @last_step == old @last_step
  claim if result is some(path) { is_path(path, followed, start, goal) }

  @restart(start)
  var next = 0
  while @steps_left > 0 and @queue.get(next) is some((winner, depth)) and depth < max_between {
    next += 1
    for index, win in followed[winner] {
      invariant @last_step == old @last_step and @is_tree(followed, start)
      invariant @reached_by.size == followed.size and is_queue(@queue, @reached_by)

      @steps_left -= 1
      if win.loser >= goal { break }
      if win.left == 0 or @reached_by[win.loser] is not none { continue }

      @reached_by[win.loser] = WinIndex { winner, index }
      @queue.push((win.loser, depth + 1))
      if @last_step[win.loser] is some(last) and followed[last.winner][last.index].left > 0 {
        return @trace_back(last, followed, start, goal)
      }
    }
  }

  none
}

fn Search.restart(edit self, start: Size) {
  proved require start < @reached_by.size
  claim @last_step == old @last_step and @queue == [(start, 0)]
  claim every step in @reached_by { step is none }

  for (item, _) in @queue { @reached_by[item] = none }

  @queue.clear()
  @queue.push((start, 0))
}

fn Search.trace_back(
  self,
  last: WinIndex,
  _followed: [List<Win>],
  _start: Size,
  _goal: Size,
) -> List<WinIndex> {
  proved require lead_forward(_followed) and @is_tree(_followed, _start)
  proved require is_open(last, _followed, _goal) and @has_reached(last.winner, _start)
  claim is_path(result, _followed, _start, _goal)

  var path: List<WinIndex> = [last], item = last.winner

  // Each step goes back to an earlier position.
  for taken in 0..last.winner {
    invariant is_path(path, _followed, item, _goal) and @has_reached(item, _start)
    invariant item <= last.winner - taken

    step = @reached_by[item] else break
    path.push(step)
    item = step.winner
  }

  path
}

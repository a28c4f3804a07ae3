// Improves the order of a large block by moving one item at a time.

part proofs/moves

import random
import ./lines { Line }
import ./linked_lines { LinkedLine }
import ./majorities { Contest, Majorities }
import ./places
import ./queue { Queue }

// Returns an order that no move of a single item improves.
pub fn good_order(block: Majorities) -> List<Size> {
  claim places.is_order(result, block.contests.size)

  settle(block, greedy_order(block))
}

// Tries to get past an order that no single move improves, by simulated annealing: each pass moves
// every item to a random slot, and favors the cheap ones more than the pass before did. Returns the
// given order unless that leads to a better one.
pub fn anneal(block: Majorities, take order: List<Size>, passes: Size) -> List<Size> {
  proved require places.is_order(order, block.contests.size)
  claim places.is_order(result, block.contests.size)
  claim block.cost(places.of_order(result)) <= block.cost(places.of_order(old order))

  if block.contests.all(contests => contests.is_empty()) { return order }

  var line = Line.of(order), rng = random.new(1)
  hottest = starting_heat * typical_margin(block)
  for pass in 0..passes {
    temperature = hottest * F64(passes - pass) / F64(passes)
    for item, contests in block.contests { line.shake(item, contests, temperature, edit rng) }
    line = Line.of(line.order())
  }

  annealed = settle(block, line.order())
  if block.overruled_by(annealed) < block.overruled_by(order) { annealed } else { order }
}

// The first pass's temperature, in typical margins. It did best in trials on sparse and dense
// blocks.
const starting_heat = 0.5

// This is the geometric mean, so that a few huge weights don't make every pass too hot for the
// rest.
fn typical_margin(block: Majorities) -> F64 {
  var total = 0.0, count = 0.0
  for contests in block.contests {
    count += F64(contests.size)
    for contest in contests { total += F64(contest.margin.abs()).ln() }
  }

  (total / count).exp()
}

// A first guess, which keeps taking the item that costs least to put ahead of all that remain. That
// follows a long chain of majorities to its end, which moves of single items can't do.
fn greedy_order(block: Majorities) -> List<Size> {
  claim places.is_order(result, block.contests.size)

  var costs: List<Int?> = block.contests.map(contests => some(majorities.cost_of_leading(contests)))
  var waiting = Queue(), order = List<Size>()
  for item, contests in block.contests {
    invariant every other: Size { waiting.has(other) == (other < item) }

    waiting.push(item, majorities.cost_of_leading(contests))
  }

  // An item's priority is its cost, so it's pushed again whenever that falls. It has no cost once
  // it's been taken.
  while order.size < costs.size {
    spec floor = -order.sum(taken => block.won_by(taken))

    invariant costs.size == block.contests.size and is_progress(order, costs, waiting)
    invariant are_above(costs, floor)
    decreases (costs.size - order.size, waiting.size())

    item = waiting.pop() else break
    prove item < costs.size
    if costs[item].take() is none { continue }

    spec earlier = -order.sum(taken => block.won_by(taken))
    order.push(item)
    proof majorities.wins_fit(block, order)
    excuse_losers(block.contests[item], edit costs, edit waiting, proof_only(earlier))
  }

  proof places.full_lists_are_orders(order, costs.size)
  order
}

// Once an item has been taken, it costs nothing to have lost to it.
fn excuse_losers(
  contests: [Contest],
  edit costs: List<Int?>,
  edit waiting: Queue,
  _floor: ProofOnly<Int>,
) {
  proved require every contest in contests { contest.opponent < costs.size }
  proved require are_above(costs, _floor)
    and _floor - majorities.total_won(contests) >= Int.min_value()
  claim are_above(costs, _floor - majorities.total_won(contests))
  claim has_same_progress(costs, waiting, old costs, old waiting)

  for done, contest in contests {
    invariant are_above(costs, _floor - majorities.total_won(contests[..done]))

    if contest.margin > 0 and costs[contest.opponent] is some(cost) {
      lowered = cost - contest.margin
      costs[contest.opponent] = lowered
      waiting.push(contest.opponent, lowered)
    }
  }
}

// Moves items to their best slots until a whole pass gains nothing, so that no move is left.
fn settle(block: Majorities, take start: List<Size>) -> List<Size> {
  proved require places.is_order(start, block.contests.size)
  claim places.is_order(result, block.contests.size)

  var order = start
  var overruled = block.overruled_by(order)
  loop {
    decreases overruled

    order = improve_all(block, order)
    now = block.overruled_by(order)
    if now >= overruled { return order }
    overruled = now
  }
}

// One pass tries each item, and then up to as many opponents of those that moved. In a long chain
// of majorities each move may only make way for the next, so a pass has to follow its moves up.
fn improve_all(block: Majorities, order: [Size]) -> List<Size> {
  proved require places.is_order(order, block.contests.size)
  claim places.is_order(result, block.contests.size)

  var linked = LinkedLine.of(order), waiting = Queue(), is_waiting = List.filled(order.size, true)
  for item in 0..order.size {
    invariant waiting.is_within(order.size)

    waiting.push(item, 0)
  }

  // An item's priority is the amount of work after which it's due. Before it's tried again, it
  // waits for as much work as that will take. Otherwise one that has met all the others would be
  // tried after every move.
  var work = 0
  for _ in 0..2 * order.size {
    invariant waiting.is_within(order.size)

    item = waiting.pop() else break
    prove item < order.size
    is_waiting[item] = false
    work = work.saturating_add(block.contests[item].size)
    if not linked.improve(item, block.contests[item]) { continue }

    for contest in block.contests[item] {
      invariant waiting.is_within(order.size)

      if is_waiting[contest.opponent] { continue }
      is_waiting[contest.opponent] = true
      waiting.push(contest.opponent, work.saturating_add(block.contests[contest.opponent].size))
    }
  }

  linked.line.order()
}

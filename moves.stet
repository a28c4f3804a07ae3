// Improves the order of a large block by moving one item at a time.

part proofs/moves

import random
import ./majorities { Contest, Majorities }
import ./places
import ./sums

// Returns an order that no move of a single item improves.
pub fn good_order(block: Majorities) -> List<Size> {
  claim places.is_order(result, block.contests.size)

  var line = Line.of(greedy_order(block))
  line.settle(block)
  line.order()
}

// Tries to get past an order that no single move improves, by simulated annealing: each pass moves
// every item to a random slot, and favors the cheap ones more than the pass before did. Returns the
// given order unless that leads to a better one.
pub fn anneal(block: Majorities, take order: List<Size>, passes: Size) -> List<Size> {
  proved require places.is_order(order, block.contests.size)
  claim places.is_order(result, block.contests.size)
  claim block.cost(places.of_order(result)) <= block.cost(places.of_order(old order))

  if block.contests.all(contests => contests.is_empty()) { return order }

  var line = Line.of(order), rng = random.new(1)
  hottest = starting_heat * typical_margin(block)
  for pass in 0..passes {
    temperature = hottest * F64(passes - pass) / F64(passes)
    for item, contests in block.contests { line.shake(item, contests, temperature, edit rng) }
    line = Line.of(line.order())
  }

  line.settle(block)
  annealed = line.order()
  if block.overruled_by(annealed) < block.overruled_by(order) { annealed } else { order }
}

// The first pass's temperature, in typical margins. It did best in trials on sparse and dense
// blocks.
const starting_heat = 0.5

// This is the geometric mean, so that a few huge weights don't make every pass too hot for the
// rest.
fn typical_margin(block: Majorities) -> F64 {
  var total = 0.0, count = 0.0
  for contests in block.contests {
    count += F64(contests.size)
    for contest in contests { total += F64(contest.margin.abs()).ln() }
  }

  (total / count).exp()
}

// A first guess, which keeps taking the item that costs least to put ahead of all that remain. That
// follows a long chain of majorities to its end, which moves of single items can't do.
fn greedy_order(block: Majorities) -> List<Size> {
  claim places.is_order(result, block.contests.size)

  var costs: List<Int?> = block.contests.map(contests => some(cost_of_leading(contests)))
  var waiting = Queue {}, order = List<Size>()
  for item, contests in block.contests {
    invariant every other: Size { waiting.has(other) == (other < item) }

    waiting.push(item, cost_of_leading(contests))
  }

  // An item is pushed again whenever its cost falls, and has no cost once it's been taken.
  while order.size < costs.size {
    spec floor = -order.sum(taken => block.won_by(taken))

    invariant costs.size == block.contests.size and is_progress(order, costs, waiting)
    invariant are_above(costs, floor)
    decreases (costs.size - order.size, waiting.heap.size)

    item = waiting.pop() else break
    prove item < costs.size
    if costs[item].take() is none { continue }

    spec earlier = -order.sum(taken => block.won_by(taken))
    order.push(item)
    proof majorities.wins_fit(block, order)
    excuse_losers(block.contests[item], edit costs, edit waiting, proof_only(earlier))
  }

  proof places.full_lists_are_orders(order, costs.size)
  order
}

// Once an item has been taken, it costs nothing to have lost to it.
fn excuse_losers(
  contests: [Contest],
  edit costs: List<Int?>,
  edit waiting: Queue,
  _floor: ProofOnly<Int>,
) {
  proved require every contest in contests { contest.opponent < costs.size }
  proved require are_above(costs, _floor)
    and _floor - majorities.total_won(contests) >= Int.min_value()
  claim are_above(costs, _floor - majorities.total_won(contests))
  claim has_same_progress(costs, waiting, old costs, old waiting)

  for done, contest in contests {
    invariant are_above(costs, _floor - majorities.total_won(contests[..done]))

    if contest.margin > 0 and costs[contest.opponent] is some(cost) {
      lowered = cost - contest.margin
      costs[contest.opponent] = lowered
      waiting.push(contest.opponent, lowered)
    }
  }
}

// Items with their costs, cheapest first.
type Queue { heap: Heap<(Int, Size)> = Heap() }

fn Queue.push(edit self, item: Size, cost: Int) {
  claim every other: Size { @has(other) == (other == item or (old self).has(other)) }

  @heap.push((cost, item), is_cheaper)
}

fn Queue.pop(edit self) -> Size? {
  claim result is none or @heap.size < old @heap.size
  claim every other: Size { (old self).has(other) == (result == other or @has(other)) }
  claim if result is none {
    every other: Size { not @has(other) }
  }

  entry = try @heap.pop(is_cheaper)
  entry.1
}

fn is_cheaper(a: (Int, Size), b: (Int, Size)) -> Bool { a < b }

// The margin that's overruled by putting an item ahead of all its opponents.
fn cost_of_leading(contests: [Contest]) -> Int {
  proved require majorities.total_at_stake(contests) <= Int.max_value()
  claim result >= 0 and result == contests.sum(contest => max(-contest.margin, 0))

  var cost = 0
  for contest in contests { cost += max(-contest.margin, 0) }
  cost
}

const line_end = Int.max_value()

type Point = Int where 0 <= it < line_end

// An order in which each item is a point on a line. Moving an item only changes its own point, so
// it takes time in proportion to its opponents, and not to how far it goes. Two items may share a
// point, but never two that are opponents.
type Line { points: List<Point> }

// The free points `from..to` between two of an item's opponents, and the margin that's overruled in
// the item's own contests if it's there.
data Slot { from: Point, to: Int, cost: Int } where from < to, cost >= 0

// Spreads the items evenly.
fn Line.of(order: [Size]) -> Line {
  proved require every item in order { item < order.size }
  claim result.points.size == order.size

  var points: List<Point> = List.filled(order.size, 0)
  for position, item in order {
    points[item] = (position + 1) * (line_end / (order.size + 1))
  }

  Line { points }
}

fn Line.order(self) -> List<Size> {
  claim places.is_order(result, @points.size)

  var items: List<Size> = List.filled_by(@points.size, item => item)
  items.sort_by_int(item => @points[item])
  items
}

// The places where an item could go, from first to last. That includes the one where it is.
fn Line.slots(self, contests: [Contest]) -> List<Slot> {
  proved require @has_opponents(contests)

  var opponents = contests.map(contest => (@points[contest.opponent], contest.margin))
  opponents.sort_by_int(((point, _)) => point)
  prove cost_behind(opponents, 0) == contests.sum(contest => max(-contest.margin, 0))
  prove opponents.sum(each => each.1.abs()) == majorities.total_at_stake(contests)

  var slots = List<Slot>(), from = 0, cost = cost_of_leading(contests)
  for done, (point, margin) in opponents {
    invariant from >= 0 and cost == cost_behind(opponents, done)

    proof passing_an_opponent(opponents, done)
    if from < point { slots.push(Slot { from, to: point, cost }) }
    from = point + 1
    cost += margin
  }

  if from < line_end { slots.push(Slot { from, to: line_end, cost }) }
  slots
}

// Moves items to their best slots until a whole pass gains nothing. Moves can use up the room
// between two points, so each pass spreads them out again, and the last therefore sees every slot.
fn Line.settle(edit self, block: Majorities) {
  proved require @points.size == block.contests.size
  claim @points.size == old @points.size

  var order = @order()
  var overruled = block.overruled_by(order)
  loop {
    invariant places.is_order(order, block.contests.size)
    decreases overruled

    self = Line.of(order)
    for item, contests in block.contests { @improve(item, contests) }

    order = @order()
    now = block.overruled_by(order)
    if now >= overruled { return }
    overruled = now
  }
}

// Moves an item to its best slot, unless it's already in one.
fn Line.improve(edit self, item: Size, contests: [Contest]) {
  proved require item < @points.size and @has_opponents(contests)
  claim @points.size == old @points.size

  slots = @slots(contests)
  current = slots.first_where(slot => @points[item] < slot.to) else panic("an item is in a slot")
  best = cheapest(slots)
  if best.cost < current.cost { @points[item] = best.from + (best.to - best.from) / 2 }
}

// Moves an item to a random slot. Each `temperature` of cost makes a slot e times less likely.
fn Line.shake(edit self, item: Size, contests: [Contest], temperature: F64, edit rng: random.Rng) {
  proved require item < @points.size and @has_opponents(contests)
  claim @points.size == old @points.size

  var slots = @slots(contests)
  least = cheapest(slots).cost

  // Most of a long list would have a chance of less than one in a million, and exp is slow.
  slots.retain(slot => F64(slot.cost - least) < 14.0 * temperature)
  chances = slots.map(slot => (F64(least - slot.cost) / temperature).exp())
  chosen = slots[rng.weighted(chances) else panic("the cheapest slot's chance is 1")]
  @points[item] = rng.between(chosen.from, chosen.to - 1)
}

fn cheapest(slots: [Slot]) -> Slot {
  slots.min_by(slot => slot.cost) else panic("an item is in a slot")
}

// Improves the order of a large block by moving one item at a time.

import random
import ./majorities { Contest, Majorities }
import ./places

// Returns an order that no move of a single item improves.
pub fn good_order(block: Majorities) -> List<Size> {
  claim places.is_order(result, block.contests.size)

  var line = Line.of(greedy_order(block))
  line.settle(block)
  line.order()
}

// Tries to get past an order that no single move improves, by simulated annealing: each pass moves
// every item to a random slot, and favors the cheap ones more than the pass before did. Returns the
// given order unless that leads to a better one.
pub fn anneal(block: Majorities, take order: List<Size>, passes: Size) -> List<Size> {
  require block.contest_count() > 0
  proved require places.is_order(order, block.contests.size)
  claim places.is_order(result, block.contests.size)
  claim block.cost(places.of_order(result)) <= block.cost(places.of_order(old order))

  var line = Line.of(order), rng = random.new(1)
  hottest = starting_heat * typical_margin(block)
  for pass in 0..passes {
    temperature = hottest * F64(passes - pass) / F64(passes)
    for item, contests in block.contests { line.shake(item, contests, temperature, edit rng) }
    line = Line.of(line.order())
  }

  line.settle(block)
  annealed = line.order()
  if block.overruled_by(annealed) < block.overruled_by(order) { annealed } else { order }
}

// The first pass's temperature, in typical margins. It did best in trials on sparse and dense
// blocks.
const starting_heat = 0.5

// This is the geometric mean, so that a few huge weights don't make every pass too hot for the
// rest.
fn typical_margin(block: Majorities) -> F64 {
  var total = 0.0
  for contests in block.contests {
    for contest in contests { total += F64(contest.margin.abs()).ln() }
  }

  (total / F64(block.contest_count())).exp()
}

// A first guess, which keeps taking the item that costs least to put ahead of all that remain. That
// follows a long chain of majorities to its end, which moves of single items can't do.
fn greedy_order(block: Majorities) -> List<Size> {
  claim places.is_order(result, block.contests.size)

  var costs: List<Int?> = block.contests.map(contests => some(cost_of_leading(contests)))
  var waiting = Queue {}, order = List<Size>()
  for item, contests in block.contests {
    invariant every other: Size { waiting.has(other) == (other < item) }

    waiting.push(item, cost_of_leading(contests))
  }

  // An item is pushed again whenever its cost falls, and has no cost once it's been taken.
  while order.size < costs.size and waiting.pop() is some(item) {
    invariant costs.size == block.contests.size and is_progress(order, costs, waiting)

    if costs[item].take() is none { continue }

    order.push(item)
    for contest in block.contests[item] {
      invariant costs.size == block.contests.size and is_progress(order, costs, waiting)

      if contest.margin > 0 and edit costs[contest.opponent] is some(cost) {
        cost -= contest.margin
        waiting.push(contest.opponent, cost)
      }
    }
  }

  proof places.full_lists_are_orders(order, costs.size)
  order
}

// Whether each item has either been taken once, or has a cost and is waiting.
spec fn is_progress(order: [Size], costs: [Int?], waiting: Queue) -> Bool {
  order.all_distinct(item => item)
    and (every item in order { item < costs.size and costs[item] is none })
    and (every item in 0..costs.size {
      if costs[item] is none { order.has(item) } else { waiting.has(item) }
    })
    and every item: Size {
      if waiting.has(item) { item < costs.size }
    }
}

// Items with their costs, cheapest first.
type Queue { heap: Heap<(Int, Size)> = Heap() }

spec fn Queue.has(self, item: Int) -> Bool {
  any entry in @heap.items() { entry.1 == item }
}

fn Queue.push(edit self, item: Size, cost: Int) {
  claim every other: Size { @has(other) == (other == item or (old self).has(other)) }

  @heap.push((cost, item), is_cheaper)
  proof permutation_has_same_items(@heap.items(), old @heap.items() + [(cost, item)])
}

fn Queue.pop(edit self) -> Size? {
  claim every other: Size { (old self).has(other) == (result == other or @has(other)) }
  claim if result is none {
    every other: Size { not @has(other) }
  }

  entry = try @heap.pop(is_cheaper)
  proof permutation_has_same_items(@heap.items() + [entry], old @heap.items())
  entry.1
}

fn is_cheaper(a: (Int, Size), b: (Int, Size)) -> Bool { a < b }

// The margin that's overruled by putting an item ahead of all its opponents.
fn cost_of_leading(contests: [Contest]) -> Int { contests.sum(contest => max(-contest.margin, 0)) }

// Every point is between 0 and this.
const line_end = Int.max_value()

// An order in which each item is a point on a line. Moving an item only changes its own point, so
// it takes time in proportion to its opponents, and not to how far it goes. Two items may share a
// point, but never two that are opponents.
type Line { points: List<Int> }

// The free points `from..to` between two of an item's opponents, and the margin that's overruled in
// the item's own contests if it's there.
data Slot { from: Int, to: Int, cost: Int }

// Spreads the items evenly.
fn Line.of(order: [Size]) -> Line {
  claim result.points.size == order.size

  var points = List.filled(order.size, 0)
  for position, item in order {
    points[item] = (position + 1) * (line_end / (order.size + 1))
  }

  Line { points }
}

fn Line.order(self) -> List<Size> {
  claim places.is_order(result, @points.size)

  var items: List<Size> = List.filled_by(@points.size, item => item)
  items.sort_by_int(item => @points[item])
  items
}

// The places where an item could go, from first to last. That includes the one where it is.
fn Line.slots(self, contests: [Contest]) -> List<Slot> {
  var opponents = contests.map(contest => (@points[contest.opponent], contest.margin))
  opponents.sort_by_int(((point, _)) => point)

  var slots = List<Slot>(), from = 0, cost = cost_of_leading(contests)
  for (point, margin) in opponents {
    if from < point { slots.push(Slot { from, to: point, cost }) }
    from = point + 1
    cost += margin
  }

  if from < line_end { slots.push(Slot { from, to: line_end, cost }) }
  slots
}

// Moves items to their best slots until none can do better. Moves can use up the room between two
// points, so each pass spreads them out again, and the last pass therefore sees every slot.
fn Line.settle(edit self, block: Majorities) {
  claim @points.size == old @points.size

  var has_moved = true
  while has_moved {
    self = Line.of(@order())
    has_moved = false
    for item, contests in block.contests {
      if @improve(item, contests) { has_moved = true }
    }
  }
}

// Moves an item to its best slot. Returns false if it was already in one.
fn Line.improve(edit self, item: Size, contests: [Contest]) -> Bool {
  slots = @slots(contests)
  current = slots.first_where(slot => @points[item] < slot.to) else panic("an item is in a slot")
  best = cheapest(slots)
  if best.cost == current.cost { return false }

  @points[item] = best.from + (best.to - best.from) / 2
  true
}

// Moves an item to a random slot. Each `temperature` of cost makes a slot e times less likely.
fn Line.shake(edit self, item: Size, contests: [Contest], temperature: F64, edit rng: random.Rng) {
  var slots = @slots(contests)
  least = cheapest(slots).cost

  // Most of a long list would have a chance of less than one in a million, and exp is slow.
  slots.retain(slot => F64(slot.cost - least) < 14.0 * temperature)
  chances = slots.map(slot => (F64(least - slot.cost) / temperature).exp())
  chosen = slots[rng.weighted(chances) else panic("the cheapest slot's chance is 1")]
  @points[item] = rng.between(chosen.from, chosen.to - 1)
}

fn cheapest(slots: [Slot]) -> Slot {
  slots.min_by(slot => slot.cost) else panic("an item is in a slot")
}

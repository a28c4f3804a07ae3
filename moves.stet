// Improves the order of a large block by moving one item at a time.

part proofs/moves

import random
import ./majorities { Contest, Majorities }
import ./places
import ./queue { Queue }
import ./sums

// Returns an order that no move of a single item improves.
pub fn good_order(block: Majorities) -> List<Size> {
  claim places.is_order(result, block.contests.size)

  settle(block, greedy_order(block))
}

// Tries to get past an order that no single move improves, by simulated annealing: each pass moves
// every item to a random slot, and favors the cheap ones more than the pass before did. Returns the
// given order unless that leads to a better one.
pub fn anneal(block: Majorities, take order: List<Size>, passes: Size) -> List<Size> {
  proved require places.is_order(order, block.contests.size)
  claim places.is_order(result, block.contests.size)
  claim block.cost(places.of_order(result)) <= block.cost(places.of_order(old order))

  if block.contests.all(contests => contests.is_empty()) { return order }

  var line = Line.of(order), rng = random.new(1)
  hottest = starting_heat * typical_margin(block)
  for pass in 0..passes {
    temperature = hottest * F64(passes - pass) / F64(passes)
    for item, contests in block.contests { line.shake(item, contests, temperature, edit rng) }
    line = Line.of(line.order())
  }

  annealed = settle(block, line.order())
  if block.overruled_by(annealed) < block.overruled_by(order) { annealed } else { order }
}

// The first pass's temperature, in typical margins. It did best in trials on sparse and dense
// blocks.
const starting_heat = 0.5

// This is the geometric mean, so that a few huge weights don't make every pass too hot for the
// rest.
fn typical_margin(block: Majorities) -> F64 {
  var total = 0.0, count = 0.0
  for contests in block.contests {
    count += F64(contests.size)
    for contest in contests { total += F64(contest.margin.abs()).ln() }
  }

  (total / count).exp()
}

// A first guess, which keeps taking the item that costs least to put ahead of all that remain. That
// follows a long chain of majorities to its end, which moves of single items can't do.
fn greedy_order(block: Majorities) -> List<Size> {
  claim places.is_order(result, block.contests.size)

  var costs: List<Int?> = block.contests.map(contests => some(cost_of_leading(contests)))
  var waiting = Queue(), order = List<Size>()
  for item, contests in block.contests {
    invariant every other: Size { waiting.has(other) == (other < item) }

    waiting.push(item, cost_of_leading(contests))
  }

  // An item's priority is its cost, so it's pushed again whenever that falls. It has no cost once
  // it's been taken.
  while order.size < costs.size {
    spec floor = -order.sum(taken => block.won_by(taken))

    invariant costs.size == block.contests.size and is_progress(order, costs, waiting)
    invariant are_above(costs, floor)
    decreases (costs.size - order.size, waiting.size())

    item = waiting.pop() else break
    prove item < costs.size
    if costs[item].take() is none { continue }

    spec earlier = -order.sum(taken => block.won_by(taken))
    order.push(item)
    proof majorities.wins_fit(block, order)
    excuse_losers(block.contests[item], edit costs, edit waiting, proof_only(earlier))
  }

  proof places.full_lists_are_orders(order, costs.size)
  order
}

// Once an item has been taken, it costs nothing to have lost to it.
fn excuse_losers(
  contests: [Contest],
  edit costs: List<Int?>,
  edit waiting: Queue,
  _floor: ProofOnly<Int>,
) {
  proved require every contest in contests { contest.opponent < costs.size }
  proved require are_above(costs, _floor)
    and _floor - majorities.total_won(contests) >= Int.min_value()
  claim are_above(costs, _floor - majorities.total_won(contests))
  claim has_same_progress(costs, waiting, old costs, old waiting)

  for done, contest in contests {
    invariant are_above(costs, _floor - majorities.total_won(contests[..done]))

    if contest.margin > 0 and costs[contest.opponent] is some(cost) {
      lowered = cost - contest.margin
      costs[contest.opponent] = lowered
      waiting.push(contest.opponent, lowered)
    }
  }
}

// Moves items to their best slots until a whole pass gains nothing, so that no move is left.
fn settle(block: Majorities, take start: List<Size>) -> List<Size> {
  proved require places.is_order(start, block.contests.size)
  claim places.is_order(result, block.contests.size)

  var order = start
  var overruled = block.overruled_by(order)
  loop {
    decreases overruled

    order = improve_all(block, order)
    now = block.overruled_by(order)
    if now >= overruled { return order }
    overruled = now
  }
}

// One pass tries each item, and then up to as many opponents of those that moved. In a long chain
// of majorities each move may only make way for the next, so a pass has to follow its moves up.
fn improve_all(block: Majorities, order: [Size]) -> List<Size> {
  proved require places.is_order(order, block.contests.size)
  claim places.is_order(result, block.contests.size)

  var linked = LinkedLine.of(order), waiting = Queue(), is_waiting = List.filled(order.size, true)
  for item in 0..order.size {
    invariant waiting.is_within(order.size)

    waiting.push(item, 0)
  }

  // An item's priority is the amount of work after which it's due. Before it's tried again, it
  // waits for as much work as that will take. Otherwise one that has met all the others would be
  // tried after every move.
  var work = 0
  for _ in 0..2 * order.size {
    invariant waiting.is_within(order.size)

    item = waiting.pop() else break
    prove item < order.size
    is_waiting[item] = false
    work = work.saturating_add(block.contests[item].size)
    if not linked.improve(item, block.contests[item]) { continue }

    for contest in block.contests[item] {
      invariant waiting.is_within(order.size)

      if is_waiting[contest.opponent] { continue }
      is_waiting[contest.opponent] = true
      waiting.push(contest.opponent, work.saturating_add(block.contests[contest.opponent].size))
    }
  }

  linked.line.order()
}

// The margin that's overruled by putting an item ahead of all its opponents.
fn cost_of_leading(contests: [Contest]) -> Int {
  proved require majorities.total_at_stake(contests) <= Int.max_value()
  claim result >= 0 and result == contests.sum(contest => max(-contest.margin, 0))

  var cost = 0
  for contest in contests { cost += max(-contest.margin, 0) }
  cost
}

const line_end = Int.max_value()

type Point = Int where 0 <= it < line_end

// An order in which each item is a point on a line. Moving an item only changes its own point, so
// it takes time in proportion to its opponents, and not to how far it goes. Two items may share a
// point, but never two that are opponents.
type Line { points: List<Point> }

// The free points `from..to` between two of an item's opponents, and the margin that's overruled in
// the item's own contests if it's there.
data Slot { from: Point, to: Int, cost: Int } where from < to, cost >= 0

// Spreads the items evenly.
fn Line.of(order: [Size]) -> Line {
  proved require every item in order { item < order.size }
  claim result.points.size == order.size

  var points: List<Point> = List.filled(order.size, 0)
  for position, item in order {
    points[item] = (position + 1) * (line_end / (order.size + 1))
  }

  Line { points }
}

fn Line.order(self) -> List<Size> {
  claim places.is_order(result, @points.size)

  var items: List<Size> = List.filled_by(@points.size, item => item)
  items.sort_by_int(item => @points[item])
  items
}

// The places where an item could go, from first to last. That includes the one where it is.
fn Line.slots(self, contests: [Contest]) -> List<Slot> {
  proved require @has_opponents(contests)

  var opponents = contests.map(contest => (@points[contest.opponent], contest.margin))
  opponents.sort_by_int(((point, _)) => point)
  prove cost_behind(opponents, 0) == contests.sum(contest => max(-contest.margin, 0))
  prove opponents.sum(each => each.1.abs()) == majorities.total_at_stake(contests)

  var slots = List<Slot>(), from = 0, cost = cost_of_leading(contests)
  for done, (point, margin) in opponents {
    invariant from >= 0 and cost == cost_behind(opponents, done)

    proof passing_an_opponent(opponents, done)
    if from < point { slots.push(Slot { from, to: point, cost }) }
    from = point + 1
    cost += margin
  }

  if from < line_end { slots.push(Slot { from, to: line_end, cost }) }
  slots
}

// Moves an item to a random slot. Each `temperature` of cost makes a slot e times less likely.
fn Line.shake(edit self, item: Size, contests: [Contest], temperature: F64, edit rng: random.Rng) {
  proved require item < @points.size and @has_opponents(contests)
  claim @points.size == old @points.size

  var slots = @slots(contests)
  least = cheapest(slots).cost

  // Most of a long list would have a chance of less than one in a million, and exp is slow.
  slots.retain(slot => F64(slot.cost - least) < 14.0 * temperature)
  chances = slots.map(slot => (F64(least - slot.cost) / temperature).exp())
  chosen = slots[rng.weighted(chances) else panic("the cheapest slot's chance is 1")]
  @points[item] = rng.between(chosen.from, chosen.to - 1)
}

fn cheapest(slots: [Slot]) -> Slot {
  slots.min_by(slot => slot.cost) else panic("an item is in a slot")
}

// A line whose items know their neighbors, so that it can make room for any number of moves to the
// same place. No two of its items share a point.
type LinkedLine { line: Line, ahead: List<Size?>, behind: List<Size?> }
  claim are_links(@ahead, @line.points.size) and are_links(@behind, @line.points.size)

fn LinkedLine.of(order: [Size]) -> LinkedLine {
  proved require every item in order { item < order.size }
  claim result.ahead.size == order.size

  blank: List<Size?> = List.filled(order.size, none)
  var linked = LinkedLine { line: Line.of(order), ahead: blank, behind: blank }
  for position in 1..order.size { linked.link(order[position - 1], order[position]) }
  linked
}

fn LinkedLine.link(edit self, first: Size?, second: Size?) {
  proved require is_link(first, @ahead.size) and is_link(second, @ahead.size)
  claim @ahead.size == old @ahead.size

  if first is some(item) { @behind[item] = second }
  if second is some(item) { @ahead[item] = first }
}

// Moves an item to its best slot, unless it's already in one. Returns whether it moved.
fn LinkedLine.improve(edit self, item: Size, contests: [Contest]) -> Bool {
  proved require item < @ahead.size and @line.has_opponents(contests)
  claim @ahead.size == old @ahead.size

  slots = @line.slots(contests)
  point = @line.points[item]
  current = slots.first_where(slot => point < slot.to) else panic("an item is in a slot")
  best = cheapest(slots)
  if best.cost >= current.cost { return false }

  // It stops just past the opponent at the near end of that slot.
  is_later = best.from > point
  near_end = if is_later { best.from - 1 } else { best.to }
  passed = contests.first_where(contest => @line.points[contest.opponent] == near_end)
    else panic("an opponent is between any two slots")
  if is_later {
    @move_between(item, passed.opponent, @behind[passed.opponent])
  } else {
    @move_between(item, @ahead[passed.opponent], passed.opponent)
  }

  true
}

// Puts an item between two others that are neighbors. None stands for an end of the line.
fn LinkedLine.move_between(edit self, item: Size, ahead: Size?, behind: Size?) {
  proved require item < @ahead.size and is_link(ahead, @ahead.size) and is_link(behind, @ahead.size)
  claim @ahead.size == old @ahead.size

  @link(@ahead[item], @behind[item])
  @link(ahead, item)
  @link(item, behind)
  @make_room(item)
}

// Gives an item a point between its new neighbors. If they're too close, it spreads out the
// shortest run around it that's left with more space between its items than it has items. A longer
// run thus gets more space, and seldom has to be spread again (Dietz and Sleator's order
// maintenance).
fn LinkedLine.make_room(edit self, item: Size) {
  proved require item < @ahead.size
  claim @ahead.size == old @ahead.size

  var first = item, last = item, count = 1
  for _ in 0..@ahead.size {
    if (@limit_behind(last) - @limit_ahead(first)) / (count + 1) > count { break }

    if @ahead[first] is some(next) {
      first = next
      count += 1
    }

    if @behind[last] is some(next) {
      last = next
      count += 1
    }
  }

  from = @limit_ahead(first)
  spacing = (@limit_behind(last) - from) / (count + 1)
  var next = first
  for done in 0..count {
    @line.points[next] = from + (done + 1) * spacing
    next = @behind[next] else break
  }
}

// How far an item's point could go each way before it met a neighbor or an end of the line.
fn LinkedLine.limit_ahead(self, item: Size) -> Point {
  proved require item < @ahead.size

  if @ahead[item] is some(other) { @line.points[other] } else { 0 }
}

fn LinkedLine.limit_behind(self, item: Size) -> Int {
  proved require item < @ahead.size
  claim 0 <= result <= line_end

  if @behind[item] is some(other) { @line.points[other] } else { line_end }
}

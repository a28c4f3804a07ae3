// Keeps an order as points on a line, so that an item is quick to move.

part proofs/lines

import random
import ./majorities { Contest }
import ./places

pub const line_end = Int.max_value()

pub type Point = Int where 0 <= it < line_end

// An order in which each item is a point on a line. Moving an item only changes its own point, so
// it takes time in proportion to its opponents, and not to how far it goes. Two items may share a
// point, but never two that are opponents.
pub data Line { points: List<Point> }

// The free points `from..to` between two of an item's opponents, and the margin that's overruled in
// the item's own contests if it's there.
pub data Slot { from: Point, to: Int, cost: Int } where from < to, cost >= 0

// Spreads the items evenly.
pub fn Line.of(order: [Size]) -> Line {
  proved require every item in order { item < order.size }
  claim result.points.size == order.size

  var points: List<Point> = List.filled(order.size, 0)
  for position, item in order {
    points[item] = (position + 1) * (line_end / (order.size + 1))
  }

  Line { points }
}

pub fn Line.order(self) -> List<Size> {
  claim places.is_order(result, @points.size)

  var items: List<Size> = List.filled_by(@points.size, item => item)
  items.sort_by_int(item => @points[item])
  items
}

// The places where an item could go, from first to last. That includes the one where it is.
pub fn Line.slots(self, contests: [Contest]) -> List<Slot> {
  proved require @has_opponents(contests)

  var opponents = contests.map(contest => (@points[contest.opponent], contest.margin))
  opponents.sort_by_int(((point, _)) => point)
  prove cost_behind(opponents, 0) == contests.sum(contest => max(-contest.margin, 0))
  prove opponents.sum(each => each.1.abs()) == majorities.total_at_stake(contests)

  var slots = List<Slot>(), from = 0, cost = majorities.cost_of_leading(contests)
  for done, (point, margin) in opponents {
    invariant from >= 0 and cost == cost_behind(opponents, done)

    proof passing_an_opponent(opponents, done)
    if from < point { slots.push(Slot { from, to: point, cost }) }
    from = point + 1
    cost += margin
  }

  if from < line_end { slots.push(Slot { from, to: line_end, cost }) }
  slots
}

// Moves an item to a random slot. Each `temperature` of cost makes a slot e times less likely.
pub fn Line.shake(
  edit self,
  item: Size,
  contests: [Contest],
  temperature: F64,
  edit rng: random.Rng,
) {
  proved require item < @points.size and @has_opponents(contests)
  claim @points.size == old @points.size

  var slots = @slots(contests)
  least = cheapest(slots).cost

  // Most of a long list would have a chance of less than one in a million, and exp is slow.
  slots.retain(slot => F64(slot.cost - least) < 14.0 * temperature)
  chances = slots.map(slot => (F64(least - slot.cost) / temperature).exp())
  chosen = slots[rng.weighted(chances) else panic("the cheapest slot's chance is 1")]
  @points[item] = rng.between(chosen.from, chosen.to - 1)
}

pub fn cheapest(slots: [Slot]) -> Slot {
  slots.min_by(slot => slot.cost) else panic("an item is in a slot")
}

// Whether these could be the contests of an item on this line.
pub spec fn Line.has_opponents(self, contests: [Contest]) -> Bool {
  majorities.total_at_stake(contests) <= Int.max_value()
    and every contest in contests { contest.opponent < @points.size }
}

// Moves the items of a line to their best slots, and spreads them out where they get too close.

import ./lines { Line, Point, line_end }
import ./majorities { Contest }

// A line whose items know their neighbors, so that it can make room for any number of moves to the
// same place. No two of its items share a point.
pub type LinkedLine { pub readonly line: Line, ahead: List<Size?>, behind: List<Size?> }
  claim are_links(@ahead, @line.points.size) and are_links(@behind, @line.points.size)

pub fn LinkedLine.of(order: [Size]) -> LinkedLine {
  proved require every item in order { item < order.size }
  claim result.ahead.size == order.size

  blank: List<Size?> = List.filled(order.size, none)
  var linked = LinkedLine { line: Line.of(order), ahead: blank, behind: blank }
  for position in 1..order.size { linked.link(order[position - 1], order[position]) }
  linked
}

fn LinkedLine.link(edit self, first: Size?, second: Size?) {
  proved require is_link(first, @ahead.size) and is_link(second, @ahead.size)
  claim @ahead.size == old @ahead.size

  if first is some(item) { @behind[item] = second }
  if second is some(item) { @ahead[item] = first }
}

// Moves an item to its best slot, unless it's already in one. Returns whether it moved.
pub fn LinkedLine.improve(edit self, item: Size, contests: [Contest]) -> Bool {
  proved require item < @ahead.size and @line.has_opponents(contests)
  claim @ahead.size == old @ahead.size

  slots = @line.slots(contests)
  point = @line.points[item]
  current = slots.first_where(slot => point < slot.to) else panic("an item is in a slot")
  best = lines.cheapest(slots)
  if best.cost >= current.cost { return false }

  // It stops just past the opponent at the near end of that slot.
  is_later = best.from > point
  near_end = if is_later { best.from - 1 } else { best.to }
  passed = contests.first_where(contest => @line.points[contest.opponent] == near_end)
    else panic("an opponent is between any two slots")
  if is_later {
    @move_between(item, passed.opponent, @behind[passed.opponent])
  } else {
    @move_between(item, @ahead[passed.opponent], passed.opponent)
  }

  true
}

// Puts an item between two others that are neighbors. None stands for an end of the line.
fn LinkedLine.move_between(edit self, item: Size, ahead: Size?, behind: Size?) {
  proved require item < @ahead.size and is_link(ahead, @ahead.size) and is_link(behind, @ahead.size)
  claim @ahead.size == old @ahead.size

  @link(@ahead[item], @behind[item])
  @link(ahead, item)
  @link(item, behind)
  @make_room(item)
}

// Gives an item a point between its new neighbors. If they're too close, it spreads out the
// shortest run around it that's left with more space between its items than it has items. A longer
// run thus gets more space, and seldom has to be spread again (Dietz and Sleator's order
// maintenance).
fn LinkedLine.make_room(edit self, item: Size) {
  proved require item < @ahead.size
  claim @ahead.size == old @ahead.size

  var first = item, last = item, count = 1
  for _ in 0..@ahead.size {
    if (@limit_behind(last) - @limit_ahead(first)) / (count + 1) > count { break }

    if @ahead[first] is some(next) {
      first = next
      count += 1
    }

    if @behind[last] is some(next) {
      last = next
      count += 1
    }
  }

  from = @limit_ahead(first)
  spacing = (@limit_behind(last) - from) / (count + 1)
  var next = first
  for done in 0..count {
    @line.points[next] = from + (done + 1) * spacing
    next = @behind[next] else break
  }
}

// How far an item's point could go each way before it met a neighbor or an end of the line.
fn LinkedLine.limit_ahead(self, item: Size) -> Point {
  proved require item < @ahead.size

  if @ahead[item] is some(other) { @line.points[other] } else { 0 }
}

fn LinkedLine.limit_behind(self, item: Size) -> Int {
  proved require item < @ahead.size
  claim 0 <= result <= line_end

  if @behind[item] is some(other) { @line.points[other] } else { line_end }
}

// The claims are written in terms of these definitions.

spec fn is_link(link: Size?, item_count: Int) -> Bool {
  if link is some(item) { item < item_count } else { true }
}

spec fn are_links(links: [Size?], item_count: Int) -> Bool {
  links.size == item_count and every link in links { is_link(link, item_count) }
}

// The terms and lemmas behind the claim that the blocks' bounds add up to one for the whole.

part of solver

spec fn are_shifted(shifted: [Region], regions: [Region], by: Int) -> Bool {
  shifted.size == regions.size and every i in 0..regions.size {
    shifted[i].start == by + regions[i].start
      and shifted[i].end == by + regions[i].end
      and shifted[i].gap == regions[i].gap
  }
}

spec fn Solution.extends(
  self,
  before: Solution,
  members: [Size],
  order: [Size],
  found: Bound,
) -> Bool {
  @order == before.order + order.map(index => members.get(index) else 0)
    and @bound.least_overruled == before.bound.least_overruled + found.least_overruled
    and before.bound.contested.is_prefix_of(@bound.contested)
    and are_shifted(
      @bound.contested[before.bound.contested.size..],
      found.contested,
      before.order.size,
    )
}

spec fn lists_members(order: [Size], done: [Block]) -> Bool {
  order.all_distinct(item => item)
    and (every item in order {
      any block in done { block.members.has(item) }
    })
    and every block in done {
      every member in block.members { order.has(member) }
    }
}

// What `Bound.holds` says, for the costs inside the blocks that are done.
spec fn Solution.holds_at(self, done: [Block], placed: Places) -> Bool {
  cost = blocks.cost_inside(done, placed)
  cost >= @bound.least_overruled + bound.gaps_kept(@bound.contested, placed.among(@order))
    and (not placed.follows(@order)
      or (blocks.are_in_line(done, placed)
        and cost == @bound.least_overruled + stretches.total_gap(@bound.contested)))
}

spec fn Solution.solves(self, done: [Block]) -> Bool {
  lists_members(@order, done)
    and stretches.are_in_order(@bound.contested, @order.size)
    and @bound.least_overruled >= 0
    and every placed: Places { @holds_at(done, placed) }
}

spec fn can_come_next(block: Block, done: [Block]) -> Bool {
  block.members.size == block.majorities.contests.size
    and block.members.all_distinct(member => member)
    and every earlier in done {
      every member in block.members { not earlier.members.has(member) }
    }
}

proof fn shifting_keeps_gaps(
  shifted: [Region],
  regions: [Region],
  by: Int,
  size: Int,
  outer: Places,
  inner: Places,
) {
  require are_shifted(shifted, regions, by), stretches.are_in_order(regions, size)
  require every position in 0..size { outer.of(by + position) == inner.of(position) }
  claim bound.gaps_kept(shifted, outer) == bound.gaps_kept(regions, inner)
  claim stretches.total_gap(shifted) == stretches.total_gap(regions)
}

proof fn gaps_add_up(
  before: Solution,
  after: Solution,
  members: [Size],
  order: [Size],
  found: Bound,
  placed: Places,
) {
  require after.extends(before, members, order, found), places.is_order(order, members.size)
  require stretches.are_in_order(before.bound.contested, before.order.size),
    stretches.are_in_order(found.contested, order.size)
  claim bound.gaps_kept(after.bound.contested, placed.among(after.order))
    == bound.gaps_kept(before.bound.contested, placed.among(before.order))
      + bound.gaps_kept(found.contested, placed.among(members).among(order))
  claim stretches.total_gap(after.bound.contested)
    == stretches.total_gap(before.bound.contested) + stretches.total_gap(found.contested)

  earlier = before.bound.contested
  added = after.bound.contested[earlier.size..]
  shifting_keeps_gaps(
    earlier,
    earlier,
    0,
    before.order.size,
    placed.among(after.order),
    placed.among(before.order),
  )
  shifting_keeps_gaps(
    added,
    found.contested,
    before.order.size,
    order.size,
    placed.among(after.order),
    placed.among(members).among(order),
  )
}

proof fn listing_one_more(
  listed: [Size],
  done: [Block],
  block: Block,
  order: [Size],
  longer: [Size],
) {
  require lists_members(listed, done),
    can_come_next(block, done),
    places.is_order(order, block.members.size)

  spec added = order.map(index => block.members.get(index) else 0)

  require longer == listed + added

  claim lists_members(longer, done + [block])
  claim every placed: Places {
    if placed.follows(longer) {
      placed.follows(listed)
        and placed.among(block.members).follows(order)
        and (not blocks.are_in_line(done, placed) or blocks.are_in_line(done + [block], placed))
    }
  }
}

proof fn solving_one_more(
  before: Solution,
  after: Solution,
  done: [Block],
  block: Block,
  order: [Size],
  found: Bound,
) {
  require before.solves(done),
    can_come_next(block, done),
    after.extends(before, block.members, order, found)
  require places.is_order(order, block.members.size), found.holds(block.majorities, order)
  claim after.solves(done + [block])

  listing_one_more(before.order, done, block, order, after.order)
  prove every placed: Places { after.holds_at(done + [block], placed) } by {
    inside = placed.among(block.members)
    gaps_add_up(before, after, block.members, order, found, placed)
    if placed.follows(after.order) {
      majorities.only_the_order_matters(block.majorities, inside, order)
    }
  }
}

// The tangles cover the contested regions.

spec fn Solution.notes_tangle(self, before: Solution, found: Bound) -> Bool {
  if @order.size - before.order.size <= 1 { return @tangles == before.tangles }
  @tangles.last() is some(last)
    and @tangles == before.tangles + [last]
    and last.start == before.order.size
    and last.end == @order.size
    and last.gap == stretches.total_gap(found.contested)
}

proof fn one_more_tangle(
  before: Solution,
  after: Solution,
  members: [Size],
  order: [Size],
  found: Bound,
  options: Options,
) {
  require after.extends(before, members, order, found), after.notes_tangle(before, found)
  require stretches.are_in_order(found.contested, order.size)
  require found.contested.is_empty() or order.size > max(options.exact_limit, 1)
  require are_tangles(before.tangles, before.bound.contested, before.order.size, options)
  claim are_tangles(after.tangles, after.bound.contested, after.order.size, options)
}

// The bounds add up to no more than what some order pays, which fits in an Int.
proof fn one_more_bound_fits(
  solution: Solution,
  all: [Block],
  done: Size,
  order: [Size],
  found: Bound,
  whole: Majorities,
) {
  spec tied = Places { by_item: [] }

  require done < all.size, solution.solves(all[..done]), found.holds(all[done].majorities, order)
  require whole.cost(tied) >= blocks.cost_inside(all, tied)

  claim solution.bound.least_overruled + found.least_overruled <= Int.max_value()
}

pub proof fn small_tangles_leave_no_gap(
  tangles: [Region],
  contested: [Region],
  size: Int,
  options: Options,
) {
  require are_tangles(tangles, contested, size, options)
  claim if (every tangle in tangles { tangle.end - tangle.start <= options.exact_limit }) {
    stretches.total_gap(contested) == 0
  }
}

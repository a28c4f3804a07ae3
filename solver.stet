// Orders each block in the way that suits its size, and joins the results.

part proofs/solver

import ./blocks { Block }
import ./bound { Bound }
import ./exact
import ./majorities { Majorities }
import ./moves
import ./places { Places }
import ./stretches { Region }

// Each item more doubles the time and memory. 20 items take 8 MiB, and 30 take 8 GiB.
pub type ExactLimit = Int where 0 <= it <= exact.max_items

pub type Effort = Int where 0 <= it <= 1_000_000

pub data Options {
  // Tangles of up to this many items are solved exactly.
  exact_limit: ExactLimit = 20,
  // How long to work on a larger tangle, as a number of passes over its pairs.
  effort: Effort = 100,
  // Whether to give weight 0 to the one ranking that goes against the panel, if there is one.
  set_aside_outlier: Bool = false,
}

// The same options, with no ranking set aside.
internal fn Options.keeping_all(self) -> Options { Options { ..self, set_aside_outlier: false } }

// `order` has the items' numbers.
pub data Solution {
  order: List<Size> = [],
  bound: Bound = Bound { least_overruled: 0, contested: [] },
  tangles: List<Region> = [],
}

pub fn solve(take whole: Majorities, options: Options) -> Solution {
  claim places.is_order(result.order, (old whole).contests.size)
  claim result.bound.holds(old whole, result.order)
  claim are_tangles(result.tangles, result.bound.contested, result.order.size, options)
  claim every item in 0..result.order.size {
    if (old whole).is_winner(item) { result.order[0] == item }
  }

  spec original = whole
  all = blocks.split(whole)
  var solution = Solution {}
  for done, block in all {
    // The order and the bound are right for the blocks that are done, as if there were no others.
    invariant solution.solves(all[..done])

    (order, found) = solve_block(block.majorities, options)
    spec before = solution
    proof one_more_bound_fits(before, all, done, order, found, original)
    solution.append(block.members, order, found)
    proof solving_one_more(before, solution, all[..done], block, order, found)
    proof one_more_tangle(before, solution, block.members, order, found, options)
  }

  proof places.full_lists_are_orders(solution.order, original.contests.size)
  proof places.positions_follow_order(solution.order)
  prove blocks.puts_a_winner_first(places.of_order(solution.order), original)
  solution
}

// Whether the tangles are separate stretches of an order, which have all the contested regions and
// their gaps, and only those that are too large to solve exactly have any.
pub spec fn are_tangles(
  tangles: [Region],
  contested: [Region],
  size: Int,
  options: Options,
) -> Bool {
  (every tangle in tangles { tangle.start + 2 <= tangle.end <= size })
    and (every i in 1..tangles.size { tangles[i - 1].end <= tangles[i].start })
    and stretches.total_gap(tangles) == stretches.total_gap(contested)
    and every region in contested {
      any tangle in tangles {
        tangle.start <= region.start
          and region.end <= tangle.end
          and tangle.end - tangle.start > options.exact_limit
      }
    }
}

// Adds the next block, given an order of its members' indexes and a bound for that.
fn Solution.append(edit self, members: [Size], order: [Size], found: Bound) {
  proved require places.is_order(order, members.size)
  proved require stretches.are_in_order(found.contested, order.size)
  proved require 0 <= @bound.least_overruled + found.least_overruled <= Int.max_value()
  proved require stretches.total_gap(found.contested) <= Int.max_value()
  claim @extends(old self, members, order, found) and @notes_tangle(old self, found)

  start = @order.size
  @order.append(order.map(index => members[index]))
  @bound.least_overruled += found.least_overruled
  @bound.contested.append(found.contested.map(region => {
    Region { ..region, start: start + region.start, end: start + region.end }
  }))

  if order.size > 1 {
    gap = found.contested.sum(region => region.gap)
    @tangles.push(Region { start, end: @order.size, gap })
  }
}

fn solve_block(block: Majorities, options: Options) -> (List<Size>, Bound) {
  claim places.is_order(result.0, block.contests.size) and result.1.holds(block, result.0)
  claim if block.contests.size <= max(options.exact_limit, 1) { result.1.contested.is_empty() }

  if block.item_count() == 1 or block.item_count() <= options.exact_limit {
    order = exact.best_order(block)
    return (order, Bound { least_overruled: block.overruled_by(order), contested: [] })
  }

  order = moves.anneal(block, moves.good_order(block), options.effort)
  (order, bound.bound(block, order, options.effort))
}

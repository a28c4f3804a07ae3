// Orders each block in the way that suits its size, and joins the results.

import ./blocks
import ./bound { Bound, Region }
import ./exact
import ./majorities { Majorities }
import ./moves
import ./places

// Each item more doubles the time and memory. 20 items take 8 MiB, and 30 take 8 GiB.
pub type ExactLimit = Int where 0 <= it <= exact.max_items

// The upper limit keeps a count of steps from overflowing.
pub type Effort = Int where 0 <= it <= 1_000_000

pub data Options {
  // Tangles of up to this many items are solved exactly.
  exact_limit: ExactLimit = 20,
  // How long to work on a larger tangle, as a number of passes over its pairs.
  effort: Effort = 100,
}

// `order` has the items' numbers, and no order overrules less margin than `least_overruled`.
pub data Solution {
  order: List<Size> = [],
  least_overruled: Int = 0,
  tangles: List<Region> = [],
  contested: List<Region> = [],
}

pub fn solve(take whole: Majorities, options: Options) -> Solution {
  var solution = Solution {}
  for block in blocks.split(whole) {
    (order, found) = solve_block(block.majorities, options)
    start = solution.order.size
    for index in order { solution.order.push(block.members[index]) }
    solution.least_overruled += found.least_overruled

    if order.size > 1 {
      gap = found.contested.sum(region => region.gap)
      solution.tangles.push(Region { start, end: start + order.size, gap })
    }

    for region in found.contested {
      solution.contested.push(Region {
        ..region,
        start: start + region.start,
        end: start + region.end,
      })
    }
  }

  solution
}

fn solve_block(block: Majorities, options: Options) -> (List<Size>, Bound) {
  claim places.is_order(result.0, block.contests.size) and result.1.holds(block, result.0)
  claim if block.contests.size <= max(options.exact_limit, 1) { result.1.contested.is_empty() }

  if block.item_count() == 1 or block.item_count() <= options.exact_limit {
    order = exact.best_order(block)
    return (order, Bound { least_overruled: block.overruled_by(order), contested: [] })
  }

  order = moves.anneal(block, moves.good_order(block), options.effort)
  (order, bound.bound(block, order, options.effort))
}

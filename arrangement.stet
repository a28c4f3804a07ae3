// Orders the items themselves, where the solver only knows their numbers.

part proofs/arrangement

import ./bound
import ./guards
import ./input { Ranking }
import ./majorities
import ./places
import ./scoring
import ./solver { Options }
import ./stretches { Region }

// An order of the compared items, which hasn't been scored.
pub data Arrangement<Item: Key + Copy + Owned> {
  order: List<Item>,
  lower_bound: Int,
  tangles: List<Region>,
  contested: List<Region>,
}

pub fn arrange<Item: Key + Copy + Owned>(
  rankings: [read Ranking<Item>],
  options: Options,
) -> Arrangement<Item> {
  proved require input.is_valid(rankings)
  claim result.holds(result.order, rankings, options)

  majorities.Tally { items, majorities: whole, unavoidable } = take majorities.tally(rankings)
  spec original = whole
  solution = solver.solve(whole, options)
  order = solution.order.map(number => items[guards.proved_index(number, items.size)])

  spec contested = solution.bound.contested

  // An importer's proof needs this step. Without this comment, pruning may remove it.
  proof naming_keeps_each_once(order, solution.order, items, rankings)
  proof majorities.only_the_order_matters(original, places.within(order, items), solution.order)
  prove every other: List<Item> {
    if scoring.has_each_once(other, rankings) {
      scoring.disagreement(order, rankings) - scoring.disagreement(other, rankings)
        <= gaps_rearranged(order, contested, other)
    }
  } by {
    gaps_are_kept_or_rearranged(order, solution.order, items, contested, other)
  }

  // An importer's proof needs this step. Without this comment, pruning may remove it.
  proof {
    prove every item in order { input.is_ranked(rankings, item) }
    prove every item: Item {
      if input.beats_every_other(rankings, item) { order.first() == item }
    }

    prove scoring.disagreement(order, rankings)
      == unavoidable + solution.bound.least_overruled + stretches.total_gap(contested)
    prove every other: List<Item> {
      if scoring.has_each_once(other, rankings) {
        scoring.disagreement(other, rankings) >= unavoidable + solution.bound.least_overruled
      }
    }
  }

  proof scoring.disagreement_fits(order, rankings)
  Arrangement {
    order,
    lower_bound: guards.proved_sum(unavoidable, solution.bound.least_overruled),
    tangles: solution.tangles,
    contested: solution.bound.contested,
  }
}

// The items that only rankings with no say name, in order of first mention.
pub fn uncompared<Item: Key + Copy + Owned>(
  compared: [Item],
  rankings: [read Ranking<Item>],
) -> List<Item> {
  proved require scoring.has_each_once(compared, input.with_say(rankings))
  claim scoring.has_each_once(compared + result, rankings)
  claim every item in result { input.is_ranked(rankings, item) }

  named = input.items_of(rankings.filter(ranking => not input.says_something(ranking)))
  prove every item in named { input.is_ranked(rankings, item) }
  prove every ranking in rankings {
    input.has_say(ranking) or every entry in ranking.entries { named.has(entry.item) }
  }

  if named.is_empty() { return [] }
  rest = named.difference(Set.of(compared)).keys()
  prove every item: Item {
    rest.has(item) == (named.has(item) and not compared.has(item))
  }

  proof the_rest_complete_an_order(compared, rest, named.keys(), rankings)
  rest
}

// The claims are written in terms of these definitions.

// What `find` claims of its order, bound and regions, if this is the order.
pub spec fn Arrangement.holds(
  self,
  order: [Item],
  rankings: [Ranking<Item>],
  options: Options,
) -> Bool {
  total = scoring.disagreement(order, rankings)
  scoring.has_each_once(order, rankings)
    and (every item in order { input.is_ranked(rankings, item) })
    and (every item: Item {
      if input.beats_every_other(rankings, item) { order.first() == item }
    })
    and stretches.are_in_order(@contested, order.size)
    and solver.are_tangles(@tangles, @contested, order.size, options)
    and total - @lower_bound == stretches.total_gap(@contested)
    and every other: List<Item> {
      if scoring.has_each_once(other, rankings) {
        scoring.disagreement(other, rankings) >= @lower_bound
          and total - scoring.disagreement(other, rankings)
            <= gaps_rearranged(order, @contested, other)
      }
    }
}

spec fn gaps_rearranged<Item: Key + Copy + Owned>(
  order: [Item],
  regions: [Region],
  other: [Item],
) -> Int {
  regions.sum(region => if is_rearranged(order, region, other) { region.gap } else { 0 })
}

// Whether another order has some two of a region's items the other way around.
pub spec fn is_rearranged<Item: Key + Copy + Owned>(
  order: [Item],
  region: Region,
  other: [Item],
) -> Bool {
  any later in region.start..min(region.end, order.size) {
    any earlier in region.start..later { scoring.comes_before(other, order[later], order[earlier]) }
  }
}

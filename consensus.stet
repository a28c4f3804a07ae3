// Finds an overall order that disagrees least with many partial rankings.

pub module

// These cover every module of the package: no index or sum can fail, and every loop ends.
must only panic explicitly
must terminate

part finding, theorems, proofs/consensus

import ./arrangement { is_rearranged }
import ./firmness { Firmness }
import ./input
import ./ranges
import ./scoring
import ./solver
import ./stretches
import ./verdicts

pub type Ranking<Item: Key + Copy + Owned> = input.Ranking<Item>
pub type Entry<Item: Key + Copy + Owned> = input.Entry<Item>
pub type Weight = input.Weight
pub type RankingError = input.RankingError
pub type EntryIndex = input.EntryIndex
pub type Score = scoring.Score
pub type Distance = scoring.Distance
pub type OrderError = scoring.OrderError
pub type Options = solver.Options
pub type ExactLimit = solver.ExactLimit
pub type Effort = solver.Effort
pub type Region = stretches.Region
pub type Verdict = verdicts.Verdict
pub type PlaceRange = ranges.PlaceRange

pub type Consensus<Item: Key + Copy + Owned> {
  // Every ranked item, best first. Those that only rankings with no say name come last.
  pub readonly order: List<Item>,
  // The total weight of the preferences that the order reverses.
  pub readonly disagreement: Int,
  // No order of these items has a smaller disagreement than this.
  pub readonly lower_bound: Int,
  // How far each ranking is from the order, in the order that they were given.
  pub readonly distances: List<Distance>,
  // The stretches of the order whose majorities go in circles, whether or not they were solved.
  pub readonly tangles: List<Region>,
  // The parts of those tangles where a better order hasn't been ruled out. Their gaps add up to the
  // disagreement less the lower bound.
  pub readonly contested: List<Region>,
  // The position of the ranking that was set aside, if one was. All the rest is then as if that
  // ranking had weight 0.
  pub readonly set_aside: Size?,
}

// Whether it's been proven that no order disagrees less. If not, the order may still be a best one.
pub fn Consensus.is_optimal(self) -> Bool { @disagreement == @lower_bound }

// The items in one of this consensus's tangles or contested regions.
pub fn Consensus.items_in(self, region: Region) -> [Item] {
  require region.start <= region.end <= @order.size

  @order[region.start..region.end]
}

// Finds an order that disagrees with the rankings as little as it can. The same arguments always
// give the same result. A ranking with weight 0, or one that ranks no item above another, has no
// say in it.
pub fn find<Item: Key + Copy + Owned>(
  rankings: [Ranking<Item>],
  options: Options = Options {},
) -> Consensus<Item> fails RankingError {
  claim succeeds == input.is_valid(rankings)

  // The order has every ranked item once, and nothing else.
  claim if succeeds { scoring.has_each_once(result.order, rankings) }
  claim if succeeds {
    every item in result.order { input.is_ranked(rankings, item) }
  }

  // A ranking with no say is never named as set aside.
  claim if succeeds and result.set_aside is some(index) {
    options.set_aside_outlier and index < rankings.size and input.has_say(rankings[index])
  }

  // The claims below are about the rankings as they count, with weight 0 for one that's set aside.
  spec counted = input.as_counted(rankings, result.set_aside)
  spec heard = input.with_say(counted)

  // The disagreement and the distances are exact.
  claim if succeeds {
    scoring.is_exact(result.disagreement, result.distances, result.order, counted)
  }

  // No order disagrees less than the lower bound, so one that's called optimal can't be beaten.
  claim if succeeds {
    every other: List<Item> {
      if scoring.has_each_once(other, counted) {
        scoring.disagreement(other, counted) >= result.lower_bound
          and (not result.is_optimal()
            or scoring.disagreement(other, counted) >= result.disagreement)
      }
    }
  }

  // An item that a majority prefers to every other comes first, and so does one that it prefers to
  // every other that was compared.
  claim if succeeds {
    every item: Item {
      if input.beats_every_other(counted, item) or input.beats_every_other(heard, item) {
        result.order.first() == item
      }
    }
  }

  // An item that nobody with a say compared comes after every item that somebody did.
  claim if succeeds {
    every later in 0..result.order.size {
      every earlier in 0..later {
        input.is_ranked(heard, result.order[earlier])
          or not input.is_ranked(heard, result.order[later])
      }
    }
  }

  // The regions are separate stretches of the order, and their gaps account for all that's in
  // doubt.
  claim if succeeds {
    stretches.are_in_order(result.contested, result.order.size)
      and result.disagreement - result.lower_bound == stretches.total_gap(result.contested)
      and solver.are_tangles(result.tangles, result.contested, result.order.size, options)
  }

  // The tangles end before the uncompared items begin.
  claim if succeeds {
    every tangle in result.tangles { tangle.end <= input.ranked_in(result.order, heard).size }
  }

  // If every tangle is small, the order is optimal.
  claim if succeeds
      and every tangle in result.tangles { tangle.end - tangle.start <= options.exact_limit } {
    result.is_optimal()
  }

  // Another order only gains by rearranging contested regions, and by no more than their gaps.
  claim if succeeds {
    every other: List<Item> {
      if scoring.has_each_once(other, counted) {
        result.disagreement - scoring.disagreement(other, counted)
          <= result.contested.sum(region => if is_rearranged(result.order, region, other) {
            region.gap
          } else {
            0
          })
      }
    }
  }

  input.validate(rankings)
  found = Finding.of(rankings, options).consensus
  proof the_rest_are_uncompared(
    found.order,
    input.with_say(input.as_counted(rankings, found.set_aside)),
  )
  found
}

// Measures any order against the rankings, such as one that was chosen by hand. The order has to
// have each ranked item once. It may have others too, which cost nothing.
pub fn score<Item: Key + Copy + Owned>(order: [Item], rankings: [Ranking<Item>]) -> Score
    fails input.RankingError | scoring.OrderError {
  claim if succeeds {
    scoring.is_exact(result.disagreement, result.distances, order, rankings)
  }

  claim succeeds == (input.is_valid(rankings) and scoring.has_each_once(order, rankings))

  input.validate(rankings)
  scoring.score(order, input.borrow_each(rankings))
}

// A consensus, with which of its places are firm and which could as well have gone to another item.
// Only the compared items count, which are those that a ranking with a say names.
pub type Assessment<Item: Key + Copy + Owned> {
  pub readonly consensus: Consensus<Item>,
  firmness: Firmness<Item>,
}
  claim @firmness.compared_count() <= @consensus.order.size
  claim @consensus.order.all_distinct(item => item)

// Finds the same consensus as `find`, and says how firm it is.
pub fn assess<Item: Key + Copy + Owned>(
  rankings: [Ranking<Item>],
  options: Options = Options {},
) -> Assessment<Item> fails RankingError {
  claim succeeds == input.is_valid(rankings)
  claim if succeeds and find(rankings, options) returns plain { identical(result.consensus, plain) }

  spec counted = input.as_counted(rankings, result.consensus.set_aside)
  spec compared = input.ranked_in(result.consensus.order, input.with_say(counted))

  // There's a verdict for each k from 1 to the number of compared items, and for no other.
  claim if succeeds {
    every k: Int { (result.verdict(k) is not none) == (1 <= k <= compared.size) }
  }

  // The verdicts are about the compared items, which the consensus begins with.
  claim if succeeds {
    result.consensus.order[..result.firmness.compared_count()] == compared
  }

  input.validate(rankings)
  Assessment.of(rankings, options)
}

// The verdict on the top k. It's none unless k is from 1 to the number of compared items.
pub fn Assessment.verdict(self, k: Int) -> Verdict? { @firmness.verdict(k) }

// If the top k is open, an order that begins with a different k items and disagrees no more than
// the consensus. It ends with the uncompared items, as the consensus does.
pub fn Assessment.alternative(self, k: Int) -> List<Item>? {
  spec order = @consensus.order
  claim (result is not none) == (@verdict(k) == :open)
  claim if result is some(other) {
    other.size == order.size
      and other.all_distinct(item => item)
      and every item in order { other.has(item) }
  }

  claim if result is some(other) {
    any item in order { other[..k].has(item) != order[..k].has(item) }
  }

  spec compared_count = @firmness.compared_count()
  claim if result is some(other) { other[compared_count..] == order[compared_count..] }

  @firmness.alternative(k, @consensus.order)
}

// The compared items in the consensus's order, cut after each top k that's firm.
pub fn Assessment.groups(self) -> List<List<Item>> { @firmness.groups(@consensus.order) }

// The best and worst place that an item could have. It's none unless the item was compared.
pub fn Assessment.range(self, item: Item) -> PlaceRange? { @firmness.range(item) }

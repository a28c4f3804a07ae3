// Finds an overall order that disagrees least with many partial rankings.

pub module

import ./bound
import ./input
import ./majorities
import ./scoring
import ./solver

pub type Ranking<Item: Key + Copy + Owned> = input.Ranking<Item>
pub type Entry<Item: Key + Copy + Owned> = input.Entry<Item>
pub type Weight = input.Weight
pub type RankingError = input.RankingError
pub type EntryIndex = input.EntryIndex
pub type Score = scoring.Score
pub type Distance = scoring.Distance
pub type OrderError = scoring.OrderError
pub type Options = solver.Options
pub type ExactLimit = solver.ExactLimit
pub type Effort = solver.Effort
pub type Region = bound.Region

pub type Consensus<Item: Key + Copy + Owned> {
  // Every ranked item, best first.
  pub readonly order: List<Item>,
  // The total weight of the preferences that the order reverses.
  pub readonly disagreement: Int,
  // No order of these items has a smaller disagreement than this.
  pub readonly lower_bound: Int,
  // How far each ranking is from the order, in the order that they were given.
  pub readonly distances: List<Distance>,
  // The stretches of the order whose majorities go in circles, whether or not they were solved.
  pub readonly tangles: List<Region>,
  // The parts of those tangles where a better order hasn't been ruled out. Their gaps add up to the
  // disagreement less the lower bound.
  pub readonly contested: List<Region>,
}

// Whether it's been proven that no order disagrees less. If not, the order may still be a best one.
pub fn Consensus.is_optimal(self) -> Bool { @disagreement == @lower_bound }

// The items in one of this consensus's tangles or contested regions.
pub fn Consensus.items_in(self, region: Region) -> [Item] {
  require region.start <= region.end <= @order.size

  @order[region.start..region.end]
}

// Finds an order that disagrees with the rankings as little as it can. The same arguments always
// give the same result.
pub fn find<Item: Key + Copy + Owned>(
  rankings: [Ranking<Item>],
  options: Options = Options {},
) -> Consensus<Item> fails RankingError {
  claim succeeds == input.is_valid(rankings)
  claim if succeeds { scoring.has_each_once(result.order, rankings) }
  claim if succeeds {
    every item in result.order { input.is_ranked(rankings, item) }
  }

  claim if succeeds {
    scoring.is_exact(result.disagreement, result.distances, result.order, rankings)
  }

  // No order disagrees less than the lower bound, so one that's called optimal can't be beaten.
  claim if succeeds {
    every other: List<Item> {
      if scoring.has_each_once(other, rankings) {
        scoring.disagreement(other, rankings) >= result.lower_bound
          and (not result.is_optimal()
            or scoring.disagreement(other, rankings) >= result.disagreement)
      }
    }
  }

  // An item that a majority prefers to every other comes first.
  claim if succeeds {
    every item: Item {
      if input.beats_every_other(rankings, item) { result.order.first() == item }
    }
  }

  input.validate(rankings)
  majorities.Tally { items, majorities: whole, unavoidable } = take majorities.tally(rankings)
  solution = solver.solve(whole, options)
  order = solution.order.map(number => items[number])
  counted = scoring.score(order, rankings) catch error {
    panic("the solver's order is invalid: {error}")
  }

  Consensus {
    order,
    disagreement: counted.disagreement,
    lower_bound: unavoidable + solution.bound.least_overruled,
    distances: counted.distances,
    tangles: solution.tangles,
    contested: solution.bound.contested,
  }
}

// Measures any order against the rankings, such as one that was chosen by hand. The order has to
// have each ranked item once. It may have others too, which cost nothing.
pub fn score<Item: Key + Copy + Owned>(order: [Item], rankings: [Ranking<Item>]) -> Score
    fails input.RankingError | scoring.OrderError {
  claim if succeeds {
    scoring.is_exact(result.disagreement, result.distances, order, rankings)
  }

  claim succeeds == (input.is_valid(rankings) and scoring.has_each_once(order, rankings))

  input.validate(rankings)
  scoring.score(order, rankings)
}

// Finds an overall order that disagrees least with many partial rankings.

pub module

import ./input
import ./scoring

pub type Ranking<Item: Key + Copy + Owned> = input.Ranking<Item>
pub type Entry<Item: Key + Copy + Owned> = input.Entry<Item>
pub type Weight = input.Weight
pub type RankingError = input.RankingError
pub type EntryIndex = input.EntryIndex
pub type Score = scoring.Score
pub type Distance = scoring.Distance
pub type OrderError = scoring.OrderError

// Measures any order against the rankings, such as one that was chosen by hand. The order has to
// have each ranked item once. It may have others too, which cost nothing.
pub fn score<Item: Key + Copy + Owned>(order: [Item], rankings: [Ranking<Item>]) -> Score
    fails input.RankingError | scoring.OrderError {
  claim if succeeds {
    scoring.is_exact(result.disagreement, result.distances, order, rankings)
  }

  claim succeeds == (input.is_valid(rankings) and scoring.has_each_once(order, rankings))

  input.validate(rankings)
  scoring.score(order, rankings)
}

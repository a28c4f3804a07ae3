import ../../input { Ranking }
import ../../majorities { Tally }

// Tallies rankings that a test owns, where the package passes borrows.
pub fn tally<Item: Key + Copy + Owned>(rankings: [Ranking<Item>]) -> Tally<Item> {
  majorities.tally(input.borrow_each(rankings))
}

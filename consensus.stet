// Finds an overall order that disagrees least with many partial rankings.

pub module

import ./input

pub type Ranking<Item: Key + Copy + Owned> = input.Ranking<Item>
pub type Entry<Item: Key + Copy + Owned> = input.Entry<Item>
pub type Weight = input.Weight
pub type RankingError = input.RankingError
pub type EntryIndex = input.EntryIndex

// The terms and lemmas behind the claims on the tally.

part of majorities

// Whether these are the same entries, with each item's index in place of the item.
spec fn is_numbered<Item: Key + Copy + Owned>(
  numbered: [Entry<Size>],
  entries: [Entry<Item>],
  items: [Item],
) -> Bool {
  numbered.size == entries.size and every i in 0..entries.size {
    numbered[i].rank == entries[i].rank
      and numbered[i].item < items.size
      and items[numbered[i].item] == entries[i].item
  }
}

spec fn are_numbered<Item: Key + Copy + Owned>(
  numbered: [Ranking<Size>],
  rankings: [Ranking<Item>],
  items: [Item],
) -> Bool {
  numbered.size == rankings.size and every i in 0..rankings.size {
    numbered[i].weight == rankings[i].weight
      and is_numbered(numbered[i].entries, rankings[i].entries, items)
  }
}

spec fn are_entries(entries: [Entry<Size>], item_count: Int) -> Bool {
  entries.all_distinct(entry => entry.item) and every entry in entries { entry.item < item_count }
}

spec fn can_be_counted(rankings: [Ranking<Size>], item_count: Int) -> Bool {
  input.weight_of_pairs(rankings) <= Int.max_value()
    and every ranking in rankings { are_entries(ranking.entries, item_count) }
}

proof fn numbering_keeps_validity<Item: Key + Copy + Owned>(
  numbered: [Ranking<Size>],
  rankings: [Ranking<Item>],
  items: [Item],
) {
  require are_numbered(numbered, rankings, items), input.is_valid(rankings)
  claim can_be_counted(numbered, items.size)

  prove every i in 0..rankings.size { are_entries(numbered[i].entries, items.size) }
  prove input.weight_of_pairs(numbered) == input.weight_of_pairs(rankings)
}

// The votes are counted right. These terms take any number for an item, so that they can be summed.

spec fn is_preferred(entries: [Entry<Size>], winner: Int, loser: Int) -> Bool {
  any a in entries {
    any b in entries { a.item == winner and b.item == loser and a.rank < b.rank }
  }
}

spec fn vote(ranking: Ranking<Size>, winner: Int, loser: Int) -> Int {
  if is_preferred(ranking.entries, winner, loser) { ranking.weight } else { 0 }
}

spec fn votes_for(rankings: [Ranking<Size>], winner: Int, loser: Int) -> Int {
  claim result >= 0

  rankings.sum(ranking => vote(ranking, winner, loser))
}

spec fn margin(rankings: [Ranking<Size>], item: Int, opponent: Int) -> Int {
  votes_for(rankings, item, opponent) - votes_for(rankings, opponent, item)
}

// A pair's smaller side, which is counted at its later item.
spec fn smaller_side(rankings: [Ranking<Size>], item: Int, opponent: Int) -> Int {
  if opponent >= item { return 0 }
  min(votes_for(rankings, item, opponent), votes_for(rankings, opponent, item))
}

spec fn smaller_sides(rankings: [Ranking<Size>], item: Int, item_count: Int) -> Int {
  range_list(0, item_count).sum(opponent => smaller_side(rankings, item, opponent))
}

// Whether there's one contest for each of an item's margins that isn't 0, and no other.
spec fn is_row(contests: [Contest], rankings: [Ranking<Size>], item: Int, item_count: Int) -> Bool {
  contests.all_distinct(contest => contest.opponent)
    and (every contest in contests {
      contest.opponent < item_count
        and contest.margin == margin(rankings, item, contest.opponent)
        and contest.margin != 0
    })
    and every opponent in 0..item_count {
      margin(rankings, item, opponent) == 0 or contests.any(contest => contest.opponent == opponent)
    }
}

spec fn are_rows(rows: [List<Contest>], rankings: [Ranking<Size>], item_count: Int) -> Bool {
  rows.size <= item_count and every item, row in rows { is_row(row, rankings, item, item_count) }
}

// Whether these are an item's mentions in the rankings before `end` that have a say.
spec fn are_mentions(mentions: [Mention], rankings: [Ranking<Size>], item: Int, end: Int) -> Bool {
  end <= rankings.size
    and mentions.all_distinct(mention => mention.ranking)
    and (every mention in mentions {
      mention.ranking < end and any entry in rankings[mention.ranking].entries {
        entry.item == item and entry.rank == mention.rank
      }
    })
    and every index in 0..end {
      rankings[index].weight == 0
        or (every entry in rankings[index].entries { entry.item != item })
        or mentions.any(mention => mention.ranking == index)
    }
}

spec fn vote_at(rankings: [Ranking<Size>], index: Int, winner: Int, loser: Int) -> Int {
  if 0 <= index < rankings.size { vote(rankings[index], winner, loser) } else { 0 }
}

spec fn votes_in(mentions: [Mention], rankings: [Ranking<Size>], winner: Int, loser: Int) -> Int {
  mentions.sum(mention => vote_at(rankings, mention.ranking, winner, loser))
}

spec fn has_votes(row: [Votes], rankings: [Ranking<Size>], item: Int) -> Bool {
  every opponent, votes in row {
    votes.won == votes_for(rankings, item, opponent)
      and votes.lost == votes_for(rankings, opponent, item)
  }
}

spec fn is_below(entries: [Entry<Size>], item: Int, rank: Int) -> Bool {
  any entry in entries { entry.item == item and rank < entry.rank }
}

spec fn is_above(entries: [Entry<Size>], item: Int, rank: Int) -> Bool {
  any entry in entries { entry.item == item and entry.rank < rank }
}

spec fn has_added(
  row: [Votes],
  before: [Votes],
  entries: [Entry<Size>],
  rank: Int,
  weight: Int,
) -> Bool {
  row.size == before.size and every opponent in 0..row.size {
    row[opponent].won
        == before[opponent].won + (if is_below(entries, opponent, rank) { weight } else { 0 })
      and row[opponent].lost
        == before[opponent].lost + (if is_above(entries, opponent, rank) { weight } else { 0 })
  }
}

proof fn rank_shows_preferences(entries: [Entry<Size>], item: Int, rank: Int) {
  require entries.all_distinct(entry => entry.item)
  require any entry in entries { entry.item == item and entry.rank == rank }
  claim every opponent: Int {
    is_below(entries, opponent, rank) == is_preferred(entries, item, opponent)
      and is_above(entries, opponent, rank) == is_preferred(entries, opponent, item)
  }
}

proof fn mentions_have_all_votes(
  mentions: [Mention],
  rankings: [Ranking<Size>],
  item: Int,
  winner: Int,
  loser: Int,
) {
  require are_mentions(mentions, rankings, item, rankings.size), item == winner or item == loser
  claim votes_in(mentions, rankings, winner, loser) == votes_for(rankings, winner, loser)

  sums.by_key(
    mentions,
    mention => mention.ranking,
    rankings.size,
    mention => vote_at(rankings, mention.ranking, winner, loser),
    index => vote_at(rankings, index, winner, loser),
  )
}

// The terms and lemmas behind the claims on the tally.

part of majorities

// Whether these are the same entries, with each item's index in place of the item.
spec fn is_numbered<Item: Key + Copy + Owned>(
  numbered: [Entry<Size>],
  entries: [Entry<Item>],
  items: [Item],
) -> Bool {
  numbered.size == entries.size and every i in 0..entries.size {
    numbered[i].rank == entries[i].rank
      and numbered[i].item < items.size
      and items[numbered[i].item] == entries[i].item
  }
}

spec fn are_numbered<Item: Key + Copy + Owned>(
  numbered: [Ranking<Size>],
  rankings: [Ranking<Item>],
  items: [Item],
) -> Bool {
  numbered.size == rankings.size and every i in 0..rankings.size {
    numbered[i].weight == rankings[i].weight
      and is_numbered(numbered[i].entries, rankings[i].entries, items)
  }
}

spec fn are_entries(entries: [Entry<Size>], item_count: Int) -> Bool {
  entries.all_distinct(entry => entry.item) and every entry in entries { entry.item < item_count }
}

spec fn can_be_counted(rankings: [Ranking<Size>], item_count: Int) -> Bool {
  input.weight_of_pairs(rankings) <= Int.max_value()
    and every ranking in rankings { are_entries(ranking.entries, item_count) }
}

proof fn numbering_keeps_validity<Item: Key + Copy + Owned>(
  numbered: [Ranking<Size>],
  rankings: [Ranking<Item>],
  items: [Item],
) {
  require are_numbered(numbered, rankings, items), input.is_valid(rankings)
  claim can_be_counted(numbered, items.size)

  prove every i in 0..rankings.size { are_entries(numbered[i].entries, items.size) }
}

// The votes are counted right. These terms take any number for an item, so that they can be summed.

spec fn is_preferred(entries: [Entry<Size>], winner: Int, loser: Int) -> Bool {
  any a in entries {
    any b in entries { a.item == winner and b.item == loser and a.rank < b.rank }
  }
}

spec fn vote(ranking: Ranking<Size>, winner: Int, loser: Int) -> Int {
  if is_preferred(ranking.entries, winner, loser) { ranking.weight } else { 0 }
}

spec fn votes_for(rankings: [Ranking<Size>], winner: Int, loser: Int) -> Int {
  claim result >= 0

  rankings.sum(ranking => vote(ranking, winner, loser))
}

spec fn margin(rankings: [Ranking<Size>], item: Int, opponent: Int) -> Int {
  votes_for(rankings, item, opponent) - votes_for(rankings, opponent, item)
}

// A pair's smaller side, which is counted at its later item.
spec fn smaller_side(rankings: [Ranking<Size>], item: Int, opponent: Int) -> Int {
  if opponent >= item { return 0 }
  min(votes_for(rankings, item, opponent), votes_for(rankings, opponent, item))
}

spec fn smaller_sides(rankings: [Ranking<Size>], item: Int, item_count: Int) -> Int {
  range_list(0, item_count).sum(opponent => smaller_side(rankings, item, opponent))
}

// Whether there's one contest for each of an item's margins that isn't 0, and no other.
spec fn is_row(contests: [Contest], rankings: [Ranking<Size>], item: Int, item_count: Int) -> Bool {
  contests.all_distinct(contest => contest.opponent)
    and (every contest in contests {
      contest.opponent < item_count
        and contest.margin == margin(rankings, item, contest.opponent)
        and contest.margin != 0
    })
    and every opponent in 0..item_count {
      margin(rankings, item, opponent) == 0 or contests.any(contest => contest.opponent == opponent)
    }
}

spec fn are_rows(rows: [List<Contest>], rankings: [Ranking<Size>], item_count: Int) -> Bool {
  rows.size <= item_count and every item, row in rows { is_row(row, rankings, item, item_count) }
}

// Whether these are an item's mentions in the rankings before `end`.
spec fn are_mentions(
  mentions: [EntryIndex],
  rankings: [Ranking<Size>],
  item: Int,
  end: Int,
) -> Bool {
  end <= rankings.size
    and mentions.all_distinct(mention => mention.ranking)
    and (every mention in mentions {
      mention.ranking < end
        and mention.entry < rankings[mention.ranking].entries.size
        and rankings[mention.ranking].entries[mention.entry].item == item
    })
    and every index in 0..end {
      (every entry in rankings[index].entries { entry.item != item })
        or mentions.any(mention => mention.ranking == index)
    }
}

spec fn vote_at(rankings: [Ranking<Size>], index: Int, winner: Int, loser: Int) -> Int {
  if 0 <= index < rankings.size { vote(rankings[index], winner, loser) } else { 0 }
}

spec fn votes_in(
  mentions: [EntryIndex],
  rankings: [Ranking<Size>],
  winner: Int,
  loser: Int,
) -> Int {
  mentions.sum(mention => vote_at(rankings, mention.ranking, winner, loser))
}

spec fn has_votes(row: [Votes], rankings: [Ranking<Size>], item: Int) -> Bool {
  every opponent, votes in row {
    votes.won == votes_for(rankings, item, opponent)
      and votes.lost == votes_for(rankings, opponent, item)
  }
}

spec fn is_below(entries: [Entry<Size>], item: Int, rank: Int) -> Bool {
  any entry in entries { entry.item == item and rank < entry.rank }
}

spec fn is_above(entries: [Entry<Size>], item: Int, rank: Int) -> Bool {
  any entry in entries { entry.item == item and entry.rank < rank }
}

spec fn has_added(
  row: [Votes],
  before: [Votes],
  entries: [Entry<Size>],
  rank: Int,
  weight: Int,
) -> Bool {
  row.size == before.size and every opponent in 0..row.size {
    row[opponent].won
        == before[opponent].won + (if is_below(entries, opponent, rank) { weight } else { 0 })
      and row[opponent].lost
        == before[opponent].lost + (if is_above(entries, opponent, rank) { weight } else { 0 })
  }
}

proof fn rank_shows_preferences(entries: [Entry<Size>], item: Int, rank: Int) {
  require entries.all_distinct(entry => entry.item)
  require any entry in entries { entry.item == item and entry.rank == rank }
  claim every opponent: Int {
    is_below(entries, opponent, rank) == is_preferred(entries, item, opponent)
      and is_above(entries, opponent, rank) == is_preferred(entries, opponent, item)
  }
}

spec fn Crowd.is_of(self, ranking: Ranking<Size>) -> Bool {
  @outside.weight == ranking.weight
    and @outside.entries == ranking.entries.filter(entry => entry.rank != @rank)
}

spec fn are_crowds(crowd_in: [Crowd?], rankings: [Ranking<Size>]) -> Bool {
  crowd_in.size == rankings.size and every index, ranking in rankings {
    if crowd_in[index] is some(crowd) { crowd.is_of(ranking) }
  }
}

// An item in a crowd has the same votes without the rest of the crowd.
proof fn ties_add_nothing(crowd: Crowd, ranking: Ranking<Size>, item_count: Int) {
  require crowd.is_of(ranking), are_entries(ranking.entries, item_count)
  claim are_entries(crowd.outside.entries, item_count)
  claim every opponent: Int {
    is_below(crowd.outside.entries, opponent, crowd.rank)
        == is_below(ranking.entries, opponent, crowd.rank)
      and is_above(crowd.outside.entries, opponent, crowd.rank)
        == is_above(ranking.entries, opponent, crowd.rank)
  }
}

proof fn mentions_have_all_votes(
  mentions: [EntryIndex],
  rankings: [Ranking<Size>],
  item: Int,
  winner: Int,
  loser: Int,
) {
  require are_mentions(mentions, rankings, item, rankings.size), item == winner or item == loser
  claim votes_in(mentions, rankings, winner, loser) == votes_for(rankings, winner, loser)

  sums.by_key(
    mentions,
    mention => mention.ranking,
    rankings.size,
    mention => vote_at(rankings, mention.ranking, winner, loser),
    index => vote_at(rankings, index, winner, loser),
  )
}

// What the rankings say against some places can be added up pair by pair.

spec fn is_reversed(placed: Places, winner: Int, loser: Int) -> Bool {
  placed.of(loser) <= placed.of(winner)
}

spec fn count_reversed(placed: Places, entries: [Entry<Size>]) -> Int {
  entries.sum(a => entries.count(b => a.rank < b.rank and is_reversed(placed, a.item, b.item)))
}

spec fn disagreement(placed: Places, rankings: [Ranking<Size>]) -> Int {
  rankings.sum(ranking => ranking.weight * count_reversed(placed, ranking.entries))
}

spec fn reversed_vote(placed: Places, ranking: Ranking<Size>, winner: Int, loser: Int) -> Int {
  if is_reversed(placed, winner, loser) { vote(ranking, winner, loser) } else { 0 }
}

spec fn reversed_votes(placed: Places, rankings: [Ranking<Size>], winner: Int, loser: Int) -> Int {
  if is_reversed(placed, winner, loser) { votes_for(rankings, winner, loser) } else { 0 }
}

proof fn one_entry_by_pairs(placed: Places, ranking: Ranking<Size>, a: Entry<Size>, size: Int) {
  require are_entries(ranking.entries, size), ranking.entries.has(a)
  claim range_list(0, size).sum(b => reversed_vote(placed, ranking, a.item, b))
    == ranking.weight
      * ranking.entries.count(b => a.rank < b.rank and is_reversed(placed, a.item, b.item))

  sums.by_key(
    ranking.entries,
    b => b.item,
    size,
    b => if a.rank < b.rank and is_reversed(placed, a.item, b.item) { ranking.weight } else { 0 },
    b => reversed_vote(placed, ranking, a.item, b),
  )
}

proof fn one_ranking_by_pairs(placed: Places, ranking: Ranking<Size>, size: Int) {
  require are_entries(ranking.entries, size)
  claim sums.over_pairs(size, (a, b) => reversed_vote(placed, ranking, a, b))
    == ranking.weight * count_reversed(placed, ranking.entries)

  prove every a in ranking.entries {
    range_list(0, size).sum(b => reversed_vote(placed, ranking, a.item, b))
      == ranking.weight
        * ranking.entries.count(b => a.rank < b.rank and is_reversed(placed, a.item, b.item))
  } by {
    one_entry_by_pairs(placed, ranking, a, size)
  }

  sums.by_key(
    ranking.entries,
    a => a.item,
    size,
    a => ranking.weight
      * ranking.entries.count(b => a.rank < b.rank and is_reversed(placed, a.item, b.item)),
    a => range_list(0, size).sum(b => reversed_vote(placed, ranking, a, b)),
  )
}

proof fn disagreement_by_pairs(placed: Places, rankings: [Ranking<Size>], size: Int) {
  require every ranking in rankings { are_entries(ranking.entries, size) }
  decreases rankings.size
  claim disagreement(placed, rankings)
    == sums.over_pairs(size, (a, b) => reversed_votes(placed, rankings, a, b))

  if rankings.last() is some(last) {
    rest = rankings[..rankings.size - 1]
    disagreement_by_pairs(placed, rest, size)
    one_ranking_by_pairs(placed, last, size)
    sums.added(
      size,
      (a, b) => reversed_votes(placed, rest, a, b),
      (a, b) => reversed_vote(placed, last, a, b),
      (a, b) => reversed_votes(placed, rankings, a, b),
    )
  }
}

spec fn overruled_margin(
  placed: Places,
  rankings: [Ranking<Size>],
  winner: Int,
  loser: Int,
) -> Int {
  if is_reversed(placed, winner, loser) { max(margin(rankings, winner, loser), 0) } else { 0 }
}

proof fn cost_by_pairs(whole: Majorities, rankings: [Ranking<Size>], placed: Places) {
  spec size = whole.contests.size

  require are_rows(whole.contests, rankings, size)

  claim whole.cost(placed)
    == sums.over_pairs(size, (a, b) => overruled_margin(placed, rankings, a, b))

  prove every a in 0..size {
    whole.cost_of(placed, a)
      == range_list(0, size).sum(b => overruled_margin(placed, rankings, a, b))
  } by {
    sums.by_key(
      whole.contests[a],
      contest => contest.opponent,
      size,
      contest => overruled(placed, a, contest),
      b => overruled_margin(placed, rankings, a, b),
    )
  }
}

// Each pair costs its smaller side, and its margin too if that's overruled.
proof fn margins_show_disagreement(whole: Majorities, rankings: [Ranking<Size>], placed: Places) {
  spec size = whole.contests.size

  require can_be_counted(rankings, size),
    are_rows(whole.contests, rankings, size),
    placed.are_distinct(size)

  claim disagreement(placed, rankings)
    == range_list(0, size).sum(item => smaller_sides(rankings, item, size)) + whole.cost(placed)

  disagreement_by_pairs(placed, rankings, size)
  cost_by_pairs(whole, rankings, placed)
  prove every a in 0..size { votes_for(rankings, a, a) == 0 } by {
    nothing_beats_itself(rankings, size, a)
  }

  sums.added(
    size,
    (a, b) => smaller_side(rankings, a, b),
    (a, b) => overruled_margin(placed, rankings, a, b),
    (a, b) => smaller_side(rankings, a, b) + overruled_margin(placed, rankings, a, b),
  )
  sums.pair_by_pair(
    size,
    (a, b) => reversed_votes(placed, rankings, a, b),
    (a, b) => smaller_side(rankings, a, b) + overruled_margin(placed, rankings, a, b),
  )
  sums.pair_by_pair(
    size,
    (a, b) => smaller_side(rankings, a, b) + overruled_margin(placed, rankings, a, b),
    (a, b) => reversed_votes(placed, rankings, a, b),
  )
}

proof fn nothing_beats_itself(rankings: [Ranking<Size>], size: Int, item: Int) {
  require can_be_counted(rankings, size)
  claim votes_for(rankings, item, item) == 0
}

proof fn numbering_keeps_disagreement<Item: Key + Copy + Owned>(
  numbered: [Ranking<Size>],
  rankings: [Ranking<Item>],
  items: [Item],
  order: [Item],
) {
  require are_numbered(numbered, rankings, items), scoring.has_each_once(order, rankings)
  require input.is_valid(rankings)
  require items.all_distinct(item => item), every item in items { input.is_ranked(rankings, item) }

  spec placed = places.within(order, items)
  claim placed.are_distinct(items.size)
  claim disagreement(placed, numbered) == scoring.disagreement(order, rankings)

  prove every i in 0..rankings.size {
    count_reversed(placed, numbered[i].entries)
      == scoring.count_reversed(order, rankings[i].entries)
  } by {
    numbering_keeps_reversals(numbered[i].entries, rankings[i].entries, items, order, placed)
  }
}

proof fn numbering_keeps_reversals<Item: Key + Copy + Owned>(
  numbered: [Entry<Size>],
  entries: [Entry<Item>],
  items: [Item],
  order: [Item],
  placed: Places,
) {
  require is_numbered(numbered, entries, items), entries.all_distinct(entry => entry.item)
  require every number, item in items { order.find(item) == placed.of(number) }
  claim count_reversed(placed, numbered) == scoring.count_reversed(order, entries)

  prove every i in 0..entries.size {
    every j in 0..entries.size {
      (numbered[i].rank < numbered[j].rank
          and is_reversed(placed, numbered[i].item, numbered[j].item))
        == (entries[i].rank < entries[j].rank
          and scoring.comes_before(order, entries[j].item, entries[i].item))
    }
  }
}

// A winner in the rankings is a winner in the majorities.

proof fn numbering_keeps_support<Item: Key + Copy + Owned>(
  numbered: [Ranking<Size>],
  rankings: [Ranking<Item>],
  items: [Item],
  winner: Int,
  loser: Int,
) {
  require are_numbered(numbered, rankings, items), items.all_distinct(item => item)
  require 0 <= winner < items.size, 0 <= loser < items.size
  claim votes_for(numbered, winner, loser) == input.support(rankings, items[winner], items[loser])
}

proof fn margins_show_a_winner<Item: Key + Copy + Owned>(
  whole: Majorities,
  numbered: [Ranking<Size>],
  rankings: [Ranking<Item>],
  items: [Item],
  winner: Int,
) {
  require are_numbered(numbered, rankings, items), items.all_distinct(item => item)
  require every item in items { input.is_ranked(rankings, item) }
  require whole.contests.size == items.size, are_rows(whole.contests, numbered, items.size)
  require 0 <= winner < items.size, input.beats_every_other(rankings, items[winner])
  claim whole.is_winner(winner)

  prove every other in 0..items.size { other == winner or margin(numbered, winner, other) > 0 } by {
    numbering_keeps_support(numbered, rankings, items, winner, other)
  }
}

// No total overflows.

proof fn all_votes_fit(rankings: [Ranking<Size>], size: Int) {
  require can_be_counted(rankings, size)
  claim sums.over_pairs(size, (a, b) => votes_for(rankings, a, b)) <= Int.max_value()

  // Items that all share one place reverse every preference.
  tied = Places { by_item: [] }
  disagreement_by_pairs(tied, rankings, size)
  sums.term_by_term(
    size,
    (a, b) => votes_for(rankings, a, b),
    (a, b) => reversed_votes(tied, rankings, a, b),
  )
  prove every ranking in rankings {
    ranking.weight * count_reversed(tied, ranking.entries)
      <= ranking.weight * (ranking.entries.size * (ranking.entries.size - 1) / 2)
  } by {
    input.few_pairs_are_ranked(ranking.entries)
  }
}

proof fn one_row_fits(row: [Contest], rankings: [Ranking<Size>], item: Int, size: Int) {
  require can_be_counted(rankings, size), 0 <= item < size, is_row(row, rankings, item, size)
  claim total_at_stake(row) <= Int.max_value()
  claim total_won(row) <= range_list(0, size).sum(b => votes_for(rankings, item, b))

  sums.by_key(
    row,
    contest => contest.opponent,
    size,
    contest => max(contest.margin, 0),
    b => max(margin(rankings, item, b), 0),
  )
  sums.by_key(
    row,
    contest => contest.opponent,
    size,
    contest => contest.margin.abs(),
    b => margin(rankings, item, b).abs(),
  )
  all_votes_fit(rankings, size)
  sums.at_least_one_row(size, item, (a, b) => if a == item {
    margin(rankings, a, b).abs()
  } else {
    0
  })

  sums.pair_by_pair(
    size,
    (a, b) => if a == item { margin(rankings, a, b).abs() } else { 0 },
    (a, b) => votes_for(rankings, a, b),
  )
}

proof fn rows_are_sound(rows: [List<Contest>], rankings: [Ranking<Size>]) {
  require can_be_counted(rankings, rows.size), are_rows(rows, rankings, rows.size)
  claim are_sound(rows)

  all_votes_fit(rankings, rows.size)
  prove every item in 0..rows.size {
    total_at_stake(rows[item]) <= Int.max_value()
      and total_won(rows[item]) <= range_list(0, rows.size).sum(b => votes_for(rankings, item, b))
  } by {
    one_row_fits(rows[item], rankings, item, rows.size)
  }

  prove rows.sum(row => total_won(row))
    <= sums.over_pairs(rows.size, (a, b) => votes_for(rankings, a, b))
}

spec fn has_room(row: [Votes], entries: [Entry<Size>], rank: Int, weight: Int) -> Bool {
  every opponent, votes in row {
    (not is_below(entries, opponent, rank) or votes.won + weight <= Int.max_value())
      and (not is_above(entries, opponent, rank) or votes.lost + weight <= Int.max_value())
  }
}

proof fn next_votes_fit(
  mentions: [EntryIndex],
  done: Int,
  rankings: [Ranking<Size>],
  item: Int,
  opponent: Int,
  size: Int,
) {
  require can_be_counted(rankings, size), are_mentions(mentions, rankings, item, rankings.size)
  require 0 <= item < size, 0 <= opponent < size, 0 <= done < mentions.size

  spec next = mentions[done].ranking
  claim votes_in(mentions[..done], rankings, item, opponent)
      + vote_at(rankings, next, item, opponent)
    <= Int.max_value()
  claim votes_in(mentions[..done], rankings, opponent, item)
      + vote_at(rankings, next, opponent, item)
    <= Int.max_value()

  mentions_have_all_votes(mentions, rankings, item, item, opponent)
  mentions_have_all_votes(mentions, rankings, item, opponent, item)
  one_pair_fits(rankings, item, opponent, size)
  one_pair_fits(rankings, opponent, item, size)
}

proof fn one_pair_fits(rankings: [Ranking<Size>], winner: Int, loser: Int, size: Int) {
  require can_be_counted(rankings, size), 0 <= winner < size, 0 <= loser < size
  claim votes_for(rankings, winner, loser) <= Int.max_value()

  // The pair's votes are one term of the winner's total.
  sums.at_least_one_term(range_list(0, size), loser, b => votes_for(rankings, winner, b))
}

proof fn smaller_sides_fit(rankings: [Ranking<Size>], item: Int, size: Int) {
  require can_be_counted(rankings, size), 0 <= item < size

  spec before = range_list(0, item).sum(done => smaller_sides(rankings, done, size))
  claim before >= 0 and before + smaller_sides(rankings, item, size) <= Int.max_value()

  all_votes_fit(rankings, size)
  sums.term_by_term(
    size,
    (a, b) => smaller_side(rankings, a, b),
    (a, b) => votes_for(rankings, a, b),
  )
  prove every done in 0..size { smaller_sides(rankings, done, size) >= 0 }
  prove range_list(0, size).sum(done => smaller_sides(rankings, done, size))
    == sums.over_pairs(size, (a, b) => smaller_side(rankings, a, b))
}

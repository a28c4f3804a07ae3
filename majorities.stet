// Totals the rankings pair by pair.
//
// Whichever way an order puts two items, it pays at least the weight of the smaller side. All that
// it can choose is whether to overrule the majority, and so pay the margin as well. The solver
// therefore only works with margins, and a pair that's tied or was never compared isn't stored.

part proofs/majorities

import ./crowds
import ./guards
import ./input { Entry, EntryIndex, Ranking }
import ./places { Places }
import ./scoring
import ./sums

// An item's margin over an opponent is the weight that prefers it, less the weight that prefers the
// opponent. It's never 0.
pub data Contest { opponent: Size, margin: Margin }

pub type Margin = Int where it > Int.min_value()

// The items are numbered from 0, and `contests[item]` lists those of one item. Each pair is there
// from both sides, with opposite margins.
pub type Majorities { pub readonly contests: List<List<Contest>> }
  claim are_sound(@contests)

// Each opponent is another of the items, and no total of the margins can overflow.
pub spec fn are_sound(rows: [List<Contest>]) -> Bool {
  rows.sum(row => total_won(row)) <= Int.max_value() and every item, row in rows {
    total_at_stake(row) <= Int.max_value()
      and every contest in row { contest.opponent < rows.size and contest.opponent != item }
  }
}

pub spec fn total_won(row: [Contest]) -> Int {
  claim result >= 0

  row.sum(contest => max(contest.margin, 0))
}

pub spec fn total_at_stake(row: [Contest]) -> Int {
  claim result >= total_won(row)

  row.sum(contest => contest.margin.abs())
}

pub fn Majorities.of(take contests: List<List<Contest>>) -> Majorities {
  proved require are_sound(contests)

  Majorities { contests }
}

pub fn Majorities.into_contests(take self) -> List<List<Contest>> { take @contests }

pub fn Majorities.item_count(self) -> Size { @contests.size }

// The total margin of the majorities whose winner isn't placed ahead of their loser.
pub spec fn Majorities.cost(self, placed: Places) -> Int {
  claim 0 <= result <= Int.max_value() by {
    prove range_list(0, @contests.size).sum(item => @won_by(item))
      == @contests.sum(row => total_won(row))
    sum_le(range_list(0, @contests.size), item => @cost_of(placed, item), item => @won_by(item))
  }

  range_list(0, @contests.size).sum(item => @cost_of(placed, item))
}

// The part of that in which one item is the winner.
pub spec fn Majorities.cost_of(self, placed: Places, item: Int) -> Int {
  claim 0 <= result <= @won_by(item)

  if item < 0 or item >= @contests.size { return 0 }
  @contests[item].sum(contest => overruled(placed, item, contest))
}

pub spec fn overruled(placed: Places, item: Int, contest: Contest) -> Int {
  if placed.of(contest.opponent) <= placed.of(item) { max(contest.margin, 0) } else { 0 }
}

pub spec fn Majorities.won_by(self, item: Int) -> Int {
  claim result >= 0

  if 0 <= item < @contests.size { total_won(@contests[item]) } else { 0 }
}

// Whether an item has a majority over each of the others.
pub spec fn Majorities.is_winner(self, item: Int) -> Bool {
  0 <= item < @contests.size
    and (every contest in @contests[item] { contest.margin > 0 })
    and every other in 0..@contests.size {
      other == item or any contest in @contests[item] { contest.opponent == other }
    }
}

// The total margin of the majorities that an order of all the items goes against.
pub fn Majorities.overruled_by(self, order: [Size]) -> input.Weight {
  proved require places.is_order(order, @contests.size)
  spec placed = places.of_order(order)
  claim result == @cost(placed)

  proof places.positions_follow_order(order)
  var is_placed = List.filled(@item_count(), false), total = 0
  for position, item in order {
    invariant is_placed.size == order.size
    invariant every other in 0..order.size { is_placed[other] == (placed.of(other) < position) }
    invariant total == order[..position].sum(done => @cost_of(placed, done))

    proof wins_fit(self, order)
    proof sums.first_terms(order, position, done => @cost_of(placed, done))
    prove order.sum(done => @cost_of(placed, done)) <= Int.max_value()
    overruled_here = overruled_behind(@contests[item], is_placed)
    prove every contest in @contests[item] {
      is_placed[contest.opponent] == (placed.of(contest.opponent) <= placed.of(item))
    }

    prove overruled_here == @cost_of(placed, item)
    total += overruled_here
    is_placed[item] = true
  }

  proof sums.in_any_order(order, item => @cost_of(placed, item))
  total
}

// An item's margins over the opponents that are already placed.
fn overruled_behind(contests: [Contest], is_placed: [Bool]) -> Int {
  proved require total_won(contests) <= Int.max_value()
  proved require every contest in contests { contest.opponent < is_placed.size }
  claim result
    == contests.sum(contest => if is_placed[contest.opponent] { max(contest.margin, 0) } else { 0 })

  var total = 0
  for contest in contests {
    if contest.margin > 0 and is_placed[contest.opponent] { total += contest.margin }
  }

  total
}

// The margin that's overruled by putting an item ahead of all its opponents.
pub fn cost_of_leading(contests: [Contest]) -> Int {
  proved require total_at_stake(contests) <= Int.max_value()
  claim result >= 0 and result == contests.sum(contest => max(-contest.margin, 0))

  var cost = 0
  for contest in contests { cost += max(-contest.margin, 0) }
  cost
}

pub proof fn wins_fit(whole: Majorities, items: [Size]) {
  require items.all_distinct(item => item), every item in items { item < whole.contests.size }
  claim items.sum(item => whole.won_by(item)) <= Int.max_value()

  sums.by_key(
    items,
    item => item,
    whole.contests.size,
    item => whole.won_by(item),
    item => if items.any(each => each == item) { whole.won_by(item) } else { 0 },
  )
  prove range_list(0, whole.contests.size).sum(item => whole.won_by(item))
    == whole.contests.sum(row => total_won(row))
}

pub proof fn only_the_order_matters(whole: Majorities, placed: Places, order: [Size]) {
  require places.is_order(order, whole.contests.size), placed.follows(order)
  claim whole.cost(placed) == whole.cost(places.of_order(order))

  places.same_comparisons(placed, order)
  prove every item in 0..order.size {
    whole.cost_of(placed, item) == whole.cost_of(places.of_order(order), item)
  }
}

pub data Tally<Item: Key + Copy + Owned> {
  // An item's number is its index here. They're in order of first mention.
  items: List<Item>,
  majorities: Majorities,
  // The total weight of every pair's smaller side, which all orders pay.
  unavoidable: Int,
}

pub fn tally<Item: Key + Copy + Owned>(rankings: [read Ranking<Item>]) -> Tally<Item> {
  proved require input.is_valid(rankings)
  claim result.majorities.contests.size == result.items.size
  claim scoring.has_each_once(result.items, rankings)
  claim every item in result.items { input.is_ranked(rankings, item) }
  claim every order: List<Item> {
    if scoring.has_each_once(order, rankings) {
      scoring.disagreement(order, rankings)
        == result.unavoidable + result.majorities.cost(places.within(order, result.items))
    }
  }

  claim every number, item in result.items {
    if input.beats_every_other(rankings, item) { result.majorities.is_winner(number) }
  }

  (items, numbered) = number_items(rankings)
  proof numbering_keeps_validity(numbered, rankings, items)
  (majorities, unavoidable) = count_votes(numbered, items.size)
  prove every order: List<Item> {
    if scoring.has_each_once(order, rankings) {
      scoring.disagreement(order, rankings)
        == unavoidable + majorities.cost(places.within(order, items))
    }
  } by {
    numbering_keeps_disagreement(numbered, rankings, items, order)
    margins_show_disagreement(majorities, numbered, places.within(order, items))
  }

  prove every number, item in items {
    if input.beats_every_other(rankings, item) { majorities.is_winner(number) }
  } by {
    margins_show_a_winner(majorities, numbered, rankings, items, number)
  }

  Tally { items, majorities, unavoidable }
}

// Returns the majorities, and the weight that's unavoidable.
fn count_votes(rankings: [Ranking<Size>], item_count: Size) -> (Majorities, Int) {
  proved require can_be_counted(rankings, item_count)
  claim result.0.contests.size == item_count and are_rows(result.0.contests, rankings, item_count)
  claim result.1 == range_list(0, item_count).sum(item => smaller_sides(rankings, item, item_count))

  mentions = mentions_by_item(rankings, item_count)
  crowd_in = rankings.map(ranking => Crowd.of(ranking))
  var row = Row.new(item_count), contests = List<List<Contest>>(), unavoidable = 0
  for item in 0..item_count {
    invariant contests.size == item and are_rows(contests, rankings, item_count)
    invariant unavoidable
      == range_list(0, item).sum(done => smaller_sides(rankings, done, item_count))

    proof smaller_sides_fit(rankings, item, item_count)
    row.fill(item, mentions[item], rankings, crowd_in)
    (own, smaller) = row.drain(item, proof_only(rankings))
    contests.push(own)
    unavoidable += smaller
  }

  proof rows_are_sound(contests, rankings)
  (Majorities { contests }, unavoidable)
}

fn number_items<Item: Key + Copy + Owned>(
  rankings: [read Ranking<Item>],
) -> (List<Item>, List<Ranking<Size>>) {
  claim result.0.all_distinct(item => item)
  claim every item in result.0 { input.is_ranked(rankings, item) }
  claim are_numbered(result.1, rankings, result.0)

  var numbering = Numbering<Item> {}, numbered = List<Ranking<Size>>()
  for ranking in rankings {
    entries = numbering.number_all(ranking.entries)
    numbered.push(Ranking { entries, weight: ranking.weight })
  }

  (numbering.items, numbered)
}

// Gives each new item the next number.
type Numbering<Item: Key + Copy + Owned> {
  items: List<Item> = [],
  numbers: Map<Item, Size> = Map(),
}
  claim every number, item in @items { @numbers.get(item) == number }
  claim every item, number in @numbers { @items.get(number) == item }

fn Numbering.number_all(edit self, entries: [Entry<Item>]) -> List<Entry<Size>> {
  claim (old @items).is_prefix_of(@items) and is_numbered(result, entries, @items)
  claim every item in @items[old @items.size..] { entries.any(entry => entry.item == item) }

  var numbered = List<Entry<Size>>()
  numbered.reserve_exact(entries.size)
  for entry in entries {
    numbered.push(Entry { item: @number(entry.item), rank: entry.rank })
  }

  numbered
}

fn Numbering.number(edit self, item: Item) -> Size {
  claim @items.get(result) == item
  claim @items == old @items or @items == old @items + [item]

  number = @numbers.get_or_insert(item, @items.size)
  if number == @items.size { @items.push(item) }
  number
}

// The entries that name each item.
fn mentions_by_item(rankings: [Ranking<Size>], item_count: Size) -> List<List<EntryIndex>> {
  proved require can_be_counted(rankings, item_count)
  claim result.size == item_count
  claim every item in 0..item_count { are_mentions(result[item], rankings, item, rankings.size) }

  var mentions = room_for_mentions(rankings, item_count)
  for index, ranking in rankings {
    invariant every item in 0..item_count { are_mentions(mentions[item], rankings, item, index) }

    for done, entry in ranking.entries {
      invariant every item in 0..item_count {
        are_mentions(
          mentions[item],
          rankings,
          item,
          index + Int(ranking.entries[..done].any(each => each.item == item)),
        )
      }

      mentions[entry.item].push(EntryIndex { ranking: index, entry: done })
    }
  }

  mentions
}

// An empty list for each item, with room for its mentions. Long lists that grow side by side leave
// gaps in memory, which would raise the peak of each tally after the first.
fn room_for_mentions(rankings: [Ranking<Size>], item_count: Size) -> List<List<EntryIndex>> {
  proved require can_be_counted(rankings, item_count)
  claim result.size == item_count and every mentions in result { mentions.is_empty() }

  var counts = List.filled(item_count, 0)
  for index, ranking in rankings {
    for done, entry in ranking.entries {
      // A ranking mentions an item at most once, so no count can overflow.
      invariant every item, count in counts {
        0 <= count <= index + Int(ranking.entries[..done].any(each => each.item == item))
      }

      // A plain `+= 1` counts as a counter, whose guard the prover leaves unproved.
      counts[entry.item] = guards.proved_sum(counts[entry.item], 1)
    }
  }

  counts.map(count => {
    var mentions = List<EntryIndex>()
    mentions.reserve_exact(count)
    mentions
  })
}

// The rank of a ranking's crowd, and the ranking without it.
data Crowd { rank: Int, outside: Ranking<Size> }

fn Crowd.of(ranking: Ranking<Size>) -> Crowd? {
  claim if result is some(crowd) { crowd.is_of(ranking) }

  rank = try crowds.rank_of_crowd(ranking.entries)
  entries = ranking.entries.filter(entry => entry.rank != rank)
  Crowd { rank, outside: Ranking { entries, weight: ranking.weight } }
}

data Votes { won: Int = 0, lost: Int = 0, is_met: Bool = false }

// One item's votes against each opponent. It's reused for every item, and remembers which opponents
// were met, so that emptying it takes no longer than filling it did.
type Row { votes: List<Votes>, met: List<Size> }
  claim @met.all_distinct(opponent => opponent)
  claim every opponent in @met { opponent < @votes.size and @votes[opponent].is_met }
  claim every opponent, votes in @votes { votes == Votes {} or @met.has(opponent) }

fn Row.new(item_count: Size) -> Row { Row { votes: List.filled(item_count, Votes {}), met: [] } }

// Totals an item's votes in all the rankings that mention it.
fn Row.fill(
  edit self,
  _item: Size,
  mentions: [EntryIndex],
  rankings: [Ranking<Size>],
  crowd_in: [Crowd?],
) {
  proved require @met.is_empty() and can_be_counted(rankings, @votes.size) and _item < @votes.size
  proved require are_mentions(mentions, rankings, _item, rankings.size)
  proved require are_crowds(crowd_in, rankings)
  claim @votes.size == old @votes.size and has_votes(@votes, rankings, _item)

  for done, mention in mentions {
    invariant every opponent, votes in @votes {
      votes.won == votes_in(mentions[..done], rankings, _item, opponent)
        and votes.lost == votes_in(mentions[..done], rankings, opponent, _item)
    }

    ranking = rankings[mention.ranking]
    rank = ranking.entries[mention.entry].rank
    proof rank_shows_preferences(ranking.entries, _item, rank)
    prove every opponent, votes in @votes {
      votes.won + vote_at(rankings, mention.ranking, _item, opponent) <= Int.max_value()
        and votes.lost + vote_at(rankings, mention.ranking, opponent, _item) <= Int.max_value()
    } by {
      next_votes_fit(mentions, done, rankings, _item, opponent, @votes.size)
    }

    if crowd_in[mention.ranking] is some(crowd) and crowd.rank == rank {
      proof ties_add_nothing(crowd, ranking, @votes.size)
      @add(crowd.outside, rank)
    } else {
      @add(ranking, rank)
    }
  }

  prove every opponent in 0..@votes.size {
    votes_in(mentions, rankings, _item, opponent) == votes_for(rankings, _item, opponent)
      and votes_in(mentions, rankings, opponent, _item) == votes_for(rankings, opponent, _item)
  } by {
    mentions_have_all_votes(mentions, rankings, _item, _item, opponent)
  }
}

// Adds the votes of a ranking that gives the row's item this rank.
fn Row.add(edit self, ranking: Ranking<Size>, rank: Int) {
  proved require are_entries(ranking.entries, @votes.size)
  proved require has_room(@votes, ranking.entries, rank, ranking.weight)
  claim @votes.size == old @votes.size
  claim has_added(@votes, old @votes, ranking.entries, rank, ranking.weight)

  for entry in ranking.entries {
    // The order of the meetings chooses among equally good orders. A tie isn't a meeting, so it
    // makes no difference whether it was skipped as a crowd.
    if entry.rank == rank { continue }

    edit votes = @votes[entry.item]
    votes.won += ranking.weight * Int(rank < entry.rank)
    votes.lost += ranking.weight * Int(rank > entry.rank)
    if not votes.is_met { @met.push(entry.item) }
    votes.is_met = true
  }
}

// Empties the row. Returns the item's contests, and the weight of the smaller sides of its pairs
// with earlier items.
fn Row.drain(edit self, item: Size, _rankings: ProofOnly<[Ranking<Size>]>) -> (List<Contest>, Int) {
  proved require has_votes(@votes, _rankings, item)
  proved require smaller_sides(_rankings, item, @votes.size) <= Int.max_value()
  claim @votes.size == old @votes.size and @met.is_empty()
  claim is_row(result.0, _rankings, item, @votes.size)
  claim result.1 == smaller_sides(_rankings, item, @votes.size)

  proof sums.by_key(
    @met,
    other => other,
    @votes.size,
    other => smaller_side(_rankings, item, other),
    other => smaller_side(_rankings, item, other),
  )

  var contests = List<Contest>(), smaller = 0
  for done, opponent in @met {
    invariant every other, votes in @votes {
      votes == if @met[..done].has(other) { Votes {} } else { (old @votes)[other] }
    }

    invariant contests.all_distinct(contest => contest.opponent)
    invariant every contest in contests {
      @met[..done].has(contest.opponent)
        and contest.margin == margin(_rankings, item, contest.opponent)
        and contest.margin != 0
    }

    invariant every other in @met[..done] {
      margin(_rankings, item, other) == 0 or contests.any(contest => contest.opponent == other)
    }

    invariant smaller == @met[..done].sum(other => smaller_side(_rankings, item, other))

    votes = replace(edit @votes[opponent], Votes {})
    if opponent < item { smaller += min(votes.won, votes.lost) }
    if votes.won != votes.lost {
      contests.push(Contest { opponent, margin: votes.won - votes.lost })
    }
  }

  @met.clear()
  (contests, smaller)
}

// Totals the rankings pair by pair.
//
// Whichever way an order puts two items, it pays at least the weight of the smaller side. All that
// it can choose is whether to overrule the majority, and so pay the margin as well. The solver
// therefore only works with margins, and a pair that's tied or was never compared isn't stored.

part proofs/majorities

import ./input { Entry, Ranking }

// An item's margin over an opponent is the weight that prefers it, less the weight that prefers the
// opponent. It's never 0.
pub data Contest { opponent: Size, margin: Int }

// The items are numbered from 0, and `contests[item]` lists those of one item. Each pair is there
// from both sides, with opposite margins.
pub data Majorities { contests: List<List<Contest>> }

pub fn Majorities.item_count(self) -> Size { @contests.size }

pub fn Majorities.contest_count(self) -> Int { @contests.sum(contests => contests.size) }

// The total margin of the majorities that an order of all the items goes against.
pub fn Majorities.overruled_by(self, order: [Size]) -> Int {
  var is_placed = List.filled(@item_count(), false), total = 0
  for item in order {
    for contest in @contests[item] {
      if contest.margin > 0 and is_placed[contest.opponent] { total += contest.margin }
    }

    is_placed[item] = true
  }

  total
}

pub data Tally<Item: Key + Copy + Owned> {
  // An item's number is its index here. They're in order of first mention.
  items: List<Item>,
  majorities: Majorities,
  // The total weight of every pair's smaller side, which all orders pay.
  unavoidable: Int,
}

// The rankings have to have passed `input.validate`.
pub fn tally<Item: Key + Copy + Owned>(rankings: [Ranking<Item>]) -> Tally<Item> {
  claim every item in result.items { input.is_ranked(rankings, item) }

  (items, numbered) = number_items(rankings)
  var row = Row.new(items.size), contests = List<List<Contest>>(), unavoidable = 0
  for item, mentions in mentions_by_item(numbered, items.size) {
    for mention in mentions { row.add(numbered[mention.ranking], mention.rank) }

    var own = List<Contest>()
    row.drain((opponent, votes) => {
      if opponent < item { unavoidable += min(votes.won, votes.lost) }
      if votes.won != votes.lost {
        own.push(Contest { opponent, margin: votes.won - votes.lost })
      }
    })

    contests.push(own)
  }

  Tally { items, majorities: Majorities { contests }, unavoidable }
}

fn number_items<Item: Key + Copy + Owned>(
  rankings: [Ranking<Item>],
) -> (List<Item>, List<Ranking<Size>>) {
  claim result.0.all_distinct(item => item)
  claim every item in result.0 { input.is_ranked(rankings, item) }
  claim are_numbered(result.1, rankings, result.0)

  var numbering = Numbering<Item> {}, numbered = List<Ranking<Size>>()
  for index, ranking in rankings {
    invariant every item in numbering.items { input.is_ranked(rankings, item) }
    invariant are_numbered(numbered, rankings[..index], numbering.items)

    entries = numbering.number_all(ranking.entries)
    numbered.push(Ranking { entries, weight: ranking.weight })
  }

  (numbering.items, numbered)
}

// Gives each new item the next number.
type Numbering<Item: Key + Copy + Owned> {
  items: List<Item> = [],
  numbers: Map<Item, Size> = Map(),
}
  claim every number, item in @items { @numbers.get(item) == number }
  claim every item, number in @numbers { @items.get(number) == item }

fn Numbering.number_all(edit self, entries: [Entry<Item>]) -> List<Entry<Size>> {
  claim (old @items).is_prefix_of(@items) and is_numbered(result, entries, @items)
  claim every item in @items[old @items.size..] { entries.any(entry => entry.item == item) }

  var numbered = List<Entry<Size>>()
  for index, entry in entries {
    invariant (old @items).is_prefix_of(@items) and is_numbered(numbered, entries[..index], @items)
    invariant every item in @items[old @items.size..] { entries.any(each => each.item == item) }

    numbered.push(Entry { item: @number(entry.item), rank: entry.rank })
  }

  numbered
}

fn Numbering.number(edit self, item: Item) -> Size {
  claim @items.get(result) == item
  claim @items == old @items or @items == old @items + [item]

  number = @numbers.get_or_insert(item, @items.size)
  if number == @items.size { @items.push(item) }
  number
}

// A ranking that has an item, and the rank that it gives it.
data Mention { ranking: Size, rank: Int }

fn mentions_by_item(rankings: [Ranking<Size>], item_count: Size) -> List<List<Mention>> {
  var mentions = List.filled(item_count, List<Mention>())
  for index, ranking in rankings {
    if ranking.weight == 0 { continue }
    for entry in ranking.entries {
      mentions[entry.item].push(Mention { ranking: index, rank: entry.rank })
    }
  }

  mentions
}

data Votes { won: Int = 0, lost: Int = 0, is_met: Bool = false }

// One item's votes against each opponent. It's reused for every item, and remembers which opponents
// were met, so that emptying it takes no longer than filling it did.
type Row { votes: List<Votes>, met: List<Size> }

fn Row.new(item_count: Size) -> Row { Row { votes: List.filled(item_count, Votes {}), met: [] } }

// Adds the votes of a ranking that gives the row's item this rank.
fn Row.add(edit self, ranking: Ranking<Size>, rank: Int) {
  for entry in ranking.entries {
    edit votes = @votes[entry.item]
    votes.won += ranking.weight * Int(rank < entry.rank)
    votes.lost += ranking.weight * Int(rank > entry.rank)
    if not votes.is_met { @met.push(entry.item) }
    votes.is_met = true
  }
}

fn Row.drain(edit self, visit: fn(Size, Votes)) {
  for opponent in @met { visit(opponent, replace(edit @votes[opponent], Votes {})) }
  @met.clear()
}

// Totals the rankings pair by pair.
//
// Whichever way an order puts two items, it pays at least the weight of the smaller side. All that
// it can choose is whether to overrule the majority, and so pay the margin as well. The solver
// therefore only works with margins, and a pair that's tied or was never compared isn't stored.

import ./input { Ranking }

// An item's margin over an opponent is the weight that prefers it, less the weight that prefers the
// opponent. It's never 0.
pub data Contest { opponent: Size, margin: Int }

// The items are numbered from 0, and `contests[item]` lists those of one item. Each pair is there
// from both sides, with opposite margins.
pub data Majorities { contests: List<List<Contest>> }

pub fn Majorities.item_count(self) -> Size { @contests.size }

pub fn Majorities.contest_count(self) -> Int { @contests.sum(contests => contests.size) }

// The total margin of the majorities that an order of all the items goes against.
pub fn Majorities.overruled_by(self, order: [Size]) -> Int {
  var is_placed = List.filled(@item_count(), false), total = 0
  for item in order {
    for contest in @contests[item] {
      if contest.margin > 0 and is_placed[contest.opponent] { total += contest.margin }
    }

    is_placed[item] = true
  }

  total
}

pub data Tally<Item: Key + Copy + Owned> {
  // An item's number is its index here. They're in order of first mention.
  items: List<Item>,
  majorities: Majorities,
  // The total weight of every pair's smaller side, which all orders pay.
  unavoidable: Int,
}

// The rankings have to have passed `input.validate`.
pub fn tally<Item: Key + Copy + Owned>(rankings: [Ranking<Item>]) -> Tally<Item> {
  (items, numbered) = number_items(rankings)
  var row = Row.new(items.size), contests = List<List<Contest>>(), unavoidable = 0
  for item, mentions in mentions_by_item(numbered, items.size) {
    for mention in mentions { row.add(numbered[mention.ranking], mention.rank) }

    var own = List<Contest>()
    row.drain((opponent, votes) => {
      if opponent < item { unavoidable += min(votes.won, votes.lost) }
      if votes.won != votes.lost {
        own.push(Contest { opponent, margin: votes.won - votes.lost })
      }
    })

    contests.push(own)
  }

  Tally { items, majorities: Majorities { contests }, unavoidable }
}

fn number_items<Item: Key + Copy + Owned>(
  rankings: [Ranking<Item>],
) -> (List<Item>, List<Ranking<Size>>) {
  var numbers = Map<Item, Size>(), numbered = List<Ranking<Size>>()
  for ranking in rankings {
    var entries = List<input.Entry<Size>>()
    for entry in ranking.entries {
      number = numbers.get_or_insert(entry.item, numbers.size)
      entries.push(input.Entry { item: number, rank: entry.rank })
    }

    numbered.push(Ranking { entries, weight: ranking.weight })
  }

  (numbers.keys(), numbered)
}

// A ranking that has an item, and the rank that it gives it.
data Mention { ranking: Size, rank: Int }

fn mentions_by_item(rankings: [Ranking<Size>], item_count: Size) -> List<List<Mention>> {
  var mentions = List.filled(item_count, List<Mention>())
  for index, ranking in rankings {
    if ranking.weight == 0 { continue }
    for entry in ranking.entries {
      mentions[entry.item].push(Mention { ranking: index, rank: entry.rank })
    }
  }

  mentions
}

data Votes { won: Int = 0, lost: Int = 0, is_met: Bool = false }

// One item's votes against each opponent. It's reused for every item, and remembers which opponents
// were met, so that emptying it takes no longer than filling it did.
type Row { votes: List<Votes>, met: List<Size> }

fn Row.new(item_count: Size) -> Row { Row { votes: List.filled(item_count, Votes {}), met: [] } }

// Adds the votes of a ranking that gives the row's item this rank.
fn Row.add(edit self, ranking: Ranking<Size>, rank: Int) {
  for entry in ranking.entries {
    edit votes = @votes[entry.item]
    votes.won += ranking.weight * Int(rank < entry.rank)
    votes.lost += ranking.weight * Int(rank > entry.rank)
    if not votes.is_met { @met.push(entry.item) }
    votes.is_met = true
  }
}

fn Row.drain(edit self, visit: fn(Size, Votes)) {
  for opponent in @met { visit(opponent, replace(edit @votes[opponent], Votes {})) }
  @met.clear()
}

// What the contributors say, and which of it is refused.

import ./guards

// How many times a ranking's preferences count. A weight of 0 gives it no say.
pub type Weight = Int where it >= 0

// A lower rank is better, and equal ranks express no preference. How far apart two ranks are makes
// no difference.
pub data Entry<Item: Key + Copy + Owned> { item: Item, rank: Int }

// One contributor's opinion of some of the items. The entries can be in any order.
pub data Ranking<Item: Key + Copy + Owned> { entries: List<Entry<Item>>, weight: Weight = 1 }

// Where an entry is, as `rankings[ranking].entries[entry]`.
pub data EntryIndex { ranking: Size, entry: Size }

pub type RankingError = repeated_item(EntryIndex) | weights_too_large

RankingError is Shown {
  fn text(self) -> Text {
    match self {
      :repeated_item(at) => "entry {at.entry} of ranking {at.ranking} repeats an earlier item"
      :weights_too_large => "the weights are so large that a total might not fit in 64 bits"
    }
  }
}

// Ranks the items in the order given, best first.
pub fn Ranking.of(items: [Item], weight: Weight = 1) -> Ranking<Item> {
  claim result.weight == weight and result.entries.size == items.size
  claim every i, entry in result.entries { entry.item == items[i] and entry.rank == i }

  Ranking { entries: List.filled_by(items.size, i => Entry { item: items[i], rank: i }), weight }
}

// Ranks tiers of tied items, best tier first.
pub fn Ranking.of_tiers(tiers: [List<Item>], weight: Weight = 1) -> Ranking<Item> {
  claim result.weight == weight
  claim result.entries.map(entry => entry.item) == tiers.flat_map(tier => tier)
  claim every entry in result.entries {
    0 <= entry.rank < tiers.size and tiers[entry.rank].has(entry.item)
  }

  var entries = List<Entry<Item>>()
  for rank, tier in tiers {
    for done, item in tier {
      invariant entries.map(entry => entry.item)
        == tiers[..rank].flat_map(each => each) + tier[..done]

      entries.push(Entry { item, rank })
    }
  }

  Ranking { entries, weight }
}

// Refuses rankings that can't be totaled. Every total in this package is at most the weight of all
// the pairs in all the rankings, so once that's known to fit in an Int, none of them can overflow.
pub fn validate<Item: Key + Copy + Owned>(rankings: [Ranking<Item>]) fails RankingError {
  claim succeeds == is_valid(rankings)
  claim if succeeds { are_short(rankings) }

  var total = 0
  for index, ranking in rankings {
    if first_repeat(ranking.entries) is some(entry) {
      fail :repeated_item(EntryIndex { ranking: index, entry })
    }

    size = ranking.entries.size
    pairs = Int(i128(size) * (size - 1) / 2)
    weight = ranking.weight.checked_mul(pairs) else fail :weights_too_large
    total = total.checked_add(weight) else fail :weights_too_large
  }
}

fn first_repeat<Item: Key + Copy + Owned>(entries: [Entry<Item>]) -> Size? {
  claim (result is none) == entries.all_distinct(entry => entry.item)
  claim if result is none { entries.size <= 1 << 32 }

  var seen = Set<Item>()
  for index, entry in entries {
    invariant seen.size == index

    if not seen.add(entry.item) { return index }
  }

  none
}

pub fn says_something<Item: Key + Copy + Owned>(ranking: Ranking<Item>) -> Bool {
  claim result == has_say(ranking)

  first = ranking.entries.first() else return false
  ranking.weight > 0 and ranking.entries.any(entry => entry.rank != first.rank)
}

// The package passes the rankings around as borrows, so that it can leave some out, or put one in,
// without copying the others.
pub fn borrow_each<Item: Key + Copy + Owned>(
  rankings: [Ranking<Item>],
) -> List<read Ranking<Item>> {
  claim identical(result, rankings)

  rankings.map(ranking => ranking)
}

// The rankings as they count, with weight 0 for the one that's set aside, if any. It owns a
// weightless copy of that one, and borrows the rest.
pub type Counted<Item: Key + Copy + Owned> { given: [Ranking<Item>], stand_in: StandIn<Item>? }
  claim if @stand_in is some(stand_in) { stand_in.index < @given.size }

data StandIn<Item: Key + Copy + Owned> { index: Size, weightless: Ranking<Item> }

pub fn Counted.of(given: [Ranking<Item>], set_aside: Size?) -> Counted<Item> {
  proved require if set_aside is some(index) { index < given.size }
  claim identical(result.rankings(), as_counted(given, set_aside))

  index = set_aside else return Counted { given, stand_in: none }
  weightless = Ranking { ..given[guards.proved_index(index, given.size)], weight: 0 }
  Counted { given, stand_in: StandIn { index, weightless } }
}

pub fn Counted.rankings(self) -> List<read Ranking<Item>> {
  var rankings = borrow_each(@given)
  if @stand_in is some(stand_in) {
    rankings[guards.proved_index(stand_in.index, rankings.size)] = stand_in.weightless
  }

  rankings
}

// The rankings with a say.
pub fn those_heard<Item: Key + Copy + Owned>(
  rankings: [read Ranking<Item>],
) -> List<read Ranking<Item>> {
  claim identical(result, with_say(rankings))

  var heard = List<read Ranking<Item>>()
  for index, ranking in rankings {
    invariant identical(heard, with_say(rankings[..index]))

    if says_something(ranking) { heard.push(ranking) }
  }

  heard
}

// The items that some rankings name, in order of first mention.
pub fn items_of<Item: Key + Copy + Owned>(rankings: [read Ranking<Item>]) -> Set<Item> {
  claim every item: Item { result.has(item) == is_ranked(rankings, item) }

  var items = Set<Item>()
  for index, ranking in rankings {
    for done, entry in ranking.entries {
      invariant every item: Item {
        items.has(item)
          == (is_ranked(rankings[..index], item)
            or ranking.entries[..done].any(each => each.item == item))
      }

      items.add(entry.item)
    }
  }

  items
}

// The rankings, with weight 0 for the one that's set aside, if any.
pub spec fn as_counted<Item: Key + Copy + Owned>(
  rankings: [Ranking<Item>],
  set_aside: Size?,
) -> [Ranking<Item>] {
  claim result.size == rankings.size and every index, ranking in rankings {
    identical(result[index].entries, ranking.entries)
      and result[index].weight == if set_aside == index { 0 } else { ranking.weight }
  }

  at = set_aside else return rankings
  if at >= rankings.size { return rankings }
  rankings[..at] + [Ranking { ..rankings[at], weight: 0 }] + rankings[at + 1..]
}

pub spec fn is_valid<Item: Key + Copy + Owned>(rankings: [Ranking<Item>]) -> Bool {
  weight_of_pairs(rankings) <= Int.max_value()
    and every ranking in rankings { ranking.entries.all_distinct(entry => entry.item) }
}

// A Set only holds so many items, so even the pairs of a ranking with no weight fit in an Int.
pub spec fn are_short<Item: Key + Copy + Owned>(rankings: [Ranking<Item>]) -> Bool {
  every ranking in rankings { ranking.entries.size <= 1 << 32 }
}

pub spec fn weight_of_pairs<Item: Key + Copy + Owned>(rankings: [Ranking<Item>]) -> Int {
  rankings.sum(ranking => ranking.weight * (ranking.entries.size * (ranking.entries.size - 1) / 2))
}

pub spec fn is_ranked<Item: Key + Copy + Owned>(rankings: [Ranking<Item>], item: Item) -> Bool {
  any ranking in rankings {
    any entry in ranking.entries { entry.item == item }
  }
}

// The items of an order that some of these rankings have.
pub spec fn ranked_in<Item: Key + Copy + Owned>(
  order: [Item],
  rankings: [Ranking<Item>],
) -> [Item] {
  order.filter(item => is_ranked(rankings, item))
}

// A ranking has a say if it has some weight, and ranks some item above another.
pub spec fn has_say<Item: Key + Copy + Owned>(ranking: Ranking<Item>) -> Bool {
  ranking.weight > 0 and any a in ranking.entries {
    any b in ranking.entries { a.rank < b.rank }
  }
}

pub spec fn with_say<Item: Key + Copy + Owned>(rankings: [Ranking<Item>]) -> [Ranking<Item>] {
  claim result.size <= rankings.size

  rankings.filter(ranking => has_say(ranking))
}

// Whether an item is ranked, and more weight prefers it to each other item than the other way
// round.
pub spec fn beats_every_other<Item: Key + Copy + Owned>(
  rankings: [Ranking<Item>],
  item: Item,
) -> Bool {
  is_ranked(rankings, item) and every ranking in rankings {
    every other in ranking.entries {
      other.item == item
        or support(rankings, item, other.item) > support(rankings, other.item, item)
    }
  }
}

// The weight of the rankings that have both items and prefer the first.
pub spec fn support<Item: Key + Copy + Owned>(
  rankings: [Ranking<Item>],
  winner: Item,
  loser: Item,
) -> Int {
  claim result >= 0

  rankings.sum(ranking => if prefers(ranking.entries, winner, loser) { ranking.weight } else { 0 })
}

pub spec fn prefers<Item: Key + Copy + Owned>(
  entries: [Entry<Item>],
  winner: Item,
  loser: Item,
) -> Bool {
  any a in entries {
    any b in entries { a.item == winner and b.item == loser and a.rank < b.rank }
  }
}

pub spec fn count_ranked<Item: Key + Copy + Owned>(entries: [Entry<Item>]) -> Int {
  entries.sum(a => entries.count(b => a.rank < b.rank))
}

pub proof fn some_are_valid<Item: Key + Copy + Owned>(rankings: [Ranking<Item>]) {
  require is_valid(rankings)
  claim is_valid(with_say(rankings))
}

pub proof fn setting_aside_keeps_the_items<Item: Key + Copy + Owned>(
  rankings: [Ranking<Item>],
  set_aside: Size?,
) {
  spec counted = as_counted(rankings, set_aside)

  claim if is_valid(rankings) { is_valid(counted) }
  claim if are_short(rankings) { are_short(counted) }
  claim every item: Item { is_ranked(counted, item) == is_ranked(rankings, item) }
}

proof fn no_say_gives_no_support<Item: Key + Copy + Owned>(
  rankings: [Ranking<Item>],
  winner: Item,
  loser: Item,
) {
  claim support(with_say(rankings), winner, loser) == support(rankings, winner, loser)
  claim if support(rankings, winner, loser) > 0 { is_ranked(with_say(rankings), winner) }
}

// An item that beats every other does so among the rankings with a say, if there is another.
pub proof fn a_winner_has_a_say<Item: Key + Copy + Owned>(
  rankings: [Ranking<Item>],
  item: Item,
  another: Item,
) {
  require beats_every_other(rankings, item), is_ranked(rankings, another), another != item
  claim beats_every_other(with_say(rankings), item)

  no_say_gives_no_support(rankings, item, another)
  prove every other: Item {
    support(with_say(rankings), item, other) == support(rankings, item, other)
      and support(with_say(rankings), other, item) == support(rankings, other, item)
  }
}

// A ranking has at most one preference for each pair.
pub proof fn few_pairs_are_ranked<Item: Key + Copy + Owned>(entries: [Entry<Item>]) {
  decreases entries.size
  claim 0 <= count_ranked(entries) <= entries.size * (entries.size - 1) / 2

  if entries.last() is some(last) {
    rest = entries[..entries.size - 1]
    few_pairs_are_ranked(rest)
    prove every a in entries {
      entries.count(b => a.rank < b.rank)
        == rest.count(b => a.rank < b.rank) + Int(a.rank < last.rank)
    }

    prove rest.sum(a => entries.count(b => a.rank < b.rank))
      == count_ranked(rest) + rest.count(a => a.rank < last.rank)
  }
}

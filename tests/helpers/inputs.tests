// Draws rankings of several shapes from a seed.

import consensus { Entry, Ranking }
import random

// Up to eight rankings of the items in `0..item_count`. The seed also decides how much they leave
// out and how often they tie, so that both sparse and dense tangles come up.
pub fn random_rankings(seed: u64, item_count: Size) -> List<Ranking<Int>> {
  var rng = random.new(seed), rankings = List<Ranking<Int>>()
  percent_ranked = rng.between(25, 125)
  rank_count = if rng.chance(0.3) { 3 } else { 1000 }
  max_weight = if rng.chance(0.5) { 2 } else { 20 }
  for _ in 0..rng.between(0, 8) {
    var entries = List<Entry<Int>>()
    for item in 0..item_count {
      if rng.below(100) < percent_ranked {
        entries.push(Entry { item, rank: rng.below(rank_count) })
      }
    }

    rng.shuffle(edit entries)
    rankings.push(Ranking { entries, weight: rng.between(0, max_weight) })
  }

  rankings
}

// Some ballots that tie most of their items, at the top, in the middle or at the bottom, among a
// few matches. Many pairs are then tied before anyone ranks them, and many orders are equally good.
pub fn random_ballots(seed: u64, item_count: Size) -> List<Ranking<Int>> {
  var rng = random.new(seed), rankings = List<Ranking<Int>>()
  var items = List.filled_by(item_count, item => item)
  for _ in 0..rng.between(1, 12) {
    rng.shuffle(edit items)
    size = if rng.chance(0.4) { 2 } else { rng.between(item_count / 2, item_count) }
    ranked_count = rng.between(1, 3)
    var entries = List.filled_by(size, index => {
      Entry { item: items[index], rank: if index < ranked_count { rng.between(-2, 2) } else { 0 } }
    })

    rng.shuffle(edit entries)
    rankings.push(Ranking { entries, weight: rng.between(1, 3) })
  }

  rankings
}

// A match for each pair of the items in `0..item_count`, with a random winner and weight. That's
// nearly always one tangle, and a hard one.
pub fn random_matches(seed: u64, item_count: Size) -> List<Ranking<Int>> {
  var rng = random.new(seed), matches = List<Ranking<Int>>()
  for a in 0..item_count {
    for b in 0..a {
      matches.push(
        Ranking<Int>.of(if rng.chance(0.5) { [a, b] } else { [b, a] }, rng.between(1, 9))
      )
    }
  }

  matches
}

// Matches among the items in `0..item_count`, which are cut into runs. Most runs of three or more
// go in a circle, and between runs the lower item wins, if the two meet at all. That gives several
// tangles, with many best orders and other items that can pass through them.
pub fn random_circles(seed: u64, item_count: Size) -> List<Ranking<Int>> {
  var rng = random.new(seed), matches = List<Ranking<Int>>(), start = 0
  percent_met = rng.between(40, 100)
  max_weight = rng.between(1, 4)
  while start < item_count {
    end = min(start + rng.between(1, 5), item_count)
    for item in start..end {
      next = if item + 1 < end { item + 1 } else { start }
      if next != item {
        matches.push(Ranking<Int>.of([item, next], rng.between(1, max_weight)))
      }

      for earlier in 0..item {
        if rng.below(100) >= (if earlier < start { percent_met } else { 25 }) { continue }
        matches.push(Ranking<Int>.of([earlier, item], rng.between(1, max_weight)))
      }
    }

    start = end
  }

  rng.shuffle(edit matches)
  matches
}

// Up to six tasters who roughly agree on the items in `0..item_count`. Some skip or tie items, some
// have weight 0, and some fill in the form backwards.
pub fn random_tasting(seed: u64, item_count: Size) -> List<Ranking<Int>> {
  var rng = random.new(seed), rankings = List<Ranking<Int>>()
  for _ in 0..rng.between(2, 6) {
    direction = if rng.chance(0.3) { -1 } else { 1 }
    percent_ranked = rng.between(10, 150)
    var entries = List<Entry<Int>>()
    for item in 0..item_count {
      if rng.below(100) < percent_ranked {
        entries.push(Entry { item, rank: direction * (item + rng.below(4)) })
      }
    }

    rng.shuffle(edit entries)
    rankings.push(Ranking { entries, weight: rng.between(0, 3) })
  }

  rankings
}

// Puts up to four rankings with no say, of items in `0..item_count`, anywhere among these.
pub fn with_some_unheard(heard: [Ranking<Int>], seed: u64, item_count: Size) -> List<Ranking<Int>> {
  var rankings = copy heard, rng = random.new(seed)
  for _ in 0..rng.between(1, 4) {
    rankings.insert(rng.between(0, rankings.size), without_say(edit rng, item_count))
  }

  rankings
}

// A ranking of some of the items in `0..item_count`, which has no say for one of the three reasons.
fn without_say(edit rng: random.Rng, item_count: Size) -> Ranking<Int> {
  var items = List.filled_by(item_count, item => item)
  rng.shuffle(edit items)
  items.truncate(rng.between(0, item_count))
  match rng.below(3) {
    0 => Ranking<Int>.of(items, weight: 0)
    1 => Ranking<Int>.of(items.first_items(1), weight: 5)
    else => Ranking<Int>.of_tiers([items], weight: 5)
  }
}

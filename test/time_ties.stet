// Runs the package on rankings with large ties, in many drawn shapes, and checks that its time
// keeps in proportion to their entries and the pairs that they rank.
import consensus { Entry, Options, Ranking }
import random

// An entry or a ranked pair usually takes no longer than in a chain of matches, and 5 times as long
// in a shape with a huge tangle. If tied pairs cost time, it would take over 50 times as long.
const most_slowdown = 20

// Each voter has `length` of the items, ranks `above` of them over a tie and `below` under it, and
// gives the entries in any order.
data Poll { items: Size, voters: Size, length: Size, above: Size, below: Size = 0 }

fn Poll.rankings(self, edit rng: random.Rng) -> List<Ranking<Int>> {
  var items = List.filled_by(@items, item => item), rankings = List<Ranking<Int>>()
  for _ in 0..@voters {
    rng.shuffle(edit items)
    var entries = List.filled_by(@length, index => {
      is_tied = @above <= index < @length - @below
      Entry { item: items[index], rank: if is_tied { @above } else { index } }
    })

    rng.shuffle(edit entries)
    rankings.push(Ranking { entries })
  }

  rankings
}

// One or two polls of the same items. One voter may tie them all, there may be a match for each
// item, and one item may have met all the others.
fn drawn_shape(seed: u64) -> List<Ranking<Int>> {
  var rng = random.new(seed), rankings = List<Ranking<Int>>()
  items = rng.between(5000, 50_000)
  for _ in 0..rng.between(1, 2) {
    length = items / rng.between(1, 4)
    poll = Poll {
      items,
      voters: 100_000 / length,
      length,
      above: rng.below(4),
      below: rng.below(3),
    }

    rankings.append(poll.rankings(edit rng))
  }

  if rng.chance(0.3) {
    rankings.append(Poll { items, voters: 1, length: items, above: 0 }.rankings(edit rng))
  }

  if rng.chance(0.3) {
    for item in 1..items { rankings.push(Ranking<Int>.of([item, rng.below(item)])) }
  }

  if rng.chance(0.3) {
    for item in 0..items { rankings.push(Ranking<Int>.of([item, items])) }
  }

  if rng.chance(0.5) { rng.shuffle(edit rankings) }
  rankings
}

// `work` is the number of entries and ranked pairs.
data Timing { find: Duration, score: Duration, work: Int }

fn Timing.of(rankings: [Ranking<Int>], options: Options) -> Timing {
  start = Clock.monotonic()
  found = consensus.find(rankings, options)
  middle = Clock.monotonic()
  score = consensus.score(found.order, rankings)
  end = Clock.monotonic()
  if score.distances != found.distances { panic("find and score disagree") }

  work = rankings.sum(ranking => ranking.entries.size)
    + score.distances.sum(distance => distance.ranked_pairs)
  Timing { find: middle - start, score: end - middle, work }
}

fn check(name: Str, timing: Timing, usual: Timing) {
  Console.print("{name}: find took {timing.find}, and score {timing.score}")
  if timing.find * usual.work > usual.find * timing.work * most_slowdown {
    panic("find is too slow")
  }

  if timing.score * usual.work > usual.score * timing.work * most_slowdown {
    panic("score is too slow")
  }
}

// Three panels each tie a third of 5,000 items, 300 times over. An item is beaten by the later
// items of the other panels, so it sits in all its ties before it meets any of those. Looking for
// them in each tie would take over ten times as long as the ranked pairs do.
fn check_panels() {
  items = List.filled_by(5000, item => item)
  panels = List.filled_by(3, panel => items.filter(item => item % 3 == panel))
  ballots = List.filled_by(900, index => Ranking<Int>.of_tiers([panels[index % 3], [-1]]))
  rising = Ranking { entries: items.map(item => Entry { item, rank: -item }) }
  ranked = [rising] + panels.map(panel => Ranking<Int>.of(panel))

  without_ties = Timing.of(ranked, Options {}).find
  with_ties = Timing.of(ballots + ranked, Options {}).find
  Console.print("three panels: find took {with_ties}, and {without_ties} without the ties")
  if with_ties > without_ties * 4 { panic("the panels' ties cost time") }
}

fn main() {
  hasty = Options { exact_limit: 0, effort: 0 }
  usual = Timing.of(List.filled_by(100_000, item => Ranking<Int>.of([item, item + 1])), hasty)
  for seed in 0..30 {
    check("shape {seed}", Timing.of(drawn_shape(u64(seed)), hasty), usual)
  }

  var rng = random.new(1)
  voters = Poll { items: 3000, voters: 500, length: 3000, above: 5 }
  tools = Poll { items: 50_000, voters: 5, length: 50_000, above: 20 }
  check("500 voters", Timing.of(voters.rankings(edit rng), Options {}), usual)
  check("five tools", Timing.of(tools.rankings(edit rng), Options {}), usual)
  check_panels()
}

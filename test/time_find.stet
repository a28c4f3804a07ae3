// Runs the package on large inputs of several shapes, and prints how long each took.
import consensus { Consensus, Entry, Ranking }
import random

// Each judge ranks `length` items from a stretch of `reach` in the true order, and misplaces each
// by up to `noise`.
data Panel { items: Size, judges: Size, length: Size, reach: Size, noise: Size }

fn Panel.rankings(self) -> List<Ranking<Int>> {
  var rng = random.new(1), rankings = List<Ranking<Int>>()
  for _ in 0..@judges {
    first = rng.between(0, @items - @reach)
    var chosen = Set<Int>(), entries = List<Entry<Int>>()
    while chosen.size < @length { chosen.add(first + rng.below(@reach)) }
    for item in chosen { entries.push(Entry { item, rank: item + rng.below(@noise) }) }
    rankings.push(Ranking { entries, weight: rng.between(1, 5) })
  }

  rankings
}

fn timed(name: Str, rankings: [Ranking<Int>]) -> Consensus<Int> {
  start = Clock.monotonic()
  found = consensus.find(rankings)
  time = Clock.monotonic() - start
  Console.print("{name}: {found.disagreement}, bound {found.lower_bound}, in {time}")
  found
}

// The consensus has to do at least as well as the order that the judges were trying to find, and
// be about as close to its bound as the README says.
fn check_panel(name: Str, most_gap_percent: F64, panel: Panel) {
  rankings = panel.rankings()
  found = timed(name, rankings)
  truth = consensus.score(List.filled_by(panel.items, item => item), rankings)
  if found.disagreement > truth.disagreement { panic("the true order is better") }
  if found.contested.sum(region => region.gap) != found.disagreement - found.lower_bound {
    panic("the contested regions don't account for the gap")
  }

  gap_percent = 100.0 * F64(found.disagreement - found.lower_bound) / F64(found.disagreement)
  if gap_percent > most_gap_percent { panic("the gap to the bound has grown to {gap_percent}%") }
}

// One circle of majorities, whose weakest is half way around.
fn check_circle(size: Size) {
  found = timed("one circle of {size}", List.filled_by(size, item => {
    Ranking<Int>.of([item, (item + 1) % size], weight: if item == size / 2 { 1 } else { 2 })
  }))

  if found.disagreement != 1 or not found.is_optimal() { panic("the circle wasn't solved") }
}

fn main() {
  check_panel("20 at random", 0.0, Panel {
    items: 20,
    judges: 9,
    length: 20,
    reach: 20,
    noise: 1 << 30,
  })

  check_panel("1,000 in near agreement", 0.015, Panel {
    items: 1000,
    judges: 9,
    length: 1000,
    reach: 1000,
    noise: 30,
  })

  check_panel("1,000 at random", 0.95, Panel {
    items: 1000,
    judges: 9,
    length: 1000,
    reach: 1000,
    noise: 1 << 30,
  })

  check_panel("10,000 in matches", 64.0, Panel {
    items: 10_000,
    judges: 100_000,
    length: 2,
    reach: 10_000,
    noise: 5000,
  })

  check_panel("100,000 in heats", 0.025, Panel {
    items: 100_000,
    judges: 100_000,
    length: 5,
    reach: 40,
    noise: 10,
  })

  check_circle(100_000)
}

// Sets a backwards form aside from large panels, checks the answers, and prints how long each took.
import consensus { Entry, Options, Ranking }
import random

// The option should about double the time. The rest allows for a noisy machine.
const most_slowdown = 6

fn check(name: Str, panel: [Ranking<Int>], backwards: Ranking<Int>) {
  rankings = panel + [backwards]
  start = Clock.monotonic()
  plain = consensus.find(rankings)
  middle = Clock.monotonic()
  found = consensus.find(rankings, Options { set_aside_outlier: true })
  time = Clock.monotonic() - middle
  Console.print("{name}: {time} with the option on, and {middle - start} with it off")
  if time > max((middle - start) * most_slowdown, 1s) { panic("setting aside is too slow") }
  if plain.set_aside is not none or found.set_aside != panel.size {
    panic("the wrong ranking was set aside")
  }

  by_hand = consensus.find(panel + [Ranking { ..backwards, weight: 0 }])
  if found.order != by_hand.order or found.distances != by_hand.distances {
    panic("setting a ranking aside differs from giving it weight 0")
  }
}

// Each of nine judges misplaces each of 1,000 items by up to `noise`.
fn check_nine_judges(noise: Size) {
  var rng = random.new(1)
  panel = List.filled_by(9, _ => {
    Ranking { entries: List.filled_by(1000, item => Entry { item, rank: item + rng.below(noise) }) }
  })

  backwards = Ranking<Int>.of(List.filled_by(1000, index => 999 - index))
  check("nine judges, with a noise of {noise}", panel, backwards)
}

fn check_chain(size: Size) {
  chain = List.filled_by(size, item => Ranking<Int>.of([item, item + 1], weight: 2))
  check("a chain of {size} matches", chain, Ranking<Int>.of([1, 0]))
}

fn main() {
  for noise in [10, 1000] { check_nine_judges(noise) }
  check_chain(1_000_000)
}
